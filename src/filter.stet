// Describes a set of events by the traits that they may have. A question is a filter, and so is
// each thing that the boatman knows.
import ./history { Age, Cause, Event, Household, Kind, Party, Sex, Stone, Tie, Year }
import ./trait_sets { TraitSet }

pub type Side = who | other

pub fn Side.opposite(self) -> Side {
  if self is :who { :other } else { :who }
}

// An event has exactly one trait for each facet.
pub type Facet = cause | year | name(Side) | household(Side) | sex(Side) | age(Side) | tie(Side)

pub const facets: List<Facet> = [
  :cause,
  :name(:who),
  :name(:other),
  :household(:who),
  :household(:other),
  :sex(:who),
  :sex(:other),
  :tie(:who),
  :tie(:other),
  :year,
  :age(:who),
  :age(:other),
]

pub type Trait =
  | cause(Cause)
  | year(Year)
  | name(Side, Stone?)
  | household(Side, Household?)
  | sex(Side, Sex)
  | age(Side, Age)
  | tie(Side, Tie)

pub fn Trait.facet(self) -> Facet {
  match self {
    :cause(_) => :cause
    :year(_) => :year
    :name(side, _) => :name(side)
    :household(side, _) => :household(side)
    :sex(side, _) => :sex(side)
    :age(side, _) => :age(side)
    :tie(side, _) => :tie(side)
  }
}

fn Trait.mirrored(self) -> Trait {
  match self {
    :cause(_) | :year(_) => self
    :name(side, name) => :name(side.opposite(), name)
    :household(side, household) => :household(side.opposite(), household)
    :sex(side, sex) => :sex(side.opposite(), sex)
    :age(side, age) => :age(side.opposite(), age)
    :tie(side, tie) => :tie(side.opposite(), tie)
  }
}

pub data Filter { allowed: TraitSet }

// Returns the filter that every event matches.
pub fn Filter.everything() -> Filter {
  claim every each: Trait { result.allowed.has(each) }

  Filter.allowing(_ => true)
}

pub fn Filter.allowing(is_allowed: fn(Trait) -> Bool) -> Filter {
  claim every each: Trait { result.allowed.has(each) == is_allowed(each) }

  Filter { allowed: TraitSet.of_those(is_allowed) }
}

pub fn Filter.of_kind(kind: Kind) -> Filter { Filter.everything().with_causes(kind.causes()) }

// Narrows one facet to the given traits.
pub fn Filter.restricted(self, facet: Facet, traits: [Trait]) -> Filter {
  Filter.allowing(each => @allowed.has(each) and (each.facet() != facet or traits.has(each)))
}

pub fn Filter.only(self, wanted: Trait) -> Filter { @restricted(wanted.facet(), [wanted]) }

// Lifts any restriction on one facet.
pub fn Filter.widened(self, facet: Facet) -> Filter {
  Filter.allowing(each => each.facet() == facet or @allowed.has(each))
}

pub fn Filter.with_causes(self, causes: [Cause]) -> Filter {
  @restricted(:cause, causes.map(cause => Trait.cause(cause)))
}

pub fn Filter.intersection(self, other: Filter) -> Filter {
  claim every event: Event { result.fits(event) == (@fits(event) and other.fits(event)) }
  claim result.is_within(self)

  Filter { allowed: @allowed.intersection(other.allowed) }
}

// Returns the filter that restricts just one facet, to the traits that all of these allow.
pub fn Filter.common(filters: [Filter], facet: Facet) -> Filter {
  claim every event: Event {
    result.fits(event) == filters.all(filter => filter.allowed.has(trait_of(event, facet)))
  }

  Filter.allowing(each => each.facet() != facet or filters.all(filter => filter.allowed.has(each)))
}

// Swaps the two sides.
pub fn Filter.mirrored(self) -> Filter {
  claim every event: Event { result.fits(event) == @fits(event.mirrored()) }
  claim every party: Party {
    result.allows_party(:who, party) == @allows_party(:other, party)
  }

  Filter.allowing(each => @allowed.has(each.mirrored()))
}

pub fn Filter.allows_party(self, side: Side, party: Party) -> Bool {
  @allowed.has(:name(side, party.name))
    and @allowed.has(:household(side, party.household))
    and @allowed.has(:sex(side, party.sex))
    and @allowed.has(:age(side, party.age))
    and @allowed.has(:tie(side, party.tie))
}

// Whether the event fits with its people on the sides where they stand.
pub fn Filter.fits(self, event: Event) -> Bool {
  @allowed.has(:cause(event.cause))
    and @allowed.has(:year(event.year))
    and @allows_party(:who, event.who)
    and @allows_party(:other, event.other)
}

pub spec fn trait_of(event: Event, facet: Facet) -> Trait {
  match facet {
    :cause => :cause(event.cause)
    :year => :year(event.year)
    :name(side) => :name(side, party_of(event, side).name)
    :household(side) => :household(side, party_of(event, side).household)
    :sex(side) => :sex(side, party_of(event, side).sex)
    :age(side) => :age(side, party_of(event, side).age)
    :tie(side) => :tie(side, party_of(event, side).tie)
  }
}

spec fn party_of(event: Event, side: Side) -> Party {
  if side is :who { event.who } else { event.other }
}

// Says `fits` in terms of facets, which is how two filters are compared.
proof fn fits_each_facet(filter: Filter, event: Event) {
  claim filter.fits(event) == every facet: Facet { filter.allowed.has(trait_of(event, facet)) }
  claim every facet: Facet { trait_of(event, facet).facet() == facet }

  prove if every facet: Facet { filter.allowed.has(trait_of(event, facet)) } {
    filter.allowed.has(trait_of(event, :cause))
      and filter.allowed.has(trait_of(event, :year))
      and every side: Side {
        filter.allowed.has(trait_of(event, :name(side)))
          and filter.allowed.has(trait_of(event, :household(side)))
          and filter.allowed.has(trait_of(event, :sex(side)))
          and filter.allowed.has(trait_of(event, :age(side)))
          and filter.allowed.has(trait_of(event, :tie(side)))
      }
  }
}

// Whether the event fits, either way round if it's mutual.
pub fn Filter.matches(self, event: Event) -> Bool {
  @fits(event) or (event.cause.kind.is_mutual and @fits(event.mirrored()))
}

pub fn Filter.causes(self) -> List<Cause> {
  claim every cause: Cause { result.has(cause) == @allowed.has(:cause(cause)) }

  Cause.all.filter(cause => @allowed.has(:cause(cause)))
}

pub fn Filter.years(self) -> List<Year> {
  claim every year: Year { result.has(year) == @allowed.has(:year(year)) }

  @allowed.list(:year).filter_map(each => if each is :year(year) { year } else { none }).sorted()
}

// The next five are about the `who` side.

// Returns nothing if people who aren't on the stones are allowed too.
pub fn Filter.stones(self) -> List<Stone> {
  claim every stone: Stone {
    result.has(stone) == (@allowed.has(:name(:who, stone)) and not @allowed.has(:name(:who, none)))
  }

  if @allowed.has(:name(:who, none)) { return [] }
  @allowed.list(:name(:who))
    .filter_map(each => if each is :name(:who, stone) { stone } else { none })
    .sorted()
}

// Returns nothing if newcomers are allowed too.
pub fn Filter.households(self) -> List<Household> {
  claim every home: Household {
    result.has(home)
      == (@allowed.has(:household(:who, home)) and not @allowed.has(:household(:who, none)))
  }

  if @allowed.has(:household(:who, none)) { return [] }
  @allowed.list(:household(:who))
    .filter_map(each => if each is :household(:who, home) { home } else { none })
    .sorted()
}

// Returns none unless just one is allowed.
pub fn Filter.sex(self) -> Sex? {
  claim if result is some(only) {
    every sex: Sex { @allowed.has(:sex(:who, sex)) == (sex == only) }
  }

  if Sex.all.filter(sex => @allowed.has(:sex(:who, sex))) is [sex] { sex } else { none }
}

pub fn Filter.ages(self) -> List<Age> {
  claim every age: Age { result.has(age) == @allowed.has(:age(:who, age)) }
  claim result.is_sorted()

  @allowed.list(:age(:who))
    .filter_map(each => if each is :age(:who, age) { age } else { none })
    .sorted()
}

pub fn Filter.ties(self) -> List<Tie> {
  claim every tie: Tie { result.has(tie) == @allowed.has(:tie(:who, tie)) }

  Tie.all.filter(tie => @allowed.has(:tie(:who, tie)))
}

pub fn Filter.restricts(self, facet: Facet) -> Bool {
  claim if not result {
    every each: Trait {
      if each.facet() == facet { @allowed.has(each) }
    }
  }

  not @allowed.has_all_of(facet)
}

// Whether some facet has no trait left, so that no event could match.
pub fn Filter.is_impossible(self) -> Bool {
  claim if result {
    every event: Event { not @fits(event) }
  }

  facets.any(facet => not @allowed.has_any_of(facet))
}

pub fn Filter.is_within(self, other: Filter) -> Bool {
  claim if result {
    every event: Event {
      if @fits(event) { other.fits(event) }
    }
  }

  other.allowed.has_all(@allowed)
}

// Whether every event that it allows is mutual.
pub fn Filter.is_mutual(self) -> Bool {
  claim if result {
    every event: Event {
      if @fits(event) { event.cause.kind.is_mutual }
    }
  }

  Cause.all.all(cause => cause.kind.is_mutual or not @allowed.has(:cause(cause)))
}

// Whether no event that it allows is mutual.
pub fn Filter.is_one_sided(self) -> Bool {
  claim if result {
    every event: Event {
      if @fits(event) { not event.cause.kind.is_mutual }
    }
  }

  Cause.all.all(cause => not cause.kind.is_mutual or not @allowed.has(:cause(cause)))
}

// Whether every event that it allows is of this kind.
pub fn Filter.is_of_kind(self, kind: Kind) -> Bool {
  claim if result {
    every event: Event {
      if @fits(event) { event.cause.kind == kind }
    }
  }

  Cause.all.all(cause => cause.kind == kind or not @allowed.has(:cause(cause)))
}

// Returns the part of this filter that `other` rejects because of one facet.
pub fn Filter.outside(self, other: Filter, facet: Facet) -> Filter {
  claim every event: Event {
    result.fits(event) == (@fits(event) and not other.allowed.has(trait_of(event, facet)))
  }

  claim every event: Event {
    if result.fits(event) { @fits(event) and not other.fits(event) }
  }

  part = Filter { allowed: @allowed.difference(other.allowed.part(facet)) }

  prove every event: Event {
    part.fits(event) == (@fits(event) and not other.allowed.has(trait_of(event, facet)))
  } by {
    fits_each_facet(self, event)
    fits_each_facet(part, event)
  }

  part
}

// Returns what's left of this filter when `other` is taken away, if that can be said as a filter,
// which is when just one facet sticks out. "The 1890s" without "before 1895" is "1895 to 1899".
pub fn Filter.without(self, other: Filter) -> Filter? {
  claim if result is some(rest) {
    every event: Event { rest.fits(event) == (@fits(event) and not other.fits(event)) }
  }

  @outside(other, try @allowed.difference(other.allowed).sole_facet())
}
