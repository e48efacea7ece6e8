// Describes a set of events by the traits that they may have. A question is a filter, and so is
// each thing that the boatman knows.
import ./history { Age, Cause, Event, Household, Kind, Party, Sex, Stone, Tie, Year }

pub type Side = who | other

pub fn Side.opposite(self) -> Side {
  if self is :who { :other } else { :who }
}

// An event has exactly one trait for each facet.
pub type Facet = cause | year | name(Side) | household(Side) | sex(Side) | age(Side) | tie(Side)

pub type Trait =
  | cause(Cause)
  | year(Year)
  | name(Side, Stone?)
  | household(Side, Household?)
  | sex(Side, Sex)
  | age(Side, Age)
  | tie(Side, Tie)

pub fn Trait.facet(self) -> Facet {
  match self {
    :cause(_) => :cause
    :year(_) => :year
    :name(side, _) => :name(side)
    :household(side, _) => :household(side)
    :sex(side, _) => :sex(side)
    :age(side, _) => :age(side)
    :tie(side, _) => :tie(side)
  }
}

fn Trait.mirrored(self) -> Trait {
  match self {
    :cause(_) | :year(_) => self
    :name(side, name) => :name(side.opposite(), name)
    :household(side, household) => :household(side.opposite(), household)
    :sex(side, sex) => :sex(side.opposite(), sex)
    :age(side, age) => :age(side.opposite(), age)
    :tie(side, tie) => :tie(side.opposite(), tie)
  }
}

pub data Filter { allowed: Set<Trait> }

// Returns the filter that every event matches.
pub fn Filter.everything() -> Filter {
  var allowed = Set<Trait>()
  for cause in Cause.all { allowed.add(:cause(cause)) }
  for side in Side.all {
    allowed.add(:name(side, none))
    for stone in 0..history.stone_count { allowed.add(:name(side, stone)) }
    allowed.add(:household(side, none))
    for household in 0..history.household_count { allowed.add(:household(side, household)) }
    for sex in Sex.all { allowed.add(:sex(side, sex)) }
    for tie in Tie.all { allowed.add(:tie(side, tie)) }
  }

  for year in history.first_year..=history.flood_year { allowed.add(:year(year)) }
  for side in Side.all {
    for age in 0..=history.oldest_age { allowed.add(:age(side, age)) }
  }

  Filter { allowed }
}

pub fn Filter.of_kind(kind: Kind) -> Filter { Filter.everything().with_causes(kind.causes()) }

// Narrows one facet to the given traits.
pub fn Filter.restricted(self, facet: Facet, traits: [Trait]) -> Filter {
  Filter { allowed: @allowed.filter(each => each.facet() != facet or traits.has(each)) }
}

pub fn Filter.only(self, wanted: Trait) -> Filter { @restricted(wanted.facet(), [wanted]) }

// Lifts any restriction on one facet.
pub fn Filter.widened(self, facet: Facet) -> Filter {
  Filter {
    allowed: Filter.everything().allowed
      .filter(each => each.facet() == facet or @allowed.has(each)),
  }
}

pub fn Filter.with_causes(self, causes: [Cause]) -> Filter {
  @restricted(:cause, causes.map(cause => Trait.cause(cause)))
}

pub fn Filter.intersection(self, other: Filter) -> Filter {
  Filter { allowed: @allowed.intersection(other.allowed) }
}

// Swaps the two sides.
pub fn Filter.mirrored(self) -> Filter {
  var allowed = Set<Trait>()
  for each in @allowed { allowed.add(each.mirrored()) }
  Filter { allowed }
}

fn Filter.allows_party(self, side: Side, party: Party) -> Bool {
  @allowed.has(:name(side, party.name))
    and @allowed.has(:household(side, party.household))
    and @allowed.has(:sex(side, party.sex))
    and @allowed.has(:age(side, party.age))
    and @allowed.has(:tie(side, party.tie))
}

// Whether the event fits with its people on the sides where they stand.
pub fn Filter.fits(self, event: Event) -> Bool {
  @allowed.has(:cause(event.cause))
    and @allowed.has(:year(event.year))
    and @allows_party(:who, event.who)
    and @allows_party(:other, event.other)
}

// Whether the event fits, either way round if it's mutual.
pub fn Filter.matches(self, event: Event) -> Bool {
  @fits(event) or (event.cause.kind.is_mutual and @fits(event.mirrored()))
}

pub const facets: List<Facet> = [
  :cause,
  :year,
  :name(:who),
  :household(:who),
  :sex(:who),
  :age(:who),
  :tie(:who),
  :name(:other),
  :household(:other),
  :sex(:other),
  :age(:other),
  :tie(:other),
]

pub fn Filter.traits(self, facet: Facet) -> List<Trait> {
  @allowed.keys().filter(each => each.facet() == facet)
}

pub fn Filter.causes(self) -> List<Cause> { Cause.all.filter(cause => @allowed.has(:cause(cause))) }

pub fn Filter.years(self) -> List<Year> {
  @allowed.filter_map(each => if each is :year(year) { year } else { none }).sorted()
}

// The next five are about the `who` side.

// Returns nothing if people who aren't on the stones are allowed too.
pub fn Filter.stones(self) -> List<Stone> {
  if @allowed.has(:name(:who, none)) { return [] }
  @allowed.filter_map(each => if each is :name(:who, stone) { stone } else { none }).sorted()
}

// Returns nothing if newcomers are allowed too.
pub fn Filter.households(self) -> List<Household> {
  if @allowed.has(:household(:who, none)) { return [] }
  @allowed.filter_map(each => if each is :household(:who, home) { home } else { none }).sorted()
}

// Returns none unless just one is allowed.
pub fn Filter.sex(self) -> Sex? {
  if Sex.all.filter(sex => @allowed.has(:sex(:who, sex))) is [sex] { sex } else { none }
}

pub fn Filter.ages(self) -> List<Age> {
  @allowed.filter_map(each => if each is :age(:who, age) { age } else { none }).sorted()
}

pub fn Filter.ties(self) -> List<Tie> { Tie.all.filter(tie => @allowed.has(:tie(:who, tie))) }

pub fn Filter.restricts(self, facet: Facet) -> Bool {
  @traits(facet).size < Filter.everything().traits(facet).size
}

// Whether some facet has no trait left, so that no event could match.
pub fn Filter.is_impossible(self) -> Bool {
  facets.any(facet => not @allowed.any(each => each.facet() == facet))
}
