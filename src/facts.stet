// A plain statement about the past, such as "Edwin left for the sea in the 1930s". Whatever the
// boatman says beyond repeating an answer is one of these, and has to get past `verdict` first.
import ./filter { Filter, Trait }
import ./history { Cause, Event, Household, Kind, Stone, Tie, Year, first_year, flood_year }
import ./knowledge { Knowledge }

// A field that's none is left unsaid. The household and the tie are those of `who`.
pub data Fact {
  kind: Kind,
  cause: Cause? = none,
  earliest: Year = first_year,
  latest: Year = flood_year,
  who: Stone? = none,
  household: Household? = none,
  tie: Tie? = none,
  other: Stone? = none,
}

pub fn Fact.in_year(self, year: Year) -> Fact { Fact { ..self, earliest: year, latest: year } }

fn Fact.describes(self, event: Event) -> Bool {
  event.cause.kind == @kind
    and (@cause is none or @cause == event.cause)
    and @earliest <= event.year <= @latest
    and (@who is none or @who == event.who.name)
    and (@household is none or @household == event.who.household)
    and (@tie is none or @tie == event.who.tie)
    and (@kind is not :kinship or event.who.tie is not :unrelated)
    and (@other is none or @other == event.other.name)
}

pub spec fn Fact.is_true(self, events: [Event]) -> Bool {
  any event in events {
    @describes(event) or (@kind.is_mutual and @describes(event.mirrored()))
  }
}

pub fn Fact.is_found_in(self, events: [Event]) -> Bool {
  claim result == @is_true(events)

  events.any(event => {
    event.cause.kind == @kind
      and (@describes(event) or (@kind.is_mutual and @describes(event.mirrored())))
  })
}

fn Fact.allows(self, each: Trait) -> Bool {
  match each {
    :cause(cause) => cause.kind == @kind and (@cause is none or @cause == cause)
    :year(year) => @earliest <= year <= @latest
    :name(:who, name) => @who is none or @who == name
    :name(:other, name) => @other is none or @other == name
    :household(:who, household) => @household is none or @household == household
    :tie(:who, tie) =>
      (@tie is none or @tie == tie) and (@kind is not :kinship or tie is not :unrelated)
    :household(:other, _) | :tie(:other, _) | :sex(_, _) | :age(_, _) => true
  }
}

pub fn Fact.filter(self) -> Filter {
  claim every event: Event { result.fits(event) == @describes(event) }

  Filter.allowing(each => @allows(each))
}

// Returns whether the fact is true, or none if the answers leave that open.
pub fn Fact.verdict(self, knowledge: Knowledge) -> Bool? {
  claim if result is some(verdict) { verdict == @is_true(knowledge.events) }
  claim if knowledge.has_settled(@filter(), true) or knowledge.has_settled(@filter(), false) {
    result is not none
  }

  filter = @filter()
  if knowledge.confirms(filter) { true } else if knowledge.rules_out(filter) { false } else { none }
}

// Returns as much of a filter as a fact can say.
pub fn Fact.from_filter(filter: Filter) -> Fact {
  (causes, years) = (filter.causes(), filter.years())
  Fact {
    kind: causes[0].kind,
    cause: sole(causes),
    earliest: years[0],
    latest: years[years.size - 1],
    who: sole(filter.stones()),
    household: sole(filter.households()),
    other: sole(filter.mirrored().stones()),
  }
}

fn sole<T: Copy>(items: [T]) -> T? {
  if items is [item] { item } else { none }
}

// Whether this says all that the other does.
pub fn Fact.covers(self, other: Fact) -> Bool {
  @kind == other.kind
    and (other.cause is none or other.cause == @cause)
    and other.earliest <= @earliest
    and @latest <= other.latest
    and (other.who is none or other.who == @who)
    and (other.household is none or other.household == @household)
    and (other.tie is none or other.tie == @tie)
    and (other.other is none or other.other == @other)
}
