// The parts of a filter that the boatman puts into words. A filter can hold more than they do, such
// as ages with a gap, so the bell takes only the questions for which they lose nothing.
import ./bell { Question }
import ./filter { Filter }
import ./history { Age, Event, Kind, Party, Tie, Year }
import ./people { Kin }
import ./phrases { is_anyone }

// Both ends are included.
pub type Run = (Year, Year)

spec fn is_in_a_run(year: Year, runs: [Run]) -> Bool {
  any run in runs { run.0 <= year <= run.1 }
}

// Joins each year to the one before it, if they're consecutive.
pub fn runs(years: [Year]) -> List<Run> {
  claim every year: Year { is_in_a_run(year, result) == years.has(year) }

  var found = List<Run>()
  for year in years {
    invariant every run in found { run.0 <= run.1 }

    if edit found.last() is some(run) and run.1 == year - 1 {
      run.1 = year
    } else {
      found.push((year, year))
    }
  }

  found
}

pub fn age_range(filter: Filter) -> (Age, Age) {
  claim every age: Age {
    if filter.allowed.has(:age(:who, age)) { result.0 <= age <= result.1 }
  }

  ages = filter.ages()
  (ages[0], ages[ages.size - 1])
}

// Whether a person fits the parts that describe the `who` side. An empty list isn't said at all.
spec fn is_said_of(party: Party, filter: Filter) -> Bool {
  (filter.stones().is_empty() or (party.name is some(stone) and filter.stones().has(stone)))
    and (filter.households().is_empty()
      or (party.household is some(home) and filter.households().has(home)))
    and (if filter.sex() is some(sex) { party.sex == sex })
    and age_range(filter).0 <= party.age <= age_range(filter).1
    and filter.ties().has(party.tie)
}

fn can_say_who(filter: Filter) -> Bool {
  (not filter.restricts(:name(:who)) or not filter.stones().is_empty())
    and (not filter.restricts(:household(:who)) or not filter.households().is_empty())
    and (not filter.restricts(:sex(:who)) or filter.sex() is not none)
    and (not filter.restricts(:tie(:who)) or has_family_word(filter.ties()))
    and has_no_gap_in_ages(filter)
}

fn has_no_gap_in_ages(filter: Filter) -> Bool {
  claim if result {
    every age: Age {
      if age_range(filter).0 <= age <= age_range(filter).1 { filter.allowed.has(:age(:who, age)) }
    }
  }

  (youngest, oldest) = age_range(filter)
  for age in youngest..oldest + 1 {
    if not filter.allowed.has(:age(:who, age)) { return false }
  }

  true
}

proof fn who_is_said_exactly(filter: Filter, party: Party) {
  require can_say_who(filter)
  claim filter.allows_party(:who, party) == is_said_of(party, filter)
}

fn has_family_word(ties: [Tie]) -> Bool { Kin.all.any(kin => kin.ties() == ties) }

// Whether an event fits the parts. He says nothing of the other side of an event that has none.
spec fn is_said(event: Event, filter: Filter) -> Bool {
  filter.causes().has(event.cause)
    and filter.years().has(event.year)
    and is_said_of(event.who, filter)
    and (not event.cause.kind.has_other or is_said_of(event.other, filter.mirrored()))
}

spec fn is_said_exactly(filter: Filter) -> Bool {
  every event: Event { filter.fits(event) == is_said(event, filter) }
}

fn can_say(filter: Filter) -> Bool {
  claim if result { is_said_exactly(filter) }

  kind = Kind.all.first_where(each => filter.is_of_kind(each)) else return false
  others = filter.mirrored()
  if not can_say_who(filter) or not can_say_who(others) { return false }
  if not kind.has_other and not is_anyone(others) { return false }
  prove every event: Event { filter.fits(event) == is_said(event, filter) } by {
    // Each side is said in the same way.
    who_is_said_exactly(filter, event.who)
    who_is_said_exactly(others, event.other)
    prove if filter.causes().has(event.cause) { event.cause.kind == kind }
  }

  true
}

pub spec fn loses_nothing(question: Question) -> Bool {
  is_said_exactly(question.filter)
    and every condition in question.conditions { is_said_exactly(condition.wanted()) }
}

// The question mustn't be one that nothing could fit.
pub fn can_state(question: Question) -> Bool {
  claim if result { loses_nothing(question) }

  can_say(question.filter) and question.conditions.all(each => can_say(each.wanted()))
}
