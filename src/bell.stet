// The bell: it counts, and does nothing else.
import ./filter { Filter }
import ./history { Event, Household, Kind, Year, has_no_repeats }

// What a question counts. `others` are the people on the far side of an event, such as the rescued.
pub type Unit = occasions | people | others | households | years

// One thing that's counted, however many events it appears in.
pub type Member = person(Int) | household(Household?) | year(Year)

// The departures that a return is from. It has to be in a later year than one of them.
pub data Leaving {
  filter: Filter,
  kinship: Filter?,  // what they had to be by then: the "fathers" of "fathers left and came back"
} where filter.is_one_sided()

// Something else that a member has to have done, or never done, as in "who married and never left".
// - `subject` is what they were at the time: the "children" of "children who married and left".
// - `as_of` is a deed that it can't be later than. In "mothers left", the condition is having a
//   child, by a year in which they left.
// - `after` is the leaving that it's a return from.
pub data Condition {
  filter: Filter,
  is_negated: Bool = false,
  subject: Filter? = none,
  as_of: Filter? = none,
  after: Leaving? = none,
} where as_of is none or after is none

pub fn Condition.wanted(self) -> Filter {
  claim every event: Event {
    result.fits(event)
      == (@filter.fits(event) and (if @subject is some(subject) { subject.fits(event) }))
  }

  if @subject is some(subject) { @filter.intersection(subject) } else { @filter }
}

pub fn Condition.is_leaving(self) -> Bool { not @is_negated and @filter.is_of_kind(:departure) }

// Whether it's "came back" or "never came back".
pub fn Condition.is_return(self) -> Bool { @filter.is_of_kind(:homecoming) }

// `filter` is the last thing that they did. If that's a return, `after` is the leaving that it's
// from, which is among the conditions too. The conditions are in spoken_order.stet's order, which
// no count depends on.
pub data Question {
  unit: Unit,
  filter: Filter,
  conditions: List<Condition> = [],
  after: Leaving? = none,
  closing_count: Size = 0,  // how many of the conditions are said after `filter`
} where if conditions.is_empty() { after is none } else { unit != :occasions }

pub fn member_of(event: Event, unit: Unit) -> Member {
  match unit {
    :occasions | :people => :person(event.who.person)
    :others => :person(event.other.person)
    :households => :household(event.who.household)
    :years => :year(event.year)
  }
}

// Whether the filter matches the event with this member in it.
spec fn is_in(member: Member, event: Event, filter: Filter, unit: Unit) -> Bool {
  (filter.fits(event) and member_of(event, unit) == member)
    or (event.cause.kind.is_mutual
      and filter.fits(event.mirrored())
      and member_of(event.mirrored(), unit) == member)
}

spec fn appears(member: Member, events: [Event], filter: Filter, unit: Unit) -> Bool {
  any event in events { is_in(member, event, filter, unit) }
}

spec fn appears_by(
  member: Member,
  year: Year,
  events: [Event],
  filter: Filter,
  unit: Unit,
) -> Bool {
  any event in events { event.year <= year and is_in(member, event, filter, unit) }
}

spec fn Leaving.has(self, member: Member, event: Event, events: [Event], unit: Unit) -> Bool {
  @filter.fits(event)
    and member_of(event, unit) == member
    and (if @kinship is some(kinship) { appears_by(member, event.year, events, kinship, unit) })
}

spec fn appears_after(
  member: Member,
  after: Leaving?,
  events: [Event],
  filter: Filter,
  unit: Unit,
) -> Bool {
  if after is some(leaving) {
    any event in events {
      is_in(member, event, filter, unit) and any departure in events {
        departure.year < event.year and leaving.has(member, departure, events, unit)
      }
    }
  } else {
    appears(member, events, filter, unit)
  }
}

// Whether the member did what the condition speaks of, leaving aside any "never".
spec fn has_done(member: Member, events: [Event], condition: Condition, unit: Unit) -> Bool {
  if condition.as_of is some(deed) {
    any event in events {
      is_in(member, event, deed, unit)
        and appears_by(member, event.year, events, condition.wanted(), unit)
    }
  } else {
    appears_after(member, condition.after, events, condition.wanted(), unit)
  }
}

pub spec fn is_asked_for(member: Member, events: [Event], question: Question) -> Bool {
  appears_after(member, question.after, events, question.filter, question.unit)
    and every condition in question.conditions {
      has_done(member, events, condition, question.unit) != condition.is_negated
    }
}

// Whether one and the same member fits the whole question.
pub spec fn has_somebody(events: [Event], question: Question) -> Bool {
  any member: Member { is_asked_for(member, events, question) }
}

// Returns all that those who are counted have to have done or been, leaving out any "never".
pub fn Question.parts(self) -> List<Filter> {
  claim result.has(@filter)
  claim every condition in @conditions { condition.is_negated or result.has(condition.wanted()) }
  claim every events: [Event] {
    every member: Member {
      if is_asked_for(member, events, self) { is_in_each(member, events, result, @unit) }
    }
  }

  var parts: List<Filter> = [@filter]
  for condition in @conditions {
    if not condition.is_negated { parts.push(condition.wanted()) }
  }

  parts
}

pub spec fn is_in_each(member: Member, events: [Event], parts: [Filter], unit: Unit) -> Bool {
  every part in parts { appears(member, events, part, unit) }
}

// The members that were found, each with the first year in which it was.
type Found = Map<Member, Year>

fn is_by(found: Found, member: Member, year: Int) -> Bool {
  found.get(member) is some(first) and first <= year
}

// Something that has to come before a member's deed, by at least `gap` years. There are two sorts:
// they were related by then, or they had left before then.
data Earlier { found: Found, gap: Size }

fn is_in_time(earlier: Earlier?, member: Member, year: Year) -> Bool {
  needed = earlier else return true
  is_by(needed.found, member, year - needed.gap)
}

// Finds the members that the filter matches, in the events that come late enough.
fn find(events: [Event], filter: Filter, unit: Unit, earlier: Earlier? = none) -> Found {
  claim every member: Member {
    every year: Int {
      is_by(result, member, year) == any event in events {
        event.year <= year
          and is_in(member, event, filter, unit)
          and is_in_time(earlier, member, event.year)
      }
    }
  }

  claim every member: Member {
    result.has(member) == any event in events {
      is_in(member, event, filter, unit) and is_in_time(earlier, member, event.year)
    }
  }

  // Most filters can't match from the far side, and it's quicker to ask that once.
  is_one_sided = filter.is_one_sided()
  var found = Found()
  for at, event in events {
    invariant every member: Member {
      every year: Int {
        is_by(found, member, year) == any done in events[..at] {
          done.year <= year
            and is_in(member, done, filter, unit)
            and is_in_time(earlier, member, done.year)
        }
      }
    }

    if filter.fits(event) {
      note(edit found, member_of(event, unit), event.year, earlier)
    }

    if not is_one_sided and event.cause.kind.is_mutual and filter.fits(event.mirrored()) {
      note(edit found, member_of(event.mirrored(), unit), event.year, earlier)
    }
  }

  found
}

fn note(edit found: Found, member: Member, year: Year, earlier: Earlier?) {
  if is_in_time(earlier, member, year) and not is_by(found, member, year) { found[member] = year }
}

// A kinship counts from its own year.
fn related_by_then(events: [Event], kinship: Filter, unit: Unit) -> Earlier {
  claim every member: Member {
    every year: Year {
      is_in_time(result, member, year) == appears_by(member, year, events, kinship, unit)
    }
  }

  Earlier { found: find(events, kinship, unit), gap: 0 }
}

// A departure counts from the year after.
fn left_before_then(events: [Event], leaving: Leaving, unit: Unit) -> Earlier {
  claim every member: Member {
    every year: Year {
      is_in_time(result, member, year) == any event in events {
        event.year < year and leaving.has(member, event, events, unit)
      }
    }
  }

  related = leaving.kinship.map(kinship => related_by_then(events, kinship, unit))
  Earlier { found: find(events, leaving.filter, unit, related), gap: 1 }
}

fn members_after(after: Leaving?, events: [Event], filter: Filter, unit: Unit) -> Found {
  // Nobody comes back from a departure before making it.
  claim every member: Member {
    result.has(member) == appears_after(member, after, events, filter, unit)
  }

  find(events, filter, unit, after.map(leaving => left_before_then(events, leaving, unit)))
}

fn doers(events: [Event], condition: Condition, unit: Unit) -> Found {
  claim every member: Member {
    result.has(member) == has_done(member, events, condition, unit)
  }

  wanted = condition.wanted()
  deed = condition.as_of else return members_after(condition.after, events, wanted, unit)
  find(events, deed, unit, related_by_then(events, wanted, unit))
}

fn asked_for(events: [Event], question: Question) -> Set<Member> {
  // Nobody is missed, and nobody is counted who wasn't asked for. A set holds each of them once.
  claim every member: Member { result.has(member) == is_asked_for(member, events, question) }

  var found = Set.of(members_after(question.after, events, question.filter, question.unit).keys())
  for at, condition in question.conditions {
    invariant every member: Member {
      found.has(member)
        == (appears_after(member, question.after, events, question.filter, question.unit)
          and every done in question.conditions[..at] {
            has_done(member, events, done, question.unit) != done.is_negated
          })
    }

    meeting = doers(events, condition, question.unit)
    found = found.filter(member => meeting.has(member) != condition.is_negated)
  }

  found
}

pub fn count(events: [Event], question: Question) -> Size {
  claim if question.unit is :occasions {
    result == events.count(event => question.filter.matches(event))
  } else {
    result == asked_for(events, question).size
  }

  // The bell never tolls for something that didn't happen.
  claim if result > 0 {
    any event in events { question.filter.matches(event) }
  }

  // Nor is it silent about something that did.
  claim if result == 0 and question.conditions.is_empty() {
    every event in events { not question.filter.matches(event) }
  }

  if question.unit is :occasions { return events.count(event => question.filter.matches(event)) }
  members = asked_for(events, question)
  prove every event in events {
    if question.conditions.is_empty() and question.filter.matches(event) {
      members.has(member_of(event, question.unit))
        or members.has(member_of(event.mirrored(), question.unit))
    }
  }

  members.size
}

pub proof fn a_count_has_somebody(events: [Event], question: Question) {
  claim if count(events, question) > 0 { has_somebody(events, question) }

  prove if question.unit is :occasions {
    every event in events {
      if question.filter.matches(event) {
        is_asked_for(:person(event.who.person), events, question)
          or is_asked_for(:person(event.other.person), events, question)
      }
    }
  }
}

// Whether `narrow` counts nobody and nothing that `wide` doesn't.
pub spec fn counts_among(events: [Event], narrow: Question, wide: Question) -> Bool {
  if narrow.unit is :occasions and wide.unit is :occasions {
    every event in events {
      if narrow.filter.matches(event) { wide.filter.matches(event) }
    }
  } else {
    every member: Member {
      if is_asked_for(member, events, narrow) { is_asked_for(member, events, wide) }
    }
  }
}

pub fn keeps_to(events: [Event], narrow: Question, wide: Question) -> Bool {
  claim result == counts_among(events, narrow, wide)

  if narrow.unit is :occasions and wide.unit is :occasions {
    return events.all(event => not narrow.filter.matches(event) or wide.filter.matches(event))
  }

  asked_for(events, wide).has_all(asked_for(events, narrow))
}

// Those who also did a thing, and those who never did, add up to them all.
pub proof fn did_and_never_did_add_up(
  events: [Event],
  all: Question,
  did: Question,
  did_not: Question,
  deed: Filter,
  after: Leaving?,
) {
  require all.unit is not :occasions
  require is_narrowed(all, did, Condition { filter: deed, after })
  require is_narrowed(all, did_not, Condition { filter: deed, is_negated: true, after })
  claim count(events, did) + count(events, did_not) == count(events, all)

  (one, two, both) = (asked_for(events, did), asked_for(events, did_not), asked_for(events, all))
  prove every member: Member {
    one.has(member) == (both.has(member) and appears_after(member, after, events, deed, all.unit))
  }

  prove every member: Member {
    two.has(member)
      == (both.has(member) and not appears_after(member, after, events, deed, all.unit))
  }

  pigeonhole(one.keys() + two.keys(), member => member, both.keys())
  pigeonhole(both.keys(), member => member, one.keys() + two.keys())
}

spec fn is_narrowed(wide: Question, narrow: Question, condition: Condition) -> Bool {
  narrow.unit == wide.unit
    and identical(narrow.filter, wide.filter)
    and identical(narrow.after, wide.after)
    and identical(narrow.conditions, wide.conditions + [condition])
}

// Counting those who died is counting deaths, which the boatman can add and subtract.
pub fn Question.by_occasions_if_same(take self) -> Question {
  // This never changes the count, in any past that can be invented.
  claim every events: List<Event> {
    if has_no_repeats(events) { count(events, result) == count(events, self) }
  }

  if @unit is not :people or not @conditions.is_empty() { return self }
  kind = Kind.all.first_where(each => each.is_once_in_a_life and @filter.is_of_kind(each))
    else return self
  prove every events: List<Event> {
    if has_no_repeats(events) {
      events.count(event => @filter.matches(event)) == asked_for(events, self).size
    }
  } by {
    one_event_each(events, @filter, kind, asked_for(events, self))
  }

  Question { unit: :occasions, filter: @filter }
}

proof fn one_event_each(events: [Event], filter: Filter, kind: Kind, people: Set<Member>) {
  require has_no_repeats(events), kind.is_once_in_a_life
  require every event: Event {
    if filter.fits(event) { event.cause.kind == kind }
  }

  require every member: Member {
    people.has(member) == appears(member, events, filter, :people)
  }

  claim events.count(event => filter.matches(event)) == people.size

  matching = events.filter(event => filter.matches(event))
  prove every event in matching { filter.fits(event) and event.cause.kind == kind }
  prove matching.all_distinct(event => member_of(event, :people))
  pigeonhole(matching, event => member_of(event, :people), people.keys())
  pigeonhole(people.keys(), member => member, matching.map(event => member_of(event, :people)))
}
