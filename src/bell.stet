// The bell: it counts, and does nothing else.
import ./filter { Filter }
import ./history { Event, Household, Year }

// What a question counts. `others` are the people on the far side of an event, such as the rescued.
pub type Unit = occasions | people | others | households | years

// One thing that's counted, however many events it appears in.
pub type Member = person(Int) | household(Household?) | year(Year)

// Something else that a member has to have done, or never done, as in "who married and never left".
pub data Condition {
  filter: Filter,
  is_negated: Bool = false,
  subject: Filter? = none,  // what they were at the time, as in "children who lived here in 1900"
}

pub fn Condition.wanted(self) -> Filter {
  claim every event: Event {
    result.fits(event)
      == (@filter.fits(event) and (if @subject is some(subject) { subject.fits(event) }))
  }

  if @subject is some(subject) { @filter.intersection(subject) } else { @filter }
}

pub data Question { unit: Unit, filter: Filter, conditions: List<Condition> = [] }
  where unit != :occasions or conditions.is_empty()

fn member_of(event: Event, unit: Unit) -> Member {
  match unit {
    :occasions | :people => :person(event.who.person)
    :others => :person(event.other.person)
    :households => :household(event.who.household)
    :years => :year(event.year)
  }
}

// Whether some event that the filter matches has this member in it.
spec fn appears(member: Member, events: [Event], filter: Filter, unit: Unit) -> Bool {
  any event in events {
    (filter.fits(event) and member_of(event, unit) == member)
      or (event.cause.kind.is_mutual
        and filter.fits(event.mirrored())
        and member_of(event.mirrored(), unit) == member)
  }
}

spec fn is_asked_for(member: Member, events: [Event], question: Question) -> Bool {
  appears(member, events, question.filter, question.unit)
    and every condition in question.conditions {
      appears(member, events, condition.wanted(), question.unit) != condition.is_negated
    }
}

fn members(events: [Event], filter: Filter, unit: Unit) -> Set<Member> {
  claim every member: Member { result.has(member) == appears(member, events, filter, unit) }

  var found = Set<Member>()
  for at, event in events {
    invariant every member: Member {
      found.has(member) == appears(member, events[..at], filter, unit)
    }

    if filter.fits(event) { found.add(member_of(event, unit)) }
    if event.cause.kind.is_mutual and filter.fits(event.mirrored()) {
      found.add(member_of(event.mirrored(), unit))
    }
  }

  found
}

fn asked_for(events: [Event], question: Question) -> Set<Member> {
  // Nobody is missed, and nobody is counted who wasn't asked for. A set holds each of them once.
  claim every member: Member { result.has(member) == is_asked_for(member, events, question) }

  var found = members(events, question.filter, question.unit)
  for at, condition in question.conditions {
    invariant every member: Member {
      found.has(member)
        == (appears(member, events, question.filter, question.unit)
          and every done in question.conditions[..at] {
            appears(member, events, done.wanted(), question.unit) != done.is_negated
          })
    }

    meeting = members(events, condition.wanted(), question.unit)
    found = found.filter(member => meeting.has(member) != condition.is_negated)
  }

  found
}

pub fn count(events: [Event], question: Question) -> Size {
  claim if question.unit is :occasions {
    result == events.count(event => question.filter.matches(event))
  } else {
    result == asked_for(events, question).size
  }

  // The bell never tolls for something that didn't happen.
  claim if result > 0 {
    any event in events { question.filter.matches(event) }
  }

  // Nor is it silent about something that did.
  claim if result == 0 and question.conditions.is_empty() {
    every event in events { not question.filter.matches(event) }
  }

  if question.unit is :occasions { return events.count(event => question.filter.matches(event)) }
  asked_for(events, question).size
}
