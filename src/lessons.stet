// What a count above zero shows to have happened, from every part of its question.
import ./bell { Member, Question, Unit, has_somebody, is_asked_for, is_in_each, member_of }
import ./filter { Facet, Filter, Trait, trait_of }
import ./history { Event, is_coherent }
import ./knowledge { happened }

// Returns a filter for each thing that they did, and for each kinship that the question speaks of.
pub fn of(question: Question, events: ProofOnly<List<Event>>) -> List<Filter> {
  proved require is_coherent(events) and has_somebody(events, question)
  claim every lesson in result { happened(events, lesson) }
  claim every part in question.parts() {
    any lesson in result { lesson.is_within(part) }
  }

  parts = question.parts()
  prove every member: Member {
    if is_asked_for(member, events, question) { is_in_each(member, events, parts, question.unit) }
  }

  deeds = identified(parts, question.unit, events)
  deeds + deeds.filter_map(deed => kinship_in(deed, events))
}

// Gives each part the name that any of them has.
fn identified(parts: [Filter], unit: Unit, events: ProofOnly<List<Event>>) -> List<Filter> {
  proved require is_coherent(events)
    and any member: Member { is_in_each(member, events, parts, unit) }
  claim every deed in result { happened(events, deed) }
  claim every part in parts {
    any deed in result { deed.is_within(part) }
  }

  identity = Filter.common(parts, lasting_facet(unit))
  prove every member: Member {
    if is_in_each(member, events, parts, unit) {
      every event in events {
        (if member_of(event, unit) == member { identity.fits(event) })
          and (if member_of(event.mirrored(), unit) == member { identity.fits(event.mirrored()) })
      }
    }
  } by {
    identity_lasts(events, parts, unit, member)
  }

  parts.map(part => part.intersection(identity))
}

// What one part of a question says for all of its parts. A person's household and age can change,
// and each of a household's deeds may be another member's.
table lasting_facet(unit: Unit) -> Facet {
  :occasions or :people => :name(:who)
  :others               => :name(:other)
  :households           => :household(:who)
  :years                => :year
}

proof fn identity_lasts(events: [Event], parts: [Filter], unit: Unit, member: Member) {
  require is_coherent(events) and is_in_each(member, events, parts, unit)
  claim every seen: Event {
    if (events.has(seen) or events.has(seen.mirrored())) and member_of(seen, unit) == member {
      every part in parts { part.allowed.has(trait_of(seen, lasting_facet(unit))) }
    }
  }
}

// If Ann made a promise to her son Albert, then Albert was her child.
fn kinship_in(deed: Filter, events: ProofOnly<List<Event>>) -> Filter? {
  proved require is_coherent(events)
  claim if result is some(kinship) and happened(events, deed) { happened(events, kinship) }

  if deed.allowed.has(:tie(:who, :unrelated)) and deed.allowed.has(:tie(:other, :unrelated)) {
    return none
  }

  kinship = Filter.allowing(each => suits_kinship(each, deed))

  prove every each: Trait { kinship.allowed.has(each) == suits_kinship(each, deed) }
  prove every one in events {
    every two in events {
      if deed.matches(one) and two.is_kinship_of(one) { kinship.matches(two) }
    }
  }

  kinship
}

fn suits_kinship(each: Trait, deed: Filter) -> Bool {
  match each {
    :cause(cause) => cause is :related
    :name(_, _) | :tie(_, _) => deed.allowed.has(each)
    else => true
  }
}
