// What the answers so far have established, as bounds on how many events match various filters.
//
// This module never sees the history. Its claims speak of one, `events`, but the code can't read
// it, so they hold for every history that would have given the same answers.
import ./bell { Question, has_somebody }
import ./filter { Filter, facets }
import ./history { Event, is_coherent }
import ./lessons

// At least `count` events match. A remainder was found by taking one count from another.
data Floor { filter: Filter, count: Size, is_remainder: Bool = false }

// At most `count` events match.
data Ceiling { filter: Filter, count: Size }

pub spec fn tally(events: [Event], filter: Filter) -> Int {
  events.count(event => filter.matches(event))
}

pub spec fn happened(events: [Event], filter: Filter) -> Bool {
  any event in events { filter.matches(event) }
}

type Bound = floor(Floor) | ceiling(Ceiling)

spec fn holds(bound: Bound, events: [Event]) -> Bool {
  match bound {
    :floor(floor) => tally(events, floor.filter) >= floor.count > 0
    :ceiling(ceiling) => tally(events, ceiling.filter) <= ceiling.count
  }
}

pub type Knowledge { pub readonly events: ProofOnly<List<Event>>, bounds: List<Bound> = [] }
  // Everything that's known is true.
  claim every bound in @bounds { holds(bound, @events) }

pub fn Knowledge.new(events: ProofOnly<List<Event>>) -> Knowledge {
  claim result.events == events

  Knowledge { events }
}

// Whether `count` is what the bell would say of a history, as far as the reasoning here relies on
// it.
pub spec fn is_answer(events: [Event], question: Question, count: Int) -> Bool {
  is_coherent(events)
    and (if question.unit is :occasions { count == tally(events, question.filter) })
    and (if count > 0 {
      happened(events, question.filter) and has_somebody(events, question)
    })
    and (if count == 0 and question.conditions.is_empty() { not happened(events, question.filter) })
}

// Whether this bound alone shows that such an event happened, or that none did.
spec fn settles(bound: Bound, filter: Filter, did_happen: Bool) -> Bool {
  match bound {
    :floor(floor) => did_happen and floor.filter.is_within(filter)
    :ceiling(ceiling) => not did_happen and ceiling.count == 0 and filter.is_within(ceiling.filter)
  }
}

spec fn is_settled(bounds: [Bound], filter: Filter, did_happen: Bool) -> Bool {
  any bound in bounds { settles(bound, filter, did_happen) }
}

pub spec fn Knowledge.has_settled(self, filter: Filter, did_happen: Bool) -> Bool {
  is_settled(@bounds, filter, did_happen)
}

spec fn keeps_settled(before: [Bound], after: [Bound]) -> Bool {
  every filter: Filter {
    every did_happen: Bool {
      if is_settled(before, filter, did_happen) { is_settled(after, filter, did_happen) }
    }
  }
}

// Returns descriptions of the events that have just become known, or better known.
pub fn Knowledge.learn(edit self, question: Question, count: Size) -> ignorable List<Filter> {
  proved require is_answer(@events, question, count)
  claim @events == old @events

  // Asking a thing outright settles it, and no later answer unsettles it.
  claim if count > 0 or question.conditions.is_empty() { @has_settled(question.filter, count > 0) }
  claim keeps_settled(old @bounds, @bounds)

  // A count above zero settles every part of its question, and not just the last.
  claim if count > 0 {
    every part in question.parts() { @has_settled(part, true) }
  }

  // A count of people or households says only whether there was any such event.
  filter = question.filter
  is_exact = question.unit is :occasions
  var heard = List<Bound>()
  if count > 0 {
    heard = lessons.of(question, @events).map(each => Bound.floor(Floor { filter: each, count: 1 }))
    heard.push(:floor(Floor { filter, count: if is_exact { count } else { 1 } }))
  }

  if is_exact or (count == 0 and question.conditions.is_empty()) {
    heard.push(:ceiling(Ceiling { filter, count }))
  }

  @add(heard)
}

// Adds these bounds and all that follows from them, and keeps only the bounds that no other
// implies.
fn Knowledge.add(edit self, take pending: List<Bound>) -> List<Filter> {
  proved require every bound in pending { holds(bound, @events) }
  claim @events == old @events
  claim keeps_settled(old @bounds + old pending, @bounds)

  var sightings = List<Filter>()
  while pending.pop() is some(fresh) {
    invariant every bound in pending { holds(bound, @events) }
    invariant every bound in @bounds { holds(bound, @events) }
    invariant keeps_settled(old @bounds + old pending, @bounds + pending)

    // What implies it is most often among the latest.
    if @bounds.find_last_where(known => implies(known, fresh)) is not none { continue }
    @bounds.retain(known => not implies(fresh, known))
    pending.append(consequences(fresh, @bounds, @events))
    if fresh is :floor(floor) { sightings.push(floor.filter) }
    @bounds.push(fresh)
  }

  sightings
}

// This only saves work, so the truth of what's known doesn't depend on it.
fn implies(strong: Bound, weak: Bound) -> Bool {
  claim every filter: Filter {
    every did_happen: Bool {
      if result and settles(weak, filter, did_happen) { settles(strong, filter, did_happen) }
    }
  }

  match (strong, weak) {
    (:floor(a), :floor(b)) => a.count >= b.count and a.filter.is_within(b.filter)
    (:ceiling(a), :ceiling(b)) => a.count <= b.count and b.filter.is_within(a.filter)
    else => false
  }
}

fn consequences(fresh: Bound, known: [Bound], events: ProofOnly<List<Event>>) -> List<Bound> {
  proved require holds(fresh, events) and every bound in known { holds(bound, events) }
  claim every bound in result { holds(bound, events) }

  var found = List<Bound>()
  if mirror(fresh, events) is some(mirrored) { found.push(mirrored) }
  for other in known {
    match (fresh, other) {
      (:floor(floor), :ceiling(ceiling)) | (:ceiling(ceiling), :floor(floor)) => {
        found.append(exhaust(floor, ceiling, events))
        if subtract(floor, ceiling, events) is some(rest) { found.push(rest) }
      }
      else => {}
    }
  }

  found
}

// If Ann quarrelled with Tom twice, then Tom quarrelled with Ann twice.
fn mirror(bound: Bound, events: ProofOnly<List<Event>>) -> Bound? {
  proved require holds(bound, events)
  claim if result is some(mirrored) { holds(mirrored, events) }

  filter = match bound {
    :floor(floor) => floor.filter
    :ceiling(ceiling) => ceiling.filter
  }

  if not filter.is_mutual() { return none }
  mirrored = filter.mirrored()

  // The two filters match the same events, so they have the same count.
  prove every event: Event { mirrored.matches(event) == filter.matches(event) }
  match bound {
    :floor(floor) => :floor(Floor { ..floor, filter: mirrored })
    :ceiling(ceiling) => :ceiling(Ceiling { ..ceiling, filter: mirrored })
  }
}

// If three left before 1915 and two before 1914, then one left in 1914. Taking away a zero can go
// on and on. But almost any two other counts have a remainder, so one is kept only if it's sharp,
// and isn't used for a second sum.
fn subtract(floor: Floor, ceiling: Ceiling, events: ProofOnly<List<Event>>) -> Bound? {
  proved require holds(:floor(floor), events) and holds(:ceiling(ceiling), events)
  claim if result is some(rest) { holds(rest, events) }

  is_sum = ceiling.count > 0
  if ceiling.count >= floor.count or (is_sum and floor.is_remainder) { return none }
  filter = try floor.filter.without(ceiling.filter)
  if is_sum and not is_sharp(filter) { return none }

  // Each of the floor's events is in the remainder or under the ceiling.
  prove every event: Event {
    if floor.filter.matches(event) { filter.matches(event) or ceiling.filter.matches(event) }
  }

  :floor(Floor {
    filter,
    count: floor.count - ceiling.count,
    is_remainder: is_sum or floor.is_remainder,
  })
}

// Whether it comes down to one year or one person.
fn is_sharp(filter: Filter) -> Bool {
  filter.years().size == 1
    or filter.stones().size == 1
    or (filter.restricts(:name(:other)) and filter.mirrored().stones().size == 1)
}

// If Edwin left once, and once for the sea, then he never left for anywhere else.
fn exhaust(part: Floor, whole: Ceiling, events: ProofOnly<List<Event>>) -> List<Bound> {
  proved require holds(:floor(part), events) and holds(:ceiling(whole), events)
  claim every bound in result { holds(bound, events) }

  var found = List<Bound>()
  if part.count < whole.count or not part.filter.is_within(whole.filter) { return found }
  for facet in facets {
    rest = whole.filter.outside(part.filter, facet)
    if rest.is_impossible() { continue }

    // A quarrel may be in the part one way round, and in the rest the other way.
    if not rest.is_one_sided() and not rest.intersection(part.filter.mirrored()).is_impossible() {
      continue
    }

    proof tally_of_separate_parts(events, whole.filter, part.filter, rest)
    found.push(:ceiling(Ceiling { filter: rest, count: 0 }))
  }

  found
}

proof fn tally_of_separate_parts(events: [Event], whole: Filter, a: Filter, b: Filter) {
  require every event: Event { not (a.matches(event) and b.matches(event)) }
  require every event: Event {
    if a.matches(event) or b.matches(event) { whole.matches(event) }
  }

  claim tally(events, a) + tally(events, b) <= tally(events, whole)
}

// Whether it's established that such an event happened.
pub fn Knowledge.confirms(self, filter: Filter) -> Bool {
  claim if result { happened(@events, filter) }
  claim if @has_settled(filter, true) { result }

  @bounds.any(bound => bound is :floor(floor) and floor.filter.is_within(filter))
}

// Returns a description of each such event that's known to have happened. Several may be of one.
pub fn Knowledge.sightings_of(self, filter: Filter) -> List<Filter> {
  claim every sighting in result { happened(@events, sighting) and sighting.is_within(filter) }

  @bounds.filter_map(bound => {
    if bound is :floor(floor) and floor.filter.is_within(filter) { floor.filter } else { none }
  })
}

// Whether it's established that there were no more such events than this.
pub fn Knowledge.limits(self, filter: Filter, most: Size) -> Bool {
  claim if result { tally(@events, filter) <= most }

  @bounds.any(bound => {
    bound is :ceiling(ceiling) and ceiling.count <= most and filter.is_within(ceiling.filter)
  })
}

// Whether it's established that no such event happened.
pub fn Knowledge.rules_out(self, filter: Filter) -> Bool {
  claim if result { not happened(@events, filter) }
  claim if @has_settled(filter, false) { result }

  var rest = copy filter
  for at, bound in @bounds {
    invariant rest.is_within(filter) and not is_settled(@bounds[..at], filter, false)
    invariant every event in @events {
      if filter.matches(event) { rest.matches(event) }
    }

    :ceiling(gap) = bound else continue
    if gap.count > 0 { continue }
    if rest.is_within(gap.filter) { return true }
    if rest.without(gap.filter) is some(smaller) { rest = smaller }
  }

  false
}
