// The year in which somebody was born, died or first left. It comes from the answers so far, and
// never from the history, since the boatman will say it aloud.
import ./facts { Fact }
import ./filter { Filter }
import ./history {
  Event, Kind, Stone, Year, first_year, flood_year, has_no_namesakes, has_no_repeats,
}
import ./knowledge { Knowledge, happened, tally }

pub table Turn | kind: Kind {
  born         | :birth
  died         | :death
  left         | :departure
}

pub data Milestone { who: Stone, turn: Turn }

spec fn Milestone.is_event(self, event: Event) -> Bool {
  event.cause.kind == @turn.kind and event.who.name == @who
}

// Whether it happened in this year, and never before.
pub spec fn Milestone.is_in_year(self, year: Year, events: [Event]) -> Bool {
  (any event in events { @is_event(event) and event.year == year }) and every event in events {
    if @is_event(event) { event.year >= year }
  }
}

fn Milestone.between(self, earliest: Year, latest: Year) -> Filter {
  claim every event: Event {
    result.fits(event) == (@is_event(event) and earliest <= event.year <= latest)
  }

  Fact { kind: @turn.kind, who: @who, earliest, latest }.filter()
}

// Returns none if it never happened, or if the answers leave its year open.
pub fn Milestone.year(self, knowledge: Knowledge) -> Year? {
  proved require has_no_repeats(knowledge.events) and has_no_namesakes(knowledge.events)

  // It's that year in every history that would have given the same answers.
  claim if result is some(year) { @is_in_year(year, knowledge.events) }

  if @turn.kind.is_once_in_a_life { @only_time(knowledge) } else { @first_time(knowledge) }
}

fn Milestone.sightings(self, knowledge: Knowledge) -> List<Filter> {
  claim every sighting in result {
    any event in knowledge.events { @is_event(event) and sighting.allowed.has(:year(event.year)) }
  }

  knowledge.sightings_of(@between(first_year, flood_year))
}

// It can't have happened twice, so every sighting is of the same event.
fn Milestone.only_time(self, knowledge: Knowledge) -> Year? {
  proved require @turn.kind.is_once_in_a_life
  proved require has_no_repeats(knowledge.events) and has_no_namesakes(knowledge.events)
  claim if result is some(year) { @is_in_year(year, knowledge.events) }

  sightings = @sightings(knowledge)
  if sightings.is_empty() { return none }
  prove any event in knowledge.events { @is_event(event) } by { prove sightings.has(sightings[0]) }
  only_year(Filter.common(sightings, :year))
}

// The earliest that's known of may not be the first.
fn Milestone.first_time(self, knowledge: Knowledge) -> Year? {
  claim if result is some(year) { @is_in_year(year, knowledge.events) }

  year = try @sightings(knowledge).filter_map(sighting => only_year(sighting)).min()
  if year == first_year or @is_ruled_out_before(year, knowledge) { year } else { none }
}

fn Milestone.is_ruled_out_before(self, year: Year, knowledge: Knowledge) -> Bool {
  require year > first_year
  claim if result {
    every event in knowledge.events { not (@is_event(event) and event.year < year) }
  }

  earlier = @between(first_year, year - 1)
  if knowledge.rules_out(earlier) { return true }
  if year == flood_year { return false }

  // Somebody who left just twice, then and later, hadn't left before.
  ever = @between(first_year, flood_year)
  (then, later) = (@between(year, year), @between(year + 1, flood_year))
  proof three_times(knowledge.events, ever, earlier, then, later)
  knowledge.limits(ever, 2) and knowledge.confirms(then) and knowledge.confirms(later)
}

proof fn three_times(events: [Event], whole: Filter, a: Filter, b: Filter, c: Filter) {
  require every event: Event {
    (if a.matches(event) or b.matches(event) or c.matches(event) { whole.matches(event) })
      and not (a.matches(event) and b.matches(event))
      and not (c.matches(event) and (a.matches(event) or b.matches(event)))
  }

  claim if happened(events, a) and happened(events, b) and happened(events, c) {
    tally(events, whole) >= 3
  }
}

fn only_year(filter: Filter) -> Year? {
  claim if result is some(only) {
    every year: Year { filter.allowed.has(:year(year)) == (year == only) }
  }

  if filter.years() is [year] { year } else { none }
}
