// A slow model of the rules in README.md's "How questions are read". It works straight from the
// events, and shares no code with the reader or the bell.
import ./history { Cause, Event, Kind, Party, Sex, Tie }

// The words that describe people, and what they mean. Ranges include both ends.
pub data Subject {
  words: Text,
  stones: List<Int> = [],
  sex: Sex? = none,
  household: Int? = none,
  stage: (Int, Int) = (0, 99),
  figures: (Int, Int) = (0, 99),
  tie: Tie? = none,
  of_household: Int? = none,
  of_stone: Int? = none,
}

pub const anyone = Subject { words: "people" }

// With no `causes`, any will do. A family word in `other` means the doer's own relative.
pub data Deed {
  words: Text,
  kind: Kind,
  years: (Int, Int) = (1850, 1956),
  ages: (Int, Int) = (0, 99),
  causes: List<Cause> = [],
  other: Subject = anyone,
  place: Int? = none,  // how many of the things done come before a "never", if not all of them
}

// `lives` has each person's events, with that person on the `who` side.
pub type Model { events: List<Event>, lives: Map<Int, List<Event>> }

pub fn Model.new(events: [Event]) -> Model {
  var lives = Map<Int, List<Event>>()
  for event in events.flat_map(each => by_each_doer(each)) {
    lives.get_or_insert(event.who.person, []).push(event)
  }

  Model { events, lives }
}

fn by_each_doer(event: Event) -> List<Event> {
  if event.cause.kind is not :wedding | :quarrel | :kinship { return [event] }
  [event, Event { ..event, who: event.other, other: event.who }]
}

// Returns a list for each occasion, which has the event as each of its doers saw it.
fn Model.occasions(self, doers: Subject, deed: Deed) -> List<List<Event>> {
  @events
    .filter(event => event.cause.kind == deed.kind)
    .map(
      event => by_each_doer(event)
        .filter(seen => deed.describes(seen) and doers.describes(seen.who, seen.cause))
    )
    .filter(views => not views.is_empty())
}

fn Model.doings(self, doers: Subject, deed: Deed) -> List<Event> {
  @occasions(doers, deed).flat_map(views => views)
}

pub fn Model.times(self, doers: Subject, deed: Deed) -> Int { @occasions(doers, deed).size }

pub fn Model.years(self, doers: Subject, deed: Deed) -> Int {
  Set.of(@doings(doers, deed).map(event => event.year)).size
}

// Counts the people that it was done to.
pub fn Model.others(self, doers: Subject, deed: Deed) -> Int {
  Set.of(@doings(doers, deed).map(event => event.other.person)).size
}

pub fn Model.other_households(self, doers: Subject, deed: Deed) -> Int {
  Set.of(@doings(doers, deed).filter_map(event => event.other.household)).size
}

// A household did whatever anybody did while they were in it.
pub fn Model.households(self, done: [Deed], not_done: [Deed]) -> Int {
  [0, 1, 2, 3, 4].count(household => {
    members = Subject { ..anyone, household }
    fits_deeds(done, not_done, (deed, _) => @doings(members, deed))
  })
}

// Counts people.
pub fn Model.count(self, subject: Subject, done: [Deed], not_done: [Deed]) -> Int {
  age_at = done.find_where(deed => deed.kind is not :birth) else 0
  @lives.count((_, life) => fits_deeds(done, not_done, (deed, at) => life.filter(event => {
    deed.describes(event)
      and (at != 0 or (subject.fits(event.who, event.cause) and subject.is_kin_at(event, life)))
      and (at != age_at or is_in(event.who.age, subject.figures))
  })))
}

// `events_of` returns the events that fit a deed, given its position if it's one of those done.
fn fits_deeds(done: [Deed], not_done: [Deed], events_of: fn(Deed, Int?) -> List<Event>) -> Bool {
  var departures: List<Event>? = none
  for at in 0..=done.size {
    for deed in not_done.filter(each => (each.place else done.size) == at) {
      if events_of(deed, none).any(event => is_in_order(event, departures)) { return false }
    }

    deed = done.get(at) else break
    events = events_of(deed, at)
    if not events.any(event => is_in_order(event, departures)) { return false }
    if deed.kind is :departure { departures = events }
  }

  true
}

fn is_in_order(event: Event, departures: List<Event>?) -> Bool {
  asked = departures else return true
  event.cause is not :came_back or asked.any(departure => departure.year < event.year)
}

fn is_in(number: Int, range: (Int, Int)) -> Bool { range.0 <= number <= range.1 }

fn Deed.describes(self, event: Event) -> Bool {
  event.cause.kind == @kind
    and is_in(event.year, @years)
    and is_in(event.who.age, @ages)
    and (@causes.is_empty() or @causes.has(event.cause))
    and @other.describes(event.other, event.cause)
}

// Judges all of the description by one event.
fn Subject.describes(self, party: Party, cause: Cause) -> Bool {
  @fits(party, cause) and is_in(party.age, @figures) and (@tie is none or @tie == party.tie)
}

fn Subject.fits(self, party: Party, cause: Cause) -> Bool {
  (@stones.is_empty() or @stones.any(stone => party.name == stone))
    and (@sex is none or @sex == party.sex)
    and (@household is none or @household == party.household)
    and (cause is :born or is_in(party.age, @stage))
}

fn Subject.is_kin_at(self, event: Event, life: [Event]) -> Bool {
  tie = @tie else return true
  life.any(kinship => {
    kinship.cause is :related
      and kinship.who.tie == tie
      and (@of_household is none or @of_household == kinship.other.household)
      and (@of_stone is none or @of_stone == kinship.other.name)
      and (kinship.year <= event.year or @of_stone is not none or event.cause is :born)
  })
}
