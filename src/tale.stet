// Fixes a whole history before the game begins: a village's ordinary life, with one tale hidden in
// it that explains why a household stayed.
import random
import ./history { Cause, Event, Household, Party, Stone, Tie, flood_year, has_had, has_no_repeats }
import ./notebook { Name, Notebook }
import ./rehearsal { can_be_solved }
import ./village { Village, is_alive, is_before_the_dam, is_ordinary }

const last_ordinary_year = 1950

// In every plot, the keeper quarrels with someone, loses them, and makes them a promise.
// - lamp: a relative leaves, and the keeper waits.
// - grave: a relative dies, and the keeper won't leave them.
// - bell: a neighbour dies saving the keeper, who rings the bell for them.
table Plot | vow: Cause | purpose: Cause {
  lamp     | :vow_lamp  | :for_lamp
  grave    | :vow_grave | :for_grave
  bell     | :vow_bell  | :for_bell
}

table Disaster | rescue: Cause | death: Cause {
  fire         | :from_fire    | :in_fire
  river        | :from_river   | :in_river
  snow         | :from_snow    | :in_snow
}

data Cast { keeper: Int, lost: Int }

pub type Past { pub readonly events: List<Event>, pub notebook: Notebook }
  claim has_no_repeats(@events)
  claim history.is_coherent(@events)
  claim history.has_no_namesakes(@events)

// The same seed always gives the same past.
pub fn invent(seed: Int) -> Past {
  // This is checked of each past, and not proved of the way that it's made.
  claim can_be_solved(result.events, result.notebook)

  plot = Plot.all[random.new(seed).below(Plot.all.size)]

  // Now and then a household dies out, or nobody suits the plot. Then we start over, as we would
  // if the story had no end.
  var attempt = 0
  loop {
    if try_to_invent(random.stream(seed, attempt), plot) is some(past)
        and can_be_solved(past.events, past.notebook) {
      return past
    }

    attempt += 1
  }
}

fn try_to_invent(take rng: random.Rng, plot: Plot) -> Past? {
  var village = Village.new(rng)
  fateful_year = village.rng.between(1920, 1947)
  while village.year < fateful_year { village.live_a_year() }
  candidates = possible_casts(village, plot)
  cast = try village.rng.choice(candidates)
  play_out(edit village, plot, cast)
  while village.year < last_ordinary_year { village.live_a_year() }
  for household in 0..history.household_count {
    if village.members(household).size < 3 { return none }
  }

  empty_the_valley(edit village, proof_only(plot), cast)
  let_the_water_in(edit village, plot, cast)
  copy_the_stones(village, cast)
}

spec fn is_ready(village: Village, plot: Plot, cast: Cast) -> Bool {
  cast.keeper != cast.lost
    and village.people.get(cast.keeper) is some(keeper)
    and village.people.get(cast.lost) is some(lost)
    and keeper.whereabouts is :here
    and lost.whereabouts is :here
    and (plot is :bell or keeper.household == lost.household)
}

// What the ending relies on: one who comes back isn't dead, and a grave that's moved last of all
// wasn't moved with another household's.
spec fn is_played_out(village: Village, plot: Plot, cast: Cast) -> Bool {
  village.people.get(cast.keeper) is some(keeper)
    and village.people.get(cast.lost) is some(lost)
    and keeper.whereabouts is :here
    and keeper.is_spared
    and (if plot is :lamp { lost.whereabouts is :gone } else { lost.whereabouts is :dead(_) })
    and (plot is :bell or keeper.household == lost.household)
}

fn possible_casts(village: Village, plot: Plot) -> List<Cast> {
  claim every cast in result { is_ready(village, plot, cast) }

  // The tale is the only time that the lost one leaves, is promised anything, or quarrels that
  // year.
  var is_entangled = Set<Int>()
  for event in village.events {
    kind = event.cause.kind
    if kind is :departure { is_entangled.add(event.who.person) }
    if kind is :promise { is_entangled.add(event.other.person) }
    if kind is :quarrel | :rescue and event.year == village.year {
      is_entangled.extend([event.who.person, event.other.person])
    }
  }

  var casts = List<Cast>()
  for keeper in village.adults().filter(id => 22 <= village.age(id) <= 55) {
    invariant every cast in casts { is_ready(village, plot, cast) }

    for lost in village.adults().filter(id => village.age(id) <= 45 and not is_entangled.has(id)) {
      invariant every cast in casts { is_ready(village, plot, cast) }

      tie = village.tie(lost, keeper)
      share_a_home = village.people[lost].household == village.people[keeper].household
      suits = match plot {
        :lamp | :grave => share_a_home and tie is :child | :sibling | :spouse
        :bell => not share_a_home and tie is :unrelated
      }

      if suits { casts.push(Cast { keeper, lost }) }
    }
  }

  casts
}

fn play_out(edit village: Village, plot: Plot, cast: Cast) {
  proved require is_before_the_dam(village.events) and is_ready(village, plot, cast)
  claim is_before_the_dam(village.events) and is_played_out(village, plot, cast)

  Cast { keeper, lost } = cast
  village.spare(keeper)
  village.record(village.pick(village.grievances()), keeper, lost)
  village.record(plot.vow, keeper, lost)
  match plot {
    :lamp => village.depart(lost, village.pick(village.destinations(lost)))
    :grave => village.die(lost, village.pick(village.accidents(lost) + [Cause.of_fever]))
    :bell => {
      disaster = village.pick(Disaster.all)
      village.record(disaster.rescue, lost, keeper)
      village.die(lost, disaster.death)
    }
  }
}

// Whether the event can have happened before the person whose id is `turn` is dealt with this year.
// Nobody has stayed yet, and a grave is moved only in its household's year.
spec fn is_due(
  event: Event,
  village: Village,
  staying: Household?,
  moving_years: [Int],
  turn: Int,
) -> Bool {
  event.cause.kind is not :stay
    and (event.cause.kind is not :reburial
      or (village.people.get(event.who.person) is some(person)
        and person.whereabouts is :dead(_)
        and person.household != staying
        and person.household is some(household)
        and moving_years.get(household) is some(year)
        and (year < village.year or (year == village.year and event.who.person < turn))))
}

spec fn awaits_the_water(village: Village, plot: Plot, cast: Cast) -> Bool {
  is_played_out(village, plot, cast)
    and (every event in village.events { event.cause.kind is not :stay })
    and (plot is :bell or not has_had(village.events, :reburial, cast.lost))
}

// The other households go one by one, and take most of their dead with them.
fn empty_the_valley(edit village: Village, plot: ProofOnly<Plot>, cast: Cast) {
  proved require is_before_the_dam(village.events) and is_played_out(village, plot, cast)
  claim awaits_the_water(village, plot, cast)

  staying = village.people[cast.keeper].household
  moving_years = List.filled_by(history.household_count, _ => {
    village.rng.between(last_ordinary_year + 1, flood_year - 1)
  })

  buried_at_war = village.events.filter(e => e.cause is :in_war).map(e => e.who.person)
  while village.year < flood_year - 1 {
    invariant is_played_out(village, plot, cast)
      and village.people[cast.keeper].household == staying
    invariant every event in village.events {
      is_due(event, village, staying, moving_years, village.people.size)
    }

    village.live_a_quiet_year()
    for id in 0..village.people.size {
      invariant every event in village.events { is_due(event, village, staying, moving_years, id) }

      household = village.people[id].household else continue
      if household == staying or moving_years[household] != village.year { continue }
      is_buried_here = village.people[id].whereabouts is :dead(_) and not buried_at_war.has(id)
      if is_buried_here and village.happens(800) { village.record(:reburied, id, id) }
      if village.people[id].whereabouts is :here { village.depart(id, :moved_out) }
    }
  }
}

// About half of the tales have a kind ending.
fn let_the_water_in(edit village: Village, plot: Plot, cast: Cast) {
  proved require awaits_the_water(village, plot, cast)

  Cast { keeper, lost } = cast
  village.turn_year()
  stayers = village.residents()
  for at, id in stayers {
    invariant every next in at..stayers.size { not has_had(village.events, :stay, stayers[next]) }

    village.record(plot.purpose, id, lost)
  }

  if not village.happens(550) { return }
  match plot {
    :lamp => village.come_back(lost)
    :grave => village.record(:reburied, lost, lost)
    :bell => {
      rescuers = village.events.filter(e => {
        e.cause is :moved_out
          and e.who.household == village.people[lost].household
          and 18 <= e.who.age <= 60
      })

      if village.rng.choice(rescuers) is some(moving) {
        village.record(:from_reservoir, moving.who.person, keeper)
      }
    }
  }
}

// The stones name the keeper and the lost one, among others who lived at about the same time: one
// from each household, and then any.
fn choose_stones(edit village: Village, cast: Cast) -> List<Int>? {
  grown_ups = village.events.filter(e => {
    e.cause is :lived and e.who.age == 30 and 1895 <= e.year <= 1945
  })

  var stones: List<Int> = [cast.keeper, cast.lost]
  while stones.size < history.stone_count {
    households = stones.map(id => village.people[id].household)
    wanted = history.all_households.first_where(household => not households.has(household))
    choices = grown_ups.map(e => e.who.person).filter(id => {
      not stones.has(id) and (wanted is none or village.people[id].household == wanted)
    })

    stones.push(try village.rng.choice(choices))
  }

  stones
}

// Only the people on the stones are given names, so a given name always means one person.
fn copy_the_stones(take village: Village, cast: Cast) -> Past? {
  stones = try choose_stones(edit village, cast)
  surnames = village.rng.sample(notebook.all_surnames, history.household_count).sorted()
  womens = village.rng.sample(notebook.womens_names, history.stone_count)
  mens = village.rng.sample(notebook.mens_names, history.stone_count)
  var named = List<(Int, Name)>()
  for at, id in stones {
    person = village.people[id]
    given = if person.sex is :female { womens[at] } else { mens[at] }
    household = person.household else panic("a resident has a household")
    named.push((id, Name { given, household, sex: person.sex }))
  }

  // In alphabetical order, a name's place in the list gives nothing away.
  named.sort_by(((_, name)) => (name.household, name.given[..]))
  ids = named.map(((id, _)) => id)
  events = with_names(village.events, ids)
  kinships = events.filter(event => event.cause is :related)
  if events.any(e => e.needs_kinship() and not kinships.any(each => each.is_kinship_of(e))) {
    panic("each wedding and birth records the kinships that it makes")
  }

  place = village.pick(notebook.village_names)
  names = named.map(((_, name)) => name)
  Past { events, notebook: Notebook { village: place, surnames, names } }
}

fn with_names(events: [Event], stones: [Int]) -> List<Event> {
  claim if has_no_repeats(events) { has_no_repeats(result) }

  events.map(event => Event {
    ..event,
    who: Party { ..event.who, name: stones.find(event.who.person) },
    other: Party { ..event.other, name: stones.find(event.other.person) },
  })
}
