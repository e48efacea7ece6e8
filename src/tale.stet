// Fixes a whole history before the game begins: a village's ordinary life, with one tale hidden in
// it that explains why a household stayed.
import random
import ./history { Cause, Event, Household, Stone, Tie, flood_year }
import ./notebook { Name, Notebook }
import ./village { Village }

const last_ordinary_year = 1950

// In every plot, the keeper quarrels with someone, loses them, and makes them a promise.
// - lamp: a relative leaves, and the keeper waits.
// - grave: a relative dies, and the keeper won't leave them.
// - bell: a neighbour dies saving the keeper, who rings the bell for them.
table Plot | vow: Cause | purpose: Cause {
  lamp     | :vow_lamp  | :for_lamp
  grave    | :vow_grave | :for_grave
  bell     | :vow_bell  | :for_bell
}

table Disaster | rescue: Cause | death: Cause {
  fire         | :from_fire    | :in_fire
  river        | :from_river   | :in_river
  snow         | :from_snow    | :in_snow
}

data Cast { keeper: Int, lost: Int }

pub data Past { events: List<Event>, notebook: Notebook }

// The same seed always gives the same past.
pub fn invent(seed: Int) -> Past {
  plot = Plot.all[random.new(seed).below(Plot.all.size)]

  // Now and then a household dies out, or nobody suits the plot. Then we start over.
  var attempt = 0
  loop {
    if try_to_invent(random.stream(seed, attempt), plot) is some(past) { return past }
    attempt += 1
  }
}

fn try_to_invent(take rng: random.Rng, plot: Plot) -> Past? {
  var village = Village.new(rng)
  fateful_year = village.rng.between(1920, 1947)
  while village.year < fateful_year { village.live_a_year() }
  candidates = possible_casts(village, plot)
  cast = try village.rng.choice(candidates)
  play_out(edit village, plot, cast)
  while village.year < last_ordinary_year { village.live_a_year() }
  for household in 0..history.household_count {
    if village.members(household).size < 3 { return none }
  }

  empty_the_valley(edit village, cast)
  let_the_water_in(edit village, plot, cast)
  copy_the_stones(village, cast)
}

fn possible_casts(village: Village, plot: Plot) -> List<Cast> {
  // The tale is the only time that the lost one leaves, is promised anything, or quarrels that
  // year.
  var is_entangled = Set<Int>()
  for event in village.events {
    kind = event.cause.kind
    if kind is :departure { is_entangled.add(event.who.person) }
    if kind is :promise { is_entangled.add(event.other.person) }
    if kind is :quarrel | :rescue and event.year == village.year {
      is_entangled.extend([event.who.person, event.other.person])
    }
  }

  var casts = List<Cast>()
  for keeper in village.adults().filter(id => 22 <= village.age(id) <= 55) {
    for lost in village.adults().filter(id => village.age(id) <= 45 and not is_entangled.has(id)) {
      tie = village.tie(lost, keeper)
      share_a_home = village.people[lost].household == village.people[keeper].household
      suits = match plot {
        :lamp | :grave => share_a_home and tie is :child | :sibling | :spouse
        :bell => not share_a_home and tie is :unrelated
      }

      if suits { casts.push(Cast { keeper, lost }) }
    }
  }

  casts
}

fn play_out(edit village: Village, plot: Plot, cast: Cast) {
  Cast { keeper, lost } = cast
  village.people[keeper].is_spared = true
  village.record(village.pick(village.grievances()), keeper, lost)
  village.record(plot.vow, keeper, lost)
  match plot {
    :lamp => village.depart(lost, village.pick(village.destinations(lost)))
    :grave => village.die(lost, village.pick(village.accidents(lost) + [Cause.of_fever]))
    :bell => {
      disaster = village.pick(Disaster.all)
      village.record(disaster.rescue, lost, keeper)
      village.die(lost, disaster.death)
    }
  }
}

// The other households go one by one, and take most of their dead with them.
fn empty_the_valley(edit village: Village, cast: Cast) {
  staying = village.people[cast.keeper].household
  moving_years = List.filled_by(history.household_count, _ => {
    village.rng.between(last_ordinary_year + 1, flood_year - 1)
  })

  buried_at_war = village.events.filter(e => e.cause is :in_war).map(e => e.who.person)
  while village.year < flood_year - 1 {
    village.live_a_quiet_year()
    for id in 0..village.people.size {
      household = village.people[id].household else continue
      if household == staying or moving_years[household] != village.year { continue }
      is_buried_here = village.people[id].whereabouts is :dead(_) and not buried_at_war.has(id)
      if is_buried_here and village.happens(800) { village.record(:reburied, id, id) }
      if village.people[id].whereabouts is :here { village.depart(id, :moved_out) }
    }
  }
}

// About half of the tales have a kind ending.
fn let_the_water_in(edit village: Village, plot: Plot, cast: Cast) {
  Cast { keeper, lost } = cast
  village.turn_year()
  for id in village.residents() { village.record(plot.purpose, id, lost) }
  if not village.happens(550) { return }
  match plot {
    :lamp => village.come_back(lost)
    :grave => village.record(:reburied, lost, lost)
    :bell => {
      rescuers = village.events.filter(e => {
        e.cause is :moved_out
          and e.who.household == village.people[lost].household
          and 18 <= e.who.age <= 60
      })

      if village.rng.choice(rescuers) is some(moving) {
        village.record(:from_reservoir, moving.who.person, keeper)
      }
    }
  }
}

// The stones name the keeper and the lost one, among others who lived at about the same time: one
// from each household, and then any.
fn choose_stones(edit village: Village, cast: Cast) -> List<Int>? {
  grown_ups = village.events.filter(e => {
    e.cause is :lived and e.who.age == 30 and 1895 <= e.year <= 1945
  })

  var stones: List<Int> = [cast.keeper, cast.lost]
  while stones.size < history.stone_count {
    households = stones.map(id => village.people[id].household)
    wanted = List
      .filled_by(history.household_count, household => household)
      .first_where(household => not households.has(household))
    choices = grown_ups.map(e => e.who.person).filter(id => {
      not stones.has(id) and (wanted is none or village.people[id].household == wanted)
    })

    stones.push(try village.rng.choice(choices))
  }

  stones
}

// Only the people on the stones are given names, so a given name always means one person.
fn copy_the_stones(take village: Village, cast: Cast) -> Past? {
  stones = try choose_stones(edit village, cast)
  surnames = village.rng.sample(notebook.all_surnames, history.household_count).sorted()
  womens = village.rng.sample(notebook.womens_names, history.stone_count)
  mens = village.rng.sample(notebook.mens_names, history.stone_count)
  var named = List<(Int, Name)>()
  for at, id in stones {
    person = village.people[id]
    given = if person.sex is :female { womens[at] } else { mens[at] }
    household = person.household else panic("a resident has a household")
    named.push((id, Name { given, household, sex: person.sex }))
  }

  // In alphabetical order, a name's place in the list gives nothing away.
  named.sort_by(((_, name)) => (name.household, name.given[..]))
  ids = named.map(((id, _)) => id)
  for edit event in village.events {
    event.who.name = ids.find(event.who.person)
    event.other.name = ids.find(event.other.person)
  }

  place = village.pick(notebook.village_names)
  names = named.map(((_, name)) => name)
  Past { events: village.events, notebook: Notebook { village: place, surnames, names } }
}
