test "a seed always gives the same past, and another seed gives another" {
  expect invent(7) == invent(7)
  expect invent(7).events != invent(8).events
}

// A tale that's spoiled would otherwise go unnoticed, since `invent` just starts over.
test "no tale has to be thrown away because it can't be solved" {
  set_time_limit(120s)
  plot = each(Plot.all)
  pasts = List.filled_by(50, seed => seed).filter_map(seed => try_to_invent(random.new(seed), plot))
  expect pasts.size >= 25
  expect pasts.count(past => not can_be_solved(past.events, past.notebook)) == 0
}

test "one household stays, for someone on the stones, and everyone else is gone" {
  events = invent(each(0..20)).events
  stays = events.filter(e => e.cause.kind is :stay)
  expect Set.of(stays.map(e => (e.who.household, e.other.person, e.cause))).size == 1
  expect stays[0].other.name is not none
  for event in events.filter(e => e.cause is :lived and e.year == flood_year) {
    expect event.who.household == stays[0].who.household
  }

  // The promise was made by someone on the stones, who is one of those that stayed.
  [promise] = events.filter(e => {
    e.cause.kind is :promise and e.other.person == stays[0].other.person
  }) else panic("there should be one promise")

  expect promise.who.name is not none
  expect stays.any(e => e.who.person == promise.who.person)
}

test "nobody is born, dies or stays twice" {
  events = invent(each(0..20)).events
  once = events.filter(e => e.cause.kind.is_once_in_a_life).map(e => (e.cause.kind, e.who.person))
  expect Set.of(once).size == once.size
}

test "two people are kin in just the events since they became so" {
  var ties = Map<(Int, Int), Tie>()
  for event in invent(each(20..40)).events {
    (who, other) = (event.who, event.other)
    if event.cause is :married | :related {
      ties[(who.person, other.person)] = who.tie
      ties[(other.person, who.person)] = other.tie
    }

    expect who.tie == (ties.get((who.person, other.person)) else Tie.unrelated)
    expect other.tie == (ties.get((other.person, who.person)) else Tie.unrelated)
  }
}

test "each stone names one person, of the household that they last lived in" {
  past = invent(each(0..20))
  names = past.notebook.names
  expect Set.of(names.map(name => name.given)).size == 8
  expect Set.of(names.map(name => name.household)).size == 5
  for stone, name in names {
    years = past.events.filter(e => e.cause is :lived and e.who.name == stone)
    expect Set.of(years.map(e => e.who.person)).size == 1
    last = years[years.size - 1].who
    expect last.household == name.household and last.sex == name.sex
  }
}

// Each of these villages has someone who is 94 in 1950.
test "nobody outlives the oldest age that the bell knows" {
  expect invent(each(100, 158, 980)).events.any(e => e.cause is :of_age and e.year == 1951)
}

// In each of these, a child is born 100 years or more after a relative who left. In village 5000,
// that's in an attempt which is then thrown away.
test "those who left don't go on ageing for ever" {
  expect invent(each(16304, 16702)).events.any(e => e.cause is :related and e.other.age == 95)
  expect invent(5000).events.all(e => e.other.age <= 95)
}
