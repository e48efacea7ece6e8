fn after_a_century(seed: Int) -> Village {
  var village = Village.new(random.new(seed))
  for _ in 0..100 { village.live_a_year() }
  village
}

test "people do things only while they're in the village, and the books balance" {
  village = after_a_century(each(0..8))
  var present = Set<Int>(), soldiers = Set<Int>()
  for event in village.events {
    person = event.who.person
    if event.cause is :to_war { soldiers.add(person) }
    match event.cause.kind {
      :birth | :arrival => expect present.add(person)
      :homecoming => expect soldiers.swap_remove(person) and present.add(person)
      :death if event.cause is :in_war => expect soldiers.swap_remove(person)
      :death | :departure => expect present.swap_remove(person)
      :kinship => expect present.has(person)
      else => expect present.has(person) and present.has(event.other.person)
    }

    expect event.cause.kind.has_other == (person != event.other.person)
  }

  expect present == Set.of(village.residents())
  expect 25 <= present.size <= 100
}

test "everyone who did anything in a year is remembered as living there that year" {
  events = after_a_century(each(0..4)).events
  living = Set.of(events.filter(e => e.cause is :lived).map(e => (e.who.person, e.year)))
  for event in events {
    expect event.cause is :in_war or living.has((event.who.person, event.year))
  }
}

test "a couple are adults of two households, and a child has two parents" {
  events = after_a_century(each(0..4)).events
  for event in events {
    if event.cause is :married {
      expect event.who.household != event.other.household
      expect event.who.age >= 16 and event.other.age >= 16
    }

    if event.cause is :born {
      parents = events.filter(e => {
        e.cause is :related and e.who.person == event.who.person and e.other.tie is :parent
      })

      expect parents.map(e => e.other.sex.name).sorted() == ["female", "male"]
    }
  }
}
