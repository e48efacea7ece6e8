// Each test asks questions in English about an invented past, and works out the answers by itself,
// straight from the events.
import random
import ./asking { Outcome, ask, how_many, outcome }
import ./history { Event, Party }
import ./model { Deed, Model, Subject, anyone }
import ./samples { book, one_of_each_plot, sample_past }
import ./tale { Past }
import ./vocabulary { any_deed, parties, pick, verbs }

fn Past.times(self, kind: Kind, is_wanted: fn(Event) -> Bool) -> Int {
  @events.count(event => event.cause.kind == kind and is_wanted(event))
}

fn Past.either_way(self, kind: Kind, is_wanted: fn(Party, Party) -> Bool) -> Int {
  @times(kind, event => is_wanted(event.who, event.other) or is_wanted(event.other, event.who))
}

test "events are counted by their nouns" {
  past = sample_past(3)
  expect ask(past, each("deaths", "deaths were there in all")) == past.times(:death, _ => true)
  expect ask(past, each("drownings", "deaths in the river"))
    == past.times(:death, e => e.cause is :in_river)
  expect ask(past, "weddings took place in the 1890s")
    == past.times(:wedding, e => 1890 <= e.year <= 1899)
  expect ask(past, "graves were moved") == past.times(:reburial, _ => true)
}

test "events are narrowed by household, year and circumstance" {
  past = sample_past(3)
  expect ask(
    past,
    each("Thorne births before 1900", "births were there in the Thorne household by 1899"),
  ) == past.times(:birth, e => e.who.household == 0 and e.year < 1900)
  expect ask(past, "quarrels were there between Thornes and Garths")
    == past.either_way(:quarrel, (a, b) => a.household == 0 and b.household == 1)
  expect ask(past, "quarrels among the Thornes")
    == past.either_way(:quarrel, (a, b) => a.household == 0 and b.household == 0)
  expect ask(past, "quarrels were over land or money between 1900 and 1920")
    == past.times(:quarrel, e => e.cause is :over_land | :over_money and 1900 <= e.year <= 1920)
}

test "what a named person did is counted in times" {
  past = sample_past(3)
  stone = each(0..8)
  name = book.names[stone].given
  quarrels = past.either_way(:quarrel, (a, _) => a.name == stone)
  expect ask(past, "times did {name} quarrel") == quarrels
  expect ask(past, "quarrels did {name} have") == quarrels
  expect ask(past, "times did the Garths quarrel with {name}")
    == ask(past, "times did {name} and a Garth argue")
  expect ask(past, "times did {name} quarrel with her brother")
    == past.either_way(:quarrel, (a, b) => a.name == stone and b.tie is :sibling and b.sex is :male)
  expect ask(past, "promises did {name} make") == past.times(:promise, e => e.who.name == stone)
  expect ask(past, "promises were made to {name}")
    == past.times(:promise, e => e.other.name == stone)
  expect ask(past, "years did {name} live")
    == Set.of(
      past.events.filter(e => e.cause is :lived and e.who.name == stone).map(e => e.year)
    ).size
}

test "two family words mean each other's, and one opposite a name means that person's" {
  past = sample_past(3)
  expect ask(past, each("quarrels between husbands and wives", "quarrels among spouses"))
    == past.either_way(:quarrel, (a, _) => a.tie is :spouse)
  for stone, name in book.names {
    quarrels = past.either_way(:quarrel, (a, b) => a.tie is not :unrelated and b.name == stone)
    expect ask(past, "times did a relative quarrel with {name.given}") == quarrels
    expect ask(past, "times did {name.given} and a relative quarrel") == quarrels
  }
}

test "the passive turns a rescue round" {
  past = sample_past(3)
  expect ask(past, "times did a Thorne rescue a woman")
    == past.times(:rescue, e => e.who.household == 0 and e.other.sex is :female)
  expect ask(past, "times was a Thorne rescued by a woman")
    == past.times(:rescue, e => e.other.household == 0 and e.who.sex is :female)
}

fn Past.people(self, kind: Kind, is_wanted: fn(Event) -> Bool) -> Set<Int> {
  var found = Set<Int>()
  for event in @events.filter(each => each.cause.kind == kind) {
    turned = Event { ..event, who: event.other, other: event.who }
    if is_wanted(event) { found.add(event.who.person) }
    if kind is :wedding | :quarrel | :kinship and is_wanted(turned) {
      found.add(event.other.person)
    }
  }

  found
}

test "each person is counted once" {
  past = sample_past(3)
  expect ask(past, each("people", "people were there", "people ever lived in the village"))
    == past.times(:birth, _ => true) + past.times(:arrival, _ => true)
  expect ask(
    past,
    each("Thornes were alive in 1900", "people were in the Thorne household in 1900"),
  ) == past.people(:living, e => e.who.household == 0 and e.year == 1900).size
  expect ask(past, "women quarrelled over the dam")
    == past.people(:quarrel, e => e.who.sex is :female and e.cause is :over_dam).size
  expect ask(past, each("children died of fever", "of the people who died of fever were under 16"))
    == past.people(:death, e => e.who.age < 16 and e.cause is :of_fever).size
  expect ask(past, each("women were born", "girls were born"))
    == past.people(:birth, e => e.who.sex is :female).size
  expect ask(past, each("Garths married Thornes", "Garths did the Thornes marry"))
    == past.people(:wedding, e => e.who.household == 1 and e.other.household == 0).size
  expect ask(past, each("people were rescued by men", "people did men rescue"))
    == Set.of(
      past.events
        .filter(e => e.cause.kind is :rescue and e.who.sex is :male)
        .map(e => e.other.person)
    ).size
}

test "several clauses are all about the same person" {
  past = sample_past(3)
  (left, returned) = (past.people(:departure, _ => true), past.people(:homecoming, _ => true))
  expect ask(past, each("people left and never came back", "people who didn't return had left"))
    == left.difference(returned).size
  expect ask(past, "Thornes never married")
    == past
      .people(:living, e => e.who.household == 0)
      .difference(past.people(:wedding, _ => true)).size
  expect ask(past, "people born before 1880 died of old age")
    == past
      .people(:birth, e => e.year < 1880)
      .intersection(past.people(:death, e => e.cause is :of_age)).size
}

test "relatives are counted through their kinships" {
  past = sample_past(3)
  stone = each(0..8)
  name = book.names[stone].given
  children = past.people(:kinship, e => e.other.name == stone and e.who.tie is :child)
  expect ask(past, "children did {name} have") == children.size
  expect ask(past, "children were born to {name}") == children.size
  expect ask(past, "children did {name} have before 1925")
    == children.intersection(past.people(:birth, e => e.year < 1925)).size
  expect ask(past, each("of {name}'s children died", "children born to {name} died"))
    == children.intersection(past.people(:death, _ => true)).size
  expect ask(past, "brothers did {name} have")
    == past.people(
      :kinship,
      e => e.other.name == stone and e.who.tie is :sibling and e.who.sex is :male,
    ).size
}

test "households are counted, and newcomers belong to none" {
  past = sample_past(3)
  expect ask(past, each("households were there", "families had somebody who married")) == 5
  expect ask(past, each("households stayed until the water came", "families did not leave")) == 1
  expect ask(past, "households left") == 4
}

// Ways to ask one thing, and the model's answer to it.
data Trial { lines: List<Text>, count: Int }

fn check_against_the_model(village: Int, draw: fn(Model, edit random.Rng) -> Trial) {
  past = sample_past(village)
  model = Model(past.events)
  var rng = random.new(village), tolled = 0
  for _ in 0..200 {
    Trial { lines, count } = draw(model, edit rng)
    for line in lines { expect (line, ask(past, line)) == (line, count) }
    if count > 0 { tolled += 1 }
  }

  // Agreeing on zeros alone would show little.
  expect tolled >= 40
}

test "counts of times agree with the model, by a verb or by a noun" {
  set_time_limit(120s)
  check_against_the_model(each(one_of_each_plot), (model, edit rng) => {
    doers = pick(edit rng, parties)
    verb = pick(edit rng, verbs.filter(each => each.kind is not :living))
    deed = verb.any_deed(edit rng)
    var lines: List<Text> = ["times did {doers.words} {verb.bare} {verb.details(deed)}"]
    if verb.kind is :birth {
      lines.push("births {verb.details(deed)} among {doers.words}")
    } else if verb.noun is some(noun) and (deed.other == anyone or verb.link != "") {
      lines.push("{noun} {verb.details(deed)} did {doers.words} have")
    }

    Trial { lines, count: model.times(doers, deed) }
  })
}

test "counts of times agree with the model, whichever side comes first" {
  set_time_limit(120s)
  check_against_the_model(each(one_of_each_plot), (model, edit rng) => {
    (doers, other) = (pick(edit rng, parties), pick(edit rng, parties))
    verb =
      pick(edit rng, verbs.filter(each => each.kind is :wedding | :quarrel | :promise | :rescue))
    deed = verb.any_deed_to(anyone, edit rng)
    (one, two, details) = (doers.words, other.words, verb.details(deed))
    lines: List<Text> = match verb.kind {
      :promise => [
        "times were {two} promised by {one} {details}",
        "promises were made to {two} by {one} {details}",
      ]
      :rescue => ["times were {two} rescued by {one} {details}"]
      else => [
        "times did {two} and {one} {verb.bare} {details}",
        "{verb.kind.name}s were there between {one} and {two} {details}",
      ]
    }

    Trial { lines, count: model.times(doers, Deed { ..deed, other }) }
  })
}

test "counts of those that a thing was done to agree with the model" {
  set_time_limit(120s)
  check_against_the_model(each(one_of_each_plot), (model, edit rng) => {
    (doers, other) = (pick(edit rng, parties), pick(edit rng, parties))
    verb = pick(edit rng, verbs.filter(each => each.link is not none))
    deed = verb.any_deed_to(anyone, edit rng)
    details = verb.details(deed)
    var lines: List<Text> = [
      "{other.words} did {doers.words} {verb.bare} {verb.link else ""} {details}",
    ]
    if verb.kind is :rescue | :promise {
      lines.push("{other.words} were {verb.kind.name}d by {doers.words} {details}")
    }

    Trial { lines, count: model.others(doers, Deed { ..deed, other }) }
  })
}

// Each is a way to say how old the doer was, and the ages that it means.
const doers_ages: List<(Text, (Int, Int))> = [
  ("before the age of 40", (0, 39)),
  ("after the age of 24", (25, 99)),
  ("at the age of 20", (20, 20)),
]

test "the age at which a thing was done is the doer's, wherever it stands" {
  set_time_limit(120s)
  check_against_the_model(each(one_of_each_plot), (model, edit rng) => {
    doers = pick(edit rng, parties.filter(each => each.figures == (0, 99) and each.stage.1 == 99))
    (age, figures) = pick(edit rng, doers_ages)
    verb = pick(edit rng, verbs.filter(each => each.link is not none))
    deed = verb.deed(pick(edit rng, parties), vocabulary.any_reason, vocabulary.any_time)
    object = verb.details(deed)
    var lines: List<Text> = ["times did {doers.words} {verb.bare} {object} {age}"]
    if verb.link != "" {
      lines.push("times did {doers.words} {verb.bare} {age} {object}")
      if verb.noun is some(noun) { lines.push("{noun} did {doers.words} have {object} {age}") }
    }

    Trial { lines, count: model.times(Subject { ..doers, figures }, deed) }
  })
}

test "words that trail a question about the other side describe that side, but for the doer's age" {
  verb = each(verbs.filter(each => each.link is not none))
  deed = "{verb.bare} {verb.link else ""}"
  for words in [
    "from the Garth household",
    "in the Garth house",
    "named Ann",
    "over 40",
    "aged 20",
  ] {
    expect how_many("people did Tom {deed} {words}") == how_many("people {words} did Tom {deed}")
  }

  for (age, _) in doers_ages {
    expect how_many("people did Tom {deed} {age}") == how_many("people did Tom {age} {deed}")
  }
}

test "where no doer is given, an age is that of the one who is" {
  (age, _) = each(doers_ages)
  expect how_many("promises were made to Tom {age}") == how_many("times was Tom promised {age}")
}

test "a rescue of or from a household is one of its people's" {
  start = each("rescues", "rescues were there", "rescues from a fire")
  household = each("of Garths", "of the Garth family", "from the Garth house")
  filter = how_many("{start} {household}").filter
  expect filter.households() == [] and filter.mirrored().households() == [1]
}

test "a parent's age is never taken for the baby's, nor is a parent" {
  start = each("children did Ann have", "sons did the Garths have", "children were born to Ann")
  for (age, _) in doers_ages { expect how_many("{start} {age}") fails :parents_age }
  for age in ["over 30", "under 30"] {
    expect how_many("sons did Ann have {age}") fails :parents_age
  }

  for parent in ["Ann", "women", "Garths over 30"] {
    expect how_many("births did {parent} have") fails :tangled
    expect how_many("births by {parent}") fails :tangled
  }
}

test "counts of households agree with the model" {
  set_time_limit(120s)
  check_against_the_model(each(one_of_each_plot), (model, edit rng) => {
    deeds = List.filled_by(rng.between(1, 3), _ => any_deed(edit rng))
    split = rng.below(deeds.size + 1)
    (done, not_done) = (deeds[..split], deeds[split..])
    clauses = done.map(deed => "had somebody who {deed.words}")
      + not_done.map(deed => "had nobody who {deed.words}")
    Trial { lines: ["households {clauses.join(" and ")}"], count: model.households(done, not_done) }
  })
}

test "a deed that could be the household's or its somebody's is refused" {
  (having, joiner) = (each("had somebody who", "had nobody who"), each("and", "but never"))
  for first in verbs {
    for second in verbs {
      expect how_many("households {having} {first.past} {joiner} {second.past}") fails :tangled
    }
  }
}

const states: List<Deed> = [
  Deed { words: "was over 85", kind: :living, ages: (86, 99) },
  Deed { words: "was under 3 in 1900", kind: :living, ages: (0, 2), years: (1900, 1900) },
  Deed { words: "was here in 1954", kind: :living, years: (1954, 1954) },
]

test "what one of a household was says nothing of who did its other deeds" {
  set_time_limit(120s)
  check_against_the_model(each(one_of_each_plot), (model, edit rng) => {
    (state, deed) = (pick(edit rng, states), any_deed(edit rng))
    lines: List<Text> = [
      "households had somebody who {state.words} and had somebody who {deed.words}",
      "households that had somebody who {deed.words} had somebody who {state.words}",
    ]

    Trial { lines, count: model.households([state, deed], []) }
  })
}

test "a household as a whole does what anybody in it does, but leaves only when it's moved out" {
  set_time_limit(120s)
  check_against_the_model(each(one_of_each_plot), (model, edit rng) => {
    var deed = any_deed(edit rng)
    if deed.kind is :departure and deed.causes.is_empty() { deed.causes = [:moved_out] }
    if rng.below(2) == 0 {
      Trial { lines: ["families {deed.words}"], count: model.households([deed], []) }
    } else {
      Trial { lines: ["families never {deed.words}"], count: model.households([], [deed]) }
    }
  })
}

test "counts of the households on the other side agree with the model" {
  set_time_limit(120s)
  check_against_the_model(each(one_of_each_plot), (model, edit rng) => {
    doers = pick(edit rng, parties)
    verb = pick(edit rng, verbs.filter(each => each.kind is :wedding | :quarrel))
    deed = verb.any_deed_to(anyone, edit rng)
    line = "households did {doers.words} {verb.bare} {verb.link else ""} {verb.details(deed)}"
    Trial { lines: [line], count: model.other_households(doers, deed) }
  })
}

test "counts of years agree with the model" {
  set_time_limit(120s)
  live = verbs.first_where(verb => verb.kind is :living) else panic("there's no verb for living")
  check_against_the_model(each(one_of_each_plot), (model, edit rng) => {
    (doers, deed) = (pick(edit rng, parties), live.any_deed(edit rng))
    line = "years did {doers.words} live here {live.details(deed)}"
    Trial { lines: [line], count: model.years(doers, deed) }
  })
}

test "everyday turns of phrase ask what the plain ones do" {
  pairs: List<(Str, Str)> = [
    ("people left Askwater", "people left"),
    ("Thornes, Raines and Garths stayed", "Thornes or Raines or Garths stayed"),
    ("Thornes were still there in 1956", "Thornes lived here in 1956"),
    ("people stayed for Edwin's sake", "people stayed for Edwin"),
    ("people stayed waiting for Edwin", "people stayed for Edwin"),
    ("times did Tom save Ann's life", "times did Tom rescue Ann"),
    ("people died in the flood", "deaths in 1956"),
    ("babies were born in 1900", "births in 1900"),
    ("births did the Garths have", "Garths were born"),
    ("houses were there", "households were there"),
  ]

  for (everyday, plain) in pairs { expect how_many(everyday) == how_many(plain) }
}

expect how_many("Thornes were still there") fails :lost_at("still")
expect how_many("") fails :unfinished
expect how_many("times did Ann") fails :unfinished
expect how_many("people married Thornes who died") fails :lost_at("who")
expect how_many("people married or left") fails :lost_at("or")
expect how_many("people were left") fails :lost_at("left")
expect how_many("people were not Thornes") fails :lost_at("thornes")
expect how_many("brothers did Ann have in 1900") fails :lost_at("in")
expect how_many("people who were rescued left") fails :tangled
expect how_many(each("people died and", "people who", "people were")) fails :unfinished
expect how_many(each("boys aged 40 died", "boys married aged 40 and died")) fails :contradiction
expect how_many("dragons") fails :lost_at("dragons")
expect how_many("times did Ann live here") fails :lost_at("live")
expect how_many("times did Bob leave") fails :lost_at("bob")
expect how_many("times did Ann not leave") fails :lost_at("not")
expect how_many("times did Ann and Tom leave") fails :lost_at("and")
expect how_many("deaths in hospital") fails :lost_at("hospital")
expect how_many("deaths in 1900 except Ann") fails :lost_at("except")
expect how_many("years was Ann married") fails :lost_at("married")
expect how_many("years old was Ann") fails :needs_sums
expect how_many("deaths in 1700") fails :beyond_memory
expect how_many("deaths before 1900 and after 1910") fails :contradiction
expect parse(each("why did they stay?", "how much", "many how"), book) fails :not_how_many

test "a short number isn't taken for a year" {
  expect how_many("people married after 30") fails :lost_at("30")
  expect how_many("people died in the 1920s or 30s") fails :lost_at("30s")
}

test "a helping verb that speaks of how things stood is never passed over" {
  verb = each(verbs.filter(each => each.kind is not :living))
  done = verb.past.replace("were", "been")
  for subject in ["people", "households", "people who married", "times Garths"] {
    for time in ["when the water came", "when the village drowned", "at the end"] {
      expect how_many("{subject} had {done} {time}")
        == how_many("{subject} {verb.past} before the water came")
    }

    expect how_many("{subject} were still {verb.past.trim_prefix("were ")} in 1956") fails :lost_at(
      _
    )
  }
}

expect how_many("people had been living here when the water came")
  == how_many("people were still alive in 1956")

// Every place where a verb and its details can stand.
const verb_places = """
  people DID
  people DID in 1900
  women DID over 40 before the water came
  people never DID
  people DID and married
  people who DID stayed for Tom
  people who DID were killed in a fire
  people married and DID
  people married but never DID and quarrelled with Tom
  households DID
  households had somebody who DID
  households had nobody who DID
  times Tom DID
  """

test "a verb that needs a detail is refused without it, wherever it stands" {
  (deed, first_word) = each(
    ("fought", "fought"),
    ("did fight", "fight"),
    ("fought in the war", "fought"),
    ("were killed", "killed"),
    ("got killed", "killed"),
    ("had been killed", "killed"),
    ("ran away", "ran"),
    ("had run away", "run"),
    ("ran away from home", "ran"),
    ("ran away because of the dam", "ran"),
  )

  for place in verb_places.lines() {
    line = place.replace("DID", deed)
    expect (line, outcome(() => how_many(line))) == (line, Outcome.clanks(:lost_at(first_word)))
  }
}

test "a loose verb that has its detail asks what the plain one does, wherever it stands" {
  (loose, plain) = each(
    ("moved out", "left because of the dam"),
    ("did move out", "left because of the dam"),
    ("were moved out", "left because of the dam"),
    ("moved out to the city", "left for the city"),
    ("moved out for Canada or because of the dam", "left for Canada or because of the dam"),
    ("moved away", "left"),
    ("ran away to sea", "left for the sea"),
    ("ran away after 1890 to Canada or the war", "left after 1890 for Canada or the war"),
    ("were killed in an accident", "died in an accident"),
    ("were killed by fever", "died of fever"),
    ("fought with anyone", "quarrelled with anyone"),
    ("fought with their brothers", "quarrelled with their brothers"),
    ("fought after 1890 about money", "quarrelled after 1890 over money"),
  )

  for place in verb_places.lines() {
    line = place.replace("DID", loose)
    expect (line, how_many(line) == how_many(place.replace("DID", plain))) == (line, true)
  }
}

test "the other side of a fight may come before the verb, and the flood is a way to be killed" {
  line = each(
    "times did Tom and Ann fight",
    "people did Tom fight with",
    "households did Tom fight in 1900 with",
    "people were killed in the flood",
  )

  expect how_many(line) == how_many(line.replace("fight", "quarrel").replace("were killed", "died"))
}

test "a loose verb isn't blamed for a detail that's there but can't be read" {
  expect how_many("people ran away to London") fails :lost_at("london")
  expect how_many("people fought with Bob") fails :lost_at("bob")
  expect how_many("people fought bitterly over land") fails :lost_at("bitterly")
  expect how_many("times did Tom fight Ann") fails :lost_at("ann")
  expect how_many("people were killed by") fails :unfinished
}

// Every place where "still" can stand.
const still_places = """
  people still lived here WHEN
  women were still alive WHEN
  households were still there WHEN
  people were still children WHEN
  households had somebody who was still here WHEN
  people born by 1900 still lived here WHEN
  people who still lived here WHEN died before 1950
  people married by 1900 and were not still alive WHEN
  people did Tom still quarrel with WHEN
  times did Tom still quarrel WHEN
  """

test "still never reaches back to the years before its own" {
  place = each(still_places.lines())
  for period in ["1930", "the 1930s", "1930 or 1940"] {
    expect how_many(place.replace("WHEN", "by {period}"))
      == how_many(place.replace("still", "").replace("WHEN", "in {period}"))
  }

  for years in [
    "before 1930", "earlier than 1930", "up to 1930", "in or before 1930", "in 1930 or earlier",
  ] {
    expect how_many(place.replace("WHEN", years)) fails :lost_at("still")
  }
}

expect how_many("people lived here in 1900 and still had not married by 1920")
  == how_many("people lived here in 1900 and never married before 1921")

test "a count of years up to the end has every year that the model has" {
  past = sample_past(each(one_of_each_plot))
  model = Model(past.events)
  for end in [
    "until the water came",
    "till the water came",
    "until the end",
    "to the end",
    "until 1956",
    "before the water came",
  ] {
    for doers in parties {
      for period in [vocabulary.any_time] + vocabulary.periods {
        line = "years did {doers.words} live here {period.words} {end}"
        deed = Deed { words: "lived here", kind: :living, years: period.years }
        expect (line, ask(past, line)) == (line, model.years(doers, deed))
      }
    }
  }
}

test "at an age says just how old they were, after any verb and beside any cause" {
  verb = each(verbs.filter(each => each.kind is not :birth))
  (age, plain) = each(
    ("at the age of 22", "aged 22"),
    ("at age 20 to 30", "aged 20 to 30"),
    ("at an age over 60", "over 60"),
    ("at an age of under 16", "under 16"),
  )

  for reason in verb.reasons() {
    for details in ["AGE {reason.words}", "{reason.words} AGE", "{reason.words}, AGE"] {
      line = "people {verb.past} {details}"
      expect (line, how_many(line.replace("AGE", age)) == how_many(line.replace("AGE", plain)))
        == (line, true)
    }
  }
}
