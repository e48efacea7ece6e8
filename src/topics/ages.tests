// Whose an age is, and at which deed it's judged. A household or a name that stands apart from its
// people goes by the same rules.
import ../asking { ask, how_many, says }
import ../model { Subject }
import ../samples { one_of_each_plot }
import ../tale
import ../trials { Trial, check_against_the_model }
import ../visits { check_visit }
import ../vocabulary { parties, pick, verbs }

// Each is a way to say how old the doer was, and the ages that it means.
const doers_ages: List<(Text, (Int, Int))> = [
  ("before the age of 40", (0, 39)),
  ("after the age of 24", (25, 99)),
  ("at the age of 20", (20, 20)),
]

test "the age at which a thing was done is the doer's, wherever it stands" {
  set_time_limit(120s)
  check_against_the_model(each(one_of_each_plot), (model, edit rng) => {
    doers = pick(edit rng, parties.filter(each => each.figures == (0, 99) and each.stage.1 == 99))
    (age, figures) = pick(edit rng, doers_ages)
    verb = pick(edit rng, verbs.filter(each => each.link is not none))
    deed = verb.deed(pick(edit rng, parties), vocabulary.any_reason, vocabulary.any_time)
    object = verb.details(deed)
    var lines: List<Text> = ["times did {doers.words} {verb.bare} {object} {age}"]
    if verb.link != "" {
      lines.push("times did {doers.words} {verb.bare} {age} {object}")
      if verb.noun is some(noun) { lines.push("{noun} did {doers.words} have {object} {age}") }
    }

    Trial { lines, count: model.times(Subject { ..doers, figures }, deed) }
  })
}

test "words that trail a question about the other side describe that side, but for the doer's age" {
  verb = each(verbs.filter(each => each.link is not none))
  deed = "{verb.bare} {verb.link else ""}"
  for words in [
    "from the Garth household",
    "in the Garth house",
    "named Ann",
    "over 40",
    "aged 20",
  ] {
    expect how_many("people did Tom {deed} {words}") == how_many("people {words} did Tom {deed}")
  }

  for (age, _) in doers_ages {
    expect how_many("people did Tom {deed} {age}") == how_many("people did Tom {age} {deed}")
  }
}

test "where no doer is given, an age is that of the one who is" {
  (age, _) = each(doers_ages)
  expect how_many("promises were made to Tom {age}") == how_many("times was Tom promised {age}")
}

test "a rescue of or from a household is one of its people's" {
  start = each("rescues", "rescues were there", "rescues from a fire")
  household = each("of Garths", "of the Garth family", "from the Garth house")
  filter = how_many("{start} {household}").filter
  expect filter.households() == [] and filter.mirrored().households() == [1]
}

test "a parent's age is never taken for the baby's, nor is a parent" {
  start = each("children did Ann have", "sons did the Garths have", "children were born to Ann")
  for (age, _) in doers_ages { expect how_many("{start} {age}") fails :parents_age }
  for age in ["over 30", "under 30"] {
    expect how_many("sons did Ann have {age}") fails :parents_age
  }

  for parent in ["Ann", "women", "Garths over 30"] {
    expect how_many("births did {parent} have") fails :tangled
    expect how_many("births by {parent}") fails :tangled
  }
}

test "an age or a household isn't given to the wrong person" {
  past = tale.invent(1)
  expect says(past, "rescues of Calverts") == "Nobody rescued a Calvert."
  expect ask(past, "women married Garths before the age of 21") == 7
  expect ask(past, "people did Tom quarrel with from the Garth household") == 1
  expect ask(past, "children did Ann have after the age of 25") fails :parents_age
  expect ask(past, "births did Ann have") fails :tangled
}

test "at an age says just how old they were, after any verb and beside any cause" {
  verb = each(verbs.filter(each => each.kind is not :birth))
  (age, plain) = each(
    ("at the age of 22", "aged 22"),
    ("at age 20 to 30", "aged 20 to 30"),
    ("at an age over 60", "over 60"),
    ("at an age of under 16", "under 16"),
  )

  for reason in verb.reasons() {
    for details in ["AGE {reason.words}", "{reason.words} AGE", "{reason.words}, AGE"] {
      line = "people {verb.past} {details}"
      expect (line, how_many(line.replace("AGE", age)) == how_many(line.replace("AGE", plain)))
        == (line, true)
    }
  }
}

test "the age at which people died isn't what they died of" {
  check_visit(1, """
    How many people died at the age of 22? > Three people aged 22 died.
    How many people drowned at the age of 22? > One person aged 22 died in the river.
    How many people died at an age over 60? > 49 people over 60 died.
    How many people died at an age under 16? > 36 children died.
    How many people died of old age? > 44 people died of old age.
    How many people died at an old age? > 44 people died of old age.
    """)
}

// At a birth.

test "an age in figures passes over a birth, wherever it stands" {
  past = tale.invent(1)
  expect ask(
    past,
    each("people born before 1900 over 60 died", "people born before 1900 died over 60"),
  ) == 31
  expect ask(past, "children born before 1900 died") == ask(past, "people born before 1900 died")
  expect says(past, "children under 16 born before 1900 died of fever")
    == "20 people under 16 who were born before 1900 died of fever."
  expect says(past, "girls under 16 born before 1900 married")
    == "No females under 16 who were born in the village before 1900 married."
}

test "two ages at two births don't end the visit" {
  expect says(tale.invent(1), "people over 60 born before 1900 were born under 5")
    == "No people over 60 who were born in the village before 1900 were born in the village, under 5."
}

test "the boatman gives an age in figures after a birth" {
  past = tale.invent(1)
  expect says(past, "people born before 1900 died under 16")
    == "25 people under 16 who were born before 1900 died."
  expect says(past, "people born before 1900 died over 15")
    == "53 people over 15 who were born before 1900 died."
  expect says(past, "girls born before 1900 died under 16")
    == "Nine females under 16 who were born before 1900 died."
  expect says(past, "children who were born before 1900 died")
    == "78 people who were born before 1900 died."
}
