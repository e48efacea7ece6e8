// Counts of years, and the phrases that say when. dates.tests has the plain forms.
import ../asking { ask, how_many }
import ../model { Deed, Model, anyone }
import ../samples { one_of_each_plot, sample_past }
import ../tale
import ../trials { Trial, check_against_the_model }
import ../visits { check_visit }
import ../vocabulary { parties, periods, pick, verbs }

test "counts of years agree with the model" {
  set_time_limit(120s)
  live = verbs.first_where(verb => verb.kind is :living) else panic("there's no verb for living")
  check_against_the_model(each(one_of_each_plot), (model, edit rng) => {
    (doers, deed) = (pick(edit rng, parties), live.any_deed(edit rng))
    line = "years did {doers.words} live here {live.details(deed)}"
    Trial { lines: [line], count: model.years(doers, deed) }
  })
}

test "a count of years up to the end has every year that the model has" {
  past = sample_past(each(one_of_each_plot))
  model = Model(past.events)
  for end in [
    "until the water came",
    "till the water came",
    "until the end",
    "to the end",
    "until 1956",
    "before the water came",
  ] {
    for doers in parties {
      for period in [vocabulary.any_time] + vocabulary.periods {
        line = "years did {doers.words} live here {period.words} {end}"
        deed = Deed { words: "lived here", kind: :living, years: period.years }
        expect (line, ask(past, line)) == (line, model.years(doers, deed))
      }
    }
  }
}

test "the years that somebody lived until the water came are all of them" {
  check_visit(1, """
    How many years did Jacob live here until the water came? > Jacob Sugden lived in the village in 49 calendar years.
    What about Tom? > Tom Calvert lived in the village in 51 calendar years.
    How many years did the Sugdens live here until 1956? > Sugdens lived in the village in 107 calendar years.
    What about until the end? > Sugdens lived in the village in 107 calendar years.
    How many people lived here until the water came? > Eight people lived in the village in 1956.
    """)
}

test "a short number isn't taken for a year" {
  expect how_many("people married after 30") fails :lost_at("30")
  expect how_many("people died in the 1920s or 30s") fails :lost_at("30s")
}

test "a comma that narrows a question doesn't widen it" {
  past = tale.invent(1)
  expect ask(past, "people died after 1900, before 1910") == 13
  expect ask(past, "people stayed because of a promise, to keep a lamp lit") == 0
}

test "of two periods with a comma between, the second narrows the first if they overlap" {
  past = sample_past(3)
  model = Model(past.events)
  (one, two) = (each(periods), each(periods))
  both = (max(one.years.0, two.years.0), min(one.years.1, two.years.1))
  spans: List<(Int, Int)> = if both.0 <= both.1 { [both] } else { [one.years, two.years] }
  expect ask(past, "deaths {one.words}, {two.words}")
    == spans.sum(years => model.times(anyone, Deed { words: "died", kind: :death, years }))
}

test "a helping verb that speaks of how things stood is never passed over" {
  verb = each(verbs.filter(each => each.kind is not :living))
  done = verb.past.replace("were", "been")
  for subject in ["people", "households", "people who married", "times Garths"] {
    for time in ["when the water came", "when the village drowned", "at the end"] {
      expect how_many("{subject} had {done} {time}")
        == how_many("{subject} {verb.past} before the water came")
    }

    expect how_many("{subject} were still {verb.past.trim_prefix("were ")} in 1956") fails :lost_at(
      _
    )
  }
}

expect how_many("people had been living here when the water came")
  == how_many("people were still alive in 1956")

test "how things stood in a year isn't taken for what happened in it" {
  past = tale.invent(1)
  expect ask(past, "households had left when the water came") == 4
  expect ask(past, "households were gone when the water came") fails :lost_at("gone")
  expect ask(past, "people were still married in 1900") fails :lost_at("still")
}
