// Counts of households, each of whose deeds may be a different member's.
import ../asking { ask, how_many }
import ../model { Deed, anyone }
import ../samples { one_of_each_plot }
import ../tale
import ../trials { Trial, check_against_the_model }
import ../vocabulary { any_deed, parties, pick, verbs }

test "counts of households agree with the model" {
  set_time_limit(120s)
  check_against_the_model(each(one_of_each_plot), (model, edit rng) => {
    deeds = List.filled_by(rng.between(1, 3), _ => any_deed(edit rng))
    split = rng.below(deeds.size + 1)
    (done, not_done) = (deeds[..split], deeds[split..])
    clauses = done.map(deed => "had somebody who {deed.words}")
      + not_done.map(deed => "had nobody who {deed.words}")
    Trial { lines: ["households {clauses.join(" and ")}"], count: model.households(done, not_done) }
  })
}

test "a household as a whole does what anybody in it does, but leaves only when it's moved out" {
  set_time_limit(120s)
  check_against_the_model(each(one_of_each_plot), (model, edit rng) => {
    var deed = any_deed(edit rng)
    if deed.kind is :departure and deed.causes.is_empty() { deed.causes = [:moved_out] }
    if rng.below(2) == 0 {
      Trial { lines: ["families {deed.words}"], count: model.households([deed], []) }
    } else {
      Trial { lines: ["families never {deed.words}"], count: model.households([], [deed]) }
    }
  })
}

test "counts of the households on the other side agree with the model" {
  set_time_limit(120s)
  check_against_the_model(each(one_of_each_plot), (model, edit rng) => {
    doers = pick(edit rng, parties)
    verb = pick(edit rng, verbs.filter(each => each.kind is :wedding | :quarrel))
    deed = verb.any_deed_to(anyone, edit rng)
    line = "households did {doers.words} {verb.bare} {verb.link else ""} {verb.details(deed)}"
    Trial { lines: [line], count: model.other_households(doers, deed) }
  })
}

const states: List<Deed> = [
  Deed { words: "was over 85", kind: :living, ages: (86, 99) },
  Deed { words: "was under 3 in 1900", kind: :living, ages: (0, 2), years: (1900, 1900) },
  Deed { words: "was here in 1954", kind: :living, years: (1954, 1954) },
]

test "what one of a household was says nothing of who did its other deeds" {
  set_time_limit(120s)
  check_against_the_model(each(one_of_each_plot), (model, edit rng) => {
    (state, deed) = (pick(edit rng, states), any_deed(edit rng))
    lines: List<Text> = [
      "households had somebody who {state.words} and had somebody who {deed.words}",
      "households that had somebody who {deed.words} had somebody who {state.words}",
    ]

    Trial { lines, count: model.households([state, deed], []) }
  })
}

test "a deed that could be the household's or its somebody's is refused" {
  (having, joiner) = (each("had somebody who", "had nobody who"), each("and", "but never"))
  for first in verbs {
    for second in verbs {
      expect how_many("households {having} {first.past} {joiner} {second.past}") fails :tangled
    }
  }
}

test "a household's somebody is one person" {
  past = tale.invent(1)
  expect ask(past, "households had somebody who left and never came back") fails :tangled
  expect ask(past, "households had somebody who was over 90") == 2
  expect ask(past, "households had somebody who was over 90 and had somebody who married") == 2
}
