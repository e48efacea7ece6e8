// A return counts only after the leaving that it's from.
import random
import ../asking { ask }
import ../model { Deed, Model, Subject, anyone }
import ../samples { sample_past }
import ../visits { after_asking, check_visit, reply }
import ../vocabulary { comings_and_goings, pick }

test "those who came home from the wars didn't come back from the dam" {
  check_visit(1, """
    How many people left because of the dam? > 51 people left because of the dam.
    How many of them came back? > No people who left because of the dam came back.
    How many people left because of the dam and never came back? > 51 people who left because of the dam never came back.
    How many people named Albert left in 1953 and never came back? > One person named Albert Garth who left in 1953 never came back.
    How many people named Albert left and never came back? > No people named Albert Garth who left never came back.
    How many people left for the war and came back? > Four people who left for the war came back.
    How many people who came back left because of the dam? > Three people who came back left because of the dam.
    How many households left and came back? > No households that left because of the dam had somebody who came back.
    How many households left and never came back? > Four households that left because of the dam had nobody who came back.
    """)
}

test "in village 32, a return in the year of a departure isn't a return from it" {
  check_visit(32, """
    How many people came back in 1946 and left for Canada in 1946? > One person who came back in 1946 left for Canada in 1946.
    How many people left for Canada in 1946 and came back? > No people who left for Canada in 1946 came back.
    """)
}

test "after two leavings, a return is from the nearest one before it" {
  check_visit(1, """
    How many people left for the war and left because of the dam and came back? > No people who left for the war and left because of the dam came back.
    How many people left because of the dam and left for the war and came back? > Three people who left because of the dam and left for the war came back.
    How many people left for the war and came back and left because of the dam and never came back? > Three people who left for the war and came back and left because of the dam never came back.
    How many people left because of the dam and never came back and left for the war and married? > Three people who left because of the dam and never came back and left for the war married.
    """)
}

// Each of these may fit somebody's second departure, and not their first.
const travellers: List<Subject> = [
  anyone,
  Subject { words: "men over 36", sex: :male, stage: (16, 99), figures: (37, 99) },
  Subject { words: "fathers", sex: :male, tie: :parent },
  Subject { words: "grandfathers", sex: :male, tie: :grandparent },
]

test "nobody comes back from a departure before making it, and the rest never came back" {
  set_time_limit(120s)
  (village, are_households) = (each(1, 4, 32), each(false, true))
  past = sample_past(village)
  model = Model(past.events)
  (did, did_not) = if are_households {
    ("had somebody who", "had nobody who")
  } else {
    ("", "never")
  }

  var rng = random.new(village), tolled = 0
  for _ in 0..400 {
    subject = pick(edit rng, travellers)
    var said = List<Text>(), done = List<Deed>(), not_done = List<Deed>()
    while done.is_empty() or said.size < rng.between(2, 4) {
      (deed, is_negated) = (pick(edit rng, comings_and_goings), rng.below(3) == 0)
      said.push("{if is_negated { did_not } else { did }} {deed.words}")
      if is_negated { not_done.push(Deed { ..deed, place: done.size }) } else { done.push(deed) }
    }

    line = "{if are_households { "households" } else { subject.words }} {said.join(" and ")}"
    count = if are_households {
      model.households(done, not_done)
    } else {
      model.count(subject, done, not_done)
    }

    expect (line, ask(past, line)) == (line, count)
    if count > 0 { tolled += 1 }
    if done.any(deed => deed.kind is :departure) {
      both = ask(past, "{line} and {did} came back") + ask(past, "{line} and {did_not} came back")
      expect (line, both) == (line, count)
    }
  }

  expect tolled >= 100
}

test "of them can't take in somebody who never came back from a later departure" {
  check_visit(1, """
    How many women left and never came back? > 28 women who left never came back. I left somewhere once.
    How many of them in 1953? > Four women who left in 1953 never came back.
    How many people left and never came back? > 63 people who left never came back.
    How many of them in 1953? > It can't follow on from that. Ask it in full.
    """)
}

test "of them can't narrow a leaving that they never came back from to the dam" {
  check_visit(1, """
    How many people left and never came back? > 63 people who left never came back.
    How many of them because of the dam? > It can't follow on from that. Ask it in full.
    How many people never came back and left? > 63 people who never came back left.
    """)
}

test "the story keeps two answers that differ only in which leaving they never came back from" {
  var game = after_asking(1, [
    "people left and left and never came back",
    "people left and never came back and left",
  ])

  story = reply(edit game, "story")
  expect story.contains("63 people who left and left never came back.")
  expect story.contains("63 people who left and never came back left.")
}
