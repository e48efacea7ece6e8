// Counts of people who did several things, and at which of them those people are described.
import random
import ./asking { ask, says }
import ./model { Deed, Model, Subject, anyone }
import ./samples { one_of_each_plot, sample_past }
import ./tale
import ./vocabulary { any_deed, any_time, parties, pick, verbs }

test "adding to a question doesn't change whom it's about" {
  past = tale.invent(1)
  expect ask(past, "children lived here in 1900") == 16
  expect says(past, "children lived here in 1900 and never left")
    == "Five children who never left lived in the village in 1900."
  for line in ["children lived here in 1900 and left", "children who lived here in 1900 left"] {
    expect says(past, line) == "Eleven children who lived in the village in 1900 left."
  }

  expect ask(past, "girls were born before 1900") == 42
  expect says(past, "girls were born before 1900 and never married")
    == "13 females who never married were born before 1900."
  expect says(past, "girls born before 1900 married")
    == "29 females who were born before 1900 married."

  expect ask(past, "Pickards lived here in 1900") == 17
  expect says(past, "Pickards lived here in 1900 and never died")
    == "Six Pickards who did not die lived in the village in 1900."
  expect says(past, "Pickards lived here in 1900 and died")
    == "Eleven Pickards who lived in the village in 1900 died."

  expect says(past, "people over 60 born before 1900 died")
    == "31 people over 60 who were born before 1900 died."
  expect says(past, "women left and never came back") == "28 women who left never came back."
}

test "a description that comes later is judged at the first deed, unless it has its own year" {
  line = each(
    "people who lived here in 1900 and left were children",
    "people were children in 1900 and left",
    "people who left were children in 1900",
  )

  expect ask(tale.invent(1), line) == 11
}

test "being here is the first deed even when its years are all that there were" {
  past = tale.invent(1)
  start = "children were here {each("since 1850", "since 1851", "before the water came")}"
  expect ask(past, "{start} and left") + ask(past, "{start} and never left") == ask(past, start)
}

// The Thornes are household 0 in the sample notebook, the Raines are 2, and Tom is stone 2.
const subjects: List<Subject> = [
  Subject { words: "children", stage: (0, 15) },
  Subject { words: "women", sex: :female, stage: (16, 99) },
  Subject { words: "Raines", household: 2 },
  Subject { words: "Thorne girls", household: 0, sex: :female, stage: (0, 15) },
  Subject { words: "Raines over 30", household: 2, figures: (31, 99) },
  Subject { words: "men under 25", sex: :male, stage: (16, 99), figures: (0, 24) },
  Subject { words: "mothers", sex: :female, tie: :parent },
  Subject { words: "grandparents", tie: :grandparent },
  Subject { words: "sisters under 3", sex: :female, figures: (0, 2), tie: :sibling },
  Subject { words: "wives of Raines", sex: :female, tie: :spouse, of_household: 2 },
  Subject { words: "parents in the Thorne household", household: 0, tie: :parent },
  Subject { words: "of Tom's parents", tie: :parent, of_stone: 2 },
]

const deeds: List<Deed> = [
  Deed { words: "born before 1900", kind: :birth, years: (1850, 1899) },
  Deed { words: "lived here", kind: :living },
  Deed { words: "lived here in 1900", kind: :living, years: (1900, 1900) },
  Deed { words: "married", kind: :wedding },
  Deed { words: "quarrelled", kind: :quarrel },
  Deed { words: "left", kind: :departure },
  Deed { words: "died under 70", kind: :death, ages: (0, 69) },
]

test "those who did a second thing, and those who never did, add up and agree with the model" {
  set_time_limit(120s)
  (past, subject) = (sample_past(3), each(subjects))
  model = Model(past.events)
  for first in deeds {
    start = "{subject.words} {first.words}"
    all = ask(past, start)
    expect all == model.count(subject, [first], [])
    for second in deeds {
      did = ask(past, "{start} and {second.words}")
      did_not = ask(past, "{start} and never {second.words}")
      age_passes_over_birth = first.kind is :birth and subject.figures != (0, 99)
      if not age_passes_over_birth { expect did + did_not == all }
      expect did == model.count(subject, [first, second], [])
      expect did_not == model.count(subject, [first], [second])
    }
  }
}

test "any string of deeds agrees with the model, however they're joined" {
  set_time_limit(120s)
  village = each(0..6)
  past = sample_past(village)
  model = Model(past.events)
  var rng = random.new(village)
  for _ in 0..60 {
    subject = subjects[rng.below(subjects.size)]
    picked = rng.sample(deeds, rng.between(2, 4))
    negated = rng.below(picked.size + 1)
    has_who = rng.below(2) == 0
    var line = copy subject.words, done = List<Deed>(), not_done = List<Deed>()
    for at, deed in picked {
      is_main_verb = has_who and at == picked.size - 1
      if at == 0 and has_who { line += " who" }
      if at > 0 and not is_main_verb { line += [" and", " but"][rng.below(2)] }
      line += if at == negated { " never {deed.words}" } else { " {deed.words}" }
      if at == negated { not_done.push(Deed { ..deed, place: done.size }) } else { done.push(deed) }
    }

    expect (line, ask(past, line)) == (line, model.count(subject, done, not_done))
  }
}

test "every cause, with everyone on the other side, agrees with the model" {
  set_time_limit(120s)
  past = sample_past(each(one_of_each_plot))
  model = Model(past.events)
  for verb in verbs {
    for reason in verb.reasons() {
      for other in verb.others() {
        deed = verb.deed(other, reason, any_time)
        line = "people {deed.words}"
        expect (line, ask(past, line)) == (line, model.count(anyone, [deed], []))
      }
    }
  }
}

test "a cause and an other side stay with their own deed, among several" {
  set_time_limit(120s)
  village = each(one_of_each_plot)
  past = sample_past(village)
  model = Model(past.events)
  var rng = random.new(village), tolled = 0
  for _ in 0..450 {
    subject = pick(edit rng, subjects + parties)
    done = List.filled_by(rng.between(1, 2), _ => any_deed(edit rng))
    not_done = List.filled_by(rng.below(2), _ => any_deed(edit rng))
    clauses = done.map(deed => deed.words) + not_done.map(deed => "never {deed.words}")
    line = "{subject.words} {clauses.join(" and ")}"
    count = ask(past, line)
    expect (line, count) == (line, model.count(subject, done, not_done))
    if count > 0 { tolled += 1 }
  }

  // Agreeing on zeros alone would show little.
  expect tolled >= 100
}
