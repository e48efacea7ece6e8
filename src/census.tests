import random
import ./asking { ask, how_many, says }
import ./model { Deed, Model, Subject, anyone }
import ./samples { one_of_each_plot, sample_past }
import ./tale
import ./vocabulary { any_deed, any_time, comings_and_goings, parties, periods, pick, verbs }

test "adding to a question doesn't change whom it's about" {
  past = tale.invent(1)
  expect ask(past, "children lived here in 1900") == 16
  expect says(past, "children lived here in 1900 and never left")
    == "Five children who never left lived in the village in 1900."
  for line in ["children lived here in 1900 and left", "children who lived here in 1900 left"] {
    expect says(past, line) == "Eleven children who lived in the village in 1900 left."
  }

  expect ask(past, "girls were born before 1900") == 42
  expect says(past, "girls were born before 1900 and never married")
    == "13 females who never married were born before 1900."
  expect says(past, "girls born before 1900 married")
    == "29 females who were born before 1900 married."

  expect ask(past, "Pickards lived here in 1900") == 17
  expect says(past, "Pickards lived here in 1900 and never died")
    == "Six Pickards who did not die lived in the village in 1900."
  expect says(past, "Pickards lived here in 1900 and died")
    == "Eleven Pickards who lived in the village in 1900 died."

  expect says(past, "people over 60 born before 1900 died")
    == "31 people over 60 who were born before 1900 died."
  expect says(past, "women left and never came back") == "28 women who left never came back."
}

test "an age in figures passes over a birth, wherever it stands" {
  past = tale.invent(1)
  expect ask(
    past,
    each("people born before 1900 over 60 died", "people born before 1900 died over 60"),
  ) == 31
  expect ask(past, "children born before 1900 died") == ask(past, "people born before 1900 died")
  expect says(past, "children under 16 born before 1900 died of fever")
    == "20 people under 16 who were born before 1900 died of fever."
  expect says(past, "girls under 16 born before 1900 married")
    == "No females under 16 who were born in the village before 1900 married."
}

test "a description that comes later is judged at the first deed, unless it has its own year" {
  line = each(
    "people who lived here in 1900 and left were children",
    "people were children in 1900 and left",
    "people who left were children in 1900",
  )

  expect ask(tale.invent(1), line) == 11
}

test "being here is the first deed even when its years are all that there were" {
  past = tale.invent(1)
  start = "children were here {each("since 1850", "since 1851", "before the water came")}"
  expect ask(past, "{start} and left") + ask(past, "{start} and never left") == ask(past, start)
}

// The Thornes are household 0 in the sample notebook, the Raines are 2, and Tom is stone 2.
const subjects: List<Subject> = [
  Subject { words: "children", stage: (0, 15) },
  Subject { words: "women", sex: :female, stage: (16, 99) },
  Subject { words: "Raines", household: 2 },
  Subject { words: "Thorne girls", household: 0, sex: :female, stage: (0, 15) },
  Subject { words: "Raines over 30", household: 2, figures: (31, 99) },
  Subject { words: "men under 25", sex: :male, stage: (16, 99), figures: (0, 24) },
  Subject { words: "mothers", sex: :female, tie: :parent },
  Subject { words: "grandparents", tie: :grandparent },
  Subject { words: "sisters under 3", sex: :female, figures: (0, 2), tie: :sibling },
  Subject { words: "wives of Raines", sex: :female, tie: :spouse, of_household: 2 },
  Subject { words: "parents in the Thorne household", household: 0, tie: :parent },
  Subject { words: "of Tom's parents", tie: :parent, of_stone: 2 },
]

const deeds: List<Deed> = [
  Deed { words: "born before 1900", kind: :birth, years: (1850, 1899) },
  Deed { words: "lived here", kind: :living },
  Deed { words: "lived here in 1900", kind: :living, years: (1900, 1900) },
  Deed { words: "married", kind: :wedding },
  Deed { words: "quarrelled", kind: :quarrel },
  Deed { words: "left", kind: :departure },
  Deed { words: "died under 70", kind: :death, ages: (0, 69) },
]

test "those who did a second thing, and those who never did, add up and agree with the model" {
  set_time_limit(120s)
  (past, subject) = (sample_past(3), each(subjects))
  model = Model(past.events)
  for first in deeds {
    start = "{subject.words} {first.words}"
    all = ask(past, start)
    expect all == model.count(subject, [first], [])
    for second in deeds {
      did = ask(past, "{start} and {second.words}")
      did_not = ask(past, "{start} and never {second.words}")
      age_passes_over_birth = first.kind is :birth and subject.figures != (0, 99)
      if not age_passes_over_birth { expect did + did_not == all }
      expect did == model.count(subject, [first, second], [])
      expect did_not == model.count(subject, [first], [second])
    }
  }
}

test "any string of deeds agrees with the model, however they're joined" {
  set_time_limit(120s)
  village = each(0..6)
  past = sample_past(village)
  model = Model(past.events)
  var rng = random.new(village)
  for _ in 0..60 {
    subject = subjects[rng.below(subjects.size)]
    picked = rng.sample(deeds, rng.between(2, 4))
    negated = rng.below(picked.size + 1)
    has_who = rng.below(2) == 0
    var line = copy subject.words, done = List<Deed>(), not_done = List<Deed>()
    for at, deed in picked {
      is_main_verb = has_who and at == picked.size - 1
      if at == 0 and has_who { line += " who" }
      if at > 0 and not is_main_verb { line += [" and", " but"][rng.below(2)] }
      line += if at == negated { " never {deed.words}" } else { " {deed.words}" }
      if at == negated { not_done.push(Deed { ..deed, place: done.size }) } else { done.push(deed) }
    }

    expect (line, ask(past, line)) == (line, model.count(subject, done, not_done))
  }
}

test "every cause, with everyone on the other side, agrees with the model" {
  set_time_limit(120s)
  past = sample_past(each(one_of_each_plot))
  model = Model(past.events)
  for verb in verbs {
    for reason in verb.reasons() {
      for other in verb.others() {
        deed = verb.deed(other, reason, any_time)
        line = "people {deed.words}"
        expect (line, ask(past, line)) == (line, model.count(anyone, [deed], []))
      }
    }
  }
}

test "a cause and an other side stay with their own deed, among several" {
  set_time_limit(120s)
  village = each(one_of_each_plot)
  past = sample_past(village)
  model = Model(past.events)
  var rng = random.new(village), tolled = 0
  for _ in 0..450 {
    subject = pick(edit rng, subjects + parties)
    done = List.filled_by(rng.between(1, 2), _ => any_deed(edit rng))
    not_done = List.filled_by(rng.below(2), _ => any_deed(edit rng))
    clauses = done.map(deed => deed.words) + not_done.map(deed => "never {deed.words}")
    line = "{subject.words} {clauses.join(" and ")}"
    count = ask(past, line)
    expect (line, count) == (line, model.count(subject, done, not_done))
    if count > 0 { tolled += 1 }
  }

  // Agreeing on zeros alone would show little.
  expect tolled >= 100
}

test "two ages at two births don't end the visit" {
  expect says(tale.invent(1), "people over 60 born before 1900 were born under 5")
    == "No people over 60 who were born in the village before 1900 were born in the village, under 5."
}

test "a comma that narrows a question doesn't widen it" {
  past = tale.invent(1)
  expect ask(past, "people died after 1900, before 1910") == 13
  expect ask(past, "people stayed because of a promise, to keep a lamp lit") == 0
}

test "of two periods with a comma between, the second narrows the first if they overlap" {
  past = sample_past(3)
  model = Model(past.events)
  (one, two) = (each(periods), each(periods))
  both = (max(one.years.0, two.years.0), min(one.years.1, two.years.1))
  spans: List<(Int, Int)> = if both.0 <= both.1 { [both] } else { [one.years, two.years] }
  expect ask(past, "deaths {one.words}, {two.words}")
    == spans.sum(years => model.times(anyone, Deed { words: "died", kind: :death, years }))
}

test "of two causes with a comma between, the second narrows the first if they overlap" {
  verb = each(verbs)
  reasons = verb.reasons()
    .filter(reason => not reason.causes.is_empty() and not reason.words.contains(" or "))
  for one in reasons {
    for two in reasons {
      line = "people {verb.past} {one.words}, {two.words}"
      both = one.causes.filter(cause => two.causes.has(cause))
      wanted = if both.is_empty() { one.causes + two.causes } else { both }
      expect (line, Set.of(how_many(line).filter.causes())) == (line, Set.of(wanted))
    }
  }
}

test "a household's somebody is one person" {
  past = tale.invent(1)
  expect ask(past, "households had somebody who left and never came back") fails :tangled
  expect ask(past, "households had somebody who was over 90") == 2
  expect ask(past, "households had somebody who was over 90 and had somebody who married") == 2
}

test "an age or a household isn't given to the wrong person" {
  past = tale.invent(1)
  expect says(past, "rescues of Calverts") == "Nobody rescued a Calvert."
  expect ask(past, "women married Garths before the age of 21") == 7
  expect ask(past, "people did Tom quarrel with from the Garth household") == 1
  expect ask(past, "children did Ann have after the age of 25") fails :parents_age
  expect ask(past, "births did Ann have") fails :tangled
}

test "how things stood in a year isn't taken for what happened in it" {
  past = tale.invent(1)
  expect ask(past, "households had left when the water came") == 4
  expect ask(past, "households were gone when the water came") fails :lost_at("gone")
  expect ask(past, "people were still married in 1900") fails :lost_at("still")
}

test "emigrating and going home aren't just leaving" {
  past = tale.invent(1)
  expect says(past, "people emigrated") == "Eight people left for Canada."
  expect ask(past, each("people went home", "times did Tom go home")) fails :lost_at("home")
  expect ask(past, each("people left home", "people left the valley")) == 67
}

test "loose words don't count the wrong thing" {
  past = tale.invent(1)
  expect ask(past, "men fought between 1914 and 1918") fails :lost_at("fought")
  expect ask(past, "people were killed") fails :lost_at("killed")
  expect ask(past, "people ran away") fails :lost_at("ran")
  expect says(past, "people were moved out") == "51 people left because of the dam."
  expect says(past, "people were moved out before 1950")
    == "Nobody left because of the dam before 1950."
  expect says(past, "people moved out to the city") == "Five people left for the city."
  expect says(past, "people ran away to sea") == "One person left for the sea."
  expect says(past, "people were killed in a fire") == "Seven people died in a fire."
  expect says(past, "men fought over land") == "22 men quarrelled over land."
  expect says(past, "people fought with Tom") == "Seven people quarrelled with Tom Calvert."
}

test "the boatman gives an age in figures after a birth" {
  past = tale.invent(1)
  expect says(past, "people born before 1900 died under 16")
    == "25 people under 16 who were born before 1900 died."
  expect says(past, "people born before 1900 died over 15")
    == "53 people over 15 who were born before 1900 died."
  expect says(past, "girls born before 1900 died under 16")
    == "Nine females under 16 who were born before 1900 died."
  expect says(past, "children who were born before 1900 died")
    == "78 people who were born before 1900 died."
}

// Each of these may fit somebody's second departure, and not their first.
const travellers: List<Subject> = [
  anyone,
  Subject { words: "men over 36", sex: :male, stage: (16, 99), figures: (37, 99) },
  Subject { words: "fathers", sex: :male, tie: :parent },
  Subject { words: "grandfathers", sex: :male, tie: :grandparent },
]

test "nobody comes back from a departure before making it, and the rest never came back" {
  set_time_limit(120s)
  (village, are_households) = (each(1, 4, 32), each(false, true))
  past = sample_past(village)
  model = Model(past.events)
  (did, did_not) = if are_households {
    ("had somebody who", "had nobody who")
  } else {
    ("", "never")
  }

  var rng = random.new(village), tolled = 0
  for _ in 0..400 {
    subject = pick(edit rng, travellers)
    var said = List<Text>(), done = List<Deed>(), not_done = List<Deed>()
    while done.is_empty() or said.size < rng.between(2, 4) {
      (deed, is_negated) = (pick(edit rng, comings_and_goings), rng.below(3) == 0)
      said.push("{if is_negated { did_not } else { did }} {deed.words}")
      if is_negated { not_done.push(Deed { ..deed, place: done.size }) } else { done.push(deed) }
    }

    line = "{if are_households { "households" } else { subject.words }} {said.join(" and ")}"
    count = if are_households {
      model.households(done, not_done)
    } else {
      model.count(subject, done, not_done)
    }

    expect (line, ask(past, line)) == (line, count)
    if count > 0 { tolled += 1 }
    if done.any(deed => deed.kind is :departure) {
      both = ask(past, "{line} and {did} came back") + ask(past, "{line} and {did_not} came back")
      expect (line, both) == (line, count)
    }
  }

  expect tolled >= 100
}
