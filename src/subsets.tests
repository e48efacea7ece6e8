// Draws follow-ups, and checks the rules that must hold of them. These go round the game's own
// check that "of them" keeps to them, so that it can't hide a slip.
import random
import ./bell
import ./follow_ups
import ./model { Model }
import ./questions
import ./samples { book, one_of_each_plot, sample_past }
import ./vocabulary { any_deed, parties, periods, pick, reasons, verbs }

fn of_them(last: Str, phrase: Str) -> (Text, Question)? {
  written = follow_ups.write_out("how many of them {phrase}", last, book) catch _ { return none }
  line = (written else panic("that's a follow-up")).line
  (line, questions.parse(line, book) catch _ { return none })
}

const more_people: List<Text> = [
  "kids", "girls", "Garth children", "people under 16", "mothers", "sisters", "grandparents",
  "relatives of Tom", "Ann's children", "wives of Garths", "sons", "parents",
]

const more_deeds: List<Text> = [
  "quarrelled with their parents",
  "stayed for their mothers",
  "drowned",
  "emigrated",
  "moved out",
  "were born to Ann",
  "were children in 1900",
  "were mothers in 1920",
  "died over 60",
  "were rescued",
  "were born under 5",
  "married in the Garth household",
  "had left when the water came",
]

// Each counts people.
const counts_of_people = """
  WHO
  WHO were there
  WHO DID
  WHO DID
  WHO never DID
  WHO DID and DID
  WHO who DID never DID
  WHO were born WHEN
  people who DID were WHO
  people were WHO WHEN
  WHO did WHO quarrel with
  WHO did WHO marry WHEN
  children did Ann have WHEN
  sisters did the Garths have
  deaths of WHO WHEN
  births of WHO
  """

const other_counts = """
  households DID
  households never DID
  households had somebody who DID
  households did WHO quarrel with
  WHO did WHO rescue
  WHO did WHO stay for
  times did WHO quarrel WHEN
  times did WHO and WHO marry
  times were WHO promised
  years did WHO live
  quarrels between WHO and WHO
  promises were made to WHO
  departures WHY
  rescues
  """

const further = """
  DID
  DID
  never DID
  DID and never DID
  were WHO
  were WHO
  were WHO and DID
  were WHEN
  WHY
  with WHO
  with their parents
  to WHO
  by WHO
  """

fn any_words(edit rng: random.Rng, slot: Str) -> Text {
  is_plain = rng.below(2) == 0
  match slot {
    "WHO" => if is_plain { pick(edit rng, parties).words } else { pick(edit rng, more_people) }
    "DID" if is_plain => any_deed(edit rng).words
    "DID" => pick(edit rng, more_deeds + verbs.map(verb => verb.past))
    "WHEN" => pick(edit rng, periods).words
    "WHY" => pick(edit rng, reasons).words
    else => slot
  }
}

fn any_of(edit rng: random.Rng, forms: Str) -> Text {
  lines = forms.lines()
  lines[rng.below(lines.size)].words().map(slot => any_words(edit rng, slot)).join(" ")
}

test "of them never counts anyone or anything that the last question didn't" {
  set_time_limit(120s)
  village = each(one_of_each_plot)
  events = sample_past(village).events
  var rng = random.new(village), tolled = 0, strays = List<Text>()
  for _ in 0..300 {
    var last = "how many {any_of(edit rng, "{counts_of_people}\n{other_counts}")}"
    var wide = questions.parse(last, book) catch _ { continue }
    for _ in 0..5 {
      phrase = any_of(edit rng, further)
      (line, narrow) = of_them(last, phrase) else continue
      if not bell.keeps_to(events, narrow, wide) { strays.push("{last} / {phrase}") }
      if bell.count(events, narrow) > bell.count(events, wide) { strays.push(line) }
      if bell.count(events, narrow) == 0 { continue }
      tolled += 1
      last = line
      wide = narrow
    }
  }

  expect strays == []

  // Keeping to nobody would show little.
  expect tolled >= 100
}

test "those of them who did a thing, and those who never did, add up to them all" {
  set_time_limit(120s)
  village = each(one_of_each_plot)
  events = sample_past(village).events
  var rng = random.new(village), split = 0, wrong = List<Text>()
  for _ in 0..300 {
    var last = "how many {any_of(edit rng, counts_of_people)}"
    _ = questions.parse(last, book) catch _ { continue }
    if rng.below(3) == 0 and of_them(last, any_of(edit rng, further)) is some((line, _)) {
      last = line
    }

    all = bell.count(events, questions.parse(last, book))

    // A deed that's repeated is the likeliest to go wrong.
    again =
      verbs.filter(verb => last.contains(verb.past)).map(verb => verb.any_deed(edit rng).words)
    for deed in again + ["left", any_words(edit rng, "DID")] {
      (_, did) = of_them(last, deed) else continue
      (_, did_not) = of_them(last, "never {deed}") else continue
      some_did = bell.count(events, did)
      if some_did + bell.count(events, did_not) != all { wrong.push("{last} / {deed}") }
      if 0 < some_did < all { split += 1 }
    }
  }

  expect wrong == []
  expect split >= 100
}

test "a string of follow-ups agrees with the model" {
  set_time_limit(120s)
  village = each(one_of_each_plot)
  events = sample_past(village).events
  slow = Model(events)
  lived_here = model.Deed { words: "lived here", kind: :living }
  var rng = random.new(village), tolled = 0, wrong = List<Text>()
  for _ in 0..150 {
    subject = pick(edit rng, parties)
    first = if rng.below(4) == 0 { lived_here } else { any_deed(edit rng) }
    if first.kind is :birth and subject.figures != (0, 99) { continue }

    // Children who do a thing to their own parents are of any age.
    are_grown = subject.words == "children" and first.other.tie is some(:parent)
    meant = if are_grown { model.Subject { words: "children", tie: :child } } else { subject }

    // The description comes either first or as a follow-up.
    start = if first == lived_here { "were there" } else { first.words }
    var last = "how many {subject.words} {start}"
    var done: List<model.Deed> = [first], not_done = List<model.Deed>()
    if rng.below(2) == 0 {
      last = (of_them("how many people {start}", "were {subject.words}") else panic("{last}")).0
    }

    for _ in 0..3 {
      (deed, is_negated) = (any_deed(edit rng), rng.below(2) == 0)

      // Two deaths that can't be one are a contradiction, and get no count.
      if not is_negated
          and deed.kind.is_once_in_a_life
          and done.any(each => each.kind == deed.kind) {
        continue
      }

      phrase = if is_negated { "never {deed.words}" } else { deed.words }
      (line, question) = of_them(last, phrase) else panic("{last}: {phrase}")
      if is_negated {
        not_done.push(model.Deed { ..deed, place: done.size })
      } else {
        done.push(deed)
      }

      count = bell.count(events, question)
      if count != slow.count(meant, done, not_done) { wrong.push(line) }
      if count > 0 { tolled += 1 }
      last = line
    }
  }

  expect wrong == []
  expect tolled >= 80
}
