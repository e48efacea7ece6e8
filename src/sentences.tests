import random
import ./asking { how_many, stated }
import ./model
import ./samples { book }
import ./vocabulary { any_deed, any_reason, any_time, parties, pick, verbs }

expect stated("Thornes died of fever in 1918", 3) == "Three Thornes died of fever in 1918."
expect stated("drownings", 0) == "Nobody died in the river, that the bell knows of."
expect stated("times did Edwin go to sea", 1) == "Edwin Thorne left for the sea once."
expect stated("times did Edwin come back", 0) == "Edwin Thorne never came back."
expect stated("times did Edwin leave in 1930", 0) == "Edwin Thorne did not leave in 1930."

expect stated("times did Tom quarrel after 1930", 3)
  == "Tom Garth quarrelled three times after 1930."

expect stated("times was Ann born in 1900", 0) == "Ann Thorne was not born in the village in 1900."
expect stated("promises were made to Ann", 0) == "Nobody made a promise to Ann Thorne."
expect stated("times did the Garths save Ann", 0) == "No Garth rescued Ann Thorne."
expect stated("weddings before 1900", 24) == "There were 24 weddings before 1900."
expect stated("sons did Ann have", 2) == "Ann Thorne had two sons."
expect stated("sons did the Garths have", 2) == "There were two sons of Garths."
expect stated("sons of Ann were named Edwin", 1) == "Edwin Thorne was a son of Ann Thorne."
expect stated("of Ann's daughters married", 1) == "One daughter of Ann Thorne married."
expect stated("people did Ann promise", 2) == "Ann Thorne made a promise to two people."
expect stated("people did Ann save", 1) == "One person was rescued by Ann Thorne."
expect stated("families left", 4) == "Four households left because of the dam."
expect stated("families married", 5) == "Five households had somebody who married."
expect stated("years did Ann live", 60) == "Ann Thorne lived in the village in 60 calendar years."
expect stated("men left and never returned", 2) == "Two men who left never came back."

expect stated("people stayed for Edwin to ring the bell", 4)
  == "Four people stayed until the water came, to ring the bell for Edwin Thorne."

expect stated("women married under 20 and left", 5) == "Five women who married, under 20, left."

expect stated("people who lived here in 1900 left under 16", 0)
  == "No people who lived in the village in 1900 left, under 16."

expect stated("Thornes over 60 born before 1900 died in the Garth household", 2)
  == "Two Thornes over 60 who were born before 1900 died, in the Garth household."

const subjects: List<Text> = [
  "people",
  "Thorne or Garth women",
  "boys",
  "Thornes aged 20 to 30",
  "people named Ann or Tom",
  "of Ann's sons",
  "mothers",
  "sons",
  "households",
]

const deeds: List<Text> = [
  "",
  "were born to Ann",
  "quarrelled with her brother over land or love",
  "married Garths",
  "died in an accident",
  "promised Edwin to keep a lamp lit",
  "were rescued by a man from the fire",
  "rescued children",
  "left",
  "stayed for Edwin because of a promise",
  "never married",
  "married under 20 and did not leave for Canada",
  "lived here in 1900 and left",
  "married and died in the Raine household over 60",
  "born after 1860 died under 25",
  "born after 1860 married and died over 60",
  "were alive",
  "were reburied",
  "were women",
]

// If the sentence left anything out, or said anything else, it would read back as another question.
test "a sentence about people reads back as the question that it answers" {
  (subject, when) = (each(subjects), each("", "before 1900 or in 1956"))
  var understood = 0
  for deed in deeds {
    question = how_many("{subject} {deed} {when}") catch _ { continue }
    understood += 1
    sentence = statement(question, 77, book).trim_prefix("There were ")
    again = if sentence.strip_prefix("Ann Thorne had 77") is some(kin) {
      "{kin.trim_suffix(".")} did Ann have"
    } else {
      "{sentence.trim_prefix("77")}"
    }

    expect how_many(again) == question
  }

  // A few pairs make no sense, such as boys who were women.
  expect understood >= deeds.size - 4
}

test "a sentence about occasions reads back as the question that it answers" {
  subject = each("Ann", "Thorne men", "anyone", "a child")
  deed = each(
    "quarrel with his sister",
    "promise Tom to repay a debt",
    "get rescued by Ann",
    "go to war",
  )
  question = how_many("times did {subject} {deed} {each("", "in the 1890s")}")
  sentence = statement(question, 77, book)
  again = sentence.strip_prefix("There were 77") else "times {sentence.replace(" 77 times", "")}"
  expect how_many(again) == question
}

// The boatman's words for a count, as in "two people" and "twice".
data Spelling { count: Size, number: Text, times: Text }

const spellings: List<Spelling> = [
  Spelling { count: 0, number: "no", times: "never" },
  Spelling { count: 1, number: "one", times: "once" },
  Spelling { count: 2, number: "two", times: "twice" },
  Spelling { count: 77, number: "77", times: "77 times" },
]

// Returns the questions to which the sentence gives this count. It only moves the sentence's words
// around, and knows nothing of what was asked.
fn questions_behind(sentence: Str, spelling: Spelling) -> List<Text> {
  text = " {sentence.lower_ascii().trim_suffix(".")} "
    .replace(", that the bell knows of", "")
    .replace(", counting only their own kin", "")
    .replace("sons or daughters", "their children")
    .replace("son or daughter", "their child")
  if text.strip_prefix(" nobody") is some(rest) {
    return questions_behind("no people{rest}", spelling)
  }

  if text.cut_text(" {spelling.number} ") is (before, some(after)) {
    // If no people did a thing, it was done no times. And nobody's child stays twice.
    is_as_often =
      spelling.count == 0 or (after.starts_with("their child") and after.contains(" stayed "))
    in_times: List<Text> = if is_as_often and before == "" { ["times {after}"] } else { [] }
    return questions_around_a_number(before, after) + in_times
  }

  // Only a named person's deed is said with no number: "Tom left", or "Tom did not leave".
  if spelling.count == 0 {
    (who, some(did)) = text.replace(" not ", " never ").cut_text(" never ") else return []
    return ["{who} {did}", "times {who} {did}"]
  }

  if text.cut_text(" {spelling.times} ") is (did, some(years)) { return ["times {did} {years}"] }
  if spelling.count == 1 { [text] } else { [] }
}

fn questions_around_a_number(before: Str, after: Str) -> List<Text> {
  words = after.words().list()
  (noun, rest) = (words[0], words[1..].join(" "))
  if before is "" | " there was" | " there were" { return ["{noun} {rest}", "{noun}s {rest}"] }
  if noun == "calendar" {
    return ["years {before.trim_suffix(" in")} {words[2..].join(" ")}"]
  }

  // In "Ann made a promise to two men in 1900", the words for what's counted could end anywhere.
  List.filled_by(words.size, at => {
    (counted, details) = (words[..at + 1].join(" "), words[at + 1..].join(" "))
    if before.strip_suffix(" had") is some(who) {
      "{counted} of {who} {details}"
    } else {
      "{counted} did {before} {details}"
    }
  })
}

// Everyone is born at the same age, so "births of children" and "births" are one question.
fn without_age_at_birth(take question: Question) -> Question {
  if kind_of(question.filter) is :birth and question.filter.ages().has(0) {
    question.filter = question.filter.widened(:age(:who))
  }

  question
}

fn means_the_same(heard: Question, asked: Question) -> Bool {
  if kind_of(asked.filter) is not :kinship or asked.conditions.is_empty() {
    return without_age_at_birth(heard) == without_age_at_birth(asked)
  }

  // "Males who left were sons of Ann" has its parts in another order than "Ann's sons left".
  samples.one_of_each_plot
    .map(village => samples.sample_past(village).events)
    .all(events => bell.count(events, heard) == bell.count(events, asked))
}

fn check_reads_back(line: Str) {
  question = how_many(line)
  var misstated = List<Text>()
  for spelling in spellings {
    sentence = statement(question, spelling.count, book)
    reads_back = questions_behind(sentence, spelling).any(again => {
      heard = how_many(again) catch _ { return false }
      means_the_same(heard, question)
    })

    if not reads_back { misstated.push("{line}: {sentence}") }
  }

  expect misstated == []
}

test "the reading back notices a wrong count, a wrong unit and a detail that's left out" {
  sentence = each(
    "Tom Garth left once in 1900.",
    "Tom Garth left twice.",
    "Two people named Tom Garth left in 1900.",
  )
  asked = how_many("times did Tom leave in 1900")
  expect not questions_behind(sentence, spellings[2]).any(again => {
    (how_many(again) catch _ { return false }) == asked
  })
}

test "a sentence about one deed says just what was counted, in any unit and for any count" {
  set_time_limit(120s)
  verb = each(verbs)
  var rng = random.new(Int(verb.kind))
  for doers in parties {
    deed = verb.any_deed(edit rng)
    unit = if verb.kind is :living { "years" } else { "times" }
    check_reads_back("{doers.words} {deed.words}")
    check_reads_back("{doers.words} never {deed.words}")
    check_reads_back("{unit} did {doers.words} {verb.bare} {verb.details(deed)}")
    check_reads_back("households {deed.words}")
    link = verb.link else continue
    details = verb.details(verb.any_deed_to(model.anyone, edit rng))
    check_reads_back(
      "{pick(edit rng, parties).words} did {doers.words} {verb.bare} {link} {details}"
    )
  }
}

test "a sentence gives the cause and the other side that were counted" {
  set_time_limit(120s)
  verb = each(verbs)
  for reason in verb.reasons() {
    check_reads_back("people {verb.deed(model.anyone, reason, any_time).words}")
  }

  for other in verb.others() {
    check_reads_back("people {verb.deed(other, any_reason, any_time).words}")
  }
}

test "a sentence about several deeds says just what was counted" {
  set_time_limit(120s)
  at = each(0..subjects.size)
  subject = subjects[at]
  starts: List<Text> = if subject == "households" {
    ["", "never", "had somebody who", "had nobody who"]
  } else {
    ["", "", "never"]
  }

  joiner = if subject == "households" { " and that " } else { " and " }
  var rng = random.new(at)
  for _ in 0..30 {
    clauses =
      List.filled_by(rng.between(2, 3), _ => "{pick(edit rng, starts)} {any_deed(edit rng).words}")
    check_reads_back("{subject} {clauses.join(joiner)}")
  }
}

const family_questions = """
  KIN of somebody
  KIN of Garths
  KIN did Ann have
  KIN of Ann were named Tom
  KIN of somebody lived here
  KIN of somebody left in 1900
  KIN of Ann married and never left
  people quarrelled with their KIN
  people rescued their KIN and left
  times did Ann promise her KIN
  times did their KIN rescue Ann
  times did a relative quarrel with their KIN
  """

test "a sentence about relatives says just what was counted" {
  set_time_limit(120s)
  kin = each(people.Kin.all)
  for form in family_questions.lines() { check_reads_back(form.replace("KIN", kin.many)) }
}

test "whatever ages and households its deeds have, a question is refused or stated" {
  set_time_limit(120s)
  (first, second) = (each("were born", "married"), each("were born", "lived here", "died"))
  qualifiers: List<Text> = ["", "over 60", "under 30", "in the Garth household"]
  var understood = 0
  for before in qualifiers {
    for between in qualifiers {
      for after in qualifiers {
        line = "people {before} {first} {between} and {second} {after}"
        _ = how_many(line) catch :contradiction { continue }
        check_reads_back(line)
        understood += 1
      }
    }
  }

  expect understood >= 40
}

test "the young and the grown aren't taken for each other, wherever their parents come in" {
  subject = each("children", "Garth children", "people under 16", "Garths under 16", "girls")
  done = each(
    "quarrelled with their parents",
    "rescued their mothers and left",
    "left and rescued their mothers",
    "left and rescued their fathers and died",
    "left and never rescued their fathers",
  )

  check_reads_back("{subject} {done}")
}

test "an age that he has a noun for reads back, whichever deeds it's among" {
  set_time_limit(120s)
  (subject, age) = (each("people", "females", "Garth males"), each("under 16", "over 15"))
  for verb in verbs {
    check_reads_back("{subject} {age} were born before 1900 and {verb.past}")
    check_reads_back("{subject} were born before 1900 and {verb.past} {age}")
    check_reads_back("{subject} {age} were born and never left and {verb.past} and married")
    check_reads_back("{subject} {age} {verb.past} and were born before 1900")
  }
}

test "leavings and returns are said in the order that they were counted in" {
  set_time_limit(120s)
  subject = each("people", "men over 36", "fathers", "Ann's sons", "households")
  joiner = if subject == "households" { " and that " } else { " and " }
  var rng = random.new(subject.size)
  for _ in 0..150 {
    clauses = List.filled_by(rng.between(2, 5), _ => {
      "{["", "", "never"][rng.below(3)]} {pick(edit rng, vocabulary.comings_and_goings).words}"
    })

    check_reads_back("{subject} {clauses.join(joiner)}")
  }
}

expect stated("men married and left over 40 and never came back under 50", 2)
  == "Two men who married and left, over 40, never came back, under 50."

const birth_questions = """
  WHO BORN
  WHO BORN before 1900
  WHO BORN and married
  WHO left and BORN in 1900
  WHO BORN and left and never came back
  WHO BORN and never married
  """

test "wherever he denies a birth, it's one in the village" {
  (who, born) = (each(subjects + ["Ann"]), each("were born", "were not born"))
  var lines = birth_questions.lines().map(form => form.replace("WHO", who).replace("BORN", born))
  if born == "were born" {
    lines += [
      "births",
      "times was Ann born",
      "sons did Ann have in 1900",
      "people born to Ann left",
    ]
  }

  for line in lines {
    for count in [0, 1, 77] {
      sentence = stated(line, count)
      is_denied = count == 0 or born == "were not born"
      expect (sentence, sentence.contains("born in the village")) == (sentence, is_denied)
    }
  }
}

test "he denies a relative only as far as the bell knows, unless both have names" {
  kin = each(people.Kin.all).many
  for line in [
    "{kin} did Ann have",
    "{kin} did Ann or Tom have",
    "{kin} did the Garths have",
    "{kin} of somebody were there",
    "{kin} of somebody were named Ann",
    "{kin} of Garths were named Ann or Tom",
    "{kin} of Ann lived here",
    "{kin} of Ann never left",
  ] {
    expect stated(line, 0).ends_with(", that the bell knows of.")
    expect not stated(line, 1).contains("bell")
  }

  for line in ["{kin} of Ann were named Tom", "{kin} of Ann or Ida were named Tom or Ruth"] {
    expect not stated(line, 0).contains("bell")
  }
}
