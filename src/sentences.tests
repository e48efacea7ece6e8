import ./questions
import ./samples { book }

fn stated(line: Str, count: Size) -> Text {
  statement(questions.parse("how many {line}", book), count, book)
}

expect stated("Thornes died of fever in 1918", 3) == "Three Thornes died of fever in 1918."
expect stated("drownings", 0) == "Nobody died in the river, that the bell knows of."
expect stated("times did Edwin go to sea", 1) == "Edwin Thorne left for the sea once."
expect stated("times did Edwin come back", 0) == "Edwin Thorne never came back."
expect stated("times did Edwin leave in 1930", 0) == "Edwin Thorne did not leave in 1930."

expect stated("times did Tom quarrel after 1930", 3)
  == "Tom Garth quarrelled three times after 1930."

expect stated("times was Ann born in 1900", 0) == "Ann Thorne was not born in 1900."
expect stated("promises were made to Ann", 0) == "Nobody made a promise to Ann Thorne."
expect stated("times did the Garths save Ann", 0) == "No Garth rescued Ann Thorne."
expect stated("weddings before 1900", 24) == "There were 24 weddings before 1900."
expect stated("sons did Ann have", 2) == "Ann Thorne had two sons."
expect stated("sons did the Garths have", 2) == "There were two sons of Garths."
expect stated("sons of Ann were named Edwin", 1) == "Edwin Thorne was a son of Ann Thorne."
expect stated("of Ann's daughters married", 1) == "One daughter of Ann Thorne married."
expect stated("people did Ann promise", 2) == "Ann Thorne made a promise to two people."
expect stated("people did Ann save", 1) == "One person was rescued by Ann Thorne."
expect stated("families left", 4) == "Four households left because of the dam."
expect stated("families married", 5) == "Five households had somebody who married."
expect stated("years did Ann live", 60) == "Ann Thorne lived in the village in 60 calendar years."
expect stated("men left and never returned", 2) == "Two men who never came back left."

expect stated("people stayed for Edwin to ring the bell", 4)
  == "Four people stayed until the water came, to ring the bell for Edwin Thorne."

expect stated("women married under 20 and left", 5) == "Five women who married, under 20, left."

expect stated("people who lived here in 1900 left under 16", 0)
  == "No people who lived in the village in 1900 left, under 16."

expect stated("Thornes over 60 born before 1900 died in the Garth household", 2)
  == "Two Thornes over 60 who were born before 1900 died, in the Garth household."

const subjects: List<Text> = [
  "people",
  "Thorne or Garth women",
  "boys",
  "Thornes aged 20 to 30",
  "people named Ann or Tom",
  "of Ann's sons",
  "mothers",
  "sons",
  "households",
]

const deeds: List<Text> = [
  "",
  "were born to Ann",
  "quarrelled with her brother over land or love",
  "married Garths",
  "died in an accident",
  "promised Edwin to keep a lamp lit",
  "were rescued by a man from the fire",
  "rescued children",
  "left",
  "stayed for Edwin because of a promise",
  "never married",
  "married under 20 and did not leave for Canada",
  "lived here in 1900 and left",
  "married and died in the Raine household over 60",
  "born after 1860 died under 25",
  "born after 1860 married and died over 60",
  "were alive",
  "were reburied",
  "were women",
]

// If the sentence left anything out, or said anything else, it would read back as another question.
test "a sentence about people reads back as the question that it answers" {
  (subject, when) = (each(subjects), each("", "before 1900 or in 1956"))
  var understood = 0
  for deed in deeds {
    question = questions.parse("how many {subject} {deed} {when}", book) catch _ { continue }
    understood += 1
    sentence = statement(question, 77, book).trim_prefix("There were ")
    again = if sentence.strip_prefix("Ann Thorne had 77") is some(kin) {
      "{kin.trim_suffix(".")} did Ann have"
    } else {
      "{sentence.trim_prefix("77")}"
    }

    expect questions.parse("how many {again}", book) == question
  }

  // A few pairs make no sense, such as boys who were women.
  expect understood >= deeds.size - 4
}

test "a sentence about occasions reads back as the question that it answers" {
  subject = each("Ann", "Thorne men", "anyone", "a child")
  deed = each(
    "quarrel with his sister",
    "promise Tom to repay a debt",
    "get rescued by Ann",
    "go to war",
  )
  question = questions.parse("how many times did {subject} {deed} {each("", "in the 1890s")}", book)
  sentence = statement(question, 77, book)
  again = sentence.strip_prefix("There were 77") else "times {sentence.replace(" 77 times", "")}"
  expect questions.parse("how many {again}", book) == question
}
