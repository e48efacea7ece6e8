import ./bell
import ./questions
import ./sentences
import ./tale { Past }

fn Past.ask(self, line: Str) -> Size {
  bell.count(@events, questions.parse("How many {line}?", @notebook))
}

fn Past.says(self, line: Str) -> Text {
  sentences.statement(questions.parse("How many {line}?", @notebook), @ask(line), @notebook)
}

test "adding to a question doesn't change whom it's about" {
  past = tale.invent(1)
  expect past.ask("children lived here in 1900") == 16
  expect past.says("children lived here in 1900 and never left")
    == "Five children who never left lived in the village in 1900."
  for line in ["children lived here in 1900 and left", "children who lived here in 1900 left"] {
    expect past.says(line) == "Eleven children who lived in the village in 1900 left."
  }

  expect past.ask("girls were born before 1900") == 42
  expect past.says("girls were born before 1900 and never married")
    == "13 females who never married were born before 1900."
  expect past.says("girls born before 1900 married")
    == "29 females who were born before 1900 married."

  expect past.ask("Pickards lived here in 1900") == 17
  expect past.says("Pickards lived here in 1900 and never died")
    == "Six Pickards who did not die lived in the village in 1900."
  expect past.says("Pickards lived here in 1900 and died")
    == "Eleven Pickards who lived in the village in 1900 died."

  expect past.says("people over 60 born before 1900 died")
    == "31 people over 60 who were born before 1900 died."
  expect past.says("women left and never came back") == "28 women who never came back left."
}
