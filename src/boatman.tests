import ./questions
import ./samples { book }

fn new_boatman() -> Boatman { Boatman(book, proof_only([])) }

fn Boatman.says(edit self, line: Str, count: Size) -> Text {
  @hear(questions.parse("how many {line}", @book), count).join("\n").replace("\"", "")
}

test "he closes in on a year as the answers do, and no faster" {
  var boatman = new_boatman()
  expect not boatman.says("times did Tom leave", 1).contains("Put that")
  expect boatman.says("times did Tom leave before 1930", 0).ends_with("Tom Garth left after 1929.")
  expect boatman.says("times did Tom leave before 1932", 1)
    .ends_with("Tom Garth left between 1930 and 1931.")
  expect boatman.says("times did Tom go to Canada", 1)
    .ends_with("Tom Garth left for Canada between 1930 and 1931.")
  expect boatman.says("times did Tom leave in 1930", 0)
    .ends_with("Tom Garth left for Canada in 1931.")
  expect boatman.says("times did Tom leave in 1930", 0) == "Tom Garth did not leave in 1930."
}

test "he doesn't pass off an answer's mirror image as a deduction, or muse twice" {
  var boatman = new_boatman()
  answer = "Ann Thorne quarrelled with Tom Garth over land twice."
  first = boatman.says("times did Ann quarrel with Tom over land", 2)
  expect first.starts_with("{answer} And look at it now.")
  expect boatman.says("times did Ann quarrel with Tom over land", 2) == answer
}

test "he has a hint even when every tie has been ruled out piecemeal" {
  var boatman = new_boatman()
  _ = boatman.says("Thornes stayed for Tom", 3)
  _ = boatman.says("times did Tom drown in 1930", 1)
  _ = boatman.says("times did Ann promise Tom to ring the bell", 1)
  kin = "mothers fathers daughters sons sisters brothers wives husbands grandmothers grandfathers "
    + "granddaughters grandsons"
  for word in kin.words() {
    _ = boatman.says("{word} of Ann were named Tom", 0)
    _ = boatman.says("{word} of Tom were named Ann", 0)
  }

  expect boatman.hint()[1] == "  How many close relatives of Ann were named Tom?"
}

test "going over the story, he leaves out the steps that led to a piece of it" {
  var boatman = new_boatman()
  _ = boatman.says("people stayed for Tom", 3)
  _ = boatman.says("times did Tom drown between 1930 and 1932", 1)
  _ = boatman.says("times did Tom die in 1931", 1)
  _ = boatman.says("weddings in 1931", 1)
  story = boatman.retell().join("\n")
  expect story.contains("Tom Garth died in 1931.") and not story.contains("1932")
  expect story.contains("There was one wedding in 1931.") and story.contains("Three people stayed")
}

test "he doesn't say a thing twice when it's a piece of the story" {
  var boatman = new_boatman()
  expect boatman.says("people stayed for Tom", 3).starts_with("Three people stayed")
  expect boatman.says("times did Tom drown", 1).count("Tom Garth died in the river.") == 1
}
