import random
import ./asking { how_many }
import ./people { Kin }
import ./samples { book }
import ./vocabulary { any_deed, pick, verbs }

fn new_boatman() -> Boatman { Boatman(book, proof_only([])) }

fn Boatman.says(edit self, line: Str, count: Size) -> Text {
  @hear(how_many(line), count).join("\n").replace("\"", "")
}

test "he closes in on a year as the answers do, and no faster" {
  var boatman = new_boatman()
  expect not boatman.says("times did Tom leave", 1).contains("Put that")
  expect boatman.says("times did Tom leave before 1930", 0).ends_with("Tom Garth left after 1929.")
  expect boatman.says("times did Tom leave before 1932", 1)
    .ends_with("Tom Garth left between 1930 and 1931.")
  expect boatman.says("times did Tom go to Canada", 1)
    .ends_with("Tom Garth left for Canada between 1930 and 1931.")
  expect boatman.says("times did Tom leave in 1930", 0)
    .ends_with("Tom Garth left for Canada in 1931.")
  expect boatman.says("times did Tom leave in 1930", 0) == "Tom Garth did not leave in 1930."
}

test "he doesn't pass off an answer's mirror image as a deduction, or muse twice" {
  var boatman = new_boatman()
  answer = "Ann Thorne quarrelled with Tom Garth over land twice."
  first = boatman.says("times did Ann quarrel with Tom over land", 2)
  expect first.starts_with("{answer} And look at it now.")
  expect boatman.says("times did Ann quarrel with Tom over land", 2) == answer
}

test "he has a hint even when every tie has been ruled out piecemeal" {
  var boatman = new_boatman()
  _ = boatman.says("Thornes stayed for Tom", 3)
  _ = boatman.says("times did Tom drown in 1930", 1)
  _ = boatman.says("times did Ann promise Tom to ring the bell", 1)
  kin = "mothers fathers daughters sons sisters brothers wives husbands grandmothers grandfathers "
    + "granddaughters grandsons"
  for word in kin.words() {
    _ = boatman.says("{word} of Ann were named Tom", 0)
    _ = boatman.says("{word} of Tom were named Ann", 0)
  }

  expect boatman.hint()[1] == "  How many close relatives of Ann were named Tom?"
}

test "going over the story, he leaves out the steps that led to a piece of it" {
  var boatman = new_boatman()
  _ = boatman.says("people stayed for Tom", 3)
  _ = boatman.says("times did Tom drown between 1930 and 1932", 1)
  _ = boatman.says("times did Tom die in 1931", 1)
  _ = boatman.says("weddings in 1931", 1)
  story = boatman.retell().join("\n")
  expect story.contains("Tom Garth died in 1931.") and not story.contains("1932")
  expect story.contains("There was one wedding in 1931.") and story.contains("Three people stayed")
}

test "he doesn't say a thing twice when it's a piece of the story" {
  var boatman = new_boatman()
  expect boatman.says("people stayed for Tom", 3).starts_with("Three people stayed")
  expect boatman.says("times did Tom drown", 1).count("Tom Garth died in the river.") == 1
}

fn Boatman.knows(self, line: Str) -> Bool { @knowledge.confirms(how_many(line).filter) }

test "he learns each of several deeds under the name, and passes none off as a deduction" {
  set_time_limit(120s)
  var rng = random.new(each(0..3))
  for _ in 0..60 {
    name = pick(edit rng, book.names).given
    deeds = List.filled_by(rng.between(2, 3), _ => any_deed(edit rng).words)
    var parts: List<Text> = ["people"] + deeds
    at = rng.below(parts.size)
    parts[at] += if at == 0 { " named {name}" } else { ", named {name}" }
    line = "{parts[0]} {parts[1..].join(" and ")}"
    var boatman = new_boatman()
    _ = boatman.says(line, 1)
    missed = deeds.filter(deed => not boatman.knows("people named {name} {deed}"))
    expect (line, missed.join(", "), boatman.deductions_made) == (line, "", 0)
  }
}

test "he learns a household or an age only of the deed that it was judged at" {
  set_time_limit(120s)
  (subject, first) = (each("Garths", "children", "people over 40"), each(verbs))
  for second in verbs.filter(verb => verb != first and verb.kind is not :birth) {
    var boatman = new_boatman()
    _ = boatman.says("{subject} {first.past} and {second.past}", 2)
    passes_over = first.kind is :birth and subject == "people over 40"
    expect boatman.knows("{subject} {first.past}") == not passes_over
    expect boatman.knows("{subject} {second.past}") == passes_over
  }
}

test "he learns whose relatives they were, wherever the question says it" {
  set_time_limit(120s)
  form = each(
    "KIN of Ann named Tom left",
    "of Ann's KIN married and left and were named Tom",
    "people who left named Tom were KIN of Ann",
    "people named Ann rescued their KIN named Tom and left",
    "of her KIN named Tom did Ann quarrel with",
    "times did Ann promise her KIN named Tom",
  )

  for kin in Kin.all {
    var boatman = new_boatman()
    _ = boatman.says(form.replace("KIN", kin.many), 1)
    for word in Kin.all.filter(each => each.sex is none) {
      expect boatman.knows("{word.many} of Ann were named Tom")
        == (word is :relatives or word.tie == kin.tie)
    }
  }
}

test "a household's deeds are all that household's, but not all one person's" {
  var boatman = new_boatman()
  _ = boatman.says("households had somebody who left named Tom and had somebody who died", 1)
  expect boatman.knows("people named Tom left") and not boatman.knows("people named Tom died")
  _ = boatman.says("households were named Thorne and stayed and married", 1)
  expect boatman.knows("Thornes stayed")
}

test "he doesn't take a zero, or a thing never done, for something that happened" {
  var boatman = new_boatman()
  _ = boatman.says("people named Tom married and died", 0)
  _ = boatman.says("people named Tom left and never came back", 1)
  expect not boatman.knows(each("people married", "people died", "people came back"))
}

test "he puts an earlier deed together with other answers" {
  var boatman = new_boatman()
  _ = boatman.says("times did Tom leave before 1930", 0)
  expect boatman.says("people named Tom left and came back", 1)
    .ends_with("Tom Garth left after 1929.")
}
