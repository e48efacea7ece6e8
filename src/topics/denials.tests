// A zero or a "never" mustn't deny what somebody did, or what the bell couldn't know of.
import ../asking { ask, stated }
import ../game { Game }
import ../people { Kin, Noun }
import ../tale { Past }
import ../visits { cannot_tell_whose, check_visit, reply }

// However the question is worded.

test "the boatman doesn't deny that men were born, or that mothers were rescued" {
  var game = Game(tale.invent(1))
  expect not reply(edit game, "How many births of men?").contains("The count is 0.")
  expect reply(edit game, "How many people over 15 were born?").contains("No people over 15 were")
  expect reply(edit game, "How many people rescued mothers?")
    .contains("Nobody rescued a mother, counting only their own kin.")
}

test "the boatman's zero doesn't deny what the bell counts in other words" {
  var game = Game(tale.invent(1))
  expect reply(edit game, "How many brothers quarrelled with Tom?").contains("count is 4.")
  expect reply(edit game, "How many brothers did Tom quarrel with?")
    .contains("No brothers quarrelled with Tom Calvert, counting only their own kin.")
  expect reply(edit game, "How many mothers did people quarrel with?")
    .contains("Eight mothers quarrelled, counting only their own kin.")
  expect reply(edit game, "How many times did a child under 16 quarrel with a parent?")
    .contains("No person under 16 quarrelled with a parent")
  expect reply(edit game, "How many people died and left for Canada?")
    .contains("No people who died left for Canada, that the bell knows of.")
}

// Each is a deed, and the ways to ask about it that count something other than those who did it.
const rewordings: List<(Text, Text)> = [
  ("were born", "times were WHO born|births of WHO|births among WHO"),
  ("arrived", "times did WHO arrive|arrivals of WHO"),
  ("lived here", "years did WHO live"),
  ("married", "times did WHO marry|weddings of WHO|people did WHO marry"),
  ("quarrelled", "times did WHO quarrel|times did people and WHO quarrel|quarrels did WHO have"),
  ("quarrelled", "quarrels between WHO and people|quarrels between people and WHO"),
  ("quarrelled", "quarrels involving WHO|households did WHO quarrel with"),
  ("promised", "times did WHO promise|promises were made by WHO|people were promised by WHO"),
  ("rescued", "rescues by WHO|people did WHO rescue|times was anyone rescued by WHO"),
  ("left", "times did WHO leave|departures of WHO"),
  ("came back", "times did WHO come back|homecomings of WHO"),
  ("died", "times did WHO die|deaths of WHO|deaths among WHO"),
  ("were rescued", "times were WHO rescued"),
  ("were reburied", "times were WHO reburied|reburials of WHO"),
  ("stayed", "times did WHO stay|people did WHO stay for"),
]

fn is_zero(past: Past, line: Str) -> Bool { ask(past, line) == 0 }

test "however a thing is asked, it gets a zero only if nobody did it" {
  set_time_limit(120s)
  (deed, forms) = each(rewordings)
  var game = Game(tale.invent(1))
  for form in forms.split('|') {
    for noun in Noun.all {
      line = form.replace("WHO", noun.many)
      expect (line, is_zero(game.past, line)) == (line, is_zero(game.past, "{noun.many} {deed}"))
    }

    for kin in Kin.all {
      line = form.replace("WHO", if kin is :children { "children of somebody" } else { kin.many })
      expect reply(edit game, "how many {line}") == cannot_tell_whose
    }
  }
}

// Where the bell looked only for people's own relatives.

test "a zero about only people's own relatives says so" {
  var game = Game(tale.invent(1))
  form = each(
    "men married their WHO",
    "promises to their WHO",
    "people rescued their WHO and left",
    "times did Tom quarrel with his WHO",
    "promises did Ann or Tom make to their WHO",
    "people named Tom stayed for his WHO",
    "people rescued their WHO, named Tom, and left",
    "people named Tom did his WHO rescue",
    "households had somebody who quarrelled with their WHO, named Tom",
  )

  for kin in Kin.all {
    answer = reply(edit game, "how many {form.replace("WHO", kin.many)}")
    expect answer.contains("The count is")
    expect answer.contains("The count is 0.") == answer.contains("only their own kin")
  }
}

test "a never about people's own relatives says so, whatever the count" {
  (count, kin) = (each(0, 1, 77), each(Kin.all))
  for form in [
    "people named Tom never quarrelled with their WHO",
    "women left and did not rescue their WHO",
    "households had nobody who stayed for their WHO",
  ] {
    expect stated(form.replace("WHO", kin.many), count).ends_with(", counting only their own kin.")
  }
}

test "the boatman doesn't say whose where the never isn't about relatives" {
  var game = Game(tale.invent(1))
  for line in ["mothers never left", "people quarrelled with their parents and never left"] {
    answer = reply(edit game, "How many {line}?")
    expect answer.contains("Dong.") and not answer.contains("own kin")
  }
}

test "the boatman doesn't deny that Tom quarrelled with other people's fathers" {
  var game = Game(tale.invent(1))
  expect reply(edit game, "How many fathers quarrelled with Tom?").contains("count is 4.")
  expect reply(edit game, "How many times did Tom quarrel with fathers?")
    .contains("Tom Calvert never quarrelled with fathers, counting only their own kin.")
}

// Each pair is a question about people's own relatives, and the wider one that its answer sounds
// like.
const sound_alikes: List<(Text, Text)> = [
  ("KIN did Tom quarrel with", "KIN quarrelled with Tom"),
  ("times did KIN quarrel with Tom or Ann", "KIN quarrelled with Tom or Ann"),
  ("times did KIN rescue relatives", "KIN rescued people"),
  ("times did KIN marry relatives", "KIN married"),
  ("KIN did Garths quarrel with", "KIN quarrelled with Garths"),
  ("KIN did people marry", "KIN married"),
]

test "the boatman never flatly denies what somebody's relatives did" {
  set_time_limit(120s)
  var game = Game(tale.invent(1))
  (narrow, wide) = each(sound_alikes)
  for kin in Kin.all.filter(each => each is not :children) {
    answer = reply(edit game, "how many {narrow.replace("KIN", kin.many)}")
    is_flat_denial =
      answer.contains("The count is 0.") and not answer.contains("only their own kin")
    somebody_did = not is_zero(game.past, wide.replace("KIN", kin.many))
    expect answer.contains("The count is")
    expect (answer, is_flat_denial and somebody_did) == (answer, false)
  }
}

// Where it may have happened outside the village.

test "a zero about the dead allows for deaths elsewhere, whichever deed comes last" {
  other = each("left", "married", "never came back", "were born in 1900", "were mothers")
  line = each("people died and {other}", "people {other} and died")
  expect stated(line, 0).contains("that the bell knows of")
}

test "the boatman doesn't deny that Nora, who came from outside, was born or had parents" {
  check_visit(1, """
    How many people named Nora were born before 1900? > Nora Garth was not born in the village before 1900.
    How many people named Tom were born before 1900? > Tom Calvert was not born in the village before 1900.
    How many parents did Nora have? > Nora Garth had no parents, that the bell knows of.
    How many people named Nora were daughters? > Nora Garth was not a daughter of somebody, that the bell knows of.
    How many parents of Nora were named Tom? > Tom Calvert was not a parent of Nora Garth.
    How many people lived here in 1899? > 74 people lived in the village in 1899.
    How many of them were not born before 1900? > 13 people who were not born in the village before 1900 lived in the village in 1899.
    How many people were born before 1900? > 101 people were born before 1900.
    """)
}
