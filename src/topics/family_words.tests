// Words such as "mothers" and "children": when they fit, and whose relatives they mean.
import ../asking { ask, how_many, outcome, says }
import ../game { Game }
import ../history { Party }
import ../people { Kin }
import ../tale
import ../visits { cannot_tell_whose, reply }

// When a family word fits.

test "nobody is a mother or a wife before she became one" {
  past = tale.invent(1)
  expect ask(past, "women lived here in 1900") == 30
  expect says(past, "mothers lived here in 1900")
    == "19 mothers of somebody lived in the village in 1900."
  expect says(past, "mothers lived here in 1850")
    == "No mothers of somebody lived in the village in 1850."
  expect says(past, "wives lived here in 1900")
    == "26 wives of somebody lived in the village in 1900."
  expect says(past, "wives under 10 lived here in 1900")
    == "No wives of somebody under 10 lived in the village in 1900."
  expect says(past, "mothers were born before 1900")
    == "26 mothers of somebody were born before 1900."
  expect says(past, "of Tom's parents lived here in 1900")
    == "Two parents of Tom Calvert lived in the village in 1900."
}

test "a family word is judged at the first deed, unless it has its own year" {
  past = tale.invent(1)
  expect ask(past, "people who lived here in 1900 were mothers") == 19
  expect ask(past, "people born before 1880 were mothers in 1900")
    == ask(past, "mothers lived here in 1900 and were born before 1880")
  expect says(past, "people who left were mothers in 1850")
    == "No females who left and were mothers of somebody in 1850 lived in the village in 1850."
}

test "with no deed, a family word fits all that it ever did, at the age that's given" {
  past = tale.invent(1)
  expect says(past, each("mothers were there", "mothers lived here"))
    == "There were 57 mothers of somebody."
  expect ask(past, "grandmothers were there") == 41
  expect ask(past, "wives under 10 were there") == 0
}

// In each of these villages, somebody stayed to tend their husband's or wife's grave.
expect ask(tale.invent(each(23, 32)), "people stayed for their spouse") == 1

// Whose relatives they are.

test "the bell clanks where it can't tell whose relatives did a thing" {
  var game = Game(tale.invent(1))
  expect reply(edit game, "How many mothers died in childbirth?")
    .contains("Five mothers of somebody died in childbirth.")
  lines = [
    "How many times did a mother die in childbirth?",
    "How many deaths of mothers were there?",
    "How many times did husbands leave?",
    "How many times did mothers quarrel?",
  ]

  for line in lines { expect reply(edit game, line) == cannot_tell_whose }
  expect reply(edit game, "How many times did a son quarrel with his father?")
    .contains("Sons quarrelled with fathers twice.")
  expect reply(edit game, "How many times did Tom quarrel with a brother?")
    .contains("Tom Calvert never quarrelled with brothers, counting only their own kin.")
  expect reply(edit game, "How many times did a mother quarrel with Bob?").contains("at 'bob'")
}

test "the bell doesn't deny that a mother quarrelled with her husband" {
  var game = Game(tale.invent(1))
  expect reply(edit game, "How many mothers quarrelled with their husbands?")
    .contains("count is 8.")
  expect reply(edit game, "How many times did a mother quarrel with her husband?")
    == cannot_tell_whose
}

fn is_called(party: Party, kin: Kin) -> Bool {
  kin.ties().has(party.tie) and (kin.sex is none or kin.sex == party.sex)
}

test "two family words get a count just if some two people were that to each other" {
  set_time_limit(120s)
  var game = Game(tale.invent(1))
  kinships = game.past.events.filter(e => e.cause is :related)
  either_way = kinships + kinships.map(e => e.mirrored())
  form =
    each("times did ONE rescue TWO", "quarrels between ONE and TWO", "TWO did ONE quarrel with")
  for one in Kin.all {
    for two in Kin.all {
      line = form.replace("ONE", "their {one.many}").replace("TWO", "their {two.many}")
      is_a_pair = either_way.any(e => is_called(e.who, one) and is_called(e.other, two))
      answer = reply(edit game, "how many {line}")
      expect (line, answer.contains("The count is")) == (line, is_a_pair)
      expect is_a_pair or answer == cannot_tell_whose
    }
  }
}

test "the bell asks for a name in place of his" {
  var game = Game(tale.invent(1))
  expect reply(edit game, "How many of his sons died?")
    .ends_with("\"It can't tell who that is. Give it the name.\"")
}

test "the bell doesn't take his sons for everybody's" {
  expect how_many("of his sons died") fails :pronoun
}

test "his, her or their relatives are counted only if the question says whose" {
  pronoun = each("his", "her", "their", "their own")
  forms = [
    "of WHO died",
    "WHO were there",
    "WHO never left",
    "WHO quarrelled with Tom",
    "people who left were WHO",
    "people were WHO in 1900",
  ]
  for kin in people.Kin.all {
    who = "{pronoun} {kin.many}"
    for form in forms { expect how_many(form.replace("WHO", who)) fails :pronoun }
    expect how_many("of {who} did Tom quarrel with").filter.ties() == kin.ties()
  }
}

// Whether "children" are young.

// Every way to say that CHILD did a thing to KIN.
const deeds_to_kin = """
  CHILD quarrelled with KIN
  CHILD rescued KIN in 1900
  CHILD stayed for KIN
  CHILD over 20 made a promise to KIN
  CHILD under 30 in the Garth household fought with KIN
  CHILD who quarrelled with KIN left
  CHILD who quarrelled with KIN were women
  CHILD never left but quarrelled with KIN
  CHILD never quarrelled with KIN
  CHILD born before 1900 quarrelled with KIN
  people who quarrelled with KIN were CHILD
  KIN did CHILD quarrel with
  KIN did CHILD rescue
  times did CHILD promise KIN
  times did CHILD and KIN quarrel
  times did KIN and CHILD quarrel
  quarrels did CHILD have with KIN
  quarrels of CHILD with KIN
  quarrels were there between CHILD and KIN
  quarrels were there between KIN and CHILD
  promises were made by CHILD to KIN
  promises were made to KIN by CHILD
  """

test "children are of any age opposite their own parents, and young opposite anyone else" {
  set_time_limit(120s)
  form = each(deeds_to_kin.lines())
  parents: List<Text> = ["their parents", "a parent", "their own mothers", "his father"]
  for other in parents + ["their grandparents", "their relatives", "women", "Ann"] {
    meant = if parents.has(other) { "children of somebody" } else { "kids" }
    wanted = outcome(() => how_many(form.replace("CHILD", meant).replace("KIN", other)))
    expect wanted is :asks(_) or not parents.has(other)
    for child in ["children", "a child"] {
      line = form.replace("CHILD", child).replace("KIN", other)
      expect (line, outcome(() => how_many(line)) == wanted) == (line, true)
    }
  }
}

test "the other words for the young keep their meaning opposite a parent" {
  young = each("boys", "girls", "kids", "children under 16", "Garth children aged 0 to 15")
  question = how_many("{each("", "times")} {young} quarrelled with their parents")
  expect question.filter.ages() == people.Stage.child.ages() and question.conditions.is_empty()
}

test "children who quarrelled with their parents may have been grown" {
  past = tale.invent(1)
  expect says(past, "children quarrelled with their parents")
    == "Ten children of somebody quarrelled with parents."
  expect says(past, "times did a child quarrel with a parent")
    == "Sons or daughters quarrelled with parents eleven times."
  expect says(past, "children under 16 quarrelled with their parents")
    == "No people under 16 quarrelled with parents, counting only their own kin."
  expect says(past, "boys quarrelled with their fathers")
    == "No boys quarrelled with fathers, counting only their own kin."
}

test "a deed to a parent that's added to a question doesn't change whom it's about" {
  past = tale.invent(1)
  (first, second) = each(
    ("lived here in 1900", "quarrelled with their parents"),
    ("left", "quarrelled with their mothers"),
    ("were born before 1900", "quarrelled with their parents"),
    ("quarrelled with their parents", "left"),
  )

  expect ask(past, "children {first} and {second}")
      + ask(past, "children {first} and never {second}")
    == ask(past, "children {first}")
}

test "the boatman doesn't take grown sons and daughters for children" {
  var game = Game(tale.invent(1))
  expect reply(edit game, "How many people quarrelled with children?")
    .contains("Nobody quarrelled with a child.")
  expect reply(edit game, "How many people quarrelled with their children?")
    .contains("people quarrelled with sons or daughters.")
}
