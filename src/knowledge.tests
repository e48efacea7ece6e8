import ./asking { how_many }

fn after(answers: [(Str, Size)]) -> Knowledge {
  var knowledge = Knowledge(proof_only([]))
  for (line, count) in answers { knowledge.learn(how_many(line), count) }
  knowledge
}

fn Knowledge.knows(self, line: Str) -> Bool { @confirms(how_many(line).filter) }

test "the last possibility is known, but not before it's the last" {
  answers: List<(Str, Size)> = [
    ("households stayed", 1),
    ("Garths or Raines stayed", 0),
    ("Lodges stayed", 0),
    ("Hebdens stayed", 0),
  ]

  expect after(answers).knows("Thornes stayed")
    and after(answers.reversed()).knows("Thornes stayed")
  expect not after(answers[..3]).knows("Thornes stayed")
  expect not after(answers[1..]).knows("Thornes stayed")
}

test "answers are about the same event only if there was just one" {
  parts: List<(Str, Size)> = [
    ("times did Edwin go to sea", 1),
    ("times did Edwin leave after 1929", 1),
    ("times did Edwin leave before 1931", 1),
  ]

  wanted = "times did Edwin go to sea in 1930"
  expect not after(parts).knows(wanted)
  expect after(parts + [("times did Edwin leave", 1)]).knows(wanted)
  expect not after(parts + [("times did Edwin leave", 2)]).knows(wanted)
  expect not after(parts + [("people named Edwin left", 1)]).knows(wanted)
}

test "one count is taken from another, unless they count people who may be in both" {
  expect after([("deaths before 1915", 3), ("deaths before 1914", 2)]).knows("deaths in 1914")
  expect not after([("deaths before 1915", 2), ("deaths before 1914", 2)]).knows("deaths in 1914")
  expect not after([("people left", 1), ("people left before 1914", 1)])
    .rules_out(how_many("departures in 1920").filter)
}

test "one person's counts are taken from each other over any years" {
  knowledge = after([("times did Ann quarrel", 3), ("times did Ann quarrel before 1930", 2)])
  expect knowledge.knows("times did Ann quarrel after 1929")
  expect not knowledge.knows("times did Ann quarrel after 1930")
}

// Each of the 1,225 pairs of these answers has a remainder.
test "going through the years one by one doesn't pile up remainders" {
  var knowledge = after([])
  for past in 1..=50 {
    knowledge.learn(how_many("deaths before {1850 + past}"), past)
  }

  expect knowledge.knows("deaths in 1875")
  expect knowledge.bounds.size <= 3 * 50
}

test "a quarrel is known from both sides, but a promise isn't" {
  knowledge = after([("times did Ann quarrel with Tom", 1), ("times did Ann promise Tom", 1)])
  expect knowledge.knows("times did Tom quarrel with Ann")
  expect not knowledge.knows("times did Tom promise Ann")
}

test "a quarrel with a Thorne in it may have a Garth in it too" {
  knowledge = after([("quarrels in 1900", 1), ("Thorne quarrels in 1900", 1)])
  expect not knowledge.rules_out(how_many("Garth quarrels in 1900").filter)
  expect not knowledge.knows("quarrels among Thornes")
}

test "a zero with a condition rules nothing out, but two zeros add up" {
  expect not after([("people married and left", 0)]).rules_out(how_many("people left").filter)
  knowledge = after([("weddings before 1900", 0), ("weddings since 1900", 0)])
  expect knowledge.rules_out(how_many("weddings").filter)
}
