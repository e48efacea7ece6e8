import ./asking { how_many }

// Returns Edwin's year, after these answers.
fn year_after(turn: Turn, answers: [(Str, Size)]) -> Year? {
  var knowledge = Knowledge(proof_only([]))
  for (line, count) in answers { knowledge.learn(how_many(line), count) }

  Milestone { who: 1, turn }.year(knowledge)
}

expect year_after(each(Turn.all), []) is none

test "one answer can give the year of a birth or a death" {
  expect year_after(:born, [("sons of Ann named Edwin born in 1904 left", 1)]) == 1904
  expect year_after(:died, [("times did Edwin drown in 1932", 1)]) == 1932
}

test "an answer about somebody else, another deed or several years gives no year" {
  line = each(
    "times did Tom die in 1932",
    "times did Edwin or Tom die in 1932",
    "deaths in 1932",
    "times did Edwin leave in 1932",
    "times did Edwin die in 1932 or 1933",
    "people named Edwin never died in 1932",
  )

  expect year_after(:died, [(line, 1)]) is none
}

test "a death can be closed in on, by counts or by zeros" {
  after = ("times did Edwin die after 1930", Size(1))
  before = ("times did Edwin die before 1933", Size(1))
  expect year_after(:died, [after, before]) is none
  expect year_after(:died, [after, before, ("times did Edwin die after 1931", 1)]) == 1932
  expect year_after(:died, [after, before, ("deaths in 1932", 0)]) == 1931
}

test "a departure has to be known for the first" {
  left = ("times did Edwin leave in 1941", Size(1))
  expect year_after(:left, [left]) is none
  expect year_after(:left, [left, ("times did Edwin leave in 1953", 1)]) is none
  expect year_after(:left, [left, ("times did Edwin leave before 1940", 0)]) is none
  expect year_after(:left, [left, ("times did Edwin go to sea before 1941", 0)]) is none
  expect year_after(:left, [left, ("people named Edwin left", 1)]) is none
  expect year_after(:left, [left, ("times did Edwin leave", 2)]) is none
  expect year_after(:left, [left, ("times did Edwin leave", 1)]) == 1941
  expect year_after(:left, [left, ("times did Edwin leave before 1945", 1)]) == 1941
  expect year_after(:left, [left, ("people named Edwin left before 1941", 0)]) == 1941
  expect year_after(:left, [("times did Edwin leave in 1850", 1)]) == 1850
}

test "for somebody who left twice, it's the first time" {
  answers: List<(Str, Size)> = [
    ("times did Edwin leave in 1953", 1),
    ("times did Edwin leave before 1941", 0),
    ("times did Edwin leave in 1941", 1),
  ]

  expect year_after(:left, answers[..2]) is none
  expect year_after(:left, answers) == 1941 and year_after(:left, answers.reversed()) == 1941
}

test "two departures leave no room for an earlier one, if there were just two" {
  first = ("times did Edwin leave in 1941", Size(1))
  second = (each("times did Edwin leave in 1953", "people named Edwin left after 1945"), Size(1))
  expect year_after(:left, [("times did Edwin leave", 2), first, second]) == 1941
  expect year_after(:left, [("times did Edwin leave", 3), first, second]) is none
  expect year_after(:left, [("times did Edwin leave after 1900", 2), first, second]) is none
}
