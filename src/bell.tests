import ./history { Kind }
import ./samples { alone, ann, between, edwin, tom }

const events: List<Event> = [
  between(:over_land, 1900, ann, tom),
  between(:over_money, 1900, edwin, ann),
  between(:over_money, 1902, ann, edwin),
  alone(:to_sea, 1902, edwin),
  between(:from_fire, 1903, tom, ann),
  between(:from_snow, 1904, tom, ann),
]

fn count_of(unit: Unit, kind: Kind) -> Int {
  count(events, Question { unit, filter: Filter.of_kind(kind) })
}

expect count_of(:occasions, :quarrel) == 3
expect count_of(:people, :quarrel) == 3
expect count_of(:households, :quarrel) == 2
expect count_of(:years, :quarrel) == 2
expect count_of(:occasions, :rescue) == 2
expect count_of(:others, :rescue) == 1
expect count_of(each(Unit.all), :wedding) == 0

test "a quarrel inside a household counts once, though both of its people count" {
  filter = Filter.of_kind(:quarrel).only(:household(:who, 0))
  expect count(events, Question { unit: :occasions, filter }) == 3
  expect count(events, Question { unit: :people, filter }) == 2
}

test "a condition keeps those who did something else, or those who never did" {
  is_negated = each(false, true)
  conditions: List<Condition> = [Condition { filter: Filter.of_kind(:departure), is_negated }]
  question = Question { unit: :people, filter: Filter.of_kind(:quarrel), conditions }
  expect count(events, question) == if is_negated { 2 } else { 1 }
  expect count([], question) == 0
}

test "people are counted by their events only for what happens once in a life" {
  kind = each(Kind.all)
  question = Question { unit: :people, filter: Filter.of_kind(kind) }.by_occasions_if_same()
  expect (question.unit is :occasions) == (kind is :birth | :arrival | :death | :reburial | :stay)
}
