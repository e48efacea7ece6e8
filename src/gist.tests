import ./filter { Side, Trait }

expect runs([1850, 1851, 1900, 1955, 1956]) == [(1850, 1851), (1900, 1900), (1955, 1956)]
expect runs([]) == []

test "he has no words for a gap, for the nameless, for newcomers or for two ties" {
  side = each(Side.all)
  limits: List<List<Trait>> = [
    [:age(side, 5), :age(side, 7)],
    [:name(side, none), :name(side, 0)],
    [:household(side, none)],
    [:tie(side, :parent), :tie(side, :child)],
    [:tie(side, :unrelated)],
  ]

  quarrels = Filter.of_kind(:quarrel)
  expect can_say(quarrels)
  for traits in limits {
    expect not can_say(quarrels.restricted(traits[0].facet(), traits))
  }
}

test "he has no words for two kinds of event, or for the other side of a death" {
  expect not can_say(Filter.everything().with_causes([:to_war, :in_war]))
  expect not can_say(Filter.of_kind(:death).only(:sex(:other, :male)))
  expect can_say(Filter.of_kind(:death).only(:sex(:who, :male)))
}
