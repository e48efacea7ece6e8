test "each trait has a bit of its own, in its facet's range" (one: Trait) {
  (start, end) = range_of(one.facet())
  expect trait_at(bit_of(one)) == one and start <= bit_of(one) < end
}

test "sets with the same traits are equal, however they were made" (
  a: List<Trait>,
  b: List<Trait>,
) {
  (one, two) = (TraitSet.of_those(t => a.has(t)), TraitSet.of_those(t => b.has(t)))
  expect one.intersection(two) == TraitSet.of_those(t => a.has(t) and b.has(t))
  expect one.difference(two) == TraitSet.of_those(t => a.has(t) and not b.has(t))
}
