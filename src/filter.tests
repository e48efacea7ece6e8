import ./samples { ann, between, edwin }

test "a kind's filter matches just the events of that kind" (kind: Kind, event: Event) {
  expect Filter.of_kind(kind).matches(event) == (event.cause.kind == kind)
  expect Filter.of_kind(event.cause.kind).matches(event)
}

test "narrowing one facet leaves the others alone" {
  in_1900 = Filter.of_kind(:quarrel).only(:year(1900))
  expect in_1900.matches(between(each(Kind.quarrel.causes()), 1900, ann, edwin))
  expect not in_1900.matches(between(:over_land, each(1899, 1901), ann, edwin))
}

test "a quarrel has no sides, but a promise does" {
  expect Filter.of_kind(:quarrel)
    .only(:name(:who, 1))
    .matches(between(:over_land, 1900, ann, edwin))
  expect not Filter.of_kind(:promise)
    .only(:name(:who, 1))
    .matches(between(:vow_debt, 1900, ann, edwin))
}

test "a mirrored filter fits the mirrored event" (event: Event, wanted: Trait) {
  filter = Filter.everything().only(wanted)
  expect filter.mirrored().fits(event.mirrored()) == filter.fits(event)
}

fn deaths(years: [Year]) -> Filter {
  Filter.of_kind(:death).restricted(:year, years.map(year => Trait.year(year)))
}

test "one filter is taken from another only if a single facet sticks out" {
  expect deaths([1900, 1901, 1902]).without(deaths([1899, 1901])) == deaths([1900, 1902])
  expect deaths([1900, 1901]).without(deaths([1901]).only(:sex(:who, :male))) is none
  expect deaths([1900]).is_within(deaths([1900, 1901]))
  expect not deaths([1900, 1901]).is_within(deaths([1900]))
  expect deaths([]).is_impossible() and not deaths([1900]).is_impossible()
}
