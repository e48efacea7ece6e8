// Each test asks questions in English about an invented past, and works out the answers by itself,
// either straight from the events or by the model. In the sample notebook, the Thornes are
// household 0 and the Garths are household 1.
import ../asking { ask }
import ../history { Event, Kind, Party }
import ../model { Deed, anyone }
import ../samples { book, one_of_each_plot, sample_past }
import ../tale { Past }
import ../trials { Trial, check_against_the_model }
import ../vocabulary { parties, pick, verbs }

fn Past.times(self, kind: Kind, is_wanted: fn(Event) -> Bool) -> Int {
  @events.count(event => event.cause.kind == kind and is_wanted(event))
}

fn Past.either_way(self, kind: Kind, is_wanted: fn(Party, Party) -> Bool) -> Int {
  @times(kind, event => is_wanted(event.who, event.other) or is_wanted(event.other, event.who))
}

test "events are counted by their nouns" {
  past = sample_past(3)
  expect ask(past, each("deaths", "deaths were there in all")) == past.times(:death, _ => true)
  expect ask(past, each("drownings", "deaths in the river"))
    == past.times(:death, e => e.cause is :in_river)
  expect ask(past, "weddings took place in the 1890s")
    == past.times(:wedding, e => 1890 <= e.year <= 1899)
  expect ask(past, "graves were moved") == past.times(:reburial, _ => true)
}

test "events are narrowed by household, year and circumstance" {
  past = sample_past(3)
  expect ask(
    past,
    each("Thorne births before 1900", "births were there in the Thorne household by 1899"),
  ) == past.times(:birth, e => e.who.household == 0 and e.year < 1900)
  expect ask(past, "quarrels were there between Thornes and Garths")
    == past.either_way(:quarrel, (a, b) => a.household == 0 and b.household == 1)
  expect ask(past, "quarrels among the Thornes")
    == past.either_way(:quarrel, (a, b) => a.household == 0 and b.household == 0)
  expect ask(past, "quarrels were over land or money between 1900 and 1920")
    == past.times(:quarrel, e => e.cause is :over_land | :over_money and 1900 <= e.year <= 1920)
}

test "what a named person did is counted in times" {
  past = sample_past(3)
  stone = each(0..8)
  name = book.names[stone].given
  quarrels = past.either_way(:quarrel, (a, _) => a.name == stone)
  expect ask(past, "times did {name} quarrel") == quarrels
  expect ask(past, "quarrels did {name} have") == quarrels
  expect ask(past, "times did the Garths quarrel with {name}")
    == ask(past, "times did {name} and a Garth argue")
  expect ask(past, "times did {name} quarrel with her brother")
    == past.either_way(:quarrel, (a, b) => a.name == stone and b.tie is :sibling and b.sex is :male)
  expect ask(past, "promises did {name} make") == past.times(:promise, e => e.who.name == stone)
  expect ask(past, "promises were made to {name}")
    == past.times(:promise, e => e.other.name == stone)
  expect ask(past, "years did {name} live")
    == Set.of(
      past.events.filter(e => e.cause is :lived and e.who.name == stone).map(e => e.year)
    ).size
}

test "two family words mean each other's, and one opposite a name means that person's" {
  past = sample_past(3)
  expect ask(past, each("quarrels between husbands and wives", "quarrels among spouses"))
    == past.either_way(:quarrel, (a, _) => a.tie is :spouse)
  for stone, name in book.names {
    quarrels = past.either_way(:quarrel, (a, b) => a.tie is not :unrelated and b.name == stone)
    expect ask(past, "times did a relative quarrel with {name.given}") == quarrels
    expect ask(past, "times did {name.given} and a relative quarrel") == quarrels
  }
}

test "the passive turns a rescue round" {
  past = sample_past(3)
  expect ask(past, "times did a Thorne rescue a woman")
    == past.times(:rescue, e => e.who.household == 0 and e.other.sex is :female)
  expect ask(past, "times was a Thorne rescued by a woman")
    == past.times(:rescue, e => e.other.household == 0 and e.who.sex is :female)
}

fn Past.people(self, kind: Kind, is_wanted: fn(Event) -> Bool) -> Set<Int> {
  var found = Set<Int>()
  for event in @events.filter(each => each.cause.kind == kind) {
    turned = Event { ..event, who: event.other, other: event.who }
    if is_wanted(event) { found.add(event.who.person) }
    if kind is :wedding | :quarrel | :kinship and is_wanted(turned) {
      found.add(event.other.person)
    }
  }

  found
}

test "each person is counted once" {
  past = sample_past(3)
  expect ask(past, each("people", "people were there", "people ever lived in the village"))
    == past.times(:birth, _ => true) + past.times(:arrival, _ => true)
  expect ask(
    past,
    each("Thornes were alive in 1900", "people were in the Thorne household in 1900"),
  ) == past.people(:living, e => e.who.household == 0 and e.year == 1900).size
  expect ask(past, "women quarrelled over the dam")
    == past.people(:quarrel, e => e.who.sex is :female and e.cause is :over_dam).size
  expect ask(past, each("children died of fever", "of the people who died of fever were under 16"))
    == past.people(:death, e => e.who.age < 16 and e.cause is :of_fever).size
  expect ask(past, each("women were born", "girls were born"))
    == past.people(:birth, e => e.who.sex is :female).size
  expect ask(past, each("Garths married Thornes", "Garths did the Thornes marry"))
    == past.people(:wedding, e => e.who.household == 1 and e.other.household == 0).size
  expect ask(past, each("people were rescued by men", "people did men rescue"))
    == Set.of(
      past.events
        .filter(e => e.cause.kind is :rescue and e.who.sex is :male)
        .map(e => e.other.person)
    ).size
}

test "several clauses are all about the same person" {
  past = sample_past(3)
  (left, returned) = (past.people(:departure, _ => true), past.people(:homecoming, _ => true))
  expect ask(past, each("people left and never came back", "people who didn't return had left"))
    == left.difference(returned).size
  expect ask(past, "Thornes never married")
    == past
      .people(:living, e => e.who.household == 0)
      .difference(past.people(:wedding, _ => true)).size
  expect ask(past, "people born before 1880 died of old age")
    == past
      .people(:birth, e => e.year < 1880)
      .intersection(past.people(:death, e => e.cause is :of_age)).size
}

test "relatives are counted through their kinships" {
  past = sample_past(3)
  stone = each(0..8)
  name = book.names[stone].given
  children = past.people(:kinship, e => e.other.name == stone and e.who.tie is :child)
  expect ask(past, "children did {name} have") == children.size
  expect ask(past, "children were born to {name}") == children.size
  expect ask(past, "children did {name} have before 1925")
    == children.intersection(past.people(:birth, e => e.year < 1925)).size
  expect ask(past, each("of {name}'s children died", "children born to {name} died"))
    == children.intersection(past.people(:death, _ => true)).size
  expect ask(past, "brothers did {name} have")
    == past.people(
      :kinship,
      e => e.other.name == stone and e.who.tie is :sibling and e.who.sex is :male,
    ).size
}

test "households are counted, and newcomers belong to none" {
  past = sample_past(3)
  expect ask(past, each("households were there", "families had somebody who married")) == 5
  expect ask(past, each("households stayed until the water came", "families did not leave")) == 1
  expect ask(past, "households left") == 4
}

test "counts of times agree with the model, by a verb or by a noun" {
  set_time_limit(120s)
  check_against_the_model(each(one_of_each_plot), (model, edit rng) => {
    doers = pick(edit rng, parties)
    verb = pick(edit rng, verbs.filter(each => each.kind is not :living))
    deed = verb.any_deed(edit rng)
    var lines: List<Text> = ["times did {doers.words} {verb.bare} {verb.details(deed)}"]
    if verb.kind is :birth {
      lines.push("births {verb.details(deed)} among {doers.words}")
    } else if verb.noun is some(noun) and (deed.other == anyone or verb.link != "") {
      lines.push("{noun} {verb.details(deed)} did {doers.words} have")
    }

    Trial { lines, count: model.times(doers, deed) }
  })
}

test "counts of times agree with the model, whichever side comes first" {
  set_time_limit(120s)
  check_against_the_model(each(one_of_each_plot), (model, edit rng) => {
    (doers, other) = (pick(edit rng, parties), pick(edit rng, parties))
    verb =
      pick(edit rng, verbs.filter(each => each.kind is :wedding | :quarrel | :promise | :rescue))
    deed = verb.any_deed_to(anyone, edit rng)
    (one, two, details) = (doers.words, other.words, verb.details(deed))
    lines: List<Text> = match verb.kind {
      :promise => [
        "times were {two} promised by {one} {details}",
        "promises were made to {two} by {one} {details}",
      ]
      :rescue => ["times were {two} rescued by {one} {details}"]
      else => [
        "times did {two} and {one} {verb.bare} {details}",
        "{verb.kind.name}s were there between {one} and {two} {details}",
      ]
    }

    Trial { lines, count: model.times(doers, Deed { ..deed, other }) }
  })
}

test "counts of those that a thing was done to agree with the model" {
  set_time_limit(120s)
  check_against_the_model(each(one_of_each_plot), (model, edit rng) => {
    (doers, other) = (pick(edit rng, parties), pick(edit rng, parties))
    verb = pick(edit rng, verbs.filter(each => each.link is not none))
    deed = verb.any_deed_to(anyone, edit rng)
    details = verb.details(deed)
    var lines: List<Text> = [
      "{other.words} did {doers.words} {verb.bare} {verb.link else ""} {details}",
    ]
    if verb.kind is :rescue | :promise {
      lines.push("{other.words} were {verb.kind.name}d by {doers.words} {details}")
    }

    Trial { lines, count: model.others(doers, Deed { ..deed, other }) }
  })
}
