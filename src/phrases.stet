// Puts the parts of a filter into words. Nothing that a filter restricts is left unsaid.
import ./filter { Facet, Filter }
import ./gist
import ./history {
  Cause, Household, Kind, Party, Stone, Tie, Year, first_year, flood_year, oldest_age,
}
import ./notebook { Notebook }
import ./people { Kin, Noun, Stage }

pub type Number = singular | plural

pub fn Number.of_count(count: Int) -> Number {
  if count == 1 { :singular } else { :plural }
}

pub fn Number.choose(self, one: Str, many: Str) -> Text {
  if self is :singular { one } else { many }
}

const small_numbers: List<Text> = [
  "no", "one", "two", "three", "four", "five", "six", "seven", "eight", "nine", "ten", "eleven",
  "twelve",
]

pub fn in_words(count: Size) -> Text { small_numbers.get(count) else "{count}" }

pub fn times(count: Size) -> Text {
  match count {
    1 => "once"
    2 => "twice"
    else => "{in_words(count)} times"
  }
}

pub fn capitalized(text: Str) -> Text {
  first = text.first_bytes(1)
  "{first.upper_ascii()}{text[first.size..]}"
}

// Joins the parts that aren't empty.
pub fn spaced(parts: [Text]) -> Text { parts.filter(part => not part.is_empty()).join(" ") }

pub fn either(choices: [Text]) -> Text {
  last = choices.last() else return ""
  if choices.size == 1 { return last }
  "{choices[..choices.size - 1].join(", ")} or {last}"
}

pub table cause_phrase(cause: Cause) -> Str {
  :born or :settled or :married or :came_back or :reburied or :lived or :related => ""
  :over_money              => "over money"
  :over_land               => "over land"
  :over_love               => "over love"
  :over_drink              => "over drink"
  :over_chapel             => "over chapel"
  :over_dam                => "over the dam"
  :vow_lamp or :for_lamp   => "to keep a lamp lit"
  :vow_grave or :for_grave => "to tend a grave"
  :vow_bell or :for_bell   => "to ring the bell"
  :vow_secret              => "to keep a secret"
  :vow_debt                => "to repay a debt"
  :from_fire               => "from a fire"
  :from_river              => "from the river"
  :from_snow               => "from the snow"
  :from_quarry             => "from the quarry"
  :from_reservoir          => "from the rising water"
  :to_sea                  => "for the sea"
  :to_city                 => "for the city"
  :to_canada               => "for Canada"
  :to_war                  => "for the war"
  :moved_out               => "because of the dam"
  :of_age                  => "of old age"
  :of_fever                => "of fever"
  :in_childbirth           => "in childbirth"
  :in_river                => "in the river"
  :in_fire                 => "in a fire"
  :in_snow                 => "in the snow"
  :in_quarry               => "in the quarry"
  :in_war                  => "in the war"
  :for_money               => "for money"
  :for_illness             => "because of illness"
  :for_spite               => "out of spite"
}

// Every question is about one kind of event.
pub fn kind_of(filter: Filter) -> Kind { filter.causes()[0].kind }

// Says why and when, as in "of fever before 1900".
pub fn circumstances(filter: Filter) -> Text { spaced([why(filter), when(filter)]) }

pub fn why(filter: Filter) -> Text {
  causes = filter.causes()
  if causes == kind_of(filter).causes() { return "" }
  either(causes.map(cause => "{cause_phrase(cause)}"))
}

pub fn when(filter: Filter) -> Text { years_phrase(filter.years()) }

fn years_phrase(years: [Year]) -> Text {
  either(gist.runs(years).map(((first, last)) => {
    if first == last { return "in {first}" }
    if first == first_year {
      return if last == flood_year { "" } else { "before {last + 1}" }
    }

    if last == flood_year { "after {first - 1}" } else { "between {first} and {last}" }
  }))
}

// The rest of this module describes the people on a filter's `who` side.

// Returns "" if the filter allows people who aren't on the stones.
pub fn names(filter: Filter, book: Notebook) -> Text {
  either(filter.stones().map(stone => book.full_name(stone)))
}

// Whether the filter tells its people apart by more than their names.
fn is_described(filter: Filter) -> Bool {
  [Facet.household(:who), :sex(:who), :age(:who), :tie(:who)].any(facet => filter.restricts(facet))
}

pub fn is_anyone(filter: Filter) -> Bool {
  // "Nobody" and "people" leave nobody out.
  claim if result {
    every each: Party { filter.allows_party(:who, each) }
  }

  not filter.restricts(:name(:who)) and not is_described(filter)
}

pub fn is_only_named(filter: Filter) -> Bool {
  not filter.stones().is_empty() and not is_described(filter)
}

// Returns "Ann Thorne", "a Thorne woman" or "Thorne women".
pub fn party(filter: Filter, number: Number, book: Notebook) -> Text {
  if is_only_named(filter) { return names(filter, book) }
  if is_anyone(filter) { return number.choose("somebody", "people") }
  noun = group(filter, number, book)
  if number is :plural {
    noun
  } else if noun.starts_with("adult") {
    "an {noun}"
  } else {
    "a {noun}"
  }
}

// Returns the words that can follow a number, as in "(three) Thorne women over 60". With
// `in_figures`, the young are "people under 16" and not "children".
pub fn group(filter: Filter, number: Number, book: Notebook, in_figures: Bool = false) -> Text {
  if filter.restricts(:tie(:who)) {
    // With no "of" after it, "children" would mean the young.
    is_offspring = filter.ties() == [:child] and filter.sex() is none
    kin = if is_offspring {
      number.choose("son or daughter", "sons or daughters")
    } else {
      kin_noun(filter, filter, number)
    }

    return spaced([kin, qualifiers(filter, book)])
  }

  needs_figures = in_figures or would_sound_grown(filter, filter)
  stage = Stage.all.first_where(each => not needs_figures and each.ages() == filter.ages())
    else Stage.any_age
  noun = Noun.all.first_where(each => each.sex == filter.sex() and each.stage == stage)
    else panic("there's a noun for each sex and stage")
  surnames = filter.households().map(household => book.surnames[household])
  head = if noun is :people and not surnames.is_empty() {
    either(surnames.map(surname => number.choose(surname, "{surname}s")))
  } else {
    spaced([either(surnames), number.choose(noun.one, noun.many)])
  }

  spaced([head, named(filter, book), if stage is :any_age { ages(filter) } else { "" }])
}

// "Children" who did this deed to their parents would be taken for sons and daughters of any age.
pub fn would_sound_grown(filter: Filter, deed: Filter) -> Bool {
  filter.ages() == Stage.child.ages()
    and filter.sex() is none
    and people.is_opposite_parent(deed, :who)
}

// Returns "sons of Ann Thorne", for the people in `filter` who have a kinship in `kinship`.
pub fn relatives(filter: Filter, kinship: Filter, number: Number, book: Notebook) -> Text {
  others = kinship.mirrored()
  whose = if is_anyone(others) { "somebody" } else { party(others, :plural, book) }
  "{kin_noun(filter, kinship, number)} of {whose}"
}

pub fn kin_noun(filter: Filter, kinship: Filter, number: Number) -> Text {
  kins = Kin.all.filter(kin => kin.ties() == kinship.ties())
  if kins.first_where(kin => kin.sex == filter.sex()) is some(kin) {
    return number.choose(kin.one, kin.many)
  }

  // English has no one word for a female relative.
  sex = filter.sex() else panic("each tie has a word for either sex")
  "{sex.name} {number.choose(kins[0].one, kins[0].many)}"
}

// Says whatever a noun can't: "named Ann Thorne in the Garth household under 20".
pub fn qualifiers(filter: Filter, book: Notebook) -> Text {
  surnames = either(filter.households().map(household => book.surnames[household]))
  home = if surnames.is_empty() { "" } else { "in the {surnames} household" }
  spaced([named(filter, book), home, ages(filter)])
}

fn named(filter: Filter, book: Notebook) -> Text {
  if filter.stones().is_empty() { "" } else { "named {names(filter, book)}" }
}

fn ages(filter: Filter) -> Text {
  (youngest, oldest) = gist.age_range(filter)
  if youngest == oldest { return "aged {youngest}" }
  if youngest == 0 {
    return if oldest == oldest_age { "" } else { "under {oldest + 1}" }
  }

  if oldest == oldest_age { "over {youngest - 1}" } else { "aged {youngest} to {oldest}" }
}
