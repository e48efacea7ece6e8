// States an answer as a sentence. It's made from the question as the bell took it, and not from the
// visitor's words, so it also shows exactly what was counted.
import ./bell { Condition, Question }
import ./filter { Filter, Side }
import ./history { Kind }
import ./notebook { Notebook }
import ./people
import ./phrases { Number, circumstances, in_words, is_anyone, kind_of, party, spaced, when, why }
import ./spoken_order

table verb(kind: Kind) -> Str {
  :birth      => "born"
  :arrival    => "came to the village"
  :wedding    => "married"
  :quarrel    => "quarrelled"
  :promise    => "made a promise"
  :rescue     => "rescued"
  :departure  => "left"
  :homecoming => "came back"
  :death      => "died"
  :reburial   => "reburied"
  :stay       => "stayed until the water came"
  :living     => "lived in the village"
  :kinship    => "related"
}

// The form that follows "did". The other kinds are said with "was".
pub table bare_verb(kind: Kind) -> Str {
  :arrival    => "come to the village"
  :wedding    => "marry"
  :quarrel    => "quarrel"
  :promise    => "make a promise"
  :rescue     => "rescue"
  :departure  => "leave"
  :homecoming => "come back"
  :death      => "die"
  :stay       => "stay until the water came"
  :living     => "live in the village"
  else        => ""
}

pub table object_link(kind: Kind) -> Str {
  :quarrel => "with"
  :promise => "to"
  :stay    => "for"
  else     => ""
}

// Whether a deed is said as it is, with "not" or "never", or after "no" or "nobody".
pub type Polarity = affirmed | negated | denied

fn Polarity.of_count(count: Size) -> Polarity {
  if count == 0 { :denied } else { :affirmed }
}

fn Polarity.for_condition(self, condition: Condition) -> Polarity {
  if condition.is_negated { :negated } else { self }
}

pub fn statement(question: Question, count: Size, book: Notebook) -> Text {
  filter = question.filter
  kind = kind_of(filter)
  sentence = match question.unit {
    :occasions if kind.is_once_in_a_life => about_people(question, count, book)
    :occasions => about_occasions(filter, count, book)
    :people => about_people(question, count, book)
    :others => about_others(filter, count, book)
    :households => about_households(question, count, book)
    :years => about_years(filter, count, book)
  }

  // Those who left died somewhere, but the bell didn't hear of it.
  is_about_the_dead = kind is :death or earlier_deeds(question.conditions).has(:death)
  is_uncertain = count == 0 and (is_about_the_dead or may_be_kin_elsewhere(filter))
  caveat = if is_uncertain { ", that the bell knows of" } else { "" }
  needs_scope = counts_lone_kin(question)
    or (count == 0 and is_about_own_kin(question))
    or question.conditions.any(each => each.is_negated and has_own_kin(each.filter))
  scope = if needs_scope { ", counting only their own kin" } else { "" }
  "{phrases.capitalized(sentence)}{caveat}{scope}."
}

// The bell knows nothing of the family that an incomer left behind.
fn may_be_kin_elsewhere(filter: Filter) -> Bool {
  kind_of(filter) is :kinship and not Side.all.all(side => filter.restricts(:name(side)))
}

// "Eight mothers quarrelled" would be too few, when the bell counted those whose own children they
// quarrelled with.
fn counts_lone_kin(question: Question) -> Bool {
  kind_of(question.filter) is not :kinship
    and people.has_lone_kin(question.filter, if question.unit is :others { :other } else { :who })
}

// "Nobody rescued a mother" would deny too much, when the bell looked only for people's own.
fn is_about_own_kin(question: Question) -> Bool {
  has_own_kin(question.filter) or question.conditions.any(each => has_own_kin(each.filter))
}

fn has_own_kin(filter: Filter) -> Bool {
  kind_of(filter) is not :kinship and Side.all.any(side => filter.restricts(:tie(side)))
}

// States that there was such an event, without saying how many.
pub fn occurrence(filter: Filter, book: Notebook) -> Text {
  subject = party(filter, :singular, book)
  "{phrases.capitalized(subject)} {predicate(filter, :singular, :affirmed, book)}."
}

// Returns "quarrelled with Tom Garth over land in 1900".
pub fn predicate(filter: Filter, number: Number, polarity: Polarity, book: Notebook) -> Text {
  spaced([deed(filter, number, polarity, book), when(filter)])
}

// Returns all of a predicate but its years.
fn deed(filter: Filter, number: Number, polarity: Polarity, book: Notebook) -> Text {
  (kind, is_negated) = (kind_of(filter), polarity is :negated)
  be = spaced([number.choose("was", "were"), if is_negated { "not" } else { "" }])
  if kind is :kinship {
    return spaced([be, number.choose("a", ""), phrases.relatives(filter, filter, number, book)])
  }

  // The bell didn't hear of births elsewhere.
  action = if kind is :birth and polarity is not :affirmed {
    "{be} born in the village"
  } else if kind is :birth | :reburial {
    "{be} {verb(kind)}"
  } else if not is_negated {
    "{verb(kind)}"
  } else if kind.is_once_in_a_life or filter.restricts(:year) {
    "did not {bare_verb(kind)}"
  } else {
    "never {verb(kind)}"
  }

  others = filter.mirrored()
  has_object = kind is :rescue or (kind.has_other and not is_anyone(others))
  object = if has_object { spaced([object_link(kind), party(others, number, book)]) } else { "" }
  if kind is not :stay { return spaced([action, object, why(filter)]) }
  reason = spaced([why(filter), object])
  if reason.is_empty() { action } else { "{action}, {reason}" }
}

fn condition_clause(
  condition: Condition,
  number: Number,
  polarity: Polarity,
  book: Notebook,
) -> Text {
  if condition.as_of is some(time) {
    kin = phrases.relatives(time, condition.filter, number, book)
    return spaced([number.choose("was a", "were"), kin, when(time)])
  }

  qualified(
    predicate(condition.filter, number, polarity.for_condition(condition), book),
    condition.filter,
    book,
  )
}

fn qualified(take text: Text, filter: Filter, book: Notebook) -> Text {
  qualifiers = phrases.qualifiers(filter, book)
  if qualifiers.is_empty() { text } else { "{text}, {qualifiers}," }
}

fn about_people(question: Question, count: Size, book: Notebook) -> Text {
  Question { filter, conditions, .. } = question
  (number, polarity) = (Number.of_count(count), Polarity.of_count(count))
  is_kinship = kind_of(filter) is :kinship

  // A kinship's tie and sex are said by its predicate: "was a son of".
  bare = if is_kinship { filter.widened(:tie(:who)).widened(:sex(:who)) } else { filter }
  is_one_person = phrases.is_only_named(bare) and filter.stones().size == 1
  if is_one_person and conditions.is_empty() and count <= 1 {
    did = predicate(filter, :singular, if count == 0 { :negated } else { :affirmed }, book)
    return "{phrases.names(filter, book)} {did}"
  }

  if is_kinship and conditions.is_empty() { return about_kin(filter, count, book) }

  (before, after) = split_description(bare, conditions)
  subject = if spoken_order.title(question) is some(kinship) {
    kin_group(before, kinship.filter, number, book)
  } else {
    // At a birth, "girls" and "adults" would be taken for people of any age.
    is_born_old = kind_of(filter) is :birth and not filter.ages().has(0)
    is_from_birth = is_born_old or earlier_deeds(conditions) is [:birth, ..]
    would_sound_grown = conditions is [earliest, ..]
      and not earliest.is_negated
      and phrases.would_sound_grown(before, earliest.filter)
    phrases.group(before, number, book, in_figures: is_from_birth or would_sound_grown)
  }

  main = qualified(predicate(filter, number, polarity, book), after, book)
  (clauses, last) =
    spoken_order.recite(question, main, each => condition_clause(each, number, polarity, book))
  who = if clauses.is_empty() { "" } else { "who {clauses.join(" and ")}" }
  if count == 0 and subject == "people" and who.is_empty() {
    return "nobody {predicate(filter, :singular, :denied, book)}"
  }

  spaced([in_words(count), subject, who, last.trim_suffix(",")])
}

fn earlier_deeds(conditions: [Condition]) -> List<Kind> {
  conditions
    .filter_map(each => if each.is_negated { none } else { kind_of(each.filter) })
    .filter(kind => kind is not :kinship)
}

// Returns what's said of the people before all of their deeds, and what's said after the last one.
// "Children who lived here in 1900 left" isn't "people who lived here in 1900 left, under 16".
fn split_description(last: Filter, conditions: [Condition]) -> (Filter, Filter) {
  earlier = earlier_deeds(conditions)
  if earlier.is_empty() { return (last, Filter.everything()) }
  var before = people.lifelong(last), after = last.widened(:name(:who))
  if earlier.all(kind => kind is :birth) and kind_of(last) is not :birth {
    before = people.aged(before, last.ages())
    after = after.widened(:age(:who))
  }

  for condition in conditions {
    if condition.subject is some(subject) { before = before.intersection(subject) }
  }

  (before, after)
}

fn about_kin(filter: Filter, count: Size, book: Notebook) -> Text {
  (number, others) = (Number.of_count(count), filter.mirrored())
  if phrases.is_only_named(others) and others.stones().size == 1 {
    kin = spaced([phrases.kin_noun(filter, filter, number), phrases.qualifiers(filter, book)])
    return "{phrases.names(others, book)} had {in_words(count)} {kin}"
  }

  "there {number.choose("was", "were")} {in_words(count)} {kin_group(filter, filter, number, book)}"
}

fn kin_group(filter: Filter, kinship: Filter, number: Number, book: Notebook) -> Text {
  spaced([phrases.relatives(filter, kinship, number, book), phrases.qualifiers(filter, book)])
}

fn about_occasions(filter: Filter, count: Size, book: Notebook) -> Text {
  number = Number.of_count(count)
  if is_anyone(filter) and is_anyone(filter.mirrored()) {
    noun = kind_of(filter).name
    return spaced([
      "there",
      number.choose("was", "were"),
      in_words(count),
      number.choose(noun, "{noun}s"),
      circumstances(filter),
    ])
  }

  subject = party(filter, number, book)
  if count > 0 {
    return spaced([
      subject,
      deed(filter, number, :affirmed, book),
      phrases.times(count),
      when(filter),
    ])
  }

  if is_anyone(filter) {
    return "nobody {predicate(filter, :singular, :denied, book)}"
  }

  if phrases.is_only_named(filter) {
    return "{subject} {predicate(filter, number, :negated, book)}"
  }

  "no {phrases.group(filter, :singular, book)} {predicate(filter, :singular, :denied, book)}"
}

fn about_others(filter: Filter, count: Size, book: Notebook) -> Text {
  kind = kind_of(filter)
  number = Number.of_count(count)
  counted = "{in_words(count)} {phrases.group(filter.mirrored(), number, book)}"
  actor = party(filter, :plural, book)
  if kind is not :rescue {
    return spaced([actor, verb(kind), object_link(kind), counted, circumstances(filter)])
  }

  by_whom = if is_anyone(filter) { "" } else { "by {actor}" }
  spaced([counted, number.choose("was", "were"), "rescued", by_whom, circumstances(filter)])
}

fn about_households(question: Question, count: Size, book: Notebook) -> Text {
  polarity = Polarity.of_count(count)
  main = household_clause(question.filter, polarity, book)
  (clauses, last) = spoken_order.recite(
    question,
    main,
    each => household_clause(each.filter, polarity.for_condition(each), book),
  )
  that = if clauses.is_empty() { "" } else { "that {clauses.join(" and that ")}" }
  noun = Number.of_count(count).choose("household", "households")
  spaced([in_words(count), noun, that, last])
}

// A household stays or moves out as a whole, but it's only ever somebody in it who marries or dies.
pub fn household_clause(filter: Filter, polarity: Polarity, book: Notebook) -> Text {
  is_whole = (kind_of(filter) is :stay | :living or filter.causes() == [:moved_out])
    and is_anyone(filter.widened(:household(:who)))
  clause = if is_whole {
    predicate(filter, :singular, polarity, book)
  } else if polarity is :negated {
    "had nobody who {predicate(filter, :singular, :denied, book)}"
  } else {
    "had somebody who {predicate(filter, :singular, polarity, book)}"
  }

  // Every household is allowed unless the question names some.
  is_any_household = filter.households().size == history.household_count
  qualifiers = phrases.qualifiers(
    if is_any_household { filter.widened(:household(:who)) } else { filter },
    book,
  )
  if qualifiers.is_empty() { clause } else { "{clause}, {qualifiers}" }
}

fn about_years(filter: Filter, count: Size, book: Notebook) -> Text {
  years = Number.of_count(count).choose("year", "years")
  subject = party(filter, :plural, book)
  spaced([
    subject,
    "lived in the village in",
    in_words(count),
    "calendar",
    years,
    circumstances(filter),
  ])
}
