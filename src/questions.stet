// Turns a line into a question for the bell. Every word has to be accounted for, since a word
// that's skipped would make the bell count something other than what was asked.
import ./bell { Question }
import ./census
import ./clauses { Clause, Helpers, read_as }
import ./gist
import ./history { Kind }
import ./notebook { Notebook }
import ./people { People }
import ./phrases { is_anyone }
import ./still
import ./words { Puzzle, Words }

pub fn parse(line: Str, book: Notebook) -> Question {
  // The bell takes no question that holds more than the boatman has words for.
  claim if succeeds { gist.loses_nothing(result) }

  var words = split(line, book)
  read_whole(edit words, book)
}

pub fn split(line: Str, book: Notebook) -> Words {
  Words.new(line.lower_ascii().replace(book.village.lower_ascii(), "village"))
}

pub fn read_whole(edit words: Words, book: Notebook) -> Question {
  claim if succeeds { gist.loses_nothing(result) }

  if not words.accept("how many") { fail Puzzle.not_how_many }
  question = read_question(edit words, book) else fail words.puzzle()
  if not words.is_done() { fail words.puzzle() }
  if question.filter.is_impossible()
      or question.conditions.any(each => each.wanted().is_impossible()) {
    fail Puzzle.contradiction
  }

  if not gist.can_state(question) { fail Puzzle.tangled }
  still.check_question(question, words)
  question
}

fn read_question(edit words: Words, book: Notebook) -> Question? {
  if words.accept("times") { return read_times(edit words, book) }
  if words.accept("years") { return read_years_lived(edit words, book) }
  noun = words.attempt((edit rest) => read_event_noun(edit rest, book))
  if noun is some(clause) { return read_events(edit words, book, clause) }
  census.read_census(edit words, book)
}

// "How many times did Ann quarrel with Tom?", or "... did Ann and Tom quarrel?"
fn read_times(edit words: Words, book: Notebook) -> Question? {
  start = words.at
  words.mark(:form(:times), start)
  var helpers = Helpers {}
  helpers.read(edit words)
  subject = try read_as(:doers, edit words, book)
  partner = if words.accept("and") { some(try read_as(:partner, edit words, book)) } else { none }
  helpers.read(edit words)
  if words.is_next("live|lived|living|alive") { return none }
  var clause = try clauses.read_verb(edit words, book, helpers)
  clause.narrow_to(subject)
  if partner is some(other) {
    if not clause.kind.is_mutual { fail Puzzle.lost_at("and") }
    clause.narrow_to(other, :other)
    clause.loose_verb = none
    words.accept("each other|one another|with each other|with one another")
  }

  details_at = words.at
  clause.read_details(edit words, book)
  clause.finish(words, book)
  clause.mark(edit words, start, details_at)
  occasions(clause, partner is not none, words)
}

// With a partner, the people on both sides are said to have done it.
fn occasions(clause: Clause, has_partner: Bool, words: Words) -> Question {
  if clause.born_to is not none { fail Puzzle.tangled }
  clause.refuse_unclear_kin(:who, words)
  if has_partner or clause.is_passive { clause.refuse_unclear_kin(:other, words) }
  filter = if clause.is_passive { clause.filter.mirrored() } else { clause.filter }
  Question { unit: :occasions, filter }
}

// "How many years did Ann live in the Thorne household?"
fn read_years_lived(edit words: Words, book: Notebook) -> Question? {
  if words.is_next("old|ago|before|after|since|passed|between|older|younger") {
    fail Puzzle.needs_sums
  }

  var helpers = Helpers {}
  helpers.read(edit words)
  subject = try read_as(:doers, edit words, book)
  if not words.accept("live|lived|alive|spend|live for") { return none }
  start = words.at
  words.mark(:form(:times), start)
  var clause = Clause { ..Clause(:living), counts_years: true }
  clause.narrow_to(subject)
  clause.read_details(edit words, book)
  clause.finish(words, book)
  clause.mark(edit words, start, start)
  clause.refuse_unclear_kin(:who, words)
  Question { unit: :years, filter: clause.filter }
}

table event_nouns(kind: Kind) -> Str {
  :birth                       => "births|babies were born|babies born"
  :arrival                     => "arrivals"
  :wedding                     => "weddings|marriages"
  :quarrel                     => "quarrels|arguments|fights|feuds"
  :promise                     => "promises|vows"
  :rescue                      => "rescues"
  :departure                   => "departures"
  :homecoming                  => "homecomings|returns"
  :death                       => "deaths|drownings"
  :reburial                    => "reburials|graves were moved|graves moved"
  :stay or :living or :kinship => ""
}

// Returns the words for all that can be counted, apart from people.
pub fn units() -> Text {
  "times|years|households|families|houses|{Kind.all.map(kind => event_nouns(kind)).join("|")}"
}

// Reads "deaths" or "Thorne deaths".
fn read_event_noun(edit words: Words, book: Notebook) -> Clause? {
  family = words.attempt_as(:qualifier, (edit rest) => people.read_households(edit rest, book))
  start = words.at
  is_drowning = words.is_next("drownings")
  var clause = Clause(try words.accept_among(Kind.all, kind => "{event_nouns(kind)}").first())
  if is_drowning {
    clause.filter = clause.filter.with_causes([:in_river])
    words.mark(:short_for("deaths in river"), start)
  }

  if family is some(filter) { clause.narrow(filter) } else { clause.has_doer = false }
  clause
}

// "How many quarrels were there between Ann and Tom?", or "... did Ann have?"
fn read_events(edit words: Words, book: Notebook, take clause: Clause) -> Question? {
  start = words.at
  words.mark(:form(:events), start)
  var has_partner = false
  loop {
    clause.read_details(edit words, book)
    if words.accept("were|was|happened|occurred|took place|made|have there been") { continue }
    link_at = words.at
    if words.accept("did|has|have") {
      clause.narrow_to(try read_makers(edit words, book, clause.kind))
      if not words.accept("have|had|make|made") { return none }
    } else if words.accept("by") {
      clause.narrow_to(try read_makers(edit words, book, clause.kind))
    } else if clause.kind.is_mutual and words.accept("between") {
      clause.narrow_to(try read_as(:doers, edit words, book))
      if not words.accept("and") { return none }
      clause.narrow_to(try read_as(:partner, edit words, book), :other)
      has_partner = true
    } else if words.accept("among|within") {
      if clause.kind.has_other { words.mark(:partner, link_at) }
      group = try read_as(:doers, edit words, book)
      clause.narrow_to(group)
      if clause.kind.has_other { clause.narrow((try group.in_event()).mirrored()) }
    } else if clause.kind is not :promise | :rescue and words.accept("of|involving|involved") {
      words.mark(:short_for("involving"), link_at)
      clause.narrow_to(try read_as(:doers, edit words, book))
    } else {
      clause.finish(words, book)
      clause.mark(edit words, start, start)
      return occasions(clause, has_partner, words)
    }
  }
}

// Reads who had the events, or whom they were by. A birth knows only the baby, so it can tell which
// household had it, but not which parent.
fn read_makers(edit words: Words, book: Notebook, kind: Kind) -> People? {
  makers = try read_as(:doers, edit words, book)
  are_households = is_anyone(makers.at_the_time().widened(:household(:who)))

  // A family word gets a clank of its own, at the end.
  if kind is :birth and not are_households and makers.kin is none { fail Puzzle.tangled }
  makers
}
