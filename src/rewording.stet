// Turns a count of people or households, however it was asked for, into one that begins with them.
// Only that kind of question can take another deed.
import ./filter { Filter }
import ./marks { Deed }
import ./notebook { Notebook }
import ./outline { Outline, marked, text_of }
import ./phrases
import ./sentences

// Births and deaths count as people.
pub fn counts_births_or_deaths(last: Outline) -> Bool {
  last.form() is :times | :events and last.done()[0].kind is :birth | :death
}

// Returns none for a count of anything else, and where no such question has the same people.
pub fn as_census(last: Outline, book: Notebook) -> Outline? {
  match last.form() {
    :census => last
    :relatives => Outline("how many {from_relatives(last)}", book)
    :others => {
      line = "how many {try from_others(last, last.done()[0], book)}"

      // "Brothers did Tom quarrel with" are his own, but "brothers quarrelled with Tom" aren't.
      reworded = Outline(line, book) catch _ { return none }
      if reworded.question == last.question { reworded } else { none }
    }
    :times | :events => {
      if not counts_births_or_deaths(last) { return none }
      Outline("how many {from_births_or_deaths(last.question.filter, book)}", book)
    }
  }
}

// "Sons did Ann have in 1900" are "sons of Ann born in 1900".
fn from_relatives(last: Outline) -> Text {
  words = last.words
  kin = "{text_of(words, marked(words, :kin)[0])} of {text_of(words, marked(words, :doers)[0])}"
  birth = last.done().first()?.mark else return kin
  has_details = words.marks.any(mark => mark.end > birth.start and birth.has(mark))
  if has_details { "{kin} born {text_of(words, birth)}" } else { kin }
}

// The bell has no words for being stayed for.
fn from_others(last: Outline, deed: Deed, book: Notebook) -> Text? {
  filter = last.question.filter
  if last.question.unit is :households {
    return "households {sentences.household_clause(filter, :affirmed, book)}"
  }

  if deed.kind.is_mutual { return doers_and_deed(filter, book) }
  if deed.kind is :stay { return none }
  verb = if deed.kind is :rescue { "rescued" } else { "promised" }
  (counted, doers) =
    (phrases.group(filter.mirrored(), :plural, book), phrases.party(filter, :plural, book))
  by_whom = if phrases.is_anyone(filter) { "" } else { "by {doers}" }
  "{counted} were {verb} {by_whom} {phrases.circumstances(filter)}"
}

// Everybody is born at the same age, so the "children" of "births of children" are everybody.
fn from_births_or_deaths(filter: Filter, book: Notebook) -> Text {
  is_any_baby = filter.is_of_kind(:birth) and filter.ages().has(0)
  doers_and_deed(if is_any_baby { filter.widened(:age(:who)) } else { filter }, book)
}

// An age in figures means the same at a birth, and opposite a parent.
fn doers_and_deed(filter: Filter, book: Notebook) -> Text {
  doers = phrases.group(filter, :plural, book, in_figures: true)
  "{doers} {sentences.predicate(filter, :plural, :affirmed, book)}"
}
