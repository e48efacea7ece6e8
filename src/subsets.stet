// "How many of them ...?" Adds to the last question, and keeps to those whom it counted.
import ./census
import ./clauses
import ./descriptions { with_a_deed }
import ./details
import ./notebook { Notebook }
import ./outline { Outline, edited, gap, marked, replacing, text_of }
import ./people { People }
import ./rewording
import ./words { Puzzle, Words }

// Returns none if the phrase doesn't fit, or the bell couldn't keep to them.
pub fn narrow(take last: Outline, phrase: Str, book: Notebook) -> Text? {
  if rewording.counts_births_or_deaths(last) { last = try rewording.as_census(last, book) }
  var words = Words.new(phrase)

  // "With their parents" mustn't make the children grown.
  if words.is_ahead("", (edit rest) => people.read_kin(edit rest) is not none) {
    last = descriptions.with_young_children(last, book)
  }

  words.accept("{clauses.forms_of_be}|were made|was made|happened|occurred|took place")

  // People who "were here in 1900" did another thing.
  if last.form() is :times | :events or clauses.is_detail_next(words, book) {
    return details.fit(with_a_deed(last, book), words.rest(), book)?.added()
  }

  more = try read_clauses(phrase, last, book)
  if not outline.deeds_in(more).is_empty() { return none }
  with_descriptions(last, more, book)
}

// Reads "were girls", or "left and never came back".
fn read_clauses(phrase: Str, last: Outline, book: Notebook) -> Words? {
  var words =
    Words.new(if descriptions.read(phrase, book) is none { phrase } else { "were {phrase}" })
  if not census.read_further_clauses(edit words, book, last.question.unit) { return none }

  var plain = Words.new(outline.spelled_out(words))
  if census.read_further_clauses(edit plain, book, last.question.unit) { plain } else { none }
}

// Begins the question with all that's been said of its people.
fn with_descriptions(take last: Outline, more: Words, book: Notebook) -> Text? {
  if marked(more, :subject).is_empty() { return edited(last.words, []) }
  if last.question.unit is :households { return none }
  if last.form() is :relatives { last = try rewording.as_census(last, book) }
  last = descriptions.with_grown_children(last, book)

  is_birth = last.done().first() is some((_, deed)) and deed.kind is :birth
  var subject = People {}
  for described in subjects_in(last.words, book) {
    subject = descriptions.both(subject, described, is_birth)
  }

  for described in subjects_in(more, book) {
    if described.has_pronoun { fail Puzzle.pronoun }
    subject = descriptions.both(subject, described, is_birth)
  }

  // English has no one word for a female relative, so that's said at the end.
  var ending = ""
  if subject.kin is some(:relatives) and subject.filter.sex() is some(sex) {
    if last.form() is :others { return none }
    subject.filter = subject.filter.widened(:sex(:who))
    ending = "{last.joiner()} were {sex.name}s"
  }

  later = marked(last.words, :subject)[1..].map(mark => replacing(mark, gap))
  edits = [replacing(last.subject(), descriptions.describe(subject, book))] + later
  "{edited(last.words, edits)} {ending}"
}

fn subjects_in(words: Words, book: Notebook) -> List<People> {
  marked(words, :subject).map(mark => {
    descriptions.read(text_of(words, mark), book) else panic("it was read as a description before")
  })
}
