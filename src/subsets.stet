// "How many of them ...?" Adds to the last question, and keeps to those whom it counted.
import ./bell { Question }
import ./census
import ./clauses
import ./descriptions { with_a_deed }
import ./details
import ./filter { Filter }
import ./marks { Deed }
import ./notebook { Notebook }
import ./outline { Edit, Outline, edited, gap, marked, marked_in, replacing, text_of }
import ./people { People }
import ./rewording
import ./still
import ./words { Puzzle, Words }

// Returns none if the phrase doesn't fit, or the bell couldn't keep to them.
pub fn narrow(take last: Outline, phrase: Str, book: Notebook) -> Text? {
  if rewording.counts_births_or_deaths(last) { last = try rewording.as_census(last, book) }
  var words = Words.new(phrase)

  // "With their parents" mustn't make the children grown.
  if words.is_ahead("", (edit rest) => people.read_kin(edit rest) is not none) {
    last = descriptions.with_young_children(last, book)
  }

  words.accept("{clauses.forms_of_be}|were made|was made|happened|occurred|took place")

  // People who "were here in 1900" did another thing.
  if last.form() is :times | :events or clauses.is_detail_next(words, book) {
    return details.fit(with_a_deed(last, book), words.rest(), book)?.added()
  }

  more = try read_clauses(phrase, last, book)
  line = try with_descriptions(last, more, book)
  if more.deeds.is_empty() { return line }
  described = if marked(more, :subject).is_empty() { last } else { Outline(line, book) }
  with_deeds(try rewording.as_census(described, book), more, book)
}

// Reads "were girls", or "left and never came back".
fn read_clauses(phrase: Str, last: Outline, book: Notebook) -> Words? {
  var words =
    Words.new(if descriptions.read(phrase, book) is none { phrase } else { "were {phrase}" })
  if not census.read_further_clauses(edit words, book, last.question.unit) { return none }
  still.check_follow_up(words)
  var plain = Words.new(outline.spelled_out(words))
  if census.read_further_clauses(edit plain, book, last.question.unit) { plain } else { none }
}

// Begins the question with all that's been said of its people.
fn with_descriptions(take last: Outline, more: Words, book: Notebook) -> Text? {
  if marked(more, :subject).is_empty() { return last.words.text() }
  if last.question.unit is :households { return none }
  if last.form() is :relatives { last = try rewording.as_census(last, book) }
  last = descriptions.with_grown_children(last, book)

  is_birth = last.done().first() is some(deed) and deed.kind is :birth
  var subject = People {}
  for described in subjects_in(last.words, book) {
    subject = descriptions.both(subject, described, is_birth)
  }

  for described in subjects_in(more, book) {
    if described.has_pronoun { fail Puzzle.pronoun }
    subject = descriptions.both(subject, described, is_birth)
  }

  // English has no one word for a female relative, so that's said at the end.
  var ending = ""
  if subject.kin is some(:relatives) and subject.filter.sex() is some(sex) {
    if last.form() is :others { return none }
    subject.filter = subject.filter.widened(:sex(:who))
    ending = "{last.joiner()} were {sex.name}s"
  }

  later = marked(last.words, :subject)[1..].map(mark => replacing(mark, gap))
  edits = [replacing(last.subject(), descriptions.describe(subject, book))] + later
  "{edited(last.words, edits)} {ending}"
}

fn subjects_in(words: Words, book: Notebook) -> List<People> {
  marked(words, :subject).map(mark => {
    descriptions.read(text_of(words, mark), book) else panic("it was read as a description before")
  })
}

// Joins the deeds to a census as "and" does, apart from those that it has already.
fn with_deeds(asked: Outline, more: Words, book: Notebook) -> Text? {
  done = more.deeds.filter(deed => not deed.is_negated)
  last = try anchored(asked, not done.is_empty(), book)
  if done.any(deed => would_move_an_age(last, deed)) { return none }

  var edits = List<Edit>(), others = List<Text>(), has_new_last = false
  earlier = last.done()
  for at, deed in more.deeds {
    same = earlier.first_where(each => {
      not deed.is_negated and (each.kind, each.is_passive) == (deed.kind, deed.is_passive)
    })

    if same is some(first) and happens_once(last, first, more, deed) {
      edits.push(details.adding(first, text_of(more, deed.after_verb())))
    } else if same is some(first) and at == 0 and is_only_a_deed(last.question, deed) {
      edits.push(replacing(first.mark, text_of(more, deed.mark)))
    } else {
      others.push(text_of(more, deed.mark))
      if not deed.is_negated { has_new_last = true }
    }
  }

  var line = edited(last.words, edits)
  if has_new_last { line = still.before_new_deed(line) }
  if others.is_empty() { return line }
  joiner = if last.question.unit is :households { " and that " } else { " and " }
  "{line} {last.joiner()} {others.join(joiner)}"
}

// People are described at the first thing that they did, and that mustn't come to be a new deed.
fn anchored(last: Outline, has_new_deed: Bool, book: Notebook) -> Outline? {
  if not last.done().is_empty() or needs_no_date(last.question) { return last }
  lived_here = with_a_deed(last, book)
  if lived_here.question == last.question { return lived_here }

  // "Grandmothers were there" has some who never lived here as grandmothers.
  if has_new_deed { none } else { last }
}

// "Sons of Ann" and "people never married" are the same people at any deed.
fn needs_no_date(question: Question) -> Bool {
  filter = question.filter
  if filter.is_of_kind(:kinship) { return not filter.mirrored().stones().is_empty() }
  not question.conditions.is_empty()
    and question.conditions.all(each => each.is_negated)
    and filter == people.lifelong(filter)
}

// Whether an age would pass over a birth to this new deed, and so describe other people. In a count
// of households, it passes to whichever deed is last.
fn would_move_an_age(last: Outline, added: Deed) -> Bool {
  done = last.done()
  if last.question.unit is :households {
    return done.first() is some(deed)
      and deed.kind is :birth
      and not marked_in(last.words, deed, :age).is_empty()
  }

  added.kind is not :birth
    and done.all(deed => deed.kind is :birth)
    and last.question.parts().any(part => part.is_of_kind(:birth) and part.restricts(:age(:who)))
}

// Whether two deeds of the same kind have to be one event.
fn happens_once(last: Outline, earlier: Deed, more: Words, added: Deed) -> Bool {
  kind = earlier.kind
  if last.question.unit is not :households {
    // An age at the first birth would be taken for that of the next deed.
    has_age = kind is :birth and not marked_in(more, added, :age).is_empty()
    return kind.is_once_in_a_life and not has_age
  }

  is_about_a_member = [text_of(last.words, earlier.mark), text_of(more, added.mark)].any(
    text => Words.new(text).is_next(census.had_somebody)
  )
  not is_about_a_member and (kind is :stay or (earlier.is_for_the_dam and added.is_for_the_dam))
}

// Any more than the verb, and those who did it twice might fit each question by a different time.
fn is_only_a_deed(question: Question, deed: Deed) -> Bool {
  filter = question.filter
  asked = if question.unit is :households { filter.widened(:household(:who)) } else { filter }
  question.conditions.is_empty() and asked == Filter.of_kind(deed.kind)
}
