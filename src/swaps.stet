// "What about the Garths?" Puts other people in the last question.
import ./census
import ./descriptions
import ./marks { Mark, Role }
import ./notebook { Notebook }
import ./outline { Edit, Outline, edited, gap, marked, marked_in, replacing }
import ./people { People }
import ./words { Puzzle, Words }

// Returns none if the people whom the phrase describes can't take anybody's place.
pub fn swap(last: Outline, phrase: Str, described: People, book: Notebook) -> Text? {
  if first_of_its_sort(last, phrase, described, book) is some(line) { return line }
  if described.has_pronoun { fail Puzzle.pronoun }
  swap_doers(last, descriptions.with_a_noun(phrase, book), described, book)
}

fn first_of_its_sort(last: Outline, phrase: Str, described: People, book: Notebook) -> Text? {
  Keyword { role, word } = try keyword_in(phrase, book)
  asked = if role is :kin { descriptions.with_grown_children(last, book) } else { last }
  first = try marked(asked.words, role).first()

  // Only the other side can be "his".
  others = marked(asked.words, :other) + marked(asked.words, :partner)
  if described.has_pronoun and not others.any(other => other.has(first)) { return none }
  edited(asked.words, [replacing(first, word)])
}

// A name, a family or a family word.
data Keyword { role: Role, word: Text }

// Returns none if the phrase is any more than that.
fn keyword_in(phrase: Str, book: Notebook) -> Keyword? {
  var words = Words.new(phrase)
  words.accept("named|called|of|from|in|{people.pronouns}")
  word = words.rest()
  role: Role = if people.read_names(edit words, book) is not none {
    :name
  } else if people.read_households(edit words, book) is not none {
    :family
  } else if people.read_kin(edit words) is not none {
    :kin
  } else {
    return none
  }

  if words.is_done() { Keyword { role, word } } else { none }
}

// Replaces those who did the thing.
pub fn swap_doers(last: Outline, doers: Str, described: People, book: Notebook) -> Text? {
  var edits = match last.form() {
    :census => new_subject(last, doers)
    :events => new_doers_of_events(last, doers)
    :others | :relatives | :times => [replacing(marked(last.words, :doers)[0], doers)]
  }

  // Only somebody with a name, or a family, can have had relatives.
  if last.form() is :relatives and keyword_in(doers, book)?.role is not some(:name | :family) {
    return none
  }

  if last.form() is not :events and described.filter.restricts(:age(:who)) {
    edits += ages_at_first_deed(last).map(age => replacing(age, gap))
  }

  line = edited(last.words, edits)
  if last.form() is :census and last.question.unit is :households {
    about_people(line)
  } else {
    line
  }
}

// In "people who left were children", both ends describe the same people. But in "parents of Seth
// were named Edwin", the name is all that's asked.
fn new_subject(last: Outline, subject: Str) -> List<Edit> {
  later = marked(last.words, :subject)[1..].filter(mark => {
    not last.done().is_empty() or last.words.words[mark.start] is not "named" | "called"
  })

  [replacing(last.subject(), subject)] + later.map(mark => replacing(mark, gap))
}

fn new_doers_of_events(last: Outline, doers: Str) -> List<Edit> {
  var edits =
    (marked(last.words, :qualifier) + marked(last.words, :age)).map(mark => replacing(mark, ""))
  old_doers = marked(last.words, :doers)
  for at, mark in old_doers {
    edits.push(replacing(mark, if at == 0 { doers } else { "people" }))
  }

  if old_doers.is_empty() {
    deed = last.done()[0]
    link = if deed.kind is :promise | :rescue { "by" } else { "involving" }
    edits.push(Edit { start: deed.mark.end, end: deed.mark.end, text: "{link} {doers}" })
  }

  edits
}

// An age passes over a birth.
fn ages_at_first_deed(last: Outline) -> List<Mark> {
  done = last.done()
  first = done.first_where(deed => deed.kind is not :birth) else done.first() else return []
  marked_in(last.words, first, :age)
}

// Rewords what was said of households.
fn about_people(line: Str) -> Text {
  var text = "{line}"
  for phrase in census.had_somebody.split('|') { text = text.replace(phrase, "") }
  for phrase in census.had_nobody.split('|') { text = text.replace(phrase, "never") }
  text.replace("and that", "and").replace("but that", "but")
}
