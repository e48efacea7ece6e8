// A question's words, with its parts marked. A follow-up is written out by changing some of them.
import ./bell { Question }
import ./marks { Deed, Form, Mark, Role }
import ./notebook { Notebook }
import ./questions
import ./words { Words }

// New words for those from `start` up to `end`.
pub data Edit { start: Size, end: Size, text: Text }

pub fn replacing(mark: Mark, take text: Text) -> Edit {
  Edit { start: mark.start, end: mark.end, text }
}

// The bell passes over this word, which keeps the phrases on each side of it from running together.
pub const gap = "there"

// Returns the marks with this role, from left to right. Of two that start together, the longer
// comes first.
pub fn marked(words: Words, role: Role) -> List<Mark> {
  words.marks.filter(mark => mark.role == role).sorted_by(mark => (mark.start, -mark.end))
}

// Returns those of them that are part of this deed.
pub fn marked_in(words: Words, deed: Deed, role: Role) -> List<Mark> {
  marked(words, role).filter(mark => deed.mark.has(mark))
}

pub fn text_of(words: Words, mark: Mark) -> Text { words.words[mark.start..mark.end].join(" ") }

// The edits mustn't overlap.
pub fn edited(words: Words, edits: [Edit]) -> Text {
  var parts = List<Text>(), at: Size = 0
  for each in edits.sorted_by(one => (one.start, one.end)) {
    parts.extend(words.words[at..each.start])
    parts.push(each.text)
    at = each.end
  }

  parts.extend(words.words[at..])
  parts.join(" ")
}

// Returns the words, with none that's short for others.
pub fn spelled_out(words: Words) -> Text {
  edited(words, words.marks.filter_map(mark => {
    if mark.role is :short_for(plain) { replacing(mark, plain) } else { none }
  }))
}

pub data Outline { words: Words, question: Question }

pub fn Outline.new(line: Str, book: Notebook) -> Outline {
  outline = as_written(line, book)
  has_short_words = outline.words.marks.any(mark => mark.role is :short_for(_))
  if has_short_words { as_written(spelled_out(outline.words), book) } else { outline }
}

fn as_written(line: Str, book: Notebook) -> Outline {
  var words = questions.split(line, book)
  question = questions.read_whole(edit words, book)
  Outline { words, question }
}

pub fn Outline.form(self) -> Form {
  forms = @words.marks.filter_map(mark => if mark.role is :form(form) { form } else { none })
  forms.first() else panic("every question has a form")
}

// Returns the things that they did, passing over any "never".
pub fn Outline.done(self) -> List<Deed> { @words.deeds.filter(deed => not deed.is_negated) }

pub fn Outline.subject(self) -> Mark {
  marked(@words, :subject).first() else panic("a count of people or households has a subject")
}

// Returns the words that join one more clause to a census.
pub fn Outline.joiner(self) -> Str {
  if @subject().end == @words.at { return "" }
  if @question.unit is :households { "and that" } else { "and" }
}
