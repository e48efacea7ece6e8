// Writes "after Mabel died" as "after 1932". The bell then reads the line like any other.
import ./clauses
import ./dates
import ./history { Year, has_no_namesakes, has_no_repeats }
import ./knowledge { Knowledge }
import ./milestones { Milestone, Turn }
import ./notebook { Notebook }
import ./outline { Edit, edited }
import ./people
import ./questions
import ./words { Words }

table Link | phrases: Text                              | in_figures: Text {
  before   | "before"                                   | "before"
  after    | "after"                                    | "after"
  when     | "when|in year|in year that|year|year that" | "during"
}

table verb(turn: Turn) -> Str {
  :born => "was born"
  :died => "died"
  :left => "left"
}

// It covers the words from `start` up to `end`.
data Phrase { link: Link, milestone: Milestone, start: Size, end: Size }

// A phrase that has no year gets a blank, which the reader refuses when it comes to it.
pub fn in_figures(line: Str, book: Notebook, knowledge: Knowledge) -> Text {
  proved require has_no_repeats(knowledge.events) and has_no_namesakes(knowledge.events)

  // Each year that's put in is the right one, and the answers have established it.
  claim before Phrase.with_year(phrase, year) {
    if year is some(known) { phrase.milestone.is_in_year(known, knowledge.events) }
  }

  var words = questions.split(line, book), edits = List<Edit>()
  while not words.is_done() {
    if words.attempt((edit rest) => read_phrase(edit rest, book)) is some(phrase) {
      // In "left after Albert left for the sea", the cause could be his or theirs.
      is_unclear = phrase.milestone.turn is not :born and clauses.skip_cause(edit words, book)
      edits.push(phrase.with_year(if is_unclear { none } else { phrase.milestone.year(knowledge) }))
    } else {
      words.skip()
    }
  }

  if edits.is_empty() { line } else { edited(words, edits) }
}

fn read_phrase(edit words: Words, book: Notebook) -> Phrase? {
  start = words.at
  link = try words.accept_among(Link.all, each => each.phrases).first()
  who = try people.read_name(edit words, book).first()
  turn = try words.accept_among(Turn.all, each => "{verb(each)}").first()
  Phrase { link, milestone: Milestone { who, turn }, start, end: words.at }
}

fn Phrase.with_year(self, year: Year?) -> Edit {
  figures = if year is some(known) { "{known}" } else { dates.blank }
  Edit { start: @start, end: @end, text: "{@link.in_figures} {figures}" }
}
