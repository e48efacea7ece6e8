// Writes "after Mabel died" as "after 1932". The bell then reads the line like any other.
import ./clauses
import ./dates { Blank }
import ./history { Year, has_no_namesakes, has_no_repeats }
import ./knowledge { Knowledge }
import ./milestones { Milestone, Turn }
import ./notebook { Notebook }
import ./outline { Edit, edited }
import ./people
import ./questions
import ./words { Puzzle, Words }

// "During" means what "in" does, but leads to nothing else, such as a cause or a household.
table Link | phrases: Text                              | in_figures: Text {
  before   | "before"                                   | "before"
  after    | "after"                                    | "after"
  when     | "when|in year|in year that|year|year that" | "during"
}

table verb(turn: Turn) -> Str {
  :born => "was born"
  :died => "died"
  :left => "left"
}

// It covers the words from `start` up to `end`.
data Phrase {
  link: Link,
  milestone: Milestone,
  start: Size,
  end: Size,
  refusal: Blank?,  // what it gets even if its year is known
}

// A phrase that has no year gets a blank, which the reader refuses when it comes to it.
pub fn in_figures(line: Str, book: Notebook, knowledge: Knowledge) -> Text {
  proved require has_no_repeats(knowledge.events) and has_no_namesakes(knowledge.events)

  // Each year that's put in is the right one, and the answers have established it.
  claim before Phrase.with_year(phrase, year) {
    if year is some(known) { phrase.milestone.is_in_year(known, knowledge.events) }
  }

  words = questions.split(line, book)
  var edits = List<Edit>()
  for phrase in phrases_in(words, book) {
    edits.push(
      phrase.with_year(if phrase.refusal is none { phrase.milestone.year(knowledge) } else { none })
    )
  }

  if edits.is_empty() { line } else { edited(words, edits) }
}

// Where a phrase is out of place, this blames the word that was typed, and not the one put for it.
pub fn as_typed(take puzzle: Puzzle, line: Str, book: Notebook) -> Puzzle {
  if puzzle != :lost_at(Link.when.in_figures) { return puzzle }
  words = questions.split(line, book)
  phrase = phrases_in(words, book).first_where(each => each.link is :when) else return puzzle
  if words.has(Link.when.in_figures) { puzzle } else { :lost_at(words.words[phrase.start]) }
}

// These are passed over whole. "Look after" has no "after" to spare, nor "people moved in" an "in",
// though "graves were moved in" has.
const whole_verbs = "look after|move in|moved in|graves moved|graves were moved|'s grave moved"

fn phrases_in(take words: Words, book: Notebook) -> List<Phrase> {
  var phrases = List<Phrase>()
  while not words.is_done() {
    if words.attempt((edit rest) => read_phrase(edit rest, book)) is some(phrase) {
      phrases.push(phrase)
    } else if not words.accept(whole_verbs) {
      words.skip()
    }
  }

  phrases
}

fn read_phrase(edit words: Words, book: Notebook) -> Phrase? {
  start = words.at
  (link, milestone) = try read_life(edit words, book)
  end = words.at
  refusal = if milestone.turn is :born { none } else { refusal_after(edit words, book) }
  Phrase { link, milestone, start, end, refusal }
}

fn read_life(edit words: Words, book: Notebook) -> (Link, Milestone)? {
  link = try words.accept_among(Link.all, each => each.phrases).first()
  who = try people.read_name(edit words, book).first()
  turn = try words.accept_among(Turn.all, each => "{verb(each)}").first()
  (link, Milestone { who, turn })
}

// In "left after Albert left for the sea", that could be his or theirs. So could an age or a year.
fn refusal_after(edit words: Words, book: Notebook) -> Blank? {
  has_age_or_year = words.peek((edit rest) => people.read_ages(edit rest) is not none)
    or words.peek(
      (edit rest) => rest.accept("in|during") and dates.read_period(edit rest) is not none
    )
    or words.peek((edit rest) => read_life(edit rest, book) is some((:when, _)))
  if has_age_or_year { return :ambiguous }
  if clauses.skip_cause(edit words, book) { :unknown } else { none }
}

fn Phrase.with_year(self, year: Year?) -> Edit {
  figures = if year is some(known) { "{known}" } else { (@refusal else Blank.unknown).word }
  Edit { start: @start, end: @end, text: "{@link.in_figures} {figures}" }
}
