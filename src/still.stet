// All of the rules for "still". What was still so at some time was so at that very time, and the
// bell counts only what happened in given years. So:
//
// 1. In a deed that has it, "by 1955" means "in 1955". Other years that have no start, such as
//    "before 1955", would take in the dead and gone, and are refused.
// 2. But those who "still had not married by 1920" hadn't in any year up to then.
// 3. "Were still" goes only with living. "Were still married in 1900" isn't about that year's
//    weddings.
// 4. "Still there" has no one meaning without a year. The last thing that they did needs years,
//    and a follow-up that says "still" needs years of its own.
import ./bell { Question }
import ./dates
import ./history { Kind, Year }
import ./outline { marked }
import ./words { Puzzle, Words }

pub const word = "still"

// What a deed says: nothing, that a thing was "still" so, or that it "still had not" happened.
pub type Still = unsaid | so | not_yet

fn refuse() { fail Puzzle.lost_at(word) }

// Reads the word, if it's next.
pub fn Still.read(edit self, edit words: Words) -> Bool {
  if not words.accept(word) { return false }
  if self is :unsaid { self = :so }
  true
}

// Notes a "not" or a "never" after it (rule 2).
pub fn Still.negate(edit self) {
  if self is :so { self = :not_yet }
}

// Reads a deed's years (rule 1). Returns none if no such phrase comes next.
pub fn Still.read_years(self, edit words: Words) -> List<Year>? {
  if self is not :so { return dates.read_years(edit words) }
  start = words.at
  var reaches_back = false
  named = dates.read_spans(edit words, (edit item, is_first) => {
    span = try if item.accept("by") {
      dates.read_period(edit item)
    } else {
      dates.read_span(edit item, is_first)
    }

    if not span.has_start() { reaches_back = true }
    span
  })

  if reaches_back { refuse() }
  years = try dates.remembered(named)

  // A follow-up may drop the word, as `before_new_deed` does, so these years mustn't rely on it.
  words.mark(:short_for(words.since(start).replace("by", "in")), start)
  years
}

// Checks the verb that follows a form of "be" (rule 3).
pub fn Still.check_after_be(self, kind: Kind) {
  if self is not :unsaid and kind is not :living { refuse() }
}

// Checks a question that has been read from these words (rule 4).
pub fn check_question(question: Question, words: Words) {
  if words.has(word) and not question.filter.restricts(:year) { refuse() }
}

// Checks what an "of them" adds (rule 4).
pub fn check_follow_up(words: Words) {
  if words.has(word) and marked(words, :years).is_empty() { refuse() }
}

// Returns a question that's about to be given a new last deed, which rule 4 mustn't ask years of.
// The word adds nothing once the question's years are spelled out.
pub fn before_new_deed(line: Str) -> Text { line.words().filter(each => each != word).join(" ") }
