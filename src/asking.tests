// How the tests ask a question. Each `line` here is what follows "how many".
import ./bell { Question }
import ./notebook { Notebook }
import ./questions
import ./samples
import ./sentences
import ./tale { Past }
import ./words { Puzzle }

// Returns the question that the bell takes the line for.
pub fn how_many(line: Str, book: Notebook = samples.book) -> Question {
  questions.parse("How many {line}?", book)
}

// Returns the boatman's sentence, as if the bell had tolled this count.
pub fn stated(line: Str, count: Size, book: Notebook = samples.book) -> Text {
  sentences.statement(how_many(line, book), count, book)
}

// Returns the bell's count.
pub fn ask(past: Past, line: Str) -> Size { bell.count(past.events, how_many(line, past.notebook)) }

// Returns the boatman's sentence for that count.
pub fn says(past: Past, line: Str) -> Text { stated(line, ask(past, line), past.notebook) }

pub type Outcome = asks(Question) | clanks(Puzzle)

// Lets a test compare two readings, or name the line that went wrong, even if the bell clanks.
pub fn outcome(reading: fn() -> Question fails Puzzle) -> Outcome {
  :asks(reading() catch puzzle { return :clanks(puzzle) })
}
