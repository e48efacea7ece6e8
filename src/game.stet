// One visit to the reservoir. It takes the visitor's lines, and returns paragraphs to print.
import ./bell { Question }
import ./boatman { Boatman }
import ./dating
import ./follow_ups
import ./questions
import ./scenery
import ./tale { Past }
import ./words { Puzzle }

pub type Game {
  pub readonly past: Past,
  boatman: Boatman,
  pub readonly last: Text = scenery.first_question,  // the latest that was tolled for, in full
}
  // What the boatman's claims call true is true of this past.
  claim @boatman.knowledge.events == @past.events

  // The past never changes.
  claim every method { identical(@past, old @past) }

pub type Response = tolls(Question, Size) | clank(Puzzle)

pub fn Game.new(take past: Past) -> Game {
  claim identical(result.past, past)

  boatman = Boatman(past.notebook, proof_only(past.events))
  Game { past, boatman }
}

// The boatman asks the first question himself, to show how it's done.
pub fn Game.opening(edit self) -> List<Text> {
  calling = "He leans over the side and calls down: {scenery.spoken(scenery.first_question)}"
  answer = @ask(scenery.first_question)
  scenery.opening(@past.notebook) + [calling] + answer + [@boatman.wonder(), scenery.commands]
}

// The question that the bell takes a line for, if it understands it with no help.
spec fn full_reading(past: Past, line: Str) -> Question? {
  if questions.parse(line, past.notebook) returns question { question } else { none }
}

// The same for a line that may follow on from the last question.
spec fn reading(past: Past, last: Str, line: Str) -> Question? {
  if in_full(past, last, line) returns full { full_reading(past, full) } else { none }
}

// Whether a toll made the line, in full, the last question, or else the last was left alone.
spec fn is_next_last(next: Text, past: Past, last: Str, line: Str) -> Bool {
  if reading(past, last, line) is none {
    next == last
  } else {
    in_full(past, last, line) returns full and next == full
  }
}

// Whether this is the right sound for a line: the count of the question that was read from it, or
// else a clank.
pub spec fn is_sound_for(sound: Text, past: Past, last: Str, line: Str) -> Bool {
  if reading(past, last, line) is some(question) {
    scenery.shows_count(sound, bell.count(past.events, question))
  } else {
    sound == scenery.clanking
  }
}

// Returns the line with "after 1932" for "after Mabel died", as far as the boatman knows the years.
pub fn Game.in_figures(self, line: Str) -> Text {
  dating.in_figures(line, @past.notebook, @boatman.knowledge)
}

pub fn is_command(line: Str) -> Bool {
  line.trim().lower_ascii()[..] is "" | "quit" | "exit" | "help" | "?" | "hint" | "story" | "names"
}

// Returns none if the visitor has gone.
pub fn Game.respond(edit self, line: Str) -> List<Text>? {
  claim if not is_command(line) {
    result is some([sound, ..])
      and is_sound_for(sound, @past, old @last, old @in_figures(line))
      and sound.size <= scenery.page_width
  }

  // Only a toll changes the last question.
  claim if is_command(line) {
    @last == old @last
  } else {
    is_next_last(@last, @past, old @last, old @in_figures(line))
  }

  book = @past.notebook
  match line.trim().lower_ascii()[..] {
    "" => List<Text>()
    "quit" | "exit" => none
    "help" | "?" => scenery.help(book)
    "hint" => @boatman.hint()
    "story" => @boatman.retell()
    "names" => scenery.names(book)
    else => @ask(line)
  }
}

fn Game.ask(edit self, line: Str) -> List<Text> {
  claim result is [sound, ..]
    and is_sound_for(sound, @past, old @last, old @in_figures(line))
    and sound.size <= scenery.page_width

  claim is_next_last(@last, @past, old @last, old @in_figures(line))

  // The boatman hears that same question and count, and nothing after a clank.
  claim if reading(old @past, old @last, old @in_figures(line)) is not none { Boatman.hear called }
  claim before Boatman.hear(_, question, count) {
    reading(old @past, old @last, old @in_figures(line)) is some(asked)
      and identical(question, asked)
      and count == bell.count(old @past.events, asked)
  }

  full = in_full(@past, @last, @in_figures(line)) catch puzzle { return @clank(puzzle, line) }
  match ring(@past, full) {
    :clank(puzzle) => @clank(puzzle, line)
    :tolls(question, count) => {
      @last = full
      proof bell.a_count_has_somebody(@past.events, question)
      [scenery.tolls(count)] + @boatman.hear(question, count)
    }
  }
}

fn Game.clank(self, puzzle: Puzzle, line: Str) -> List<Text> {
  scenery.clank(dating.as_typed(puzzle, line, @past.notebook))
}

// Returns the full question that a line stands for, which is itself unless it's a follow-up.
fn in_full(past: Past, last: Str, line: Str) -> Text {
  // "Of them" never counts anyone or anything that the last question didn't.
  claim if succeeds and follow_ups.write_out(line, last, past.notebook) returns some(follow_up) {
    result == follow_up.line and (if follow_up.is_among_last { is_among(past, last, result) })
  }

  follow_up = follow_ups.write_out(line, last, past.notebook) else return line
  if follow_up.is_among_last and not keeps_to_last(past, last, follow_up.line) {
    fail Puzzle.misfit
  }

  follow_up.line
}

spec fn is_among(past: Past, last: Str, full: Str) -> Bool {
  questions.parse(full, past.notebook) returns narrow
    and questions.parse(last, past.notebook) returns wide
    and bell.counts_among(past.events, narrow, wide)
}

// An "of them" is written out so that this holds in any village, unless it narrows a leaving that
// they never came back from. This is for that, and in case a wording slips.
fn keeps_to_last(past: Past, last: Str, full: Str) -> Bool {
  claim if succeeds { result == is_among(past, last, full) }

  narrow = questions.parse(full, past.notebook)
  bell.keeps_to(past.events, narrow, questions.parse(last, past.notebook))
}

fn ring(past: Past, line: Str) -> Response {
  // The bell tolls for just the lines that it understands, and what it tolls is their count.
  claim (result is :tolls(_, _)) == (questions.parse returned _)
  claim match result {
    :tolls(question, _) => full_reading(past, line) is some(asked) and identical(question, asked)
    :clank(_) => full_reading(past, line) is none
  }

  claim if result is :tolls(question, count) { count == bell.count(past.events, question) }

  question = questions.parse(line, past.notebook) catch puzzle { return :clank(puzzle) }
  :tolls(question, bell.count(past.events, question))
}
