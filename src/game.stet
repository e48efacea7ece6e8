// One visit to the reservoir. It takes the visitor's lines, and returns paragraphs to print.
import ./bell { Question }
import ./boatman { Boatman }
import ./questions
import ./scenery
import ./tale { Past }
import ./words { Puzzle }

pub type Game { past: Past, boatman: Boatman }
  // What the boatman's claims call true is true of this past.
  claim @boatman.knowledge.events == @past.events

  // The past never changes.
  claim every method { identical(@past, old @past) }

pub type Response = tolls(Question, Size) | clank(Puzzle)

pub fn Game.new(take past: Past) -> Game {
  boatman = Boatman(past.notebook, proof_only(past.events))
  Game { past, boatman }
}

// The boatman asks the first question himself, to show how it's done.
pub fn Game.opening(edit self) -> List<Text> {
  calling = "He leans over the side and calls down: {scenery.spoken(scenery.first_question)}"
  answer = @ask(scenery.first_question)
  scenery.opening(@past.notebook) + [calling] + answer + [@boatman.wonder(), scenery.commands]
}

// Returns none if the visitor has gone.
pub fn Game.respond(edit self, line: Str) -> List<Text>? {
  book = @past.notebook
  match line.trim().lower_ascii()[..] {
    "" => List<Text>()
    "quit" | "exit" => none
    "help" | "?" => scenery.help(book)
    "hint" => @boatman.hint()
    "story" => @boatman.retell()
    "names" => scenery.names(book)
    else => @ask(line)
  }
}

fn Game.ask(edit self, line: Str) -> List<Text> {
  match ring(@past, line) {
    :clank(puzzle) => scenery.clank(puzzle)
    :tolls(question, count) => [scenery.tolls(count)] + @boatman.hear(question, count)
  }
}

fn ring(past: Past, line: Str) -> Response {
  // The bell tolls for just the lines that it understands, and what it tolls is their count.
  claim (result is :tolls(_, _)) == (questions.parse returned _)
  claim if result is :tolls(question, count) { count == bell.count(past.events, question) }

  question = questions.parse(line, past.notebook) catch puzzle { return :clank(puzzle) }
  :tolls(question, bell.count(past.events, question))
}
