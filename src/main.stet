import cli
import io
import unicode/wrapping
import ./game { Game, is_command, is_sound_for }
import ./scenery { page_width }
import ./tale

const random_villages = 100_000

// Uncover a drowned village's history by questioning its sunken bell.
data Options {
  village: Size?,  // row out to village number N, and not to a random one
}

Options is cli.Cli { village as "--village N" }

spec fn is_first_line(text: Text) -> Bool {
  Console.print.calls.first() is some(call) and call.args.t == text
}

// A paragraph that's indented is laid out already.
fn print(paragraphs: [Text]) {
  claim if paragraphs is [first, ..] and first.size <= page_width { is_first_line(first) }

  for at, paragraph in paragraphs {
    invariant if at == 0 { Console.print.calls.is_empty() }

    if paragraph.size <= page_width or paragraph.starts_with(" ") {
      Console.print(paragraph)
    } else {
      for row in wrapping.at_spaces(paragraph, F64(page_width), word => F64(word.char_count())) {
        Console.print(row)
      }
    }

    Console.print("")
  }
}

// Returns false if the visitor has gone.
fn print_reply(edit game: Game, line: Str) -> Bool {
  // The first line that's printed for a question has its count, or else is the clank.
  claim if not is_command(line) {
    result
      and Console.print.calls.first() is some(call)
      and is_sound_for(call.args.t, game.past, old game.last, old game.in_figures(line))
  }

  claim identical(game.past, old game.past)

  print(game.respond(line) else return false)
  true
}

fn play(number: Size) {
  // Each reply is to the line that was just read, and is about the past that the visit began with.
  claim tale.invent.calls.size <= 1
  claim before print_reply(_, line) {
    last io.Reader.read_line returned some(bytes) and line == bytes.utf8_lossy()
  }

  claim before print_reply(game, _) {
    last tale.invent(number) returned past and identical(game.past, past)
  }

  var game = Game(tale.invent(number)), input = io.stdin()
  print(game.opening())
  while input.read_line() is some(line) {
    if not print_reply(edit game, line.utf8_lossy()) { break }
  }

  print(["The boatman rows you ashore. To visit this village again, use --village {number}."])
}

fn main() -> u8 {
  options = cli.read<Options>("bell") catch e { return cli.report(e) }
  play(options.village else Random.below(random_villages)) catch e {
    return io.report(2, "bell: {e}")
  }

  0
}
