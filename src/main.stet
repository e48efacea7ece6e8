import cli
import io
import unicode/wrapping
import ./game { Game }
import ./tale

const page_width = 78.0
const random_villages = 100_000

// Uncover a drowned village's history by questioning its sunken bell.
data Options {
  village: Size?,  // row out to village number N, and not to a random one
}

Options is cli.Cli { village as "--village N" }

// A paragraph that's indented is laid out already.
fn print(paragraphs: [Text]) {
  for paragraph in paragraphs {
    if paragraph.starts_with(" ") {
      Console.print(paragraph)
    } else {
      for row in wrapping.at_spaces(paragraph, page_width, word => F64(word.char_count())) {
        Console.print(row)
      }
    }

    Console.print("")
  }
}

fn play(number: Size) {
  var game = Game(tale.invent(number)), input = io.stdin()
  print(game.opening())
  while input.read_line() is some(line) { print(game.respond(line.utf8_lossy()) else break) }

  print(["The boatman rows you ashore. To visit this village again, use --village {number}."])
}

fn main() -> u8 {
  options = cli.read<Options>("bell") catch e { return cli.report(e) }
  play(options.village else Random.below(random_villages)) catch e {
    return io.report(2, "bell: {e}")
  }

  0
}
