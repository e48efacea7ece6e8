// How the tests play the game, a line at a time.
import ./game { Game }
import ./tale

pub fn reply(edit game: Game, line: Str) -> Text {
  (game.respond(line) else panic("gone")).join("\n")
}

// Returns a visit in which these have been asked already.
pub fn after_asking(village: Int, lines: [Str]) -> Game {
  var game = Game(tale.invent(village))
  _ = game.opening()
  for line in lines {
    expect reply(edit game, "How many {line}?").contains("The count is")
  }

  game
}

// Each row is a line to type, and then the words that its reply begins with, after the bell's
// sound.
pub fn check_visit(village: Int, rows: Str) {
  var game = after_asking(village, [])
  for row in rows.lines() {
    (line, some(wanted)) = row.cut_text(" > ") else panic("a row needs its reply")
    answer = reply(edit game, line).lines()[1..].join(" ").replace("\"", "")
    expect (line, answer.trim().first_bytes(wanted.size)) == (line, wanted)
  }
}

pub const cannot_tell_whose = """
  A dull clank comes up from below. The bell has not understood.
  "It can't tell whose. Ask how many of those people did it instead."
  """
