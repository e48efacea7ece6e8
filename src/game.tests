// The game as a whole: its help, its clanks, its last question, and jumbles of words. The tests in
// topics/ play it by subject.
import random
import ./asking { how_many }
import ./samples
import ./sentences
import ./visits { after_asking, check_visit, reply }

test "every example in the help is understood" {
  var game = Game(tale.invent(each(0..4)))
  examples =
    reply(edit game, "help").lines().filter(line => line.ends_with("?")).map(line => "{line}")
  expect examples.size == 9
  expect examples.any(line => line.contains("How many of them"))
  expect examples.any(line => line.contains("What about"))
  for line in examples { expect reply(edit game, line).contains("The count is") }
}

test "the help shows how to date a question by somebody's life" {
  var game = Game(tale.invent(1))
  help = reply(edit game, "help")
  for form in ["before Ann was born", "after Mabel died", "when Mabel left", "the year Ann died"] {
    expect help.contains(form)
  }
}

test "the boatman says why the bell clanked" {
  check_visit(1, """
    Why did they stay? > It only counts. Begin with 'how many'.
    How many people died and? > It's waiting for the rest of that.
    How many deaths in 1700? > It was hung in 1850 and drowned in 1956. It knows no other years.
    How many boys aged 40 died? > It can't see how anyone could fit all of that.
    How many years old was Ann? > It won't do ages or spans. Close in on them: before this year, after that one, over 40, under 50.
    How many children did Ann have after the age of 25? > It won't go by a parent's age at a birth. Ask by the year instead.
    How many people stayed in 1900? > To the bell, staying means staying until the water came. For other years, ask how many lived here.
    How many households had somebody who left and came back? > That's too many things at once for it. Ask them one at a time.
    """)
}

test "a word that the bell doesn't know is never passed over" {
  var game = Game(tale.invent(1))
  words =
    "how many women who were born after 1900 left for the city and never came back".words().list()
  expect ring(game.past, words.join(" ")) is :tolls(_, _)
  for at in 0..=words.size {
    answer = reply(edit game, "{words[..at].join(" ")} gladly {words[at..].join(" ")}")
    expect answer.contains("has not understood") and not answer.contains("count is")
  }
}

test "control characters aren't echoed" {
  expect scenery.clank(:lost_at("\u{1b}[2J"))[1].contains("'?[2J'")
}

test "any text gets a reply" (line: Text) {
  _ = how_many(line) catch puzzle {
    expect scenery.clank(puzzle).size == 2
    return
  }
}

test "clanks and commands leave the last question alone" {
  var game = after_asking(1, ["quarrels over land"])
  _ = reply(
    edit game,
    each("how many regrets", "what about fever", "names", "hint", "help", "story", ""),
  )
  expect reply(edit game, "How many before 1900?").contains("17 quarrels over land before 1900.")
}

test "the check on of them notices anyone or anything that the last question didn't count" {
  past = tale.invent(1)
  (last, full, is_kept) = each(
    ("deaths", "children died and never married", true),
    ("quarrels", "quarrels over land", true),
    ("quarrels over land", "quarrels before 1900", false),
    ("people moved out", "people moved out for Canada", false),
    ("households stayed", "Sugdens stayed", false),
  )

  expect keeps_to_last(past, "how many {last}", "how many {full}") == is_kept
}

const jumble = """
  people|households|times|years|children|sons|women|relatives|deaths|quarrels|promises|rescues|of|'s|her
  did|were|who|and|or|not|never|had somebody who|have|with|to|for|by|between|among|named|related to|,
  born|married|quarrelled|promised|rescued|left|came back|died|reburied|stayed|lived|there
  in 1900|after 1920|over 30|under 5|over land|of fever|for Canada|to ring the bell|until the water came
  """

test "any jumble of known words gets a count or a clank" {
  set_time_limit(120s)
  var game = Game(tale.invent(2)), rng = random.new(1), understood = 0
  var counts = Map<Text, Size>()
  book = game.past.notebook
  names: List<Text> = [book.names[0].given, book.names[4].given, book.family(0), book.family(1)]
  pieces = jumble.replace("\n", "|").split('|').map(piece => "{piece}") + names + names

  // A line grows for as long as it could still become a question.
  for _ in 0..250 {
    var line = "how many"
    for _ in 0..40 {
      longer = "{line} {pieces[rng.below(pieces.size)]}"
      match ring(game.past, longer) {
        :clank(:unfinished) => line = longer
        :clank(_) => {}
        :tolls(question, count) => {
          expect reply(edit game, longer).contains("The count is {count}.")

          // If he had the same words for two questions with different counts, he'd have left
          // something out.
          wording = sentences.statement(question, 77, book)
          expect (wording, count) == (wording, counts.get_or_insert(wording, count))
          understood += 1
          line = longer
        }
      }
    }
  }

  expect understood > 500
}

test "any jumble of known words follows on, or clanks" {
  set_time_limit(120s)
  past = samples.sample_past(2)
  var rng = random.new(2), last = "{scenery.first_question}", followed = 0
  pieces =
    "{jumble.replace("\n", "|")}|Tom|Ann|Garths|fever|1932|girls|their parents".split('|').list()
  starts: List<Text> = ["how many", "how many of them", "how many of them were", "what about"]
  for _ in 0..6000 {
    words = List.filled_by(rng.between(1, 3), _ => pieces[rng.below(pieces.size)])
    line = "{starts[rng.below(starts.size)]} {words.join(" ")}"
    is_full = ring(past, line) is :tolls(_, _)
    full = in_full(past, last, line) catch _ {
      expect not is_full
      continue
    }

    // A line that's a question by itself is never taken for a follow-up.
    expect not is_full or full == line
    if ring(past, full) is :tolls(_, _) {
      last = full
      if not is_full { followed += 1 }
    }
  }

  expect followed > 200
}

test "a line that tolls as it's typed is never taken for a dated one" {
  set_time_limit(120s)
  game = Game(samples.sample_past(2))
  start = each("how many people who", "how many", "how many of them", "what about")
  var rng = random.new(3)
  pieces = jumble.replace("\n", "|").split('|').list()
  for _ in 0..60 {
    var line = "{start}"
    for _ in 0..20 {
      longer = "{line} {pieces[rng.below(pieces.size)]}"
      if is_read(game, longer) { line = longer }
    }

    for link in [
      "before", "after", "when", "the year", "in the last year", "to look after", "with",
    ] {
      longer = "{line} {link} Tom died"
      expect not is_read(game, longer) or game.in_figures(longer) == longer
    }
  }
}

fn is_read(game: Game, line: Str) -> Bool {
  full = in_full(game.past, "how many people", line) catch _ { return false }
  ring(game.past, full) is :tolls(_, _)
}
