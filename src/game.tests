import random
import ./asking { ask, how_many, stated }
import ./history { Kind }
import ./people { Kin, Noun }
import ./samples
import ./sentences
import ./visits { after_asking, cannot_tell_whose, check_visit, reply }

test "every example in the help is understood" {
  var game = Game(tale.invent(each(0..4)))
  examples =
    reply(edit game, "help").lines().filter(line => line.ends_with("?")).map(line => "{line}")
  expect examples.size == 9
  expect examples.any(line => line.contains("How many of them"))
  expect examples.any(line => line.contains("What about"))
  for line in examples { expect reply(edit game, line).contains("The count is") }
}

test "the help shows how to date a question by somebody's life" {
  var game = Game(tale.invent(1))
  help = reply(edit game, "help")
  for form in ["before Ann was born", "after Mabel died", "when Mabel left", "the year Ann died"] {
    expect help.contains(form)
  }
}

test "a word that the bell doesn't know is never passed over" {
  var game = Game(tale.invent(1))
  words =
    "how many women who were born after 1900 left for the city and never came back".words().list()
  expect ring(game.past, words.join(" ")) is :tolls(_, _)
  for at in 0..=words.size {
    answer = reply(edit game, "{words[..at].join(" ")} gladly {words[at..].join(" ")}")
    expect answer.contains("has not understood") and not answer.contains("count is")
  }
}

test "the boatman doesn't deny that men were born, or that mothers were rescued" {
  var game = Game(tale.invent(1))
  expect not reply(edit game, "How many births of men?").contains("The count is 0.")
  expect reply(edit game, "How many people over 15 were born?").contains("No people over 15 were")
  expect reply(edit game, "How many people rescued mothers?")
    .contains("Nobody rescued a mother, counting only their own kin.")
}

test "the boatman's zero doesn't deny what the bell counts in other words" {
  var game = Game(tale.invent(1))
  expect reply(edit game, "How many brothers quarrelled with Tom?").contains("count is 4.")
  expect reply(edit game, "How many brothers did Tom quarrel with?")
    .contains("No brothers quarrelled with Tom Calvert, counting only their own kin.")
  expect reply(edit game, "How many mothers did people quarrel with?")
    .contains("Eight mothers quarrelled, counting only their own kin.")
  expect reply(edit game, "How many times did a child under 16 quarrel with a parent?")
    .contains("No person under 16 quarrelled with a parent")
  expect reply(edit game, "How many people died and left for Canada?")
    .contains("No people who died left for Canada, that the bell knows of.")
}

// Each is a deed, and the ways to ask about it that count something other than those who did it.
const rewordings: List<(Text, Text)> = [
  ("were born", "times were WHO born|births of WHO|births among WHO"),
  ("arrived", "times did WHO arrive|arrivals of WHO"),
  ("lived here", "years did WHO live"),
  ("married", "times did WHO marry|weddings of WHO|people did WHO marry"),
  ("quarrelled", "times did WHO quarrel|times did people and WHO quarrel|quarrels did WHO have"),
  ("quarrelled", "quarrels between WHO and people|quarrels between people and WHO"),
  ("quarrelled", "quarrels involving WHO|households did WHO quarrel with"),
  ("promised", "times did WHO promise|promises were made by WHO|people were promised by WHO"),
  ("rescued", "rescues by WHO|people did WHO rescue|times was anyone rescued by WHO"),
  ("left", "times did WHO leave|departures of WHO"),
  ("came back", "times did WHO come back|homecomings of WHO"),
  ("died", "times did WHO die|deaths of WHO|deaths among WHO"),
  ("were rescued", "times were WHO rescued"),
  ("were reburied", "times were WHO reburied|reburials of WHO"),
  ("stayed", "times did WHO stay|people did WHO stay for"),
]

fn is_zero(past: Past, line: Str) -> Bool { ask(past, line) == 0 }

test "however a thing is asked, it gets a zero only if nobody did it" {
  set_time_limit(120s)
  (deed, forms) = each(rewordings)
  var game = Game(tale.invent(1))
  for form in forms.split('|') {
    for noun in Noun.all {
      line = form.replace("WHO", noun.many)
      expect (line, is_zero(game.past, line)) == (line, is_zero(game.past, "{noun.many} {deed}"))
    }

    for kin in Kin.all {
      line = form.replace("WHO", if kin is :children { "children of somebody" } else { kin.many })
      expect reply(edit game, "how many {line}") == cannot_tell_whose
    }
  }
}

test "a zero about only people's own relatives says so" {
  var game = Game(tale.invent(1))
  form = each(
    "men married their WHO",
    "promises to their WHO",
    "people rescued their WHO and left",
    "times did Tom quarrel with his WHO",
    "promises did Ann or Tom make to their WHO",
    "people named Tom stayed for his WHO",
    "people rescued their WHO, named Tom, and left",
    "people named Tom did his WHO rescue",
    "households had somebody who quarrelled with their WHO, named Tom",
  )

  for kin in Kin.all {
    answer = reply(edit game, "how many {form.replace("WHO", kin.many)}")
    expect answer.contains("The count is")
    expect answer.contains("The count is 0.") == answer.contains("only their own kin")
  }
}

test "a never about people's own relatives says so, whatever the count" {
  (count, kin) = (each(0, 1, 77), each(Kin.all))
  for form in [
    "people named Tom never quarrelled with their WHO",
    "women left and did not rescue their WHO",
    "households had nobody who stayed for their WHO",
  ] {
    expect stated(form.replace("WHO", kin.many), count).ends_with(", counting only their own kin.")
  }
}

test "the boatman doesn't say whose where the never isn't about relatives" {
  var game = Game(tale.invent(1))
  for line in ["mothers never left", "people quarrelled with their parents and never left"] {
    answer = reply(edit game, "How many {line}?")
    expect answer.contains("Dong.") and not answer.contains("own kin")
  }
}

// Each pair is a question about people's own relatives, and the wider one that its answer sounds
// like.
const sound_alikes: List<(Text, Text)> = [
  ("KIN did Tom quarrel with", "KIN quarrelled with Tom"),
  ("times did KIN quarrel with Tom or Ann", "KIN quarrelled with Tom or Ann"),
  ("times did KIN rescue relatives", "KIN rescued people"),
  ("times did KIN marry relatives", "KIN married"),
  ("KIN did Garths quarrel with", "KIN quarrelled with Garths"),
  ("KIN did people marry", "KIN married"),
]

test "the boatman never flatly denies what somebody's relatives did" {
  set_time_limit(120s)
  var game = Game(tale.invent(1))
  (narrow, wide) = each(sound_alikes)
  for kin in Kin.all.filter(each => each is not :children) {
    answer = reply(edit game, "how many {narrow.replace("KIN", kin.many)}")
    is_flat_denial =
      answer.contains("The count is 0.") and not answer.contains("only their own kin")
    somebody_did = not is_zero(game.past, wide.replace("KIN", kin.many))
    expect answer.contains("The count is")
    expect (answer, is_flat_denial and somebody_did) == (answer, false)
  }
}

test "a zero about the dead allows for deaths elsewhere, whichever deed comes last" {
  other = each("left", "married", "never came back", "were born in 1900", "were mothers")
  line = each("people died and {other}", "people {other} and died")
  expect stated(line, 0).contains("that the bell knows of")
}

test "control characters aren't echoed" {
  expect scenery.clank(:lost_at("\u{1b}[2J"))[1].contains("'?[2J'")
}

const jumble = """
  people|households|times|years|children|sons|women|relatives|deaths|quarrels|promises|rescues|of|'s|her
  did|were|who|and|or|not|never|had somebody who|have|with|to|for|by|between|among|named|related to|,
  born|married|quarrelled|promised|rescued|left|came back|died|reburied|stayed|lived|there
  in 1900|after 1920|over 30|under 5|over land|of fever|for Canada|to ring the bell|until the water came
  """

test "any jumble of known words gets a count or a clank" {
  set_time_limit(120s)
  var game = Game(tale.invent(2)), rng = random.new(1), understood = 0
  var counts = Map<Text, Size>()
  book = game.past.notebook
  names: List<Text> = [book.names[0].given, book.names[4].given, book.family(0), book.family(1)]
  pieces = jumble.replace("\n", "|").split('|').map(piece => "{piece}") + names + names

  // A line grows for as long as it could still become a question.
  for _ in 0..250 {
    var line = "how many"
    for _ in 0..40 {
      longer = "{line} {pieces[rng.below(pieces.size)]}"
      match ring(game.past, longer) {
        :clank(:unfinished) => line = longer
        :clank(_) => {}
        :tolls(question, count) => {
          expect reply(edit game, longer).contains("The count is {count}.")

          // If he had the same words for two questions with different counts, he'd have left
          // something out.
          wording = sentences.statement(question, 77, book)
          expect (wording, count) == (wording, counts.get_or_insert(wording, count))
          understood += 1
          line = longer
        }
      }
    }
  }

  expect understood > 500
}

test "any text gets a reply" (line: Text) {
  _ = how_many(line) catch puzzle {
    expect scenery.clank(puzzle).size == 2
    return
  }
}

test "the boatman doesn't deny that Tom quarrelled with other people's fathers" {
  var game = Game(tale.invent(1))
  expect reply(edit game, "How many fathers quarrelled with Tom?").contains("count is 4.")
  expect reply(edit game, "How many times did Tom quarrel with fathers?")
    .contains("Tom Calvert never quarrelled with fathers, counting only their own kin.")
}

test "a follow-up gets the reply of its full question, and then is the last question" {
  var short = after_asking(1, []), long = after_asking(1, [])
  for (follow_up, full) in [
    ("How many for Mabel?", "households stayed for Mabel"),
    ("How many people named Mabel died?", "people named Mabel died"),
    ("What about fever?", "people named Mabel died of fever"),
    ("What about the river?", "people named Mabel died in the river"),
    ("How many before 1931?", "people named Mabel died in the river before 1931"),
    ("What about 1932?", "people named Mabel died in the river in 1932"),
  ] {
    expect reply(edit short, follow_up) == reply(edit long, "How many {full}?")
  }

  expect reply(edit short, "story") == reply(edit long, "story")
}

test "clanks and commands leave the last question alone" {
  var game = after_asking(1, ["quarrels over land"])
  _ = reply(
    edit game,
    each("how many regrets", "what about fever", "names", "hint", "help", "story", ""),
  )
  expect reply(edit game, "How many before 1900?").contains("17 quarrels over land before 1900.")
}

test "the check on of them notices anyone or anything that the last question didn't count" {
  past = tale.invent(1)
  (last, full, is_kept) = each(
    ("deaths", "children died and never married", true),
    ("quarrels", "quarrels over land", true),
    ("quarrels over land", "quarrels before 1900", false),
    ("people moved out", "people moved out for Canada", false),
    ("households stayed", "Sugdens stayed", false),
  )

  expect keeps_to_last(past, "how many {last}", "how many {full}") == is_kept
}

test "people can be narrowed down by of them" {
  check_visit(1, """
    How many people lived here in 1900? > 75 people lived in the village in 1900.
    How many of them were children? > 16 children lived in the village in 1900.
    How many of them left? > Eleven children who lived in the village in 1900 left.
    How many of those were girls? > Six girls who lived in the village in 1900 left.
    How many of them never came back? > Six girls who lived in the village in 1900 and left never came back.
    How many of them before 1954? > Three girls who lived in the village in 1900 and left before 1954 never came back.
    """)
}

test "quarrels can be narrowed down and changed, across clanks and commands" {
  check_visit(1, """
    How many quarrels were there? > There were 179 quarrels.
    How many of them were over land? > There were 36 quarrels over land.
    How many of those were before 1900? > There were 17 quarrels over land before 1900.
    How many of them left? > It can't follow on from that. Ask it in full.
    What about fever? > It can't follow on from that. Ask it in full.
    What about regrets? > It lost you at 'regrets'.
    How many after 1880? > There were 24 quarrels over land after 1880.
    How many of them before 1920? > There were 13 quarrels over land between 1881 and 1919.
    How about money or drink? > There were 16 quarrels over money or over drink between 1881 and 1919.
    """)
}

test "the story can be followed by follow-ups" {
  check_visit(1, """
    What about the Calverts? > No Calverts stayed until the water came.
    How about the Sugdens? > Eight Sugdens stayed until the water came.
    How many of them stayed for Seth or Tom? > No Sugdens stayed until the water came, for Seth Calvert or Tom Calvert.
    What about Mabel? > Eight Sugdens stayed until the water came, for Mabel Calvert.
    How many people named Mabel died? > Mabel Calvert died.
    What about fever? > Mabel Calvert did not die of fever, that the bell knows of.
    What about the river? > ~ The loss ~ Mabel Calvert died in the river.
    How many before 1931? > Mabel Calvert did not die in the river before 1931, that the bell knows of.
    How many between 1931 and 1932? > Mabel Calvert died in the river between 1931 and 1932.
    What about 1931? > Mabel Calvert did not die in the river in 1931, that the bell knows of.
    """)
}

test "deaths count as people, and so do those that Tom quarrelled with" {
  check_visit(1, """
    How many people left? > 67 people left.
    How many of them left for Canada? > Eight people left for Canada.
    How many deaths were there? > 128 people died.
    How many of them were children? > 36 children died.
    How many of them died of fever? > 29 children died of fever.
    What about women? > 18 women died of fever.
    How many people did Tom quarrel with? > Seven people quarrelled with Tom Calvert.
    How many of them never left? > Three people who never left quarrelled with Tom Calvert.
    """)
}

test "the boatman's own question is the first to follow on from" {
  check_visit(1, """
    How many of them had somebody who drowned? > No households that stayed until the water came had somebody who died in the river, that the bell knows of.
    How many people under 16 were born before 1900? > 101 children were born before 1900.
    How many of them died? > It can't follow on from that. Ask it in full.
    How many Garths? > 47 Garths lived in the village.
    How many of his sons died? > It can't tell who that is. Give it the name.
    How many people named Tom never quarrelled with a father? > One person named Tom Calvert who never quarrelled with a father lived in the village, counting only their own kin.
    """)
}

test "in village 12, names and family words can be changed" {
  check_visit(12, """
    How many people stayed for Edwin? > Eleven people stayed until the water came, for Edwin Garth.
    What about the Garths? > Eleven Garths stayed until the water came, for Edwin Garth.
    How many times did Isaac make a promise to Edwin? > Isaac Garth never made a promise to Edwin Garth.
    What about Seth? > ~ A promise ~ Seth Garth made a promise to Edwin Garth.
    How many to keep a lamp lit? > ~ What was promised ~ Seth promised to keep a lamp lit.
    What about to Isaac? > Seth Garth never made a promise to Isaac Garth to keep a lamp lit.
    How many parents of Seth were named Edwin? > Edwin Garth was not a parent of Seth Garth.
    What about children? > ~ The two of them ~ Edwin was Seth's son.
    """)
}

test "any jumble of known words follows on, or clanks" {
  set_time_limit(120s)
  past = samples.sample_past(2)
  var rng = random.new(2), last = "{scenery.first_question}", followed = 0
  pieces =
    "{jumble.replace("\n", "|")}|Tom|Ann|Garths|fever|1932|girls|their parents".split('|').list()
  starts: List<Text> = ["how many", "how many of them", "how many of them were", "what about"]
  for _ in 0..6000 {
    words = List.filled_by(rng.between(1, 3), _ => pieces[rng.below(pieces.size)])
    line = "{starts[rng.below(starts.size)]} {words.join(" ")}"
    is_full = ring(past, line) is :tolls(_, _)
    full = in_full(past, last, line) catch _ {
      expect not is_full
      continue
    }

    // A line that's a question by itself is never taken for a follow-up.
    expect not is_full or full == line
    if ring(past, full) is :tolls(_, _) {
      last = full
      if not is_full { followed += 1 }
    }
  }

  expect followed > 200
}

test "a question can be dated by a death, and the story keeps the year" {
  check_visit(1, """
    How many people named Mabel died in 1932? > Mabel Calvert died in 1932.
    How many people left after Mabel died? > 57 people left after 1932.
    How many children lived here when Mabel died? > 20 children lived in the village in 1932.
    How many times did Mabel rescue Jacob in the year Mabel died? > Mabel Calvert rescued Jacob Sugden once in 1932.
    How many times did Jacob quarrel with Mabel the year that Mabel died? > Jacob Sugden quarrelled with Mabel Calvert once in 1932.
    How many people died in the river before Mabel died? > Six people died in the river before 1932.
    story > The 1930s. Mabel Calvert died in 1932. 20 children lived in the village in 1932.
    """)
}

test "a follow-up can be dated by a death, and to the next it's just a year" {
  check_visit(1, """
    How many people named Mabel died in 1932? > Mabel Calvert died in 1932.
    How many quarrels were there? > There were 179 quarrels.
    How many of them were before Mabel died? > There were 110 quarrels before 1932.
    What about when Mabel died? > There were three quarrels in 1932.
    How many after Mabel died? > There were 66 quarrels after 1932.
    How many people left after Mabel died? > 57 people left after 1932.
    What about Tom? > Tom Calvert left after 1932.
    """)
}

test "a question can be dated by two lives" {
  check_visit(1, """
    How many people named Tom were born in 1904? > Tom Calvert was born in 1904.
    How many people named Mabel died in 1932? > Mabel Calvert died in 1932.
    How many weddings were there after Tom was born and before Mabel died? > There were 16 weddings between 1905 and 1931.
    How many people lived here when Tom was born and never left? > 58 people who never left lived in the village in 1904.
    How many people born before Tom was born died after Mabel died? > 17 people who were born before 1904 died after 1932.
    """)
}

test "a question is dated by the first departure, and not by one that never was" {
  check_visit(1, """
    How many times did Albert leave before 1941? > Albert Garth did not leave before 1941.
    How many times did Albert leave in 1941? > Albert Garth left once in 1941.
    How many times did Albert leave in 1953? > Albert Garth left once in 1953.
    How many people died after Albert left? > Ten people died after 1941.
    How many times did Jacob leave? > Jacob Sugden never left.
    How many people died after Jacob left? > It can't put a year to that. Give it the year.
    What about Seth? > Seth Calvert left once.
    """)
}

const cannot_put_a_year = """
  A dull clank comes up from below. The bell has not understood.
  "It can't put a year to that. Give it the year."
  """

test "the boatman gives no year away, nor whether there is one" {
  var game = after_asking(each(0..4), [])
  for name in copy game.past.notebook.names {
    for verb in ["was born", "died", "left"] {
      for start in [
        "How many people died after",
        "How many of them left when",
        "What about before",
      ] {
        expect reply(edit game, "{start} {name.given} {verb}?") == cannot_put_a_year
      }
    }
  }
}

test "the boatman doesn't give away whether a departure was the first" {
  var game = after_asking(1, ["times did Albert leave in {each(1941, 1953)}"])
  expect reply(edit game, "How many people died after Albert left?") == cannot_put_a_year
}

test "in village 4, the sea could be Albert's or theirs" {
  check_visit(4, """
    How many times did Albert leave before 1928? > Albert Thorne did not leave before 1928.
    How many times did Albert leave for the sea in 1928? > Albert Thorne left for the sea once in 1928.
    How many people left after Albert left for the sea? > It can't put a year to that. Give it the year.
    How many people left for the sea before Albert left? > Three people left for the sea before 1928.
    How many times did Ann make a promise to Albert the year Albert left? > Ann Thorne made a promise to Albert Thorne once in 1928.
    """)
}

test "a date that's out of place is blamed by a word that was typed" {
  check_visit(1, """
    How many people named Mabel died in 1932? > Mabel Calvert died in 1932.
    How many times when Mabel died did Tom leave? > It lost you at 'when'.
    How many times when Jacob left did Tom leave? > It lost you at 'when'.
    How many times after Mabel died did Tom leave? > It lost you at 'after'.
    How many people died in the river since the year Mabel died? > It lost you at 'year'.
    How many people left when Mabel died during supper? > It lost you at 'supper'.
    How many times during 1900 did Tom leave when Mabel died? > It lost you at 'during'.
    """)
}

// Works straight from the events.
fn first_year_of(past: Past, stone: Int, kind: Kind) -> Int? {
  past.events.filter(e => e.who.name == stone and e.cause.kind == kind).map(e => Int(e.year)).min()
}

// Halves the years until one is left, as a player would.
fn close_in(edit game: Game, name: Str, deed: Str) {
  var low = 1850, high = 1956
  while low < high {
    middle = (low + high) / 2
    answer = reply(edit game, "How many times did {name} {deed} by {middle}?")
    if answer.contains("The count is 0.") { low = middle + 1 } else { high = middle }
  }

  if low == 1956 {
    _ = reply(edit game, "How many times did {name} {deed} in 1956?")
  }
}

const datable = """
  How many people left WHEN?
  How many children lived here WHEN and never married?
  How many women born WHEN died?
  How many people had left WHEN?
  How many quarrels WHEN were there?
  How many deaths in 1900 or WHEN?
  How many graves were moved WHEN?
  How many people moved in WHEN?
  How many households stayed WHEN?
  How many years did Garths live here WHEN?
  How many people did Tom quarrel with WHEN?
  How many sons did Ann have WHEN?
  How many WHEN?
  How many of them WHEN?
  How many of them were WHEN?
  How many of them died WHEN?
  What about WHEN?
  """

test "once a year is found, a dated line gets the reply of the same line in figures" {
  set_time_limit(120s)
  village = each(1..5)
  (kind, deed, verb) = each(
    (Kind.birth, "get born", "was born"),
    (Kind.death, "die", "died"),
    (Kind.departure, "leave", "left"),
  )

  var game = Game(samples.sample_past(village)), rng = random.new(village)
  links = [("before", "before"), ("after", "after"), ("when", "in"), ("the year", "in")]
  for stone, name in samples.book.names {
    close_in(edit game, name.given, deed)
    year = first_year_of(game.past, stone, kind) else {
      expect reply(edit game, "How many deaths after {name.given} {verb}?") == cannot_put_a_year
      continue
    }

    var twin = copy game
    for _ in 0..8 {
      form = datable.lines()[rng.below(datable.lines().size)]
      (link, plain) = links[rng.below(links.size)]
      for (dated, figures) in [
        (
          form.replace("WHEN", "{link} {name.given} {verb}"),
          form.replace("WHEN", "{plain} {year}"),
        ),
        ("What about Ruth?", "What about Ruth?"),
      ] {
        expect (dated, reply(edit game, dated)) == (dated, reply(edit twin, figures))
      }
    }
  }
}

test "a line that tolls as it's typed is never taken for a dated one" {
  set_time_limit(120s)
  game = Game(samples.sample_past(2))
  start = each("how many people who", "how many", "how many of them", "what about")
  var rng = random.new(3)
  pieces = jumble.replace("\n", "|").split('|').list()
  for _ in 0..60 {
    var line = "{start}"
    for _ in 0..20 {
      longer = "{line} {pieces[rng.below(pieces.size)]}"
      if is_read(game, longer) { line = longer }
    }

    for link in [
      "before", "after", "when", "the year", "in the last year", "to look after", "with",
    ] {
      longer = "{line} {link} Tom died"
      expect not is_read(game, longer) or game.in_figures(longer) == longer
    }
  }
}

fn is_read(game: Game, line: Str) -> Bool {
  full = in_full(game.past, "how many people", line) catch _ { return false }
  ring(game.past, full) is :tolls(_, _)
}

test "those who came home from the wars didn't come back from the dam" {
  check_visit(1, """
    How many people left because of the dam? > 51 people left because of the dam.
    How many of them came back? > No people who left because of the dam came back.
    How many people left because of the dam and never came back? > 51 people who left because of the dam never came back.
    How many people named Albert left in 1953 and never came back? > One person named Albert Garth who left in 1953 never came back.
    How many people named Albert left and never came back? > No people named Albert Garth who left never came back.
    How many people left for the war and came back? > Four people who left for the war came back.
    How many people who came back left because of the dam? > Three people who came back left because of the dam.
    How many households left and came back? > No households that left because of the dam had somebody who came back.
    How many households left and never came back? > Four households that left because of the dam had nobody who came back.
    """)
}

test "in village 32, a return in the year of a departure isn't a return from it" {
  check_visit(32, """
    How many people came back in 1946 and left for Canada in 1946? > One person who came back in 1946 left for Canada in 1946.
    How many people left for Canada in 1946 and came back? > No people who left for Canada in 1946 came back.
    """)
}

test "of them can't take in somebody who never came back from a later departure" {
  check_visit(1, """
    How many women left and never came back? > 28 women who left never came back. I left somewhere once.
    How many of them in 1953? > Four women who left in 1953 never came back.
    How many people left and never came back? > 63 people who left never came back.
    How many of them in 1953? > It can't follow on from that. Ask it in full.
    """)
}

test "the boatman doesn't deny that Nora, who came from outside, was born or had parents" {
  check_visit(1, """
    How many people named Nora were born before 1900? > Nora Garth was not born in the village before 1900.
    How many people named Tom were born before 1900? > Tom Calvert was not born in the village before 1900.
    How many parents did Nora have? > Nora Garth had no parents, that the bell knows of.
    How many people named Nora were daughters? > Nora Garth was not a daughter of somebody, that the bell knows of.
    How many parents of Nora were named Tom? > Tom Calvert was not a parent of Nora Garth.
    How many people lived here in 1899? > 74 people lived in the village in 1899.
    How many of them were not born before 1900? > 13 people who were not born in the village before 1900 lived in the village in 1899.
    How many people were born before 1900? > 101 people were born before 1900.
    """)
}

test "those who still lived here by a year lived here in it" {
  check_visit(1, """
    How many people still lived here by 1955? > 15 people lived in the village in 1955.
    What about by 1950? > 63 people lived in the village in 1950.
    How many households were still there by 1955? > Two households lived in the village in 1955.
    How many people were still alive by 1950? > 63 people lived in the village in 1950.
    How many people lived here by 1955? > 201 people lived in the village before 1956.
    How many people still lived here before 1955? > It lost you at 'still'.
    """)
}

test "the years that somebody lived until the water came are all of them" {
  check_visit(1, """
    How many years did Jacob live here until the water came? > Jacob Sugden lived in the village in 49 calendar years.
    What about Tom? > Tom Calvert lived in the village in 51 calendar years.
    How many years did the Sugdens live here until 1956? > Sugdens lived in the village in 107 calendar years.
    What about until the end? > Sugdens lived in the village in 107 calendar years.
    How many people lived here until the water came? > Eight people lived in the village in 1956.
    """)
}

test "the age at which people died isn't what they died of" {
  check_visit(1, """
    How many people died at the age of 22? > Three people aged 22 died.
    How many people drowned at the age of 22? > One person aged 22 died in the river.
    How many people died at an age over 60? > 49 people over 60 died.
    How many people died at an age under 16? > 36 children died.
    How many people died of old age? > 44 people died of old age.
    How many people died at an old age? > 44 people died of old age.
    """)
}

test "an age or a year after somebody's death or departure could be theirs, or the question's" {
  check_visit(1, """
    How many people left after Mabel died aged 60? > It can't tell whose that is. Ask with just the year.
    How many times did Albert leave before 1941? > Albert Garth did not leave before 1941.
    How many times did Albert leave in 1941? > Albert Garth left once in 1941.
    How many people left after Albert left in 1953? > It can't tell whose that is. Ask with just the year.
    How many people died before Albert left in the 1940s? > It can't tell whose that is. Ask with just the year.
    How many people left after Albert left at the age of 36? > It can't tell whose that is. Ask with just the year.
    How many people left after Albert left, in 1953? > Nine people left in 1953.
    How many people left after Albert left? > 57 people left after 1941.
    What about after Albert left in 1953? > It can't tell whose that is. Ask with just the year.
    How many of them died when Mabel died aged 60? > It can't tell whose that is. Ask with just the year.
    """)
}

test "of them can't narrow a leaving that they never came back from to the dam" {
  check_visit(1, """
    How many people left and never came back? > 63 people who left never came back.
    How many of them because of the dam? > It can't follow on from that. Ask it in full.
    How many people never came back and left? > 63 people who never came back left.
    """)
}

test "after two leavings, a return is from the nearest one before it" {
  check_visit(1, """
    How many people left for the war and left because of the dam and came back? > No people who left for the war and left because of the dam came back.
    How many people left because of the dam and left for the war and came back? > Three people who left because of the dam and left for the war came back.
    How many people left for the war and came back and left because of the dam and never came back? > Three people who left for the war and came back and left because of the dam never came back.
    How many people left because of the dam and never came back and left for the war and married? > Three people who left because of the dam and never came back and left for the war married.
    """)
}

test "the story keeps two answers that differ only in which leaving they never came back from" {
  var game = after_asking(1, [
    "people left and left and never came back",
    "people left and never came back and left",
  ])

  story = reply(edit game, "story")
  expect story.contains("63 people who left and left never came back.")
  expect story.contains("63 people who left and never came back left.")
}

test "still needs years that have a start, unless they still hadn't done a thing" {
  check_visit(1, """
    How many Garths were still there? > It lost you at 'still'.
    How many people were still married in 1900? > It lost you at 'still'.
    How many people lived here in 1900 and still had not married by 1920? > Seven people who did not marry before 1921 lived in the village in 1900.
    How many people still lived here by 1955? > 15 people lived in the village in 1955.
    What about by 1950? > 63 people lived in the village in 1950.
    What about before 1950? > It lost you at 'still'.
    How many of them were still here? > It lost you at 'still'.
    How many of them left by 1953? > Twelve people who lived in the village in 1950 left before 1954.
    """)
}

test "what follows Mabel's death is the question's after a comma, and moved in is one verb" {
  check_visit(1, """
    How many people named Mabel died in 1932? > Mabel Calvert died in 1932.
    How many people left after Mabel died during 1953? > It can't tell whose that is. Ask with just the year.
    How many people left after Mabel died for Canada? > It can't put a year to that. Give it the year.
    How many people left after Mabel died, for Canada? > Five people left for Canada after 1932.
    How many people moved in the year Mabel died? > Nobody came to the village in 1932.
    """)
}

test "the boatman says why the bell clanked" {
  check_visit(1, """
    Why did they stay? > It only counts. Begin with 'how many'.
    How many people died and? > It's waiting for the rest of that.
    How many deaths in 1700? > It was hung in 1850 and drowned in 1956. It knows no other years.
    How many boys aged 40 died? > It can't see how anyone could fit all of that.
    How many years old was Ann? > It won't do ages or spans. Close in on them: before this year, after that one, over 40, under 50.
    How many children did Ann have after the age of 25? > It won't go by a parent's age at a birth. Ask by the year instead.
    How many people stayed in 1900? > To the bell, staying means staying until the water came. For other years, ask how many lived here.
    How many households had somebody who left and came back? > That's too many things at once for it. Ask them one at a time.
    """)
}
