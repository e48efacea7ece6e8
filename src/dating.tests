import random
import ./asking { how_many }
import ./bell { Question }
import ./game { Game }
import ./history { Kind }
import ./samples { book }
import ./scenery
import ./tale { Past }
import ./visits { after_asking, check_visit, reply }
import ./vocabulary

// Ann died in 1932, Tom was born in 1904, and Seth first left in 1941.
fn knowing() -> Knowledge {
  var knowledge = Knowledge(proof_only([]))
  for line in ["Ann die in 1932", "Tom get born in 1904", "Seth leave in 1941", "Seth leave"] {
    knowledge.learn(how_many("times did {line}"), 1)
  }

  knowledge
}

fn dated(line: Str) -> Text { in_figures(line, book, knowing()) }

fn how_many_dated(line: Str) -> Question { questions.parse(dated("How many {line}?"), book) }

test "each form is its year" {
  (life, year) = each(("Ann died", 1932), ("Tom Garth was born", 1904), ("SETH left", 1941))
  (link, plain) = each(
    ("before", "before"),
    ("after", "after"),
    ("when", "in"),
    ("in the year", "in"),
    ("in the year that", "in"),
    ("the year", "in"),
    ("the year that", "in"),
  )

  expect how_many_dated("people had left {link} {life}")
    == how_many("people had left {plain} {year}")
}

test "other deeds, families, lists of names and other links are left alone, and clank" {
  phrase = each(
    "after Ann married",
    "after Ann drowned",
    "after Seth came back",
    "after Tom born",
    "after the Garths left",
    "after Ann or Tom died",
    "after Ann and Tom died",
    "after Ann, Tom died",
    "after Ann's son died",
    "after Ann Garth died",
    "since Ann died",
    "to look after Ann died",
  )

  line = "How many people left {phrase}?"
  expect dated(line) == line
  expect questions.parse(line, book) fails :lost_at(_)
}

test "a phrase with no year gets its clank wherever the reader comes to it" {
  line = each(
    "people left after Tom died",
    "people left in 1900 or when Tom died",
    "people left after Ann died and before Tom died",
    "people fought the year Tom died over land",
    "people married and never left before Tom died",
  )

  expect how_many_dated(line) fails :no_year
}

test "what's wrong earlier in a line is blamed before a missing year" {
  expect questions.parse(dated("who left after Tom died"), book) fails :not_how_many
  expect how_many_dated("years after Tom died") fails :needs_sums
  expect how_many_dated("cows left after Tom died") fails :lost_at("cows")
}

test "any cause straight after died or left gets the clank, whatever they did" {
  (deed, life) = (each("left", "died", "married", "ran away"), each("Ann died", "Seth left"))
  for cause in vocabulary.reasons.map(reason => reason.words)
      + ["in the flood", "for Ann's grave"] {
    expect how_many_dated("people {deed} after {life} {cause}") fails :no_year
  }
}

const ages_and_years = """
  aged 30|aged 20 to 30|at the age of 30|at an age over 30|before the age of 30|after the age of 30
  over 30|under 30|older than 30|younger than 30 years old
  in 1953|in the year 1953|in the 1950s|in 1953 or 1954|during 1953|in the year Seth left
  """

test "an age or a year straight after died or left is the question's only after a comma" {
  detail = each(ages_and_years.replace("\n", "|").split('|').map(words => "{words}"))
  for link in ["before", "after", "when", "the year"] {
    for life in ["Ann died", "Seth left", "Tom died", "Tom left"] {
      _ = how_many_dated("people left {link} {life} {detail}") catch puzzle {
        expect scenery.clank(puzzle)[1]
          == "\"It can't tell whose that is. Ask with just the year.\""
        continue
      }

      panic("the bell tolled for {link} {life} {detail}")
    }
  }

  for (life, year) in [("Ann died,", "1932,"), ("Tom was born", "1904")] {
    expect how_many_dated("people left after {life} {detail}")
      == how_many("people left after {year} {dated(detail)}")
  }
}

test "whatever else comes after the phrase belongs to the question" {
  form = each(
    "people left for the sea WHEN",
    "people left WHEN, for the sea",
    "people left WHEN before 1950",
    "people died WHEN in the Garth household",
    "people lived here WHEN in the village",
    "people who left WHEN drowned",
    "promises were made WHEN to Tom",
  )

  expect how_many_dated(form.replace("WHEN", "after Ann died"))
    == how_many(form.replace("WHEN", "after 1932"))
}

expect how_many_dated("people left after Tom was born for the sea")
  == how_many("people left after 1904 for the sea")

test "the in of moved in belongs to the verb, unless it's a grave that's moved" {
  (line, figures) = each(
    ("people moved in the year Ann died", "people moved in in 1932"),
    ("people moved in in the year Ann died", "people moved in in 1932"),
    ("times did men move in the year Ann died", "times did men move in in 1932"),
    ("graves were moved in the year Ann died", "graves were moved in 1932"),
    ("graves moved in the year Ann died", "graves moved in 1932"),
    ("times was Tom's grave moved in the year Ann died", "times was Tom's grave moved in 1932"),
  )

  expect how_many_dated(line) == how_many(figures)
}

// The rest are whole visits, in which the years have to be found first.

test "a question can be dated by a death, and the story keeps the year" {
  check_visit(1, """
    How many people named Mabel died in 1932? > Mabel Calvert died in 1932.
    How many people left after Mabel died? > 57 people left after 1932.
    How many children lived here when Mabel died? > 20 children lived in the village in 1932.
    How many times did Mabel rescue Jacob in the year Mabel died? > Mabel Calvert rescued Jacob Sugden once in 1932.
    How many times did Jacob quarrel with Mabel the year that Mabel died? > Jacob Sugden quarrelled with Mabel Calvert once in 1932.
    How many people died in the river before Mabel died? > Six people died in the river before 1932.
    story > The 1930s. Mabel Calvert died in 1932. 20 children lived in the village in 1932.
    """)
}

test "a follow-up can be dated by a death, and to the next it's just a year" {
  check_visit(1, """
    How many people named Mabel died in 1932? > Mabel Calvert died in 1932.
    How many quarrels were there? > There were 179 quarrels.
    How many of them were before Mabel died? > There were 110 quarrels before 1932.
    What about when Mabel died? > There were three quarrels in 1932.
    How many after Mabel died? > There were 66 quarrels after 1932.
    How many people left after Mabel died? > 57 people left after 1932.
    What about Tom? > Tom Calvert left after 1932.
    """)
}

test "a question can be dated by two lives" {
  check_visit(1, """
    How many people named Tom were born in 1904? > Tom Calvert was born in 1904.
    How many people named Mabel died in 1932? > Mabel Calvert died in 1932.
    How many weddings were there after Tom was born and before Mabel died? > There were 16 weddings between 1905 and 1931.
    How many people lived here when Tom was born and never left? > 58 people who never left lived in the village in 1904.
    How many people born before Tom was born died after Mabel died? > 17 people who were born before 1904 died after 1932.
    """)
}

test "a question is dated by the first departure, and not by one that never was" {
  check_visit(1, """
    How many times did Albert leave before 1941? > Albert Garth did not leave before 1941.
    How many times did Albert leave in 1941? > Albert Garth left once in 1941.
    How many times did Albert leave in 1953? > Albert Garth left once in 1953.
    How many people died after Albert left? > Ten people died after 1941.
    How many times did Jacob leave? > Jacob Sugden never left.
    How many people died after Jacob left? > It can't put a year to that. Give it the year.
    What about Seth? > Seth Calvert left once.
    """)
}

const cannot_put_a_year = """
  A dull clank comes up from below. The bell has not understood.
  "It can't put a year to that. Give it the year."
  """

test "the boatman gives no year away, nor whether there is one" {
  var game = after_asking(each(0..4), [])
  for name in copy game.past.notebook.names {
    for verb in ["was born", "died", "left"] {
      for start in [
        "How many people died after",
        "How many of them left when",
        "What about before",
      ] {
        expect reply(edit game, "{start} {name.given} {verb}?") == cannot_put_a_year
      }
    }
  }
}

test "the boatman doesn't give away whether a departure was the first" {
  var game = after_asking(1, ["times did Albert leave in {each(1941, 1953)}"])
  expect reply(edit game, "How many people died after Albert left?") == cannot_put_a_year
}

test "in village 4, the sea could be Albert's or theirs" {
  check_visit(4, """
    How many times did Albert leave before 1928? > Albert Thorne did not leave before 1928.
    How many times did Albert leave for the sea in 1928? > Albert Thorne left for the sea once in 1928.
    How many people left after Albert left for the sea? > It can't put a year to that. Give it the year.
    How many people left for the sea before Albert left? > Three people left for the sea before 1928.
    How many times did Ann make a promise to Albert the year Albert left? > Ann Thorne made a promise to Albert Thorne once in 1928.
    """)
}

test "a date that's out of place is blamed by a word that was typed" {
  check_visit(1, """
    How many people named Mabel died in 1932? > Mabel Calvert died in 1932.
    How many times when Mabel died did Tom leave? > It lost you at 'when'.
    How many times when Jacob left did Tom leave? > It lost you at 'when'.
    How many times after Mabel died did Tom leave? > It lost you at 'after'.
    How many people died in the river since the year Mabel died? > It lost you at 'year'.
    How many people left when Mabel died during supper? > It lost you at 'supper'.
    How many times during 1900 did Tom leave when Mabel died? > It lost you at 'during'.
    """)
}

test "an age or a year after somebody's death or departure could be theirs, or the question's" {
  check_visit(1, """
    How many people left after Mabel died aged 60? > It can't tell whose that is. Ask with just the year.
    How many times did Albert leave before 1941? > Albert Garth did not leave before 1941.
    How many times did Albert leave in 1941? > Albert Garth left once in 1941.
    How many people left after Albert left in 1953? > It can't tell whose that is. Ask with just the year.
    How many people died before Albert left in the 1940s? > It can't tell whose that is. Ask with just the year.
    How many people left after Albert left at the age of 36? > It can't tell whose that is. Ask with just the year.
    How many people left after Albert left, in 1953? > Nine people left in 1953.
    How many people left after Albert left? > 57 people left after 1941.
    What about after Albert left in 1953? > It can't tell whose that is. Ask with just the year.
    How many of them died when Mabel died aged 60? > It can't tell whose that is. Ask with just the year.
    """)
}

test "what follows Mabel's death is the question's after a comma, and moved in is one verb" {
  check_visit(1, """
    How many people named Mabel died in 1932? > Mabel Calvert died in 1932.
    How many people left after Mabel died during 1953? > It can't tell whose that is. Ask with just the year.
    How many people left after Mabel died for Canada? > It can't put a year to that. Give it the year.
    How many people left after Mabel died, for Canada? > Five people left for Canada after 1932.
    How many people moved in the year Mabel died? > Nobody came to the village in 1932.
    """)
}

// Works straight from the events.
fn first_year_of(past: Past, stone: Int, kind: Kind) -> Int? {
  past.events.filter(e => e.who.name == stone and e.cause.kind == kind).map(e => Int(e.year)).min()
}

// Halves the years until one is left, as a player would.
fn close_in(edit game: Game, name: Str, deed: Str) {
  var low = 1850, high = 1956
  while low < high {
    middle = (low + high) / 2
    answer = reply(edit game, "How many times did {name} {deed} by {middle}?")
    if answer.contains("The count is 0.") { low = middle + 1 } else { high = middle }
  }

  if low == 1956 {
    _ = reply(edit game, "How many times did {name} {deed} in 1956?")
  }
}

const datable = """
  How many people left WHEN?
  How many children lived here WHEN and never married?
  How many women born WHEN died?
  How many people had left WHEN?
  How many quarrels WHEN were there?
  How many deaths in 1900 or WHEN?
  How many graves were moved WHEN?
  How many people moved in WHEN?
  How many households stayed WHEN?
  How many years did Garths live here WHEN?
  How many people did Tom quarrel with WHEN?
  How many sons did Ann have WHEN?
  How many WHEN?
  How many of them WHEN?
  How many of them were WHEN?
  How many of them died WHEN?
  What about WHEN?
  """

test "once a year is found, a dated line gets the reply of the same line in figures" {
  set_time_limit(120s)
  village = each(1..5)
  (kind, deed, verb) = each(
    (Kind.birth, "get born", "was born"),
    (Kind.death, "die", "died"),
    (Kind.departure, "leave", "left"),
  )

  var game = Game(samples.sample_past(village)), rng = random.new(village)
  links = [("before", "before"), ("after", "after"), ("when", "in"), ("the year", "in")]
  for stone, name in samples.book.names {
    close_in(edit game, name.given, deed)
    year = first_year_of(game.past, stone, kind) else {
      expect reply(edit game, "How many deaths after {name.given} {verb}?") == cannot_put_a_year
      continue
    }

    var twin = copy game
    for _ in 0..8 {
      form = datable.lines()[rng.below(datable.lines().size)]
      (link, plain) = links[rng.below(links.size)]
      for (dated, figures) in [
        (
          form.replace("WHEN", "{link} {name.given} {verb}"),
          form.replace("WHEN", "{plain} {year}"),
        ),
        ("What about Ruth?", "What about Ruth?"),
      ] {
        expect (dated, reply(edit game, dated)) == (dated, reply(edit twin, figures))
      }
    }
  }
}
