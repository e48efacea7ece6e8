import ./asking { how_many }
import ./bell { Question }
import ./samples { book }
import ./scenery
import ./vocabulary

// Ann died in 1932, Tom was born in 1904, and Seth first left in 1941.
fn knowing() -> Knowledge {
  var knowledge = Knowledge(proof_only([]))
  for line in ["Ann die in 1932", "Tom get born in 1904", "Seth leave in 1941", "Seth leave"] {
    knowledge.learn(how_many("times did {line}"), 1)
  }

  knowledge
}

fn dated(line: Str) -> Text { in_figures(line, book, knowing()) }

fn how_many_dated(line: Str) -> Question { questions.parse(dated("How many {line}?"), book) }

test "each form is its year" {
  (life, year) = each(("Ann died", 1932), ("Tom Garth was born", 1904), ("SETH left", 1941))
  (link, plain) = each(
    ("before", "before"),
    ("after", "after"),
    ("when", "in"),
    ("in the year", "in"),
    ("in the year that", "in"),
    ("the year", "in"),
    ("the year that", "in"),
  )

  expect how_many_dated("people had left {link} {life}")
    == how_many("people had left {plain} {year}")
}

test "other deeds, families, lists of names and other links are left alone, and clank" {
  phrase = each(
    "after Ann married",
    "after Ann drowned",
    "after Seth came back",
    "after Tom born",
    "after the Garths left",
    "after Ann or Tom died",
    "after Ann and Tom died",
    "after Ann, Tom died",
    "after Ann's son died",
    "after Ann Garth died",
    "since Ann died",
    "to look after Ann died",
  )

  line = "How many people left {phrase}?"
  expect dated(line) == line
  expect questions.parse(line, book) fails :lost_at(_)
}

test "a phrase with no year gets its clank wherever the reader comes to it" {
  line = each(
    "people left after Tom died",
    "people left in 1900 or when Tom died",
    "people left after Ann died and before Tom died",
    "people fought the year Tom died over land",
    "people married and never left before Tom died",
  )

  expect how_many_dated(line) fails :no_year
}

test "what's wrong earlier in a line is blamed before a missing year" {
  expect questions.parse(dated("who left after Tom died"), book) fails :not_how_many
  expect how_many_dated("years after Tom died") fails :needs_sums
  expect how_many_dated("cows left after Tom died") fails :lost_at("cows")
}

test "any cause straight after died or left gets the clank, whatever they did" {
  (deed, life) = (each("left", "died", "married", "ran away"), each("Ann died", "Seth left"))
  for cause in vocabulary.reasons.map(reason => reason.words)
      + ["in the flood", "for Ann's grave"] {
    expect how_many_dated("people {deed} after {life} {cause}") fails :no_year
  }
}

const ages_and_years = """
  aged 30|aged 20 to 30|at the age of 30|at an age over 30|before the age of 30|after the age of 30
  over 30|under 30|older than 30|younger than 30 years old
  in 1953|in the year 1953|in the 1950s|in 1953 or 1954|during 1953|in the year Seth left
  """

test "an age or a year straight after died or left is the question's only after a comma" {
  detail = each(ages_and_years.replace("\n", "|").split('|').map(words => "{words}"))
  for link in ["before", "after", "when", "the year"] {
    for life in ["Ann died", "Seth left", "Tom died", "Tom left"] {
      _ = how_many_dated("people left {link} {life} {detail}") catch puzzle {
        expect scenery.clank(puzzle)[1]
          == "\"It can't tell whose that is. Ask with just the year.\""
        continue
      }

      panic("the bell tolled for {link} {life} {detail}")
    }
  }

  for (life, year) in [("Ann died,", "1932,"), ("Tom was born", "1904")] {
    expect how_many_dated("people left after {life} {detail}")
      == how_many("people left after {year} {dated(detail)}")
  }
}

test "whatever else comes after the phrase belongs to the question" {
  form = each(
    "people left for the sea WHEN",
    "people left WHEN, for the sea",
    "people left WHEN before 1950",
    "people died WHEN in the Garth household",
    "people lived here WHEN in the village",
    "people who left WHEN drowned",
    "promises were made WHEN to Tom",
  )

  expect how_many_dated(form.replace("WHEN", "after Ann died"))
    == how_many(form.replace("WHEN", "after 1932"))
}

expect how_many_dated("people left after Tom was born for the sea")
  == how_many("people left after 1904 for the sea")

test "the in of moved in belongs to the verb, unless it's a grave that's moved" {
  (line, figures) = each(
    ("people moved in the year Ann died", "people moved in in 1932"),
    ("people moved in in the year Ann died", "people moved in in 1932"),
    ("times did men move in the year Ann died", "times did men move in in 1932"),
    ("graves were moved in the year Ann died", "graves were moved in 1932"),
    ("graves moved in the year Ann died", "graves moved in 1932"),
    ("times was Tom's grave moved in the year Ann died", "times was Tom's grave moved in 1932"),
  )

  expect how_many_dated(line) == how_many(figures)
}
