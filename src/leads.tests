// A hint gets the story further only if the bell reads it as the very fact that it was made from.
import ./asking { how_many }
import ./history { Cause, Tie, first_year, flood_year }
import ./questions
import ./samples

fn check_asks_outright(fact: Fact, book: Notebook) {
  line = asking(fact, book)
  question = questions.parse(line, book)
  is_outright = question.filter == fact.filter() and question.conditions.is_empty()
  misread = if is_outright { "" } else { line }
  expect misread == ""
}

// Returns a fact of each shape that a chapter can ask about, for these two people.
fn facts_about(who: Stone, other: Stone, book: Notebook) -> List<Fact> {
  household = book.names[who].household
  shapes: List<Fact> = [
    Fact { kind: :stay, household },
    Fact { kind: :stay, other },
    Fact { kind: :stay, household, other },
    Fact { kind: :departure, who },
    Fact { kind: :death, who },
    Fact { kind: :promise, who, other },
    Fact { kind: :quarrel, who, other }.in_year(1930),
    Fact { kind: :rescue, who, other }.in_year(1930),
    Fact { kind: :rescue, household, other },
    Fact { kind: :homecoming, who },
    Fact { kind: :reburial, who },
    Fact { kind: :kinship, who, other },
  ]

  with_causes = shapes.flat_map(fact => fact.kind.causes().map(cause => Fact { ..fact, cause }))
  ties = Tie.all.filter(tie => tie != :unrelated)
  shapes + with_causes + ties.map(tie => Fact { kind: :kinship, who, other, tie })
}

test "a hint asks for just its fact, whichever two people it's about" {
  set_time_limit(120s)
  who = each(0..8)
  for other in 0..8 {
    for fact in facts_about(who, other, samples.book) { check_asks_outright(fact, samples.book) }
  }
}

test "a hint asks for just its years" {
  set_time_limit(120s)
  kind = each(Kind.departure, :death)
  for year in first_year..=flood_year {
    spans = [(first_year, year), (year, year), (year, (year + flood_year) / 2), (year, flood_year)]
    for (earliest, latest) in spans {
      check_asks_outright(Fact { kind, who: 0, earliest, latest }, samples.book)
    }
  }
}

const given_names: List<Text> = notebook.womens_names + notebook.mens_names

// A family called Snow or Bell, say, could be taken for one of the bell's own words.
test "no name that a village can be given gets in the way of a hint" {
  set_time_limit(120s)
  village = each(notebook.village_names)
  for at in 0..max(given_names.size, notebook.all_surnames.size) {
    var book = Notebook { ..samples.book, village }
    for stone, edit name in book.names { name.given = given_names[(at + stone) % given_names.size] }
    book.surnames = List.filled_by(
      5,
      household => notebook.all_surnames[(at + household) % notebook.all_surnames.size],
    )
    for fact in facts_about(0, 1, book).filter(each => each.cause is none) {
      check_asks_outright(fact, book)
    }
  }
}

test "a fact that the boatman states reads back as that fact" {
  for fact in facts_about(0, 2, samples.book).filter(each => each.kind is not :kinship) {
    sentence = sentences.occurrence(fact.filter(), samples.book)
    heard = how_many("times {sentence}")
    misstated = if heard.filter == fact.filter() { "" } else { sentence }
    expect misstated == ""
  }
}
