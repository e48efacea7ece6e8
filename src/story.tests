import ./asking { how_many }
import ./samples { book }

type Visit { knowledge: Knowledge, story: Story }

fn Visit.new() -> Visit {
  Visit { knowledge: Knowledge(proof_only([])), story: Story() }
}

// Returns the names of the chapters that this answer settles.
fn Visit.hear(edit self, line: Str, count: Size) -> Text {
  @knowledge.learn(how_many(line), count)
  @story.advance(@knowledge, book).map(piece => "{piece.chapter.name}").join(" ")
}

test "each chapter waits for its own answer" {
  var visit = Visit()
  expect visit.hear("households stayed", 1) == ""
  expect visit.hear("Thornes stayed", 4) == "family"
  expect visit.hear("people stayed for Edwin or Tom", 4) == ""
  expect visit.hear("people stayed for Tom", 0) == "for_whom"
  expect visit.hear("times did Edwin leave", 1) == ""
  expect visit.hear("times did Edwin go to sea", 1) == "fate"
  expect visit.hear("times did Edwin leave in 1930 or 1931", 1) == ""
  expect visit.hear("times did Edwin leave before 1931", 0) == "year"
  expect visit.hear("times did Ann promise Edwin to keep a lamp lit", 1) == "keeper vow"
  expect visit.hear("mothers of Edwin were named Ann", 1) == "bond"
  expect visit.hear("times did Edwin quarrel with Ann over love", 1) == ""
  expect visit.hear("times did Ann quarrel with Edwin in 1931", 1) == ""
  expect visit.hear("times did Ann quarrel with Edwin", 1) == "quarrel"
  expect visit.hear("people stayed to keep a lamp lit", 4) == ""
  expect visit.hear("people stayed", 4) == "reason"
  expect visit.hear("times did Edwin come back before 1956", 0) == ""
  expect visit.hear("times did Edwin come back in 1956", 0) == "ending"
  expect visit.story.is_finished() and visit.story.next_chapter(book) is none
}

test "what was learned early is told once it has a place" {
  var visit = Visit()
  expect visit.hear("times did Tom drown in 1940", 1) == ""
  expect visit.hear("times did Ann promise Tom to ring the bell", 1) == ""
  expect visit.hear("people stayed for Tom", 3) == "for_whom fate year keeper vow"
}

test "being no sister doesn't make someone no kin" {
  var visit = Visit()
  _ = visit.hear("people stayed for Ida", 3)
  _ = visit.hear("promises did Ann make to Ida", 1)
  expect visit.hear("sisters of Ann were named Ida", 0) == ""
  expect visit.hear("people named Ann were related to Ida", 0) == "bond"
}
