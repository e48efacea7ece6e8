// The boatman's memory of what has happened in the village.
import ./bell { Condition, Question }
import ./filter { Filter }

data Entry { question: Question, count: Size, sentence: Text }

pub type Chronicle { entries: List<Entry> = [] }

pub fn Chronicle.new() -> Chronicle { Chronicle {} }

// Only what happened is kept. A sharper entry about the same events replaces a vaguer one.
pub fn Chronicle.add(edit self, take question: Question, count: Size, take sentence: Text) {
  entry = Entry { question, count, sentence }
  if count == 0 or @entries.any(kept => kept.sharpens(entry)) { return }
  @entries.retain(kept => not entry.sharpens(kept))
  @entries.push(entry)
}

fn Entry.sharpens(self, other: Entry) -> Bool {
  @count == other.count
    and @question.unit == other.question.unit
    and @question.closing_count == other.question.closing_count
    and are_as_sharp(@question.conditions, other.question.conditions)
    and @question.filter.is_within(other.question.filter)
}

// Whether they're the same conditions, about people who are described at least as closely.
fn are_as_sharp(conditions: [Condition], others: [Condition]) -> Bool {
  if conditions.size != others.size { return false }
  for at, condition in conditions {
    other = others[at]
    if condition.filter != other.filter or condition.is_negated != other.is_negated { return false }
    if not is_within(condition.subject, other.subject) { return false }
    if not is_within(condition.as_of, other.as_of) { return false }

    // Fewer departures may leave more who never came back.
    if condition.is_negated and condition.after != other.after { return false }
  }

  true
}

fn is_within(narrow: Filter?, wide: Filter?) -> Bool {
  outer = wide else return true
  narrow is some(inner) and inner.is_within(outer)
}

// Returns a paragraph for each decade, and then one for whatever spans several. It leaves out the
// lone events that are `told` elsewhere.
pub fn Chronicle.paragraphs(self, told: [Filter]) -> List<Text> {
  in_order = @entries
    .filter(entry => entry.count > 1 or not told.any(each => each.is_within(entry.question.filter)))
    .map(entry => (period(entry.question.filter), entry.sentence))
    .sorted_by(((years, _)) => (decade(years) else Int.max_value(), years))
  in_order.chunks_by(((years, _)) => decade(years)).map(chunk => {
    heading = if decade(chunk[0].0) is some(start) { "The {start}s" } else { "Over the years" }
    "{heading}. {chunk.map(each => each.1).join(" ")}"
  })
}

fn period(filter: Filter) -> (Int, Int) {
  years = filter.years()
  (years[0], years[years.size - 1])
}

fn decade(years: (Int, Int)) -> Int? {
  if years.0 / 10 == years.1 / 10 { years.0 / 10 * 10 } else { none }
}
