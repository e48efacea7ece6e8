// Reads the phrases that name years, such as "in the 1890s" and "after 1900".
import ./history { Year, first_year, flood_year }
import ./words { Puzzle, Words }

// Both ends are included. They may lie outside the bell's memory.
pub data Span { first: Int, last: Int }

// Returns those that the bell remembers, or if there are none, the nearest to them.
fn Span.years(self) -> List<Int> {
  (first, last) = (first_year.clamp(@first, @last), flood_year.clamp(@first, @last))
  List.filled_by(last - first + 1, offset => first + offset)
}

pub fn Span.has_start(self) -> Bool { self != until(@last) }

pub const the_flood = "when water came|when water rose|when village drowned|at end"
pub const before_the_flood = "before water came|before flood"
pub const to_the_end = "until water came|till water came|until end|to end|until 1956"

pub const prepositions =
  "in|during|before|after|earlier than|later than|by|up to|since|between|from"

// Stands where no year could be put to a phrase such as "after Mabel died".
pub table Blank | word: Text | puzzle: Puzzle {
  unknown       | "<year>"   | :no_year
  ambiguous     | "<whose>"  | :whose_detail
}

// Returns none if no such phrase comes next.
pub fn read_years(edit words: Words) -> List<Year>? {
  remembered(read_spans(edit words, (edit item, is_first) => read_span(edit item, is_first)))
}

// Reads a list of spans, and returns the years that they name. `reader` is told which is the first.
pub fn read_spans(edit words: Words, reader: fn(edit Words, Bool) -> Span?) -> List<Int> {
  var is_first = true, blank: Blank? = none
  named = words.accept_list((edit item) => {
    span = reader(edit item, is_first) else {
      blank = Blank.all.first_where(each => item.is_next(each.word))
      return List<Int>()
    }

    is_first = false
    span.years()
  })

  if blank is some(found) { fail found.puzzle }
  named
}

// Returns those of the years that the bell remembers, in order, or none if no year was named.
pub fn remembered(named: [Int]) -> List<Year>? {
  if named.is_empty() { return none }
  var years = List<Year>()
  for year in first_year..=flood_year {
    if named.has(year) { years.push(year) }
  }

  if years.is_empty() { fail Puzzle.beyond_memory }
  years
}

// Only the first item in "in 1900, 1905 or 1910" needs its preposition.
pub fn read_span(edit words: Words, needs_preposition: Bool) -> Span? {
  if words.accept("{the_flood}|in last year") {
    return Span { first: flood_year, last: flood_year }
  }

  if words.accept("before|earlier than") { return until((try read_period(edit words)).first - 1) }
  if words.accept("after|later than") { return since((try read_period(edit words)).last + 1) }
  if words.accept("by|up to|in or before") { return until((try read_period(edit words)).last) }
  if words.accept("since|in or after") { return since((try read_period(edit words)).first) }
  if words.accept("between") { return read_range(edit words, "and|-") }
  if words.accept("from") { return read_range(edit words, "to|until|through|-") }
  if not words.accept("in|during") and needs_preposition { return none }
  period = try read_period(edit words)
  if words.accept("or earlier") { return until(period.last) }
  if words.accept("or later") { return since(period.first) }
  end = words.attempt((edit rest) => if rest.accept("to|-") {
    read_period(edit rest)
  } else {
    none
  })

  if end is some(last) { range(period, last) } else { period }
}

fn until(last: Int) -> Span { Span { first: Int.min_value(), last } }

fn since(first: Int) -> Span { Span { first, last: Int.max_value() } }

fn range(start: Span, end: Span) -> Span? {
  if start.first <= end.last { Span { first: start.first, last: end.last } } else { none }
}

fn read_range(edit words: Words, joiner: Str) -> Span? {
  start = try read_period(edit words)
  if not words.accept(joiner) { return none }
  range(start, try read_period(edit words))
}

// Reads a year or a decade. "The 1900s" are ten years, and "the 1800s" a hundred. It has to be
// written in full, since "after 30" may be an age.
pub fn read_period(edit words: Words) -> Span? {
  words.accept("year")
  if words.accept_number(fewest_digits: 4) is some(year) { return Span { first: year, last: year } }
  first = try words.accept_number("s", fewest_digits: 4)
  if first % 10 != 0 { return none }
  Span { first, last: first + if first == 1800 { 99 } else { 9 } }
}
