// Reads the phrases that name years, such as "in the 1890s" and "after 1900".
import ./history { Year, first_year, flood_year }
import ./words { Puzzle, Words }

// Both ends are included. They may lie outside the bell's memory.
pub data Span { first: Int, last: Int }

// Returns those that the bell remembers, or if there are none, the nearest to them.
fn Span.years(self) -> List<Int> {
  (first, last) = (first_year.clamp(@first, @last), flood_year.clamp(@first, @last))
  List.filled_by(last - first + 1, offset => first + offset)
}

pub const the_flood = "when water came|when water rose|when village drowned|at end"

pub const prepositions =
  "in|during|before|after|earlier than|later than|by|up to|since|between|from"

// Stands where no year could be put to a phrase such as "after Mabel died".
pub table Blank | word: Text | puzzle: Puzzle {
  unknown       | "<year>"   | :no_year
  ambiguous     | "<whose>"  | :whose_detail
}

// Returns none if no such phrase comes next. What was "still" so by a year was so in that year, and
// the years before it would take in the dead and gone.
pub fn read_years(edit words: Words, is_still: Bool = false) -> List<Year>? {
  var is_first = true, blank: Blank? = none, reaches_back = false
  named = words.accept_list((edit item) => {
    span = read_span(edit item, is_first, is_still) else {
      blank = Blank.all.first_where(each => item.is_next(each.word))
      return List<Int>()
    }

    is_first = false
    if span == until(span.last) { reaches_back = true }
    span.years()
  })

  if blank is some(found) { fail found.puzzle }
  if named.is_empty() { return none }
  if is_still and reaches_back { fail Puzzle.lost_at("still") }
  var years = List<Year>()
  for year in first_year..=flood_year {
    if named.has(year) { years.push(year) }
  }

  if years.is_empty() { fail Puzzle.beyond_memory }
  years
}

// Only the first item in "in 1900, 1905 or 1910" needs its preposition.
fn read_span(edit words: Words, needs_preposition: Bool, is_still: Bool) -> Span? {
  if words.accept("{the_flood}|in last year") {
    return Span { first: flood_year, last: flood_year }
  }

  if is_still and words.accept("by") { return read_period(edit words) }
  if words.accept("before|earlier than") { return until((try read_period(edit words)).first - 1) }
  if words.accept("after|later than") { return since((try read_period(edit words)).last + 1) }
  if words.accept("by|up to|in or before") { return until((try read_period(edit words)).last) }
  if words.accept("since|in or after") { return since((try read_period(edit words)).first) }
  if words.accept("between") { return read_range(edit words, "and|-") }
  if words.accept("from") { return read_range(edit words, "to|until|through|-") }
  if not words.accept("in|during") and needs_preposition { return none }
  period = try read_period(edit words)
  if words.accept("or earlier") { return until(period.last) }
  if words.accept("or later") { return since(period.first) }
  end = words.attempt((edit rest) => if rest.accept("to|-") {
    read_period(edit rest)
  } else {
    none
  })

  if end is some(last) { range(period, last) } else { period }
}

fn until(last: Int) -> Span { Span { first: Int.min_value(), last } }

fn since(first: Int) -> Span { Span { first, last: Int.max_value() } }

fn range(start: Span, end: Span) -> Span? {
  if start.first <= end.last { Span { first: start.first, last: end.last } } else { none }
}

fn read_range(edit words: Words, joiner: Str) -> Span? {
  start = try read_period(edit words)
  if not words.accept(joiner) { return none }
  range(start, try read_period(edit words))
}

// Reads a year or a decade. "The 1900s" are ten years, and "the 1800s" a hundred. It has to be
// written in full, since "after 30" may be an age.
pub fn read_period(edit words: Words) -> Span? {
  words.accept("year")
  if words.accept_number(fewest_digits: 4) is some(year) { return Span { first: year, last: year } }
  first = try words.accept_number("s", fewest_digits: 4)
  if first % 10 != 0 { return none }
  Span { first, last: first + if first == 1800 { 99 } else { 9 } }
}
