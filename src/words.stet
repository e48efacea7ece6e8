// Splits a question into words, and reads them a phrase at a time.
import ./marks { Deed, Mark, Role }

// Why the bell can't understand a question.
pub type Puzzle =
  | not_how_many
  | lost_at(Text)  // the first word that made no sense where it stood
  | unfinished
  | beyond_memory  // It's about years that the bell didn't see.
  | contradiction  // Nothing could fit it, as with "boys aged 40".
  | needs_sums     // It asks for an age or a span of time.
  | parents_age    // It asks how old a parent was at a birth.
  | dated_stay     // It asks who stayed in some year before the last.
  | no_year        // It's dated by somebody's life, and no year can be put to that.
  | whose_detail   // An age or a year could be part of that life, or of the question.
  | whose          // A family word says who did it, but nothing says whose family.
  | pronoun        // "His", "her" or "their" looks back to an earlier question.
  | tangled        // Each part makes sense, but the bell can't count them together.
  | misfit         // It's a follow-up that doesn't fit the last question.

pub type Words {
  pub readonly words: List<Text>,
  pub readonly at: Size = 0,
  furthest: Size = 0,
  pub readonly marks: List<Mark> = [],
  pub readonly deeds: List<Deed> = [],
}

// Case, articles and the closing punctuation mean nothing to the bell. Everything else is kept, so
// that a word it doesn't know can't be passed over.
pub fn Words.new(line: Str) -> Words {
  var text = "{line.lower_ascii().trim().trim_chars(closing_marks)} ".replace("’", "'")
  for (from, to) in spacings { text = text.replace(from, to) }
  words = text.words().filter(word => word is not "the" | "a" | "an")
  Words { words: words.map(word => "{word}") }
}

const closing_marks = ascii_set("?!.\" ")

const spacings: List<(Text, Text)> = [
  ("n't ", " not "),
  ("'s ", " 's "),
  ("s' ", "s 's "),
  (",", " , "),
  ("-", " - "),
  ("–", " - "),
]

pub fn Words.is_done(self) -> Bool { @at == @words.size }

pub fn Words.has(self, word: Str) -> Bool { @words.any(each => each == word) }

pub fn Words.add_mark(edit self, take mark: Mark) { @marks.push(mark) }

pub fn Words.add_deed(edit self, take deed: Deed) { @deeds.push(deed) }

// Notes what the words that were read since `start` are.
pub fn Words.mark(edit self, take role: Role, start: Size) {
  @add_mark(Mark { role, start, end: @at })
}

pub fn Words.text(self) -> Text { @words.join(" ") }

pub fn Words.since(self, start: Size) -> Text { @words[start..@at].join(" ") }

pub fn Words.rest(self) -> Text { @words[@at..].join(" ") }

pub fn Words.skip(edit self) { @at += 1 }

fn Words.go_back(edit self, position: Size) {
  @furthest = max(@furthest, @at)
  @at = position
}

// Blames the word that stopped the reading which got furthest.
pub fn Words.puzzle(self) -> Puzzle {
  if @words.get(max(@at, @furthest)) is some(word) { :lost_at(word) } else { :unfinished }
}

// `phrases` lists alternatives, as in "left|went away". Returns the number of words in the longest
// one that comes next, or 0 if none does.
pub fn Words.match_size(self, phrases: Str) -> Size {
  var longest: Size = 0
  for phrase in phrases.split('|') {
    wanted = phrase.words().list()
    coming = @words[@at..].first_items(wanted.size)
    if coming.size == wanted.size and coming.join(" ") == phrase {
      longest = max(longest, wanted.size)
    }
  }

  longest
}

pub fn Words.is_next(self, phrases: Str) -> Bool { @match_size(phrases) > 0 }

// Whether `reader` finds something anywhere in the words to come, before any of `stops`.
pub fn Words.is_ahead(self, stops: Str, reader: fn(edit Words) -> Bool) -> Bool {
  var rest = copy self
  for at in @at..@words.size {
    rest.at = at
    if rest.is_next(stops) { break }
    if reader(edit rest) { return true }
  }

  false
}

pub fn Words.accept(edit self, phrases: Str) -> ignorable Bool {
  size = @match_size(phrases)
  @at += size
  size > 0
}

// Reads the longest phrase that any of the choices has, and returns each choice that has it.
pub fn Words.accept_among<T: Copy>(edit self, choices: [T], phrases: fn(T) -> Text) -> List<T> {
  sizes = choices.map(choice => @match_size(phrases(choice)))
  longest = sizes.max() else return []
  var found = List<T>()
  for at, choice in choices {
    if longest > 0 and sizes[at] == longest { found.push(choice) }
  }

  @at += longest
  found
}

// Reads a number that's written in digits and followed by `suffix`.
pub fn Words.accept_number(edit self, suffix: Str = "", fewest_digits: Size = 1) -> Size? {
  digits = try (try @words.get(@at)).strip_suffix(suffix)
  if digits.size < fewest_digits { return none }
  number = try Size.of(try digits.parse_digits(10))
  @at += 1
  number
}

// How much had been read and marked at some point.
data Bookmark { at: Size, marks: Size, deeds: Size }

fn Words.bookmark(self) -> Bookmark { Bookmark { at: @at, marks: @marks.size, deeds: @deeds.size } }

// Puts back the words that were read since the bookmark, and forgets their marks.
fn Words.put_back(edit self, bookmark: Bookmark) {
  @go_back(bookmark.at)
  @marks.truncate(bookmark.marks)
  @deeds.truncate(bookmark.deeds)
}

// Returns what `reader` finds. If it finds nothing, the words that it read are put back.
pub fn Words.attempt<T>(edit self, reader: fn(edit Words) -> T?) -> T? {
  start = @bookmark()
  found = reader(edit self)
  if found is none { @put_back(start) }
  found
}

// Whether `reader` finds something next. The words that it read are put back.
pub fn Words.peek(edit self, reader: fn(edit Words) -> Bool) -> Bool {
  start = @bookmark()
  is_found = reader(edit self)
  @put_back(start)
  is_found
}

// Makes an attempt, and marks what it reads.
pub fn Words.attempt_as<T>(edit self, take role: Role, reader: fn(edit Words) -> T?) -> T? {
  start = @at
  found = @attempt(reader)
  if found is not none { @mark(role, start) }
  found
}

// Reads "x", "x or y" or "x, y or z", and joins what `reader` finds for each. It finds nothing
// where there's no item. In "after 1900, before 1910" the two overlap and no "or" joins them, so
// the second is no alternative, and is left to be read as a detail of its own.
pub fn Words.accept_list<T: Equal>(edit self, reader: fn(edit Words) -> List<T>) -> List<T> {
  var found = List<T>(), end = @at, is_after_or = false
  loop {
    items = reader(edit self)
    if items.is_empty() { break }
    if not is_after_or and not @is_next("or|, or") and items.any(item => found.has(item)) { break }
    found.append(items)
    end = @at
    is_after_or = @accept("or|, or")
    if not is_after_or and not @accept(",") { break }
  }

  @go_back(end)
  found
}
