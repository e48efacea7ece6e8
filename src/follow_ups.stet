// Writes a follow-up out in full, from the words of the last question. The bell then reads it like
// any other.
//
// As the reader goes through a question, it notes which words are the years, the cause, the subject
// and so on (marks.stet). An Outline is the last question with those marks, and a follow-up is
// written out by replacing some of its words or adding to them (outline.stet). This module tells
// which sort of follow-up a line is, and hands it on:
//
//   "How many of them left?"    subsets.stet adds a deed or a description, or has details added.
//   "What about the Garths?"    swaps.stet puts in other people.
//   "How many before 1900?"     details.stet fits years, a cause or the other side to a deed. It
//   "What about fever?"         replaces those that were there, except after "of them".
//
// Those three share two helpers. descriptions.stet reads, joins and words descriptions of people.
// rewording.stet turns "people did Tom quarrel with" into "people quarrelled with Tom", which can
// take another deed.
import ./census
import ./clauses
import ./descriptions { with_a_deed }
import ./details
import ./notebook { Notebook }
import ./outline { Outline }
import ./people
import ./questions
import ./still
import ./subsets
import ./swaps
import ./words { Puzzle, Words }

// `is_among_last` is true of "how many of them", which mustn't count anyone new.
pub data FollowUp { line: Text, is_among_last: Bool }

// Returns none if the line isn't a follow-up. `last` is a question that the bell can read.
pub fn write_out(line: Str, last: Str, book: Notebook) -> FollowUp? {
  var words = questions.split(line, book)
  is_among_last = words.accept("how many of them|how many of those")
  full = if is_among_last {
    subsets.narrow(Outline(last, book), words.rest(), book)
  } else if words.accept("what about|how about") {
    what_about(Outline(last, book), words.rest(), book)
  } else if words.accept("how many|how many were|how many was")
      and clauses.is_detail_next(words, book) {
    details.fit(with_a_deed(Outline(last, book), book), words.rest(), book)?.swapped(book)
  } else {
    return none
  }

  FollowUp { line: full else fail misfit(words, book), is_among_last }
}

fn what_about(last: Outline, phrase: Str, book: Notebook) -> Text? {
  with_deed = with_a_deed(last, book)
  if details.fit(with_deed, phrase, book) is some(fitted) { return fitted.swapped(book) }
  if descriptions.read(phrase, book) is some(described) {
    return swaps.swap(last, phrase, described, book)
  }

  details.fit_bare(with_deed, phrase, book)?.swapped(book)
}

// These can't end a question.
const joining_words = "and|but|or|who|that|which|not|never|between|among|within|involving|'s"
  + "|{still.word}"
  + "|{census.had_somebody}|{census.had_nobody}|{clauses.forms_of_be}|{clauses.forms_of_do}|had"

// Says why a follow-up couldn't be written out: it has a word that the bell can't read anywhere, or
// else it doesn't fit the last question.
fn misfit(take words: Words, book: Notebook) -> Puzzle {
  loop {
    is_whole = clauses.skip_phrase(edit words, book)
      or people.read_people(edit words, book) is not none
      or words.accept(questions.units())
    if is_whole and words.is_done() { return :misfit }
    if not is_whole and not clauses.skip_link(edit words) and not words.accept(joining_words) {
      return words.puzzle()
    }
  }
}
