// "How many of them ...?" Adds to the last question, and keeps to those whom it counted.
import ./clauses
import ./descriptions { with_a_deed }
import ./details
import ./notebook { Notebook }
import ./outline { Outline }
import ./people
import ./rewording
import ./words { Words }

// Returns none if the phrase doesn't fit, or the bell couldn't keep to them.
pub fn narrow(take last: Outline, phrase: Str, book: Notebook) -> Text? {
  if rewording.counts_births_or_deaths(last) { last = try rewording.as_census(last, book) }
  var words = Words.new(phrase)

  // "With their parents" mustn't make the children grown.
  if words.is_ahead("", (edit rest) => people.read_kin(edit rest) is not none) {
    last = descriptions.with_young_children(last, book)
  }

  words.accept("{clauses.forms_of_be}|were made|was made|happened|occurred|took place")
  details.fit(with_a_deed(last, book), words.rest(), book)?.added()
}
