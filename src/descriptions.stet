// Reads the descriptions of people in a question, and writes them in other words.
import ./census
import ./marks { Mark }
import ./notebook { Notebook }
import ./outline { Outline, edited, marked, replacing, text_of }
import ./people { Noun, People }
import ./phrases
import ./words { Puzzle, Words }

// Puts "people" before a phrase such as "over 60".
pub fn with_a_noun(phrase: Str, book: Notebook) -> Text {
  var words = Words.new(phrase)
  if people.read_qualifier(edit words, book) is none { phrase } else { "people {phrase}" }
}

// Returns none unless the whole phrase describes people.
pub fn read(phrase: Str, book: Notebook) -> People? {
  var words = Words.new(with_a_noun(phrase, book))
  described = census.read_subject(edit words, book)
  if words.is_done() { described } else { none }
}

// Returns those who fit both. At a birth, "girls" and "women" are the same people.
pub fn both(take one: People, two: People, is_birth: Bool) -> People {
  var joined = People { ..one, filter: one.filter.intersection(two.filter) }
  if two.stage is not :any_age {
    is_first_stage = one.stage is :any_age or is_birth
    if not is_first_stage and one.stage != two.stage { fail Puzzle.contradiction }
    joined.stage = two.stage
    joined.are_called_children =
      two.are_called_children and (is_first_stage or one.are_called_children)
  }

  // Parents may turn out to be mothers, but the bell can't follow two kinships.
  if two.kin is some(kin) {
    if one.kin is some(wider) {
      is_the_same_kinship = kin.ties().all(tie => wider.ties().has(tie))
        and (two.kin_of is none or two.kin_of == one.kin_of)
      if not is_the_same_kinship { fail Puzzle.tangled }
    } else {
      joined.kin_of = two.kin_of
    }

    joined.kin = kin
  }

  if is_birth and joined.kin is not none { joined.stage = :any_age }
  if (if joined.kin is none { joined.filter } else { joined.at_the_time() }).is_impossible() {
    fail Puzzle.contradiction
  }

  joined
}

// Somebody has to fit the description.
pub fn describe(people: People, book: Notebook) -> Text {
  if people.kinship() is some(kinship) {
    kin = phrases.relatives(people.filter, kinship, :plural, book)
    return "{kin} {phrases.qualifiers(people.at_the_time(), book)}"
  }

  noun = Noun.all.first_where(
    each => each.sex == people.filter.sex() and each.stage == people.stage
  ) else panic("there's a noun for each sex and stage")
  word = if noun is :children and not people.are_called_children { "kids" } else { noun.many }
  "{word} {phrases.qualifiers(people.filter, book)}"
}

// "Children" may be young or grown, by what else the question says. These two return the same
// question, with a word that can't shift if the children are of that sort.

pub fn with_grown_children(last: Outline, book: Notebook) -> Outline {
  (mark, children) = first_children(last, book) else return last
  if_same(last, mark, People { ..children, stage: :any_age, kin: :children }, book)
}

pub fn with_young_children(last: Outline, book: Notebook) -> Outline {
  (mark, children) = first_children(last, book) else return last

  // At a birth, "children" says nothing of age.
  if last.done().first() is some(deed) and deed.kind is :birth { return last }
  if_same(last, mark, People { ..children, are_called_children: false }, book)
}

fn first_children(last: Outline, book: Notebook) -> (Mark, People)? {
  for mark in marked(last.words, :subject) + marked(last.words, :doers) {
    if read(text_of(last.words, mark), book) is some(people) and people.may_be_offspring() {
      return (mark, people)
    }
  }

  none
}

fn if_same(last: Outline, mark: Mark, people: People, book: Notebook) -> Outline {
  line = edited(last.words, [replacing(mark, describe(people, book))])
  reworded = Outline(line, book) catch _ { return last }
  if reworded.question == last.question { reworded } else { last }
}

// Those who weren't said to have done anything lived here.
pub fn with_a_deed(last: Outline, book: Notebook) -> Outline {
  if last.form() is not :census or not last.done().is_empty() { return last }
  Outline("{with_grown_children(last, book).words.text()} {last.joiner()} lived here", book)
}
