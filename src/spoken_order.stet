// The order in which the boatman says the parts of a question:
//
// 1. A kinship that he can call them by: "two sons of Ann".
// 2. What they did, in the order that it was asked, apart from the last of it: "who married".
// 3. A kinship that was given a year of its own: "and were fathers in 1920".
// 4. What they never did: "and never quarrelled".
// 5. The main deed, which is the last thing that they did: "and left".
// 6. That they "never came back" from the main deed.
//
// A return is from the nearest leaving before it, so a "never came back" mustn't change sides with
// a leaving. That's the reason for 6, and why one that was asked before a leaving in 2 stays there.
//
// `arrange` puts a question's conditions in this order as it's read, so two wordings that get the
// same sentence are one question. `title` and `recite` take them out again.
import ./bell { Condition, Question, Unit }

// `deeds` are what they did and never did, in the order that it was asked.
pub fn arrange(
  unit: Unit,
  deeds: [Condition],
  kinship: Condition?,
  has_own_year: Bool,
) -> Question {
  main_at = deeds.find_last_where(deed => not deed.is_negated) else panic("they did something")
  (before_main, main, after_main) = (deeds[..main_at], deeds[main_at], deeds[main_at + 1..])
  (done, nevers) = set_nevers_aside(before_main)
  is_leaving = main.is_leaving()
  later_nevers = after_main.filter(deed => not (is_leaving and deed.is_return()))
  closing = after_main.filter(deed => is_leaving and deed.is_return())

  related: List<Condition> = if kinship is some(condition) { [condition] } else { [] }
  opening = if has_own_year { done + related } else { related + done }
  Question {
    unit,
    filter: main.wanted(),
    conditions: opening + nevers + later_nevers + closing,
    after: main.after,
    closing_count: closing.size,
  }
}

// Returns the deeds that are said in 2, and those that are said in 4.
fn set_nevers_aside(deeds: [Condition]) -> (List<Condition>, List<Condition>) {
  last_leaving = deeds.find_last_where(deed => deed.is_leaving())
  var done = List<Condition>(), nevers = List<Condition>(), before_leaving = List<Condition>()
  for at, deed in deeds {
    if not deed.is_negated {
      if deed.is_leaving() { done.append(replace(edit before_leaving, [])) }
      done.push(deed)
    } else if deed.is_return() and last_leaving is some(leaving_at) and at < leaving_at {
      before_leaving.push(deed)
    } else {
      nevers.push(deed)
    }
  }

  (done, nevers)
}

// Returns the kinship that he calls them by. "Sons of Ann died" reads better than "males who were
// children of Ann died".
pub fn title(question: Question) -> read Condition? {
  first = try question.conditions.first()
  if first.filter.is_of_kind(:kinship) { first } else { none }
}

// Words all but the title. Returns the clauses that describe them, and the one to end with.
pub fn recite(
  question: Question,
  take main: Text,
  word: fn(Condition) -> Text,
) -> (List<Text>, Text) {
  var said = question.conditions[Int(title(question) is not none)..].map(each => word(each))
  said.insert(said.size - question.closing_count, main)
  last = said.remove(said.size - 1)
  (said, last)
}
