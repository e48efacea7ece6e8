import ./history { Event }
import ./samples { alone, ann, between, book, edwin, tom }

const events: List<(Text, Event)> = [
  ("a", between(:over_land, 1900, ann, tom)),
  ("b", between(:over_money, 1920, ann, edwin)),
  ("c", between(:vow_grave, 1920, ann, edwin)),
  ("d", alone(:in_river, 1920, edwin)),
  ("e", alone(:of_fever, 1930, tom)),
  ("f", between(:for_grave, 1956, ann, edwin)),
  ("g", between(:from_reservoir, 1956, tom, ann)),
]

// Returns the letters of the events that the phrase matches, if all of it is read.
fn matched(phrase: Str) -> Text? {
  var words = Words.new(phrase)
  var clause = try read_verb(edit words, book, Helpers {})
  clause.read_details(edit words, book)
  if not words.is_done() { return none }
  events.filter(((_, event)) => clause.filter.matches(event)).map(each => each.0).join("")
}

expect matched(each("quarrelled", "fell out over land or money", "argued with Ann")) == "ab"
expect matched(each("quarrelled with Garths", "quarrelled in 1900 over land with Tom")) == "a"
expect matched("quarrelled after 1900 and before 1921") == "b"
expect matched(each("promised Edwin to tend a grave", "promised to tend Edwin's grave")) == "c"
expect matched(each("drowned", "died in an accident", "died aged 20", "died under 21")) == "d"
expect matched(each("died of fever or in the river", "died before the water came")) == "de"
expect matched(each("stayed until the water came", "stayed for Edwin to keep a promise")) == "f"
expect matched(each("saved Ann from the reservoir", "rescued a woman when the water came")) == "g"
expect matched(each("stayed for money", "rescued Ann before the water came", "left for sea")) == ""
expect matched(each("died of love", "died with Tom", "killed", "left Ann", "died quietly")) is none
expect matched(each("stayed in 1900", "stayed after 1950")) fails :dated_stay
