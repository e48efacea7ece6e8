import ./history { Party }
import ./samples { alone, ann, book, edwin, tom }

const girl = Party { person: 3, name: none, household: 0, sex: :female, age: 15, tie: :child }

fn read_whole(phrase: Str) -> People? {
  var words = Words.new(phrase)
  people = try read_people(edit words, book)
  if words.is_done() { people } else { none }
}

// Returns the initial of each sample person whom the phrase describes.
fn described(phrase: Str) -> Text? {
  filter = try (try read_whole(phrase)).in_event()
  everyone = [("A", ann), ("E", edwin), ("T", tom), ("G", girl)]
  everyone.filter(((_, who)) => filter.fits(alone(:lived, 1900, who))).map(each => each.0).join("")
}

expect described(each("people", "anyone", "Thornes or Garths")) == "AETG"
expect described(each("Ann", "Ann Thorne", "women", "people over 49", "Thornes aged 50")) == "A"
expect described(each("Ann, Tom or Ida", "people named Ann or Tom", "people aged 30 to 50")) == "AT"

expect described(each("the Thornes", "the Thorne family", "members of the Thorne household"))
  == "AEG"

expect described(each("Thorne men", "men in the Thorne household", "males under 30")) == "E"
expect described(each("children", "girls", "her daughter", "their child", "a relative")) == "G"
expect described(each("his son", "boys", "people over 50")) == ""
expect described(each("Ann Garth", "Bob", "Ann and Tom", "tall men", "Ann's sons")) is none

test "someone's children are found by kinship, whatever their age" {
  people = read_whole(each("Ann's children", "children of Ann Thorne")) else panic("unread")
  kinship = people.kinship() else panic("no kinship")
  son = Party { ..edwin, tie: :child }
  expect people.stage == :any_age
  expect kinship.matches(samples.between(:related, 1900, Party { ..ann, tie: :parent }, son))
  expect not kinship.matches(samples.between(:related, 1900, Party { ..tom, tie: :parent }, son))
}
