import ./asking { how_many }
import ./samples { book }

fn parts(line: Str, role: Role) -> Text {
  words = Outline("How many {line}?", book).words
  marked(words, role).map(mark => text_of(words, mark)).join("/")
}

test "each part of a question is marked" {
  line = "Garth women quarrelled with Tom or Ann over land after 1900 and before 1920 aged 30"
  expect parts(line, :subject) == "garth women"
  expect parts(line, :family) == "garth"
  expect parts(line, :other) == "with tom or ann"
  expect parts(line, :name) == "tom or ann"
  expect parts(line, :cause) == "over land"
  expect parts(line, :years) == "after 1900/and before 1920"
  expect parts(line, :age) == "aged 30"
}

expect parts("times did Tom and Ann quarrel", :doers) == "tom"
expect parts("quarrels between Tom and Ann", :partner) == "ann"
expect parts("Thorne deaths named Ann", :qualifier) == "thorne/named ann"
expect parts("people who left were children", :subject) == "people/children"
expect parts("people who left were children in 1900", :subject) == "people"

test "a reading that's given up leaves no marks" {
  expect parts("children did Ann rescue", :kin) == ""
  expect parts("Garths left", :family) == "garths"
  expect parts("Garths left", :qualifier) == ""
}

test "the form is noted, and so are the things that they did" {
  (line, form, kinds) = each(
    ("people left and never married but died", Form.census, "departure death"),
    ("people were there", Form.census, ""),
    ("people were children in 1900", Form.census, "living"),
    ("people did Tom rescue", Form.others, "rescue"),
    ("sons did Ann have", Form.relatives, "birth"),
    ("brothers did Ann have", Form.relatives, ""),
    ("years did Ann live", Form.times, "living"),
    ("weddings", Form.events, "wedding"),
  )

  outline = Outline("how many {line}", book)
  expect outline.form() == form
  expect outline.done().map(deed => deed.kind.name).join(" ") == kinds
}

test "words that are short for others are spelled out, and ask the same" {
  (short, long) = each(
    ("people were drowned", "people were died in river"),
    ("times did Tom emigrate", "times did tom departed for canada"),
    ("drownings of children", "deaths in river involving children"),
    ("people stayed for Edwin's grave", "people stayed to tend grave for edwin"),
    ("promises to tend Tom or Ann's grave", "promises to tend grave for tom or ann"),
    ("mothers rescued sons", "mothers of somebody rescued sons of somebody"),
    ("people were related to Tom", "people were relatives of tom"),
    ("people had left when the water came", "people had left before water came"),
  )

  outline = Outline("how many {short}", book)
  expect outline.words.text() == "how many {long}"
  expect outline.question == how_many(short)
}
