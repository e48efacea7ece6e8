import ./bell { Question }
import ./samples { book }

// Returns the last of these in full. The first is what follows "how many", and the rest follow on.
fn in_full(lines: Str) -> Text {
  var last = ""
  for line in lines.split('/') {
    last = if last == "" {
      "how many {line}"
    } else {
      (write_out(line.trim(), last, book) else panic("'{line}' is no follow-up")).line
    }

    _ = questions.parse(last, book)
  }

  last
}

fn outcome(lines: Str) -> (Question?, Puzzle?) {
  (questions.parse(in_full(lines) catch puzzle { return (none, puzzle) }, book), none)
}

// Each row has a question and its follow-ups, and then the full question that they come to.
fn check(rows: Str) {
  var wrong = List<Text>()
  for row in rows.lines() {
    (lines, some(full)) = row.cut_text(" = ") else panic("a row needs its answer")
    wanted = questions.parse("how many {full}", book)
    if outcome(lines).0 != wanted {
      wrong.push("{row}, not {in_full(lines) catch _ { "a clank" }}")
    }
  }

  expect wrong == []
}

fn check_clanks(puzzle: Puzzle, rows: Str) {
  for row in rows.lines() { expect (row, outcome(row).1) == (row, some(puzzle)) }
}

test "years, a cause or the other side replace those of the last deed, or are added" {
  check("""
    deaths / What about 1932? = deaths in 1932
    deaths in 1900 of fever / How about the 1890s or 1918? = deaths of fever in the 1890s or 1918
    deaths after 1900 and before 1920 / How many before 1880? = deaths before 1880
    deaths in 1900, / How many were of fever? = deaths of fever in 1900
    deaths of fever / what about the river / what about an accident = deaths in an accident
    deaths in the flood / what about after 1900, before 1910 = deaths between 1901 and 1909
    quarrels over land / how about money or drink = quarrels over money or drink
    quarrels over land with Tom / how many with Garths = quarrels over land with Garths
    people left in 1900 and married / what about 1910 = people left in 1900 and married in 1910
    people left in 1900 and never died in 1900 / what about 1910 = people left in 1910 and never died in 1900
    people married Garths before the age of 30 / how many to Tom = people married Tom before the age of 30
    people quarrelled with Tom in 1900 over 40 / what about 1910 = people over 40 quarrelled with Tom in 1910
    people were children in 1900 / what about 1910 = people were children in 1910
    people born to Ann / what about to Ruth = people born to Ruth
    people were rescued by Tom / what about by Ann / what about fire = people were rescued by Ann from fire
    times did Seth promise Ann / what about to Tom / how many to ring the bell = times did Seth promise Tom to ring the bell
    times did Tom and Ann quarrel / what about with Seth = times did Tom and Seth quarrel
    weddings between Garths and Raines / what about to Lodges = weddings between Garths and Lodges
    quarrels among Garths / what about with Tom = quarrels did Garths have with Tom
    rescues of Garths / what about the snow = rescues of Garths from the snow
    years did Ann live before 1900 / what about after 1900 = years did Ann live after 1900
    sons did Ann have / what about before 1900 = sons did Ann have before 1900
    people did Tom quarrel with / what about land = people did Tom quarrel with over land
    households stayed until the water came / how many for Ann = households stayed for Ann
    households had somebody who died / what about fever = households had somebody who died of fever
    """)
}

test "a cause that's part of another phrase is replaced too" {
  check("""
    people drowned in 1900 / what about fever = people died of fever in 1900
    drownings / what about fire = deaths in a fire
    people emigrated / what about the city = people left for the city
    people moved out / what about Canada = people left for Canada
    people ran away to sea / what about the war = people left for the war
    people stayed to tend Edwin's grave / what about spite = people stayed for Edwin out of spite
    promises to tend Edwin's grave / what about to Tom = promises to tend Tom's grave
    people stayed for Tom for money / what about Edwin's grave = people stayed for Edwin's grave
    """)
}

test "those who did nothing lived here" {
  check("""
    Garths / what about 1900 = Garths lived here in 1900
    children were there / how many before 1900 = children lived here before 1900
    women never left in 1900 / what about 1910 = women lived here in 1910 and never left in 1900
    households / what about 1956 = households lived here in 1956
    """)
}

test "a change that doesn't fit can't follow on" {
  check_clanks(:misfit, """
    quarrels / what about fever
    quarrels / how many of fever
    deaths / what about fever or land
    deaths / how many with Tom
    deaths / what about fever in 1918
    deaths / what about Garths in 1918
    deaths / what about births
    deaths / what about people who left and never came back
    people left / what about married
    people never left / what about Canada
    brothers did Ann have / what about 1900
    """)
}

test "a follow-up gets the clank of its unknown word, or of its full question" {
  expect in_full(
    each("deaths / what about regrets", "deaths / how many before regrets")
  ) fails :lost_at("regrets")
  expect in_full(
    each("quarrels / how many with Bob", "deaths / what about Tom or Bob")
  ) fails :lost_at("bob")
  expect in_full(each("deaths / what about", "deaths / how many before")) fails :unfinished
  expect in_full("deaths / what about 1700") fails :beyond_memory
  expect in_full("people stayed / what about 1900") fails :dated_stay
  expect in_full("people ran away to sea / what about the dam") fails :lost_at("ran")
}

test "other lines that begin with how many aren't follow-ups" {
  line = each(
    "Garths",
    "of the Garths gladly",
    "died",
    "over 60",
    "in the Garth household",
    "were there",
    "in all",
    "",
  )
  expect write_out("how many {line}", "how many deaths", book) is none
}
