import ./asking { Outcome, how_many, outcome }
import ./samples { book }
import ./visits { after_asking, check_visit, reply }

// Returns the last of these in full. The first is what follows "how many", and the rest follow on.
fn in_full(lines: Str) -> Text {
  var last = ""
  for line in lines.split('/') {
    last = if last == "" {
      "how many {line}"
    } else {
      (write_out(line.trim(), last, book) else panic("'{line}' is no follow-up")).line
    }

    _ = questions.parse(last, book)
  }

  last
}

fn followed(lines: Str) -> Outcome { outcome(() => questions.parse(in_full(lines), book)) }

// Each row has a question and its follow-ups, and then the full question that they come to.
fn check(rows: Str) {
  var wrong = List<Text>()
  for row in rows.lines() {
    (lines, some(full)) = row.cut_text(" = ") else panic("a row needs its answer")
    if followed(lines) != :asks(how_many(full)) {
      wrong.push("{row}, not {in_full(lines) catch _ { "a clank" }}")
    }
  }

  expect wrong == []
}

fn check_clanks(puzzle: Puzzle, rows: Str) {
  for row in rows.lines() { expect (row, followed(row)) == (row, Outcome.clanks(puzzle)) }
}

test "years, a cause or the other side replace those of the last deed, or are added" {
  check("""
    deaths / What about 1932? = deaths in 1932
    deaths in 1900 of fever / How about the 1890s or 1918? = deaths of fever in the 1890s or 1918
    deaths after 1900 and before 1920 / How many before 1880? = deaths before 1880
    deaths in 1900, / How many were of fever? = deaths of fever in 1900
    deaths of fever / what about the river / what about an accident = deaths in an accident
    deaths in the flood / what about after 1900, before 1910 = deaths between 1901 and 1909
    quarrels over land / how about money or drink = quarrels over money or drink
    quarrels over land with Tom / how many with Garths = quarrels over land with Garths
    people left in 1900 and married / what about 1910 = people left in 1900 and married in 1910
    people left in 1900 and never died in 1900 / what about 1910 = people left in 1910 and never died in 1900
    people married Garths before the age of 30 / how many to Tom = people married Tom before the age of 30
    people quarrelled with Tom in 1900 over 40 / what about 1910 = people over 40 quarrelled with Tom in 1910
    people were children in 1900 / what about 1910 = people were children in 1910
    people born to Ann / what about to Ruth = people born to Ruth
    people were rescued by Tom / what about by Ann / what about fire = people were rescued by Ann from fire
    times did Seth promise Ann / what about to Tom / how many to ring the bell = times did Seth promise Tom to ring the bell
    times did Tom and Ann quarrel / what about with Seth = times did Tom and Seth quarrel
    weddings between Garths and Raines / what about to Lodges = weddings between Garths and Lodges
    quarrels among Garths / what about with Tom = quarrels did Garths have with Tom
    promises among Garths / what about to Ann = promises by Garths to Ann
    rescues of Garths / what about the snow = rescues of Garths from the snow
    years did Ann live before 1900 / what about after 1900 = years did Ann live after 1900
    sons did Ann have / what about before 1900 = sons did Ann have before 1900
    people did Tom quarrel with / what about land = people did Tom quarrel with over land
    households stayed until the water came / how many for Ann = households stayed for Ann
    households had somebody who died / what about fever = households had somebody who died of fever
    """)
}

test "the other side is found where it comes before the verb, or after by" {
  check("""
    people did Tom quarrel with in 1900 / what about with Ann = people did Ann quarrel with in 1900
    households did Tom marry / what about to Ann = households did Ann marry
    people did Tom rescue / what about by Ann = people did Ann rescue
    promises were made to Ann / how many by Seth / what about by Tom = times did Tom promise Ann
    """)
  check_clanks(:misfit, "brothers did Tom quarrel with / what about with Ann")
}

test "a cause that's part of another phrase is replaced too" {
  check("""
    people drowned in 1900 / what about fever = people died of fever in 1900
    drownings / what about fire = deaths in a fire
    people emigrated / what about the city = people left for the city
    people moved out / what about Canada = people left for Canada
    people ran away to sea / what about the war = people left for the war
    people stayed to tend Edwin's grave / what about spite = people stayed for Edwin out of spite
    promises to tend Edwin's grave / what about to Tom = promises to tend Tom's grave
    people stayed for Tom for money / what about Edwin's grave = people stayed for Edwin's grave
    """)
}

test "those who did nothing lived here" {
  check("""
    Garths / what about 1900 = Garths lived here in 1900
    children were there / how many before 1900 = children lived here before 1900
    women never left in 1900 / what about 1910 = women lived here in 1910 and never left in 1900
    households / what about 1956 = households lived here in 1956
    """)
}

test "a name, a family or a family word replaces the first of its sort" {
  check("""
    times did Seth promise Ann / what about Tom = times did Tom promise Ann
    promises were made to Ann by Seth / what about Tom or Ida = promises by Seth to Tom or Ida
    people stayed for Seth or Tom / what about Ann Thorne = people stayed for Ann
    people stayed to tend Edwin's grave / what about Tom = people stayed to tend Tom's grave
    of Ann's sons never married Tom / what about Ruth = of Ruth's sons never married Tom
    Garth women married Raines / how about the Lodge family = Lodge women married Raines
    people who married Garths were Raines / what about Lodges = Raines married Lodges
    Thornes and Garths stayed / what about the Raines = Raines stayed
    Thorne deaths / what about in the Garth household = Garth deaths
    parents of Seth were named Edwin / what about children = children of Seth were named Edwin
    sons did Ann have / what about daughters = daughters did Ann have
    mothers left / what about children = children of somebody left
    people were related to Tom / what about sisters = sisters of Tom
    times did Tom quarrel with a brother / what about children = times did Tom quarrel with his children
    times did Tom quarrel with his brother / what about his wife = times did Tom quarrel with his wife
    children quarrelled with their parents / what about sons = sons quarrelled with their parents
    children left and rescued their parents / what about sons = children left and rescued their sons
    """)
}

test "with none of its sort it replaces those who did the thing, as any description does" {
  check("""
    households stayed / what about the Garths = Garths stayed
    households had somebody who drowned and that had nobody who left / what about men = men drowned and never left
    Garth women over 60 died / what about children = children died
    Garths married Raines / what about Lodge men = Lodge men married Raines
    Garths died / what about Tom = people named Tom died
    women left / what about Tom's sons = sons of Tom left
    people who died were children / what about women = women died
    people were children in 1900 / what about women = women lived here in 1900
    parents of Seth were named Edwin / what about the Garths = Garths were named Edwin
    people died over 60 / what about women = women died over 60
    people died over 60 / what about under 5 = people under 5 died
    people were rescued by Tom / what about women = women were rescued by Tom
    people did Tom quarrel with / what about the Garths = people did Garths quarrel with
    times did Tom and Ann quarrel / what about men = times did men and Ann quarrel
    years did Ann live / what about the Garths = years did Garths live
    sons did Ann have / what about the Garths = sons did the Garths have
    quarrels over land / what about Tom = quarrels did Tom have over land
    promises were made to Tom / what about women = promises were made to Tom by women
    rescues of Garths / what about Tom = times did Tom rescue Garths
    births / what about girls = births of girls
    Thorne deaths over 60 / what about women = deaths of women
    deaths of children / what about Garth women = Garth women died
    """)
}

test "children are young or grown as they would be in the full question" {
  check("""
    children quarrelled with their parents / what about 1900 / what about with Tom = kids quarrelled with Tom in 1900
    children quarrelled / what about with their parents = children quarrelled with their parents
    children never quarrelled with their parents / what about 1900 = children of somebody lived here in 1900 and never quarrelled with their parents
    """)
}

test "the bell can't tell whose his sons are in a follow-up either" {
  last = each("mothers left", "sons of Ann died", "times did Seth promise Ann", "deaths")
  expect in_full("{last} / what about his sons") fails :pronoun
}

test "a change that doesn't fit can't follow on" {
  check_clanks(:misfit, """
    quarrels / what about fever
    quarrels / how many of fever
    deaths / what about fever or land
    deaths / how many with Tom
    deaths / what about fever in 1918
    deaths / what about Garths in 1918
    deaths / what about births
    deaths / what about people who left and never came back
    people left / what about married
    people never left / what about Canada
    brothers did Ann have / what about 1900
    brothers did Ann have / what about women
    """)
}

test "a follow-up gets the clank of its unknown word, or of its full question" {
  expect in_full(
    each("deaths / what about regrets", "deaths / how many before regrets")
  ) fails :lost_at("regrets")
  expect in_full(
    each("quarrels / how many with Bob", "deaths / what about Tom or Bob")
  ) fails :lost_at("bob")
  expect in_full(each("deaths / what about", "deaths / how many before")) fails :unfinished
  expect in_full("deaths / what about 1700") fails :beyond_memory
  expect in_full("people stayed / what about 1900") fails :dated_stay
  expect in_full("people ran away to sea / what about the dam") fails :lost_at("ran")
}

test "other lines that begin with how many aren't follow-ups" {
  line = each(
    "Garths",
    "of the Garths gladly",
    "died",
    "over 60",
    "in the Garth household",
    "were there",
    "in all",
    "",
  )
  expect write_out("how many {line}", "how many deaths", book) is none
}

test "years, a cause or the other side narrow the last thing that they did" {
  check("""
    quarrels / how many of them were over land / how many of those before 1900 = quarrels over land before 1900
    quarrels after 1880 / how many of them before 1920 = quarrels between 1881 and 1919
    quarrels in 1900 or 1910, / how many of them took place in 1910 or 1920 = quarrels in 1910
    quarrels with Garths / how many of them with women over land = quarrels with Garth women over land
    promises / how many of them were made to Ann / how many of those were by Seth = times did Seth promise Ann
    rescues / how many of them were of Garths = rescues of Garths
    births / how many of them to Ann = people were born to Ann
    times did Tom leave / how many of them were for Canada = times did Tom leave for Canada
    years did Ann live / how many of them were before 1900 = years did Ann live before 1900
    people married and left and never died / how many of them in 1900 = people married and left in 1900 and never died
    children were there / how many of them in 1900 = children lived here in 1900
    people did Garths marry / how many of them to men = people married Garth men
    sons did Ann have / how many of them before 1900 = sons did Ann have before 1900
    households left / how many of them because of the dam in 1955 = households left in 1955
    """)
}

test "of them keeps young children young" {
  check("""
    children quarrelled / how many of them with their parents = kids quarrelled with their parents
    Garth children did people over 40 quarrel with / how many of them with their parents = Garth kids quarrelled with their parents over 40
    times did a child quarrel / how many of them with a parent = times did kids quarrel with a parent
    children quarrelled with their parents / how many of them with their mothers = children quarrelled with their mothers
    """)
}

test "details that don't fit, or would count others, can't follow on" {
  check_clanks(:misfit, """
    quarrels / how many of them were of fever
    people left / how many of them with Tom
    people never left / how many of them for Canada
    people moved out / how many of them for Canada
    households left / how many of them for Canada or because of the dam
    people married / how many of them were in 1900 and left
    """)
  expect in_full("deaths in 1900 / how many of them in 1910") fails :contradiction
  expect in_full("deaths / how many of them were of boredom") fails :lost_at("boredom")
  expect in_full("deaths / how many of them") fails :unfinished
}

test "a description is judged as if the question had begun with it" {
  check("""
    people lived here in 1900 and left / how many of them were children / how many of those were girls = girls lived here in 1900 and left
    women married and died / how many of them were over 60 / how many of them Garths = Garth women over 60 married and died
    people who died were children / how many of them were in the Garth household = Garth children died
    people born before 1900 died / how many of them over 60 = people over 60 born before 1900 died
    children were born / how many of them were women = females were born
    deaths of fever / how many of them were children = children died of fever
    births of girls / how many of them were mothers = mothers were born
    Garths / how many of them were named Tom or Ann = Garths named Tom or Ann
    women left / how many of them were mothers = women who left were mothers
    parents left / how many of them were mothers = mothers left
    children did Ann have before 1900 / how many of them were sons = sons did Ann have before 1900
    children did Ann have / how many of them were girls = daughters of Ann under 16
    relatives did Ann have / how many of them were women = women were relatives of Ann
    relatives of Tom / how many of them were sisters = sisters of Tom
    people did Tom rescue / how many of them were women = women did Tom rescue
    people were rescued / how many of them were Garths = Garths were rescued
    people quarrelled with their parents / how many of them were children = children quarrelled with their parents
    kids quarrelled with their parents / how many of them were children = kids quarrelled with their parents
    children quarrelled with their parents / how many of them were women = daughters over 15 quarrelled with their parents
    people married Garths / how many of them were Raines / what about Lodges = Lodges married Garths
    people died / how many of them were named Tom / what about women = women died
    """)
}

test "a description has to be of people, and to leave somebody" {
  check_clanks(:misfit, """
    quarrels / how many of them were women
    arrivals / how many of them were women
    households stayed / how many of them were Garths
    households stayed / how many of them were in the Garth household
    people left / how many of them were not Garths
    """)
  check_clanks(:contradiction, """
    women left / how many of them were men
    women left / how many of them were girls
    people over 60 left / how many of them were children
    sons over 60 left / how many of them were children
    Garths left / how many of them were Raines
    """)
  expect in_full(
    "mothers left / how many of them were {each("sisters", "parents of Tom")}"
  ) fails :tangled
  expect in_full("people left / how many of them were his sons") fails :pronoun
}

test "a deed follows the same people or households, however they were asked for" {
  check("""
    children lived here in 1900 / how many of them left = children lived here in 1900 and left
    people who married left / how many of them never came back = people married and left and never came back
    people married / how many of those left but didn't return and were women = women married and left and never returned
    people left / how many of them were here in 1900 = people left and lived here in 1900
    women left / how many of them were children in 1900 = women left and were children in 1900
    children were there / how many of them died = children lived here and died
    children were there / how many of them never rescued their parents = kids never rescued their parents
    Garths / how many of them died = Garths lived here and died
    children never married / how many of them left = children lived here and never married and left
    people never married / how many of them left = people never married and left
    mothers were there / how many of them left = mothers lived here and left
    grandmothers were there / how many of them never left = grandmothers never left
    sons did Ann have / how many of them died = sons of Ann died
    sons did Ann have before 1900 / how many of them died = sons of Ann born before 1900 died
    people did Tom quarrel with / how many of them never left = people quarrelled with Tom and never left
    deaths in 1918 / how many of them had married = people died in 1918 and married
    births of girls / how many of them died = females were born and died
    people arrived / how many of them left = people arrived and left
    people under 16 were born / how many of them never died = people under 16 were born and never died
    households / how many of them left = households lived here and left
    households had somebody who drowned / how many of them left = households had somebody who drowned and that left
    households did Tom quarrel with / how many of them stayed = households quarrelled with Tom and stayed
    """)
}

test "a repeated deed is the same deed if it happens once, or nothing else was asked" {
  check("""
    people left / how many of them left for Canada = people left for Canada
    people married / how many of them married Garths and left = people married Garths and left
    people were rescued / how many of them were rescued by Tom = people were rescued by Tom
    people / how many of them lived here in 1900 = people lived here in 1900
    children died in 1918 and married / how many of them drowned = children drowned in 1918 and married
    people died in 1900 / how many of them had died when the water came = people died in 1900
    Garths stayed for Garths / how many of them stayed over 60 = Garths over 60 stayed for Garths
    children stayed / how many of them stayed for their parents = kids stayed for their parents
    households stayed for money / how many of them stayed for Ann = households stayed for Ann for money
    households left / how many of them left before 1955 = households left before 1955
    households married / how many of them had somebody who married Tom = households married Tom
    """)
}

test "any other repeated deed may be another time" {
  check("""
    people left before 1900 / how many of them left for Canada = people left before 1900 and left for Canada
    Garths quarrelled / how many of them quarrelled over land = Garths quarrelled and quarrelled over land
    people died / how many of them never died of fever = people died and never died of fever
    households left / how many of them left for Canada = households left and left for Canada
    households died in 1900 / how many of them drowned = households died in 1900 and drowned
    """)
}

test "a deed can't follow on where the bell couldn't keep to those just counted" {
  check_clanks(:misfit, """
    quarrels / how many of them left
    times did Tom leave / how many of them came back
    reburials / how many of them married
    people under 16 were born before 1900 / how many of them died
    people born over 60 and never left / how many of them died
    households had somebody who was born under 5 and that left / how many of them died
    grandmothers were there / how many of them left
    brothers did Tom quarrel with / how many of them left
    people did Garths stay for / how many of them died
    people left / how many of them died over land
    people left / how many of those who married died
    """)
}

test "a deed gets the clank of its full question" {
  check_clanks(:tangled, """
    people were rescued / how many of them left
    people did Tom rescue / how many of them left
    households / how many of them had somebody who left and came back
    """)
  expect in_full("people drowned / how many of them died of fever") fails :contradiction
  expect in_full("people left / how many of them fought") fails :lost_at("fought")
  expect in_full("{each("people", "quarrels")} / how many of them left for London") fails :lost_at(
    "london"
  )
}

test "still needs a year of its own, and not one in the next deed" {
  check("""
    Garths were still there in 1956 / how many of them married = Garths lived here in 1956 and married
    Garths married / how many of them were still alive in 1900 = Garths married and lived here in 1900
    """)
  phrase = each("were still there", "were still alive", "were still children")
  expect in_full("Garths married in 1900 / how many of them {phrase}") fails :lost_at("still")
}

test "a follow-up keeps what still does to its years" {
  check("""
    people still lived here by 1955 / what about Garths = Garths lived here in 1955
    people were still there by 1955 / how many of them were women = women lived here in 1955
    people still lived here by 1950 or by 1955 / how many of them left by 1955 = people lived here in 1950 or 1955 and left by 1955
    people still lived here in 1900 / how many of them never left / how many by 1955 = people lived here in 1955 and never left
    people died and still lived here by 1900 / how many of them drowned / how many by 1910 = people drowned and lived here in 1910
    people married by 1900 / how many of them were still alive by 1930 = people married by 1900 and lived here in 1930
    people / how many of them were still here by 1930 = people lived here in 1930
    people / how many of them still lived here by 1930 and left = people lived here in 1930 and left
    """)
  expect in_full("people still lived here in 1900 / what about before 1955") fails :lost_at("still")
}

// The rest are whole visits, with the boatman's replies.

test "a follow-up gets the reply of its full question, and then is the last question" {
  var short = after_asking(1, []), long = after_asking(1, [])
  for (follow_up, full) in [
    ("How many for Mabel?", "households stayed for Mabel"),
    ("How many people named Mabel died?", "people named Mabel died"),
    ("What about fever?", "people named Mabel died of fever"),
    ("What about the river?", "people named Mabel died in the river"),
    ("How many before 1931?", "people named Mabel died in the river before 1931"),
    ("What about 1932?", "people named Mabel died in the river in 1932"),
  ] {
    expect reply(edit short, follow_up) == reply(edit long, "How many {full}?")
  }

  expect reply(edit short, "story") == reply(edit long, "story")
}

test "people can be narrowed down by of them" {
  check_visit(1, """
    How many people lived here in 1900? > 75 people lived in the village in 1900.
    How many of them were children? > 16 children lived in the village in 1900.
    How many of them left? > Eleven children who lived in the village in 1900 left.
    How many of those were girls? > Six girls who lived in the village in 1900 left.
    How many of them never came back? > Six girls who lived in the village in 1900 and left never came back.
    How many of them before 1954? > Three girls who lived in the village in 1900 and left before 1954 never came back.
    """)
}

test "quarrels can be narrowed down and changed, across clanks and commands" {
  check_visit(1, """
    How many quarrels were there? > There were 179 quarrels.
    How many of them were over land? > There were 36 quarrels over land.
    How many of those were before 1900? > There were 17 quarrels over land before 1900.
    How many of them left? > It can't follow on from that. Ask it in full.
    What about fever? > It can't follow on from that. Ask it in full.
    What about regrets? > It lost you at 'regrets'.
    How many after 1880? > There were 24 quarrels over land after 1880.
    How many of them before 1920? > There were 13 quarrels over land between 1881 and 1919.
    How about money or drink? > There were 16 quarrels over money or over drink between 1881 and 1919.
    """)
}

test "the story can be followed by follow-ups" {
  check_visit(1, """
    What about the Calverts? > No Calverts stayed until the water came.
    How about the Sugdens? > Eight Sugdens stayed until the water came.
    How many of them stayed for Seth or Tom? > No Sugdens stayed until the water came, for Seth Calvert or Tom Calvert.
    What about Mabel? > Eight Sugdens stayed until the water came, for Mabel Calvert.
    How many people named Mabel died? > Mabel Calvert died.
    What about fever? > Mabel Calvert did not die of fever, that the bell knows of.
    What about the river? > ~ The loss ~ Mabel Calvert died in the river.
    How many before 1931? > Mabel Calvert did not die in the river before 1931, that the bell knows of.
    How many between 1931 and 1932? > Mabel Calvert died in the river between 1931 and 1932.
    What about 1931? > Mabel Calvert did not die in the river in 1931, that the bell knows of.
    """)
}

test "deaths count as people, and so do those that Tom quarrelled with" {
  check_visit(1, """
    How many people left? > 67 people left.
    How many of them left for Canada? > Eight people left for Canada.
    How many deaths were there? > 128 people died.
    How many of them were children? > 36 children died.
    How many of them died of fever? > 29 children died of fever.
    What about women? > 18 women died of fever.
    How many people did Tom quarrel with? > Seven people quarrelled with Tom Calvert.
    How many of them never left? > Three people who never left quarrelled with Tom Calvert.
    """)
}

test "the boatman's own question is the first to follow on from" {
  check_visit(1, """
    How many of them had somebody who drowned? > No households that stayed until the water came had somebody who died in the river, that the bell knows of.
    How many people under 16 were born before 1900? > 101 children were born before 1900.
    How many of them died? > It can't follow on from that. Ask it in full.
    How many Garths? > 47 Garths lived in the village.
    How many of his sons died? > It can't tell who that is. Give it the name.
    How many people named Tom never quarrelled with a father? > One person named Tom Calvert who never quarrelled with a father lived in the village, counting only their own kin.
    """)
}

test "in village 12, names and family words can be changed" {
  check_visit(12, """
    How many people stayed for Edwin? > Eleven people stayed until the water came, for Edwin Garth.
    What about the Garths? > Eleven Garths stayed until the water came, for Edwin Garth.
    How many times did Isaac make a promise to Edwin? > Isaac Garth never made a promise to Edwin Garth.
    What about Seth? > ~ A promise ~ Seth Garth made a promise to Edwin Garth.
    How many to keep a lamp lit? > ~ What was promised ~ Seth promised to keep a lamp lit.
    What about to Isaac? > Seth Garth never made a promise to Isaac Garth to keep a lamp lit.
    How many parents of Seth were named Edwin? > Edwin Garth was not a parent of Seth Garth.
    What about children? > ~ The two of them ~ Edwin was Seth's son.
    """)
}
