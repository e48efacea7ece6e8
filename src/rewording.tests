import ./asking { how_many }
import ./samples { book }

fn reworded(line: Str) -> Outline? { as_census(Outline("how many {line}", book), book) }

test "a count of people or households can be made to begin with them" {
  (line, census) = each(
    ("Garths left", "Garths left"),
    ("sons did Ann have in all", "sons of Ann"),
    ("children did the Garths have before 1900", "children of Garths were born before 1900"),
    ("women did Tom quarrel with over land", "women quarrelled with Tom over land"),
    ("households did Garths marry in 1900", "households married Garths in 1900"),
    ("children did Tom rescue from a fire", "children were rescued by Tom from a fire"),
    ("people did anyone promise", "people were promised"),
    ("Garth drownings", "Garths drowned"),
    ("times did Tom die", "people named Tom died"),
    ("births of girls", "females were born"),
    ("births over 15", "people over 15 were born"),
  )

  outline = reworded(line) else panic("it wasn't reworded")
  expect outline.form() is :census and outline.question == how_many(census)
}

expect reworded(each("quarrels", "arrivals", "times did Tom leave", "years did Tom live")) is none
expect reworded(each("brothers did Tom quarrel with", "people did Garths stay for")) is none
