import ./asking { how_many, stated }

test "it runs in order of time, without zeros, repeats or answers that have been sharpened" {
  answers: List<(Str, Size)> = [
    ("weddings", 40),
    ("times did Tom leave", 1),
    ("deaths in 1918", 6),
    ("times did Tom leave in 1912", 1),
    ("births in 1918", 0),
    ("deaths in 1918", 6),
    ("quarrels in the 1880s", 9),
  ]

  var chronicle = Chronicle()
  for (line, count) in answers { chronicle.add(how_many(line), count, stated(line, count)) }

  expect chronicle.paragraphs([]).join("\n") == """
    The 1880s. There were nine quarrels between 1880 and 1889.
    The 1910s. Tom Garth left once in 1912. Six people died in 1918.
    Over the years. There were 40 weddings.
    """
}

fn kept(lines: [Str]) -> List<Text> {
  var chronicle = Chronicle()
  for line in lines { chronicle.add(how_many(line), 3, line) }

  chronicle.entries.map(entry => entry.sentence)
}

expect kept(["people married and left", "Thornes married and left", "Thornes left and died"])
  == ["Thornes married and left", "Thornes left and died"]

expect kept(["mothers died", "mothers died of fever", "mothers died"]) == ["mothers died of fever"]

test "those who never came back from another leaving may be other people" {
  first = each("people left and never came back", "people never came back and left")
  expect kept([first, "people left after 1945 and never came back"]).size == 2
}
