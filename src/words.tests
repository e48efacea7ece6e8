fn split(line: Str) -> Text { Words.new(line).words.join("/") }

expect split("  How MANY left the village?! ") == "how/many/left/village"
expect split("Ann’s sons didn't") == "ann/'s/sons/did/not"
expect split("the Thornes' sons, 1900-1910") == "thornes/'s/sons/,/1900/-/1910"
expect split("left? died") == "left?/died"
expect split("") == ""

test "the longest phrase wins, and only whole words match" {
  var words = Words.new("went away again")
  expect not words.accept("wen|went away again today")
  expect words.accept("went|went away")
  expect words.puzzle() == :lost_at("again")
  expect words.accept("again") and words.puzzle() == :unfinished
}

test "a list leaves behind an 'or' that no item follows" {
  var words = Words.new("x, y or x or z")
  choices: List<Text> = ["x", "y"]
  found = words.accept_list((edit item) => item.accept_among(choices, choice => choice))
  expect found.join("") == "xyx"
  expect words.is_next("or z") and words.puzzle() == :lost_at("z")
}
