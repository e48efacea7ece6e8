// The text that doesn't depend on the history: the opening, the help, and the sounds of the bell.
import ./history { first_year, flood_year }
import ./notebook { Notebook }
import ./words { Puzzle }

pub const page_width = 78

pub fn spoken(speech: Str) -> Text { "\"{speech}\"" }

pub fn opening(book: Notebook) -> List<Text> {
  arrival =
    "The boatman ships his oars in the middle of the reservoir. Somewhere under the keel is "
      + "{book.village}, which was founded in {first_year} and drowned in {flood_year}."
  welcome = "They never got the bell out. It remembers everything that happened here, but all it "
    + "can do is count. Ask it how many, and it'll toll. I'm not from the valley myself, so I'll "
    + "know no more than it tells us."
  ["THE BELL ONLY COUNTS", arrival, spoken(welcome)] + names(book)
}

pub const commands = "Ask \"how many...\", or type help, hint, story, names or quit."

pub const first_question = "How many households stayed until the water came?"

pub const the_end = "The boatman takes up his oars, but he doesn't pull on them. You know why "
  + "they stayed. Ask on if you like, or type story to hear it through, or quit."

pub fn names(book: Notebook) -> List<Text> {
  var rows = List<Text>()
  for household in 0..history.household_count {
    given = book.names.filter(name => name.household == household).map(name => name.given)
    rows.push("  The {book.family(household).pad_end(12)}{given.join(", ")}")
  }

  intro = "In the new churchyard on the hill, you copied these names from the stones. The dates "
    + "had weathered away."
  [intro, rows.join("\n")]
}

pub fn help(book: Notebook) -> List<Text> {
  (one, two) = (book.names[0].given, book.names[history.stone_count - 1].given)
  family = book.family(book.names[0].household)
  examples = """
      How many {family} lived here in 1900?
      How many children died of fever before 1920?
      How many times did {one} quarrel with {two}?
      How many promises were made to {two}?
      How many sons did {one} have?
      How many women left and never came back?
    """
  follow_ups = """
      How many of them were over 20?
      What about the {family}?
      How many before 1900?
    """
  vocabulary = """
      Count       people, households, times, births, weddings, quarrels, ...
      Who         a name, a family, men, women, children, {one}'s sisters,
                  people over 70, {one} or {two}
      When        in 1900, in the 1890s, before, after, between ... and ...
                  or, once you've found out the year: before {two} was born,
                  after {one} died, when {one} left, the year {two} died
      What        were born, came to the village, lived here, married
      quarrelled  with someone, over money, land, love, drink, chapel, the dam
      promised    someone, to keep a lamp lit, tend a grave, ring the bell,
                  keep a secret, repay a debt
      rescued     someone, from a fire, the river, snow, quarry, rising water
      left        for the sea, the city, Canada, the war, because of the dam
      came back
      died        of old age, of fever, in childbirth, the river, a fire,
                  the snow, the quarry, the war
      were reburied
      stayed      for someone, for money, out of spite, because of illness,
                  because of a promise
    """
  limits = "The bell knows only the village and its war dead, and no names but those that you "
    + "copied. A child is anyone under 16, and a wife joins her husband's household."
  [
    "Questions like these will do:",
    examples,
    "To follow on from the last one, count among them, or change one thing:",
    follow_ups,
    "Mix these as you like:",
    vocabulary,
    limits,
    commands,
  ]
}

const most_strokes_shown = 10

pub const clanking = "A dull clank comes up from below. The bell has not understood."

pub spec fn shows_count(sound: Text, count: Int) -> Bool {
  sound.ends_with("The count is {count}.")
}

// A clank can't be taken for a zero, or for any other count.
pub proof fn a_clank_shows_no_count(count: Size) { claim not shows_count(clanking, count) }

pub fn tolls(count: Size) -> Text {
  claim shows_count(result, count)
  claim result.size <= page_width

  if count == 0 {
    return "The bell hums, low and clear, and does not toll. The count is 0."
  }

  strokes = if count <= most_strokes_shown {
    "Dong. ".repeat(count)
  } else {
    "Dong. Dong. Dong. Dong... and on, and on. "
  }

  "{strokes}The count is {count}."
}

pub fn clank(puzzle: Puzzle) -> List<Text> {
  claim result is [sound, _] and sound == clanking

  advice = match puzzle {
    :not_how_many => "It only counts. Begin with 'how many'."
    :lost_at(word) =>
      "It lost you at '{printable(word)}'. Put it another way, or type help for the words it knows."
    :unfinished => "It's waiting for the rest of that."
    :beyond_memory =>
      "It was hung in {first_year} and drowned in {flood_year}. It knows no other years."
    :contradiction => "It can't see how anyone could fit all of that."
    :needs_sums => "It won't do ages or spans. Close in on them: before this year, after that "
      + "one, over 40, under 50."
    :parents_age => "It won't go by a parent's age at a birth. Ask by the year instead."
    :dated_stay => "To the bell, staying means staying until the water came. For other years, ask "
      + "how many lived here."
    :no_year => "It can't put a year to that. Give it the year."
    :whose_detail => "It can't tell whose that is. Ask with just the year."
    :whose => "It can't tell whose. Ask how many of those people did it instead."
    :pronoun => "It can't tell who that is. Give it the name."
    :tangled => "That's too many things at once for it. Ask them one at a time."
    :misfit => "It can't follow on from that. Ask it in full."
  }

  [clanking, spoken(advice)]
}

fn printable(word: Str) -> Text {
  var text = ""
  for char in word.chars {
    text.push_char(if char.is_unsafe_to_print() { '?' } else { char })
  }

  text
}
