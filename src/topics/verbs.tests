// The verbs that say their cause or need a detail, and the causes that follow a verb.
import ../asking { Outcome, ask, how_many, outcome, says }
import ../tale
import ../vocabulary { verbs }

test "emigrating and going home aren't just leaving" {
  past = tale.invent(1)
  expect says(past, "people emigrated") == "Eight people left for Canada."
  expect ask(past, each("people went home", "times did Tom go home")) fails :lost_at("home")
  expect ask(past, each("people left home", "people left the valley")) == 67
}

test "loose words don't count the wrong thing" {
  past = tale.invent(1)
  expect ask(past, "men fought between 1914 and 1918") fails :lost_at("fought")
  expect ask(past, "people were killed") fails :lost_at("killed")
  expect ask(past, "people ran away") fails :lost_at("ran")
  expect says(past, "people were moved out") == "51 people left because of the dam."
  expect says(past, "people were moved out before 1950")
    == "Nobody left because of the dam before 1950."
  expect says(past, "people moved out to the city") == "Five people left for the city."
  expect says(past, "people ran away to sea") == "One person left for the sea."
  expect says(past, "people were killed in a fire") == "Seven people died in a fire."
  expect says(past, "men fought over land") == "22 men quarrelled over land."
  expect says(past, "people fought with Tom") == "Seven people quarrelled with Tom Calvert."
}

// Every place where a verb and its details can stand.
const verb_places = """
  people DID
  people DID in 1900
  women DID over 40 before the water came
  people never DID
  people DID and married
  people who DID stayed for Tom
  people who DID were killed in a fire
  people married and DID
  people married but never DID and quarrelled with Tom
  households DID
  households had somebody who DID
  households had nobody who DID
  times Tom DID
  """

test "a verb that needs a detail is refused without it, wherever it stands" {
  (deed, first_word) = each(
    ("fought", "fought"),
    ("did fight", "fight"),
    ("fought in the war", "fought"),
    ("were killed", "killed"),
    ("got killed", "killed"),
    ("had been killed", "killed"),
    ("ran away", "ran"),
    ("had run away", "run"),
    ("ran away from home", "ran"),
    ("ran away because of the dam", "ran"),
  )

  for place in verb_places.lines() {
    line = place.replace("DID", deed)
    expect (line, outcome(() => how_many(line))) == (line, Outcome.clanks(:lost_at(first_word)))
  }
}

test "a loose verb that has its detail asks what the plain one does, wherever it stands" {
  (loose, plain) = each(
    ("moved out", "left because of the dam"),
    ("did move out", "left because of the dam"),
    ("were moved out", "left because of the dam"),
    ("moved out to the city", "left for the city"),
    ("moved out for Canada or because of the dam", "left for Canada or because of the dam"),
    ("moved away", "left"),
    ("ran away to sea", "left for the sea"),
    ("ran away after 1890 to Canada or the war", "left after 1890 for Canada or the war"),
    ("were killed in an accident", "died in an accident"),
    ("were killed by fever", "died of fever"),
    ("fought with anyone", "quarrelled with anyone"),
    ("fought with their brothers", "quarrelled with their brothers"),
    ("fought after 1890 about money", "quarrelled after 1890 over money"),
  )

  for place in verb_places.lines() {
    line = place.replace("DID", loose)
    expect (line, how_many(line) == how_many(place.replace("DID", plain))) == (line, true)
  }
}

test "the other side of a fight may come before the verb, and the flood is a way to be killed" {
  line = each(
    "times did Tom and Ann fight",
    "people did Tom fight with",
    "households did Tom fight in 1900 with",
    "people were killed in the flood",
  )

  expect how_many(line) == how_many(line.replace("fight", "quarrel").replace("were killed", "died"))
}

test "a loose verb isn't blamed for a detail that's there but can't be read" {
  expect how_many("people ran away to London") fails :lost_at("london")
  expect how_many("people fought with Bob") fails :lost_at("bob")
  expect how_many("people fought bitterly over land") fails :lost_at("bitterly")
  expect how_many("times did Tom fight Ann") fails :lost_at("ann")
  expect how_many("people were killed by") fails :unfinished
}

test "of two causes with a comma between, the second narrows the first if they overlap" {
  verb = each(verbs)
  reasons = verb.reasons()
    .filter(reason => not reason.causes.is_empty() and not reason.words.contains(" or "))
  for one in reasons {
    for two in reasons {
      line = "people {verb.past} {one.words}, {two.words}"
      both = one.causes.filter(cause => two.causes.has(cause))
      wanted = if both.is_empty() { one.causes + two.causes } else { both }
      expect (line, Set.of(how_many(line).filter.causes())) == (line, Set.of(wanted))
    }
  }
}
