// Plays the story through, and checks what the boatman tells against what happened.
import random
import ../game { Game }
import ../history { Cause, Event, Party }
import ../phrases
import ../scenery
import ../tale { Past }
import ../visits { after_asking, check_visit, reply }

// By the hints.

test "the first hint asks about the first family on the stones" {
  var game = after_asking(1, [])
  expect reply(edit game, "hint") == """
    "Which family was it that stayed, I wonder? I'd try this:"
      How many Calverts stayed?
    """
  expect game.respond("QUIT") is none
}

// Asks whatever the boatman suggests, until he has nothing left to suggest.
fn follow_the_hints(edit game: Game) -> Text {
  var transcript = "", asked = Set<Text>()
  while game.respond("hint") is some([_, question]) {
    expect asked.add(question) and asked.size <= 50
    answer = reply(edit game, question)
    expect answer.contains("The count is")
    transcript.add("{answer}\n")
  }

  transcript
}

test "every village's story can be told to its end" {
  set_time_limit(120s)
  var endings = Set<Text>()
  for number in 0..40 {
    var game = Game(tale.invent(number))
    _ = game.opening()
    transcript = follow_the_hints(edit game)
    expect transcript.contains("~ Why they stayed ~") and transcript.contains(scenery.the_end)
    expect reply(edit game, "story").count("  ~ ") == transcript.count("  ~ ") + 1
    expect game.past == tale.invent(number)
    ending = transcript.cut_text("~ The water ~").1 else panic("there's no ending")
    endings.add("{ending.trim().lines()[0].last_bytes(20)}")
  }

  // There are three plots, and each can end in two ways.
  expect endings.size == 6
}

fn given(past: Past, party: Party) -> Text {
  past.notebook.names[party.name else panic("they have no stone")].given
}

fn befell(past: Past, cause: Cause, party: Party) -> Bool {
  past.events.any(e => e.cause == cause and e.other.person == party.person)
}

fn stay_and_promise(past: Past) -> (Event, Event) {
  stay = past.events.first_where(e => e.cause.kind is :stay) else panic("nobody stayed")
  promise = past.events.first_where(
    e => e.cause.kind is :promise and e.other.person == stay.other.person
  ) else panic("nobody promised")
  (stay, promise)
}

// The proofs stop at the facts. This reads the words, and checks them against the events.
test "the story that's told is the one that happened" {
  set_time_limit(120s)
  past = tale.invent(each(0..16))
  var game = Game(copy past)
  _ = game.opening()
  story = follow_the_hints(edit game)

  (stay, promise) = stay_and_promise(past)
  (lost, keeper) = (given(past, promise.other), given(past, promise.who))
  family = past.notebook.family(stay.who.household else panic("they have no household"))
  expect story.contains("There were {family} who stayed") and story.contains("for {lost}'s sake")
  expect story.contains("in {promise.year}. That's {1956 - promise.year} years before")
  expect story.contains("{keeper} promised {phrases.cause_phrase(stay.cause)}.")
  expect story.contains("no close kin") == (promise.other.tie is :unrelated)
  expect story.contains("{lost} was {keeper}'s") == (promise.other.tie is not :unrelated)
  expect story.contains("Don't mind me") == befell(past, :came_back, promise.other)
  expect story.contains("grave was moved")
    == (stay.cause is :for_grave and befell(past, :reburied, promise.other))
  expect story.contains("A life for a life") == befell(past, :from_reservoir, promise.who)

  ending = story.cut_text("~ The water ~").1 else panic("there's no ending")
  rescuers = past.notebook.family(promise.other.household else panic("they have no household"))
  expect ending.contains(
    if stay.cause is :for_bell { "the {rescuers} pulled {keeper} " } else { "\"{lost}" }
  )
}

// These bear on the tale, but mostly say less or more than a chapter needs.
const detours = """
  people stayed for LOST or ANYONE
  people stayed for ANYONE
  women stayed for LOST because of a promise
  FAMILY or FAMILY stayed
  times did LOST leave before YEAR
  people named LOST left after YEAR
  times did LOST or ANYONE go to Canada
  times did LOST die in YEAR or YEAR
  people named LOST died in an accident
  deaths before YEAR
  promises were made to LOST
  times did KEEPER promise a man
  times did KEEPER promise LOST in YEAR
  times did KEEPER or ANYONE promise LOST to ring the bell or tend a grave
  parents of LOST were named KEEPER
  sisters of LOST were named KEEPER
  spouses of LOST were named KEEPER or ANYONE
  relatives did KEEPER have
  times did LOST quarrel with KEEPER
  times did LOST quarrel with KEEPER over land, love or money in YEAR
  people did KEEPER quarrel with after YEAR
  times was KEEPER rescued
  times did FAMILY rescue KEEPER from the rising water
  people came back in 1956
  people named LOST died and were reburied
  """

// Fills in the words in capitals. The years are close to that of the promise.
fn detour(past: Past, promise: Event, edit rng: random.Rng) -> Text {
  forms = detours.lines()
  words = forms[rng.below(forms.size)].words().map(word => match word {
    "LOST" => given(past, promise.other)
    "KEEPER" => given(past, promise.who)
    "ANYONE" => "{past.notebook.names[rng.below(8)].given}"
    "FAMILY" => past.notebook.family(rng.below(5))
    "YEAR" => "{promise.year + rng.between(-2, 2)}"
    else => "{word}"
  })

  "how many {words.join(" ")}"
}

test "the story can be told to its end, whatever was asked along the way" {
  set_time_limit(120s)
  village = each(40..64)
  var game = Game(tale.invent(village)), rng = random.new(village)
  (_, promise) = stay_and_promise(game.past)
  _ = game.opening()
  for _ in 0..40 {
    expect reply(edit game, detour(game.past, promise, edit rng)).contains("The count is")
    if game.respond("hint") is some([_, question]) and rng.below(3) == 0 {
      _ = reply(edit game, question)
    }
  }

  _ = follow_the_hints(edit game)
  story = reply(edit game, "story")
  expect story.contains("~ Why they stayed ~") and story.ends_with(scenery.the_end)
  expect story.contains("in {promise.year}. That's {1956 - promise.year} years before")
}

// By questions that were chosen by hand.

test "in village 0, the Whitlows stay for Harold's grave, which is never moved" {
  check_visit(0, """
    How many Whitlows stayed? > Seven Whitlows stayed until the water came.   ~ The family ~ So there were Whitlows still down there
    How many of them stayed for Harold? > Seven Whitlows stayed until the water came, for Harold Whitlow.   ~ For whose sake ~
    How many people named Harold died in the quarry in 1930? > Harold Whitlow died in the quarry in 1930.   ~ The loss ~
    How many times did Ann promise to tend Harold's grave? > ~ A promise ~ Ann Whitlow made a promise to Harold Whitlow. So now there are two people in this story.   ~ What was promised ~ Ann promised to tend a grave.
    How many children of Ann were named Harold? > ~ The two of them ~ Harold was Ann's son.
    How many times did Ann quarrel with Harold about land when Harold died? > ~ Hard words ~ Ann Whitlow quarrelled with Harold Whitlow over land in 1930.
    How many Whitlows stayed to tend Harold's grave? > Seven Whitlows stayed until the water came, to tend a grave for Harold Whitlow.   ~ Why they stayed ~
    How many people named Harold were reburied? > Harold Whitlow was not reburied.   ~ The water ~ Harold's grave was never moved. It's only a name that you found up the hill. I'll row softly, going back. The boatman takes up his oars
    story > Over the years. Seven Whitlows stayed until the water came, to tend a grave for Harold Whitlow.   ~ The family ~
    """)
}

test "in village 4, it's Albert who was waited for and came back" {
  var game = after_asking(4, [
    "Thornes stayed",
    "people stayed for Albert",
    "times did Albert leave for the sea in 1928",
    "times did Ann make a promise to Albert to keep a lamp lit",
    "children of Ann were named Albert",
    "times did Ann quarrel with Albert over chapel in 1928",
    "Thornes stayed to keep a lamp lit for Albert",
  ])

  expect reply(edit game, "How many times did Albert come back?").contains("\"Albert came back.")
  expect reply(edit game, "story").contains("and still somebody stayed for Albert.")
}

test "in village 7, it's a Lodge who pulls Clara out" {
  var game = after_asking(7, [
    "Tennants stayed",
    "people stayed for Hannah",
    "people named Hannah died in the snow in 1924",
    "times did Clara make a promise to Hannah to ring the bell",
    "close relatives of Clara were named Hannah",
    "times did Clara quarrel with Hannah over chapel in 1924",
    "times did Hannah rescue Clara in 1924",
    "Tennants stayed to ring the bell for Hannah",
  ])

  expect reply(edit game, "How many times did the Lodges rescue Clara from the rising water?")
    .contains("One of the Lodges pulled Clara out of the rising water.")
}

test "the boatman takes in a stay that isn't the last deed, for the household that it had" {
  var game = after_asking(4, [])
  expect reply(edit game, "How many Pickards married and stayed?")
    .ends_with("\n\"Three Pickards who married stayed until the water came.\"")
  expect reply(edit game, "How many Thornes stayed and married?").contains("""
    "Ten Thornes who stayed until the water came married."
      ~ The family ~
    "So there were Thornes still down there
    """)
}

test "the boatman takes in a departure that isn't the last deed, wherever the name stands" {
  var game = after_asking(4, ["Thornes stayed", "people stayed for Albert"])
  line = each(
    "How many people named Albert left for the sea in 1928 and came back?",
    "How many people who came back, named Albert, left for the sea in 1928?",
    "How many people named Albert lived here and left for the sea in 1928 and came back?",
  )

  answer = reply(edit game, line)
  expect answer.contains("~ The loss ~\n\"Albert Thorne left for the sea.")
  expect answer.contains("~ The year ~\n\"Albert Thorne left in 1928.")
}

test "the boatman takes in whose son Albert was, however it's put" {
  var game = after_asking(4, ["people stayed for Albert", "times did Ann make a promise to Albert"])
  line = each(
    "How many people named Albert were born to Ann?",
    "How many sons of Ann named Albert left?",
    "How many sons named Albert did Ann quarrel with?",
    "How many people named Ann promised her son named Albert and stayed?",
  )

  expect reply(edit game, line).contains("~ The two of them ~\n\"Albert was Ann's son.")
}
