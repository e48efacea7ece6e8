// The story of the family that stayed, as far as the answers have established it.
//
// Each chapter is a question with a short list of possible answers. It's settled when the knowledge
// picks one out, and what that names decides the options for the later chapters.
import ./facts { Fact }
import ./history {
  Cause, Event, Kind, Stone, all_households, all_stones, close_ties, first_year, flood_year,
}
import ./knowledge { Knowledge }
import ./notebook { Notebook }

pub type Chapter =
  | family
  | for_whom
  | fate
  | year
  | keeper
  | vow
  | bond
  | quarrel
  | rescue
  | reason
  | ending

pub data Piece { chapter: Chapter, fact: Fact, is_true: Bool }

pub spec fn Piece.is_right(self, events: [Event]) -> Bool { @is_true == @fact.is_true(events) }

// A chapter is settled by any one of `answers` being true, or else by any one of `denials`
// being false.
pub data Options { answers: List<Fact>, denials: List<Fact> = [] }

pub type Story { pub readonly pieces: List<Piece> }

pub fn Story.new() -> Story { Story { pieces: [] } }

pub fn Story.followed_by(self, piece: Piece) -> Story { Story { pieces: @pieces + [piece] } }

// Settles every chapter that it can, and returns the new pieces.
pub fn Story.advance(edit self, knowledge: Knowledge, book: Notebook) -> List<Piece> {
  claim @pieces == old @pieces + result
  claim every piece in result { piece.is_right(knowledge.events) }

  var settled = List<Piece>()
  for chapter in Chapter.all {
    if @fact(chapter) is not none { continue }
    options = @options(chapter, book) else continue
    piece = settle(chapter, options, knowledge) else continue
    @pieces.push(piece)
    settled.push(piece)
  }

  settled
}

fn settle(chapter: Chapter, options: Options, knowledge: Knowledge) -> Piece? {
  claim if result is some(piece) { piece.is_right(knowledge.events) }

  // He holds nothing back once it's established.
  claim if result is none {
    (every fact in options.answers { fact.verdict(knowledge) != true })
      and (every fact in options.denials { fact.verdict(knowledge) != false })
  }

  for fact in options.answers {
    if fact.verdict(knowledge) == true { return Piece { chapter, fact, is_true: true } }
  }

  for fact in options.denials {
    if fact.verdict(knowledge) == false { return Piece { chapter, fact, is_true: false } }
  }

  none
}

pub fn Story.fact(self, chapter: Chapter) -> Fact? {
  @pieces.first_where(piece => piece.chapter == chapter)?.fact
}

pub fn Story.is_finished(self) -> Bool { @fact(:ending) is not none }

// Returns the first chapter that's open to be settled.
pub fn Story.next_chapter(self, book: Notebook) -> Chapter? {
  Chapter.all.first_where(chapter => @fact(chapter) is none and @options(chapter, book) is not none)
}

// The one whom they stayed for.
pub fn Story.lost(self) -> Stone? { (try @fact(:for_whom)).other }

// The one who made the promise.
pub fn Story.keeper(self) -> Stone? { (try @fact(:keeper)).who }

// Returns none if the chapter depends on one that isn't settled, or has no place in this story.
pub fn Story.options(self, chapter: Chapter, book: Notebook) -> Options? {
  answers = match chapter {
    :family => all_households.map(household => Fact { kind: :stay, household })
    :for_whom => all_stones.map(stone => Fact { kind: :stay, other: stone })
    :fate => {
      who = try @lost()
      each_cause(Fact { kind: :departure, who }) + each_cause(Fact { kind: :death, who })
    }
    :year => {
      fate = Fact { ..try @fact(:fate), cause: none }
      List.filled_by(flood_year - first_year + 1, offset => fate.in_year(first_year + offset))
    }
    :keeper => {
      other = try @lost()
      all_stones.filter(who => who != other).map(who => Fact { kind: :promise, who, other })
    }
    :vow => each_cause(try @fact(:keeper))
    :bond => return bond_options(try @lost(), try @keeper())
    :quarrel => each_cause(try @in_the_year(:quarrel, try @keeper(), try @lost()))
    :rescue => {
      if (try @fact(:vow)).cause != Cause.vow_bell { return none }
      [try @in_the_year(:rescue, try @lost(), try @keeper())]
    }
    :reason => [try @reason(book)]
    :ending => {
      fact = try @ending(book)
      return Options { answers: [fact], denials: [fact] }
    }
  }

  Options { answers }
}

fn each_cause(fact: Fact) -> List<Fact> { fact.kind.causes().map(cause => Fact { ..fact, cause }) }

fn Story.in_the_year(self, kind: Kind, who: Stone, other: Stone) -> Fact? {
  Fact { kind, who, other }.in_year((try @fact(:year)).earliest)
}

// It may have been asked from either side: "children of Ann" or "parents of Edwin".
fn bond_options(lost: Stone, keeper: Stone) -> Options {
  kinships: List<Fact> = [
    Fact { kind: :kinship, who: lost, other: keeper },
    Fact { kind: :kinship, who: keeper, other: lost },
  ]

  answers = kinships.flat_map(kinship => close_ties.map(tie => Fact { ..kinship, tie }))
  Options { answers, denials: kinships }
}

table purpose_of(vow: Cause) -> Cause? {
  :vow_lamp  => :for_lamp
  :vow_grave => :for_grave
  :vow_bell  => :for_bell
  else       => none
}

// The parts only suggest the reason. It takes one fact, with all of them in it, to establish it.
fn Story.reason(self, book: Notebook) -> Fact? {
  for chapter in Chapter.all[..Int(Chapter.reason)] {
    if @fact(chapter) is none and @options(chapter, book) is not none { return none }
  }

  Fact {
    kind: :stay,
    cause: try purpose_of(try (try @fact(:vow)).cause),
    household: (try @fact(:family)).household,
    other: @lost(),
  }
}

fn Story.ending(self, book: Notebook) -> Fact? {
  lost = try @lost()
  match try (try @fact(:reason)).cause {
    :for_lamp => Fact { kind: :homecoming, who: lost }
    :for_grave => Fact { kind: :reburial, who: lost }
    :for_bell => Fact {
      kind: :rescue,
      cause: :from_reservoir,
      household: book.names[lost].household,
      other: @keeper(),
    }
    else => none
  }
}
