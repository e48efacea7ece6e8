// The boatman hears the questions and the tolling, and nothing else. He's never given the history.
import ./bell { Question }
import ./chronicle { Chronicle }
import ./facts { Fact }
import ./filter { Filter }
import ./history { Event }
import ./knowledge { Knowledge, happened, is_answer }
import ./leads
import ./lessons
import ./musings
import ./notebook { Notebook }
import ./scenery { spoken }
import ./sentences
import ./story { Piece, Story }
import ./telling

pub type Boatman {
  book: Notebook,
  pub readonly knowledge: Knowledge,
  story: Story,
  chronicle: Chronicle = Chronicle(),
  mentioned: List<Fact> = [],
  musings_used: Set<Text> = Set(),
  deductions_made: Size = 0,
}
  // Every piece of the story is so, in any history that would have given the same answers.
  claim every piece in @story.pieces { piece.is_right(@knowledge.events) }

pub fn Boatman.new(take book: Notebook, events: ProofOnly<List<Event>>) -> Boatman {
  claim result.knowledge.events == events

  Boatman { book, knowledge: Knowledge(events), story: Story.new() }
}

spec fn begins_with(speech: Text, sentence: Text) -> Bool { speech.starts_with("\"" + sentence) }

// Returns paragraphs to print.
pub fn Boatman.hear(edit self, question: Question, count: Size) -> List<Text> {
  proved require is_answer(@knowledge.events, question, count)
  claim @knowledge.events == old @knowledge.events

  // He learns from every answer, and forgets nothing that was settled.
  claim if count > 0 or question.conditions.is_empty() {
    @knowledge.has_settled(question.filter, count > 0)
  }

  claim if count > 0 {
    every part in question.parts() { @knowledge.has_settled(part, true) }
  }

  claim every filter: Filter {
    every did_happen: Bool {
      if (old @knowledge).has_settled(filter, did_happen) {
        @knowledge.has_settled(filter, did_happen)
      }
    }
  }

  // He begins by stating this question's count, unless that's one and a piece of the story says it.
  claim result is [first, ..]
    and (begins_with(first, sentences.statement(question, count, @book))
      or (count == 1 and any piece in @story.pieces { piece.fact.filter() == question.filter }))

  sightings = @knowledge.learn(question, count)
  pieces = @story.advance(@knowledge, @book)
  if count > 0 {
    for lesson in lessons.of(question, @knowledge.events) { @mention(lesson) }
  }

  statement = sentences.statement(question, count, @book)
  @chronicle.add(question, count, statement)
  for piece in pieces.filter(each => each.is_true) { @mention(piece.fact.filter()) }
  if pieces.is_empty() {
    more = @afterthought(question.filter, count, sightings) else return [spoken(statement)]
    return [spoken("{statement} {more}")]
  }

  // He doesn't state the answer if the story is about to.
  story = pieces.flat_map(piece => @told(piece)) + [@wonder()]
  is_echo = count == 1 and pieces.any(piece => piece.fact.filter() == question.filter)
  if is_echo { story } else { [spoken(statement)] + story }
}

// Goes over all that's been established: the village first, and then those who stayed.
pub fn Boatman.retell(self) -> List<Text> {
  var paragraphs: List<Text> = ["  ~ {@book.village} ~"]
  var told = @story.pieces.filter(piece => piece.is_true).map(piece => piece.fact.filter())
  if (@story.fact(:fate), @story.fact(:year)) is (some(fate), some(year)) {
    told.push(fate.in_year(year.earliest).filter())
  }

  paragraphs += @chronicle.paragraphs(told).map(paragraph => spoken(paragraph))
  paragraphs += @story.pieces.sorted_by(piece => Int(piece.chapter)).flat_map(piece => @told(piece))
  paragraphs + [@wonder()]
}

// Says what he'd like to know next.
pub fn Boatman.wonder(self) -> Text {
  chapter = @story.next_chapter(@book) else return scenery.the_end
  spoken(leads.wondering(chapter, @story, @book))
}

pub fn Boatman.hint(self) -> List<Text> {
  chapter = @story.next_chapter(@book) else return [scenery.the_end]
  options = @story.options(chapter, @book) else panic("the next chapter is open")
  question = leads.suggestion(chapter, options, @knowledge, @book)
    else panic("a tale has an answer for each chapter")
  [spoken("{leads.wondering(chapter, @story, @book)} I'd try this:"), "  {question}"]
}

fn Boatman.told(self, piece: Piece) -> List<Text> {
  proved require piece.is_right(@knowledge.events)

  ["  ~ {telling.heading(piece.chapter)} ~", spoken(telling.tell(piece, @book))]
}

const lead_ins: List<Text> = [
  "Put that with the rest, and we know this much:",
  "That narrows it.",
  "So now we have it closer.",
  "Let me think.",
]

fn Boatman.afterthought(edit self, asked: Filter, count: Size, sightings: [Filter]) -> Text? {
  claim @knowledge.events == old @knowledge.events

  // What he puts into words as a deduction did happen.
  claim before sentences.occurrence(filter, _) { happened(old @knowledge.events, filter) }

  if @deduce(sightings) is some(fact) {
    filter = fact.filter()
    sentence = sentences.occurrence(filter, @book)
    @mention(filter)
    @chronicle.add(Question { unit: :occasions, filter }, 1, sentence)
    lead_in = lead_ins[@deductions_made % lead_ins.size]
    @deductions_made += 1
    return "{lead_in} {sentence}"
  }

  musing = try musings.about(asked)
  if count > 0 and @musings_used.add(musing) { musing } else { none }
}

fn Boatman.mention(edit self, filter: Filter) {
  claim @knowledge.events == old @knowledge.events

  @mentioned.push_unique(Fact.from_filter(filter))
  if filter.is_mutual() { @mentioned.push_unique(Fact.from_filter(filter.mirrored())) }
}

// Picks out the sharpest new thing that follows from several answers together.
fn Boatman.deduce(self, sightings: [Filter]) -> Fact? {
  claim if result is some(fact) { fact.is_true(@knowledge.events) }

  fresh = sightings.map(filter => Fact.from_filter(filter)).filter(fact => {
    is_worth_telling(fact) and not @mentioned.any(known => known.covers(fact))
  })

  sharpest = fresh.filter(fact => not fresh.any(other => other != fact and other.covers(fact)))
  fact = try sharpest.max_by(each => each.who is not none)
  if fact.verdict(@knowledge) == true { fact } else { none }
}

// Nobody needs telling that somebody died between 1851 and 1956.
fn is_worth_telling(fact: Fact) -> Bool {
  is_personal = fact.who is not none or fact.other is not none
  fact.kind is not :kinship and (is_personal or fact.earliest == fact.latest)
}
