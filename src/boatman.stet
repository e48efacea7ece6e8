// The boatman hears the questions and the tolling, and nothing else. He's never given the history.
import ./bell { Question }
import ./facts { Fact }
import ./filter { Filter }
import ./history { Event }
import ./knowledge { Knowledge, is_answer }
import ./musings
import ./notebook { Notebook }
import ./sentences

pub type Boatman {
  book: Notebook,
  pub readonly knowledge: Knowledge,
  mentioned: List<Fact> = [],
  musings_used: Set<Text> = Set(),
}

pub fn Boatman.new(take book: Notebook, events: ProofOnly<List<Event>>) -> Boatman {
  claim result.knowledge.events == events

  Boatman { book, knowledge: Knowledge(events) }
}

// Returns what he says, a paragraph at a time.
pub fn Boatman.hear(edit self, question: Question, count: Size) -> List<Text> {
  proved require is_answer(@knowledge.events, question, count)
  claim @knowledge.events == old @knowledge.events

  sightings = @knowledge.learn(question, count)
  var remarks: List<Text> = [sentences.statement(question, count, @book)]
  if count > 0 { @mention(question.filter) }
  deduction = @deduce(sightings)
  if deduction is some(fact) {
    @mention(fact.filter())
    remarks.push("Put that with what we've heard, and we know this much.")
    remarks.push(sentences.occurrence(fact.filter(), @book))
  } else if count > 0 and musings.about(question.filter) is some(musing) {
    if @musings_used.add(musing) { remarks.push(musing) }
  }

  [remarks.join(" ")]
}

fn Boatman.mention(edit self, filter: Filter) {
  claim @knowledge.events == old @knowledge.events

  @mentioned.push_unique(Fact.outline(filter))
  if filter.is_mutual() { @mentioned.push_unique(Fact.outline(filter.mirrored())) }
}

// Picks out the sharpest new thing that follows from several answers together.
fn Boatman.deduce(self, sightings: [Filter]) -> Fact? {
  claim if result is some(fact) { fact.is_true(@knowledge.events) }

  fresh = sightings.map(filter => Fact.outline(filter)).filter(fact => {
    is_worth_telling(fact) and not @mentioned.any(known => known.covers(fact))
  })

  sharpest = fresh.filter(fact => not fresh.any(other => other != fact and other.covers(fact)))
  fact = try sharpest.max_by(each => each.who is not none)
  if fact.verdict(@knowledge) == true { fact } else { none }
}

// Nobody needs telling that somebody died between 1851 and 1956.
fn is_worth_telling(fact: Fact) -> Bool {
  is_personal = fact.who is not none or fact.other is not none
  fact.kind is not :kinship and (is_personal or fact.earliest == fact.latest)
}
