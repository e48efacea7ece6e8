// Goes through the boatman's chapters with the history in hand, before anybody visits. This keeps a
// change to the tales or to the chapters from leaving a village whose story has no end.
import ./history { Event }
import ./notebook { Notebook }
import ./story { Chapter, Options, Piece, Story }

// Whether just one household stayed, and each chapter up to the ending has a true answer.
pub fn can_be_solved(events: [Event], book: Notebook) -> Bool {
  claim if result { has_one_family_that_stayed(events) }

  // Most events are years of living, which no chapter is about.
  deeds = events.filter(event => event.cause is not :lived)
  stay = deeds.first_where(event => event.cause.kind is :stay) else return false
  stay.who.household is not none
    and deeds.all(
      event => event.cause.kind is not :stay or event.who.household == stay.who.household
    )
    and can_be_finished(Story(), deeds, book)
}

pub spec fn has_one_family_that_stayed(events: [Event]) -> Bool {
  any stay in events {
    stay.cause.kind is :stay and stay.who.household is not none and every event in events {
      if event.cause.kind is :stay { event.who.household == stay.who.household }
    }
  }
}

// If a chapter has several true answers, a visitor may come on any of them first.
fn can_be_finished(story: Story, events: [Event], book: Notebook) -> Bool {
  chapter = story.next_chapter(book) else return story.is_finished()
  options = story.options(chapter, book) else panic("the next chapter is open")
  pieces = right_pieces(chapter, options, events)
  not pieces.is_empty()
    and pieces.all(piece => can_be_finished(story.followed_by(piece), events, book))
}

fn right_pieces(chapter: Chapter, options: Options, events: [Event]) -> List<Piece> {
  answers = options.answers.filter(fact => fact.is_found_in(events))
  denials = options.denials.filter(fact => not fact.is_found_in(events))
  answers.map(fact => Piece { chapter, fact, is_true: true })
    + denials.map(fact => Piece { chapter, fact, is_true: false })
}
