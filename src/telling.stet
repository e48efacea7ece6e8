// How the boatman tells each piece of the story. A telling is given only its own piece. Where it
// looks back, as with "the same year", the chapter's options were built from that earlier piece.
import ./facts { Fact }
import ./history { flood_year }
import ./notebook { Notebook }
import ./people { Kin }
import ./phrases
import ./sentences
import ./story { Chapter, Piece }

pub fn heading(chapter: Chapter) -> Str {
  match chapter {
    :family => "The family"
    :for_whom => "For whose sake"
    :fate => "The loss"
    :year => "The year"
    :keeper => "A promise"
    :vow => "What was promised"
    :bond => "The two of them"
    :quarrel => "Hard words"
    :rescue => "The debt"
    :reason => "Why they stayed"
    :ending => "The water"
  }
}

fn family(fact: Fact, book: Notebook) -> Text {
  book.family(fact.household else panic("the chapter names a household"))
}

pub fn tell(piece: Piece, book: Notebook) -> Text {
  fact = piece.fact
  plainly = sentences.occurrence(fact.filter(), book)
  match piece.chapter {
    :family => "So there were {family(fact, book)} still down there when the water came. All "
      + "these years I've rowed over them, and never had the name."
    :for_whom => "Somebody sat out the end of the valley for {book.given_name(fact.other)}'s sake. "
      + "That's a great deal to do for one person."
    :fate if fact.kind is :death =>
      "{plainly} There's no waiting for the dead, but I've known people try."
    :fate => "{plainly} Anyone who leaves might come back, and that's the cruelty of it."
    :year => "{plainly} That's {(flood_year - fact.earliest).with_noun("year", "years")} before "
      + "the water, and still somebody stayed for {book.given_name(fact.who)}."
    :keeper => "{plainly} So now there are two people in this story."
    :vow =>
      "{book.given_name(fact.who)} promised {phrases.circumstances(fact.filter())}. {on_vow(fact)}"
    :bond => tell_bond(piece, book)
    :quarrel => "{plainly} The same year, mind. The bell doesn't say that one thing led to the "
      + "other, but I know what I'd have lain awake thinking."
    :rescue => "{plainly} That very year. I don't know how you'd begin to pay for such a thing."
    :reason => "There it is. There were {family(fact, book)} who stayed until the water came, "
      + "{phrases.circumstances(fact.filter())} for {book.given_name(fact.other)}, the very thing "
      + "that had been promised."
    :ending => tell_ending(piece, book)
  }
}

fn on_vow(fact: Fact) -> Str {
  match fact.cause {
    some(:vow_lamp) => "A lamp is no use to anyone unless it's where they left it."
    some(:vow_grave) => "That's not a promise that you can pack on a cart."
    some(:vow_bell) => "This bell. I wonder that it can tell us so without a tremble."
    else => "A promise is a promise."
  }
}

fn tell_bond(piece: Piece, book: Notebook) -> Text {
  (who, other) = (book.given_name(piece.fact.who), book.given_name(piece.fact.other))
  if not piece.is_true {
    return "{who} and {other} were no close kin at all. You'd expect it for your own. This is "
      + "something else."
  }

  sex = book.names[piece.fact.who else panic("the chapter names someone")].sex
  kin = Kin.all.first_where(each => each.tie == piece.fact.tie and each.sex == sex)
    else panic("each tie has a word for either sex")
  "{who} was {other}'s {kin.one}. Ah. Well, you would, wouldn't you."
}

fn tell_ending(piece: Piece, book: Notebook) -> Text {
  fact = piece.fact
  if fact.kind is :rescue {
    (rescuers, keeper) = (family(fact, book), book.given_name(fact.other))
    return if piece.is_true {
      "One of the {rescuers} pulled {keeper} out of the rising water. A life for a life. I'd call "
        + "that paid, on both sides."
    } else {
      "None of the {rescuers} pulled {keeper} from the water. The bell stops there, so I can't "
        + "tell you the rest. But it's ringing still, and I'd call that a promise kept."
    }
  }

  lost = book.given_name(fact.who)
  match (fact.kind is :homecoming, piece.is_true) {
    (true, true) => "{lost} came back. While there was still a village to come back to, {lost} "
      + "came back. Don't mind me. It's the wind."
    (true, false) => "{lost} never came back. Not while there was a village to come to. I think "
      + "I'll leave the lantern on the jetty tonight."
    (false, true) => "{lost}'s grave was moved before the water took it. So it's not only a name "
      + "that you found up the hill. You might take some flowers."
    (false, false) => "{lost}'s grave was never moved. It's only a name that you found up the "
      + "hill. I'll row softly, going back."
  }
}
