import ./history { Cause, Household, Stone, Tie }
import ./samples { book }
import ./story { Story }

// Returns every piece that a chapter could settle on, in the story of these people.
fn pieces_about(household: Household, lost: Stone, keeper: Stone, vow: Cause) -> List<Piece> {
  var story = Story(), pieces = List<Piece>()
  while story.next_chapter(book) is some(chapter) {
    options = story.options(chapter, book) else panic("the next chapter is open")
    pieces += options.answers.map(fact => Piece { chapter, fact, is_true: true })
    pieces += options.denials.map(fact => Piece { chapter, fact, is_true: false })
    chosen = options.answers.first_where(fact => match chapter {
      :family => fact.household == household
      :for_whom => fact.other == lost
      :keeper => fact.who == keeper
      :vow => fact.cause == vow
      else => true
    }) else panic("the chapter has no such answer")

    story = story.followed_by(Piece { chapter, fact: chosen, is_true: true })
  }

  pieces
}

// Returns each given name and surname in the text, in order.
fn names_in(text: Str) -> Text {
  known = book.names.map(name => name.given) + book.surnames
  text.split_in(ascii_set(" ,.'"))
    .filter_map(word => known.first_where(name => word == name or word == "{name}s"))
    .join(" ")
}

// Returns the names that a piece should have, in order, so that two can't change places either.
fn names_due(piece: Piece) -> Text {
  fact = piece.fact
  (who, other) = (first_name(fact.who), first_name(fact.other))
  family = fact.household.map(household => book.surnames[household]) else "-"
  match piece.chapter {
    :family => family
    :for_whom => other
    :fate => "{who} {surname(fact.who)}"
    :year => "{who} {surname(fact.who)} {who}"
    :keeper | :quarrel | :rescue => "{who} {surname(fact.who)} {other} {surname(fact.other)}"
    :vow => who
    :bond => "{who} {other}"
    :reason => "{family} {other}"
    :ending if fact.kind is :rescue => "{family} {other}"
    :ending if fact.kind is :homecoming and piece.is_true => "{who} {who}"
    :ending => who
  }
}

fn first_name(stone: Stone?) -> Text { stone.map(each => book.names[each].given) else "-" }

fn surname(stone: Stone?) -> Text {
  stone.map(each => book.surnames[book.names[each].household]) else "-"
}

test "every piece of every story names just the people and the family that its fact is about" {
  set_time_limit(120s)
  lost = each(0..8)
  var pieces = Set<Piece>()
  for keeper in 0..8 {
    if keeper == lost { continue }
    for household in 0..5 {
      for vow in [Cause.vow_lamp, :vow_grave, :vow_bell] {
        pieces.extend(pieces_about(household, lost, keeper, vow))
      }
    }
  }

  expect Chapter.all.all(chapter => pieces.any(piece => piece.chapter == chapter))
  for piece in pieces {
    text = tell(piece, book)
    expect (text, names_in(text)) == (text, names_due(piece))
  }
}

test "a bond is told in the word that suits the first of the two" {
  (tie, hers, his) = each(
    (Tie.parent, "mother", "father"),
    (Tie.child, "daughter", "son"),
    (Tie.sibling, "sister", "brother"),
    (Tie.spouse, "wife", "husband"),
    (Tie.grandparent, "grandmother", "grandfather"),
    (Tie.grandchild, "granddaughter", "grandson"),
  )

  (who, other, wanted) = each((2, 3, "Tom was Ida's {his}."), (3, 2, "Ida was Tom's {hers}."))
  fact = Fact { kind: :kinship, who, other, tie }
  expect tell(Piece { chapter: :bond, fact, is_true: true }, book).starts_with(wanted)
}
