// What the boatman wonders next, and the question that he'd ask about it. Both come from what's
// known already, so he can only guess, as the visitor does.
import ./facts { Fact }
import ./history { Kind, Stone }
import ./knowledge { Knowledge }
import ./notebook { Notebook }
import ./people { Kin }
import ./phrases
import ./sentences { bare_verb, object_link }
import ./story { Chapter, Options, Story }

pub fn wondering(chapter: Chapter, story: Story, book: Notebook) -> Text {
  match chapter {
    :family => "Which family was it that stayed, I wonder?"
    :for_whom =>
      "People don't sit in a doomed house for nothing. Did they stay for someone on your list? "
        + "You can try several at once, with 'or'."
    :fate => "What became of {lost(story, book)}? Left, or died? And where to, or how?"
    :year => "When was that? You could close in on it, with before and after."
    :keeper => "Did anyone ever make {lost(story, book)} a promise?"
    :vow => "What was it that {keeper(story, book)} promised to do?"
    :bond => "What was {lost(story, book)} to {keeper(story, book)}? Child, brother or sister, "
      + "husband or wife, or no relative at all?"
    :quarrel => "Were {keeper(story, book)} and {lost(story, book)} at peace that year? And if "
      + "they quarrelled, what over?"
    :rescue => "Why ring a bell for anyone? Did {lost(story, book)} ever rescue "
      + "{keeper(story, book)}, that year?"
    :reason => "I think you could say it now. Put it all in one question: who stayed, for whom, "
      + "and to do what."
    :ending => match story.fact(:reason)?.cause {
      some(:for_lamp) =>
        "One thing more, if you can bear it. Did {lost(story, book)} ever come back?"
      some(:for_grave) =>
        "One thing more, if you can bear it. Was {lost(story, book)} ever reburied?"
      else => "One thing more. Did any of {lost(story, book)}'s household rescue "
        + "{keeper(story, book)} from the rising water?"
    }
  }
}

fn lost(story: Story, book: Notebook) -> Text { book.given_name(story.lost()) }

fn keeper(story: Story, book: Notebook) -> Text { book.given_name(story.keeper()) }

// Returns a question whose answer isn't known, and would bring the chapter closer to being settled.
pub fn suggestion(
  chapter: Chapter,
  options: Options,
  knowledge: Knowledge,
  book: Notebook,
) -> Text? {
  open = (options.answers + options.denials).filter(fact => fact.verdict(knowledge) is none)
  first = try open.first()
  wanted = match chapter {
    :year => earlier_half(open, knowledge)

    // Ask whether there's anything of the kind before trying each sort.
    :fate | :bond => {
      any_sort = Fact { ..first, cause: none, tie: none }
      if any_sort.verdict(knowledge) is none { any_sort } else { first }
    }
    else => first
  }

  asking(wanted, book)
}

fn earlier_half(open_years: [Fact], knowledge: Knowledge) -> Fact {
  first = open_years[0]
  last_in_doubt = open_years.find_where(year => {
    Fact { ..first, earliest: history.first_year, latest: year.latest }.verdict(knowledge) == true
  }) else open_years.size - 1

  Fact { ..first, latest: open_years[last_in_doubt / 2].latest }
}

fn asking(fact: Fact, book: Notebook) -> Text {
  family = fact.household.map(household => book.family(household))
  why_and_when = phrases.circumstances(fact.filter())
  object = fact.other.map(other => phrases.spaced([object_link(fact.kind), book.given_name(other)]))
    else ""
  rest: List<Text> = match fact.kind {
    :stay => [family else "people", "stayed", why_and_when, object]
    :death => ["people named", book.given_name(fact.who), "died", why_and_when]
    :reburial => ["people named", book.given_name(fact.who), "were reburied"]
    :kinship => {
      kin = Kin.all.first_where(each => each.tie == fact.tie) else panic("each tie has a word")
      [kin.many, "of", book.given_name(fact.other), "were named", book.given_name(fact.who)]
    }
    else => [
      "times did",
      family.map(name => "the {name}") else book.given_name(fact.who),
      bare_verb(fact.kind),
      object,
      why_and_when,
    ]
  }

  "How many {phrases.spaced(rest)}?"
}
