# The Bell Only Counts

Uncover a drowned village's history by questioning its sunken bell, which can only toll a number.
Starting from eight names on gravestones, find out which family stayed until the water came, and
why. A boatman turns what you establish into their story.

## Playing

    stet build
    tmp/main                # a random village
    tmp/main --village 1    # the same village every time

Type a question that begins "how many". In village 1:

    How many Calverts married Garths before 1900?
    Dong. Dong. Dong. The count is 3.
    "Three Calverts married Garths before 1900. That's what a bell is for, to my
    mind."

    How many Garths stayed?
    The bell hums, low and clear, and does not toll. The count is 0.
    "No Garths stayed until the water came."

    How many regrets were there?
    A dull clank comes up from below. The bell has not understood.
    "It lost you at 'regrets'. Put it another way, or type help for the words it
    knows."

`help` shows the words that the bell knows, and `names` the gravestones. `hint` suggests a question,
`story` goes over all that's established, and `quit` rows you ashore. Nothing is saved.

## How questions are read

English could be read in other ways, so the bell keeps to these rules.

**People are described at the first thing that they did.** Their household, their age, and whether
they're children or adults are judged at the first thing that the question says they did, passing
over anything that they never did. The rest follows those same people, at any age and in any
household, whether it's joined by "and", "but", "who" or "born". So "children lived here in 1900 and
left" counts the children of 1900, however old they were when they left. At a birth, "children",
"girls" and "men" say nothing of age, and an age in figures goes with the next thing: "children born
before 1900 died of fever" counts deaths at any age, so add "under 16" for the young.

**A family word fits from the year that made it true.** Mother, wife, sister, grandparent and the
rest fit a person from the year of the birth or wedding that first made them so, and ever after, so
a widow is still a wife. That includes "wives of Calverts". But a named person's relatives ("Tom's
parents") are so in any year, and "mothers were born before 1900" counts those who went on to be
mothers.

**The bell clanks where it can't tell whose.** That's where a family word says who did the thing,
but those people aren't what's counted, as in "times did mothers quarrel" or "deaths of mothers".
Ask "how many mothers quarrelled" instead. The exception is where the other side is a family word or
a named person: "did a son quarrel with his father" means each other's, and "did Tom quarrel with a
brother" means his own.

## What's proved

- The count is exact for the question as the bell read it. No event, person, household or year that
  fits it is missed or counted twice.
- No question or command changes the history.
- The bell gives a count if it could read the question, and otherwise never does.
- Each fact behind a piece of the story, or behind one of the boatman's deductions, is true of every
  history that would have given the same answers. His code is never given the history.

## What's only tested

- Reading English: that a question is read as it was meant, and that no word is passed over. The
  boatman restates each answer from what the bell read, so you can see what was counted. That includes
  the three rules above. The first two are compared with a slow model, and so is the rule that "and
  left" and "and never left" add up.
- All of the wording: that the printed count, and the boatman's sentences, say what the facts do.
  Only reading them checks that his asides tell nothing about the village.
- That an invented history makes sense, and has one family that stayed. This includes that nobody
  is born, dies or stays twice, which the bell relies on when it counts such people by their events.
- That the story can be told to its end. The tests follow the hints through 40 villages.

That ages and years are in range is checked as the program runs.
