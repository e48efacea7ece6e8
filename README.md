# The Bell Only Counts

Uncover a drowned village's history by questioning its sunken bell, which can only toll a number.
Starting from eight names on gravestones, find out which family stayed until the water came, and
why. A boatman turns what you establish into their story.

## Playing

    stet build
    tmp/main                # a random village
    tmp/main --village 1    # the same village every time

Type a question that begins "how many". In village 1:

    How many Calverts married Garths before 1900?
    Dong. Dong. Dong. The count is 3.
    "Three Calverts married Garths before 1900. That's what a bell is for, to my
    mind."

    How many Garths stayed?
    The bell hums, low and clear, and does not toll. The count is 0.
    "No Garths stayed until the water came."

    How many regrets were there?
    A dull clank comes up from below. The bell has not understood.
    "It lost you at 'regrets'. Put it another way, or type help for the words it
    knows."

A question can follow on from the last one that the bell tolled for. "How many of them..." counts
among those just counted, and "What about..." changes one thing and keeps the rest:

    How many people lived here in 1900?
    How many of them were children?
    How many of them left?
    What about the Garths?
    How many before 1954?

Once you've found out when somebody on the stones was born, died or left, that can stand for the
year:

    How many people named Mabel died in 1932?
    How many people left after Mabel died?
    What about the year Mabel died?

`help` shows the words that the bell knows, and `names` the gravestones. `hint` suggests a question,
`story` goes over all that's established, and `quit` rows you ashore. Nothing is saved.

## How questions are read

English could be read in other ways, so the bell keeps to these rules.

**People are described at the first thing that they did.** Their household, their age, and whether
they're children or adults are judged at the first thing that the question says they did, passing
over anything that they never did. The rest follows those same people, at any age and in any
household, whether it's joined by "and", "but", "who" or "born". So "children lived here in 1900 and
left" counts the children of 1900, however old they were when they left. At a birth, "children",
"girls" and "men" say nothing of age, and an age in figures goes with the next thing: "children born
before 1900 died of fever" counts deaths at any age, so add "under 16" for the young.

**A return comes after its leaving.** Where "came back" follows a leaving, it counts only returns in
a later year than some departure that fits the question, and "never came back" counts the rest. One
such return is enough, so plain "left and never came back" leaves out somebody who came back once and
then left for good, as Albert does in village 1. To count him, say which leaving: "left in 1953 and
never came back". Other deeds may be in any order, and so may a return that's asked about first.

**A family word fits from the year that made it true.** Mother, wife, sister, grandparent and the
rest fit a person from the year of the birth or wedding that first made them so, and ever after, so
a widow is still a wife. That includes "wives of Calverts". But a named person's relatives ("Tom's
parents") are so in any year, and "mothers were born before 1900" counts those who went on to be
mothers.

**Children who do a thing to their own parents are of any age.** "Children quarrelled with their
parents" counts grown sons and daughters too. For the young, say "boys", "girls" or "children under
16". In "children left and quarrelled with their parents" they're still those who left as children.

**The bell clanks where it can't tell whose.** That's where a family word says who did the thing,
but those people aren't what's counted, as in "times did mothers quarrel" or "deaths of mothers".
Ask "how many mothers quarrelled" instead. The exception is where the other side is a family word or
a named person: "did a son quarrel with his father" means each other's, and "did Tom quarrel with a
brother" means his own. Two family words that can't be each other's, as in "did a mother quarrel
with her husband", get the clank too.

**A follow-up is written out in full,** and gets that question's reply. After "how many of them" or
"of those", a deed is joined on as by "and", and a description is judged as if the question had
begun with it. Years, a cause or the other side narrow the last thing that they did, passing over
any "never", and only these can follow a count of times or events, other than births and deaths. A
repeated deed is the same deed if it happens only once, or if nothing else was asked.

After "what about" or "how about", years, a cause or the other side replace those of the last thing
that they did, as they do straight after "how many". A name, a family or a family word replaces the
first of its sort. With none of its sort it replaces those who did the thing, as any other
description does. The bell clanks at a follow-up that doesn't fit, and at an "of them" where it
can't keep to those just counted.

**Somebody's life is written as its year,** before anything else is read. "Before", "after", "when"
and "(in) the year (that)" take one name, with "was born", "died" or "left". The boatman says the
year aloud, so the answers must have established it. For "left" they must also show that it was the
first time, as a zero for "times did Albert leave before 1941" does. Until then the bell can't put a
year to it. Nor can it when a cause comes straight after "died" or "left". If an age, or "in" with a
year or a decade, comes there, it can't tell whose that is. After a comma, they're the question's.

## What's proved

The proofs start from the question as the bell read it, so they don't rule out a misreading, a crash
or a hang. Whether an event fits a question is only tested, and so is the boatman's English.

The history holds only the village and its war dead. Somebody who came from outside has no birth or
parents in it, so a zero shows only that the bell has no record. That's why the boatman says "was not
born in the village" and "had no parents, that the bell knows of". REVIEWS.md lists the known
misreadings.

**The bell**

- The first line of each answer gives the count for the question that was read from your line. If
  the bell couldn't read it, that line is the clank, which has no count.
- The count is exact. No event, person, household or year that fits is missed or counted twice.
- Where a return is read as from a leaving, it counts only in a later year than such a departure.
  Which leaving it's from is only tested.
- Of those who were counted, the ones who did another thing and the ones who never did add up to them
  all. That typing "and left" and "and never left" asks for those two groups is only tested.
- No question or command changes the history that the visit began with.
- In every village, nobody is born, arrives, dies, is reburied or stays twice, so counting deaths is
  counting those who died. A name is just one person's, and they keep it.
- A follow-up is written out as a full question, and gets that question's count. If it tolls, the
  next follow-up starts from it. Clanks and commands leave the last question alone. That it's written
  out as you meant it is only tested.
- A year that's found for "Mabel died" is the year that she died, in every history that would have
  given the same answers. The same goes for a birth or a first departure. The line is rewritten with
  its years in figures, and the count and any follow-up come from that. Spotting the phrase, putting
  the year in its place, and that a year is found at all are only tested.

**The boatman**

- He hears each question that's tolled for, in full and with its count, and nothing after a clank.
  He's never given the history.
- He begins with his sentence for that question and count. He may skip it if the count is 1 and a
  piece of the story is about just the same events.
- He words a deed from its causes, years, names, households, sex, range of ages and kinds of relative.
  Those details describe just the events that the bell looked for, given the first check below.
- Each fact behind a piece of the story, or behind one of his deductions, is true of every history
  that would have given the same answers. This relies on the check of kinships below.
- After a count above zero, he knows that each deed and kinship that the bell looked for happened,
  apart from any "never". It's only tested that he always carries a name from one deed to another,
  learns the kinship in "promised her son", and doesn't repeat the question as a deduction.
- Once the bell has counted just the events that a fact is about, he knows whether it's so, and no
  later answer makes him unsure. That he goes on to tell it in the story is only tested.

## What's checked as the program runs

- Each question is checked to hold no detail that the boatman couldn't word, such as ages with a gap.
  The bell would clank at one that did.
- Each village is checked before the visit: just one household stayed, and each chapter up to the
  ending has a true answer that needs no names but those on the stones. One that failed would
  be invented again. It's proved that neither check is skipped.
- Each village is checked to have a kinship on record for any two who are relatives in an event. The
  game would stop at one that didn't.
- Each "of them" is checked to count nobody and nothing that the last question didn't. The bell clanks
  at one that does, as "of them in 1953" does after "people left and never came back" in village 1.
  It's proved that the check is exact, and is made of every follow-up that was taken for an "of them".
- Ages and years are checked to be in range.

## What's only tested

- Reading English: that a question is understood, that it's read as it was meant, and that no word
  is passed over. That includes the rules under "How questions are read". A slow model checks the
  first three of them, every cause, the other side of a deed, and counts of people, times, households
  and years. Other turns of phrase have examples, and one that has none may be misread. The boatman's
  sentence shows what was counted.
- That a follow-up is written out as the question that it stands for, or gets the right clank, and
  that a full question is never taken for one. Each rule has examples. Drawn follow-ups check that
  "of them" keeps to them without the check above, that "of them left" and "of them never left" add
  up, that strings of deeds agree with the slow model, and that "what about" changes just one thing.
  Narrowing a leaving that they never came back from does rely on that check.
- That a dated line gets the reply of the same line in figures, that a year is found once a player
  has closed in on it, and that the bell clanks where there's no year, or a cause, an age or a year
  follows. Drawn questions and follow-ups try every name and deed in four villages, against years
  that are taken straight from the events. Drawn lines check that one which tolls as it's typed
  isn't rewritten.
- That the boatman's sentence says just what was counted. Sentences for each kind of count, with 0,
  1, 2 and 77, are turned back into questions, which have to be the ones that were asked. That uses
  the bell's own reader, and accepts any one reading of a sentence.
- That each line gets a reply, that the rest of a reply is printed, and that the story's words say
  what its facts do. Only reading them checks that his asides tell nothing about the village.
- That each piece of the story names just the people and the family that its fact is about. Every
  chapter's answers are told for every name and household, and the names are checked in order.
- That an invented history makes sense in other ways, such as who is whose relative.
- That the hints lead to the end. Each shape of hint is read back as its fact, and every name is
  tried. The tests follow the hints through 40 villages, and 24 more after other questions.
  `slow/villages.sh`, which is run by hand, opens all 100,000 random villages and finishes 2,000.
- That a long visit stays quick. `test/long_visits.sh` goes through every year and age for five deeds.
