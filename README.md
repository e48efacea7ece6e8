# The Bell Only Counts

This is a detective game for the terminal. A village lies drowned under a reservoir, and its sunken
bell remembers everything that happened there, but it can answer only by tolling a number. You row
out with eight names that you copied from gravestones, and ask questions that begin "how many". The
aim is to find out which family stayed until the water came, and why. A boatman puts each answer
into words, and tells you a piece of their story whenever your answers have established one.

## Building and playing

You need the Stet toolchain. Run these from the top of the project:

    stet build
    tmp/main --village 1

A village's number always gives the same history. Leave the option out to visit a random village.

After the opening scene, type one question on each line. What follows is a single visit to village
1, in which the lines that end with a question mark are the ones that you type. The bell tolls a
count, hums for a zero, or clanks if it hasn't understood.

```
How many Calverts married Garths before 1900?
Dong. Dong. Dong. The count is 3.

"Three Calverts married Garths before 1900. That's what a bell is for, to my
mind."

How many Garths stayed?
The bell hums, low and clear, and does not toll. The count is 0.

"No Garths stayed until the water came."

How many regrets were there?
A dull clank comes up from below. The bell has not understood.

"It lost you at 'regrets'. Put it another way, or type help for the words it
knows."
```

A question can be a follow-up to the last one that the bell understood. "How many of them..." counts
among those who were just counted, and "What about..." changes one thing and keeps the rest.

```
How many people lived here in 1900?
Dong. Dong. Dong. Dong... and on, and on. The count is 75.

"75 people lived in the village in 1900. And now it's perch."

How many of them were children?
Dong. Dong. Dong. Dong... and on, and on. The count is 16.

"16 children lived in the village in 1900."

How many of them left?
Dong. Dong. Dong. Dong... and on, and on. The count is 11.

"Eleven children who lived in the village in 1900 left. I left somewhere once.
I still know which stair creaks."

What about the Garths?
Dong. Dong. The count is 2.

"Two Garths who lived in the village in 1900 left."
```

Once you've found out when somebody on the gravestones was born, died or left, that can stand for
the year.

```
How many people named Mabel died in 1932?
Dong. The count is 1.

"Mabel Calvert died in 1932. You'd think it would toll those slower, but it
doesn't."

How many people left after Mabel died?
Dong. Dong. Dong. Dong... and on, and on. The count is 57.

"57 people left after 1932."
```

Type `help` to see the words that the bell knows, and `names` to see the gravestones again. If
you're stuck, `hint` suggests a question. `story` goes over what you've established, and `quit` rows
you ashore. Nothing is saved.

## How questions are read

English could be read in other ways, so the bell keeps to these rules. NOTES.md has the finer ones.
Here a *deed* is one thing that a question says people did, such as "married Garths before 1900",
and its *other side* is whoever it was done to or with, such as those Garths.

**People are described at the first thing that they did.** Their household, their age, and whether
they're children or adults are judged at the first thing that the question says they did, passing
over anything that they never did. The rest follows those same people, at any age and in any
household, whether it's joined by "and", "but", "who" or "born". So "children lived here in 1900 and
left" counts the children of 1900, however old they were when they left. At a birth, "children",
"girls" and "men" say nothing of age, and an age in figures goes with the next thing: "children born
before 1900 died of fever" counts deaths at any age, so add "under 16" for the young.

**A return comes after its leaving.** Where "came back" follows a leaving, it counts only returns in
a later year than some departure that fits the question, and "never came back" counts the rest. One
such return is enough, so plain "left and never came back" leaves out somebody who came back once
and then left for good, as Albert does in village 1. To count him, say which leaving: "left in 1953
and never came back". Other deeds may be in any order, and so may a return that's asked about first.

**A family word fits from the year that made it true.** Mother, wife, sister, grandparent and the
rest fit a person from the year of the birth or wedding that first made them so, and ever after, so
a widow is still a wife. That includes "wives of Calverts". But a named person's relatives ("Tom's
parents") are so in any year, and "mothers were born before 1900" counts those who went on to be
mothers.

**Children who do a thing to their own parents are of any age.** "Children quarrelled with their
parents" counts grown sons and daughters too. For the young, say "boys", "girls" or "children under
16". In "children left and quarrelled with their parents" they're still those who left as children.

**The bell clanks where it can't tell whose.** That's where a family word says who did the thing,
but those people aren't what's counted, as in "times did mothers quarrel" or "deaths of mothers".
Ask "how many mothers quarrelled" instead. The exception is where the other side is a family word or
a named person: "did a son quarrel with his father" means each other's, and "did Tom quarrel with a
brother" means his own. Two family words that can't be each other's, as in "did a mother quarrel
with her husband", get the clank too.

**A follow-up is written out in full,** and gets that question's reply. After "how many of them" or
"of those", a deed is joined on as by "and", and a description is judged as if the question had
begun with it. Years, a cause or the other side narrow the last thing that they did, passing over
any "never", and only these can follow a count of times or events, other than births and deaths. A
repeated deed is the same deed if it happens only once, or if nothing else was asked.

After "what about" or "how about", years, a cause or the other side replace those of the last thing
that they did, as they do straight after "how many". A name, a family or a family word replaces the
first of its sort. With none of its sort it replaces those who did the thing, as any other
description does. The bell clanks at a follow-up that doesn't fit, and at an "of them" where it
can't keep to those just counted.

**Somebody's life is written as its year,** before anything else is read. "Before", "after", "when"
and "(in) the year (that)" take one name, with "was born", "died" or "left". The boatman says the
year aloud, so the answers must have established it. For "left" they must also show that it was the
first time, as a zero for "times did Albert leave before 1941" does. Until then the bell can't put a
year to it. Nor can it when a cause comes straight after "died" or "left". If an age, or "in" with a
year or a decade, comes there, it can't tell whose that is. After a comma, they're the question's.

## Limits

The history holds only the village and its war dead. It has no birth or parents for somebody who
came from outside, and no other death for somebody who left. That's why the boatman says "was not
born in the village" and "that the bell knows of".

The bell is known to misread these questions, which are given without their "how many". The
boatman's sentence usually shows what was really counted.

- "People died of fever, age over 60" counts deaths of old age too. Leave out the word "age".
- "People married close relatives" counts everybody who married, since a spouse is a close relative.
- "Garth quarrels involved Tom" looks for a Garth who is Tom, and so does "of them with Tom" after
  "quarrels with Garths". Ask for "quarrels with Garths involved Tom".
- "Had lived here since 1900" and "lived here from 1900 until 1956" mean at any time in those years,
  and not all through them.
- In "men married someone in the village named Mabel", the name goes to the men. "Here" and "at all"
  move a name or a household in the same way.
- "When Mabel died" always means in that year, even in "people had died when Mabel died".
- In "people married after Albert left and came back", it's the people who came back, and not
  Albert.

These answers follow the rules, but may surprise you.

- In "people were born and died in 1918", the year goes only with the deaths.
- "People had not left by 1860" includes those who weren't born yet.
- After a count of births, "of them were children" and "of them were adults" change nothing. "People
  born before 1880 were over 60" is 0, since the age is judged at the birth.
- After "women married", "of them were mothers" counts only those who were mothers by the wedding.
- After "people did not marry before 1900", "what about before 1920" keeps 1900, and asks which of
  them lived here before 1920.
- A bride from outside arrives in no household, so no family is counted as having her come.
- The story can tell the year that somebody left while the bell still can't put a year to "after
  Albert left", because no answer has shown that it was the first time.

Once the story has told of a death, `story` may leave out an answer about somebody else's, such as
"One sibling of Tom Calvert died". And in many villages, an aunt marries her nephew or an uncle his
niece.

## What's proved

Stet's prover shows that the statements in this section hold for every village and every line that
you could type. They start from the question as the bell read it, so they don't rule out a
misreading, a crash or a hang. A history is a list of events, such as one birth or one quarrel.
Whether an event fits a question is only tested, and so is the boatman's English.

**The bell**

- The first line of each answer gives the count for the question that was read from your line. If
  the bell couldn't read it, that line is the clank, which has no count.
- The count is exact. No event, person, household or year that fits is missed or counted twice.
- Where "came back" is read as a return from some leaving, it counts only in a later year than such
  a departure. Which leaving it's from is only tested.
- Of those who were counted, the ones who did another thing and the ones who never did add up to
  them all. That typing "and left" and "and never left" asks for those two groups is only tested.
- No question or command changes the history that the visit began with.
- In every village, nobody is born, arrives, dies, is reburied or stays twice, so counting deaths is
  counting those who died. A name is just one person's, and they keep it.
- A follow-up is written out as a full question, and gets that question's count. If it tolls, the
  next follow-up starts from it. Clanks and commands leave the last question alone. That it's
  written out as you meant it is only tested.
- A year that's found for "Mabel died" is the year that she died, in every history that would have
  given the same answers. The same goes for a birth or a first departure. The line is rewritten with
  its years in figures, and the count and any follow-up come from that. Spotting the phrase, putting
  the year in its place, and that a year is found at all are only tested.

**The boatman**

- He hears each question that's tolled for, in full and with its count, and nothing after a clank.
  He's never given the history.
- He begins with his sentence for that question and count. He may skip it if the count is 1 and a
  piece of the story is about just the same events.
- His sentence is made from the question's causes, years, names, households, sexes, ages and kinds
  of relative, and those describe just the events that the bell looked for. This holds because every
  question is checked as it's read, and the bell would clank at one that he had no words for.
- Each piece of the story rests on one plain statement, such as that Mabel died in the river, and so
  does each conclusion that he draws from several answers. That statement is true of every history
  that would have given the same answers. This relies on a check of each village, that any two
  people whom an event calls relatives are on record as relatives.
- After a count above zero, he knows that somebody did each thing that the bell looked for, and was
  each sort of relative, apart from any "never". It's only tested that he always carries a name from
  one part of the question to another, learns whose son it was in "promised her son", and doesn't
  repeat the question as a conclusion of his own.
- Once the bell has counted just the events that such a statement is about, he knows whether it's
  so, and no later answer makes him unsure. That he goes on to tell it in the story is only tested.

## What's checked as the program runs

- Each question is checked to hold no detail that the boatman couldn't word, such as ages with a
  gap. The bell would clank at one that did.
- Each village is checked before the visit: just one household stayed, and each piece of the story
  can be found with no names but those on the gravestones. One that failed would be invented again.
  It's proved that neither check is skipped.
- Each village is checked to have any two people whom an event calls relatives on record as
  relatives. The game would stop at one that didn't.
- Each "of them" is checked to count nobody and nothing that the last question didn't. The bell
  clanks at one that does, as "of them in 1953" does after "people left and never came back" in
  village 1. It's proved that the check is exact, and is made of every follow-up that was taken for
  an "of them".
- Ages and years are checked to be in range.

## What's only tested

- It's only tested that a question is understood, that it's read as it was meant, and that no word
  is passed over. That includes the rules under "How questions are read". The tests compare the bell
  with a second, slow way of counting that shares no code with it. That covers the first three of
  those rules, every cause, the other side of a deed, and counts of people, times, households and
  years. Other turns of phrase have examples, and one that has none may be misread.
- Each rule for follow-ups has examples, which check the question that it's written out as, or its
  clank. Random follow-ups check that a full question is never taken for one, that "of them left"
  and "of them never left" add up, that strings of deeds agree with the slow count, and that "what
  about" changes just one thing. They also check that "of them" keeps to those just counted without
  the game's own check, which is needed only to narrow a leaving that they never came back from.
- A line that's dated by somebody's life is compared with the same line in figures, for every name
  and each of "was born", "died" and "left" in four villages. The tests check that a year is found
  once a player has closed in on it, that the bell clanks where it should, and that a line which
  tolls as it's typed isn't rewritten.
- The boatman's sentences for each kind of count, with 0, 1, 2 and 77, are turned back into
  questions, which have to be the ones that were asked. That uses the bell's own reader, and accepts
  any one reading of a sentence.
- It's only tested that each line gets a reply, that the rest of a reply is printed, and that the
  story's words say what was established. Only reading them checks that the boatman's asides tell
  nothing about the village.
- Every piece of the story is told for every name and household, to check that it names just the
  people and the family that it's about.
- It's only tested that an invented history makes sense in other ways, such as who is whose
  relative.
- The tests follow the hints to the end in 40 villages, and in 24 more after other questions. They
  also check that the bell reads each sort of hint as it was meant, with every name.
- `test/long_visits.sh` goes through every year and age for five deeds, to check that a long visit
  stays quick. `test/readme.sh` plays the visit above.

## Working on it

`stet prove --thorough` checks the proofs, and `stet test --thorough --scripts` runs the tests.
`slow/villages.sh`, which is run by hand, opens all 100,000 random villages and finishes 2,000.

Start reading at src/game.stet. It has follow_ups.stet and dating.stet write a line out in full,
questions.stet read it, bell.stet count and boatman.stet reply. tale.stet invents the history. A
module's tests lie beside it, and those that span several modules are in src/topics, by subject.
They share the helpers in asking.tests, visits.tests, trials.tests and samples.tests.
