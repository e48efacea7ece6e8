# Reviews

These have been mended since: the first review's bugs 1 to 4, its gap about an age or a year after a
dating phrase, and the second review's bugs 1 and 2. The other findings stand.

## 2027-01-08, at 299ee8b

### What was tried
- About 400 questions by hand, nearly all in village 1, beside a dump of its events. These found the
  bugs below.
- Dating by a life, for every name and deed in 60 villages, in questions and follow-ups, before and
  after closing in on the year (24,000 lines). Each count agreed with one made from the events.
- 144,000 generated questions and follow-ups, with no panic. A sample of 190 follow-ups was read.
- The hints, to the end of 24 villages. After that, the loss could always date a question.
- Bad UTF-8, control characters, CRLF, huge numbers, bad arguments, and the game piped into itself.
  A visit of 2,900 mixed lines took 8 s, and one of 600 questions about quarrels took 7 s.

### Bugs, worst first
All are in `--village 1`.

**1. The boatman says that people who came from outside weren't born.**
- Input: `How many people named Nora were born before 1900?`
- Right: Nora married aged 25 in 1902, as the bell will confirm, so she was born in 1877. A zero is
  fair if only births in the village count, but then he can say no more than that (rules 4 and 7).
- Did: "Nora Garth was not born before 1900." With no year, or with "born in the village", he says
  "Nora Garth was not born." `How many parents did Nora have?` gets "Nora Garth had no parents."
  After `How many people lived here in 1899?`, `How many of them were not born before 1900?` gets
  "13 people who were not born before 1900 lived in the village in 1899", and `story` repeats it.
- 41 of villages 0 to 59 have such a person on the stones, and `help` invites finding birth years.

**2. Years lived "until the water came" count only 1956.**
- Input: `How many years did Jacob live here until the water came?`
- Right: 49, for 1908 to 1956 (rule 1). "Before the water came" gives that.
- Did: tolls 1, "Jacob Sugden lived in the village in one calendar year in 1956."
  `How many years did the Sugdens live here until 1956?` tolls 1 too.

**3. "Still ... by" a year counts everyone who had ever lived there.**
- Input: `How many people still lived here by 1955?`
- Right: 15, as with "in 1955", or else a clank (rules 1 and 3). "Still" rules out the dead and gone.
- Did: tolls 201, which is everybody in the history. `How many households were still there by 1955?`
  tolls 5 for 2, and `How many people were still alive by 1950?` tolls 201 for 63.

**4. "Died at the age of" clanks, and "died at an age" counts deaths of old age.**
- Input: `How many people died at the age of 22?`, and `How many people died at an age over 60?`
- Right: 3 and 49, as "died aged 22" and "died over 60" give. NOTES.md says that "at the age of" gives
  the subject's age, and it does after "left".
- Did: the first is lost at '22', as is "drowned at the age of 22". The second tolls 44, "44 people
  over 60 died of old age." "Died at an age under 16" tolls 0 for 36.

**5. Every wedding counts as one between close relatives.**
- Input: `How many people married close relatives?`
- Right: 0, or else a clank. No two who married were relatives before that wedding.
- Did: tolls 131, which is all who married. `How many times did Tom marry a close relative?` gets "Tom
  Calvert married a close relative once", and `story` repeats both.

**6. "Of them with Tom" misses Tom's quarrel among those "with Garths".**
- Input: `How many quarrels were there with Garths?` (41), then `How many of them were with Tom?`
- Right: 1, or else a clank. Tom's quarrel with Nora Garth in 1945 is one of the 41.
- Did: tolls 0, "Nobody quarrelled with a Garth named Tom Calvert."

### Gaps for the owner to decide
Each follows README.md or NOTES.md, but could mislead a player. They're in village 1 unless it says
otherwise, and "how many" is left off.
- **A year that the story has told can still clank.** In village 4, after "people stayed for Albert"
  and "times did Albert leave for the sea in 1928", the story says "Albert Thorne left in 1928". Yet
  "people died after Albert left" gets "It can't put a year to that", with no word of what's missing.
  The ticket doesn't ask for the year to be established. This is the open question in NOTES.md.
- **"When Mabel died" never means "by then".** With her year known, "people had died when Mabel died"
  is 1, though 101 had. "Children did Jacob have when Mabel died" is 0, though he had one.
- **Words after a dating phrase go to the question.** With Albert's year known, "people died before
  Albert left" is 117, but with "in the 1940s" it's 1. "People left after Albert left" is 57, but
  with "at the age of 36", which he was, it's 0. "People married after Albert left and came back" is
  0, though ten married after his return. Only a cause gets a clank for this.
- **After a birth, "were children" and "were adults" are passed over.** After "children born in the
  1900s died" (4), "of them were children" is 4, though two died under 16. After "people were born
  after 1941" (8), "of them were adults" is 8, though none was 16 by 1956.
- **A bride from outside arrives in no household.** He says both "Nora Garth came to the village in
  1902" and "No Garths came to the village in 1902". He also says "No households had somebody who came
  to the village after 1850", though 16 people came.

## 2027-01-08, at 45f5700, where the last review didn't look

### What was tried
- About 200 questions by hand, beside a dump of the events: the order of deeds, spans of years,
  words that stand apart from their people, nouns such as "Garth quarrels", and what `story` keeps.
- 27 timed visits of up to 244 lines, which go through years, ages, names, causes and families in
  turn. Only those that mix ages with years were slow (bug 2). The rest took under 6 s each.
- The hints in 60 villages, after 40 random questions and with another after each hint. All reached
  the end, and no hint came twice.
- The histories of 200 villages. Ages agree, nobody has two spouses at once, and the dead and gone
  take no part in village life.

### Bugs, worst first
All are in `--village 1`. The last review's six still stand, since the code hasn't changed.

**1. A return from before somebody left counts as coming back.**
- Input: `How many people left because of the dam?` (51), then `How many of them came back?`
- Right: 0, or else a clank (rules 1 and 4). They left after 1950, and the bell agrees that "Nobody
  came back after 1950."
- Did: tolls 3, "Three people who left because of the dam came back." They had come home from the
  wars, years before. `How many households left and came back?` tolls 3 too. The form that `help`
  shows is also wrong: `How many people named Albert left and never came back?` tolls 0, though he
  left for good in 1953.
- Each of villages 0 to 199 has such people, and in none did anybody come back after being moved out.

**2. Going through the deaths by year and then by age takes up to a minute a reply.**
- Input, 207 lines:

      { seq -f 'How many people died in %g?' 1850 1956
        seq -f 'How many people died aged %g?' 0 99; } | tmp/main --village 1

- Right: a few seconds in all. Either half takes half a second when it comes first.
- Did: age 9 took over a second, age 36 took 11 s and age 82 took 65 s. It was stopped after eight
  minutes, with 17 lines to go. The other order is as bad, and so is village 4. With just the years
  from 1900 and the ages to 70, it takes 85 s. (Four visits were timed at once, on four cores.)

**3. "Had lived here since 1900" counts people who were born long after.**
- Input: `How many people lived here when the water came?` (8), then
  `How many of them had lived here since 1900?`
- Right: 1, or else a clank (rule 1). Seven of the eight were born after 1900, as the bell will confirm.
- Did: tolls 8, and 8 again for "since 1850". So does the full question,
  `How many people had lived here since 1900 when the water came?`

**4. "In the village", "here" or "at all" moves a name or a household to the wrong person.**
- Input: `How many men married someone in the village named Mabel?`
- Right: 1, or else a clank (rule 1). Seth married her in 1930.
- Did: tolls 0, "No men named Mabel Calvert married." Likewise,
  `How many times did Tom quarrel with anyone at all from the Garth household?` tolls 0, "No Garth
  named Tom Calvert quarrelled", and rightly tolls 1 without "at all".

**5. "Garth quarrels involved Tom" looks only for a Garth who is Tom.**
- Input: `How many Garth quarrels involved Tom?`
- Right: 1, as "quarrels with Garths involved Tom" gives, or else a clank (rule 1).
- Did: tolls 0. So does `How many Whitlow weddings involved Seth?`, though he married a Whitlow. It's
  like the last review's bug 6, but in a full question.

**6. `story` forgets somebody else's death once the loss is told.**
- Input: `How many siblings of Tom died?`, `How many people stayed for Mabel?`,
  `How many people named Mabel drowned?`, then `story`.
- Right: it includes "One sibling of Tom Calvert died", as it does before the last two questions.
  README.md says that it "goes over all that's established". That was a girl of four in 1918, and not
  Mabel.
- Did: the sentence is gone.

### Gaps for the owner to decide
None breaks README.md or NOTES.md, but each could mislead or put off a player. They're in village 1
unless it says otherwise, and "how many" is left off.
- **Aunts marry nephews, or uncles nieces,** in 83 of villages 0 to 199. In village 2 both are on the
  stones: Seth marries his aunt Agnes.
- **Few married women seem to have been mothers.** After "women married" (68), "of them were mothers"
  is 8, since it's judged at the wedding. There were 57 mothers.
- **An age that stays at a birth gives a false-looking zero.** "People born before 1880 were over 60"
  is 0, though 34 of them lived here at that age.
- **"Had not" counts the unborn.** "People had not left by 1860" is 201, though only 62 had lived here.
- **One year after two deeds goes to the last alone.** "People were born and died in 1918" is 3,
  though nobody did both in that year.
- **"Lived here from 1900 until 1956" means at any time between.** It's 142, though only one person
  was here in both years.
- **"What about" passes over the only years that were typed, if they follow a "not".** After "people
  did not marry before 1900", "What about before 1920?" keeps 1900, and asks who lived here by then.
