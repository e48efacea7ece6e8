# Notes

## Rules that must always hold
1. Every count is exactly right for the question that was asked.
2. The past never changes: the history is fixed before the first question.
3. The bell refuses a question that it can't understand, and doesn't guess. A refusal never has a
   number, and never looks like an answer of zero.
4. The boatman never tells more than the answers have established. Whatever he says, or learns from
   any part of a question, is true of every history that would have given the same answers. So he
   never says that nobody did a thing that somebody did, and never denies a birth or a relative that
   the bell couldn't know of.
5. Each piece of the story names just the people and the family that its fact is about.
6. Every village has one family that stayed, and a player can find out why from the names on the
   stones.
7. Those who did another thing and those who never did add up to them all, whenever the bell tolls
   for both, and whether it's asked with "and" or with "of them". The only exception is an age that
   passes over a birth, in a question with "and". So "came back" and "never came back" add up to
   those who left, and nobody comes back from a departure before making it.
8. A follow-up gets just the reply of the full question that it stands for, and a question that's
   dated by somebody's life never gets a different count from one with the year in figures.
9. "Of them" never counts anyone or anything that the last question didn't.

## Other rules that a player would notice
These are the rules that neither SPEC.md nor README.md gives.

### What's counted
- "How many people" counts each person once, and "how many times" counts each occasion. A quarrel
  or a wedding is one occasion, whichever side it's asked from.
- The years that someone lived are the calendar years in which they were in the village.
- A stone lists a person under the last household that they lived in. Nobody else has a name.
- The bell refuses a question that nothing could fit ("boys aged 40"), one that's wholly about years
  outside 1850 to 1956, and one that asks for an age or a span.

### Ages and descriptions
- A child is under 16, and men and women are 16 or over. But "Ann's children" are hers at any age,
  and so are "children of the Calvert household".
- Everyone turns a year older at New Year, and is described as they were at the time of the event.
- "Were there" with no years isn't a thing that people did, but "lived here" is.
- An age or a household that follows a later deed ("married and died over 60") is judged there, and
  a description with a year of its own ("people who left were children in 1900") is judged in it.
- An age stays at the birth if they're said to have done nothing after it, so "people over 60 were
  born before 1900 and never left" is 0.
- "At", "before" or "after the age of" gives the subject's age, even after the object, and so does
  "at an age over 60". In "did Tom and Ann quarrel before the age of 30", the age is Tom's.
- "Over", "under" and "aged" go with the people before them, as in "married Garths under 21".
- In "people did Tom quarrel with over 40" or "... from the Garth household", the last words
  describe the people who are counted. In "rescues of Garths", the Garths were rescued.

### Families
- "Close relatives" are parents, children, siblings, spouses, grandparents and grandchildren.
- A family word is judged at the first deed. So "grandmothers lived here" leaves out those who
  became so only after they'd died or left, while "grandmothers were there" counts them all.
- A family word for the one that a thing was done to ("people rescued mothers") means the doer's
  own.
- "Quarrels between parents and children" are with sons and daughters of any age. "Kids" are always
  the young.
- The bell can't tell whose in "times was a mother rescued" or "quarrels between men and their
  wives". Nor does it know whose "his sons" are, even in a follow-up, unless they're the other side.
- "Children did Ann have in 1900" counts those born in that year. The bell refuses a parent's age at
  a birth ("children did Ann have after the age of 25"), and "births did Ann have".

### Households
- A wife joins her husband's household. Her wedding is counted under the one that she came from.
- A household "left" when it was moved out for the dam. Its return may be any member's, in a later
  year.
- Each of a household's deeds may be a different member's. So the bell refuses "households had
  somebody who left and came back". A further deed needs its own "had somebody who", or "and that".

### Verbs and causes
- After two leavings, a return is from the nearest one before it in the question.
- Staying means staying until the water came, in 1956. The bell refuses it with any other year.
- To emigrate is to leave for Canada, and to drown is to die in the river. "Alive" means living in
  the village, and "married into the Garths" counts men as well.
- "Moved out" means because of the dam, unless it says where to. "Ran away" needs where to, "were
  killed" needs how, and "fought" needs the other side or what it was over, in any of their forms.
  Without that, the bell is lost at the verb's first word. If that detail is there but can't be
  read ("ran away to London"), it's lost at the word that it couldn't read.
- The war is somewhere to go, even in "because of the war", and the dam isn't. "In the flood" says
  how someone was killed.

### Years
- "Between" includes both of its years. "Before", "after", "over" and "under" leave theirs out.
- A year or a decade is written in full. The bell refuses "after 30" and "the 1920s or 30s".
- With only a comma between two periods or two causes, the second narrows the first if they overlap
  ("after 1900, before 1910"). If they don't, the comma means "or".
- Living here "until the water came" or "until 1956" is living here in 1956. But in a count of the
  years that someone lived, those words leave none out.
- "Had left when the water came" means before it came, but "had left in 1900" and "were married in
  1900" mean in that year. The bell refuses "were gone" and "were still married".
- In a deed that has "still", "by" a year or a decade means "in" it. With "before", "up to" or any
  other years that have no start, the bell is lost at "still". But "still had not married by 1920"
  is about all the years up to then. The bell is lost at "still" too if the last deed has no years.

### Dating by somebody's life
- Only answers about births, deaths and departures establish their years. An age in some year
  doesn't.
- A year that isn't established gets the same clank as one that never was, so the clank tells
  nothing.
- Somebody's life can't follow "since", "by", "between" or "before the year".
- "People moved in the year Mabel died" counts those who moved in.
- A cause straight after "died" or "left" gets its clank whichever deed it suits, as in "left after
  Mabel died for Canada". An age or a year there gets its clank even if no year is established, and
  "during 1953" and "when Tom died" count as "in" a year.
- After "was born", a cause, an age or a year belongs to the question. So does any other detail
  after any of the three, such as "before 1950" or the other side.

### Follow-ups
- One that's written out in full gets that question's clank: "of them left" after "people were
  rescued" is too many things at once. One whose words are all known, but which can't be written
  out, can't follow on. That includes a "what about" that changes two things.
- Those who weren't said to have done anything "lived here", and a follow-up's years go with that.
  It's left unsaid before a deed after "sons of Ann" or "people never married", who need no date.
- The years of a follow-up to "sons did Ann have" are those of the births.
- After "women left" or "people left before 1900", something else was asked, so "of them left for
  Canada" is joined by "and". For a household, only staying and being moved out happen once.
- "Of them left" can't follow on after "grandmothers were there" or "brothers did Tom quarrel with",
  and nor can "of them were Garths" after a count of households.
- "Of them" keeps young children young: after "children quarrelled", "of them with their parents" is
  "children under 16 quarrelled with their parents".
- After "relatives of Tom", "of them were sisters" means Tom's.
- To "what about", those who did the thing are the whole description: "Garth women over 60",
  "Thornes and Garths" at the start of a question, "Tom" in "people did Tom quarrel with", and the
  rescued in "people were rescued". An age that follows the deed stays, unless it gives another.
- After a count of promises or rescues, "by Seth" does for the other side.

### How the boatman words a count
- He says an age or a household where it was judged: "... died, over 60". After a birth, he gives an
  age in figures: "25 people under 16 who were born before 1900 died".
- He calls the doer's own children "sons or daughters", so that they aren't taken for the young.
  Grown or not, children who did a thing to their own parents are "children of somebody", and the
  young who did are "people under 16".
- He says a "never came back" after the leaving that it followed, and before one that it didn't:
  "28 women who left never came back", but "28 women who never came back left".
- He adds "counting only their own kin" where a zero, or a count of the relatives that a thing was
  done to, could be taken for anyone's. A zero gets that after a name too: "Tom never quarrelled
  with ...". So does any count with a "never" about relatives.
- He adds "that the bell knows of" to any zero about those who died, and to a zero for how many
  relatives there were, unless both sides have names.
- He says "born in the village" for every birth in a zero, and for a "not born" at any count.

### What the boatman learns and tells
- A count above zero teaches him each thing that those people did, and whose relatives they were
  said to be ("born to Ann", "Ann promised her son named Albert"). A name holds for every deed, and
  a household or an age only where it was judged. He doesn't call any of that a deduction.
- In a count of households, the household holds for every deed, and a person's name for just one.
- He learns nothing from what people never did, or from a zero about several deeds.
- He may miss a deduction that a player could make, but his hints always get there. They come from
  the answers so far, so the question that he suggests may get a zero.
- Some pieces of the story wait for earlier ones, and are told as soon as those are.
