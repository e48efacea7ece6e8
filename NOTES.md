# Notes

## Open questions about the spec
- After two leavings ("left for the war and left because of the dam and came back"), which is the
  return from? We say the nearest before it, since taking either would break rule 14.

## Rules that must always hold
1. Every count is exactly right for the question that was asked.
2. The past never changes: the history is fixed before the first question.
3. A question that the bell can't understand is never answered with a number, and never looks like
   an answer of zero.
4. The boatman never tells more than the answers have established.
5. Every village has one family that stayed, and I can find out why from the names that I was given.
6. For people who did something, the counts with "and left" and with "and never left" add up to the
   count with neither, and likewise for any other deed. The only exception is an age that passes
   over a birth.
7. The boatman never says that nobody did a thing that somebody did.
8. Whatever the boatman learns from any part of a question is true of every history that would have
   given the same answers.
9. Each piece of the story names just the people and the family that its fact is about.
10. A follow-up gets just the reply of the full question that it stands for.
11. "Of them" never counts anyone or anything that the last question didn't.
12. After a count of people, "of them left" and "of them never left" add up to it, and likewise for
    any deed that the bell tolls for.
13. A question that's dated by somebody's life never gets a different count from the same question
    with the year in figures.
14. Nobody comes back from a departure before making it, and "came back" and "never came back" add
    up to those who left.
15. The boatman never denies a birth or a relative that the bell couldn't know of.

## Other rules that a player would notice
- The bell refuses a question that it has no words for, rather than guess.
- A child is under 16, and men and women are 16 or over. But "Ann's children" are hers at any age,
  and so are "children of the Calvert household".
- Where a thing is done to the doer's own parent, mother or father, "child" and "children" are sons
  or daughters of any age, counted and worded as "children of somebody". That goes for "quarrels
  between parents and children" too. "Boys", "girls", "kids" and "children under 16" are the young.
  So are those in "children lived here in 1900 and quarrelled with their parents".
- Everyone turns a year older at New Year, and is described as they were at the time of the event.
- An age or a household that follows a later deed ("married and died over 60") is judged there, and
  the boatman says it there: "... died, over 60".
- A description with a year of its own ("people who left were children in 1900") is judged in it.
- In "did Tom and Ann quarrel before the age of 30", the age is Tom's.
- The bell can't tell whose in "times was a mother rescued" or "quarrels between men and their
  wives", and refuses them.
- "At", "before" or "after the age of" gives the subject's age, even after the object, and so does
  "at an age over 60". "Over", "under" and "aged" go with the people before them, as in "married
  Garths under 21".
- In "people did Tom quarrel with over 40" or "... from the Garth household", the last words
  describe the people who are counted. In "rescues of Garths", the Garths were rescued.
- The bell refuses a parent's age at a birth ("children did Ann have after the age of 25"), and
  "births did Ann have". "Children did Ann have in 1900" counts those born in that year.
- An age stays at the birth if they're said to have done nothing after it, so "people over 60 were
  born before 1900 and never left" is 0.
- "Were there" with no years isn't a thing that people did, but "lived here" is.
- A family word is judged at the first deed too. So "grandmothers lived here" leaves out those who
  became so only after they'd died or left, while "grandmothers were there" counts them all.
- A family word for the one that a thing was done to ("people rescued mothers") means the doer's
  own. Where a zero, or a count of such relatives, could be taken for anyone's, the boatman adds
  "counting only their own kin". A zero gets that after a name too: "Tom never quarrelled with ...".
  So does any count with a "never" about relatives.
- The boatman calls the doer's own children "sons or daughters", so that they aren't taken for the
  young. Opposite their parents, he calls the young "people under 16".
- After a birth, he gives an age in figures: "25 people under 16 who were born before 1900 died".
- A wife joins her husband's household. Her wedding is counted under the one that she came from.
- A stone lists a person under the last household that they lived in. Nobody else has a name.
- The bell doesn't know of the deaths of those who left, unless they died in a war. The boatman adds
  "that the bell knows of" to any zero about those who died.
- He adds it to a zero for relatives too, unless both sides have names. A zero for what relatives did
  ("No sons of Ann left") doesn't get it.
- He says "born in the village" for every birth in a zero, and for a "not born" at any count.
- "Close relatives" are parents, children, siblings, spouses, grandparents and grandchildren.
- "How many people" counts each person once, and "how many times" counts each occasion. A quarrel
  or a wedding is one occasion, whichever side it's asked from.
- "Between" includes both of its years. "Before", "after", "over" and "under" leave theirs out.
- A year or a decade is written in full. The bell refuses "after 30" and "the 1920s or 30s".
- With only a comma between two periods or two causes, the second narrows the first if they overlap
  ("after 1900, before 1910"). If they don't, the comma means "or".
- A year that isn't established gets the same clank as one that never was, so the clank tells nothing.
- "When Mabel died" is just "in 1932", so "had left when Mabel died" means in that year.
- Any deed's cause gets the clank straight after "died" or "left", as in "left after Mabel died for
  Canada". The bell can't tell whose an age is there, or "in" a year or a decade, even if no year is
  established. "During" and "when Tom died" count as "in". After a comma or "was born", these all
  belong to the question. So does any other detail, such as "before 1950" or the other side.
- Somebody's life can't follow "since", "by", "between" or "before the year".
- Only answers about births, deaths and departures establish their years. An age in some year doesn't.
- "People moved in the year Mabel died" counts those who moved in.
- The years that someone lived are the calendar years in which they were in the village. In a count of
  them, "until the water came" or "until 1956" leaves none out. Elsewhere, living here until then is
  living here in 1956.
- A household "left" when it was moved out for the dam. Its return may be any member's, in a later
  year.
- The boatman says a "never came back" after the leaving that it followed, and before one that it
  didn't: "28 women who left never came back", but "28 women who never came back left".
- Each of a household's deeds may be a different member's. So the bell refuses "households had
  somebody who left and came back". A further deed needs its own "had somebody who", or "and that".
- "Had left when the water came" means before it came, but "had left in 1900" and "were married in
  1900" mean in that year. The bell refuses "were gone" and "were still married".
- To emigrate is to leave for Canada, and to drown is to die in the river.
- "Moved out" means because of the dam, unless it says where to. "Ran away" needs where to, "were
  killed" needs how, and "fought" needs the other side or what it was over, in any of their forms.
  Without that, the bell is lost at the verb's first word. If that detail is there but can't be
  read ("ran away to London"), it's lost at the word that it couldn't read.
- The war is somewhere to go, even in "because of the war", and the dam isn't. "In the flood" says
  how someone was killed. The noun "fights" means quarrels.
- "Alive" means living in the village, and "married into the Garths" counts men as well.
- Staying means staying until the water came, in 1956. The bell refuses it with any other year.
- The bell also refuses a question that nothing could fit ("boys aged 40"), one that's wholly about
  years outside 1850 to 1956, and one that asks for an age or a span. None of these is a zero.
- The bell doesn't know whose "his sons" are, even in a follow-up, unless they're the other side.
- A follow-up that's written out in full gets that question's clank: "of them left" after "people
  were rescued" is too many things at once. One whose words are all known, but which can't be
  written out, can't follow on. That includes a "what about" that changes two things.
- Those who weren't said to have done anything "lived here", and a follow-up's years go with that.
  It's left unsaid before a deed after "sons of Ann" or "people never married", who need no date.
- In a deed that has "still", "by" a year or a decade means "in" it. With "before", "up to" or any
  other years that have no start, the bell is lost at "still". But "still had not married by 1920" is
  about all the years up to then.
- "Were still there in 1956" can be followed on from, as "lived here in 1956".
- The years of a follow-up to "sons did Ann have" are those of the births.
- After "women left" or "people left before 1900", something else was asked, so "of them left for
  Canada" is joined by "and".
- "Of them left" can't follow on after "grandmothers were there" or "brothers did Tom quarrel with",
  and nor can "of them were Garths" after a count of households.
- For a household, only staying and being moved out happen once.
- "Of them" keeps young children young: after "children quarrelled", "of them with their parents" is
  "children under 16 quarrelled with their parents".
- After "relatives of Tom", "of them were sisters" means Tom's.
- "Those who did the thing" are the whole description: "Garth women over 60", "Tom" in "people did
  Tom quarrel with", and the rescued in "people were rescued". An age that follows the deed stays,
  unless "what about" gives another.
- "Thornes and Garths" at the start of a question are one thing to "what about".
- After a count of promises or rescues, "by Seth" does for the other side.
- A count above zero teaches the boatman each thing that those people did, and whose relatives they
  were said to be ("born to Ann", "Ann promised her son named Albert"). A name holds for every deed,
  and a household or an age only where it was judged. He doesn't call any of that a deduction.
- In a count of households, the household holds for every deed, and a person's name for just one.
- He learns nothing from what people never did, or from a zero about several deeds.
- The boatman may miss a deduction that a player could make. His hints always get there.
- His hints come from the answers so far, so the question that he suggests may get a zero.
- Some pieces of the story wait for earlier ones, and are told as soon as those are.
