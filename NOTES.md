# Notes

## Open questions about the spec
- The bell "answers any question beginning 'how many'", yet some it "can't understand". We take
  that to mean any question about what it remembers, in the words that `help` shows and their
  common variants. It refuses the rest rather than guess.
- The spec doesn't ask for saved games, so there are none. A village's number brings back the same
  village, but not the answers.

## Rules that must always hold
1. Every count is exactly right for the question that was asked.
2. The past never changes: the history is fixed before the first question.
3. A question that the bell can't understand is never answered with a number, and never looks like
   an answer of zero.
4. The boatman never tells more than the answers have established.
5. Every village has one family that stayed, and I can find out why from the names that I was given.
