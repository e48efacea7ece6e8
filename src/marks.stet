// What the reader notes about each part of a question, so that a follow-up can change that part.
import ./history { Kind }

pub type Form =
  | census     // "Garths left", "households stayed"
  | others     // "people did Tom rescue"
  | relatives  // "sons did Ann have"
  | times      // "times did Tom leave", "years did Tom live"
  | events     // "quarrels were there"

// A thing that they did or never did, and where its words are.
pub data Deed {
  mark: Mark,
  kind: Kind,
  is_passive: Bool,
  is_negated: Bool,
  is_for_the_dam: Bool,  // whether or not its words say so
  details_at: Size,      // the first word after the verb
}

pub fn Deed.after_verb(self) -> Mark { Mark { ..@mark, start: @details_at } }

pub type Role =
  | form(Form)
  | deed  // the role of a Deed's own mark
  | years
  | cause
  | other      // "with Tom", which has its link if there is one
  | partner    // the other side in "did Ann and Tom quarrel", and the word "among"
  | subject    // a description of those who are counted
  | doers      // those who did the thing, where they aren't what's counted
  | age        // the doers' age, where it stands apart from them
  | qualifier  // their name or household, likewise
  | name
  | family
  | kin
  | short_for(Text)  // "Drowned" is short for "died in the river", whose cause can be changed.

// It covers the words from `start` up to `end`. Marks may lie inside each other.
pub data Mark { role: Role, start: Size, end: Size }

pub fn Mark.has(self, inner: Mark) -> Bool { @start <= inner.start and inner.end <= @end }
