// Reads a verb and the details that follow it, as in "quarrelled with Tom over land in 1900".
import ./dates
import ./filter { Filter, Side, Trait }
import ./history { Cause, Kind, Year, flood_year }
import ./marks { Deed, Mark, Role }
import ./notebook { Notebook }
import ./people { People, Stage }
import ./still { Still }
import ./words { Puzzle, Words }

// The subject is on the filter's `who` side and the object on the other, even in the passive.
pub data Clause {
  kind: Kind,
  filter: Filter,
  is_negated: Bool = false,       // "never left"
  is_passive: Bool = false,       // "was rescued", but not "was born"
  is_already_done: Bool = false,  // "had left"
  still: Still = :unsaid,         // "still lived here"
  born_to: Filter? = none,        // the kinship that "born to Ann" asks for
  has_doer: Bool = true,          // false for "promises to Ann"
  counts_object: Bool = false,    // "people did Ann rescue"
  counts_years: Bool = false,     // "years did Ann live"
  loose_verb: LooseVerb? = none,  // none again once it has its detail
  children: List<Side> = [],      // doers who may be young or grown, until `finish` decides
}

pub fn Clause.new(kind: Kind) -> Clause { Clause { kind, filter: Filter.of_kind(kind) } }

pub fn Clause.narrow(edit self, filter: Filter) { @filter = @filter.intersection(filter) }

// At a birth, "men" and "women" don't have to be grown up yet.
pub fn Clause.narrow_to(edit self, take doers: People, side: Side = :who) {
  if @kind is :birth and doers.stage is :adult { doers.stage = :any_age }
  if doers.may_be_offspring() and not @is_passive {
    @children.push_unique(side)
    doers.stage = :any_age
  }

  filter = doers.in_event() else panic("one event can identify the doers")
  @narrow(if side is :who { filter } else { filter.mirrored() })
  @has_doer = true
}

// An event knows only what its two people are to each other, so "times did mothers quarrel" would
// count just their quarrels with their own children, and "a mother quarrel with her husband" none
// at all. A word that wasn't read is blamed first.
pub fn Clause.refuse_unclear_kin(self, side: Side, words: Words) {
  if not words.is_done() { return }
  if people.has_lone_kin(@filter, side) or people.has_unmatched_kin(@filter) { fail Puzzle.whose }
}

// Marks the words since `start` as this deed.
pub fn Clause.mark(self, edit words: Words, start: Size, details_at: Size) {
  words.add_deed(Deed {
    mark: Mark { role: :deed, start, end: words.at },
    kind: @kind,
    is_passive: @is_passive,
    is_negated: @is_negated,
    is_for_the_dam: @kind is :departure and @filter.causes() == [:moved_out],
    details_at,
  })
}

// Articles are left out of all of these phrases, as they are from a question's words.
fn verbs(kind: Kind) -> Text {
  match kind {
    :birth => "born"
    :arrival => "arrive|arrived|settle|settled|come to village|came to village|moved in|move in"
    :wedding => "marry|married|wed"
    :quarrel => "quarrel|quarrelled|quarreled|argue|argued|fall out|fell out|fight|fought"
      + "|have quarrel|had quarrel|have quarrels|had quarrels"
    :promise => "promise|promised|vow|vowed|swear|swore"
      + "|make promise|made promise|make promises|made promises|make vow|made vow"
    :rescue => "rescue|rescued|save|saved|pull|pulled"
    :departure => "leave|left|depart|departed|go|went|gone|go away|went away|move away|moved away"
      + "|move out|moved out|run away|ran away|emigrate|emigrated"
    :homecoming => "return|returned|come back|came back|come home|came home"
    :death => "die|died|perish|perished|killed|drown|drowned"
    :reburial => "reburied|dug up|'s grave moved"
    :stay => "stay|stayed|remain|remained|stay behind|stayed behind|stay on|stayed on"
      + "|refuse to leave|refused to leave|wait|waited"
    :living => "live|lived|living|alive"
    :kinship => ""
  }
}

// Those of the verbs that say the cause as well.
table verbs_of_cause(cause: Cause) -> Str {
  :in_river  => "drown|drowned"
  :to_canada => "emigrate|emigrated"
  else       => ""
}

// Those of the verbs that need a cause or an other side, since men who "fought" may not have
// quarrelled. Without one, a verb has its `usual_cause`, or else is refused.
pub table LooseVerb | phrase: Text | usual_cause: Cause? {
  fight             | "fight"      | none
  fought            | "fought"     | none
  killed            | "killed"     | none
  run_away          | "run away"   | none
  ran_away          | "ran away"   | none
  move_out          | "move out"   | :moved_out
  moved_out         | "moved out"  | :moved_out
}

// The words that lead from a verb to its cause.
pub table cause_links(kind: Kind) -> Str {
  :quarrel   => "over|about|because of"
  :promise   => "to|about"
  :rescue    => "from|in|out of"
  :departure => "for|to|because of"
  :death     => "of|from|in|by|at|because of"
  :stay      => "to|for|because of|out of"
  else       => ""
}

const lamp = "lamp|keep lamp|keep lamp lit|keep lamp burning|light lamp"
const grave = "grave|tend grave|keep grave|look after grave"
const bell = "bell|ring bell|toll bell"
const a_promise = "promise|vow|keep promise|keep vow"

// A phrase that several causes share, such as "accident", means any of them.
fn cause_phrases(cause: Cause) -> Text {
  match cause {
    :born | :settled | :married | :came_back | :reburied | :lived | :related => ""
    :over_money | :for_money => "money"
    :over_land => "land"
    :over_love => "love"
    :over_drink => "drink|drinking"
    :over_chapel => "chapel|church|religion"
    :over_dam | :moved_out => "dam|reservoir|water"
    :vow_lamp => lamp
    :vow_grave => grave
    :vow_bell => bell
    :vow_secret => "secret|keep secret"
    :vow_debt => "debt|repay debt|pay debt"
    :from_fire => "fire"
    :from_river => "river"
    :from_snow => "snow"
    :from_quarry => "quarry"
    :from_reservoir => "reservoir|rising water|flood"
    :to_sea => "sea"
    :to_city => "city"
    :to_canada => "canada"
    :to_war | :in_war => "war|wars"
    :of_age => "age|old age"
    :of_fever => "fever|illness|sickness|disease"
    :in_childbirth => "childbirth"
    :in_river => "river|drowning|accident|accidents"
    :in_fire => "fire|fires|accident|accidents"
    :in_snow => "snow|cold|accident|accidents"
    :in_quarry => "quarry|accident|accidents"
    :for_lamp => "{lamp}|{a_promise}"
    :for_grave => "{grave}|{a_promise}"
    :for_bell => "{bell}|{a_promise}"
    :for_illness => "illness|sickness"
    :for_spite => "spite|stubbornness|pride"
  }
}

// The words that lead from a verb to its object.
pub fn Clause.object_links(self) -> Str {
  if @is_passive { return "by" }
  match @kind {
    :wedding => "to|into"
    :quarrel => "with"
    :promise => "to|for"
    :stay => "for|because of|waiting for|to wait for|for sake of"
    else => ""
  }
}

fn is_verb_next(words: Words) -> Bool { Kind.all.any(kind => words.is_next(verbs(kind))) }

pub const forms_of_be = "was|were|is|are|been|be|got|get"
pub const forms_of_do = "did|do|does|has|have"

// Which of the helping verbs that matter came before a verb.
pub data Helpers { has_be: Bool = false, has_had: Bool = false, still: Still = :unsaid }

// A "have" that's the start of "have a quarrel" is left alone.
pub fn Helpers.read(edit self, edit words: Words) {
  while not is_verb_next(words) {
    if words.accept(forms_of_be) {
      @has_be = true
    } else if words.accept("had") {
      @has_had = true
    } else if not @still.read(edit words) and not words.accept("{forms_of_do}|ever") {
      return
    }
  }
}

// Reads the "not" or "never" that may stand among them.
pub fn Helpers.read_negation(edit self, edit words: Words) -> Bool {
  if not words.accept("not|never") { return false }
  @still.negate()
  true
}

// Returns the deed of a clause that has these and no other verb, as in "were there in 1900".
pub fn Helpers.living(self) -> Clause { Clause { ..Clause(:living), still: @still } }

pub fn read_verb(edit words: Words, book: Notebook, helpers: Helpers) -> Clause? {
  // Those who "were left" didn't leave, those who "were gone" may have left long before, and those
  // who "killed" didn't die.
  if words.is_next(if helpers.has_be { "left|gone" } else { "killed" }) { return none }
  implied = Cause.all.first_where(cause => words.is_next(verbs_of_cause(cause)))
  loose_verb = LooseVerb.all.first_where(verb => words.is_next(verb.phrase))
  is_leaving = words.is_next("leave|left|depart|departed")
  start = words.at
  kind = try words.accept_among(Kind.all, each => verbs(each)).first()
  if helpers.has_be { helpers.still.check_after_be(kind) }
  var clause = Clause {
    ..Clause(kind),
    is_passive: helpers.has_be and kind is :rescue | :promise,
    is_already_done: helpers.has_had and kind is not :living,
    still: helpers.still,
    loose_verb,
  }

  if implied is some(cause) {
    clause.filter = clause.filter.with_causes([cause])
    plain = if cause is :in_river { "died in river" } else { "departed for canada" }
    words.mark(:short_for(plain), start)
  }

  if is_leaving { words.accept("village|valley|home") }
  if kind is :homecoming { words.accept("home|to village") }
  if kind is :wedding | :promise | :rescue and not clause.is_passive {
    object_at = words.at
    if read_party(edit words, book, follows_doer: true) is some(object) {
      clause.narrow(object.mirrored())
      if kind is :rescue { words.accept("'s life") }
      words.mark(:other, object_at)
    }
  }

  clause
}

pub fn read_party(edit words: Words, book: Notebook, follows_doer: Bool = false) -> Filter? {
  (try read_doers(edit words, book, follows_doer)).in_event()
}

// Reads people whom one event can identify.
pub fn read_doers(edit words: Words, book: Notebook, follows_doer: Bool = false) -> People? {
  words.attempt((edit rest) => {
    doers = try people.read_people(edit rest, book, follows_doer)
    if doers.kin_of is none { doers } else { none }
  })
}

// Reads such people, and marks them.
pub fn read_as(take role: Role, edit words: Words, book: Notebook) -> People? {
  words.attempt_as(role, (edit rest) => read_doers(edit rest, book))
}

// Reads details for as long as there are any. Each one narrows the clause further.
// Returns whether there were any.
pub fn Clause.read_details(edit self, edit words: Words, book: Notebook) -> ignorable Bool {
  var has_details = false
  while @read_detail(edit words, book) { has_details = true }
  has_details
}

pub const idle_words = ",|ever|here|there|in village|in valley|in all|in total|altogether|at all"

fn Clause.read_detail(edit self, edit words: Words, book: Notebook) -> Bool {
  if words.accept(idle_words) { return true }
  start = words.at
  if @read_time(edit words) {
    words.mark(:years, start)
    return true
  }

  if @kind is :birth and @born_to is none {
    @born_to = words.attempt_as(:other, (edit rest) => read_parents(edit rest, book))
    if @born_to is not none { return true }
  }

  cause_or_object = words.attempt_as(:cause, (edit rest) => @read_causes(edit rest))
    else words.attempt_as(:cause, (edit rest) => @read_grave(edit rest, book))
    else words.attempt_as(:other, (edit rest) => @read_object(edit rest, book))
  @narrow(cause_or_object else @read_qualifier(edit words, book) else return false)

  // The dam is a reason to leave, but nowhere to run to.
  needs_a_place = @loose_verb is some(:run_away | :ran_away) and @filter.causes().has(:moved_out)
  if cause_or_object is not none and not needs_a_place { @loose_verb = none }
  true
}

// Settles what had to wait until all of the details were read.
pub fn Clause.finish(edit self, words: Words, book: Notebook) {
  for side in @children {
    @filter = if people.is_opposite_parent(@filter, side) {
      @filter.only(:tie(side, :child))
    } else {
      @filter.restricted(:age(side), Stage.child.ages().map(age => Trait.age(side, age)))
    }
  }

  verb = @loose_verb else return
  if verb.usual_cause is some(cause) {
    @filter = @filter.with_causes([cause])
  } else if @has_unread_detail(words, book) {
    fail words.puzzle()
  } else {
    fail Puzzle.lost_at(verb.phrase.cut(' ').0)
  }
}

// In "ran away to London" and "fought Tom", it isn't the verb that the bell can't read.
fn Clause.has_unread_detail(self, take words: Words, book: Notebook) -> Bool {
  next_clause = "and|but|{forms_of_be}|{Kind.all.map(kind => verbs(kind)).join("|")}"
  words.is_next(cause_links(@kind))
    or words.is_ahead(next_clause, (edit rest) => {
      rest.is_next(@object_links()) or @read_causes(edit rest) is not none
    })
    or (@kind.has_other and read_party(edit words, book) is not none)
}

fn Clause.read_time(edit self, edit words: Words) -> Bool {
  if @read_until_flood(edit words) or @read_death_in_flood(edit words) { return true }
  if words.is_next("and before|and after|but before|but after") { words.accept("and|but") }
  @narrow_to_years(@still.read_years(edit words) else return false)
  true
}

// Reads "until the water came", "before the water came" or "(had left) when the water came".
fn Clause.read_until_flood(edit self, edit words: Words) -> Bool {
  start = words.at
  if words.accept(dates.to_the_end) {
    // Those who lived here to the end were here in the last year, but their years are all counted.
    if @kind is :living and not @counts_years { @filter = @filter.only(:year(flood_year)) }
  } else if words.accept(dates.before_the_flood)
      or (@is_already_done and words.accept(dates.the_flood)) {
    words.mark(:short_for("before water came"), start)
  } else {
    return false
  }

  // All that the bell remembers came before the water, apart from a rescue out of it.
  @filter = @filter.with_causes(Cause.all.filter(cause => cause != :from_reservoir))
  true
}

// "In the flood" gives the year of a death, and says how they were "killed".
fn Clause.read_death_in_flood(edit self, edit words: Words) -> Bool {
  if @kind is not :death or not words.accept("in flood") { return false }
  @filter = @filter.only(:year(flood_year))
  @loose_verb = none
  true
}

// Staying means staying until the water came, so a stay can have no other year.
fn Clause.narrow_to_years(edit self, years: [Year]) {
  if @kind is not :stay {
    @filter = @filter.restricted(:year, years.map(year => Trait.year(year)))
  } else if years != [flood_year] {
    fail Puzzle.dated_stay
  }
}

fn Clause.read_causes(self, edit words: Words) -> Filter? {
  if not words.is_next(cause_links(@kind)) { return none }
  causes = words.accept_list((edit item) => {
    // "At the age of 22" isn't old age.
    if item.is_next(people.doers_age) { return List<Cause>() }
    item.accept(cause_links(@kind))
    item.accept_among(@kind.causes(), cause => cause_phrases(cause))
  })

  if causes.is_empty() { none } else { Filter.everything().with_causes(causes) }
}

// Reads "to tend Edwin's grave", which has both a cause and an object.
fn Clause.read_grave(self, edit words: Words, book: Notebook) -> Filter? {
  if @kind is not :promise | :stay or @is_passive { return none }
  start = words.at
  if not words.accept("to tend|to keep|to look after|for|because of") { return none }
  names_at = words.at
  buried = try people.read_names(edit words, book)
  plain = "to tend grave for {words.since(names_at)}"
  if not words.accept("'s grave") { return none }
  words.mark(:short_for(plain), start)
  buried.mirrored().with_causes([:vow_grave, :for_grave])
}

fn Clause.read_object(self, edit words: Words, book: Notebook) -> Filter? {
  if not words.accept(@object_links()) { return none }
  object = try read_party(edit words, book, follows_doer: @has_doer)
  if @kind is :stay { words.accept("'s sake") }
  object.mirrored()
}

// Reads a name, a household or an age that stands apart from its people, and puts it on their side.
fn Clause.read_qualifier(self, edit words: Words, book: Notebook) -> Filter? {
  is_doers_age = words.is_next(people.doers_age)
  is_of_rescued = @kind is :rescue and not @is_passive and words.is_next("of|from")
  start = words.at
  filter = try people.read_qualifier(edit words, book)
  if is_doers_age and @kind is :birth { fail Puzzle.parents_age }
  if @counts_object and (is_of_rescued or not is_doers_age) { return filter.mirrored() }
  if is_of_rescued {
    words.mark(:other, start)
    return filter.mirrored()
  }

  words.mark(if filter.restricts(:age(:who)) { :age } else { :qualifier }, start)
  filter
}

fn read_parents(edit words: Words, book: Notebook) -> Filter? {
  if not words.accept("to") { return none }
  People { kin: :children, kin_of: try people.read_proper_name(edit words, book) }.kinship()
}

// All of the words that can lead to years, a cause or the other side, whatever the verb.
const links: Text =
  Kind.all.map(kind => "{cause_links(kind)}|{Clause(kind).object_links()}").join("|")

// Whether years, a cause or the other side are begun. "Of" leads to people too, and "in" and "over"
// to a description.
pub fn is_detail_next(take words: Words, book: Notebook) -> Bool {
  if words.is_next(idle_words) or people.read_qualifier(edit words, book) is not none {
    return false
  }

  if words.is_next("of") { return Clause(:death).read_causes(edit words) is not none }
  words.is_next("{links}|{dates.prepositions}|{dates.the_flood}|{dates.to_the_end}")
}

pub fn skip_link(edit words: Words) -> Bool { words.accept(links) }

// Passes over a cause, whichever deed it could belong to.
pub fn skip_cause(edit words: Words, book: Notebook) -> Bool {
  Kind.all.filter(kind => words.is_next(cause_links(kind))).any(kind => {
    clause = Clause(kind)
    words.attempt((edit rest) => clause.read_causes(edit rest)) is not none
      or words.attempt((edit rest) => clause.read_grave(edit rest, book)) is not none
  })
}

// Passes over a verb or a detail, whichever deed it could belong to.
pub fn skip_phrase(edit words: Words, book: Notebook) -> Bool {
  people.read_qualifier(edit words, book) is not none
    or Kind.all.any(kind => {
      var clause = Clause(kind)
      clause.read_detail(edit words, book)
    })
    or words.attempt((edit rest) => dates.read_period(edit rest)) is not none
    or not words.accept_among(Kind.all, kind => verbs(kind)).is_empty()
    or not words.accept_among(Cause.all, cause => cause_phrases(cause)).is_empty()
}
