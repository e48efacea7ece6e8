// Reads the questions that count people or households, such as "how many Thornes born before 1900
// never married?"
import ./bell { Condition, Leaving, Question, Unit }
import ./clauses { Clause, Helpers }
import ./filter { Filter }
import ./history { all_households }
import ./marks { Mark }
import ./notebook { Notebook }
import ./people { People }
import ./spoken_order
import ./words { Puzzle, Words }

data Census {
  unit: Unit,
  subject: People,
  deeds: List<Clause> = [],  // what they did and never did, in the order that it was asked
  first_done: Size? = none,  // the first of those that isn't a "never"
  kin_at: Size? = none,      // the deed that gives the subject's family word a year of its own
  has_deed_to_parent: Bool = false,
}

fn Census.add(edit self, take deed: Clause) {
  if @first_done is none and not deed.is_negated { @first_done = @deeds.size }
  @deeds.push(deed)
}

fn Census.has_done_anything(self) -> Bool { @first_done is not none }

pub fn read_census(edit words: Words, book: Notebook) -> Question? {
  words.accept("of|different")
  if words.attempt((edit rest) => read_had(edit rest, book)) is some(relatives) {
    return read_when_born(edit words, book, relatives)
  }

  start = words.at
  var census = if words.accept("households|families|houses") {
    Census {
      unit: :households,
      subject: People { filter: people.housed(Filter.everything(), all_households) },
    }
  } else {
    Census { unit: :people, subject: try read_subject(edit words, book) }
  }

  words.mark(:subject, start)
  actor = words.attempt((edit rest) => {
    if not rest.accept("did|does|do|has|have") { return none }
    clauses.read_as(:doers, edit rest, book)
  })

  words.mark(:form(if actor is none { :census } else { :others }), start)
  if actor is some(doers) { return read_as_object(edit words, book, census, doers) }
  if words.is_done() or census.read_clauses(edit words, book) { census.question() } else { none }
}

// "Thornes and Garths" are all counted, so here "and" means what "or" does elsewhere.
pub fn read_subject(edit words: Words, book: Notebook) -> People? {
  both = words.attempt_as(:family, (edit rest) => {
    first = try people.read_households(edit rest, book)
    if not rest.accept("and|, and") { return none }
    second = try people.read_households(edit rest, book)
    People { filter: people.housed(Filter.everything(), first.households() + second.households()) }
  })

  both else people.read_people(edit words, book)
}

// Reads "sons did Ann have".
fn read_had(edit words: Words, book: Notebook) -> People? {
  relatives = try people.read_kin(edit words)
  if not words.accept("did|does|do") { return none }
  kin_of = try words.attempt_as(:doers, (edit rest) => people.read_proper_name(edit rest, book))
  if words.accept("have|ever have|bear") { People { ..relatives, kin_of } } else { none }
}

// To have children in some year is for them to be born in it. That doesn't go for brothers.
fn read_when_born(edit words: Words, book: Notebook, relatives: People) -> Question {
  var census = Census { unit: :people, subject: relatives }, birth = Clause(:birth)
  start = words.at
  words.mark(:form(:relatives), start)
  if relatives.kin?.tie is some(:child) {
    birth.read_details(edit words, book)
    birth.mark(edit words, start, start)
  }

  if birth.filter.restricts(:age(:who)) { fail Puzzle.parents_age }
  if birth != Clause(:birth) { census.add(birth) }
  words.accept(clauses.idle_words)
  census.question()
}

// Reads the end of "how many people did Ann quarrel with?"
fn read_as_object(edit words: Words, book: Notebook, census: Census, actor: People) -> Question? {
  var helpers = Helpers {}
  helpers.read(edit words)
  start = words.at
  var clause = try clauses.read_verb(edit words, book, helpers)
  details_at = words.at
  if clause.is_passive { fail Puzzle.tangled }

  // What's counted would have stood after the link, or straight after a verb that needs none.
  clause.counts_object = clause.kind is :wedding | :promise | :rescue
  clause.read_details(edit words, book)
  if words.accept(clause.object_links()) { clause.counts_object = true }
  if not clause.counts_object { return none }
  clause.read_details(edit words, book)
  clause.narrow_to(actor)
  clause.narrow((census.subject.in_event() else fail Puzzle.tangled).mirrored())
  clause.loose_verb = none  // Those who are counted are the other side of a fight.
  clause.finish(words, book)
  clause.mark(edit words, start, details_at)
  clause.refuse_unclear_kin(:who, words)
  if clause.kind.is_mutual {
    return Question { unit: census.unit, filter: clause.filter.mirrored() }
  }

  if census.unit is :households { fail Puzzle.tangled }
  Question { unit: :others, filter: clause.filter }
}

pub const had_somebody = "had somebody who|had someone who"
pub const had_nobody = "had nobody who|had no one who"

// Clauses are joined by "and". The only exception is the main verb after "who ...", so that in
// "married Thornes who died", the dying can't be taken for the wrong people's.
fn Census.read_clauses(edit self, edit words: Words, book: Notebook) -> Bool {
  var awaits_main_verb = words.accept("who|that|which") or words.is_next("born|living")
  loop {
    is_about_a_member = words.is_next("{had_somebody}|{had_nobody}")
    if not @read_clause(edit words, book) { return false }
    if words.is_done() or @has_done_anything() { @settle_children() }
    if words.is_done() { return true }
    if @unit is :households and words.accept("and that|but that") { continue }
    if words.accept("and|but") {
      // "Had somebody who left and came back" is about one person, but the bell can only look for
      // each deed in the household as a whole.
      if is_about_a_member and not words.is_next("{had_somebody}|{had_nobody}") {
        fail Puzzle.tangled
      }
    } else {
      if not awaits_main_verb { return false }
      awaits_main_verb = false
    }
  }
}

// Reads what a follow-up says of those who were counted. They've done something already, so a
// description with a year of its own is judged in it.
pub fn read_further_clauses(edit words: Words, book: Notebook, unit: Unit) -> Bool {
  var census = Census {
    unit: if unit is :households { :households } else { :people },
    subject: People {},
  }

  census.add(Clause(:living))
  not words.is_next("who|that|which") and census.read_clauses(edit words, book)
}

// "Children" who did a thing to their parents are of any age. But if the first deed is one that
// they did as children, a later one can't change whom the question is about.
fn Census.settle_children(edit self) {
  if not @subject.may_be_offspring() { return }
  has_parent = if @first_done is some(first) and @deeds[first].kind is not :birth {
    people.is_opposite_parent(@deeds[first].filter, :who)
  } else {
    @has_deed_to_parent
  }

  if has_parent { @subject.make_offspring() }
}

fn Census.read_clause(edit self, edit words: Words, book: Notebook) -> Bool {
  start = words.at
  has_nobody = @unit is :households and words.accept(had_nobody)
  has_somebody = @unit is :households and words.accept(had_somebody)
  is_about_a_member = has_nobody or has_somebody
  var helpers = Helpers {}
  helpers.read(edit words)
  is_negated = has_nobody or (not has_somebody and helpers.read_negation(edit words))
  helpers.read(edit words)
  verb = clauses.read_verb(edit words, book, helpers)
  has_verb = verb is not none
  if not has_verb and not is_about_a_member {
    return not is_negated and @read_state(edit words, book, helpers, start)
  }

  // "Had somebody who was over 90" is "had somebody who lived here, over 90".
  var clause = verb else helpers.living()
  clause.is_negated = is_negated
  details_at = words.at
  has_details = clause.read_details(edit words, book)
  if not has_verb and not (helpers.has_be and has_details) { return false }
  clause.finish(words, book)
  if clause.is_passive { clause.refuse_unclear_kin(:other, words) }

  // A household as a whole leaves only once, when it's moved out.
  is_whole_household = @unit is :households and not is_about_a_member
  if is_whole_household and clause.filter.causes() == history.Kind.departure.causes() {
    clause.filter = clause.filter.with_causes([:moved_out])
  }

  clause.mark(edit words, start, details_at)
  if people.is_opposite_parent(clause.filter, :who) { @has_deed_to_parent = true }
  @add(clause)
  true
}

// Reads a clause that has no verb of its own: "were women", "were named Ann", "were there in 1900".
fn Census.read_state(
  edit self,
  edit words: Words,
  book: Notebook,
  helpers: Helpers,
  start: Size,
) -> Bool {
  if words.is_done() or (not helpers.has_be and @has_done_anything()) { return false }
  var more = People {}
  described_at = words.at
  if helpers.has_be and @unit is :people and people.read_people(edit words, book) is some(found) {
    more = found
  }

  while people.read_qualifier(edit words, book) is some(filter) {
    more.filter = more.filter.intersection(filter)
  }

  described = Mark { role: :subject, start: described_at, end: words.at }
  var living = helpers.living(), has_own_year = false
  while words.accept(clauses.idle_words) {}
  if living.read_details(edit words, book) {
    // "Who left were children in 1900" says for itself when they were children.
    has_own_year = @has_done_anything()
    if has_own_year {
      living.narrow(more.at_the_time())
      if more.kin is not none { @kin_at = @deeds.size }
      more = People { ..more, filter: people.lifelong(more.filter), stage: :any_age }
    }

    living.mark(edit words, start, described.end)
    @add(living)
  }

  if described.end > described.start and not has_own_year { words.add_mark(described) }
  @subject.narrow(more)
  true
}

// The rest of this module turns a census that has been read into the bell's question.

// Whose relatives they are. It has to be so by the deed at `judged_at`, or else in any year.
data Kinship { filter: Filter, judged_at: Size? }

fn Census.question(take self) -> Question {
  @refuse_tangles()
  if @deeds is [deed] and deed.is_passive {
    filter = deed.filter.intersection(@subject.at_the_time())
    return Question { unit: :others, filter: filter.mirrored() }
  }

  var kinship = @kinship()
  if not @has_done_anything() { @add(Clause(:living)) }
  @move_ages_off_birth()
  @put_kinship_for_living(edit kinship)
  @arranged(kinship).by_occasions_if_same()
}

fn Census.refuse_tangles(self) {
  if @subject.has_pronoun { fail Puzzle.pronoun }

  // Those who "were rescued" are on the far side of the event, where the bell can't follow them to
  // another deed, a kinship or a household's count.
  can_be_passive = @deeds.size == 1 and @unit is :people and @subject.kin is none
  for deed in @deeds {
    if deed.is_passive and (deed.is_negated or not can_be_passive) { fail Puzzle.tangled }
    if deed.born_to is not none and (deed.is_negated or @unit is :households) {
      fail Puzzle.tangled
    }
  }
}

// Returns the kinship that "born to Ann" or the subject's family word asks for. The bell can't
// follow two.
fn Census.kinship(self) -> Kinship? {
  parents = @deeds.filter_map(deed => deed.born_to)
  if parents.is_empty() {
    return Kinship { filter: try @subject.kinship(), judged_at: @deed_that_dates_kinship() }
  }

  // "Sons born to Ann" are only said to be somebody's children once.
  are_children = @subject.kin?.tie is some(:child) and @subject.kin_of is none
  if parents.size > 1 or (@subject.kin is not none and not are_children) { fail Puzzle.tangled }
  Kinship { filter: parents[0], judged_at: none }
}

// Returns none unless it matters in what year the subject's family word became true of them.
fn Census.deed_that_dates_kinship(self) -> Size? {
  kin = try @subject.kin
  if @subject.kin_of is some(others) and not others.stones().is_empty() { return none }

  // Those who did nothing are about to be given "lived here" as their last deed.
  at = @kin_at else @first_done else {
    return if @subject.is_timeless() { none } else { @deeds.size }
  }

  // Every mother lived here as one, but a sister or a grandchild can be born after one has gone.
  is_dated = if @is_just_living(at) {
    kin.ties().any(tie => tie is :sibling | :grandparent)
  } else {
    @deeds[at].kind is not :birth
  }

  if is_dated { at } else { none }
}

// Whether this deed is "lived here", with no year, age or household to narrow it.
fn Census.is_just_living(self, at: Size) -> Bool {
  @deeds[at] == Clause(:living) and @subject.is_timeless()
}

// Returns the position of the last thing that they did, which the question is built around.
fn Census.main_deed(self) -> Size {
  @deeds.find_last_where(deed => not deed.is_negated) else panic("they did something")
}

// At a birth, only figures say anything of age, and they may stand on either side of "born".
fn Census.move_ages_off_birth(edit self) {
  first = @first_done else panic("they did something")
  if @deeds[first].kind is not :birth { return }
  @subject.stage = :any_age
  @subject.filter = people.aged(@subject.filter, @deeds[first].filter.ages())
  @deeds[first].filter = @deeds[first].filter.widened(:age(:who))
}

// "Sons of Ann lived here" asks only who her sons were, so the kinship becomes the main deed.
fn Census.put_kinship_for_living(edit self, edit kinship: Kinship?) {
  some(Kinship { filter, judged_at: none }) = kinship else return
  main = @main_deed()
  if not @is_just_living(main) { return }
  @deeds[main] = Clause { kind: :kinship, filter }
  kinship = none
}

fn Census.arranged(self, kinship: Kinship?) -> Question {
  var deeds = @described_deeds()
  related = kinship.map(each => Condition {
    filter: each.filter,
    as_of: each.judged_at.map(at => deeds[at].wanted()),
  })

  // The main deed also has whatever is always true of them, such as a name.
  main = @main_deed()
  lasting = if @unit is :people { people.lifelong(@subject.filter) } else { @subject.filter }
  deeds[main].filter = deeds[main].filter.intersection(lasting)

  tie_returns_to_leavings(edit deeds, kinship)
  has_own_year = @kin_at is not none and kinship?.judged_at is not none
  spoken_order.arrange(@unit, deeds, related, has_own_year)
}

// Returns a condition for each deed. The subject describes people as they were in the first thing
// that they did, except that an age passes over a birth. The others follow the same people, at any
// age and in any household.
fn Census.described_deeds(self) -> List<Condition> {
  var deeds = @deeds.map(deed => Condition { filter: deed.filter, is_negated: deed.is_negated })
  if @unit is :households { return deeds }
  subject = @subject.at_the_time()
  first = @first_done else panic("they did something")
  after_birth = @deeds.find_where(deed => not deed.is_negated and deed.kind is not :birth)
  if after_birth is some(next) and next > first {
    deeds[first].subject = subject.widened(:age(:who))
    deeds[next].subject = people.aged(Filter.everything(), subject.ages())
  } else {
    deeds[first].subject = subject
  }

  deeds
}

// A return is from the nearest leaving before it.
fn tie_returns_to_leavings(edit deeds: List<Condition>, kinship: Kinship?) {
  var nearest: Leaving? = none
  for at, edit deed in deeds {
    if deed.is_return() { deed.after = nearest }
    if deed.is_leaving() {
      is_judged_here = kinship?.judged_at == at
      nearest = Leaving {
        filter: deed.wanted(),
        kinship: if is_judged_here { kinship?.filter } else { none },
      }
    }
  }
}
