// Reads the questions that count people or households, such as "how many Thornes born before 1900
// never married?"
import ./bell { Condition, Leaving, Question, Unit }
import ./clauses { Clause, Helpers }
import ./filter { Filter }
import ./history { Household }
import ./marks { Mark }
import ./notebook { Notebook }
import ./people { People }
import ./words { Puzzle, Words }

// A thing that they never did. `place` is how many of the things that they did came before it.
data Never { clause: Clause, place: Size }

data Census {
  unit: Unit,
  subject: People,
  done: List<Clause> = [],
  not_done: List<Never> = [],
  kin_at: Size = 0,  // the deed at which the subject's family word is judged
  has_deed_to_parent: Bool = false,
}

pub fn read_census(edit words: Words, book: Notebook) -> Question? {
  words.accept("of|different")
  if words.attempt((edit rest) => read_had(edit rest, book)) is some(relatives) {
    return read_when_born(edit words, book, relatives)
  }

  start = words.at
  var census = if words.accept("households|families|houses") {
    every_household = List.filled_by(history.household_count, each => Household(each))
    Census {
      unit: :households,
      subject: People { filter: people.housed(Filter.everything(), every_household) },
    }
  } else {
    Census { unit: :people, subject: try read_subject(edit words, book) }
  }

  words.mark(:subject, start)
  actor = words.attempt((edit rest) => {
    if not rest.accept("did|does|do|has|have") { return none }
    clauses.read_as(:doers, edit rest, book)
  })

  words.mark(:form(if actor is none { :census } else { :others }), start)
  if actor is some(doers) { return read_as_object(edit words, book, census, doers) }
  if words.is_done() or census.read_clauses(edit words, book) { census.question() } else { none }
}

// "Thornes and Garths" are all counted, so here "and" means what "or" does elsewhere.
pub fn read_subject(edit words: Words, book: Notebook) -> People? {
  both = words.attempt_as(:family, (edit rest) => {
    first = try people.read_households(edit rest, book)
    if not rest.accept("and|, and") { return none }
    second = try people.read_households(edit rest, book)
    People { filter: people.housed(Filter.everything(), first.households() + second.households()) }
  })

  both else people.read_people(edit words, book)
}

// Reads "sons did Ann have".
fn read_had(edit words: Words, book: Notebook) -> People? {
  relatives = try people.read_kin(edit words)
  if not words.accept("did|does|do") { return none }
  kin_of = try words.attempt_as(:doers, (edit rest) => people.read_proper_name(edit rest, book))
  if words.accept("have|ever have|bear") { People { ..relatives, kin_of } } else { none }
}

// To have children in some year is for them to be born in it. That doesn't go for brothers.
fn read_when_born(edit words: Words, book: Notebook, relatives: People) -> Question {
  var census = Census { unit: :people, subject: relatives }, birth = Clause(:birth)
  start = words.at
  words.mark(:form(:relatives), start)
  if relatives.kin?.tie is some(:child) {
    birth.read_details(edit words, book)
    birth.mark(edit words, start, start)
  }

  if birth.filter.restricts(:age(:who)) { fail Puzzle.parents_age }
  if birth != Clause(:birth) { census.done.push(birth) }
  words.accept(clauses.idle_words)
  census.question()
}

// Reads the end of "how many people did Ann quarrel with?"
fn read_as_object(edit words: Words, book: Notebook, census: Census, actor: People) -> Question? {
  var helpers = Helpers {}
  helpers.read(edit words)
  start = words.at
  var clause = try clauses.read_verb(edit words, book, helpers)
  details_at = words.at
  if clause.is_passive { fail Puzzle.tangled }

  // What's counted would have stood after the link, or straight after a verb that needs none.
  clause.counts_object = clause.kind is :wedding | :promise | :rescue
  clause.read_details(edit words, book)
  if words.accept(clause.object_links()) { clause.counts_object = true }
  if not clause.counts_object { return none }
  clause.read_details(edit words, book)
  clause.narrow_to(actor)
  clause.narrow((census.subject.in_event() else fail Puzzle.tangled).mirrored())
  clause.loose_verb = none  // Those who are counted are the other side of a fight.
  clause.finish(words, book)
  clause.mark(edit words, start, details_at)
  clause.refuse_unclear_kin(:who, words)
  if clause.kind.is_mutual {
    return Question { unit: census.unit, filter: clause.filter.mirrored() }
  }

  if census.unit is :households { fail Puzzle.tangled }
  Question { unit: :others, filter: clause.filter }
}

pub const had_somebody = "had somebody who|had someone who"
pub const had_nobody = "had nobody who|had no one who"

// Clauses are joined by "and". The only exception is the main verb after "who ...", so that in
// "married Thornes who died", the dying can't be taken for the wrong people's.
fn Census.read_clauses(edit self, edit words: Words, book: Notebook) -> Bool {
  var awaits_main_verb = words.accept("who|that|which") or words.is_next("born|living")
  loop {
    is_about_a_member = words.is_next("{had_somebody}|{had_nobody}")
    if not @read_clause(edit words, book) { return false }
    if words.is_done() or not @done.is_empty() { @settle_children() }
    if words.is_done() { return true }
    if @unit is :households and words.accept("and that|but that") { continue }
    if words.accept("and|but") {
      // "Had somebody who left and came back" is about one person, but the bell can only look for
      // each deed in the household as a whole.
      if is_about_a_member and not words.is_next("{had_somebody}|{had_nobody}") {
        fail Puzzle.tangled
      }
    } else {
      if not awaits_main_verb { return false }
      awaits_main_verb = false
    }
  }
}

// Reads what a follow-up says of those who were counted. They've done something already, so a
// description with a year of its own is judged in it.
pub fn read_further_clauses(edit words: Words, book: Notebook, unit: Unit) -> Bool {
  var census = Census {
    unit: if unit is :households { :households } else { :people },
    subject: People {},
    done: [Clause(:living)],
  }

  not words.is_next("who|that|which") and census.read_clauses(edit words, book)
}

// "Children" who did a thing to their parents are of any age. But if the first deed is one that
// they did as children, a later one can't change whom the question is about.
fn Census.settle_children(edit self) {
  if not @subject.may_be_offspring() { return }
  has_parent = if @done.first() is some(first) and first.kind is not :birth {
    people.is_opposite_parent(first.filter, :who)
  } else {
    @has_deed_to_parent
  }

  if has_parent { @subject.make_offspring() }
}

fn Census.read_clause(edit self, edit words: Words, book: Notebook) -> Bool {
  start = words.at
  has_nobody = @unit is :households and words.accept(had_nobody)
  has_somebody = @unit is :households and words.accept(had_somebody)
  is_about_a_member = has_nobody or has_somebody
  var helpers = Helpers {}
  helpers.read(edit words)
  is_negated = has_nobody or (not has_somebody and words.accept("not|never"))
  is_not_yet = is_negated and not has_nobody and helpers.has_still
  helpers.read(edit words)
  verb = clauses.read_verb(edit words, book, helpers)
  has_verb = verb is not none
  if not has_verb and not is_about_a_member {
    return not is_negated and @read_state(edit words, book, helpers, start)
  }

  // "Had somebody who was over 90" is "had somebody who lived here, over 90".
  var clause = verb else Clause(:living)

  // Those who "still had not married by 1920" hadn't in any year up to then.
  clause.is_still = helpers.has_still and not is_not_yet
  details_at = words.at
  has_details = clause.read_details(edit words, book)
  if not has_verb and not (helpers.has_be and has_details) { return false }
  clause.finish(words, book)
  if clause.is_passive { clause.refuse_unclear_kin(:other, words) }

  // A household as a whole leaves only once, when it's moved out.
  is_whole_household = @unit is :households and not is_about_a_member
  if is_whole_household and clause.filter.causes() == history.Kind.departure.causes() {
    clause.filter = clause.filter.with_causes([:moved_out])
  }

  clause.mark(edit words, start, details_at, is_negated)
  if people.is_opposite_parent(clause.filter, :who) { @has_deed_to_parent = true }
  if is_negated { @not_done.push(Never { clause, place: @done.size }) } else { @done.push(clause) }
  true
}

// Reads a clause that has no verb of its own: "were women", "were named Ann", "were there in 1900".
fn Census.read_state(
  edit self,
  edit words: Words,
  book: Notebook,
  helpers: Helpers,
  start: Size,
) -> Bool {
  if words.is_done() or (not helpers.has_be and not @done.is_empty()) { return false }
  var more = People {}
  described_at = words.at
  if helpers.has_be and @unit is :people and people.read_people(edit words, book) is some(found) {
    more = found
  }

  while people.read_qualifier(edit words, book) is some(filter) {
    more.filter = more.filter.intersection(filter)
  }

  described = Mark { role: :subject, start: described_at, end: words.at }
  var living = Clause { ..Clause(:living), is_still: helpers.has_still }, has_own_year = false
  while words.accept(clauses.idle_words) {}
  if living.read_details(edit words, book) {
    // "Who left were children in 1900" says for itself when they were children.
    has_own_year = not @done.is_empty()
    if has_own_year {
      living.narrow(more.at_the_time())
      if more.kin is not none { @kin_at = @done.size }
      more = People { ..more, filter: people.lifelong(more.filter), stage: :any_age }
    }

    living.mark(edit words, start, described.end)
    @done.push(living)
  }

  if described.end > described.start and not has_own_year { words.add_mark(described) }
  @subject.narrow(more)
  true
}

// Returns a condition for each thing that they did. The subject describes people as they were in
// the first, except that an age passes over a birth. The others follow the same people, at any age
// and in any household.
fn Census.deeds(self) -> List<Condition> {
  var deeds = @done.map(clause => Condition { filter: clause.filter })
  if @unit is :households { return deeds }
  subject = @subject.at_the_time()
  if @done.find_where(clause => clause.kind is not :birth) is some(next) and next > 0 {
    deeds[0].subject = subject.widened(:age(:who))
    deeds[next].subject = people.aged(Filter.everything(), subject.ages())
  } else {
    deeds[0].subject = subject
  }

  deeds
}

// Whether it matters in what year the subject's family word became true of them.
fn Census.is_kinship_dated(self) -> Bool {
  kin = @subject.kin else return false
  if @subject.kin_of is some(others) and not others.stones().is_empty() { return false }
  deed = @done.get(@kin_at) else return not @subject.is_timeless()

  // Every mother lived here as one, but a sister or a grandchild can be born after one has gone.
  if deed == Clause(:living) and @subject.is_timeless() {
    return kin.ties().any(tie => tie is :sibling | :grandparent)
  }

  deed.kind is not :birth
}

fn Census.question(take self) -> Question {
  if @subject.has_pronoun { fail Puzzle.pronoun }
  is_compound = @done.size + @not_done.size > 1
  if is_compound and @done.any(clause => clause.is_passive) { fail Puzzle.tangled }
  if @not_done.any(each => each.clause.is_passive or each.clause.born_to is not none) {
    fail Puzzle.tangled
  }

  var kinships = @done.filter_map(clause => clause.born_to)

  // "Sons born to Ann" are only said to be somebody's children once.
  is_implied =
    not kinships.is_empty() and @subject.kin?.tie is some(:child) and @subject.kin_of is none
  if not is_implied and @subject.kinship() is some(kinship) { kinships.push(kinship) }
  if kinships.size > (if @unit is :households { 0 } else { 1 }) { fail Puzzle.tangled }
  is_dated = not is_implied and @is_kinship_dated()
  if @done.is_empty() { @done.push(Clause(:living)) }

  // At a birth, only figures say anything of age, and they may stand on either side of "born".
  if @done[0].kind is :birth {
    @subject.stage = :any_age
    @subject.filter = people.aged(@subject.filter, @done[0].filter.ages())
    @done[0].filter = @done[0].filter.widened(:age(:who))
  }

  // The last deed is the one that the boatman ends his sentence with.
  var deeds = @deeds(), main = @done.remove(@done.size - 1)
  as_of = if is_dated { some(deeds[@kin_at].wanted()) } else { none }
  is_timeless = main == Clause(:living) and @subject.is_timeless() and not is_dated
  if is_timeless and kinships.pop() is some(kinship) {
    main = Clause { kind: :kinship, filter: kinship }
  }

  if deeds.remove(deeds.size - 1).subject is some(subject) { main.narrow(subject) }
  main.narrow(if @unit is :people { people.lifelong(@subject.filter) } else { @subject.filter })

  done = deeds.map(deed => deed.wanted()) + [main.filter]
  kinship = if is_dated and @kin_at == 0 { kinships.first() } else { none }
  for at, clause in @done { deeds[at].after = leaving_before(clause, at, done, kinship) }
  nevers = @place_nevers(edit deeds, done, kinship)

  // The boatman calls people by a kinship that comes first.
  related = kinships.map(filter => Condition { filter, as_of })
  conditions = (if is_dated and @kin_at > 0 { deeds + related } else { related + deeds }) + nevers
  if main.is_passive {
    if @unit is :households or not conditions.is_empty() { fail Puzzle.tangled }
    return Question { unit: :others, filter: main.filter.mirrored() }
  }

  after = leaving_before(main, done.size - 1, done, kinship)
  Question { unit: @unit, filter: main.filter, conditions, after }.by_occasions_if_same()
}

// A return is from the nearest leaving before its place among the things `done`. The `kinship` is
// judged at the first of them.
fn leaving_before(clause: Clause, place: Size, done: [Filter], kinship: Filter?) -> Leaving? {
  if clause.kind is not :homecoming { return none }
  at = try done[..place].find_last_where(deed => deed.is_of_kind(:departure))
  Leaving {
    filter: done[at],
    kinship: if at == 0 { kinship } else { none },
    is_last_deed: at == done.size - 1,
  }
}

// Returns what they never did, in the order that the boatman says it after their `deeds`. But a
// "never came back" mustn't be said after a leaving that it came before, so that goes among them.
fn Census.place_nevers(
  self,
  edit deeds: List<Condition>,
  done: [Filter],
  kinship: Filter?,
) -> List<Condition> {
  var nevers = List<Condition>(), placed = 0
  for each in @not_done {
    after = leaving_before(each.clause, each.place, done, kinship)
    condition = Condition { filter: each.clause.filter, is_negated: true, after }
    if each.clause.kind is :homecoming
        and done[each.place..].find_where(deed => deed.is_of_kind(:departure)) is some(offset)
        and each.place + offset < done.size - 1 {
      deeds.insert(placed + each.place + offset, condition)
      placed += 1
    } else {
      nevers.push(condition)
    }
  }

  nevers.sorted_by(each => each.follows_last_deed())
}
