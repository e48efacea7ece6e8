// Reads the phrases that describe people, such as "Thorne women over 60" and "Ann's sons".
import ./filter { Filter, Side, Trait }
import ./history {
  Age, Household, Sex, Stone, Tie, adult_age, all_households, all_stones, close_ties, oldest_age,
}
import ./notebook { Notebook }
import ./words { Puzzle, Words }

pub type Stage = any_age | child | adult

pub fn Stage.ages(self) -> List<Age> {
  match self {
    :any_age => ages_from(0, oldest_age)
    :child => ages_from(0, adult_age - 1)
    :adult => ages_from(adult_age, oldest_age)
  }
}

pub table Noun | one: Text | many: Text | also: Text    | sex: Sex? | stage: Stage {
  people       | "person"  | "people"   | "villagers|villager|souls|persons|residents|members|anyone|anybody|someone|somebody" | none | :any_age
  females      | "female"  | "females"  | ""            | :female   | :any_age
  males        | "male"    | "males"    | ""            | :male     | :any_age
  adults       | "adult"   | "adults"   | "grown - ups" | none      | :adult
  women        | "woman"   | "women"    | ""            | :female   | :adult
  men          | "man"     | "men"      | ""            | :male     | :adult
  children     | "child"   | "children" | "kids"        | none      | :child
  girls        | "girl"    | "girls"    | ""            | :female   | :child
  boys         | "boy"     | "boys"     | ""            | :male     | :child
}

// A tie of none stands for all of the close ones.
pub table Kin    | one: Text        | many: Text        | tie: Tie?    | sex: Sex? {
  relatives      | "close relative" | "close relatives" | none         | none
  parents        | "parent"         | "parents"         | :parent      | none
  mothers        | "mother"         | "mothers"         | :parent      | :female
  fathers        | "father"         | "fathers"         | :parent      | :male
  children       | "child"          | "children"        | :child       | none
  daughters      | "daughter"       | "daughters"       | :child       | :female
  sons           | "son"            | "sons"            | :child       | :male
  siblings       | "sibling"        | "siblings"        | :sibling     | none
  sisters        | "sister"         | "sisters"         | :sibling     | :female
  brothers       | "brother"        | "brothers"        | :sibling     | :male
  spouses        | "spouse"         | "spouses"         | :spouse      | none
  wives          | "wife"           | "wives"           | :spouse      | :female
  husbands       | "husband"        | "husbands"        | :spouse      | :male
  grandparents   | "grandparent"    | "grandparents"    | :grandparent | none
  grandmothers   | "grandmother"    | "grandmothers"    | :grandparent | :female
  grandfathers   | "grandfather"    | "grandfathers"    | :grandparent | :male
  grandchildren  | "grandchild"     | "grandchildren"   | :grandchild  | none
  granddaughters | "granddaughter"  | "granddaughters"  | :grandchild  | :female
  grandsons      | "grandson"       | "grandsons"       | :grandchild  | :male
}

pub fn Kin.ties(self) -> List<Tie> {
  if @tie is some(tie) { [tie] } else { close_ties }
}

// Every filter here describes its people on the `who` side.
pub data People {
  filter: Filter = Filter.everything(),
  stage: Stage = :any_age,  // kept apart, because "women who were born" weren't adults then
  kin: Kin? = none,
  kin_of: Filter? = none,             // whose relatives they are, if the phrase says
  has_pronoun: Bool = false,          // "his sons", who need somebody on the other side of an event
  are_called_children: Bool = false,  // and not "kids" or "boys"
}

// Returns the filter for people who take part in an event, where "a son" is the other one's son.
// It's none for "Ann's sons", whom one event can't identify.
pub fn People.in_event(self) -> Filter? {
  if @kin_of is not none { return none }
  if @kin is some(kin) { tied(@at_the_time(), kin) } else { @at_the_time() }
}

// Whether they're "children", and no age in figures says that they're young.
pub fn People.may_be_offspring(self) -> Bool {
  @are_called_children and @stage is :child and @filter.ages().any(age => age >= adult_age)
}

// Takes "children" for sons and daughters of any age.
pub fn People.make_offspring(edit self) {
  if @kin is not none { fail Puzzle.tangled }
  @stage = :any_age
  @kin = :children
}

// Returns all of the description but its family word.
pub fn People.at_the_time(self) -> Filter { aged(@filter, @stage.ages()) }

// Returns the filter for the kinships that make these people the relatives that they're called.
pub fn People.kinship(self) -> Filter? {
  filter = tied(Filter.of_kind(:kinship), try @kin)
  if @kin_of is some(others) { filter.intersection(others.mirrored()) } else { filter }
}

// Whether the description fits the same people at every point in their lives.
pub fn People.is_timeless(self) -> Bool {
  @stage is :any_age
    and not @filter.restricts(:age(:who))
    and not @filter.restricts(:household(:who))
}

// Keeps the people who fit both descriptions. Only one of them may name a tie or a stage of life.
pub fn People.narrow(edit self, other: People) {
  has_two_stages = @stage is not :any_age and other.stage is not :any_age
  if has_two_stages or (@kin is not none and other.kin is not none) { fail Puzzle.tangled }
  @filter = @filter.intersection(other.filter)
  if other.stage is not :any_age {
    @stage = other.stage
    @are_called_children = other.are_called_children
  }

  if @kin is none {
    @kin = other.kin
    @kin_of = other.kin_of
    @has_pronoun = other.has_pronoun
  }
}

// Leaves out what changes in the course of a life.
pub fn lifelong(filter: Filter) -> Filter { filter.widened(:household(:who)).widened(:age(:who)) }

// Whether those on this side face their own parent, mother or father.
pub fn is_opposite_parent(filter: Filter, side: Side) -> Bool {
  Tie.all.all(tie => filter.allowed.has(:tie(side.opposite(), tie)) == (tie is :parent))
}

// Whether one side has a family word, and the other has neither a family word nor a name.
pub fn has_lone_kin(filter: Filter, side: Side) -> Bool {
  filter.restricts(:tie(side))
    and not filter.restricts(:tie(side.opposite()))
    and not filter.restricts(:name(side.opposite()))
}

// Whether both sides have a family word, and no two people could be those to each other.
pub fn has_unmatched_kin(filter: Filter) -> Bool {
  if not Side.all.all(side => filter.restricts(:tie(side))) { return false }
  others = filter.mirrored()
  is_one_sex = filter.sex() is not none and filter.sex() == others.sex()
  not filter.ties()
    .any(tie => others.ties().has(tie.opposite()) and not (tie is :spouse and is_one_sex))
}

fn tied(filter: Filter, kin: Kin) -> Filter {
  filter.restricted(:tie(:who), kin.ties().map(tie => Trait.tie(:who, tie)))
}

pub fn aged(filter: Filter, ages: [Age]) -> Filter {
  filter.restricted(:age(:who), ages.map(age => Trait.age(:who, age)))
}

pub fn housed(filter: Filter, households: [Household]) -> Filter {
  filter.restricted(:household(:who), households.map(each => Trait.household(:who, each)))
}

fn sexed(filter: Filter, sex: Sex?) -> Filter {
  if sex is some(wanted) { filter.only(:sex(:who, wanted)) } else { filter }
}

fn ages_from(youngest: Int, oldest: Int) -> List<Age> {
  var ages = List<Age>()
  for age in 0..=oldest_age {
    if youngest <= age <= oldest { ages.push(age) }
  }

  ages
}

// These say when a thing was done, so they give the doer's age even where they follow the object.
pub const doers_age = "at age|before age of|after age of"

pub fn read_people(edit words: Words, book: Notebook, follows_doer: Bool = false) -> People? {
  words.attempt((edit rest) => {
    var people = try read_head(edit rest, book)
    while not (follows_doer and rest.is_next(doers_age))
        and read_qualifier(edit rest, book) is some(filter) {
      people.filter = people.filter.intersection(filter)
    }

    people
  })
}

pub const pronouns = "his|her|their|his own|her own|their own"

fn read_head(edit words: Words, book: Notebook) -> People? {
  if read_names(edit words, book) is some(named) { return read_relatives(edit words, named) }
  if read_households(edit words, book) is some(family) {
    if read_noun(edit words) is some(people) {
      return People { ..people, filter: people.filter.intersection(family) }
    }

    return read_relatives(edit words, family)
  }

  if words.accept(pronouns) {
    return People { ..try read_kin(edit words), has_pronoun: true }
  }

  start = words.at
  if words.accept("related to") {
    words.mark(:short_for("relatives of"), start)
    return People { kin: :relatives, kin_of: try read_proper_name(edit words, book) }
  }

  // "Children" are the young, unless they're somebody's children.
  relatives = words.attempt((edit rest) => {
    people = try read_kin(edit rest)
    if not rest.accept("of") { return none }
    if rest.accept("somebody|someone|anybody|anyone") { return people }
    People { ..people, kin_of: try read_proper_name(edit rest, book) }
  })

  if (relatives else read_noun(edit words)) is some(people) { return people }
  anybodys = try read_kin(edit words)
  words.mark(:short_for("{words.since(start)} of somebody"), start)
  anybodys
}

// Reads "'s sons" after a name, if it's there.
fn read_relatives(edit words: Words, named: Filter) -> People {
  relatives =
    words.attempt((edit rest) => if rest.accept("'s") { read_kin(edit rest) } else { none })
  if relatives is some(people) {
    People { ..people, kin_of: named }
  } else {
    People { filter: named }
  }
}

fn read_noun(edit words: Words) -> People? {
  are_called_children = words.is_next("child|children")
  noun = try words.accept_among(Noun.all, each => "{each.one}|{each.many}|{each.also}").first()
  People { filter: sexed(Filter.everything(), noun.sex), stage: noun.stage, are_called_children }
}

pub fn read_kin(edit words: Words) -> People? {
  start = words.at
  kin = if words.accept("relative|relatives|kin") {
    Kin.relatives
  } else {
    try words.accept_among(Kin.all, each => "{each.one}|{each.many}").first()
  }

  words.mark(:kin, start)
  People { filter: sexed(Filter.everything(), kin.sex), kin }
}

pub fn read_proper_name(edit words: Words, book: Notebook) -> Filter? {
  read_names(edit words, book) else read_households(edit words, book)
}

// Reads one name, and returns the stones that have it.
pub fn read_name(edit words: Words, book: Notebook) -> List<Stone> {
  words.accept_among(
    all_stones,
    stone => "{book.names[stone].given}|{book.full_name(stone)}".lower_ascii(),
  )
}

pub fn read_names(edit words: Words, book: Notebook) -> Filter? {
  start = words.at
  stones = words.accept_list((edit item) => read_name(edit item, book))
  if stones.is_empty() { return none }
  words.mark(:name, start)
  Filter.everything().restricted(:name(:who), stones.map(stone => Trait.name(:who, stone)))
}

pub fn read_households(edit words: Words, book: Notebook) -> Filter? {
  start = words.at
  households = words.accept_list((edit item) => {
    found = item.accept_among(
      all_households,
      each => "{book.surnames[each]}|{book.family(each)}".lower_ascii(),
    )
    if not found.is_empty() { item.accept("household|households|family|families|house") }
    found
  })

  if households.is_empty() { return none }
  words.mark(:family, start)
  housed(Filter.everything(), households)
}

// Reads one phrase that narrows down people: "named Ann", "in the Thorne household" or "under 5".
pub fn read_qualifier(edit words: Words, book: Notebook) -> Filter? {
  words.attempt((edit rest) => {
    if rest.accept("named|called") { return read_proper_name(edit rest, book) }
    if rest.accept("of|from|in") { return read_households(edit rest, book) }
    ages = try read_ages(edit rest)
    rest.accept("years old|years of age")
    aged(Filter.everything(), ages)
  })
}

pub fn read_ages(edit words: Words) -> List<Age>? {
  is_at_an_age = words.accept("at age|at age of")
  if words.accept("under|under age of|younger than|before age of") {
    return ages_from(0, (try words.accept_number()) - 1)
  }

  if words.accept("over|over age of|older than|after age of") {
    return ages_from((try words.accept_number()) + 1, oldest_age)
  }

  if not is_at_an_age and not words.accept("aged") { return none }
  youngest = try words.accept_number()
  oldest =
    words.attempt((edit rest) => if rest.accept("to|-") { rest.accept_number() } else { none })
  ages_from(youngest, oldest else youngest)
}
