// Invents a village's ordinary life, a year at a time, and records it as events.
import random
import ./history {
  Cause, Event, Household, Party, Sex, Tie, Year, adult_age, has_had, has_no_repeats,
}

const wars = [(1914, 1918), (1939, 1945)]
const dam_proposed = 1938
const longest_life = 95

pub type Whereabouts = here | at_war | gone | dead(Year)

pub data Person {
  sex: Sex,
  born: Int,
  household: Household?,
  parents: List<Int> = [],
  spouse: Int? = none,  // The dead keep theirs, since a widow is still a wife.
  whereabouts: Whereabouts = :here,
  is_spared: Bool = false,  // Chance doesn't kill this person, marry them off or send them away.
}

// A person's id is their position in `people`.
pub type Village {
  pub rng: random.Rng,
  pub readonly year: Year,
  pub readonly people: List<Person>,
  pub readonly events: List<Event>,
}
  claim has_no_repeats(@events)

  // A newcomer has no events yet, and the living have no death.
  claim every event in @events { is_accounted_for(event, @people) }

spec fn is_accounted_for(event: Event, people: [Person]) -> Bool {
  0 <= event.who.person < people.size
    and (event.cause.kind is not :death or people[event.who.person].whereabouts is :dead(_))
}

pub spec fn is_alive(people: [Person], id: Int) -> Bool {
  0 <= id < people.size and people[id].whereabouts is not :dead(_)
}

// Whether chance can still change where this person is.
spec fn is_in_play(people: [Person], id: Int) -> Bool {
  0 <= id < people.size
    and (people[id].whereabouts is :at_war
      or (people[id].whereabouts is :here and not people[id].is_spared))
}

// Ordinary life has no reburials or stays, and leaves the dead, the gone and the spared in place.
pub spec fn is_ordinary(before: Village, after: Village) -> Bool {
  before.people.size <= after.people.size
    and (every id in 0..before.people.size {
      is_in_play(before.people, id) or is_in_place(before.people[id], after.people[id])
    })
    and has_same_endings(before.events, after.events)
}

spec fn has_same_endings(before: [Event], after: [Event]) -> Bool {
  every event in after {
    event.cause.kind is not :reburial | :stay or before.has(event)
  }
}

spec fn is_in_place(before: Person, after: Person) -> Bool {
  before.household == after.household
    and before.whereabouts == after.whereabouts
    and before.is_spared == after.is_spared
}

// Whether nobody has been reburied or has stayed yet.
pub spec fn is_before_the_dam(events: [Event]) -> Bool {
  every event in events { event.cause.kind is not :reburial | :stay }
}

// Founds each household with two young couples.
pub fn Village.new(take rng: random.Rng) -> Village {
  claim is_before_the_dam(result.events)

  var village = Village { rng, year: history.first_year, people: [], events: [] }
  for household in 0..history.household_count {
    invariant is_before_the_dam(village.events)

    for _ in 0..2 {
      husband = village.arrive(:male, household)
      village.marry(husband, village.arrive(:female, none))
    }
  }

  village
}

// The bell counts everyone a year older at each New Year, for as long as they live. It doesn't hear
// of the deaths of those who left, and takes them to have had the longest life.
pub fn Village.age(self, id: Int) -> Int {
  person = @people[id]
  until = match person.whereabouts {
    :here | :at_war => @year
    :gone => min(@year, person.born + longest_life)
    :dead(year) => year
  }

  until - person.born
}

pub fn Village.residents(self) -> List<Int> {
  claim result.all_distinct(id => id)
  claim every id in result { 0 <= id < @people.size and @people[id].whereabouts is :here }

  List.filled_by(@people.size, id => id).filter(id => @people[id].whereabouts is :here)
}

pub fn Village.adults(self) -> List<Int> { @residents().filter(id => @age(id) >= adult_age) }

pub fn Village.members(self, household: Household?) -> List<Int> {
  @residents().filter(id => @people[id].household == household)
}

// Returns what the first person is to the second.
pub fn Village.tie(self, first: Int, second: Int) -> Tie {
  (one, two) = (@people[first], @people[second])
  if first == second { return :unrelated }
  if one.spouse == second or two.spouse == first { return :spouse }
  if two.parents.has(first) { return :parent }
  if one.parents.has(second) { return :child }
  if one.parents.any(parent => two.parents.has(parent)) { return :sibling }
  if two.parents.any(parent => @people[parent].parents.has(first)) { return :grandparent }
  if one.parents.any(parent => @people[parent].parents.has(second)) { return :grandchild }
  :unrelated
}

fn Village.party(self, id: Int, other: Int) -> Party {
  person = @people[id]
  Party {
    person: id,
    name: none,
    household: person.household,
    sex: person.sex,
    age: @age(id),
    tie: @tie(id, other),
  }
}

pub fn Village.record(edit self, cause: Cause, who: Int, other: Int) {
  proved require not cause.kind.is_once_in_a_life or not has_had(@events, cause.kind, who)
  proved require cause.kind is not :death or not is_alive(@people, who)
  claim @events.last() is some(event)
    and event.cause == cause
    and event.who.person == who
    and @events == old @events + [event]

  @events.push(Event { cause, year: @year, who: @party(who, other), other: @party(other, who) })
}

pub fn Village.pick<T: Copy>(edit self, choices: [T]) -> T {
  @rng.choice(choices) else panic("there's nothing to pick from")
}

pub fn Village.happens(edit self, per_thousand: Int) -> Bool { @rng.below(1000) < per_thousand }

fn Village.arrive(edit self, sex: Sex, household: Household?) -> Int {
  claim is_ordinary(old self, self)
  claim is_in_play(@people, result) and (old @people).is_prefix_of(@people)

  id = @people.size
  @people.push(Person { sex, born: @year - @rng.between(19, 28), household })
  @record(:settled, id, id)
  if household is not none { @record(:lived, id, id) }
  id
}

// The wedding is recorded under the bride's old household, and then she joins her husband's.
fn Village.marry(edit self, husband: Int, wife: Int) {
  proved require is_in_play(@people, wife)
  claim is_ordinary(old self, self)

  @people[husband].spouse = wife
  @people[wife].spouse = husband
  @record(:married, husband, wife)
  @people[wife].household = @people[husband].household
  @record(:related, husband, wife)
  @record(:lived, wife, wife)
}

fn Village.bear(edit self, mother: Int, father: Int) {
  claim is_ordinary(old self, self)
  claim (old @people).is_prefix_of(@people)

  id = @people.size
  sex = @pick(Sex.all)
  household = @people[mother].household
  @people.push(Person { sex, born: @year, household, parents: [mother, father] })
  @record(:born, id, id)
  @record(:lived, id, id)
  for relative in 0..id {
    invariant is_ordinary(old self, self)

    if @tie(id, relative) is not :unrelated { @record(:related, id, relative) }
  }
}

// Whether this person is now there, and nobody else has moved, been reburied or stayed.
pub spec fn has_moved(before: Village, after: Village, id: Int, to: Whereabouts) -> Bool {
  before.people.size == after.people.size
    and (every each in 0..before.people.size {
      if each == id {
        is_in_place(Person { ..before.people[each], whereabouts: to }, after.people[each])
      } else {
        is_in_place(before.people[each], after.people[each])
      }
    })
    and has_same_endings(before.events, after.events)
}

pub fn Village.die(edit self, id: Int, cause: Cause) {
  proved require cause.kind is :death and is_alive(@people, id)
  claim has_moved(old self, self, id, :dead(@year))

  @people[id].whereabouts = :dead(@year)
  @record(cause, id, id)
  if @people[id].spouse is some(widowed) { @people[widowed].spouse = none }
}

pub fn Village.depart(edit self, id: Int, cause: Cause) {
  proved require cause.kind is :departure and is_alive(@people, id)
  claim has_moved(old self, self, id, if cause is :to_war { :at_war } else { :gone })

  @record(cause, id, id)
  @people[id].whereabouts = if cause is :to_war { :at_war } else { :gone }
}

pub fn Village.come_back(edit self, id: Int) {
  proved require is_alive(@people, id)
  claim has_moved(old self, self, id, :here)

  @people[id].whereabouts = :here
  @record(:came_back, id, id)
  @record(:lived, id, id)
}

pub fn Village.spare(edit self, id: Int) { @people[id].is_spared = true }

pub fn Village.destinations(self, id: Int) -> List<Cause> {
  claim every cause in result { cause.kind is :departure and cause is not :to_war }

  if @people[id].sex is :male { [:to_sea, :to_city, :to_canada] } else { [:to_city, :to_canada] }
}

pub fn Village.grievances(self) -> List<Cause> {
  claim every cause in result { cause.kind is :quarrel }

  history.Kind.quarrel.causes().filter(cause => cause != :over_dam or @year >= dam_proposed)
}

// Returns the residents whose lives chance may change.
fn Village.at_risk(self) -> List<Int> {
  claim result.all_distinct(id => id)
  claim every id in result { is_in_play(@people, id) }

  @residents().filter(id => not @people[id].is_spared)
}

fn Village.is_single(self, id: Int, oldest: Int) -> Bool {
  @people[id].spouse is none and 19 <= @age(id) <= oldest
}

pub fn Village.turn_year(edit self) {
  claim is_ordinary(old self, self)
  claim @year == old @year + 1

  @year += 1
  for id in @residents() { @record(:lived, id, id) }
}

pub fn Village.live_a_year(edit self) {
  claim is_ordinary(old self, self)

  @turn_year()
  @hold_weddings()
  @bear_children()
  @quarrel()
  @help_each_other()
  @fight_wars()
  @emigrate()
  @bury_the_dead()
}

// In the last years, people only quarrel and pack, and none but the very oldest die.
pub fn Village.live_a_quiet_year(edit self) {
  claim is_ordinary(old self, self)
  claim @year == old @year + 1

  @turn_year()
  @quarrel()
  for id in @at_risk() {
    invariant is_ordinary(old self, self)

    if @age(id) >= longest_life { @die(id, :of_age) }
  }
}

fn Village.hold_weddings(edit self) {
  claim is_ordinary(old self, self)

  for groom in @at_risk() {
    if @people[groom].sex is :female or not @is_single(groom, 50) or not @happens(250) { continue }
    brides = @at_risk().filter(id => {
      @people[id].sex is :female
        and @is_single(id, 36)
        and @people[id].household != @people[groom].household
        and @tie(id, groom) is :unrelated
    })

    bride = @rng.choice(brides) else @arrive(:female, none)
    @marry(groom, bride)
  }
}

// Small households have more children, which keeps them all about the same size.
fn Village.bear_children(edit self) {
  claim is_ordinary(old self, self)

  for mother in @at_risk() {
    father = @people[mother].spouse else continue
    if @people[mother].sex is :male or @age(mother) > 42 { continue }
    if @people[father].whereabouts is not :here { continue }
    size = @members(@people[mother].household).size
    if not @happens(if size < 11 { 400 } else if size < 16 { 200 } else { 80 }) { continue }
    @bear(mother, father)
    if @happens(20) { @die(mother, :in_childbirth) }
  }
}

// Picks two adults, who share a household about half of the time.
fn Village.pick_pair(edit self) -> (Int, Int)? {
  claim if result is some((first, _)) { @people.get(first)?.whereabouts is some(:here) }

  adults = @adults()
  first = try @rng.choice(adults)
  at_home = @happens(400)
  others = adults.filter(id => {
    id != first and (not at_home or @people[id].household == @people[first].household)
  })

  (first, try @rng.choice(others))
}

fn Village.quarrel(edit self) {
  claim is_ordinary(old self, self)

  for _ in 0..@rng.below(if @year >= dam_proposed { 7 } else { 4 }) {
    (first, second) = @pick_pair() else continue
    is_about_dam = @year >= dam_proposed and @happens(400)
    cause = if is_about_dam { Cause.over_dam } else { @pick(@grievances()) }
    @record(cause, first, second)
    if @is_single(first, 40) and not @people[first].is_spared and @happens(150) {
      @depart(first, @pick(@destinations(first)))
    }
  }
}

fn Village.help_each_other(edit self) {
  claim is_ordinary(old self, self)

  if @happens(350) and @pick_pair() is some((first, second)) {
    @record(@pick([Cause.vow_secret, :vow_debt, :vow_debt, :vow_grave]), first, second)
  }

  if @happens(120) and @pick_pair() is some((first, second)) {
    @record(@pick([Cause.from_fire, :from_river, :from_snow, :from_quarry]), first, second)
  }
}

fn Village.fight_wars(edit self) {
  claim is_ordinary(old self, self)

  is_wartime = wars.any(((first, last)) => first <= @year <= last)
  for id in 0..@people.size {
    if @people[id].whereabouts is not :at_war { continue }
    if not is_wartime { @come_back(id) } else if @happens(110) { @die(id, :in_war) }
  }

  if not is_wartime { return }
  ids = @at_risk()
  for at, id in ids {
    invariant every next in at..ids.size { is_in_play(@people, ids[next]) }

    if @people[id].sex is :male and 18 <= @age(id) <= 36 and @happens(200) { @depart(id, :to_war) }
  }
}

fn Village.emigrate(edit self) {
  claim is_ordinary(old self, self)

  for id in @at_risk() {
    is_crowded = @members(@people[id].household).size > 14
    if @is_single(id, 32) and @happens(if is_crowded { 70 } else { 10 }) {
      @depart(id, @pick(@destinations(id)))
    }
  }
}

fn Village.bury_the_dead(edit self) {
  claim is_ordinary(old self, self)

  is_fever_year = @year == 1918 or @happens(45)
  ids = @at_risk()
  for at, id in ids {
    invariant every next in at..ids.size { is_in_play(@people, ids[next]) }

    age = @age(id)
    fever_risk = (if is_fever_year { 60 } else { 2 }) * (if age < 5 { 5 } else { 1 })
    if age >= longest_life or (age > 62 and @happens((age - 60) * 7)) {
      @die(id, :of_age)
    } else if @happens(fever_risk) {
      @die(id, :of_fever)
    } else if @happens(2) {
      @die(id, @pick(@accidents(id)))
    }
  }
}

pub fn Village.accidents(self, id: Int) -> List<Cause> {
  claim every cause in result { cause.kind is :death }

  var causes: List<Cause> = [:in_river, :in_fire, :in_snow]
  if @people[id].sex is :male and @age(id) >= adult_age { causes.push(:in_quarry) }
  causes
}
