// Invents a village's ordinary life, a year at a time, and records it as events.
import random
import ./history { Cause, Event, Household, Party, Sex, Tie, Year, adult_age }

const wars = [(1914, 1918), (1939, 1945)]
const dam_proposed = 1938
const longest_life = 95

pub type Whereabouts = here | at_war | gone | dead(Year)

pub data Person {
  sex: Sex,
  born: Int,
  household: Household?,
  parents: List<Int> = [],
  spouse: Int? = none,  // The dead keep theirs, since a widow is still a wife.
  whereabouts: Whereabouts = :here,
  is_spared: Bool = false,  // Chance doesn't kill this person, marry them off or send them away.
}

// A person's id is their position in `people`.
pub data Village { rng: random.Rng, year: Year, people: List<Person>, events: List<Event> }

// Founds each household with two young couples.
pub fn Village.new(take rng: random.Rng) -> Village {
  var village = Village { rng, year: history.first_year, people: [], events: [] }
  for household in 0..history.household_count {
    for _ in 0..2 {
      husband = village.arrive(:male, household)
      village.marry(husband, village.arrive(:female, none))
    }
  }

  village
}

// The bell counts everyone a year older at each New Year, for as long as they live. It doesn't hear
// of the deaths of those who left, and takes them to have had the longest life.
pub fn Village.age(self, id: Int) -> Int {
  person = @people[id]
  until = match person.whereabouts {
    :here | :at_war => @year
    :gone => min(@year, person.born + longest_life)
    :dead(year) => year
  }

  until - person.born
}

pub fn Village.residents(self) -> List<Int> {
  List.filled_by(@people.size, id => id).filter(id => @people[id].whereabouts is :here)
}

pub fn Village.adults(self) -> List<Int> { @residents().filter(id => @age(id) >= adult_age) }

pub fn Village.members(self, household: Household?) -> List<Int> {
  @residents().filter(id => @people[id].household == household)
}

// Returns what the first person is to the second.
pub fn Village.tie(self, first: Int, second: Int) -> Tie {
  (one, two) = (@people[first], @people[second])
  if first == second { return :unrelated }
  if one.spouse == second or two.spouse == first { return :spouse }
  if two.parents.has(first) { return :parent }
  if one.parents.has(second) { return :child }
  if one.parents.any(parent => two.parents.has(parent)) { return :sibling }
  if two.parents.any(parent => @people[parent].parents.has(first)) { return :grandparent }
  if one.parents.any(parent => @people[parent].parents.has(second)) { return :grandchild }
  :unrelated
}

fn Village.party(self, id: Int, other: Int) -> Party {
  person = @people[id]
  Party {
    person: id,
    name: none,
    household: person.household,
    sex: person.sex,
    age: @age(id),
    tie: @tie(id, other),
  }
}

pub fn Village.record(edit self, cause: Cause, who: Int, other: Int) {
  @events.push(Event { cause, year: @year, who: @party(who, other), other: @party(other, who) })
}

pub fn Village.pick<T: Copy>(edit self, choices: [T]) -> T {
  @rng.choice(choices) else panic("there's nothing to pick from")
}

pub fn Village.happens(edit self, per_thousand: Int) -> Bool { @rng.below(1000) < per_thousand }

fn Village.arrive(edit self, sex: Sex, household: Household?) -> Int {
  id = @people.size
  @people.push(Person { sex, born: @year - @rng.between(19, 28), household })
  @record(:settled, id, id)
  if household is not none { @record(:lived, id, id) }
  id
}

// The wedding is recorded under the bride's old household, and then she joins her husband's.
fn Village.marry(edit self, husband: Int, wife: Int) {
  @people[husband].spouse = wife
  @people[wife].spouse = husband
  @record(:married, husband, wife)
  @people[wife].household = @people[husband].household
  @record(:related, husband, wife)
  @record(:lived, wife, wife)
}

fn Village.bear(edit self, mother: Int, father: Int) {
  id = @people.size
  sex = @pick(Sex.all)
  household = @people[mother].household
  @people.push(Person { sex, born: @year, household, parents: [mother, father] })
  @record(:born, id, id)
  @record(:lived, id, id)
  for relative in 0..id {
    if @tie(id, relative) is not :unrelated { @record(:related, id, relative) }
  }
}

pub fn Village.die(edit self, id: Int, cause: Cause) {
  @record(cause, id, id)
  @people[id].whereabouts = :dead(@year)
  if @people[id].spouse is some(widowed) { @people[widowed].spouse = none }
}

pub fn Village.depart(edit self, id: Int, cause: Cause) {
  @record(cause, id, id)
  @people[id].whereabouts = if cause is :to_war { :at_war } else { :gone }
}

pub fn Village.come_back(edit self, id: Int) {
  @people[id].whereabouts = :here
  @record(:came_back, id, id)
  @record(:lived, id, id)
}

pub fn Village.destinations(self, id: Int) -> List<Cause> {
  if @people[id].sex is :male { [:to_sea, :to_city, :to_canada] } else { [:to_city, :to_canada] }
}

pub fn Village.grievances(self) -> List<Cause> {
  history.Kind.quarrel.causes().filter(cause => cause != :over_dam or @year >= dam_proposed)
}

// Returns the residents whose lives chance may change.
fn Village.at_risk(self) -> List<Int> { @residents().filter(id => not @people[id].is_spared) }

fn Village.is_single(self, id: Int, oldest: Int) -> Bool {
  @people[id].spouse is none and 19 <= @age(id) <= oldest
}

pub fn Village.turn_year(edit self) {
  @year += 1
  for id in @residents() { @record(:lived, id, id) }
}

pub fn Village.live_a_year(edit self) {
  @turn_year()
  @hold_weddings()
  @bear_children()
  @quarrel()
  @help_each_other()
  @fight_wars()
  @emigrate()
  @bury_the_dead()
}

// In the last years, people only quarrel and pack, and none but the very oldest die.
pub fn Village.live_a_quiet_year(edit self) {
  @turn_year()
  @quarrel()
  for id in @at_risk() {
    if @age(id) >= longest_life { @die(id, :of_age) }
  }
}

fn Village.hold_weddings(edit self) {
  for groom in @at_risk() {
    if @people[groom].sex is :female or not @is_single(groom, 50) or not @happens(250) { continue }
    brides = @at_risk().filter(id => {
      @people[id].sex is :female
        and @is_single(id, 36)
        and @people[id].household != @people[groom].household
        and @tie(id, groom) is :unrelated
    })

    bride = @rng.choice(brides) else @arrive(:female, none)
    @marry(groom, bride)
  }
}

// Small households have more children, which keeps them all about the same size.
fn Village.bear_children(edit self) {
  for mother in @at_risk() {
    father = @people[mother].spouse else continue
    if @people[mother].sex is :male or @age(mother) > 42 { continue }
    if @people[father].whereabouts is not :here { continue }
    size = @members(@people[mother].household).size
    if not @happens(if size < 11 { 400 } else if size < 16 { 200 } else { 80 }) { continue }
    @bear(mother, father)
    if @happens(20) { @die(mother, :in_childbirth) }
  }
}

// Picks two adults, who share a household about half of the time.
fn Village.pick_pair(edit self) -> (Int, Int)? {
  adults = @adults()
  first = try @rng.choice(adults)
  at_home = @happens(400)
  others = adults.filter(id => {
    id != first and (not at_home or @people[id].household == @people[first].household)
  })

  (first, try @rng.choice(others))
}

fn Village.quarrel(edit self) {
  for _ in 0..@rng.below(if @year >= dam_proposed { 7 } else { 4 }) {
    (first, second) = @pick_pair() else continue
    is_about_dam = @year >= dam_proposed and @happens(400)
    cause = if is_about_dam { Cause.over_dam } else { @pick(@grievances()) }
    @record(cause, first, second)
    if @is_single(first, 40) and not @people[first].is_spared and @happens(150) {
      @depart(first, @pick(@destinations(first)))
    }
  }
}

fn Village.help_each_other(edit self) {
  if @happens(350) and @pick_pair() is some((first, second)) {
    @record(@pick([Cause.vow_secret, :vow_debt, :vow_debt, :vow_grave]), first, second)
  }

  if @happens(120) and @pick_pair() is some((first, second)) {
    @record(@pick([Cause.from_fire, :from_river, :from_snow, :from_quarry]), first, second)
  }
}

fn Village.fight_wars(edit self) {
  is_wartime = wars.any(((first, last)) => first <= @year <= last)
  for id in 0..@people.size {
    if @people[id].whereabouts is not :at_war { continue }
    if not is_wartime { @come_back(id) } else if @happens(110) { @die(id, :in_war) }
  }

  if not is_wartime { return }
  for id in @at_risk() {
    if @people[id].sex is :male and 18 <= @age(id) <= 36 and @happens(200) { @depart(id, :to_war) }
  }
}

fn Village.emigrate(edit self) {
  for id in @at_risk() {
    is_crowded = @members(@people[id].household).size > 14
    if @is_single(id, 32) and @happens(if is_crowded { 70 } else { 10 }) {
      @depart(id, @pick(@destinations(id)))
    }
  }
}

fn Village.bury_the_dead(edit self) {
  is_fever_year = @year == 1918 or @happens(45)
  for id in @at_risk() {
    age = @age(id)
    fever_risk = (if is_fever_year { 60 } else { 2 }) * (if age < 5 { 5 } else { 1 })
    if age >= longest_life or (age > 62 and @happens((age - 60) * 7)) {
      @die(id, :of_age)
    } else if @happens(fever_risk) {
      @die(id, :of_fever)
    } else if @happens(2) {
      @die(id, @pick(@accidents(id)))
    }
  }
}

pub fn Village.accidents(self, id: Int) -> List<Cause> {
  var causes: List<Cause> = [:in_river, :in_fire, :in_snow]
  if @people[id].sex is :male and @age(id) >= adult_age { causes.push(:in_quarry) }
  causes
}
