// What the bell remembers: a list of events, each with a year, a cause and the people in it.

pub const first_year = 1850
pub const flood_year = 1956
pub const household_count = 5
pub const stone_count = 8
pub const adult_age = 16
pub const oldest_age = 99

pub type Year = Int where first_year <= it <= flood_year
pub type Age = Int where 0 <= it <= oldest_age
pub type Household = Int where 0 <= it < household_count

// One of the names that the visitor copied from the gravestones.
pub type Stone = Int where 0 <= it < stone_count

pub const all_households: List<Household> = List.filled_by(household_count, each => Household(each))
pub const all_stones: List<Stone> = List.filled_by(stone_count, each => Stone(each))

pub type Sex = female | male

// What one person is to another.
pub type Tie = parent | child | sibling | spouse | grandparent | grandchild | unrelated

pub const close_ties: List<Tie> = Tie.all.filter(tie => tie != :unrelated)

// What the other person is in return.
pub fn Tie.opposite(self) -> Tie {
  match self {
    :parent => :child
    :child => :parent
    :grandparent => :grandchild
    :grandchild => :grandparent
    :sibling | :spouse | :unrelated => self
  }
}

// A mutual event reads the same from either side: if she married him, he married her.
// Two kinds are states. There's a `living` for each year that a person spent in a household, and a
// `kinship` for each pair of close relatives, dated when they became so.
pub table Kind | is_mutual: Bool | has_other: Bool | is_once_in_a_life: Bool {
  birth        | false           | false           | true
  arrival      | false           | false           | true
  wedding      | true            | true            | false
  quarrel      | true            | true            | false
  promise      | false           | true            | false
  rescue       | false           | true            | false
  departure    | false           | false           | false
  homecoming   | false           | false           | false
  death        | false           | false           | true
  reburial     | false           | false           | true
  stay         | false           | true            | true
  living       | false           | false           | false
  kinship      | true            | true            | false
}

// The circumstance of an event, which also says what kind it is.
pub table Cause  | kind: Kind {
  born           | :birth
  settled        | :arrival
  married        | :wedding
  over_money     | :quarrel
  over_land      | :quarrel
  over_love      | :quarrel
  over_drink     | :quarrel
  over_chapel    | :quarrel
  over_dam       | :quarrel
  vow_lamp       | :promise
  vow_grave      | :promise
  vow_bell       | :promise
  vow_secret     | :promise
  vow_debt       | :promise
  from_fire      | :rescue
  from_river     | :rescue
  from_snow      | :rescue
  from_quarry    | :rescue
  from_reservoir | :rescue
  to_sea         | :departure
  to_city        | :departure
  to_canada      | :departure
  to_war         | :departure
  moved_out      | :departure
  came_back      | :homecoming
  of_age         | :death
  of_fever       | :death
  in_childbirth  | :death
  in_river       | :death
  in_fire        | :death
  in_snow        | :death
  in_quarry      | :death
  in_war         | :death
  reburied       | :reburial
  for_lamp       | :stay
  for_grave      | :stay
  for_bell       | :stay
  for_money      | :stay
  for_illness    | :stay
  for_spite      | :stay
  lived          | :living
  related        | :kinship
}

// A person, as they were at the time of an event.
pub data Party {
  person: Int,
  name: Stone?,
  household: Household?,  // none for a newcomer who hasn't joined one yet
  sex: Sex,
  age: Age,
  tie: Tie,  // what this person is to the other one in the event
}

// In an event that has only one person, `other` is that person again.
pub data Event { cause: Cause, year: Year, who: Party, other: Party }

pub fn Event.mirrored(self) -> Event { Event { ..self, who: @other, other: @who } }

pub fn Kind.causes(self) -> List<Cause> { Cause.all.filter(cause => cause.kind == self) }

pub spec fn has_had(events: [Event], kind: Kind, person: Int) -> Bool {
  any event in events { event.cause.kind == kind and event.who.person == person }
}

// Nobody is born, arrives, dies, is reburied or stays twice.
pub spec fn has_no_repeats(events: [Event]) -> Bool {
  every later in 0..events.size {
    every earlier in 0..later { not is_repeat(events[earlier], events[later]) }
  }
}

spec fn is_repeat(one: Event, two: Event) -> Bool {
  one.cause.kind.is_once_in_a_life
    and one.cause.kind == two.cause.kind
    and one.who.person == two.who.person
}

// A name on the stones is just one person's.
pub spec fn has_no_namesakes(events: [Event]) -> Bool {
  every one in events {
    every two in events {
      if one.who.name is not none and one.who.name == two.who.name {
        one.who.person == two.who.person
      }
    }
  }
}

// All that the boatman's story takes for granted of a history: a person has the same name
// throughout, and two who are relatives in any event have a kinship that says so.
pub spec fn is_coherent(events: [Event]) -> Bool {
  every one in events {
    (every two in events { agree_on_names(one, two) })
      and (if one.needs_kinship() {
        any two in events { two.is_kinship_of(one) }
      })
  }
}

spec fn agree_on_names(one: Event, two: Event) -> Bool {
  is_named_alike(one.who, two.who)
    and is_named_alike(one.who, two.other)
    and is_named_alike(one.other, two.other)
}

spec fn is_named_alike(one: Party, two: Party) -> Bool {
  one.person != two.person or one.name == two.name
}

pub fn Event.needs_kinship(self) -> Bool {
  @cause is not :related and (@who.tie is not :unrelated or @other.tie is not :unrelated)
}

pub fn Event.is_kinship_of(self, event: Event) -> Bool {
  @cause is :related and (has_same_pair(self, event) or has_same_pair(@mirrored(), event))
}

fn has_same_pair(one: Event, two: Event) -> Bool {
  (one.who.person, one.who.tie) == (two.who.person, two.who.tie)
    and (one.other.person, one.other.tie) == (two.other.person, two.other.tie)
}
