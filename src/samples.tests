// A few hand-made people and events for the tests to share.
import ./history { Cause, Event, Party, Year }

pub const ann = Party { person: 0, name: 0, household: 0, sex: :female, age: 50, tie: :unrelated }
pub const edwin = Party { person: 1, name: 1, household: 0, sex: :male, age: 20, tie: :unrelated }
pub const tom = Party { person: 2, name: 2, household: 1, sex: :male, age: 30, tie: :unrelated }

pub fn alone(cause: Cause, year: Year, who: Party) -> Event {
  Event { cause, year, who, other: who }
}

pub fn between(cause: Cause, year: Year, who: Party, other: Party) -> Event {
  Event { cause, year, who, other }
}
