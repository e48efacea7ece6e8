// A few hand-made people and events for the tests to share.
import ./history { Cause, Event, Party, Year }
import ./notebook { Name, Notebook }
import ./tale { Past }

pub const ann = Party { person: 0, name: 0, household: 0, sex: :female, age: 50, tie: :unrelated }
pub const edwin = Party { person: 1, name: 1, household: 0, sex: :male, age: 20, tie: :unrelated }
pub const tom = Party { person: 2, name: 2, household: 1, sex: :male, age: 30, tie: :unrelated }

pub fn alone(cause: Cause, year: Year, who: Party) -> Event {
  Event { cause, year, who, other: who }
}

pub fn between(cause: Cause, year: Year, who: Party, other: Party) -> Event {
  Event { cause, year, who, other }
}

pub const book = Notebook {
  village: "Askwater",
  surnames: ["Thorne", "Garth", "Raine", "Lodge", "Hebden"],
  names: [
    Name { given: "Ann", household: 0, sex: :female },
    Name { given: "Edwin", household: 0, sex: :male },
    Name { given: "Tom", household: 1, sex: :male },
    Name { given: "Ida", household: 1, sex: :female },
    Name { given: "Ruth", household: 2, sex: :female },
    Name { given: "Seth", household: 2, sex: :male },
    Name { given: "Nora", household: 3, sex: :female },
    Name { given: "Luke", household: 4, sex: :male },
  ],
}

// Returns an invented past, under the names in the sample notebook.
pub fn sample_past(village: Int) -> Past {
  var past = tale.invent(village)
  past.notebook = book
  past
}

pub const one_of_each_plot: List<Int> = [0, 2, 3]

test "the sample villages have one plot each" {
  purpose = each(Cause.for_lamp, :for_grave, :for_bell)
  expect one_of_each_plot.any(village => tale.invent(village).events.any(e => e.cause == purpose))
}
