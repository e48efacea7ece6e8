// What the visitor knows before asking anything: the names of the households, and a few names that
// were copied from gravestones.
import ./history { Household, Sex, Stone }

pub data Name { given: Text, household: Household, sex: Sex }

pub data Notebook { village: Text, surnames: List<Text>, names: List<Name> }
  where surnames.size == history.household_count and names.size == history.stone_count

// The story's people are none until they come into it, and nothing may name them before that.
pub fn Notebook.given_name(self, stone: Stone?) -> Text {
  @names[stone else panic("only somebody who's in the story is named")].given
}

pub fn Notebook.full_name(self, stone: Stone) -> Text {
  "{@names[stone].given} {@surnames[@names[stone].household]}"
}

pub fn Notebook.family(self, household: Household) -> Text { "{@surnames[household]}s" }

// A surname has to take a plain "s" in the plural, and "a" rather than "an" before it.
pub const all_surnames: List<Text> = [
  "Calvert", "Dinsdale", "Garth", "Hebden", "Kearton", "Lodge", "Metcalfe", "Pickard", "Raine",
  "Sugden", "Tennant", "Thorne", "Whitlow", "Yeadon",
]

pub const womens_names: List<Text> = [
  "Ada", "Agnes", "Ann", "Clara", "Dinah", "Edith", "Esther", "Hannah", "Ida", "Lydia", "Mabel",
  "Martha", "Nora", "Ruth", "Sarah", "Winifred",
]

pub const mens_names: List<Text> = [
  "Abel", "Albert", "Caleb", "Edwin", "George", "Harold", "Isaac", "Jacob", "Joseph", "Luke",
  "Ralph", "Reuben", "Samuel", "Seth", "Tom", "Walter",
]

pub const village_names: List<Text> = [
  "Nether Skell", "Askwater", "Harrowdale", "Low Cotter", "Withen Green", "Marrick End",
]
