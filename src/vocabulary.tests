// The words that the help offers, each with what it means to the model.
import random
import ./history { Cause, Event, Kind }
import ./model { Deed, Subject, anyone }

// `link` leads to the other side, if there is one.
pub data Verb { kind: Kind, past: Text, bare: Text, noun: Text? = none, link: Text? = none }

pub const verbs: List<Verb> = [
  Verb { kind: :birth, past: "were born", bare: "get born", noun: "births" },
  Verb {
    kind: :arrival,
    past: "came to the village",
    bare: "come to the village",
    noun: "arrivals",
  },
  Verb { kind: :wedding, past: "married", bare: "marry", noun: "weddings", link: "" },
  Verb { kind: :quarrel, past: "quarrelled", bare: "quarrel", noun: "quarrels", link: "with" },
  Verb {
    kind: :promise,
    past: "made a promise",
    bare: "make a promise",
    noun: "promises",
    link: "to",
  },
  Verb { kind: :rescue, past: "rescued", bare: "rescue", noun: "rescues", link: "" },
  Verb { kind: :departure, past: "left", bare: "leave", noun: "departures" },
  Verb { kind: :homecoming, past: "came back", bare: "come back", noun: "homecomings" },
  Verb { kind: :death, past: "died", bare: "die", noun: "deaths" },
  Verb { kind: :reburial, past: "were reburied", bare: "get reburied", noun: "reburials" },
  Verb { kind: :stay, past: "stayed", bare: "stay", link: "for" },
  Verb { kind: :living, past: "lived here", bare: "live here" },
]

pub data Reason { words: Text, causes: List<Cause> }

pub const any_reason = Reason { words: "", causes: [] }

pub const reasons: List<Reason> = [
  Reason { words: "over money", causes: [:over_money] },
  Reason { words: "over land", causes: [:over_land] },
  Reason { words: "over love", causes: [:over_love] },
  Reason { words: "over drink", causes: [:over_drink] },
  Reason { words: "over chapel", causes: [:over_chapel] },
  Reason { words: "over the dam", causes: [:over_dam] },
  Reason { words: "over land, love or the dam", causes: [:over_land, :over_love, :over_dam] },
  Reason { words: "to keep a lamp lit", causes: [:vow_lamp] },
  Reason { words: "to tend a grave", causes: [:vow_grave] },
  Reason { words: "to ring the bell", causes: [:vow_bell] },
  Reason { words: "to keep a secret", causes: [:vow_secret] },
  Reason { words: "to repay a debt", causes: [:vow_debt] },
  Reason { words: "from a fire", causes: [:from_fire] },
  Reason { words: "from the river", causes: [:from_river] },
  Reason { words: "from the snow", causes: [:from_snow] },
  Reason { words: "from the quarry", causes: [:from_quarry] },
  Reason { words: "from the rising water", causes: [:from_reservoir] },
  Reason { words: "for the sea", causes: [:to_sea] },
  Reason { words: "for the city", causes: [:to_city] },
  Reason { words: "for Canada", causes: [:to_canada] },
  Reason { words: "for the war", causes: [:to_war] },
  Reason { words: "because of the dam", causes: [:moved_out] },
  Reason { words: "for the city or for Canada", causes: [:to_city, :to_canada] },
  Reason { words: "of old age", causes: [:of_age] },
  Reason { words: "of fever", causes: [:of_fever] },
  Reason { words: "in childbirth", causes: [:in_childbirth] },
  Reason { words: "in the river", causes: [:in_river] },
  Reason { words: "in a fire", causes: [:in_fire] },
  Reason { words: "in the snow", causes: [:in_snow] },
  Reason { words: "in the quarry", causes: [:in_quarry] },
  Reason { words: "in the war", causes: [:in_war] },
  Reason { words: "in an accident", causes: [:in_river, :in_fire, :in_snow, :in_quarry] },
  Reason { words: "to keep a lamp lit", causes: [:for_lamp] },
  Reason { words: "to tend a grave", causes: [:for_grave] },
  Reason { words: "to ring the bell", causes: [:for_bell] },
  Reason { words: "for money", causes: [:for_money] },
  Reason { words: "because of illness", causes: [:for_illness] },
  Reason { words: "out of spite", causes: [:for_spite] },
  Reason { words: "because of a promise", causes: [:for_lamp, :for_grave, :for_bell] },
]

pub data Period { words: Text, years: (Int, Int) }

pub const any_time = Period { words: "", years: (1850, 1956) }

pub const periods: List<Period> = [
  Period { words: "before 1900", years: (1850, 1899) },
  Period { words: "after 1918", years: (1919, 1956) },
  Period { words: "between 1880 and 1953", years: (1880, 1953) },
  Period { words: "in the 1940s", years: (1940, 1949) },
  Period { words: "in 1918", years: (1918, 1918) },
]

// These people can be on either side of an event. The names are those of the sample notebook.
pub const parties: List<Subject> = [
  anyone,
  Subject { words: "men", sex: :male, stage: (16, 99) },
  Subject { words: "females", sex: :female },
  Subject { words: "children", stage: (0, 15) },
  Subject { words: "Garths", household: 1 },
  Subject { words: "Thorne women", household: 0, sex: :female, stage: (16, 99) },
  Subject { words: "people over 40", figures: (41, 99) },
  Subject { words: "Raines aged 20 to 35", household: 2, figures: (20, 35) },
  Subject { words: "Tom", stones: [2] },
  Subject { words: "Ann, Ida, Seth or Luke", stones: [0, 3, 5, 7] },
]

const own_kin: List<Subject> = [
  Subject { words: "their brothers", sex: :male, tie: :sibling },
  Subject { words: "their wives", sex: :female, tie: :spouse },
  Subject { words: "their parents", tie: :parent },
]

pub fn Verb.reasons(self) -> List<Reason> {
  [any_reason] + reasons.filter(reason => reason.causes[0].kind == @kind)
}

pub fn Verb.others(self) -> List<Subject> {
  if @link is none { [anyone] } else { parties + own_kin }
}

// Returns "quarrelled with Garths over land before 1900".
pub fn Verb.deed(self, other: Subject, reason: Reason, period: Period) -> Deed {
  object = if @link is some(link) and other != anyone { "{link} {other.words}" } else { "" }
  words = "{@past} {object} {reason.words} {period.words}"
  Deed { words, kind: @kind, years: period.years, causes: reason.causes, other }
}

// Returns the words of one of this verb's deeds that follow the verb.
pub fn Verb.details(self, deed: Deed) -> Text { deed.words.trim_prefix(@past) }

// Leaves out each detail about half of the time, so that most deeds were done by somebody.
pub fn Verb.any_deed(self, edit rng: random.Rng) -> Deed {
  other = pick_or(edit rng, @others(), anyone)
  @any_deed_to(other, edit rng)
}

pub fn Verb.any_deed_to(self, other: Subject, edit rng: random.Rng) -> Deed {
  reason = pick_or(edit rng, @reasons(), any_reason)
  @deed(other, reason, if @kind is :stay { any_time } else { pick_or(edit rng, periods, any_time) })
}

pub fn any_deed(edit rng: random.Rng) -> Deed { pick(edit rng, verbs).any_deed(edit rng) }

pub fn pick<T: Copy>(edit rng: random.Rng, choices: [T]) -> T { choices[rng.below(choices.size)] }

fn pick_or<T: Copy>(edit rng: random.Rng, choices: [T], plain: T) -> T {
  if rng.below(2) == 0 { plain } else { pick(edit rng, choices) }
}

expect Cause.all.all(
  cause => cause.kind.causes().size == 1 or reasons.any(each => each.causes == [cause])
)

expect verbs.map(verb => verb.kind) == Kind.all.filter(kind => kind is not :kinship)

// These are drawn together, to try every order of leavings and returns.
pub const comings_and_goings: List<Deed> = [
  Deed { words: "left", kind: :departure },
  Deed { words: "left after 1945", kind: :departure, years: (1946, 1956) },
  Deed { words: "left for the war", kind: :departure, causes: [:to_war] },
  Deed { words: "left because of the dam", kind: :departure, causes: [:moved_out] },
  Deed { words: "came back", kind: :homecoming },
  Deed { words: "returned", kind: :homecoming },
  Deed { words: "came home in 1946", kind: :homecoming, years: (1946, 1946) },
  Deed { words: "married", kind: :wedding },
  Deed { words: "were born", kind: :birth },
]
