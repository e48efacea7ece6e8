// A set of traits, with a bit for each. The boatman compares each thing that he learns with all
// that he knows, which comes to many millions of comparisons in a long visit.
import bitset { BitSet }
import ./filter { Facet, Side, Trait }
import ./history { Cause, Sex, Tie, first_year, flood_year }

const years_at = Cause.all.size
const who_at = years_at + flood_year - first_year + 1
const other_at = who_at + side_size
const trait_count = other_at + side_size

// These are counted from the start of a side. Its names come first, and they and the households
// have one more bit, for none.
const households_at = history.stone_count + 1
const sexes_at = households_at + history.household_count + 1
const ties_at = sexes_at + Sex.all.size
const ages_at = ties_at + Tie.all.size
const side_size = ages_at + history.oldest_age + 1

fn start_of(side: Side) -> Size {
  if side is :who { who_at } else { other_at }
}

// A facet's traits have the bits from the first of these up to the second.
fn range_of(facet: Facet) -> (Size, Size) {
  claim every each: Trait {
    (result.0 <= bit_of(each) < result.1) == (each.facet() == facet)
  }

  match facet {
    :cause => (0, years_at)
    :year => (years_at, who_at)
    :name(side) => (start_of(side), start_of(side) + households_at)
    :household(side) => (start_of(side) + households_at, start_of(side) + sexes_at)
    :sex(side) => (start_of(side) + sexes_at, start_of(side) + ties_at)
    :tie(side) => (start_of(side) + ties_at, start_of(side) + ages_at)
    :age(side) => (start_of(side) + ages_at, start_of(side) + side_size)
  }
}

fn bit_of(each: Trait) -> Size {
  match each {
    :cause(cause) => Int(cause)
    :year(year) => years_at + year - first_year
    :name(side, stone) => start_of(side) + (stone else history.stone_count)
    :household(side, home) => start_of(side) + households_at + (home else history.household_count)
    :sex(side, sex) => start_of(side) + sexes_at + Int(sex)
    :tie(side, tie) => start_of(side) + ties_at + Int(tie)
    :age(side, age) => start_of(side) + ages_at + age
  }
}

fn trait_at(bit: Size) -> Trait {
  require bit < trait_count
  claim every each: Trait { (each == result) == (bit_of(each) == bit) }

  if bit < years_at { return :cause(Cause.all[bit]) }
  if bit < who_at { return :year(first_year + bit - years_at) }
  side = if bit < other_at { Side.who } else { Side.other }
  at = bit - start_of(side)
  if at < households_at { return :name(side, history.Stone.of(at)) }
  if at < sexes_at {
    return :household(side, history.Household.of(at - households_at))
  }

  if at < ties_at { return :sex(side, Sex.all[at - sexes_at]) }
  if at < ages_at { :tie(side, Tie.all[at - ties_at]) } else { :age(side, at - ages_at) }
}

pub type TraitSet { bits: BitSet }

pub fn TraitSet.has(self, each: Trait) -> Bool { @bits.has(bit_of(each)) }

pub fn TraitSet.of_those(is_wanted: fn(Trait) -> Bool) -> TraitSet {
  claim every each: Trait { result.has(each) == is_wanted(each) }

  var bits = BitSet.new().complement(trait_count)
  for bit in 0..trait_count {
    invariant every each: Trait {
      bits.has(bit_of(each)) == (bit_of(each) >= bit or is_wanted(each))
    }

    if not is_wanted(trait_at(bit)) { bits.remove(bit) }
  }

  TraitSet { bits }
}

// Returns the traits that it has of one facet.
pub fn TraitSet.list(self, facet: Facet) -> List<Trait> {
  claim every each: Trait { result.has(each) == (each.facet() == facet and @has(each)) }

  (start, end) = range_of(facet)
  var traits = List<Trait>()
  for bit in start..end {
    invariant every each: Trait {
      traits.has(each) == (start <= bit_of(each) < bit and @has(each))
    }

    if @bits.has(bit) { traits.push(trait_at(bit)) }
  }

  traits
}

pub fn TraitSet.has_any_of(self, facet: Facet) -> Bool {
  claim if not result {
    every each: Trait { each.facet() != facet or not @has(each) }
  }

  (start, end) = range_of(facet)
  @bits.first_from(start) is some(bit) and bit < end
}

pub fn TraitSet.has_all_of(self, facet: Facet) -> Bool {
  not TraitSet { bits: @bits.complement(trait_count) }.has_any_of(facet)
}

pub fn TraitSet.has_all(self, other: TraitSet) -> Bool { @bits.has_all(other.bits) }

// Returns none unless its traits are of just one facet.
pub fn TraitSet.sole_facet(self) -> Facet? {
  claim if result is some(facet) {
    every each: Trait { each.facet() == facet or not @has(each) }
  }

  facet = trait_at(try @bits.first_from(0)).facet()
  if @bits.first_from(range_of(facet).1) is none { facet } else { none }
}

pub fn TraitSet.intersection(self, other: TraitSet) -> TraitSet {
  var bits = copy @bits
  bits.retain_all(other.bits)
  TraitSet { bits }
}

pub fn TraitSet.difference(self, other: TraitSet) -> TraitSet {
  var bits = copy @bits
  bits.remove_all(other.bits)
  TraitSet { bits }
}

// Keeps the traits of one facet.
pub fn TraitSet.part(self, facet: Facet) -> TraitSet {
  claim every each: Trait { result.has(each) == (each.facet() == facet and @has(each)) }

  (start, end) = range_of(facet)
  var bits = BitSet.new()
  _ = bits.add_range(start, end)
  @intersection(TraitSet { bits })
}
