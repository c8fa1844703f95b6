// Turns a number of live seeds into a weight of bulk seed that a scale can measure.
import ./units { Grams, SeedCount, SeedsPerGram, Stock, Weight }

// The part of bulk seed's weight that's pure, living seed. It's purity × germination, each in
// hundredths of a percent.
pub type LivePart = Int where 0 <= it <= wholly_live

pub const wholly_live = 10_000 * 10_000

// A weight of pure, living seed, as milligrams × LivePart. Nothing is rounded in that, so the live
// seed of several lots can be added up exactly. The limit is above what any SeedCount takes.
pub type LiveWeight = i128 where 0 <= it <= 1 << 110

// A weight and a count per gram have three decimal places each, and a percentage has four as a
// fraction. So this is one seed, in the product of a LiveWeight and a count per gram's units.
const units_per_seed = 1000 * 1000 * 10_000 * 10_000

// Whether this live weight × seeds per gram comes to `seeds` or more.
pub spec fn supplies(live: Int, seeds_per_gram: SeedsPerGram, seeds: Int) -> Bool {
  live * seeds_per_gram.units >= seeds * 100_000_000_000_000
}

// Returns the least live weight that holds the seeds.
pub fn live_weight_of(seeds: SeedCount, seeds_per_gram: SeedsPerGram) -> LiveWeight {
  claim supplies(result, seeds_per_gram, seeds) and not supplies(result - 1, seeds_per_gram, seeds)

  (i128(seeds) * units_per_seed).div_round(seeds_per_gram.units, :ceiling) else never
}

// Returns the whole seeds in a live weight, or none if that's too many to count.
pub fn seeds_in(live: LiveWeight, seeds_per_gram: SeedsPerGram) -> Int? {
  Int.of(try live.mul_div(seeds_per_gram.units, units_per_seed, :floor))
}

// Whether the weight can be weighed and is enough, and one step less wouldn't be.
pub spec fn is_just_enough(weight: Weight, part: Int, wanted: Int, increment: Weight) -> Bool {
  weight.units % increment.units == 0
    and (weight.units - increment.units) * part < wanted <= weight.units * part
}

// Returns the least multiple of `increment` that holds the live weight. Returns none if no weight
// does, because nothing in the bulk is alive or the answer is too large for Grams.
pub fn weight_for(wanted: LiveWeight, part: LivePart, increment: Weight) -> Weight? {
  require wanted > 0
  claim if result is some(weight) { is_just_enough(weight, part, wanted, increment) }
  claim every weight: Weight {
    if is_just_enough(weight, part, wanted, increment) { result == weight }
  }

  steps = try wanted.div_round(i128(increment.units) * part, :ceiling)
  Grams.units(try Int.of(steps * increment.units))
}

// Returns what's left of the weight once every increment that the `spare` live weight covers has
// gone back.
pub fn least_left(weight: Weight, part: LivePart, increment: Weight, spare: i128) -> Stock {
  proved require part > 0 and weight.units % increment.units == 0 and spare >= 0
  claim result <= weight and result.units % increment.units == 0
  claim (weight.units - result.units) * part <= spare
  claim result == 0 or spare - (weight.units - result.units) * part < increment.units * part
  claim every other: Stock {
    if other.units % increment.units == 0 and (weight.units - other.units) * part <= spare {
      result <= other
    }
  }

  steps = min(spare / (i128(increment.units) * part), weight.units / increment.units)
  weight - Grams.units(Int(steps) * increment.units)
}
