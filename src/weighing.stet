// Turns a number of live seeds into a weight of bulk seed that a scale can measure.
import ./units { Grams, Portion, SeedCount, SeedsPerGram, Weight }

// What bulk seed is made of. Purity is the part of its weight that's seed of the species, and
// germination is the part of that seed that's alive.
pub data Bulk { seeds_per_gram: SeedsPerGram, purity: Portion, germination: Portion }

// A weight and a count per gram have three decimal places each, and a percentage has four as a
// fraction. So this is one seed, in the product of a weight's units and a Bulk's.
const units_per_seed = 1000 * 1000 * 10_000 * 10_000

// Whether grams × seeds per gram × purity × germination comes to `seeds` or more.
pub spec fn supplies(bulk: Bulk, milligrams: Int, seeds: Int) -> Bool {
  milligrams * (bulk.seeds_per_gram.units * bulk.purity.units * bulk.germination.units)
    >= seeds * 100_000_000_000_000
}

// Whether the weight can be weighed and is enough, and one step less wouldn't be.
pub spec fn is_just_enough(bulk: Bulk, weight: Weight, seeds: Int, increment: Weight) -> Bool {
  weight.units % increment.units == 0
    and supplies(bulk, weight.units, seeds)
    and not supplies(bulk, weight.units - increment.units, seeds)
}

// Returns the least multiple of `increment` that holds `seeds` live seeds. Returns none if no
// weight does, because nothing in the bulk is alive or the answer is too large for Grams.
pub fn Bulk.weight_for(self, seeds: SeedCount, increment: Weight) -> Weight? {
  claim if result is some(weight) { is_just_enough(self, weight, seeds, increment) }
  claim every weight: Weight {
    if is_just_enough(self, weight, seeds, increment) { result == weight }
  }

  live_per_milligram = i128(@seeds_per_gram.units) * @purity.units * @germination.units
  milligrams = try (i128(seeds) * units_per_seed).div_round(live_per_milligram, :ceiling)
  steps = milligrams.div_round(increment.units, :ceiling) else never
  Grams.units(try Int.of(steps * increment.units))
}
