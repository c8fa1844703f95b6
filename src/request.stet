// What a customer asks for.
import json { Json }
import ./catalog { Name }
import ./units { Area, Percent, SeedCount }

pub type Share = Percent where 0 < it <= 100

// `mix` gives each species' share of the live seeds, by count and not by weight. `top_up` asks
// for more seed wherever that costs less.
pub data Request {
  square_meters: Area,
  seeds_per_square_meter: SeedCount,
  mix: Map<Name, Share>,
  top_up: Bool = false,
} where mix.values().sum() == 100, "the shares in the mix must add up to 100"

pub Request is Json

// Whether `seeds` is area × seeding rate × share, rounded up to a whole seed.
pub spec fn is_asked_for(request: Request, share: Share, seeds: Int) -> Bool {
  millionths = request.square_meters.units * request.seeds_per_square_meter * share.units
  (seeds - 1) * 1_000_000 < millionths <= seeds * 1_000_000
}

// An area has two decimal places, and a percentage has four as a fraction.
const units_per_seed = 100 * 10_000

// Returns the live seeds that this share of the meadow takes, or none if that's too many to count.
pub fn Request.seeds_for(self, share: Share) -> SeedCount? {
  claim if result is some(seeds) { is_asked_for(self, share, seeds) }
  claim every seeds: SeedCount {
    if is_asked_for(self, share, seeds) { result == seeds }
  }

  whole_meadow = i128(@square_meters.units) * @seeds_per_square_meter
  try Int.of(try whole_meadow.mul_div(share.units, units_per_seed, :ceiling))
}
