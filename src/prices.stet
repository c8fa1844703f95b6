// What a weight of bulk seed costs, with quantity breaks.
import ./units { Money, Price, Weight }

// At `from_grams` and above, the whole weight is sold at this rate.
pub data QuantityBreak { from_grams: Weight, per_kg: Price }

// The breaks may be in any order. One that raises the rate is refused, since it would never be
// charged and so hides a mistake in the list.
pub data PriceList { per_kg: Price, breaks: List<QuantityBreak> = [] }
  where never_rises(per_kg, breaks), "a quantity break can't raise the price"

fn never_rises(base_rate: Price, breaks: [QuantityBreak]) -> Bool {
  claim result == every tier in breaks {
    tier.per_kg <= base_rate and every other in breaks {
      if other.from_grams <= tier.from_grams { tier.per_kg <= other.per_kg }
    }
  }

  // Of two breaks at one weight the cheaper comes first, so a second rate there is a rise too.
  ordered = breaks.sorted_by(tier => (tier.from_grams, tier.per_kg))
  var rate = base_rate
  for index, tier in ordered {
    invariant rate == if index == 0 { base_rate } else { ordered[index - 1].per_kg }
    invariant every done in 0..index { rate <= ordered[done].per_kg <= base_rate }
    invariant every later in 0..index {
      every earlier in 0..later { ordered[later].per_kg <= ordered[earlier].per_kg }
    }

    if tier.per_kg > rate { return false }
    rate = tier.per_kg
  }

  true
}

// Returns the price per kilogram for this weight.
pub fn PriceList.rate_for(self, weight: Weight) -> Price {
  // The customer gets every break that the weight reaches, and none that it doesn't.
  claim result <= @per_kg
  claim every tier in @breaks {
    if tier.from_grams <= weight { result <= tier.per_kg }
  }

  claim result == @per_kg
    or any tier in @breaks { tier.from_grams <= weight and result == tier.per_kg }

  var rate = @per_kg
  for tier in @breaks {
    if tier.from_grams <= weight { rate = min(rate, tier.per_kg) }
  }

  rate
}

// No list hides a break that would never be charged, or has two rates for one weight.
pub proof fn each_break_is_charged(prices: PriceList) {
  claim every tier in prices.breaks { prices.rate_for(tier.from_grams) == tier.per_kg }
}

const milligrams_per_kg = 1_000_000

// Weight × rate, to the nearest cent, with a half rounded up.
pub spec fn cents_at(per_kg: Price, weight: Weight) -> Int {
  (weight.units * per_kg.units + 500_000) / 1_000_000
}

pub spec fn cents_for(prices: PriceList, weight: Weight) -> Int {
  cents_at(prices.rate_for(weight), weight)
}

// Returns none if the cost is too large for Money.
pub fn cost_at(per_kg: Price, weight: Weight) -> Price? {
  claim match result {
    some(cost) => cost.units == cents_at(per_kg, weight)
    none => cents_at(per_kg, weight) > Int.max_value()
  }

  try per_kg.mul_div(weight.units, milligrams_per_kg, :half_up)
}

// Returns none if the cost is too large for Money.
pub fn PriceList.cost_of(self, weight: Weight) -> Price? {
  claim match result {
    some(cost) => cost.units == cents_for(self, weight)
    none => cents_for(self, weight) > Int.max_value()
  }

  cost_at(@rate_for(weight), weight)
}
