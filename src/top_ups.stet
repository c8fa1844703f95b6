// Raises the weight of a lot to one of its quantity breaks, where more seed costs less.
import ./catalog { Lot }
import ./offers { Offer }
import ./prices
import ./units { Grams, Weight }

// Returns the least weighable amount of the lot that reaches `target`, or none if that isn't in
// stock or is too large for Grams.
fn weight_reaching(target: Weight, lot: Lot, increment: Weight) -> Weight? {
  steps = target.units.ceil_div(increment.units)
  weight = Grams.units(try steps.checked_mul(increment.units))
  if lot.stock_grams is some(grams) and weight > grams { return none }
  weight
}

// Returns the offer at the break that costs least, and on a tie at the lighter one. It's unchanged
// if no break would save a cent.
pub fn topped_up(offer: Offer, increment: Weight) -> Offer {
  lot = offer.lot
  var best_weight = offer.weight, best_cost = offer.cost
  for tier in lot.price.breaks {
    if tier.from_grams <= offer.weight { continue }
    weight = weight_reaching(tier.from_grams, lot, increment) else continue

    // Looking up each weight's rate would take quadratic time. If a weight reaches a better break
    // than this one, that break has its own turn.
    cost = prices.cost_at(tier.per_kg, weight) else continue
    if (cost, weight) < (best_cost, best_weight) {
      best_weight = weight
      best_cost = cost
    }
  }

  Offer { lot, weight: best_weight, per_kg: lot.price.rate_for(best_weight), cost: best_cost }
}
