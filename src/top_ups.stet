// Raises the weight of a lot to one of its quantity breaks, where more seed costs less, and then
// cuts the seed that the species no longer needs.
import ./catalog { Lot, Species }
import ./offers { Offer, are_in_order, are_just_enough }
import ./prices { cents_at, cents_for }
import ./stock { is_in_stock, live_in }
import ./units { Grams, SeedCount, Stock, Weight }
import ./weighing { least_left, live_weight_of, supplies }

spec fn live_of(offers: [Offer]) -> Int {
  offers.sum(offer => live_in(offer.lot, offer.weight.units))
}

spec fn cost_of(offers: [Offer]) -> Int { offers.sum(offer => offer.cost.units) }
pub spec fn weight_of(offers: [Offer]) -> Int { offers.sum(offer => offer.weight.units) }

spec fn can_weigh_out(lot: Lot, weight: Weight, increment: Weight) -> Bool {
  weight.units % increment.units == 0 and is_in_stock(lot, weight.units)
}

spec fn is_charged(offer: Offer, increment: Weight) -> Bool {
  can_weigh_out(offer.lot, offer.weight, increment)
    and offer.per_kg == offer.lot.price.rate_for(offer.weight)
    and offer.cost.units == cents_for(offer.lot.price, offer.weight)
}

// Whether the offer is unchanged, or is more of the same lot for less money.
pub spec fn is_more_for_less(raised: Offer, offer: Offer) -> Bool {
  raised == offer
    or (raised.lot == offer.lot and raised.weight > offer.weight and raised.cost < offer.cost)
}

// Whether the offer is unchanged, or is another amount of the same lot for less money.
pub spec fn is_same_or_cheaper(after: Offer, offer: Offer) -> Bool {
  after == offer or (after.lot == offer.lot and after.cost < offer.cost)
}

// Whether no weight of the lot from `least` up would cost less than the offer, and no lighter one
// would cost the same.
pub spec fn is_cheapest_from(least: Weight, offer: Offer, increment: Weight) -> Bool {
  every weight: Weight {
    if weight >= least and can_weigh_out(offer.lot, weight, increment) {
      (offer.cost.units, offer.weight) <= (cents_for(offer.lot.price, weight), weight)
    }
  }
}

// What this much of the lot costs. None of it costs nothing.
spec fn cents_of(lot: Lot, amount: Stock) -> Int {
  if amount > 0 { cents_for(lot.price, amount) } else { 0 }
}

// Whether the offer is unchanged, or is less of the same lot for less money.
pub spec fn is_same_or_less(left: Offer, offer: Offer) -> Bool {
  is_same_or_cheaper(left, offer) and left.weight <= offer.weight
}

// Whether no cut that gives up at most the `spare` live weight would cost less than the offer.
spec fn is_cheapest_within(spare: Int, offer: Offer, increment: Weight) -> Bool {
  every amount: Stock {
    if amount < offer.weight
        and amount.units % increment.units == 0
        and live_in(offer.lot, offer.weight.units - amount.units) <= spare {
      cents_of(offer.lot, amount) >= offer.cost.units
    }
  }
}

// Whether no offer could be cut to a weighable amount, or to nothing, so that it costs less and the
// offers still hold the seeds.
pub spec fn has_no_cheaper_cut(offers: [Offer], species: Species, seeds: Int) -> Bool {
  live = live_of(offers)
  every offer in offers {
    every amount: Stock {
      left = live - live_in(offer.lot, offer.weight.units - amount.units)
      if amount < offer.weight
          and amount.units % species.increment_grams.units == 0
          and supplies(left, species.seeds_per_gram, seeds) {
        cents_of(offer.lot, amount) >= offer.cost.units
      }
    }
  }
}

// Returns the least weighable amount of the lot that reaches `target`, or none if that isn't in
// stock or is too large for Grams.
fn weight_reaching(target: Weight, lot: Lot, increment: Weight) -> Weight? {
  claim if result is some(weight) { weight >= target and can_weigh_out(lot, weight, increment) }
  claim every other: Weight {
    if other >= target and can_weigh_out(lot, other, increment) {
      result is some(weight) and weight <= other
    }
  }

  steps = target.units.ceil_div(increment.units)
  weight = Grams.units(try steps.checked_mul(increment.units))
  if lot.stock_grams is some(grams) and weight > grams { return none }
  weight
}

// Returns the offer at the weight from `least` up that costs least, and on a tie at the lighter
// one. It's unchanged if that wouldn't save a cent.
fn cheapest_from(least: Weight, offer: Offer, increment: Weight) -> Offer {
  proved require is_charged(offer, increment) and can_weigh_out(offer.lot, least, increment)
  claim is_charged(result, increment) and is_same_or_cheaper(result, offer)
  claim result == offer or (result.weight >= least and is_cheapest_from(least, result, increment))
  claim every weight: Weight {
    if weight >= least and can_weigh_out(offer.lot, weight, increment) {
      result.cost.units <= cents_for(offer.lot.price, weight)
    }
  }

  lot = offer.lot
  var best_weight = offer.weight, best_cost = offer.cost
  if lot.price.cost_of(least) is some(cost) and cost < best_cost {
    best_weight = least
    best_cost = cost
  }

  for index, tier in lot.price.breaks {
    invariant can_weigh_out(lot, best_weight, increment)
    invariant best_cost.units >= cents_for(lot.price, best_weight)
    invariant best_cost == offer.cost or (best_weight >= least and best_cost < offer.cost)
    invariant best_cost.units < cents_for(lot.price, least)
      or (best_cost.units == cents_for(lot.price, least)
        and (best_weight == least or best_cost == offer.cost))
    invariant every done in lot.price.breaks[..index] {
      every other: Weight {
        if least < done.from_grams <= other and can_weigh_out(lot, other, increment) {
          (best_cost.units, best_weight) <= (cents_at(done.per_kg, other), other)
        }
      }
    }

    if tier.from_grams <= least { continue }
    weight = weight_reaching(tier.from_grams, lot, increment) else continue

    // Looking up each weight's rate would take quadratic time. If a weight reaches a better break
    // than this one, that break has its own turn.
    cost = prices.cost_at(tier.per_kg, weight) else continue
    if (cost, weight) < (best_cost, best_weight) {
      best_weight = weight
      best_cost = cost
    }
  }

  if best_cost == offer.cost { return offer }
  Offer { lot, weight: best_weight, per_kg: lot.price.rate_for(best_weight), cost: best_cost }
}

// Returns the offer at the break that costs least, and on a tie at the lighter one. It's unchanged
// if no break would save a cent.
pub fn topped_up(offer: Offer, increment: Weight) -> Offer {
  proved require is_charged(offer, increment)
  claim is_charged(result, increment)
  claim is_more_for_less(result, offer)
  claim is_cheapest_from(offer.weight, result, increment)

  cheapest_from(offer.weight, offer, increment)
}

// Returns the offer at the amount that costs least, of those that give up no more than the `spare`
// live weight. It's none if that amount is nothing, and unchanged if no cut would save a cent.
fn cut(offer: Offer, increment: Weight, spare: i128) -> Offer? {
  proved require is_charged(offer, increment) and offer.lot.live_part() > 0 and spare >= 0

  // The offer has been topped up, so only a lighter amount can be cheaper.
  proved require is_cheapest_from(offer.weight, offer, increment)

  claim if result is some(left) {
    is_charged(left, increment)
      and is_same_or_less(left, offer)
      and live_in(offer.lot, offer.weight.units - left.weight.units) <= spare
      and is_cheapest_within(
        spare - live_in(offer.lot, offer.weight.units - left.weight.units),
        left,
        increment,
      )
  }

  claim if result is none {
    offer.cost > 0 and live_in(offer.lot, offer.weight.units) <= spare
  }

  if offer.cost == 0 { return offer }
  least = try Weight.of(least_left(offer.weight, offer.lot.live_part(), increment, spare))
  if least == offer.weight { offer } else { cheapest_from(least, offer, increment) }
}

// With `sum` in place of the loop, the proof that `quote` returns is only sometimes found.
fn total_live_weight(offers: [Offer]) -> i128 {
  proved require offers.size <= 1 << 32
  claim never panics
  claim result == live_of(offers) and 0 <= result <= 1 << 122

  var live = i128(0)
  for index, offer in offers {
    invariant live == live_of(offers[..index]) and 0 <= live <= index * (1 << 90)

    live += offer.live_weight()
  }

  live
}

// Cuts each of a species' topped-up offers in turn, from the last to the first.
pub fn cut_back(offers: [Offer], species: Species, seeds: SeedCount) -> List<Offer> {
  proved require offers.size <= 1 << 32 and are_in_order(offers, species)
  proved require supplies(live_of(offers), species.seeds_per_gram, seeds)
  proved require every offer in offers {
    offer.lot.live_part() > 0
      and is_charged(offer, species.increment_grams)
      and is_cheapest_from(offer.weight, offer, species.increment_grams)
  }

  claim never panics
  claim supplies(live_of(result), species.seeds_per_gram, seeds)
  claim has_no_cheaper_cut(result, species, seeds)
  claim result == offers or cost_of(result) < cost_of(offers)
  claim result.size <= offers.size and weight_of(result) <= weight_of(offers)
  claim are_in_order(result, species)
  claim every left in result {
    is_charged(left, species.increment_grams)
      and any offer in offers { is_same_or_less(left, offer) }
  }

  wanted = live_weight_of(seeds, species.seeds_per_gram)
  var spare = total_live_weight(offers) - wanted, kept = List<Offer>()
  for index, offer in reverse offers {
    invariant 0 <= spare <= 1 << 122 and kept.size <= offers.size - index
    invariant spare == live_of(offers[..index]) + live_of(kept) - wanted
    invariant kept.reversed() == offers[index..] or cost_of(kept) < cost_of(offers[index..])
    invariant weight_of(kept) <= weight_of(offers[index..])
    invariant are_in_order(kept.reversed(), species)
    invariant every left in kept {
      is_charged(left, species.increment_grams)
        and is_cheapest_within(spare, left, species.increment_grams)
        and any done in index..offers.size { is_same_or_less(left, offers[done]) }
    }

    lighter = cut(offer, species.increment_grams, spare)
    spare -= offer.live_weight()
    if take lighter is some(left) {
      spare += left.live_weight()
      kept.push(left)
    }
  }

  kept.reverse()
  kept
}

// Without topping up, no increment is spare.
pub proof fn just_enough_has_no_cut(offers: [Offer], species: Species, seeds: Int) {
  require are_just_enough(offers, species, seeds)
  require offers.all(offer => offer.weight.units % species.increment_grams.units == 0)
  claim has_no_cheaper_cut(offers, species, seeds)
}
