// Chooses the most economical lot of a species.
import time { Date }
import ./catalog { Lot, Species }
import ./prices { cents_for }
import ./stock { can_be_sold, can_weigh_out, is_in_stock, live_in }
import ./units { Price, Stock, Weight }
import ./weighing { LiveWeight, is_just_enough, supplies, weight_for }

// What's sold of one lot. `per_kg` is the rate after any breaks.
pub data Offer { lot: Lot, weight: Weight, per_kg: Price, cost: Price }

internal fn Offer.live_weight(self) -> LiveWeight { i128(@weight.units) * @lot.live_part() }

// The offers' total live weight, cents and milligrams.
pub spec fn live_of(offers: [Offer]) -> Int {
  offers.sum(offer => live_in(offer.lot, offer.weight.units))
}

pub spec fn cost_of(offers: [Offer]) -> Int { offers.sum(offer => offer.cost.units) }
pub spec fn weight_of(offers: [Offer]) -> Int { offers.sum(offer => offer.weight.units) }

// An offer that has its lot's position in the species, and not a copy of the lot.
pub data Pick { position: Size, weight: Weight, cost: Price }

pub fn Pick.offer(self, species: Species) -> Offer {
  lot = species.lots[@position]
  Offer { lot, weight: @weight, per_kg: lot.price.rate_for(@weight), cost: @cost }
}

// Whether this lot could fill the need alone with this weight: its test is current, and the weight
// is in stock and is the least weighable one that holds the seeds.
pub spec fn fills(species: Species, lot: Lot, weight: Weight, seeds: Int, today: Date) -> Bool {
  step = species.increment_grams.units
  lot.analysis.tested_on <= today <= lot.analysis.valid_through
    and can_weigh_out(lot, weight, species.increment_grams)
    and supplies(live_in(lot, weight.units), species.seeds_per_gram, seeds)
    and not supplies(live_in(lot, weight.units - step), species.seeds_per_gram, seeds)
}

// Whether the offer is a weighable amount that's in stock, at its lot's price.
pub spec fn is_charged(offer: Offer, increment: Weight) -> Bool {
  can_weigh_out(offer.lot, offer.weight, increment)
    and offer.per_kg == offer.lot.price.rate_for(offer.weight)
    and offer.cost.units == cents_for(offer.lot.price, offer.weight)
}

// It's `is_charged`, for a lot of the species that can be sold today.
pub spec fn is_sound(offer: Offer, species: Species, today: Date) -> Bool {
  species.lots.has(offer.lot)
    and can_be_sold(offer.lot, today)
    and is_charged(offer, species.increment_grams)
}

// Whether the offers together hold the seeds, and wouldn't with an increment less of any one.
pub spec fn are_just_enough(offers: [Offer], species: Species, seeds: Int) -> Bool {
  live = live_of(offers)
  supplies(live, species.seeds_per_gram, seeds) and every offer in offers {
    less = live - live_in(offer.lot, species.increment_grams.units)
    not supplies(less, species.seeds_per_gram, seeds)
  }
}

// Whether the offers are in the catalog's order, with no lot twice.
pub spec fn are_in_order(offers: [Offer], species: Species) -> Bool {
  every later in 0..offers.size {
    every earlier in 0..later {
      species.lots.find(offers[earlier].lot) is some(first)
        and species.lots.find(offers[later].lot) is some(second)
        and first < second
    }
  }
}

// Whether each lot that could fill the need would cost `cents` or more.
pub spec fn costs_at_least(cents: Int, species: Species, seeds: Int, today: Date) -> Bool {
  every lot in species.lots {
    every weight: Weight {
      if fills(species, lot, weight, seeds, today) { cents_for(lot.price, weight) >= cents }
    }
  }
}

// Whether the offers are sound and hold the seeds, for a total of `cents` that's no more than any
// single lot's least weight would cost. They may hold more than they have to.
pub spec fn are_enough(
  offers: [Offer],
  cents: Int,
  species: Species,
  seeds: Int,
  today: Date,
) -> Bool {
  supplies(live_of(offers), species.seeds_per_gram, seeds)
    and are_in_order(offers, species)
    and offers.all(offer => is_sound(offer, species, today))
    and cents == cost_of(offers)
    and costs_at_least(cents, species, seeds, today)
}

// Whether each lot that could fill the need for `cents` is beaten by a single offer: that lot's
// test expires later, or on the same day and it isn't listed earlier.
pub spec fn wins_ties(
  offers: [Offer],
  cents: Int,
  species: Species,
  seeds: Int,
  today: Date,
) -> Bool {
  every index, lot in species.lots {
    every weight: Weight {
      if fills(species, lot, weight, seeds, today) and cents_for(lot.price, weight) == cents {
        offers is [offer]
          and species.lots.find(offer.lot) is some(position)
          and (offer.lot.analysis.valid_through, position) <= (lot.analysis.valid_through, index)
      }
    }
  }
}

// Whether this lot could supply the live weight alone with this weight. It's `fills`, for a need
// that may end in a part of a seed.
pub spec fn covers(species: Species, lot: Lot, weight: Weight, wanted: Int, today: Date) -> Bool {
  can_be_sold(lot, today)
    and is_in_stock(lot, weight.units)
    and is_just_enough(weight, lot.live_part(), wanted, species.increment_grams)
}

// Whether the pick is of one of the species' lots, at that lot's price.
pub spec fn is_priced(pick: Pick, species: Species) -> Bool {
  pick.position < species.lots.size
    and pick.cost.units == cents_for(species.lots[pick.position].price, pick.weight)
}

// Whether the lot at `index` would cost more than the pick, or the same and lose the tie. With no
// pick, it would cost more than Money holds.
pub spec fn is_no_better(index: Int, weight: Weight, best: Pick?, species: Species) -> Bool {
  lot = species.lots.get(index) else return false
  cents = cents_for(lot.price, weight)
  pick = best else return cents > Int.max_value()
  chosen = species.lots.get(pick.position) else return false
  (pick.cost.units, chosen.analysis.valid_through, Int(pick.position))
    <= (cents, lot.analysis.valid_through, index)
}

pub spec fn is_cheapest_pick(
  best: Pick?,
  species: Species,
  taken: [Stock],
  wanted: Int,
  today: Date,
) -> Bool {
  taken.size == species.lots.size and every index, lot in species.lots {
    every weight: Weight {
      if taken[index] == 0 and covers(species, lot, weight, wanted, today) {
        is_no_better(index, weight, best, species)
      }
    }
  }
}

fn pick_from(species: Species, position: Size, wanted: LiveWeight, today: Date) -> Pick? {
  proved require position < species.lots.size and wanted > 0
  claim if result is some(pick) {
    pick.position == position
      and is_priced(pick, species)
      and covers(species, species.lots[position], pick.weight, wanted, today)
  }

  claim every weight: Weight {
    if covers(species, species.lots[position], weight, wanted, today) {
      if result is some(pick) {
        pick.weight == weight
      } else {
        cents_for(species.lots[position].price, weight) > Int.max_value()
      }
    }
  }

  lot = species.lots[position]
  if not lot.is_usable(today) { return none }
  weight = try weight_for(wanted, lot.live_part(), species.increment_grams)
  if lot.stock_grams is some(grams) and weight > grams { return none }
  Pick { position, weight, cost: try lot.price.cost_of(weight) }
}

// Chooses one lot to supply the live weight, among those that have enough in stock and nothing
// `taken` from them yet. It compares them by what the customer would pay, after rounding and
// breaks. Of two that cost the same, it takes the one whose test expires first, and then the one
// that's listed first.
pub fn cheapest(species: Species, taken: [Stock], wanted: LiveWeight, today: Date) -> Pick? {
  proved require taken.size == species.lots.size and wanted > 0
  claim is_cheapest_pick(result, species, taken, wanted, today)
  claim if result is some(pick) {
    is_priced(pick, species)
      and taken[pick.position] == 0
      and covers(species, species.lots[pick.position], pick.weight, wanted, today)
  }

  var best: Pick? = none
  for position, lot in species.lots {
    invariant if best is some(pick) {
      pick.position < position
        and is_priced(pick, species)
        and taken[pick.position] == 0
        and covers(species, species.lots[pick.position], pick.weight, wanted, today)
    }

    invariant every index in 0..position {
      every weight: Weight {
        if taken[index] == 0 and covers(species, species.lots[index], weight, wanted, today) {
          is_no_better(index, weight, best, species)
        }
      }
    }

    if taken[position] > 0 { continue }
    pick = pick_from(species, position, wanted, today) else continue
    if best is some(earlier)
        and (earlier.cost, species.lots[earlier.position].analysis.valid_through)
          <= (pick.cost, lot.analysis.valid_through) {
      continue
    }

    best = pick
  }

  best
}
