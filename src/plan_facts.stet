// The terms and lemmas that the proofs in plans.stet use. None of this runs.
part of plans

// Whether every lot that can be sold has a stock figure, and all of it together has a price.
spec fn is_modest(species: Species, today: Date) -> Bool {
  not never_runs_out(species, today) and stock_value(species, today) <= Int.max_value()
}

// Whether the short lot is all that can be sold of the lot at its position.
spec fn is_whole_stock(short: ShortLot, species: Species, today: Date) -> Bool {
  short.position < species.lots.size
    and short.weight.units == counted_stock(species, species.lots[short.position], today)
    and short.part == species.lots[short.position].live_part()
}

spec fn is_short(species: Species, lot: Lot, wanted: Int, today: Date) -> Bool {
  counted_stock(species, lot, today) > 0
    and live_in(lot, counted_stock(species, lot, today)) < wanted
}

spec fn are_apart(lots: [ShortLot]) -> Bool {
  every one in 0..lots.size {
    every other in 0..lots.size { one == other or lots[one].position != lots[other].position }
  }
}

spec fn are_whole_stocks(lots: [ShortLot], species: Species, today: Date) -> Bool {
  are_apart(lots) and lots.all(lot => is_whole_stock(lot, species, today))
}

spec fn can_take(species: Species, lot: Lot, weight: Stock, today: Date) -> Bool {
  can_be_sold(lot, today) and can_weigh_out(lot, weight, species.increment_grams)
}

spec fn can_take_all(species: Species, weights: [Stock], today: Date) -> Bool {
  weights.size == species.lots.size and every index, lot in species.lots {
    weights[index] == 0 or can_take(species, lot, weights[index], today)
  }
}

spec fn are_weighable(species: Species, weights: [Stock]) -> Bool {
  weights.all(weight => weight.units % species.increment_grams.units == 0)
}

spec fn live_from_lot(species: Species, position: Int, weight: Stock) -> Int {
  lot = species.lots.get(position) else return 0
  live_in(lot, weight.units)
}

spec fn cents_from_lot(species: Species, position: Int, weight: Stock) -> Int {
  claim result >= 0

  lot = species.lots.get(position) else return 0
  if weight > 0 { cents_for(lot.price, weight) } else { 0 }
}

spec fn live_taken(species: Species, weights: [Stock]) -> Int {
  range_list(0, weights.size).sum(index => live_from_lot(species, index, weights[index]))
}

spec fn cents_taken(species: Species, weights: [Stock]) -> Int {
  range_list(0, weights.size).sum(index => cents_from_lot(species, index, weights[index]))
}

proof fn one_weight_differs(species: Species, before: [Stock], after: [Stock], at: Int) {
  require 0 <= at < before.size, before.size == after.size
  require every index in 0..before.size { index == at or before[index] == after[index] }
  claim live_taken(species, after) - live_from_lot(species, at, after[at])
    == live_taken(species, before) - live_from_lot(species, at, before[at])
  claim cents_taken(species, after) - cents_from_lot(species, at, after[at])
    == cents_taken(species, before) - cents_from_lot(species, at, before[at])

  sum_differs_at(
    range_list(0, before.size),
    at,
    index => cents_from_lot(species, index, before[index]),
    index => cents_from_lot(species, index, after[index]),
  )
}

proof fn nothing_taken(species: Species, weights: [Stock]) {
  require weights.all(weight => weight == 0)
  claim live_taken(species, weights) == 0 and cents_taken(species, weights) == 0
}

spec fn live_picked(species: Species, picks: [Pick]) -> Int {
  picks.sum(pick => live_from_lot(species, pick.position, pick.weight))
}

spec fn are_rising(picks: [Pick]) -> Bool {
  every later in 0..picks.size {
    every earlier in 0..later { picks[earlier].position < picks[later].position }
  }
}

spec fn is_good_plan(plan: Plan, species: Species, wanted: Int, today: Date) -> Bool {
  spare = live_picked(species, plan.picks) - wanted
  spare >= 0
    and are_rising(plan.picks)
    and plan.cost.units == plan.picks.sum(pick => pick.cost.units)
    and every pick in plan.picks {
      is_priced(pick, species)
        and can_take(species, species.lots[pick.position], pick.weight, today)
        and spare < live_from_lot(species, pick.position, species.increment_grams)
    }
}

// Whether each lot that could supply the live weight alone costs more than the plan, or is no
// better than the plan's one lot.
spec fn beats_single_lots(best: Plan?, species: Species, wanted: Int, today: Date) -> Bool {
  every index, lot in species.lots {
    every weight: Weight {
      if covers(species, lot, weight, wanted, today) {
        match best {
          some(plan) => plan.cost.units < cents_for(lot.price, weight)
            or (plan.picks is [pick]
              and plan.cost == pick.cost
              and is_no_better(index, weight, pick, species))
          none => cents_for(lot.price, weight) > Int.max_value()
        }
      }
    }
  }
}

// Whether `weights` is the whole stock of the emptied lots, and nothing else.
spec fn is_emptying(emptied: [ShortLot], species: Species, weights: [Stock], today: Date) -> Bool {
  are_whole_stocks(emptied, species, today)
    and weights.size == species.lots.size
    and emptied.all(lot => weights[lot.position] == lot.weight)
    and every index, weight in weights { weight == 0 or emptied.any(lot => lot.position == index) }
}

// Whether each lot that's untouched has too little counted stock for what's missing.
spec fn none_can_finish(species: Species, weights: [Stock], missing: Int, today: Date) -> Bool {
  weights.size == species.lots.size and every index, lot in species.lots {
    weights[index] > 0 or live_in(lot, counted_stock(species, lot, today)) < missing
  }
}

proof fn costs_at_most_its_value(species: Species, lot: Lot, weight: Weight, today: Date) {
  require can_take(species, lot, weight, today), lot.stock_grams is not none
  claim cents_for(lot.price, weight) <= lot_value(species, lot, today)
}

proof fn modest_stock_has_a_price(species: Species, weights: [Stock], today: Date) {
  require is_modest(species, today), can_take_all(species, weights, today)
  claim cents_taken(species, weights) <= Int.max_value()

  sum_le(
    range_list(0, weights.size),
    index => cents_from_lot(species, index, weights[index]),
    index => lot_value(species, species.lots[index], today),
  )
}

proof fn modest_stock_covers(species: Species, lot: Lot, missing: Int, today: Date) {
  require is_modest(species, today), species.lots.has(lot)
  require 0 < missing <= live_in(lot, counted_stock(species, lot, today))
  claim any weight: Weight {
    covers(species, lot, weight, missing, today) and cents_for(lot.price, weight) <= Int.max_value()
  }

  step = species.increment_grams.units
  steps = missing.ceil_div(step * lot.live_part())
  prove 0 < steps * step <= counted_stock(species, lot, today)
  weight: Weight = Grams.units(steps * step)
  costs_at_most_its_value(species, lot, weight, today)
}

spec fn is_least_for(wanted: Int, species: Species, seeds: Int) -> Bool {
  supplies(wanted, species.seeds_per_gram, seeds)
    and not supplies(wanted - 1, species.seeds_per_gram, seeds)
}

proof fn lots_differ(species: Species) {
  claim every index, lot in species.lots { species.lots.find(lot) == index }
  claim every one, lot in species.lots {
    every other in 0..one { species.lots[other].id != lot.id }
  }
}

proof fn offers_fill(
  plan: Plan,
  used: [Offer],
  species: Species,
  seeds: SeedCount,
  wanted: Int,
  today: Date,
) {
  require is_least_for(wanted, species, seeds), is_good_plan(plan, species, wanted, today)
  require used.size == plan.picks.size,
    every index, pick in plan.picks {
      used[index].lot == species.lots[pick.position]
        and used[index].weight == pick.weight
        and used[index].cost == pick.cost
        and used[index].per_kg == used[index].lot.price.rate_for(pick.weight)
    }

  claim are_just_enough(used, species, seeds)
  claim are_in_order(used, species)
  claim used.all(offer => is_sound(offer, species, today))
  claim plan.cost.units == cost_of(used)
  claim every index, offer in used { species.lots.find(offer.lot) == plan.picks[index].position }

  lots_differ(species)
  prove live_of(used) == live_picked(species, plan.picks)
}
