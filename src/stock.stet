// How much of a species there is to sell.
import time { Date }
import ./catalog { Lot, Species }
import ./units { Grams, SeedCount, Stock, Weight }
import ./weighing { LiveWeight, live_weight_of, seeds_in, supplies }

pub spec fn can_be_sold(lot: Lot, today: Date) -> Bool {
  lot.analysis.tested_on <= today <= lot.analysis.valid_through
    and lot.analysis.purity > 0
    and lot.analysis.germination > 0
}

// The live weight in this much of the lot.
pub spec fn live_in(lot: Lot, milligrams: Int) -> Int {
  milligrams * (lot.analysis.purity.units * lot.analysis.germination.units)
}

pub spec fn is_in_stock(lot: Lot, milligrams: Int) -> Bool {
  stock = lot.stock_grams else return true
  milligrams <= stock.units
}

// Whether the amount is a whole number of increments, and the lot has that much.
pub spec fn can_weigh_out(lot: Lot, amount: Stock, increment: Weight) -> Bool {
  amount.units % increment.units == 0 and is_in_stock(lot, amount.units)
}

// The milligrams in the whole increments of the lot's stock, if it has a figure and can be sold.
pub spec fn counted_stock(species: Species, lot: Lot, today: Date) -> Int {
  stock = lot.stock_grams else return 0
  step = species.increment_grams.units
  if can_be_sold(lot, today) { stock.units / step * step } else { 0 }
}

pub spec fn live_on_hand(species: Species, today: Date) -> Int {
  species.lots.sum(lot => live_in(lot, counted_stock(species, lot, today)))
}

// What the lot's counted stock would cost, in cents, with no breaks.
pub spec fn lot_value(species: Species, lot: Lot, today: Date) -> Int {
  claim result >= 0

  (counted_stock(species, lot, today) * lot.price.per_kg.units + 500_000) / 1_000_000
}

pub spec fn stock_value(species: Species, today: Date) -> Int {
  species.lots.sum(lot => lot_value(species, lot, today))
}

pub spec fn never_runs_out(species: Species, today: Date) -> Bool {
  any lot in species.lots { can_be_sold(lot, today) and lot.stock_grams is none }
}

pub spec fn has_enough(species: Species, seeds: Int, today: Date) -> Bool {
  never_runs_out(species, today)
    or supplies(live_on_hand(species, today), species.seeds_per_gram, seeds)
}

// Whether the species has too little stock, and `on_hand` is the whole live seeds in it.
pub spec fn falls_short(species: Species, seeds: Int, on_hand: Int, today: Date) -> Bool {
  live = live_on_hand(species, today)
  not has_enough(species, seeds, today)
    and supplies(live, species.seeds_per_gram, on_hand)
    and not supplies(live, species.seeds_per_gram, on_hand + 1)
}

// Returns the whole increments in the stock.
pub fn sellable(stock: Stock, increment: Weight) -> Stock {
  Grams.units(stock.units / increment.units * increment.units)
}

// Returns the live seeds that can be sold today, if they're fewer than `seeds`.
pub fn too_few_on_hand(species: Species, seeds: SeedCount, today: Date) -> Int? {
  claim match result {
    some(on_hand) => falls_short(species, seeds, on_hand, today)
    none => has_enough(species, seeds, today)
  }

  wanted = live_weight_of(seeds, species.seeds_per_gram)
  var live: LiveWeight = 0
  for index, lot in species.lots {
    invariant live < wanted
      and live
        == species.lots[..index].sum(done => live_in(done, counted_stock(species, done, today)))
    invariant species.lots[..index].all(
      done => not can_be_sold(done, today) or done.stock_grams is not none
    )

    if not lot.is_usable(today) { continue }
    stock = lot.stock_grams else return none
    held = i128(sellable(stock, species.increment_grams).units) * lot.live_part()
    if held >= wanted - live { return none }
    live += held
  }

  seeds_in(live, species.seeds_per_gram) else panic("that's fewer than `seeds`")
}
