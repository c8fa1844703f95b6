// Proves that an order of any size that a seed company meets gets a price. The limits here are only
// for that proof, and `quote` doesn't test them.
import time { Date }
import ./catalog { Catalog, Lot, Species }
import ./mix_rules { is_best_mix }
import ./offers { Offer, are_just_enough, cost_of, fills, is_sound, live_of, weight_of }
import ./prices { cents_for }
import ./quotes { Line, is_bag_too_large, most_species }
import ./refusals { is_share_too_large, is_too_large, is_unavailable }
import ./request { Request, Share, is_asked_for }
import ../seedmix { quote }
import ./stock { can_be_sold, has_enough, live_in, stock_value }
import ./units { Grams, SeedCount, Weight }

pub proof fn ordinary_order_is_priced(catalog: Catalog, request: Request, today: Date) {
  require is_ordinary_order(catalog, request, today)
  claim quote(catalog, request, today) returns _

  prove every name, share in request.mix {
    catalog.species.get(name) is some(species)
      and not is_unavailable(species, today)
      and not is_share_too_large(species, share, request, today)
  } by {
    if catalog.species.get(name) is some(species) { share_fits(species, share, request, today) }
  }

  prove every lines: List<Line> {
    if is_best_mix(lines, catalog, request, today) {
      not is_bag_too_large(lines, catalog.blending_fee)
    }
  } by {
    bag_fits(lines, catalog, request, today)
  }
}

pub spec fn is_ordinary_order(catalog: Catalog, request: Request, today: Date) -> Bool {
  is_ordinary_meadow(request)
    and catalog.blending_fee <= 1_000_000
    and every name, share in request.mix {
      catalog.species.get(name) is some(species)
        and is_ordinary_species(species, today)
        and has_enough(species, seeds_asked(request, share), today)
    }
}

spec fn seeds_asked(request: Request, share: Share) -> Int {
  (request.square_meters.units * request.seeds_per_square_meter * share.units).ceil_div(1_000_000)
}

// Up to a square kilometer, at up to 10,000 live seeds to the square meter.
spec fn is_ordinary_meadow(request: Request) -> Bool {
  request.square_meters <= 1_000_000 and request.seeds_per_square_meter <= 10_000
}

// It's weighed in steps of up to 100 kg and has a lot that can be sold. Each such lot has at least
// 100 live seeds in a kilogram, which costs up to 50,000.00. Any stock that's counted is worth up
// to 1,000,000,000,000.00 in all.
spec fn is_ordinary_species(species: Species, today: Date) -> Bool {
  has_a_lot = any lot in species.lots { can_be_sold(lot, today) }
  has_a_lot
    and stock_value(species, today) <= 100_000_000_000_000
    and species.increment_grams <= 100_000
    and every lot in species.lots {
      if can_be_sold(lot, today) { is_ordinary_lot(species, lot) }
    }
}

spec fn is_ordinary_lot(species: Species, lot: Lot) -> Bool {
  live_units(species, lot) >= 100 * 100_000_000 and lot.price.per_kg <= 50_000
}

// The live seeds in a kilogram of the lot, with eight decimal places.
spec fn live_units(species: Species, lot: Lot) -> Int {
  species.seeds_per_gram.units * lot.analysis.purity.units * lot.analysis.germination.units
}

// What one species of an ordinary order can come to. 10,000 of each still fit in 64 bits.
const most_seeds = 10_000_000_000
const most_milligrams = 100_000_100_000_000
const most_cents = 5 * most_milligrams

proof fn offer_fits(species: Species, lot: Lot, weight: Weight, seeds: Int, today: Date) {
  require is_ordinary_species(species, today), species.lots.has(lot), 1 <= seeds <= most_seeds
  require fills(species, lot, weight, seeds, today)
  claim weight.units <= most_milligrams and cents_for(lot.price, weight) <= most_cents
  prove weight.units <= most_milligrams
}

proof fn share_fits(species: Species, share: Share, request: Request, today: Date) {
  require is_ordinary_meadow(request), is_ordinary_species(species, today)
  claim not is_share_too_large(species, share, request, today)

  // Any lot that never runs out will do, at the least weight of it that's enough.
  seeds = seeds_asked(request, share)
  prove is_asked_for(request, share, seeds) and 1 <= seeds <= most_seeds
  if species.lots.first_where(lot => can_be_sold(lot, today) and lot.stock_grams is none)
      is some(lot) {
    step = species.increment_grams.units
    live = live_units(species, lot)
    steps = (seeds * 100_000_000_000_000).ceil_div(live * step)
    weight: Weight = Grams.units(steps * step)
    offer_fits(species, lot, weight, seeds, today)
  }
}

proof fn offers_fit(offers: [Offer], species: Species, seeds: Int, today: Date) {
  require is_ordinary_species(species, today), 1 <= seeds <= most_seeds
  require are_just_enough(offers, species, seeds),
    offers.all(offer => is_sound(offer, species, today))
  claim 0 <= weight_of(offers) <= most_milligrams
  claim cost_of(offers) <= most_cents

  // With one increment less of the first lot, even the poorest ordinary seed would be too little.
  prove offers.size > 0

  step = species.increment_grams.units
  least = 100 * 100_000_000
  first = offers[0]
  rest = offers[1..]
  prove every offer in offers {
    least * offer.weight.units
      <= species.seeds_per_gram.units * live_in(offer.lot, offer.weight.units)
  }

  sum_scaled(
    rest,
    species.seeds_per_gram.units,
    offer => live_in(offer.lot, offer.weight.units),
    offer => species.seeds_per_gram.units * live_in(offer.lot, offer.weight.units),
  )
  prove least * weight_of(rest) <= species.seeds_per_gram.units * live_of(rest)
  prove first.weight.units >= step

  // The same holds of the first lot, without its last increment.
  prove least * (first.weight.units - step)
    <= species.seeds_per_gram.units * live_in(first.lot, first.weight.units - step)
  prove every offer in offers { offer.cost.units <= 5 * offer.weight.units } by {
    prove offer.weight.units * offer.per_kg.units <= offer.weight.units * 5_000_000
  }

  sum_le(offers, offer => offer.cost.units, offer => 5 * offer.weight.units)
}

proof fn bag_fits(lines: [Line], catalog: Catalog, request: Request, today: Date) {
  require is_ordinary_order(catalog, request, today), is_best_mix(lines, catalog, request, today)
  claim not is_bag_too_large(lines, catalog.blending_fee)

  // Each share is at least 0.01%, which limits how many lines there are to add up.
  prove lines.size <= most_species

  prove every line in lines {
    0 <= weight_of(line.offers) <= most_milligrams and line.cost.units <= most_cents
  } by {
    if request.mix.get(line.species) is some(share)
        and catalog.species.get(line.species) is some(species) {
      offers_fit(line.offers, species, line.live_seeds, today)
    }
  }

  sum_bounds(lines, line => weight_of(line.offers), 0, most_milligrams)
  sum_bounds(lines, line => line.cost.units, 0, most_cents)
}
