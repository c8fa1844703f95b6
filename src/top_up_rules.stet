// What topping up does to a bag, compared with the same request without it. The "plain" bag is
// first "raised" and then "cut", and only after both is it "topped up". None of this runs.
import time { Date }
import ./catalog { Catalog, Lot, Species }
import ./mix_rules { is_best_mix }
import ./offers { Offer, are_just_enough, live_of }
import ./prices { cents_for }
import ./quotes { Line, Quote, net_weight_of }
import ./request { Request }
import ../seedmix { quote }
import ./stock { can_weigh_out, live_in }
import ./units { Stock, Weight }
import ./weighing { supplies }

pub proof fn topping_up_only_saves(catalog: Catalog, request: Request, today: Date) {
  spec without = Request { ..request, top_up: false }
  spec asking = Request { ..request, top_up: true }

  claim if quote(catalog, without, today) returns plain
      and quote(catalog, asking, today) returns topped_up {
    is_topped_up(topped_up, plain, catalog)
  }

  // It's refused just when the request is without it, and in the same way.
  claim if quote(catalog, without, today) fails refusal {
    quote(catalog, asking, today) fails same and same == refusal
  }

  claim if quote(catalog, without, today) returns _ { not (quote(catalog, asking, today) fails _) }
}

pub spec fn is_topped_up(topped_up: Quote, plain: Quote, catalog: Catalog) -> Bool {
  topped_up.grams_added.units == topped_up.label.net_weight.units - plain.label.net_weight.units
    and topped_up.money_saved.units == plain.price.units - topped_up.price.units
    and bag_only_saves(topped_up.lines, plain.lines)
    and (has_nothing_to_raise(topped_up.lines, plain.lines, catalog)
      or (topped_up == plain and is_too_heavy_to_raise(plain.lines, catalog)))
}

// The rules for a whole bag.

pub spec fn bag_only_saves(lines: [Line], plain: [Line]) -> Bool {
  lines.size == plain.size and every index, line in lines { line_only_saves(line, plain[index]) }
}

// Whether no row of the bag would cost less at a weight from its plain one up.
pub spec fn has_nothing_to_raise(lines: [Line], plain: [Line], catalog: Catalog) -> Bool {
  lines.size == plain.size and every index, line in lines {
    catalog.species.get(line.species) is some(species)
      and has_no_cheaper_raise(line, plain[index], species)
  }
}

// Whether no row of the bag could be cut to cost less, and still leave its species enough.
pub spec fn has_nothing_to_cut(lines: [Line], catalog: Catalog) -> Bool {
  every line in lines {
    catalog.species.get(line.species) is some(species)
      and has_no_cheaper_cut(line.offers, species, line.live_seeds)
  }
}

pub spec fn is_raised_bag(lines: [Line], plain: [Line], catalog: Catalog) -> Bool {
  lines.size == plain.size and every index, line in lines {
    catalog.species.get(line.species) is some(species)
      and is_raised_line(line, plain[index], species)
  }
}

// Whether the net weight wouldn't fit in 64 bits, with every row raised.
spec fn is_too_heavy_to_raise(plain: [Line], catalog: Catalog) -> Bool {
  any lines: List<Line> {
    is_raised_bag(lines, plain, catalog) and net_weight_of(lines) > Int.max_value()
  }
}

// The rules for one species.

// Whether the line is unchanged or costs less, and each of its rows is one of the plain line's, or
// another amount of that lot for less money.
pub spec fn line_only_saves(line: Line, plain: Line) -> Bool {
  line.species == plain.species
    and line.live_seeds == plain.live_seeds
    and (line == plain or line.cost < plain.cost)
    and every offer in line.offers {
      any before in plain.offers { offer_only_saves(offer, before) }
    }
}

// Whether no row would cost less at any weight from the plain line's up, or the same and be
// lighter.
pub spec fn has_no_cheaper_raise(line: Line, plain: Line, species: Species) -> Bool {
  every offer in line.offers {
    any before in plain.offers {
      before.lot == offer.lot and is_cheapest_from(before.weight, offer, species.increment_grams)
    }
  }
}

// Whether no offer could be cut to a weighable amount, or to nothing, so that it costs less and the
// offers still hold the seeds.
pub spec fn has_no_cheaper_cut(offers: [Offer], species: Species, seeds: Int) -> Bool {
  live = live_of(offers)
  every offer in offers {
    every amount: Stock {
      left = live - live_in(offer.lot, offer.weight.units - amount.units)
      if amount < offer.weight
          and amount.units % species.increment_grams.units == 0
          and supplies(left, species.seeds_per_gram, seeds) {
        cents_of(offer.lot, amount) >= offer.cost.units
      }
    }
  }
}

// Whether the line is raised and not yet cut: it has the plain line's lots, and each has its
// cheapest weight from the plain one up.
pub spec fn is_raised_line(line: Line, plain: Line, species: Species) -> Bool {
  line.species == plain.species
    and line.live_seeds == plain.live_seeds
    and line.offers.size == plain.offers.size
    and every index, offer in line.offers {
      is_unchanged_or_raised(offer, plain.offers[index])
        and is_cheapest_from(plain.offers[index].weight, offer, species.increment_grams)
    }
}

// The rules for one row.

// Whether the offer is unchanged, or is another amount of the same lot for less money.
pub spec fn offer_only_saves(after: Offer, offer: Offer) -> Bool {
  after == offer or (after.lot == offer.lot and after.cost < offer.cost)
}

// Whether the offer is unchanged, or is more of the same lot for less money.
pub spec fn is_unchanged_or_raised(raised: Offer, offer: Offer) -> Bool {
  raised == offer
    or (raised.lot == offer.lot and raised.weight > offer.weight and raised.cost < offer.cost)
}

// Whether the offer is unchanged, or is less of the same lot for less money.
pub spec fn is_unchanged_or_cut(left: Offer, offer: Offer) -> Bool {
  offer_only_saves(left, offer) and left.weight <= offer.weight
}

// Whether no weight of the lot from `least` up would cost less than the offer, and no lighter one
// would cost the same.
pub spec fn is_cheapest_from(least: Weight, offer: Offer, increment: Weight) -> Bool {
  every weight: Weight {
    if weight >= least and can_weigh_out(offer.lot, weight, increment) {
      (offer.cost.units, offer.weight) <= (cents_for(offer.lot.price, weight), weight)
    }
  }
}

// What this much of the lot costs. None of it costs nothing.
spec fn cents_of(lot: Lot, amount: Stock) -> Int {
  if amount > 0 { cents_for(lot.price, amount) } else { 0 }
}

// Whether no cut that gives up at most the `spare` live weight would cost less than the offer.
pub spec fn is_cheapest_within(spare: Int, offer: Offer, increment: Weight) -> Bool {
  every amount: Stock {
    if amount < offer.weight
        and amount.units % increment.units == 0
        and live_in(offer.lot, offer.weight.units - amount.units) <= spare {
      cents_of(offer.lot, amount) >= offer.cost.units
    }
  }
}

// Without topping up, no increment is spare.
proof fn just_enough_has_no_cut(offers: [Offer], species: Species, seeds: Int) {
  require are_just_enough(offers, species, seeds)
  require offers.all(offer => offer.weight.units % species.increment_grams.units == 0)
  claim has_no_cheaper_cut(offers, species, seeds)
}

pub proof fn plain_bag_has_nothing_to_cut(
  lines: [Line],
  catalog: Catalog,
  request: Request,
  today: Date,
) {
  require is_best_mix(lines, catalog, request, today)
  claim has_nothing_to_cut(lines, catalog)

  prove every line in lines {
    catalog.species.get(line.species) is some(species)
      and has_no_cheaper_cut(line.offers, species, line.live_seeds)
  } by {
    if catalog.species.get(line.species) is some(species) {
      just_enough_has_no_cut(line.offers, species, line.live_seeds)
    }
  }
}
