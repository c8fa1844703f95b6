// Fills a species from the lots that are in stock. A plan empties some lots that are too short to
// supply it alone, and finishes with one other lot.
part plan_facts

import time { Date }
import ./catalog { Lot, Species }
import ./offers {
  Offer, Pick, are_enough, are_in_order, are_just_enough, cheapest, cost_of, costs_at_least, covers,
  fills, is_no_better, is_priced, is_sound, live_of, wins_ties,
}
import ./prices { cents_for }
import ./stock {
  can_be_sold, can_weigh_out, counted_stock, has_enough, live_in, live_on_hand, lot_value,
  never_runs_out, sellable, stock_value,
}
import ./units { Grams, Money, Price, SeedCount, Stock, Weight }
import ./weighing { LivePart, LiveWeight, least_left, live_weight_of, supplies }

// It's `are_enough`, for offers that have no increment to spare and win their ties. Only a species
// with a stock figure is split.
pub spec fn is_good_fill(
  offers: [Offer],
  cents: Int,
  species: Species,
  seeds: Int,
  today: Date,
) -> Bool {
  are_enough(offers, cents, species, seeds, today)
    and are_just_enough(offers, species, seeds)
    and wins_ties(offers, cents, species, seeds, today)
    and (offers.size == 1 or species.lots.any(lot => lot.stock_grams is not none))
}

// Whether no lot can fill the need at a weight and a cost that fit in 64 bits, although one never
// runs out, or else the stock is worth more than 64 bits hold.
pub spec fn is_too_large_to_fill(species: Species, seeds: Int, today: Date) -> Bool {
  costs_at_least(Int.max_value() + 1, species, seeds, today) and not is_modest(species, today)
}

// A lot that has an increment in stock, but can't supply the species alone. `weight` is all that
// can be sold of it, and `per_kg` is the rate at that weight.
data ShortLot { position: Size, weight: Weight, per_kg: Price, part: LivePart, valid_through: Date }

fn short_lot(species: Species, position: Size, wanted: LiveWeight, today: Date) -> ShortLot? {
  proved require position < species.lots.size
  claim (result is not none) == is_short(species, species.lots[position], wanted, today)
  claim if result is some(short) {
    short.position == position and is_whole_stock(short, species, today)
  }

  lot = species.lots[position]
  weight = try Weight.of(sellable(try lot.stock_grams, species.increment_grams))
  part = lot.live_part()
  if not lot.is_usable(today) or i128(weight.units) * part >= wanted { return none }
  per_kg = lot.price.rate_for(weight)
  ShortLot { position, weight, per_kg, part, valid_through: lot.analysis.valid_through }
}

// Compares rate ÷ live part by multiplying across, so that nothing is rounded.
fn ShortLot.ranks_before(self, other: ShortLot) -> Bool {
  (i128(@per_kg.units) * other.part, @valid_through)
    < (i128(other.per_kg.units) * @part, other.valid_through)
}

// Returns the short lots, with the lowest price per live seed first. A tie goes to the test that
// expires first, and then to the lot that's listed first.
fn ranked_short_lots(species: Species, wanted: LiveWeight, today: Date) -> List<ShortLot> {
  claim are_whole_stocks(result, species, today)
  claim every position, lot in species.lots {
    if is_short(species, lot, wanted, today) { result.any(short => short.position == position) }
  }

  var lots = List<ShortLot>()
  for position in 0..species.lots.size {
    invariant are_whole_stocks(lots, species, today) and lots.all(lot => lot.position < position)
    invariant every done in 0..position {
      if is_short(species, species.lots[done], wanted, today) {
        lots.any(short => short.position == done)
      }
    }

    if short_lot(species, position, wanted, today) is some(lot) { lots.push(lot) }
  }

  lots.sort_with((a, b) => a.ranks_before(b))
  lots
}

// The picks are in the catalog's order.
data Plan { picks: List<Pick>, cost: Price }

// Charges each lot by itself. `weights` has an item for each of the species' lots, as it does
// below. Returns none if the cost is too large for Money.
fn charge(species: Species, weights: [Stock]) -> Plan? {
  proved require weights.size == species.lots.size
  claim if result is none { cents_taken(species, weights) > Int.max_value() }
  claim if result is some(plan) {
    are_rising(plan.picks)
      and plan.picks.all(pick => is_priced(pick, species) and pick.weight == weights[pick.position])
      and plan.cost.units == plan.picks.sum(pick => pick.cost.units)
      and live_picked(species, plan.picks) == live_taken(species, weights)
  }

  var picks = List<Pick>()
  for position, lot in species.lots {
    invariant are_rising(picks)
    invariant every pick in picks {
      pick.position < position
        and is_priced(pick, species)
        and pick.weight == weights[pick.position]
    }

    invariant live_picked(species, picks)
      == range_list(0, position).sum(index => live_from_lot(species, index, weights[index]))
    invariant picks.sum(pick => pick.cost.units)
      == range_list(0, position).sum(index => cents_from_lot(species, index, weights[index]))

    prove cents_from_lot(species, position, weights[position]) <= cents_taken(species, weights)

    weight = Weight.of(weights[position]) else continue
    picks.push(Pick { position, weight, cost: try lot.price.cost_of(weight) })
  }

  cents = try Int.of(picks.sum(pick => i128(pick.cost.units)))
  Plan { picks, cost: Money.units(cents) }
}

// From the last emptied lot to the first, puts back every increment that the surplus covers.
fn put_back(species: Species, emptied: [ShortLot], edit weights: [Stock], surplus: LiveWeight) {
  proved require are_apart(emptied)
    and weights.size == species.lots.size
    and are_weighable(species, weights)
  proved require every lot in emptied {
    lot.position < weights.size
      and weights[lot.position] == lot.weight
      and lot.part == species.lots[lot.position].live_part()
      and lot.part > 0
  }

  claim if emptied.is_empty() { weights == old weights }
  claim are_weighable(species, weights)
    and every index, weight in weights { weight <= (old weights)[index] }
  claim 0 <= live_taken(species, old weights) - live_taken(species, weights) <= surplus
  claim every lot in emptied {
    weights[lot.position] == 0
      or surplus - (live_taken(species, old weights) - live_taken(species, weights))
        < live_from_lot(species, lot.position, species.increment_grams)
  }

  var spare = surplus
  for rank, lot in reverse emptied {
    invariant spare <= surplus
      and live_taken(species, old weights) - live_taken(species, weights) == surplus - spare
    invariant every left in 0..rank { weights[emptied[left].position] == emptied[left].weight }
    invariant every done in rank..emptied.size {
      weights[emptied[done].position] == 0
        or spare < live_from_lot(species, emptied[done].position, species.increment_grams)
    }

    spec before = weights
    kept = least_left(lot.weight, lot.part, species.increment_grams, spare)
    weights[lot.position] = kept
    spare -= i128((lot.weight - kept).units) * lot.part
    proof one_weight_differs(species, before, weights, lot.position)
  }
}

// Returns the plan for these emptied lots, whose `weights` leave `missing` still to be supplied.
fn finish(
  species: Species,
  emptied: [ShortLot],
  take weights: List<Stock>,
  missing: LiveWeight,
  today: Date,
) -> Plan? {
  proved require is_emptying(emptied, species, weights, today) and missing > 0
  claim if result is some(plan) {
    is_good_plan(plan, species, live_taken(species, old weights) + missing, today)
  }

  claim if emptied.is_empty() { beats_single_lots(result, species, missing, today) }
  claim if emptied.is_empty() and result is some(plan) { plan.picks.size == 1 }
  claim if result is none and is_modest(species, today) {
    none_can_finish(species, old weights, missing, today)
  }

  prove every index, lot in species.lots {
    weights[index] == 0 or can_take(species, lot, weights[index], today)
  }

  prove every lot in species.lots {
    if is_modest(species, today) and missing <= live_in(lot, counted_stock(species, lot, today)) {
      any weight: Weight {
        covers(species, lot, weight, missing, today)
          and cents_for(lot.price, weight) <= Int.max_value()
      }
    }
  } by {
    modest_stock_covers(species, lot, missing, today)
  }

  spec before = weights
  last = try cheapest(species, weights, missing, today)
  weights[last.position] = last.weight
  proof one_weight_differs(species, before, weights, last.position)
  surplus = i128(last.weight.units) * species.lots[last.position].live_part() - missing
  put_back(species, emptied, edit weights, surplus)
  prove if is_modest(species, today) { cents_taken(species, weights) <= Int.max_value() } by {
    modest_stock_has_a_price(species, weights, today)
  }

  prove if emptied.is_empty() { cents_taken(species, weights) == last.cost.units } by {
    nothing_taken(species, before)
  }

  plan = charge(species, weights)
  prove if emptied.is_empty() {
    plan is some(single) and single.picks == [last] and single.cost == last.cost
  } by {
    prove plan is some(single)
      and single.picks[0].position == single.picks[single.picks.size - 1].position
  }

  plan
}

// Of two plans that cost the same, it takes the one that empties fewer lots.
fn cheapest_plan(species: Species, wanted: LiveWeight, today: Date) -> Plan? {
  proved require wanted > 0
  claim beats_single_lots(result, species, wanted, today)
  claim if result is some(plan) { is_good_plan(plan, species, wanted, today) }
  claim if result is some(plan) {
    plan.picks.size == 1 or species.lots.any(lot => lot.stock_grams is not none)
  }

  claim if result is none and is_modest(species, today) { live_on_hand(species, today) < wanted }

  short_lots = ranked_short_lots(species, wanted, today)
  var weights = List<Stock>.filled(species.lots.size, 0), missing = wanted
  proof nothing_taken(species, weights)
  var best = finish(species, [], weights, missing, today)
  for rank, lot in short_lots {
    invariant is_emptying(short_lots[..rank], species, weights, today)
    invariant 0 < missing <= wanted and live_taken(species, weights) + missing == wanted

    // The first plan is the best single lot, and only a cheaper one replaces it.
    invariant beats_single_lots(best, species, wanted, today)
    invariant if best is some(plan) {
      is_good_plan(plan, species, wanted, today) and (rank > 0 or plan.picks.size == 1)
    }

    invariant if best is none and is_modest(species, today) {
      none_can_finish(species, weights, missing, today)
    }

    held = i128(lot.weight.units) * lot.part
    if held >= missing { break }
    spec before = weights
    weights[lot.position] = lot.weight
    proof one_weight_differs(species, before, weights, lot.position)
    missing -= held
    plan = finish(species, short_lots[..=rank], copy weights, missing, today) else continue
    if best is some(earlier) and earlier.cost <= plan.cost { continue }
    best = plan
  }

  prove if best is none and is_modest(species, today) { live_on_hand(species, today) < wanted } by {
    prove every index, lot in species.lots {
      live_in(lot, counted_stock(species, lot, today))
        == live_from_lot(species, index, weights[index])
    }

    sum_same(
      range_list(0, weights.size),
      index => live_from_lot(species, index, weights[index]),
      index => live_in(species.lots[index], counted_stock(species, species.lots[index], today)),
    )
  }

  best
}

// Returns an offer for each lot that's used, in the catalog's order, and their total cost.
pub fn fill(species: Species, seeds: SeedCount, today: Date) -> (List<Offer>, Price)? {
  claim if result is some((used, cost)) { is_good_fill(used, cost.units, species, seeds, today) }
  claim if result is none and has_enough(species, seeds, today) {
    is_too_large_to_fill(species, seeds, today)
  }

  wanted = live_weight_of(seeds, species.seeds_per_gram)
  best = cheapest_plan(species, wanted, today)
  prove every lot in species.lots {
    every weight: Weight {
      if fills(species, lot, weight, seeds, today) { covers(species, lot, weight, wanted, today) }
    }
  }

  plan = try best
  used = plan.picks.map(pick => pick.offer(species))
  proof offers_fill(plan, used, species, seeds, wanted, today)
  (used, plan.cost)
}
