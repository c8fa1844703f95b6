// Raises the weight of a lot to one of its quantity breaks, where more seed costs less, and then
// cuts the seed that the species no longer needs.
part top_up_facts

import time { Date }
import ./catalog { Catalog, Lot, Species }
import ./mix_rules { is_supplied }
import ./offers { Offer, are_in_order, cost_of, is_charged, live_of, weight_of }
import ./prices { cents_at, cents_for }
import ./quotes {
  Line, Quote, are_few_rows, are_whole_lines, is_bag_too_large, most_lots, net_weight_of,
  seed_cost_of,
}
import ./stock { can_weigh_out, live_in }
import ./top_up_rules {
  bag_only_saves, has_no_cheaper_cut, has_no_cheaper_raise, has_nothing_to_cut,
  has_nothing_to_raise, is_cheapest_from, is_cheapest_within, is_raised_bag, is_raised_line,
  is_topped_up, is_unchanged_or_cut, is_unchanged_or_raised, line_only_saves, offer_only_saves,
}
import ./units { Grams, Money, Price, SeedCount, Weight }
import ./weighing { least_left, live_weight_of, supplies, wholly_live }

// Returns the least weighable amount of the lot that reaches `target`, or none if that isn't in
// stock or is too large for Grams.
fn weight_reaching(target: Weight, lot: Lot, increment: Weight) -> Weight? {
  claim if result is some(weight) { weight >= target and can_weigh_out(lot, weight, increment) }
  claim every other: Weight {
    if other >= target and can_weigh_out(lot, other, increment) {
      result is some(weight) and weight <= other
    }
  }

  steps = target.units.ceil_div(increment.units)
  weight = Grams.units(try steps.checked_mul(increment.units))
  if lot.stock_grams is some(grams) and weight > grams { return none }
  weight
}

// Returns the offer at the weight from `least` up that costs least, and on a tie at the lighter
// one. It's unchanged if that wouldn't save a cent.
fn cheapest_from(least: Weight, offer: Offer, increment: Weight) -> Offer {
  proved require is_charged(offer, increment) and can_weigh_out(offer.lot, least, increment)
  claim is_charged(result, increment) and offer_only_saves(result, offer)
  claim result == offer or (result.weight >= least and is_cheapest_from(least, result, increment))
  claim every weight: Weight {
    if weight >= least and can_weigh_out(offer.lot, weight, increment) {
      result.cost.units <= cents_for(offer.lot.price, weight)
    }
  }

  lot = offer.lot
  var best_weight = offer.weight, best_cost = offer.cost
  if lot.price.cost_of(least) is some(cost) and cost < best_cost {
    best_weight = least
    best_cost = cost
  }

  for index, tier in lot.price.breaks {
    invariant can_weigh_out(lot, best_weight, increment)
    invariant best_cost.units >= cents_for(lot.price, best_weight)
    invariant best_cost == offer.cost or (best_weight >= least and best_cost < offer.cost)
    invariant best_cost.units < cents_for(lot.price, least)
      or (best_cost.units == cents_for(lot.price, least)
        and (best_weight == least or best_cost == offer.cost))
    invariant every done in lot.price.breaks[..index] {
      every other: Weight {
        if least < done.from_grams <= other and can_weigh_out(lot, other, increment) {
          (best_cost.units, best_weight) <= (cents_at(done.per_kg, other), other)
        }
      }
    }

    if tier.from_grams <= least { continue }
    weight = weight_reaching(tier.from_grams, lot, increment) else continue

    // Looking up each weight's rate would take quadratic time. If a weight reaches a better break
    // than this one, that break has its own turn.
    cost = prices.cost_at(tier.per_kg, weight) else continue
    if (cost, weight) < (best_cost, best_weight) {
      best_weight = weight
      best_cost = cost
    }
  }

  if best_cost == offer.cost { return offer }
  Offer { lot, weight: best_weight, per_kg: lot.price.rate_for(best_weight), cost: best_cost }
}

// Returns the offer at the break that costs least, and on a tie at the lighter one. It's unchanged
// if no break would save a cent.
fn raise_offer(offer: Offer, increment: Weight) -> Offer {
  proved require is_charged(offer, increment)
  claim is_charged(result, increment)
  claim is_unchanged_or_raised(result, offer)
  claim is_cheapest_from(offer.weight, result, increment)

  cheapest_from(offer.weight, offer, increment)
}

// Returns the offer at the amount that costs least, of those that give up no more than the `spare`
// live weight. It's none if that amount is nothing, and unchanged if no cut would save a cent.
fn cut_offer(offer: Offer, increment: Weight, spare: i128) -> Offer? {
  proved require is_charged(offer, increment) and offer.lot.live_part() > 0 and spare >= 0

  // The offer has been raised, so only a lighter amount can be cheaper.
  proved require is_cheapest_from(offer.weight, offer, increment)

  claim if result is some(left) {
    is_charged(left, increment)
      and is_unchanged_or_cut(left, offer)
      and live_in(offer.lot, offer.weight.units - left.weight.units) <= spare
      and is_cheapest_within(
        spare - live_in(offer.lot, offer.weight.units - left.weight.units),
        left,
        increment,
      )
  }

  claim if result is none {
    offer.cost > 0 and live_in(offer.lot, offer.weight.units) <= spare
  }

  if offer.cost == 0 { return offer }
  least = try Weight.of(least_left(offer.weight, offer.lot.live_part(), increment, spare))
  if least == offer.weight { offer } else { cheapest_from(least, offer, increment) }
}

fn total_live_weight(offers: [Offer]) -> i128 {
  proved require offers.size <= most_lots
  claim never panics
  claim result == live_of(offers) and 0 <= result <= most_live_in_a_line

  proof sum_bounds(offers, offer => live_in(offer.lot, offer.weight.units), 0, most_live_in_a_row)
  offers.sum(offer => i128(offer.live_weight()))
}

// Cuts each of a species' raised offers in turn, from the last to the first.
fn cut_offers(offers: [Offer], species: Species, seeds: SeedCount) -> List<Offer> {
  proved require offers.size <= most_lots and are_in_order(offers, species)
  proved require supplies(live_of(offers), species.seeds_per_gram, seeds)
  proved require every offer in offers {
    offer.lot.live_part() > 0
      and is_charged(offer, species.increment_grams)
      and is_cheapest_from(offer.weight, offer, species.increment_grams)
  }

  claim never panics
  claim supplies(live_of(result), species.seeds_per_gram, seeds)
  claim has_no_cheaper_cut(result, species, seeds)
  claim result == offers or cost_of(result) < cost_of(offers)
  claim result.size <= offers.size and weight_of(result) <= weight_of(offers)
  claim are_in_order(result, species)
  claim every left in result {
    is_charged(left, species.increment_grams)
      and any offer in offers { is_unchanged_or_cut(left, offer) }
  }

  wanted = live_weight_of(seeds, species.seeds_per_gram)
  var spare = total_live_weight(offers) - wanted, kept = List<Offer>()
  for index, offer in reverse offers {
    invariant 0 <= spare <= most_live_in_a_line and kept.size <= offers.size - index
    invariant spare == live_of(offers[..index]) + live_of(kept) - wanted
    invariant kept.reversed() == offers[index..] or cost_of(kept) < cost_of(offers[index..])
    invariant weight_of(kept) <= weight_of(offers[index..])
    invariant are_in_order(kept.reversed(), species)
    invariant every left in kept {
      is_charged(left, species.increment_grams)
        and is_cheapest_within(spare, left, species.increment_grams)
        and any done in index..offers.size { is_unchanged_or_cut(left, offers[done]) }
    }

    lighter = cut_offer(offer, species.increment_grams, spare)
    spare -= offer.live_weight()
    if take lighter is some(left) {
      spare += left.live_weight()
      kept.push(left)
    }
  }

  kept.reverse()
  kept
}

// If this is merged into its callers, no proof is found that `quote` returns.
fn total_cost(offers: [Offer]) -> Price {
  proved require cost_of(offers) <= Int.max_value()
  claim never panics
  claim result.units == cost_of(offers)

  Money.units(offers.sum(offer => offer.cost.units))
}

fn raise_line(plain: Line, catalog: Catalog, today: ProofOnly<Date>) -> Line {
  proved require is_supplied(plain, catalog, today)
  claim never panics
  claim is_ready_to_cut(result, catalog, today) and line_only_saves(result, plain)
  claim is_raised_line(result, plain, catalog.species[plain.species])

  species = catalog.species[plain.species]
  raised = plain.offers.map(offer => raise_offer(offer, species.increment_grams))
  prove cost_of(raised) <= cost_of(plain.offers)
  prove live_of(raised) >= live_of(plain.offers)
  cost = total_cost(raised)
  Line { species: plain.species, live_seeds: plain.live_seeds, offers: raised, cost }
}

fn raise_bag(plain: [Line], catalog: Catalog, today: ProofOnly<Date>) -> List<Line> {
  proved require are_few_rows(plain) and plain.all(line => is_supplied(line, catalog, today))
  claim never panics
  claim are_few_rows(result) and result.all(line => is_ready_to_cut(line, catalog, today))
  claim is_raised_bag(result, plain, catalog) and bag_only_saves(result, plain)

  plain.map(line => raise_line(line, catalog, today))
}

fn cut_line(raised: Line, catalog: Catalog, today: ProofOnly<Date>) -> Line {
  proved require raised.offers.size <= most_lots and is_ready_to_cut(raised, catalog, today)
  claim never panics
  claim is_supplied(result, catalog, today) and is_cut_line(result, raised, catalog)

  kept = cut_offers(raised.offers, catalog.species[raised.species], raised.live_seeds)
  prove cost_of(kept) <= raised.cost.units
  cost = total_cost(kept)
  Line { species: raised.species, live_seeds: raised.live_seeds, offers: kept, cost }
}

fn cut_bag(raised: [Line], catalog: Catalog, today: ProofOnly<Date>) -> List<Line> {
  proved require are_few_rows(raised) and raised.all(line => is_ready_to_cut(line, catalog, today))
  claim never panics
  claim result.all(line => is_supplied(line, catalog, today))
    and is_cut_bag(result, raised, catalog)

  raised.map(line => cut_line(line, catalog, today))
}

// Whether the net weight wouldn't fit in Grams.
fn is_too_heavy(lines: [Line]) -> Bool {
  proved require are_few_rows(lines)
  claim never panics
  claim result == (net_weight_of(lines) > Int.max_value())

  // With `sum` in place of the loop, no proof is found that the total stays within an i128.
  var milligrams = i128(0)
  for index, line in lines {
    invariant milligrams == net_weight_of(lines[..index])
      and 0 <= milligrams <= index * most_milligrams_in_a_line

    proof sum_bounds(line.offers, offer => offer.weight.units, 0, Int.max_value())
    milligrams += line.offers.sum(offer => i128(offer.weight.units))
  }

  milligrams > Int.max_value()
}

// Raises rows, and then cuts what that has made spare. A bag that raising would make too heavy for
// Grams is left as it is, so that it isn't refused.
pub fn top_up(plain: Quote, catalog: Catalog, today: ProofOnly<Date>) -> Quote {
  proved require are_few_rows(plain.lines)
    and plain.lines.all(line => is_supplied(line, catalog, today))
  proved require plain.blending_fee == catalog.blending_fee
    and plain.grams_added == 0
    and plain.money_saved == 0
  claim never panics
  claim is_topped_up(result, plain, catalog)
  claim result == plain or has_nothing_to_cut(result.lines, catalog)
  claim result.lines.all(line => is_supplied(line, catalog, today))
  claim result.blending_fee == plain.blending_fee
    and result.label.square_meters == plain.label.square_meters

  raised = raise_bag(plain.lines, catalog, today)
  if is_too_heavy(raised) { return plain }
  lines = cut_bag(raised, catalog, today)
  proof cut_bag_keeps_the_rules(lines, raised, plain.lines, catalog)
  proof cut_bag_fits(lines, raised, plain, catalog, today)
  topped_up = Quote.of(lines, catalog.blending_fee, plain.label.square_meters)
    else panic("it's no heavier than the raised bag, and no dearer than the plain one")
  topped_up.compared_with(plain)
}
