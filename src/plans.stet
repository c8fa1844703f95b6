// Fills a species from the lots that are in stock. A plan empties some lots that are too short to
// supply it alone, and finishes with one other lot.
import time { Date }
import ./catalog { Species }
import ./offers {
  Offer, Pick, are_in_order, are_just_enough, cheapest, costs_at_least, is_sound, wins_ties,
}
import ./stock { has_enough, never_runs_out, sellable, stock_value }
import ./units { Grams, Money, Price, SeedCount, Stock, Weight }
import ./weighing { LivePart, LiveWeight, live_weight_of }

// Whether the offers fill the need, for a total of `cents` that no single lot would beat.
pub spec fn is_good_fill(
  offers: [Offer],
  cents: Int,
  species: Species,
  seeds: Int,
  today: Date,
) -> Bool {
  are_just_enough(offers, species, seeds)
    and are_in_order(offers, species)
    and offers.all(offer => is_sound(offer, species, today))
    and cents == offers.sum(offer => offer.cost.units)
    and costs_at_least(cents, species, seeds, today)
    and wins_ties(offers, cents, species, seeds, today)
    and (offers.size == 1 or species.lots.any(lot => lot.stock_grams is not none))
}

// Whether no lot can fill the need at a weight and a cost that fit in 64 bits, although one never
// runs out, or else the stock is worth more than 64 bits hold.
pub spec fn is_too_large_to_fill(species: Species, seeds: Int, today: Date) -> Bool {
  costs_at_least(Int.max_value() + 1, species, seeds, today)
    and (never_runs_out(species, today) or stock_value(species, today) > Int.max_value())
}

// A lot that has an increment in stock, but can't supply the species alone. `weight` is all that
// can be sold of it, and `per_kg` is the rate at that weight.
data ShortLot { position: Size, weight: Weight, per_kg: Price, part: LivePart, valid_through: Date }

fn short_lot(species: Species, position: Size, wanted: LiveWeight, today: Date) -> ShortLot? {
  lot = species.lots[position]
  weight = try Weight.of(sellable(try lot.stock_grams, species.increment_grams))
  part = lot.live_part()
  if not lot.is_usable(today) or i128(weight.units) * part >= wanted { return none }
  per_kg = lot.price.rate_for(weight)
  ShortLot { position, weight, per_kg, part, valid_through: lot.analysis.valid_through }
}

// Compares rate ÷ live part by multiplying across, so that nothing is rounded.
fn ShortLot.ranks_before(self, other: ShortLot) -> Bool {
  (i128(@per_kg.units) * other.part, @valid_through)
    < (i128(other.per_kg.units) * @part, other.valid_through)
}

// Returns the short lots, with the lowest price per live seed first. A tie goes to the test that
// expires first, and then to the lot that's listed first.
fn ranked_short_lots(species: Species, wanted: LiveWeight, today: Date) -> List<ShortLot> {
  var lots = List<ShortLot>()
  for position in 0..species.lots.size {
    if short_lot(species, position, wanted, today) is some(lot) { lots.push(lot) }
  }

  lots.sort_with((a, b) => a.ranks_before(b))
  lots
}

// The picks are in the catalog's order.
data Plan { picks: List<Pick>, cost: Price }

// Charges each lot by itself. `weights` has an item for each of the species' lots, as it does
// below. Returns none if the cost is too large for Money.
fn charge(species: Species, weights: [Stock]) -> Plan? {
  var picks = List<Pick>()
  for position, lot in species.lots {
    weight = Weight.of(weights[position]) else continue
    picks.push(Pick { position, weight, cost: try lot.price.cost_of(weight) })
  }

  cents = try Int.of(picks.sum(pick => i128(pick.cost.units)))
  Plan { picks, cost: Money.units(cents) }
}

// From the last emptied lot to the first, puts back every increment that the surplus covers.
fn put_back(species: Species, emptied: [ShortLot], edit weights: [Stock], surplus: LiveWeight) {
  step = species.increment_grams.units
  var spare = surplus
  for lot in reverse emptied {
    live_per_step = i128(step) * lot.part
    steps = min(spare / live_per_step, lot.weight.units / step)
    weights[lot.position] = lot.weight - Grams.units(Int(steps) * step)
    spare -= steps * live_per_step
  }
}

// Returns the plan for these emptied lots, whose `weights` leave `missing` still to be supplied.
fn finish(
  species: Species,
  emptied: [ShortLot],
  take weights: List<Stock>,
  missing: LiveWeight,
  today: Date,
) -> Plan? {
  last = try cheapest(species, weights, missing, today)
  weights[last.position] = last.weight
  surplus = i128(last.weight.units) * species.lots[last.position].live_part() - missing
  put_back(species, emptied, edit weights, surplus)
  charge(species, weights)
}

// Of two plans that cost the same, it takes the one that empties fewer lots.
fn cheapest_plan(species: Species, wanted: LiveWeight, today: Date) -> Plan? {
  short_lots = ranked_short_lots(species, wanted, today)
  var weights = List<Stock>.filled(species.lots.size, 0), missing = wanted
  var best = finish(species, [], weights, missing, today)
  for rank, lot in short_lots {
    held = i128(lot.weight.units) * lot.part
    if held >= missing { break }
    weights[lot.position] = lot.weight
    missing -= held
    plan = finish(species, short_lots[..=rank], copy weights, missing, today) else continue
    if best is some(earlier) and earlier.cost <= plan.cost { continue }
    best = plan
  }

  best
}

// Returns an offer for each lot that's used, in the catalog's order, and their total cost.
pub fn fill(species: Species, seeds: SeedCount, today: Date) -> (List<Offer>, Price)? {
  claim if result is some((used, cost)) { is_good_fill(used, cost.units, species, seeds, today) }
  claim if result is none and has_enough(species, seeds, today) {
    is_too_large_to_fill(species, seeds, today)
  }

  plan = try cheapest_plan(species, live_weight_of(seeds, species.seeds_per_gram), today)
  (plan.picks.map(pick => pick.offer(species)), plan.cost)
}
