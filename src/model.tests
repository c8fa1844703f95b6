// Compares `quote` with a slow model of a clerk, who scoops seed onto the scale until there's
// enough, and does so for every lot. It calls none of the library's rules.
import sim
import ./orders { MixSize, Order, Plant, Sack, draw_order }
import ../seedmix { Refusal }
import ./samples { today }

pub data Pick {
  plant: Plant,
  seeds: Int,
  sack: Int,
  milligrams: Int,
  cents_per_kg: Int,
  cents: Int,
}

// Finds the most whole steps that still fall short, by ever smaller scoops, and adds one more.
fn clerk_weighs(plant: Plant, sack: Sack, seeds: Int) -> i128 {
  live_per_milligram = i128(plant.seeds_per_kg) * sack.purity * sack.germination
  wanted = i128(seeds) * 1_000_000 * 10_000 * 10_000
  var scoop = i128(plant.step_milligrams), on_scale = i128(0)
  while scoop * live_per_milligram < wanted { scoop *= 2 }
  while scoop > plant.step_milligrams {
    scoop /= 2
    if (on_scale + scoop) * live_per_milligram < wanted { on_scale += scoop }
  }

  on_scale + plant.step_milligrams
}

// The rate of the heaviest break that's reached.
fn clerk_rate(sack: Sack, milligrams: Int) -> Int {
  reached = sack.tiers.filter(tier => tier.milligrams <= milligrams)
  reached.max_by(tier => tier.milligrams)?.cents_per_kg else sack.cents_per_kg
}

fn can_sell(sack: Sack) -> Bool {
  sack.tested_in <= 0 <= sack.expires_in and sack.purity * sack.germination > 0
}

fn clerk_picks(order: Order, plant: Plant) -> Pick {
  if not plant.is_listed { fail Refusal.unknown_species(plant.name) }
  if not plant.sacks.any(can_sell) { fail Refusal.no_usable_lot(plant.name) }
  millionths = i128(order.square_decimeters) * order.seeds_per_square_meter * plant.share
  seeds = Int.of((millionths + 999_999) / 1_000_000) else fail Refusal.too_large

  var picks = List<Pick>()
  for index, sack in plant.sacks {
    if not can_sell(sack) { continue }
    milligrams = Int.of(clerk_weighs(plant, sack, seeds)) else continue
    cents_per_kg = clerk_rate(sack, milligrams)
    cents = Int.of((i128(milligrams) * cents_per_kg + 500_000) / 1_000_000) else continue
    picks.push(Pick { plant, seeds, sack: index, milligrams, cents_per_kg, cents })
  }

  picks.sort_by(pick => (pick.cents, plant.sacks[pick.sack].expires_in, pick.sack))
  picks.first() else fail Refusal.too_large
}

pub data Bag { picks: List<Pick>, milligrams: Int, cents: Int }

pub fn clerk_fills(order: Order) -> Bag {
  picks = order.plants.map(plant => clerk_picks(order, plant))
  milligrams = Int.of(picks.sum(pick => i128(pick.milligrams))) else fail Refusal.too_large
  cents = Int.of(picks.sum(pick => i128(pick.cents)) + order.fee_cents) else fail Refusal.too_large
  Bag { picks, milligrams, cents }
}

fn expect_clerks_answer(order: Order) {
  bag = clerk_fills(order) catch refusal {
    _ = seedmix.quote(order.catalog(), order.request(), today) catch e {
      expect e == refusal
      return
    }

    panic("the clerk refused this order: {refusal}")
  }

  quote = seedmix.quote(order.catalog(), order.request(), today)
  expect quote.price.units == bag.cents
  expect quote.label.net_weight.units == bag.milligrams
  expect quote.label.ingredients.map(item => "{item.species} {item.lot} {item.weight.units}")
    == bag.picks.map(pick => "{pick.plant.name} L-{pick.sack} {pick.milligrams}")
  expect quote.lines.flat_map(
    line => line.offers.map(offer => "{line.live_seeds} {offer.per_kg.units} {offer.cost.units}")
  ) == bag.picks.map(pick => "{pick.seeds} {pick.cents_per_kg} {pick.cents}")
}

test "a quote matches the clerk's" (size: MixSize) { expect_clerks_answer(draw_order(size)) }

test "a mix that's out of stock is refused as the clerk refuses it" (size: MixSize) {
  var order = draw_order(size)
  for _ in 0..=Sim.below(3) { order.spoil_a_plant() }
  expect_clerks_answer(order)
}

test "a vast meadow is priced or refused as the clerk does it" (size: MixSize) {
  expect_clerks_answer(draw_order(size, area_digits: 18))
}
