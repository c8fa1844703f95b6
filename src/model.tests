// Compares `quote` with a slow model of a clerk, who scoops seed onto the scale until there's
// enough, and does so for every lot and every plan. It calls none of the library's rules.
import json
import sim
import ./orders { MixSize, Order, Plant, Sack, Tier, draw_order }
import ../seedmix { Refusal }
import ./samples { today }

pub data Pick {
  plant: Plant,
  seeds: Int,
  sack: Int,
  milligrams: Int,
  cents_per_kg: Int,
  cents: Int,
}

// The clerk counts live seed in these parts of a seed, which is exact.
const parts_per_seed = 1_000_000 * 10_000 * 10_000

fn live_in(plant: Plant, sack: Sack, milligrams: Int) -> i128 {
  i128(milligrams) * plant.seeds_per_kg * sack.purity * sack.germination
}

// Finds the most whole steps that still fall short, by ever smaller scoops, and adds one more.
fn clerk_weighs(plant: Plant, sack: Sack, wanted: i128) -> i128 {
  live_per_milligram = live_in(plant, sack, 1)
  var scoop = i128(plant.step_milligrams), on_scale = i128(0)
  while scoop * live_per_milligram < wanted { scoop *= 2 }
  while scoop > plant.step_milligrams {
    scoop /= 2
    if (on_scale + scoop) * live_per_milligram < wanted { on_scale += scoop }
  }

  on_scale + plant.step_milligrams
}

// The rate of the heaviest break that's reached.
fn clerk_rate(sack: Sack, milligrams: Int) -> Int {
  reached = sack.tiers.filter(tier => tier.milligrams <= milligrams)
  reached.max_by(tier => tier.milligrams)?.cents_per_kg else sack.cents_per_kg
}

fn can_sell(sack: Sack) -> Bool {
  sack.tested_in <= 0 <= sack.expires_in and sack.purity * sack.germination > 0
}

fn whole_steps(plant: Plant, stock: Int) -> Int { stock - stock % plant.step_milligrams }

fn weighed_up(plant: Plant, milligrams: Int) -> Int {
  whole_steps(plant, milligrams - 1) + plant.step_milligrams
}

// Returns the live seeds on hand, if they're too few.
pub fn clerk_finds_too_few(plant: Plant, seeds: i128) -> Int? {
  var live = i128(0)
  for sack in plant.sacks.filter(can_sell) {
    live += live_in(plant, sack, whole_steps(plant, try sack.stock))
  }

  if live < seeds * parts_per_seed { Int(live / parts_per_seed) } else { none }
}

data Scoop { sack: Int, milligrams: Int }

// Returns none if the cost is too large.
fn clerk_charges(plant: Plant, seeds: Int, scoop: Scoop) -> Pick? {
  cents_per_kg = clerk_rate(plant.sacks[scoop.sack], scoop.milligrams)
  cents = try Int.of((i128(scoop.milligrams) * cents_per_kg + 500_000) / 1_000_000)
  Pick { plant, seeds, sack: scoop.sack, milligrams: scoop.milligrams, cents_per_kg, cents }
}

// Returns all that can be sold of each short sack, best first.
fn clerk_ranks(plant: Plant, seeds: Int) -> List<Scoop> {
  var short = List<Scoop>()
  for index, sack in plant.sacks {
    milligrams = whole_steps(plant, sack.stock else continue)
    if can_sell(sack) and 0 < live_in(plant, sack, milligrams) < i128(seeds) * parts_per_seed {
      short.push(Scoop { sack: index, milligrams })
    }
  }

  // Two prices per live seed that differ at all differ within 16 decimal places.
  short.sorted_by(scoop => {
    sack = plant.sacks[scoop.sack]
    price = i128(clerk_rate(sack, scoop.milligrams)) * 10.pow(17) / (sack.purity * sack.germination)
    (price, sack.expires_in, scoop.sack)
  })
}

// Returns the live seed that the scoops leave to be supplied.
fn still_wanted(plant: Plant, seeds: Int, scoops: [Scoop]) -> i128 {
  i128(seeds) * parts_per_seed
    - scoops.sum(scoop => live_in(plant, plant.sacks[scoop.sack], scoop.milligrams))
}

fn clerk_plans(plant: Plant, seeds: Int, emptied: [Scoop]) -> List<Pick>? {
  wanted = still_wanted(plant, seeds, emptied)
  if wanted <= 0 { return none }
  var finishers = List<Pick>()
  for index, sack in plant.sacks {
    if not can_sell(sack) or emptied.any(scoop => scoop.sack == index) { continue }
    milligrams = Int.of(clerk_weighs(plant, sack, wanted)) else continue
    if sack.stock is some(stock) and whole_steps(plant, stock) < milligrams { continue }
    finishers.push(clerk_charges(plant, seeds, Scoop { sack: index, milligrams }) else continue)
  }

  finishers.sort_by(pick => (pick.cents, plant.sacks[pick.sack].expires_in, pick.sack))
  last = try finishers.first()

  // Each emptied sack is tipped back, and weighed again for what the others leave.
  var scoops = emptied + [Scoop { sack: last.sack, milligrams: last.milligrams }]
  for index in reverse 0..emptied.size {
    scoops[index].milligrams = 0
    left = still_wanted(plant, seeds, scoops)
    if left > 0 {
      scoops[index].milligrams = Int(clerk_weighs(plant, plant.sacks[scoops[index].sack], left))
    }
  }

  var picks = List<Pick>()
  for scoop in scoops.sorted_by(scoop => scoop.sack) {
    if scoop.milligrams > 0 { picks.push(try clerk_charges(plant, seeds, scoop)) }
  }

  if picks.sum(pick => i128(pick.cents)) > Int.max_value() { none } else { picks }
}

fn clerk_picks(order: Order, plant: Plant) -> List<Pick> {
  if not plant.is_listed { fail Refusal.unknown_species(plant.name) }
  if not plant.sacks.any(can_sell) { fail Refusal.no_usable_lot(plant.name) }
  millionths = i128(order.square_decimeters) * order.seeds_per_square_meter * plant.share
  seeds = Int.of((millionths + 999_999) / 1_000_000) else fail Refusal.too_large
  if clerk_finds_too_few(plant, seeds) is some(on_hand) {
    fail Refusal.not_enough(plant.name, seeds, on_hand)
  }

  short = clerk_ranks(plant, seeds)
  var plans = List<List<Pick>>()
  for count in 0..=short.size {
    plans.push(clerk_plans(plant, seeds, short[..count]) else continue)
  }

  plans.min_by(picks => picks.sum(pick => pick.cents)) else fail Refusal.too_large
}

// Weighs out each break of the pick's sack, and rings it up.
fn clerk_tops_up(pick: Pick) -> Pick {
  sack = pick.plant.sacks[pick.sack]
  var choices: List<Pick> = [pick]
  for tier in sack.tiers {
    milligrams = weighed_up(pick.plant, tier.milligrams)
    if milligrams <= pick.milligrams or (sack.stock is some(stock) and stock < milligrams) {
      continue
    }

    scoop = Scoop { sack: pick.sack, milligrams }
    choices.push(clerk_charges(pick.plant, pick.seeds, scoop) else continue)
  }

  choices.min_by(choice => (choice.cents, choice.milligrams)) else never
}

// Takes one plant's picks from the last to the first. Each is tipped back, and weighed again for
// what the others leave, or up to any break that it had reached.
fn clerk_cuts(raised: [Pick]) -> List<Pick> {
  var picks = copy raised
  for index, pick in reverse raised {
    picks[index].milligrams = 0
    scoops = picks.map(other => Scoop { sack: other.sack, milligrams: other.milligrams })
    wanted = still_wanted(pick.plant, pick.seeds, scoops)
    sack = pick.plant.sacks[pick.sack]
    least = if wanted > 0 { Int(clerk_weighs(pick.plant, sack, wanted)) } else { 0 }
    amounts = [least] + sack.tiers.map(tier => weighed_up(pick.plant, tier.milligrams))
    cuts = amounts
      .filter(milligrams => least <= milligrams < pick.milligrams)
      .filter_map(milligrams => clerk_charges(pick.plant, pick.seeds, Scoop {
        sack: pick.sack,
        milligrams,
      }))
      .filter(cut => cut.cents < pick.cents)
    picks[index] = cuts.min_by(cut => (cut.cents, cut.milligrams)) else pick
  }

  picks.filter(pick => pick.milligrams > 0)
}

pub data Bag {
  picks: List<Pick>,
  milligrams: Int,
  cents: Int,
  milligrams_added: Int = 0,
  cents_saved: Int = 0,
}

pub fn clerk_fills(order: Order) -> Bag {
  picks = order.plants.flat_map(plant => clerk_picks(order, plant))
  milligrams = Int.of(picks.sum(pick => i128(pick.milligrams))) else fail Refusal.too_large
  cents = Int.of(picks.sum(pick => i128(pick.cents)) + order.fee_cents) else fail Refusal.too_large
  if not order.top_up { return Bag { picks, milligrams, cents } }

  raised = picks.map(clerk_tops_up)
  if raised.sum(pick => i128(pick.milligrams)) > Int.max_value() {
    return Bag { picks, milligrams, cents }
  }

  kept =
    order.plants.flat_map(plant => clerk_cuts(raised.filter(pick => pick.plant.name == plant.name)))
  net = kept.sum(pick => pick.milligrams)
  cheaper = kept.sum(pick => pick.cents) + order.fee_cents
  Bag {
    picks: kept,
    milligrams: net,
    cents: cheaper,
    milligrams_added: net - milligrams,
    cents_saved: cents - cheaper,
  }
}

fn expect_clerks_answer(order: Order) {
  bag = clerk_fills(order) catch refusal {
    _ = seedmix.quote(order.catalog(), order.request(), today) catch e {
      expect e == refusal
      return
    }

    panic("the clerk refused this order: {refusal}")
  }

  quote = seedmix.quote(order.catalog(), order.request(), today)
  expect quote.price.units == bag.cents
  expect quote.label.net_weight.units == bag.milligrams
  expect quote.grams_added.units == bag.milligrams_added
  expect quote.money_saved.units == bag.cents_saved
  expect quote.label.ingredients.map(item => "{item.species} {item.lot} {item.weight.units}")
    == bag.picks.map(pick => "{pick.plant.name} L-{pick.sack} {pick.milligrams}")
  expect quote.lines.flat_map(
    line => line.offers.map(offer => "{line.live_seeds} {offer.per_kg.units} {offer.cost.units}")
  ) == bag.picks.map(pick => "{pick.seeds} {pick.cents_per_kg} {pick.cents}")
}

test "a quote matches the clerk's" (size: MixSize) { expect_clerks_answer(draw_order(size)) }

test "a mix that's out of stock is refused as the clerk refuses it" (size: MixSize) {
  var order = draw_order(size)
  for _ in 0..=Sim.below(3) { order.spoil_a_plant() }
  expect_clerks_answer(order)
}

test "a vast meadow is priced or refused as the clerk does it" (size: MixSize) {
  expect_clerks_answer(draw_order(size, area_digits: 18))
}

test "a quote from counted stock matches the clerk's" (size: MixSize, may_run_out: Bool) {
  var order = draw_order(size, area_digits: sim.one_of([2, 7, 18]))
  order.count_stock(may_run_out)
  if may_run_out and Sim.below(2) == 0 { order.spoil_a_plant() }
  expect_clerks_answer(order)
}

test "a topped-up quote matches the clerk's" (size: MixSize, has_stock: Bool) {
  var order = draw_order(size, area_digits: sim.one_of([2, 7, 18]))
  if has_stock { order.count_stock(may_run_out: Sim.below(4) == 0) }
  expect_clerks_answer(Order { ..order, top_up: true })
}

// Asks for one species, which has 10 seeds to the gram and is weighed in steps of 2 g.
fn rye_order(sacks: [Sack], seeds: Int) -> Order {
  rye = Plant {
    name: "Rye",
    share: 10_000,
    is_listed: true,
    seeds_per_kg: 10_000,
    step_milligrams: 2000,
    sacks,
  }

  Order { square_decimeters: 100, seeds_per_square_meter: seeds, fee_cents: 0, plants: [rye] }
}

// Breaks are close together here, and often between increments or past the stock.
test "a few small lots are topped up as the clerk tops them up" (seeds: u8) {
  sacks = List.filled_by(1 + Sim.below(3), _ => {
    var tiers = List<Tier>(), milligrams = 0, cents_per_kg = 3000
    for _ in 0..Sim.below(7) {
      milligrams += 500 * (1 + Sim.below(16))
      cents_per_kg -= 100 * Sim.below(6)
      tiers.insert(Sim.below(tiers.size + 1), Tier { milligrams, cents_per_kg })
    }

    Sack {
      purity: 10_000,
      germination: 10_000,
      tested_in: 0,
      expires_in: 0,
      cents_per_kg: 3000,
      tiers,
      stock: if Sim.below(3) == 0 { none } else { 500 * Sim.below(60) },
    }
  })

  expect_clerks_answer(Order { ..rye_order(sacks, Int(seeds) + 1), top_up: true })
}

// Every lot is short here, so several rows are raised and cut. Some are so cheap that cuts tie, or
// save nothing.
test "a split is topped up and cut as the clerk does it" (count: u8) {
  sacks = List.filled_by(2 + Int(count) % 5, _ => {
    base_rate = sim.one_of([0, 200, 3000, 3000, 20_000])
    var tiers = List<Tier>(), milligrams = 0, cents_per_kg = base_rate
    for _ in 0..Sim.below(4) {
      milligrams += 1000 * (1 + Sim.below(12))
      cents_per_kg = cents_per_kg * (1 + Sim.below(4)) / 4
      tiers.push(Tier { milligrams, cents_per_kg })
    }

    Sack {
      purity: 10_000,
      germination: sim.one_of([2550, 5000, 10_000]),
      tested_in: 0,
      expires_in: 0,
      cents_per_kg: base_rate,
      tiers,
      stock: milligrams + 1000 * (1 + Sim.below(6)),
    }
  })

  on_hand = sacks.sum(sack => (sack.stock else 0) * sack.germination) / 1_000_000
  expect_clerks_answer(Order {
    ..rye_order(sacks, 1 + on_hand * (50 + Sim.below(45)) / 100),
    top_up: true,
  })

  // A dear lot that finishes the split is often raised, and leaves several rows to share the cut.
  rest = 2000 * (3 + Sim.below(8))
  from = rest + 2000 * (1 + Sim.below(rest / 2000))
  tiers: List<Tier> = [Tier { milligrams: from, cents_per_kg: 25_000 }]
  dear = Sack { ..sacks[0], germination: 10_000, cents_per_kg: 60_000, tiers, stock: from }
  expect_clerks_answer(Order { ..rye_order(sacks + [dear], on_hand + rest / 100), top_up: true })
}

// Small round numbers make ties, exact fits and surpluses common.
test "a few small lots are split as the clerk splits them" (seeds: u8) {
  sacks = List.filled_by(1 + Sim.below(8), _ => {
    cents_per_kg = 1000 * Sim.below(5)
    Sack {
      purity: 10_000,
      germination: sim.one_of([1000, 2000, 2550, 5000, 10_000]),
      tested_in: 0,
      expires_in: Sim.below(2),
      cents_per_kg,
      tiers: [
        Tier {
          milligrams: 1000 * (1 + Sim.below(30)),
          cents_per_kg: cents_per_kg / sim.one_of([1, 2]),
        },
      ],
      stock: if Sim.below(8) == 0 { none } else { 500 * Sim.below(50) },
    }
  })

  expect_clerks_answer(rye_order(sacks, Int(seeds) + 1))
}

// Lots of different species have the same ids here. JSON shows the species' order, which ==
// ignores.
test "a sale takes the clerk's bag out of stock, and changes nothing else" (
  size: MixSize,
  top_up: Bool,
) {
  var order = Order { ..draw_order(size), top_up }
  order.count_stock()
  bag = clerk_fills(order) catch :too_large { return }
  sale = seedmix.sell(order.catalog(), order.request(), today)
  expect sale.quote == seedmix.quote(order.catalog(), order.request(), today)
  for pick in bag.picks {
    edit plant = order.plants.first_where(plant => plant.name == pick.plant.name) else never
    if edit plant.sacks[pick.sack].stock is some(stock) { stock -= pick.milligrams }
  }

  expect json.encode(sale.catalog) == json.encode(order.catalog())
}
