// A slow model of a clerk, who scoops seed onto the scale until there's enough, and does so for
// every lot and every plan. It calls none of the library's rules.
import ./orders { Order, Plant, Sack }
import ../seedmix { Refusal }

pub data Pick {
  plant: Plant,
  seeds: Int,
  sack: Int,
  milligrams: Int,
  cents_per_kg: Int,
  cents: Int,
}

// The clerk counts live seed in these parts of a seed, which is exact.
const parts_per_seed = 1_000_000 * 10_000 * 10_000

fn live_in(plant: Plant, sack: Sack, milligrams: Int) -> i128 {
  i128(milligrams) * plant.seeds_per_kg * sack.purity * sack.germination
}

// Finds the most whole steps that still fall short, by ever smaller scoops, and adds one more.
fn clerk_weighs(plant: Plant, sack: Sack, wanted: i128) -> i128 {
  live_per_milligram = live_in(plant, sack, 1)
  var scoop = i128(plant.step_milligrams), on_scale = i128(0)
  while scoop * live_per_milligram < wanted { scoop *= 2 }
  while scoop > plant.step_milligrams {
    scoop /= 2
    if (on_scale + scoop) * live_per_milligram < wanted { on_scale += scoop }
  }

  on_scale + plant.step_milligrams
}

// The rate of the heaviest break that's reached.
fn clerk_rate(sack: Sack, milligrams: Int) -> Int {
  reached = sack.tiers.filter(tier => tier.milligrams <= milligrams)
  reached.max_by(tier => tier.milligrams)?.cents_per_kg else sack.cents_per_kg
}

fn can_sell(sack: Sack) -> Bool {
  sack.tested_in <= 0 <= sack.expires_in and sack.purity * sack.germination > 0
}

fn whole_steps(plant: Plant, stock: Int) -> Int { stock - stock % plant.step_milligrams }

fn weighed_up(plant: Plant, milligrams: Int) -> Int {
  whole_steps(plant, milligrams - 1) + plant.step_milligrams
}

// Returns the live seeds on hand, if they're too few.
pub fn clerk_finds_too_few(plant: Plant, seeds: i128) -> Int? {
  var live = i128(0)
  for sack in plant.sacks.filter(can_sell) {
    live += live_in(plant, sack, whole_steps(plant, try sack.stock))
  }

  if live < seeds * parts_per_seed { Int(live / parts_per_seed) } else { none }
}

data Scoop { sack: Int, milligrams: Int }

// Returns none if the cost is too large.
fn clerk_charges(plant: Plant, seeds: Int, scoop: Scoop) -> Pick? {
  cents_per_kg = clerk_rate(plant.sacks[scoop.sack], scoop.milligrams)
  cents = try Int.of((i128(scoop.milligrams) * cents_per_kg + 500_000) / 1_000_000)
  Pick { plant, seeds, sack: scoop.sack, milligrams: scoop.milligrams, cents_per_kg, cents }
}

// Returns all that can be sold of each short sack, best first.
fn clerk_ranks(plant: Plant, seeds: Int) -> List<Scoop> {
  var short = List<Scoop>()
  for index, sack in plant.sacks {
    milligrams = whole_steps(plant, sack.stock else continue)
    if can_sell(sack) and 0 < live_in(plant, sack, milligrams) < i128(seeds) * parts_per_seed {
      short.push(Scoop { sack: index, milligrams })
    }
  }

  // Two prices per live seed that differ at all differ within 16 decimal places.
  short.sorted_by(scoop => {
    sack = plant.sacks[scoop.sack]
    price = i128(clerk_rate(sack, scoop.milligrams)) * 10.pow(17) / (sack.purity * sack.germination)
    (price, sack.expires_in, scoop.sack)
  })
}

// Returns the live seed that the scoops leave to be supplied.
fn still_wanted(plant: Plant, seeds: Int, scoops: [Scoop]) -> i128 {
  i128(seeds) * parts_per_seed
    - scoops.sum(scoop => live_in(plant, plant.sacks[scoop.sack], scoop.milligrams))
}

fn clerk_plans(plant: Plant, seeds: Int, emptied: [Scoop]) -> List<Pick>? {
  wanted = still_wanted(plant, seeds, emptied)
  if wanted <= 0 { return none }
  var finishers = List<Pick>()
  for index, sack in plant.sacks {
    if not can_sell(sack) or emptied.any(scoop => scoop.sack == index) { continue }
    milligrams = Int.of(clerk_weighs(plant, sack, wanted)) else continue
    if sack.stock is some(stock) and whole_steps(plant, stock) < milligrams { continue }
    finishers.push(clerk_charges(plant, seeds, Scoop { sack: index, milligrams }) else continue)
  }

  finishers.sort_by(pick => (pick.cents, plant.sacks[pick.sack].expires_in, pick.sack))
  last = try finishers.first()

  // Each emptied sack is tipped back, and weighed again for what the others leave.
  var scoops = emptied + [Scoop { sack: last.sack, milligrams: last.milligrams }]
  for index in reverse 0..emptied.size {
    scoops[index].milligrams = 0
    left = still_wanted(plant, seeds, scoops)
    if left > 0 {
      scoops[index].milligrams = Int(clerk_weighs(plant, plant.sacks[scoops[index].sack], left))
    }
  }

  var picks = List<Pick>()
  for scoop in scoops.sorted_by(scoop => scoop.sack) {
    if scoop.milligrams > 0 { picks.push(try clerk_charges(plant, seeds, scoop)) }
  }

  if picks.sum(pick => i128(pick.cents)) > Int.max_value() { none } else { picks }
}

fn clerk_picks(order: Order, plant: Plant) -> List<Pick> {
  if not plant.is_listed { fail Refusal.unknown_species(plant.name) }
  if not plant.sacks.any(can_sell) { fail Refusal.no_usable_lot(plant.name) }
  millionths = i128(order.square_decimeters) * order.seeds_per_square_meter * plant.share
  seeds = Int.of((millionths + 999_999) / 1_000_000) else fail Refusal.too_large
  if clerk_finds_too_few(plant, seeds) is some(on_hand) {
    fail Refusal.not_enough(plant.name, seeds, on_hand)
  }

  short = clerk_ranks(plant, seeds)
  var plans = List<List<Pick>>()
  for count in 0..=short.size {
    plans.push(clerk_plans(plant, seeds, short[..count]) else continue)
  }

  plans.min_by(picks => picks.sum(pick => pick.cents)) else fail Refusal.too_large
}

// Weighs out each break of the pick's sack, and rings it up.
fn clerk_tops_up(pick: Pick) -> Pick {
  sack = pick.plant.sacks[pick.sack]
  var choices: List<Pick> = [pick]
  for tier in sack.tiers {
    milligrams = weighed_up(pick.plant, tier.milligrams)
    if milligrams <= pick.milligrams or (sack.stock is some(stock) and stock < milligrams) {
      continue
    }

    scoop = Scoop { sack: pick.sack, milligrams }
    choices.push(clerk_charges(pick.plant, pick.seeds, scoop) else continue)
  }

  choices.min_by(choice => (choice.cents, choice.milligrams)) else never
}

// Takes one plant's picks from the last to the first. Each is tipped back, and weighed again for
// what the others leave, or up to any break that it had reached.
fn clerk_cuts(raised: [Pick]) -> List<Pick> {
  var picks = copy raised
  for index, pick in reverse raised {
    picks[index].milligrams = 0
    scoops = picks.map(other => Scoop { sack: other.sack, milligrams: other.milligrams })
    wanted = still_wanted(pick.plant, pick.seeds, scoops)
    sack = pick.plant.sacks[pick.sack]
    least = if wanted > 0 { Int(clerk_weighs(pick.plant, sack, wanted)) } else { 0 }
    amounts = [least] + sack.tiers.map(tier => weighed_up(pick.plant, tier.milligrams))
    cuts = amounts
      .filter(milligrams => least <= milligrams < pick.milligrams)
      .filter_map(milligrams => clerk_charges(pick.plant, pick.seeds, Scoop {
        sack: pick.sack,
        milligrams,
      }))
      .filter(cut => cut.cents < pick.cents)
    picks[index] = cuts.min_by(cut => (cut.cents, cut.milligrams)) else pick
  }

  picks.filter(pick => pick.milligrams > 0)
}

pub data Bag {
  picks: List<Pick>,
  milligrams: Int,
  cents: Int,
  milligrams_added: Int = 0,
  cents_saved: Int = 0,
}

pub fn clerk_fills(order: Order) -> Bag {
  picks = order.plants.flat_map(plant => clerk_picks(order, plant))
  milligrams = Int.of(picks.sum(pick => i128(pick.milligrams))) else fail Refusal.too_large
  cents = Int.of(picks.sum(pick => i128(pick.cents)) + order.fee_cents) else fail Refusal.too_large
  if not order.top_up { return Bag { picks, milligrams, cents } }

  raised = picks.map(clerk_tops_up)
  if raised.sum(pick => i128(pick.milligrams)) > Int.max_value() {
    return Bag { picks, milligrams, cents }
  }

  kept =
    order.plants.flat_map(plant => clerk_cuts(raised.filter(pick => pick.plant.name == plant.name)))
  net = kept.sum(pick => pick.milligrams)
  cheaper = kept.sum(pick => pick.cents) + order.fee_cents
  Bag {
    picks: kept,
    milligrams: net,
    cents: cheaper,
    milligrams_added: net - milligrams,
    cents_saved: cents - cheaper,
  }
}
