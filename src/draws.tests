// Draws whole orders for the tests.
import sim
import ./model { clerk_finds_too_few }
import ./orders { Order, Plant, Sack, Tier }

pub type MixSize = Int where 1 <= it <= 120

fn between(low: Int, high: Int) -> Int { low + Sim.below(high - low + 1) }
fn one_in(chances: Int) -> Bool { Sim.below(chances) == chances - 1 }

// Short numbers are as likely as long ones. Half are round, so that exact fits and ties come up.
fn number(most_digits: Int) -> Int {
  scale = 10.pow(Sim.below(most_digits))
  if one_in(2) { sim.one_of([1, 2, 5]) * scale } else { between(scale, 10 * scale - 1) }
}

fn portion() -> Int {
  if one_in(2) { sim.one_of([10_000, 5000, 1]) } else { between(1, 10_000) }
}

fn shuffled<T: Owned>(take items: List<T>) -> List<T> {
  for index in 1..items.size { items.swap(index, Sim.below(index + 1)) }
  items
}

// Up to four breaks, in any order. They're often at the weight that's likely to be sold, or a
// milligram from it.
fn draw_tiers(cents_per_kg: Int, likely_milligrams: Int) -> List<Tier> {
  var weights = List.filled_by(Sim.below(5), _ => {
    if one_in(2) { max(likely_milligrams + between(-1, 1), 1) } else { number(8) }
  })

  weights.sort()
  weights.dedup()
  var tiers = List<Tier>(), rate = cents_per_kg
  for milligrams in weights {
    rate = between(rate / 2, rate)
    tiers.push(Tier { milligrams, cents_per_kg: rate })
  }

  shuffled(tiers)
}

fn likely_weight(plant: Plant, purity: Int, germination: Int, seeds: i128) -> Int {
  steps =
    (seeds * 10.pow(14) - 1) / plant.seeds_per_kg / purity / germination / plant.step_milligrams
  Int(min((steps + 1) * plant.step_milligrams, i128(10.pow(18))))
}

fn draw_current_sack(plant: Plant, seeds: i128) -> Sack {
  purity = portion()
  germination = portion()
  likely_milligrams = likely_weight(plant, purity, germination, seeds)
  cents_per_kg = if one_in(20) { Sim.below(3) } else { 1000 + number(7) }
  Sack {
    purity,
    germination,
    tested_in: sim.one_of([0, -1, -400]),
    expires_in: sim.one_of([0, 1, 30, 40_000]),
    cents_per_kg,
    tiers: draw_tiers(cents_per_kg, likely_milligrams),
  }
}

fn spoiled(sack: Sack) -> Sack {
  match Sim.below(4) {
    0 => Sack { ..sack, tested_in: -400, expires_in: sim.one_of([-1, -400]) }
    1 => Sack { ..sack, tested_in: 1, expires_in: 30 }
    2 => Sack { ..sack, purity: 0 }
    else => Sack { ..sack, germination: 0 }
  }
}

// At least one of these can be sold.
fn draw_sacks(plant: Plant, seeds: i128) -> List<Sack> {
  first = draw_current_sack(plant, seeds)
  others = List.filled_by(Sim.below(5), _ => match Sim.below(5) {
    0 => spoiled(draw_current_sack(plant, seeds))

    // These two tie with the first, or nearly do.
    1 => Sack { ..first, expires_in: between(0, 1) }
    2 => Sack { ..first, germination: (first.germination + between(-9, 9)).clamp(1, 10_000) }
    else => draw_current_sack(plant, seeds)
  })

  shuffled([first] + others)
}

fn draw_shares(size: MixSize) -> List<Int> {
  var shares = List<Int>(), left = 10_000
  for others in reverse 1..size {
    share = between(1, min(left - others, 2 * left / (others + 1)))
    shares.push(share)
    left -= share
  }

  shuffled(shares + [left])
}

// Every species is in stock, and the meadow's area has up to `area_digits` digits.
pub fn draw_order(size: MixSize, area_digits: Int = 7) -> Order {
  square_decimeters = number(area_digits)
  seeds_per_square_meter = number(4)
  var plants = List<Plant>()
  for index, share in draw_shares(size) {
    plant = Plant {
      name: "{sim.one_of(["Rye", "Achillée", "Black-eyed Susan"])} {index}",
      share,
      is_listed: true,
      seeds_per_kg: 100 * number(7) + sim.one_of([0, 0, 1, 37]),
      step_milligrams: number(5),
      sacks: [],
    }

    seeds = (i128(square_decimeters) * seeds_per_square_meter * share - 1) / 1_000_000 + 1
    plants.push(Plant { ..plant, sacks: draw_sacks(plant, seeds) })
  }

  Order { square_decimeters, seeds_per_square_meter, fee_cents: number(5) - 1, plants }
}

// Most stocks are a part of what the lot would need alone. Some are just that, or a milligram off.
fn draw_stock(plant: Plant, sack: Sack, seeds: i128) -> Int? {
  alone = likely_weight(plant, max(sack.purity, 1), max(sack.germination, 1), seeds)
  match Sim.below(8) {
    0 => none
    1 => alone + between(-1, 1)
    2 => sim.one_of([0, plant.step_milligrams - 1, plant.step_milligrams])
    3 | 4 => alone / between(2, 4)
    else => between(0, alone)
  }
}

// Gives most lots a stock figure. Unless the stock `may_run_out`, each species that has too little
// gets one more lot, which has no figure.
pub fn count_stock(edit order: Order, may_run_out: Bool = false) {
  meadow = i128(order.square_decimeters) * order.seeds_per_square_meter
  for edit plant in order.plants {
    seeds = (meadow * plant.share - 1) / 1_000_000 + 1
    sacks = plant.sacks + draw_sacks(plant, seeds)
    plant.sacks = sacks.map(sack => Sack { ..sack, stock: draw_stock(plant, sack, seeds) })
    if not may_run_out and clerk_finds_too_few(plant, seeds) is not none {
      plant.sacks.push(draw_current_sack(plant, seeds))
    }
  }
}

// Takes one species out of the catalog, or leaves it with no lot that can be sold.
pub fn spoil_a_plant(edit order: Order) {
  edit plant = order.plants[Sim.below(order.plants.size)]
  match Sim.below(3) {
    0 => plant.is_listed = false
    1 => plant.sacks = []
    else => plant.sacks = plant.sacks.map(sack => spoiled(sack))
  }
}
