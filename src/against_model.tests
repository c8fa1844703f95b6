// Compares drawn quotes and sales with those of the clerk in model.tests.
import json
import sim
import ./draws { MixSize, count_stock, draw_order, spoil_a_plant }
import ./model { clerk_fills }
import ./orders { Order, Plant, Sack, Tier }
import ./samples { today }
import ../seedmix

fn expect_clerks_answer(order: Order) {
  bag = clerk_fills(order) catch refusal {
    _ = seedmix.quote(order.catalog(), order.request(), today) catch e {
      expect e == refusal
      return
    }

    panic("the clerk refused this order: {refusal}")
  }

  quote = seedmix.quote(order.catalog(), order.request(), today)
  expect quote.price.units == bag.cents
  expect quote.label.net_weight.units == bag.milligrams
  expect quote.grams_added.units == bag.milligrams_added
  expect quote.money_saved.units == bag.cents_saved
  expect quote.label.ingredients.map(item => "{item.species} {item.lot} {item.weight.units}")
    == bag.picks.map(pick => "{pick.plant.name} L-{pick.sack} {pick.milligrams}")
  expect quote.lines.flat_map(
    line => line.offers.map(offer => "{line.live_seeds} {offer.per_kg.units} {offer.cost.units}")
  ) == bag.picks.map(pick => "{pick.seeds} {pick.cents_per_kg} {pick.cents}")
}

// Asks for one species, which has 10 seeds to the gram and is weighed in steps of 2 g.
fn rye_order(sacks: [Sack], seeds: Int) -> Order {
  rye = Plant {
    name: "Rye",
    share: 10_000,
    is_listed: true,
    seeds_per_kg: 10_000,
    step_milligrams: 2000,
    sacks,
  }

  Order { square_decimeters: 100, seeds_per_square_meter: seeds, fee_cents: 0, plants: [rye] }
}

test "a quote matches the clerk's" (size: MixSize) { expect_clerks_answer(draw_order(size)) }

test "a mix that's out of stock is refused as the clerk refuses it" (size: MixSize) {
  var order = draw_order(size)
  for _ in 0..=Sim.below(3) { spoil_a_plant(edit order) }
  expect_clerks_answer(order)
}

test "a vast meadow is priced or refused as the clerk does it" (size: MixSize) {
  expect_clerks_answer(draw_order(size, area_digits: 18))
}

test "a quote from counted stock matches the clerk's" (size: MixSize, may_run_out: Bool) {
  var order = draw_order(size, area_digits: sim.one_of([2, 7, 18]))
  count_stock(edit order, may_run_out)
  if may_run_out and Sim.below(2) == 0 { spoil_a_plant(edit order) }
  expect_clerks_answer(order)
}

test "a topped-up quote matches the clerk's" (size: MixSize, has_stock: Bool) {
  var order = draw_order(size, area_digits: sim.one_of([2, 7, 18]))
  if has_stock { count_stock(edit order, may_run_out: Sim.below(4) == 0) }
  expect_clerks_answer(Order { ..order, top_up: true })
}

// Breaks are close together here, and often between increments or past the stock.
test "a few small lots are topped up as the clerk tops them up" (seeds: u8) {
  sacks = List.filled_by(1 + Sim.below(3), _ => {
    var tiers = List<Tier>(), milligrams = 0, cents_per_kg = 3000
    for _ in 0..Sim.below(7) {
      milligrams += 500 * (1 + Sim.below(16))
      cents_per_kg -= 100 * Sim.below(6)
      tiers.insert(Sim.below(tiers.size + 1), Tier { milligrams, cents_per_kg })
    }

    Sack {
      purity: 10_000,
      germination: 10_000,
      tested_in: 0,
      expires_in: 0,
      cents_per_kg: 3000,
      tiers,
      stock: if Sim.below(3) == 0 { none } else { 500 * Sim.below(60) },
    }
  })

  expect_clerks_answer(Order { ..rye_order(sacks, Int(seeds) + 1), top_up: true })
}

// Every lot is short here, so several rows are raised and cut. Some are so cheap that cuts tie, or
// save nothing.
test "a split is topped up and cut as the clerk does it" (count: u8) {
  sacks = List.filled_by(2 + Int(count) % 5, _ => {
    base_rate = sim.one_of([0, 200, 3000, 3000, 20_000])
    var tiers = List<Tier>(), milligrams = 0, cents_per_kg = base_rate
    for _ in 0..Sim.below(4) {
      milligrams += 1000 * (1 + Sim.below(12))
      cents_per_kg = cents_per_kg * (1 + Sim.below(4)) / 4
      tiers.push(Tier { milligrams, cents_per_kg })
    }

    Sack {
      purity: 10_000,
      germination: sim.one_of([2550, 5000, 10_000]),
      tested_in: 0,
      expires_in: 0,
      cents_per_kg: base_rate,
      tiers,
      stock: milligrams + 1000 * (1 + Sim.below(6)),
    }
  })

  on_hand = sacks.sum(sack => (sack.stock else 0) * sack.germination) / 1_000_000
  expect_clerks_answer(Order {
    ..rye_order(sacks, 1 + on_hand * (50 + Sim.below(45)) / 100),
    top_up: true,
  })

  // A dear lot that finishes the split is often raised, and leaves several rows to share the cut.
  rest = 2000 * (3 + Sim.below(8))
  from = rest + 2000 * (1 + Sim.below(rest / 2000))
  tiers: List<Tier> = [Tier { milligrams: from, cents_per_kg: 25_000 }]
  dear = Sack { ..sacks[0], germination: 10_000, cents_per_kg: 60_000, tiers, stock: from }
  expect_clerks_answer(Order { ..rye_order(sacks + [dear], on_hand + rest / 100), top_up: true })
}

// Small round numbers make ties, exact fits and surpluses common.
test "a few small lots are split as the clerk splits them" (seeds: u8) {
  sacks = List.filled_by(1 + Sim.below(8), _ => {
    cents_per_kg = 1000 * Sim.below(5)
    Sack {
      purity: 10_000,
      germination: sim.one_of([1000, 2000, 2550, 5000, 10_000]),
      tested_in: 0,
      expires_in: Sim.below(2),
      cents_per_kg,
      tiers: [
        Tier {
          milligrams: 1000 * (1 + Sim.below(30)),
          cents_per_kg: cents_per_kg / sim.one_of([1, 2]),
        },
      ],
      stock: if Sim.below(8) == 0 { none } else { 500 * Sim.below(50) },
    }
  })

  expect_clerks_answer(rye_order(sacks, Int(seeds) + 1))
}

// Lots of different species have the same ids here. JSON shows the species' order, which ==
// ignores.
test "a sale takes the clerk's bag out of stock, and changes nothing else" (
  size: MixSize,
  top_up: Bool,
) {
  var order = Order { ..draw_order(size), top_up }
  count_stock(edit order)
  bag = clerk_fills(order) catch :too_large { return }
  sale = seedmix.sell(order.catalog(), order.request(), today)
  expect sale.quote == seedmix.quote(order.catalog(), order.request(), today)
  for pick in bag.picks {
    edit plant = order.plants.first_where(plant => plant.name == pick.plant.name) else never
    if edit plant.sacks[pick.sack].stock is some(stock) { stock -= pick.milligrams }
  }

  expect json.encode(sale.catalog) == json.encode(order.catalog())
}
