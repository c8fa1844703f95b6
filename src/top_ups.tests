import ./samples { lot_of, stocked, with_breaks }
import ./units { Price, Stock }

const at_100: Lot = lot_of("a", 100)

fn offer_of(lot: Lot, weight: Weight) -> Offer {
  cost = lot.price.cost_of(weight) else panic("that cost fits")
  Offer { lot, weight, per_kg: lot.price.rate_for(weight), cost }
}

// Raises this weight of the lot, and returns its weight, rate and cost.
fn raised(lot: Lot, weight: Weight, increment: Weight = 10) -> Text {
  offer = raise_offer(offer_of(lot, weight), increment)
  "{offer.weight} {offer.per_kg} {offer.cost}"
}

// Cuts this weight of the lot, of which `spare` isn't needed, and returns its weight and cost.
fn cut_by(lot: Lot, weight: Weight, spare: Stock) -> Text {
  left =
    cut_offer(offer_of(lot, weight), 10, i128(spare.units) * lot.live_part()) else return "nothing"
  "{left.weight} {left.cost}"
}

test "a weight is raised only if that saves a cent" {
  lot = with_breaks(at_100, [(500, 80)])
  expect raised(lot, 400) == "400.000 100.00 40.00"
  expect raised(lot, 400.049, increment: 0.001) == "400.049 100.00 40.00"
  expect raised(lot, 400.05, increment: 0.001) == "500.000 80.00 40.00"
  expect raised(at_100, 490) == "490.000 100.00 49.00"
}

test "a weight isn't lowered to a break that it has passed" {
  expect raised(with_breaks(at_100, [(500, 80)]), 510) == "510.000 80.00 40.80"
  expect raised(with_breaks(at_100, [(500, 80), (600, 60)]), 510) == "600.000 60.00 36.00"
}

test "the cheapest break wins, and then the lighter, wherever it's listed" {
  is_reversed = each(false, true)
  (last_rate, expected) = each<(Price, Str)>(
    (60, "500.000 60.00 30.00"),
    (64, "400.000 80.00 32.00"),
    (70, "400.000 80.00 32.00"),
  )

  var tiers: List<(Weight, Price)> = [(400, 80), (500, last_rate)]
  if is_reversed { tiers.reverse() }
  expect raised(with_breaks(at_100, tiers), 390) == expected
}

test "a break between two increments is judged at the heavier one" {
  expect raised(with_breaks(at_100, [(500.001, 80)]), 410) == "510.000 80.00 40.80"
  expect raised(with_breaks(at_100, [(500.001, 81)]), 410) == "410.000 100.00 41.00"
}

test "a raised weight gets every break that it reaches" {
  expect raised(with_breaks(at_100, [(501, 80), (509, 70)]), 410) == "510.000 70.00 35.70"

  // These two cost the same to the cent.
  expect raised(with_breaks(at_100, [(9, 50.01), (10, 50)]), 8, increment: 2) == "10.000 50.00 0.50"
}

test "a break is passed over if its weight isn't in stock" {
  lot = with_breaks(at_100, [(400, 80), (495, 60)])
  expect raised(stocked(lot, 500), 390) == "500.000 60.00 30.00"
  expect raised(stocked(lot, 499.999), 390) == "400.000 80.00 32.00"
  expect raised(stocked(lot, 399.999), 390) == "390.000 100.00 39.00"
}

test "only whole increments are cut" {
  expect cut_by(lot_of("a", 10), 300, 9.999) == "300.000 3.00"
  expect cut_by(lot_of("a", 10), 300, 299.999) == "10.000 0.10"
  expect cut_by(lot_of("a", 10), 300, each<Stock>(300, 301)) == "nothing"
}

test "a cut has to save a cent, and of two that cost the same the lighter is taken" {
  expect cut_by(lot_of("a", 0), 300, 300) == "300.000 0.00"
  expect cut_by(lot_of("a", 0.1), 300, 50) == "300.000 0.03"
  expect cut_by(lot_of("a", 0.1), 300, 100) == "200.000 0.02"
  expect cut_by(with_breaks(at_100, [(500, 80)]), 500, 100) == "500.000 40.00"
  expect cut_by(with_breaks(at_100, [(500, 80)]), 600, 190) == "500.000 40.00"
  expect cut_by(with_breaks(at_100, [(500, 80)]), 600, 200) == "400.000 40.00"
}

test "a cut stops at a break if less would cost too much to hold" {
  dear = with_breaks(lot_of("a", Money.units(Int.max_value())), [(5000, 1)])
  expect cut_by(dear, 6000, 2000) == "5000.000 5.00"
}

test "a break is passed over if its weight or its cost is too large to hold" {
  most = Grams.units(Int.max_value())
  expect raised(with_breaks(at_100, [(400, 80), (most, 0)]), 390) == "400.000 80.00 32.00"
  expect raised(with_breaks(at_100, [(most, 0)]), 390, increment: 0.001) == "{most} 0.00 0.00"

  dear = with_breaks(lot_of("a", 100_000), [(most, 90_000)])
  expect raised(dear, 1, increment: 0.001) == "1.000 100000.00 100.00"
}
