// Worked cases of whole quotes and sales with `top_up`. top_ups.tests has those of single rows.
import ./catalog { Catalog, Lot, Name, Species }
import ./request { Request, Share }
import ./samples {
  date, example_catalog, example_request, lot_of, rows_of, rye_catalog, rye_request, species_of,
  stocked, with_breaks,
}
import ../seedmix { Quote, quote, sell }
import ./units { Area, Grams, Money, Weight }

fn top_up_request(square_meters: Area = 500) -> Request {
  Request { ..example_request(), square_meters, top_up: true }
}

fn top_up_from(lots: [Lot], square_meters: Area) -> Quote {
  quote(rye_catalog(lots), rye_request(square_meters, top_up: true), samples.today)
}

// Tops up from these lots, and then B, which costs 100.00, or 80.00 from 500 g.
fn top_up_with_b(lots: [Lot], square_meters: Area) -> Quote {
  top_up_from(lots + [with_breaks(lot_of("B", 100), [(500, 80)])], square_meters)
}

// Tops up two species, each of which takes 10 g at 100.00, and is free from the weight given.
fn top_up_to(oak: Weight, rush: Weight) -> Quote {
  species = Map<Name, Species>.of([("Oak", oak), ("Rush", rush)], ((name, free_from)) => {
    (name, species_of([with_breaks(lot_of("B", 100), [(free_from, 0)])], increment_grams: 0.001))
  })

  mix = Map<Name, Share>.of_pairs([("Oak", 50), ("Rush", 50)])
  request = Request { square_meters: 20, seeds_per_square_meter: 100, mix, top_up: true }
  quote(Catalog { blending_fee: 5, species }, request, samples.today)
}

// Returns the price, the grams added and the money saved.
fn totals_of(priced: Quote) -> Text { "{priced.price} {priced.grams_added} {priced.money_saved}" }

// Raising.

test "the example's milkweed is topped up, and still shows the seeds that were asked for" {
  priced = quote(example_catalog(), top_up_request(), samples.today)
  expect rows_of(priced) == ["LB-26 335.000 19.77", "BS-26 24.900 2.24", "BM-26 100.000 74.00"]
  expect priced.lines[2].live_seeds == 10_000
  expect priced.lines[2].offers[0].per_kg == 740
  expect priced.label.net_weight == 459.9
  expect totals_of(priced) == "103.51 6.000 3.08"
  expect totals_of(quote(example_catalog(), example_request(), samples.today))
    == "106.59 0.000 0.00"
}

test "only the rows that would cost less are raised" {
  smaller = quote(example_catalog(), top_up_request(350), samples.today)
  expect rows_of(smaller) == ["LB-26 250.000 14.75", "BS-26 17.400 1.57", "BM-26 66.000 54.12"]
  expect totals_of(smaller) == "77.94 15.000 1.23"

  unraised = quote(example_catalog(), top_up_request(400), samples.today)
  expect totals_of(unraised) == "86.72 0.000 0.00"
  expect unraised
    == quote(example_catalog(), Request { ..example_request(), square_meters: 400 }, samples.today)
}

test "a break that would cost the same isn't taken" {
  lots = [with_breaks(lot_of("B", 100), [(500, 80)])]
  expect rows_of(top_up_from(lots, 400)) == ["B 400.000 40.00"]
  expect rows_of(top_up_from(lots, 410)) == ["B 500.000 40.00"]
  expect totals_of(top_up_from(lots, 410)) == "40.00 90.000 1.00"
}

test "of several breaks the cheapest is taken, and on a tie the lighter" {
  expect rows_of(top_up_from([with_breaks(lot_of("B", 100), [(400, 80), (500, 60)])], 390))
    == ["B 500.000 30.00"]
  expect rows_of(top_up_from([with_breaks(lot_of("B", 100), [(400, 80), (500, 64)])], 390))
    == ["B 400.000 32.00"]
}

test "a mistyped break is taken as it stands" {
  priced = top_up_from([with_breaks(lot_of("A", 100), [(5000, 8)])], 410)
  expect rows_of(priced) == ["A 5000.000 40.00"]
  expect priced.bill().ends_with(" 40.00\nTopping up adds 4590.000 g and saves 1.00\n")
}

test "a lot that wasn't chosen isn't reconsidered" {
  priced = top_up_from([lot_of("A", 90), with_breaks(lot_of("B", 100), [(500, 80)])], 450)
  expect rows_of(priced) == ["A 450.000 40.50"]
}

test "a sale takes the raised weights out of stock" {
  sale =
    sell(example_catalog([("LB-26", "1000"), ("BM-26", "250")]), top_up_request(), samples.today)
  expect sale.quote.price == 103.51
  expect sale.catalog == example_catalog([("LB-26", "665"), ("BM-26", "150")])
}

test "a sale isn't topped up past the stock" {
  sale = sell(example_catalog([("BM-26", "99.999")]), top_up_request(), samples.today)
  expect totals_of(sale.quote) == "106.59 0.000 0.00"
  expect sale.catalog == example_catalog([("BM-26", "5.999")])
}

// Cutting.

test "a lot that's no longer needed leaves the bill, the label and the sale" {
  catalog = rye_catalog([
    stocked(lot_of("A", 90, valid_through: "2027-03-01"), 80),
    with_breaks(lot_of("B", 100, valid_through: "2027-07-01"), [(500, 80)]),
  ])

  sale = sell(catalog, rye_request(490, top_up: true), samples.today)
  expect sale.quote.bill().lines() == [
    "Species       Live seeds     Weight  Per kg   Cost",
    "Rye                49000  500.000 g   80.00  40.00",
    "Blending fee                                  0.00",
    "Price                                        40.00",
    "Topping up adds 10.000 g and saves 8.20",
  ]

  expect sale.quote.label.ingredients.map(item => item.lot) == ["B"]
  expect sale.quote.label.sell_by() == date("2027-07-01")
  expect sale.catalog == catalog

  plain = quote(catalog, rye_request(490, top_up: false), samples.today)
  expect rows_of(plain) == ["A 80.000 7.20", "B 410.000 41.00"]
  expect plain.price == 48.20
}

test "a row is cut by what another gains, and the saving is shown though no weight is added" {
  priced = top_up_with_b([stocked(lot_of("A", 10), 300)], 750)
  expect rows_of(priced) == ["A 250.000 2.50", "B 500.000 40.00"]
  expect priced.lines[0].cost == 42.50
  expect priced.bill().ends_with(" 42.50\nTopping up adds 0.000 g and saves 5.50\n")
}

test "a row isn't cut so far that losing its break costs more" {
  (from_grams, row, totals) = each<(Weight, Str, Str)>(
    (280, "A 280.000 2.80", "42.80 30.000 5.20"),
    (300, "A 300.000 3.00", "43.00 50.000 5.00"),
  )

  priced = top_up_with_b([stocked(with_breaks(lot_of("A", 50), [(from_grams, 10)]), 300)], 750)
  expect rows_of(priced) == [row, "B 500.000 40.00"]
  expect totals_of(priced) == totals
}

test "cutting poorer seed makes the bag lighter" {
  priced = top_up_with_b([stocked(lot_of("A", 8, germination: 50), 300)], 600)
  expect rows_of(priced) == ["A 200.000 1.60", "B 500.000 40.00"]
  expect totals_of(priced) == "41.60 -50.000 5.80"
  expect priced.bill().ends_with("\nTopping up removes 50.000 g and saves 5.80\n")
}

test "rows are cut from the last to the first" {
  priced = top_up_with_b([stocked(lot_of("C", 5), 120), stocked(lot_of("A", 10), 60)], 600)
  expect rows_of(priced) == ["C 100.000 0.50", "B 500.000 40.00"]
  expect totals_of(priced) == "40.50 0.000 2.70"
}

test "a raised row can be cut below its first weight" {
  lots = [
    stocked(with_breaks(lot_of("A", 10, germination: 20), [(100, 7)]), 100),
    stocked(with_breaks(lot_of("B", 100), [(500, 80)]), 500),
  ]

  plain = quote(rye_catalog(lots), rye_request(505), samples.today)
  expect rows_of(plain) == ["A 80.000 0.80", "B 490.000 49.00"]
  expect plain.price == 49.80

  priced = top_up_from(lots, 505)
  expect rows_of(priced) == ["A 30.000 0.30", "B 500.000 40.00"]
  expect priced.bill().ends_with(" 40.30\nTopping up removes 40.000 g and saves 9.50\n")
}

test "one species can get lighter while another gets heavier" {
  lot_a = lot_of("A", 8, germination: 50)
  rye_b = with_breaks(lot_of("B", 100), [(500, 80)])
  oat_b = with_breaks(lot_of("B", 100), [(620, 80)])
  var catalog = rye_catalog([stocked(lot_a, 300), stocked(rye_b, 1000)])
  catalog.species["Oat"] = species_of([stocked(oat_b, 1000)], increment_grams: 10)
  mix = Map<Name, Share>.of_pairs([("Rye", 50), ("Oat", 50)])

  sale = sell(catalog, Request { ..rye_request(1200, top_up: true), mix }, samples.today)
  expect rows_of(sale.quote) == ["A 200.000 1.60", "B 500.000 40.00", "B 620.000 49.60"]
  expect sale.quote.bill().ends_with(" 91.20\nTopping up removes 30.000 g and saves 16.20\n")
  expect sale.catalog.species["Rye"].lots == [stocked(lot_a, 100), stocked(rye_b, 500)]
  expect sale.catalog.species["Oat"].lots == [stocked(oat_b, 380)]
}

// README.md gives this example.
test "topping up can reach a split that's much cheaper than any that's tried without it" {
  lots = [stocked(lot_of("A", 49), 200), stocked(with_breaks(lot_of("B", 100), [(900, 50)]), 900)]
  priced = top_up_from(lots, 1000)
  expect rows_of(priced) == ["A 100.000 4.90", "B 900.000 45.00"]
  expect totals_of(priced) == "49.90 0.000 39.90"

  plain = quote(rye_catalog(lots), rye_request(1000, top_up: false), samples.today)
  expect rows_of(plain) == ["A 200.000 9.80", "B 800.000 80.00"]
  expect plain.price == 89.80
}

// The limits of 64 bits.

test "a bag that would be too heavy to hold isn't topped up, and still gets its price" {
  most = Grams.units(Int.max_value())
  expect totals_of(top_up_to(most - 20, 20)) == "5.00 {most - 20} 2.00"
  expect totals_of(top_up_to(most - 20, 20.001)) == "7.00 0.000 0.00"
}

test "nor is one that would only fit once it was cut" {
  most = Grams.units(Int.max_value())
  lots = [stocked(lot_of("A", 90), 80), with_breaks(lot_of("B", 100), [(most - 10, 0)])]
  expect totals_of(top_up_from(lots, 490)) == "48.20 0.000 0.00"
}

test "a price that's too large without topping up is refused with it too" {
  costly = Catalog { ..example_catalog(), blending_fee: Money.units(Int.max_value()) - 99.08 }
  expect quote(costly, top_up_request(), samples.today) fails :too_large
}
