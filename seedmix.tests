import ./src/catalog { Lot }
import ./src/samples {
  date, example_catalog, example_request, lot_of, rye, rye_catalog, rye_request, species_of,
  stocked, with_breaks,
}
import ./src/units { Grams, Percent, Weight }

// Returns the lot, the weight and the cost of each row.
fn rows_of(priced: Quote) -> List<Text> {
  priced.lines
    .flat_map(line => line.offers)
    .map(offer => "{offer.lot.id} {offer.weight} {offer.cost}")
}

// These were worked out by hand:
//   120,000 / (530 × 0.85 × 0.80)    = 332.96 g, so 335 g at 59.00 = 19.765
//   70,000 / (3250 × 0.985 × 0.88)   = 24.85 g, so 24.9 g at 90.00 = 2.241
//   10,000 / (150 × 0.9625 × 0.74)   = 93.60 g, so 94 g at 820.00 = 77.08
test "the example meadow" {
  priced = quote(example_catalog(), example_request(), samples.today)
  expect rows_of(priced) == ["LB-26 335.000 19.77", "BS-26 24.900 2.24", "BM-26 94.000 77.08"]
  expect priced.price == 106.59
  expect priced.label.net_weight == 453.9
  expect priced.label.sell_by() == date("2027-07-31")
}

test "without top_up, a weight isn't raised to a break, even where the bag would cost less" {
  under = Request { ..example_request(), square_meters: 528 }
  expect quote(example_catalog(), under, samples.today).price == 112
  expect quote(example_catalog(), Request { ..under, square_meters: 533 }, samples.today).price
    == 104.84
}

test "a species that the catalog doesn't have is named" {
  request = Request { ..example_request(), mix: Map.of_pairs([("Kudzu", 100)]) }
  expect quote(example_catalog(), request, samples.today) fails :unknown_species("Kudzu")
}

test "the whole mix is refused once one species' last test has expired" {
  expect quote(example_catalog(), example_request(), date("2027-07-31")).price == 106.59
  expect quote(example_catalog(), example_request(), date("2027-08-01")) fails :no_usable_lot(
    "Black-eyed Susan"
  )
}

fn quote_with(stocks: [(Str, Str)]) -> Quote {
  quote(example_catalog(stocks), example_request(), samples.today)
}

test "stock that's just enough changes nothing" {
  priced = quote_with([("LB-26", "335")])
  unlimited = quote_with([])
  expect (priced.bill(), priced.label.text()) == (unlimited.bill(), unlimited.label.text())
}

test "a milligram less splits the species, and each lot has a row on the bill and the label" {
  priced = quote_with([("LB-26", "334.999")])
  expect priced.bill().lines() == [
    "Species             Live seeds     Weight  Per kg    Cost",
    "Little bluestem         120000   10.000 g   42.00    0.42",
    "Little bluestem                 330.000 g   59.00   19.47",
    "Black-eyed Susan         70000   24.900 g   90.00    2.24",
    "Butterfly milkweed       10000   94.000 g  820.00   77.08",
    "Blending fee                                         7.50",
    "Price                                              106.71",
  ]

  expect priced.label.text().lines() == [
    "Custom meadow mix for 500 m²",
    "Species             Lot       Weight  Of bag  Purity  Germination  Tested",
    "Little bluestem     LB-25   10.000 g   2.18%  60.00%       55.00%  2026-09-14",
    "Little bluestem     LB-26  330.000 g  71.91%  85.00%       80.00%  2026-11-02",
    "Black-eyed Susan    BS-26   24.900 g   5.43%  98.50%       88.00%  2026-10-19",
    "Butterfly milkweed  BM-26   94.000 g  20.48%  96.25%       74.00%  2026-12-01",
    "Net weight                 458.900 g",
    "Sell by 2027-06-30",
  ]
}

test "two lots' weights don't count together toward a break" {
  priced = quote_with([("LB-26", "203")])
  expect rows_of(priced)[..2] == ["LB-25 275.000 11.55", "LB-26 200.000 13.60"]
  expect priced.lines[0].offers[1].per_kg == 68
  expect priced.lines[0].cost == 25.15
  expect priced.price == 111.97
}

test "less than an increment can't be sold" {
  priced = quote_with([("LB-26", "4.999")])
  expect rows_of(priced) == ["LB-25 690.000 28.98", "BS-26 24.900 2.24", "BM-26 94.000 77.08"]
  expect priced.price == 115.80
}

test "a species with too little stock is refused, with the seeds wanted and on hand" {
  expect quote_with([("LB-26", "203"), ("LB-25", "100")]) fails :not_enough(
    "Little bluestem",
    120_000,
    89_570,
  )
  expect quote_with([("BS-24", "1000"), ("BS-26", "0")]) fails :not_enough(
    "Black-eyed Susan",
    70_000,
    0,
  )
}

test "a refusal is about the first species with a problem, whichever kind it is" {
  catalog = example_catalog([("BM-26", "0")])
  mix = Map<Name, Share>.of_pairs([("Butterfly milkweed", 50), ("Kudzu", 50)])
  expect quote(catalog, Request { ..example_request(), mix }, samples.today) fails :not_enough(
    "Butterfly milkweed",
    100_000,
    0,
  )
  expect quote(catalog, example_request(), date("2027-08-01")) fails :no_usable_lot(
    "Black-eyed Susan"
  )
}

test "each sale lowers the stock, until there's too little" {
  stock = example_catalog([("LB-25", "1000"), ("LB-26", "600"), ("BM-26", "200")])
  first = sell(stock, example_request(), samples.today)
  expect first.quote.price == 106.59
  expect first.catalog == example_catalog([("LB-25", "1000"), ("LB-26", "265"), ("BM-26", "106")])

  second = sell(first.catalog, example_request(), samples.today)
  expect second.quote.price == 108.55
  expect rows_of(second.quote)[..2] == ["LB-25 145.000 6.09", "LB-26 265.000 15.64"]
  expect second.catalog == example_catalog([("LB-25", "855"), ("LB-26", "0"), ("BM-26", "12")])

  expect sell(second.catalog, example_request(), samples.today) fails :not_enough(
    "Butterfly milkweed",
    10_000,
    1282,
  )
}

test "a sale leaves less than an increment in stock" {
  sale = sell(example_catalog([("LB-26", "334.999")]), example_request(), samples.today)
  expect sale.catalog == example_catalog([("LB-26", "4.999")])
}

test "a count or a price that's too large to hold is refused" {
  dense = Request { ..example_request(), seeds_per_square_meter: Int.max_value() }
  expect quote(example_catalog(), dense, samples.today) fails :too_large
  costly = Catalog { ..example_catalog(), blending_fee: Money.units(Int.max_value()) }
  expect quote(costly, example_request(), samples.today) fails :too_large
}

test "seeds that can't be counted are too large, whatever the stock" {
  catalog = rye_catalog([stocked(lot_of("A", 100), 0)])
  dense = Request { ..rye_request(1), seeds_per_square_meter: Int.max_value() }
  expect quote(catalog, dense, samples.today) fails :not_enough("Rye", 9223372036854775807, 0)
  expect quote(catalog, Request { ..dense, square_meters: 2 }, samples.today) fails :too_large
}

// Quotes 2 kg of live seed of one species.
fn quote_from(lots: [Lot]) -> Quote {
  catalog = Catalog { blending_fee: 5, species: Map.of_pairs([("Rye", species_of(lots))]) }
  quote(catalog, Request { ..example_request(), mix: Map.of_pairs([("Rye", 100)]) }, samples.today)
}

test "a bag of one species pays the fee too" { expect quote_from([lot_of("a", 10)]).price == 25 }

test "a purity of 0.85 means 0.85%" {
  var lot = lot_of("A", 100)
  lot.analysis.purity = 0.85
  priced = quote(rye_catalog([lot]), rye_request(100), samples.today)
  expect rows_of(priced) == ["A 11770.000 1177.00"]
  expect priced.price == 1177
}

test "a cost that's too large isn't mistaken for a lack of seed" {
  expect quote_from([lot_of("dear", 90_000_000_000_000_000)]) fails :too_large
  expect quote_from([lot_of("dead", 10, germination: 0)]) fails :no_usable_lot("Rye")
  expect quote_from([]) fails :no_usable_lot("Rye")
}

test "the price can reach the most that 64 bits hold, and no more" {
  most = Money.units(Int.max_value())
  at_limit = Catalog { ..example_catalog(), blending_fee: most - 99.09 }
  expect quote(at_limit, example_request(), samples.today).price == most
  over = Catalog { ..at_limit, blending_fee: most - 99.08 }
  expect quote(over, example_request(), samples.today) fails :too_large
}

// Quotes free seed of two species, each of which takes one step of its scale.
fn quote_steps(oak: Weight, rush: Weight) -> Quote {
  free = [lot_of("a", 0)]
  species = Map<Name, Species>.of_pairs([
    ("Oak", species_of(free, increment_grams: oak)),
    ("Rush", species_of(free, increment_grams: rush)),
  ])
  mix = Map<Name, Share>.of_pairs([("Oak", 50), ("Rush", 50)])
  request = Request { square_meters: 1, seeds_per_square_meter: 2, mix }
  quote(Catalog { blending_fee: 5, species }, request, samples.today)
}

test "the net weight can reach the most that 64 bits hold, and no more" {
  most = Grams.units(Int.max_value())
  expect quote_steps(most - 1, 1).label.net_weight == most
  expect quote_steps(most - 1, 1.001) fails :too_large
}

test "a mix of any size up to 200 species gets a price" {
  size = each(1..=200)
  names = List.filled_by(size, index => Name("Plant {index}"))
  plant = species_of([lot_of("a", 10)])
  catalog = Catalog { blending_fee: 5, species: Map.of(names, name => (name, plant)) }

  // The first species has what the others leave. Each 0.5% is 10 g, which costs 0.10.
  var mix = Map<Name, Share>.of(names, name => (name, 0.5))
  mix[names[0]] = Percent.units(10_000 - (size - 1) * 50)
  priced = quote(catalog, Request { ..example_request(), mix }, samples.today)
  expect priced.lines.size == size
  expect priced.price == 25
  expect priced.label.net_weight == 2000
}

// This is at every limit of ordinary.stet at once.
test "a square kilometer of the heaviest and dearest ordinary seed gets a price" {
  oak = Species { seeds_per_gram: 0.1, increment_grams: 100_000, lots: [lot_of("a", 50_000)] }
  catalog = Catalog { blending_fee: 1_000_000, species: Map.of_pairs([("Oak", oak)]) }
  request = Request {
    square_meters: 1_000_000,
    seeds_per_square_meter: 10_000,
    mix: Map.of_pairs([("Oak", 100)]),
  }

  priced = quote(catalog, request, samples.today)
  expect priced.label.net_weight == 100_000_000_000
  expect priced.price == 5_000_001_000_000
}

fn top_up_request(square_meters: Area = 500) -> Request {
  Request { ..example_request(), square_meters, top_up: true }
}

// Returns the price, the grams added and the money saved.
fn totals_of(priced: Quote) -> Text { "{priced.price} {priced.grams_added} {priced.money_saved}" }

test "the example's milkweed is topped up, and still shows the seeds that were asked for" {
  priced = quote(example_catalog(), top_up_request(), samples.today)
  expect rows_of(priced) == ["LB-26 335.000 19.77", "BS-26 24.900 2.24", "BM-26 100.000 74.00"]
  expect priced.lines[2].live_seeds == 10_000
  expect priced.lines[2].offers[0].per_kg == 740
  expect priced.label.net_weight == 459.9
  expect totals_of(priced) == "103.51 6.000 3.08"
  expect totals_of(quote_with([])) == "106.59 0.000 0.00"
}

test "only the rows that would cost less are raised" {
  smaller = quote(example_catalog(), top_up_request(350), samples.today)
  expect rows_of(smaller) == ["LB-26 250.000 14.75", "BS-26 17.400 1.57", "BM-26 66.000 54.12"]
  expect totals_of(smaller) == "77.94 15.000 1.23"

  unraised = quote(example_catalog(), top_up_request(400), samples.today)
  expect totals_of(unraised) == "86.72 0.000 0.00"
  expect unraised
    == quote(example_catalog(), Request { ..example_request(), square_meters: 400 }, samples.today)
}

test "a sale takes the raised weights out of stock" {
  sale =
    sell(example_catalog([("LB-26", "1000"), ("BM-26", "250")]), top_up_request(), samples.today)
  expect sale.quote.price == 103.51
  expect sale.catalog == example_catalog([("LB-26", "665"), ("BM-26", "150")])
}

test "a sale isn't topped up past the stock" {
  sale = sell(example_catalog([("BM-26", "99.999")]), top_up_request(), samples.today)
  expect totals_of(sale.quote) == "106.59 0.000 0.00"
  expect sale.catalog == example_catalog([("BM-26", "5.999")])
}

fn top_up_from(lots: [Lot], square_meters: Area) -> Quote {
  quote(rye_catalog(lots), rye_request(square_meters, top_up: true), samples.today)
}

test "a break that would cost the same isn't taken" {
  lots = [with_breaks(lot_of("B", 100), [(500, 80)])]
  expect rows_of(top_up_from(lots, 400)) == ["B 400.000 40.00"]
  expect rows_of(top_up_from(lots, 410)) == ["B 500.000 40.00"]
  expect totals_of(top_up_from(lots, 410)) == "40.00 90.000 1.00"
}

test "of several breaks the cheapest is taken, and on a tie the lighter" {
  expect rows_of(top_up_from([with_breaks(lot_of("B", 100), [(400, 80), (500, 60)])], 390))
    == ["B 500.000 30.00"]
  expect rows_of(top_up_from([with_breaks(lot_of("B", 100), [(400, 80), (500, 64)])], 390))
    == ["B 400.000 32.00"]
}

test "a mistyped break is taken as it stands" {
  priced = top_up_from([with_breaks(lot_of("A", 100), [(5000, 8)])], 410)
  expect rows_of(priced) == ["A 5000.000 40.00"]
  expect priced.bill().ends_with(" 40.00\nTopping up adds 4590.000 g and saves 1.00\n")
}

// Tops up from these lots, and then B, which costs 100.00, or 80.00 from 500 g.
fn top_up_with_b(lots: [Lot], square_meters: Area) -> Quote {
  top_up_from(lots + [with_breaks(lot_of("B", 100), [(500, 80)])], square_meters)
}

test "a lot that's no longer needed leaves the bill, the label and the sale" {
  catalog = rye_catalog([
    stocked(lot_of("A", 90, valid_through: "2027-03-01"), 80),
    with_breaks(lot_of("B", 100, valid_through: "2027-07-01"), [(500, 80)]),
  ])

  sale = sell(catalog, rye_request(490, top_up: true), samples.today)
  expect sale.quote.bill().lines() == [
    "Species       Live seeds     Weight  Per kg   Cost",
    "Rye                49000  500.000 g   80.00  40.00",
    "Blending fee                                  0.00",
    "Price                                        40.00",
    "Topping up adds 10.000 g and saves 8.20",
  ]

  expect sale.quote.label.ingredients.map(item => item.lot) == ["B"]
  expect sale.quote.label.sell_by() == date("2027-07-01")
  expect sale.catalog == catalog

  plain = quote(catalog, rye_request(490, top_up: false), samples.today)
  expect rows_of(plain) == ["A 80.000 7.20", "B 410.000 41.00"]
  expect plain.price == 48.20
}

test "a row is cut by what another gains, and the saving is shown though no weight is added" {
  priced = top_up_with_b([stocked(lot_of("A", 10), 300)], 750)
  expect rows_of(priced) == ["A 250.000 2.50", "B 500.000 40.00"]
  expect priced.lines[0].cost == 42.50
  expect priced.bill().ends_with(" 42.50\nTopping up adds 0.000 g and saves 5.50\n")
}

test "a row isn't cut so far that losing its break costs more" {
  (from_grams, row, totals) = each<(Weight, Str, Str)>(
    (280, "A 280.000 2.80", "42.80 30.000 5.20"),
    (300, "A 300.000 3.00", "43.00 50.000 5.00"),
  )

  price = PriceList { per_kg: 50, breaks: [QuantityBreak { from_grams, per_kg: 10 }] }
  priced = top_up_with_b([Lot { ..stocked(lot_of("A", 0), 300), price }], 750)
  expect rows_of(priced) == [row, "B 500.000 40.00"]
  expect totals_of(priced) == totals
}

test "cutting poorer seed makes the bag lighter" {
  priced = top_up_with_b([stocked(lot_of("A", 8, germination: 50), 300)], 600)
  expect rows_of(priced) == ["A 200.000 1.60", "B 500.000 40.00"]
  expect totals_of(priced) == "41.60 -50.000 5.80"
  expect priced.bill().ends_with("\nTopping up removes 50.000 g and saves 5.80\n")
}

test "rows are cut from the last to the first" {
  priced = top_up_with_b([stocked(lot_of("C", 5), 120), stocked(lot_of("A", 10), 60)], 600)
  expect rows_of(priced) == ["C 100.000 0.50", "B 500.000 40.00"]
  expect totals_of(priced) == "40.50 0.000 2.70"
}

test "a raised row can be cut below its first weight" {
  lots = [
    stocked(with_breaks(lot_of("A", 10, germination: 20), [(100, 7)]), 100),
    stocked(with_breaks(lot_of("B", 100), [(500, 80)]), 500),
  ]

  plain = quote(rye_catalog(lots), rye_request(505), samples.today)
  expect rows_of(plain) == ["A 80.000 0.80", "B 490.000 49.00"]
  expect plain.price == 49.80

  priced = top_up_from(lots, 505)
  expect rows_of(priced) == ["A 30.000 0.30", "B 500.000 40.00"]
  expect priced.bill().ends_with(" 40.30\nTopping up removes 40.000 g and saves 9.50\n")
}

test "one species can get lighter while another gets heavier" {
  lot_a = lot_of("A", 8, germination: 50)
  rye_b = with_breaks(lot_of("B", 100), [(500, 80)])
  oat_b = with_breaks(lot_of("B", 100), [(620, 80)])
  var catalog = rye_catalog([stocked(lot_a, 300), stocked(rye_b, 1000)])
  catalog.species["Oat"] = species_of([stocked(oat_b, 1000)], increment_grams: 10)
  mix = Map<Name, Share>.of_pairs([("Rye", 50), ("Oat", 50)])

  sale = sell(catalog, Request { ..rye_request(1200, top_up: true), mix }, samples.today)
  expect rows_of(sale.quote) == ["A 200.000 1.60", "B 500.000 40.00", "B 620.000 49.60"]
  expect sale.quote.bill().ends_with(" 91.20\nTopping up removes 30.000 g and saves 16.20\n")
  expect sale.catalog.species["Rye"].lots == [stocked(lot_a, 100), stocked(rye_b, 500)]
  expect sale.catalog.species["Oat"].lots == [stocked(oat_b, 380)]
}

// README.md gives this example.
test "topping up can reach a split that's much cheaper than any that's tried without it" {
  lots = [stocked(lot_of("A", 49), 200), stocked(with_breaks(lot_of("B", 100), [(900, 50)]), 900)]
  priced = top_up_from(lots, 1000)
  expect rows_of(priced) == ["A 100.000 4.90", "B 900.000 45.00"]
  expect totals_of(priced) == "49.90 0.000 39.90"

  plain = quote(rye_catalog(lots), rye_request(1000, top_up: false), samples.today)
  expect rows_of(plain) == ["A 200.000 9.80", "B 800.000 80.00"]
  expect plain.price == 89.80
}

test "a lot that wasn't chosen isn't reconsidered" {
  priced = top_up_from([lot_of("A", 90), with_breaks(lot_of("B", 100), [(500, 80)])], 450)
  expect rows_of(priced) == ["A 450.000 40.50"]
}

// Tops up two species, each of which takes 10 g at 100.00, and is free from the weight given.
fn top_up_to(oak: Weight, rush: Weight) -> Quote {
  species = Map<Name, Species>.of([("Oak", oak), ("Rush", rush)], ((name, free_from)) => {
    (name, species_of([with_breaks(lot_of("B", 100), [(free_from, 0)])], increment_grams: 0.001))
  })

  mix = Map<Name, Share>.of_pairs([("Oak", 50), ("Rush", 50)])
  request = Request { square_meters: 20, seeds_per_square_meter: 100, mix, top_up: true }
  quote(Catalog { blending_fee: 5, species }, request, samples.today)
}

test "a bag that would be too heavy to hold isn't topped up, and still gets its price" {
  most = Grams.units(Int.max_value())
  expect totals_of(top_up_to(most - 20, 20)) == "5.00 {most - 20} 2.00"
  expect totals_of(top_up_to(most - 20, 20.001)) == "7.00 0.000 0.00"
}

test "nor is one that would only fit once it was cut" {
  most = Grams.units(Int.max_value())
  lots = [stocked(lot_of("A", 90), 80), with_breaks(lot_of("B", 100), [(most - 10, 0)])]
  expect totals_of(top_up_from(lots, 490)) == "48.20 0.000 0.00"
}

test "a price that's too large without topping up is refused with it too" {
  costly = Catalog { ..example_catalog(), blending_fee: Money.units(Int.max_value()) - 99.08 }
  expect quote(costly, top_up_request(), samples.today) fails :too_large
}
