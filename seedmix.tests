// Worked cases of whole quotes and sales. Those with `top_up` are in src/topped_up_quotes.tests.
import ./src/samples {
  date, example_catalog, example_request, lot_of, rows_of, rye_catalog, rye_request, species_of,
  stocked,
}

// Quotes the example, with these grams in stock of the lots that are named.
fn quote_with(stocks: [(Str, Str)]) -> Quote {
  quote(example_catalog(stocks), example_request(), samples.today)
}

// Quotes 2 kg of live seed of one species.
fn quote_from(lots: [Lot]) -> Quote {
  catalog = Catalog { blending_fee: 5, species: Map.of_pairs([("Rye", species_of(lots))]) }
  quote(catalog, Request { ..example_request(), mix: Map.of_pairs([("Rye", 100)]) }, samples.today)
}

// Quotes free seed of two species, each of which takes one step of its scale.
fn quote_steps(oak: Weight, rush: Weight) -> Quote {
  free = [lot_of("a", 0)]
  species = Map<Name, Species>.of_pairs([
    ("Oak", species_of(free, increment_grams: oak)),
    ("Rush", species_of(free, increment_grams: rush)),
  ])
  mix = Map<Name, Share>.of_pairs([("Oak", 50), ("Rush", 50)])
  request = Request { square_meters: 1, seeds_per_square_meter: 2, mix }
  quote(Catalog { blending_fee: 5, species }, request, samples.today)
}

// Prices.

// These were worked out by hand:
//   120,000 / (530 × 0.85 × 0.80)    = 332.96 g, so 335 g at 59.00 = 19.765
//   70,000 / (3250 × 0.985 × 0.88)   = 24.85 g, so 24.9 g at 90.00 = 2.241
//   10,000 / (150 × 0.9625 × 0.74)   = 93.60 g, so 94 g at 820.00 = 77.08
test "the example meadow" {
  priced = quote(example_catalog(), example_request(), samples.today)
  expect rows_of(priced) == ["LB-26 335.000 19.77", "BS-26 24.900 2.24", "BM-26 94.000 77.08"]
  expect priced.price == 106.59
  expect priced.label.net_weight == 453.9
  expect priced.label.sell_by() == date("2027-07-31")
}

test "without top_up, a weight isn't raised to a break, even where the bag would cost less" {
  under = Request { ..example_request(), square_meters: 528 }
  expect quote(example_catalog(), under, samples.today).price == 112
  expect quote(example_catalog(), Request { ..under, square_meters: 533 }, samples.today).price
    == 104.84
}

test "a bag of one species pays the fee too" { expect quote_from([lot_of("a", 10)]).price == 25 }

test "a purity of 0.85 means 0.85%" {
  priced = quote(rye_catalog([lot_of("A", 100, purity: 0.85)]), rye_request(100), samples.today)
  expect rows_of(priced) == ["A 11770.000 1177.00"]
  expect priced.price == 1177
}

test "a mix of any size up to 200 species gets a price" {
  size = each(1..=200)
  names = List.filled_by(size, index => Name("Plant {index}"))
  plant = species_of([lot_of("a", 10)])
  catalog = Catalog { blending_fee: 5, species: Map.of(names, name => (name, plant)) }

  // The first species has what the others leave. Each 0.5% is 10 g, which costs 0.10.
  var mix = Map<Name, Share>.of(names, name => (name, 0.5))
  mix[names[0]] = Percent.units(10_000 - (size - 1) * 50)
  priced = quote(catalog, Request { ..example_request(), mix }, samples.today)
  expect priced.lines.size == size
  expect priced.price == 25
  expect priced.label.net_weight == 2000
}

// Stock and sales.

test "stock that's just enough changes nothing" {
  priced = quote_with([("LB-26", "335")])
  unlimited = quote_with([])
  expect (priced.bill(), priced.label.text()) == (unlimited.bill(), unlimited.label.text())
}

test "a milligram less splits the species, and each lot has a row on the bill and the label" {
  priced = quote_with([("LB-26", "334.999")])
  expect priced.bill().lines() == [
    "Species             Live seeds     Weight  Per kg    Cost",
    "Little bluestem         120000   10.000 g   42.00    0.42",
    "Little bluestem                 330.000 g   59.00   19.47",
    "Black-eyed Susan         70000   24.900 g   90.00    2.24",
    "Butterfly milkweed       10000   94.000 g  820.00   77.08",
    "Blending fee                                         7.50",
    "Price                                              106.71",
  ]

  expect priced.label.text().lines() == [
    "Custom meadow mix for 500 m²",
    "Species             Lot       Weight  Of bag  Purity  Germination  Tested",
    "Little bluestem     LB-25   10.000 g   2.18%  60.00%       55.00%  2026-09-14",
    "Little bluestem     LB-26  330.000 g  71.91%  85.00%       80.00%  2026-11-02",
    "Black-eyed Susan    BS-26   24.900 g   5.43%  98.50%       88.00%  2026-10-19",
    "Butterfly milkweed  BM-26   94.000 g  20.48%  96.25%       74.00%  2026-12-01",
    "Net weight                 458.900 g",
    "Sell by 2027-06-30",
  ]
}

test "two lots' weights don't count together toward a break" {
  priced = quote_with([("LB-26", "203")])
  expect rows_of(priced)[..2] == ["LB-25 275.000 11.55", "LB-26 200.000 13.60"]
  expect priced.lines[0].offers[1].per_kg == 68
  expect priced.lines[0].cost == 25.15
  expect priced.price == 111.97
}

test "less than an increment can't be sold" {
  priced = quote_with([("LB-26", "4.999")])
  expect rows_of(priced) == ["LB-25 690.000 28.98", "BS-26 24.900 2.24", "BM-26 94.000 77.08"]
  expect priced.price == 115.80
}

test "each sale lowers the stock, until there's too little" {
  stock = example_catalog([("LB-25", "1000"), ("LB-26", "600"), ("BM-26", "200")])
  first = sell(stock, example_request(), samples.today)
  expect first.quote.price == 106.59
  expect first.catalog == example_catalog([("LB-25", "1000"), ("LB-26", "265"), ("BM-26", "106")])

  second = sell(first.catalog, example_request(), samples.today)
  expect second.quote.price == 108.55
  expect rows_of(second.quote)[..2] == ["LB-25 145.000 6.09", "LB-26 265.000 15.64"]
  expect second.catalog == example_catalog([("LB-25", "855"), ("LB-26", "0"), ("BM-26", "12")])

  expect sell(second.catalog, example_request(), samples.today) fails :not_enough(
    "Butterfly milkweed",
    10_000,
    1282,
  )
}

test "a sale leaves less than an increment in stock" {
  sale = sell(example_catalog([("LB-26", "334.999")]), example_request(), samples.today)
  expect sale.catalog == example_catalog([("LB-26", "4.999")])
}

// Refusals.

test "a species that the catalog doesn't have is named" {
  request = Request { ..example_request(), mix: Map.of_pairs([("Kudzu", 100)]) }
  expect quote(example_catalog(), request, samples.today) fails :unknown_species("Kudzu")
}

test "the whole mix is refused once one species' last test has expired" {
  expect quote(example_catalog(), example_request(), date("2027-07-31")).price == 106.59
  expect quote(example_catalog(), example_request(), date("2027-08-01")) fails :no_usable_lot(
    "Black-eyed Susan"
  )
}

test "a species with too little stock is refused, with the seeds wanted and on hand" {
  expect quote_with([("LB-26", "203"), ("LB-25", "100")]) fails :not_enough(
    "Little bluestem",
    120_000,
    89_570,
  )
  expect quote_with([("BS-24", "1000"), ("BS-26", "0")]) fails :not_enough(
    "Black-eyed Susan",
    70_000,
    0,
  )
}

test "a refusal is about the first species with a problem, whichever kind it is" {
  catalog = example_catalog([("BM-26", "0")])
  mix = Map<Name, Share>.of_pairs([("Butterfly milkweed", 50), ("Kudzu", 50)])
  expect quote(catalog, Request { ..example_request(), mix }, samples.today) fails :not_enough(
    "Butterfly milkweed",
    100_000,
    0,
  )
  expect quote(catalog, example_request(), date("2027-08-01")) fails :no_usable_lot(
    "Black-eyed Susan"
  )
}

// The limits of 64 bits.

test "a count or a price that's too large to hold is refused" {
  dense = Request { ..example_request(), seeds_per_square_meter: Int.max_value() }
  expect quote(example_catalog(), dense, samples.today) fails :too_large
  costly = Catalog { ..example_catalog(), blending_fee: Money.units(Int.max_value()) }
  expect quote(costly, example_request(), samples.today) fails :too_large
}

test "seeds that can't be counted are too large, whatever the stock" {
  catalog = rye_catalog([stocked(lot_of("A", 100), 0)])
  dense = Request { ..rye_request(1), seeds_per_square_meter: Int.max_value() }
  expect quote(catalog, dense, samples.today) fails :not_enough("Rye", 9223372036854775807, 0)
  expect quote(catalog, Request { ..dense, square_meters: 2 }, samples.today) fails :too_large
}

test "a cost that's too large isn't mistaken for a lack of seed" {
  expect quote_from([lot_of("dear", 90_000_000_000_000_000)]) fails :too_large
  expect quote_from([lot_of("dead", 10, germination: 0)]) fails :no_usable_lot("Rye")
  expect quote_from([]) fails :no_usable_lot("Rye")
}

test "the price can reach the most that 64 bits hold, and no more" {
  most = Money.units(Int.max_value())
  at_limit = Catalog { ..example_catalog(), blending_fee: most - 99.09 }
  expect quote(at_limit, example_request(), samples.today).price == most
  over = Catalog { ..at_limit, blending_fee: most - 99.08 }
  expect quote(over, example_request(), samples.today) fails :too_large
}

test "the net weight can reach the most that 64 bits hold, and no more" {
  most = Grams.units(Int.max_value())
  expect quote_steps(most - 1, 1).label.net_weight == most
  expect quote_steps(most - 1, 1.001) fails :too_large
}

// This is at every limit of ordinary.stet at once.
test "a square kilometer of the heaviest and dearest ordinary seed gets a price" {
  oak = Species { seeds_per_gram: 0.1, increment_grams: 100_000, lots: [lot_of("a", 50_000)] }
  catalog = Catalog { blending_fee: 1_000_000, species: Map.of_pairs([("Oak", oak)]) }
  request = Request {
    square_meters: 1_000_000,
    seeds_per_square_meter: 10_000,
    mix: Map.of_pairs([("Oak", 100)]),
  }

  priced = quote(catalog, request, samples.today)
  expect priced.label.net_weight == 100_000_000_000
  expect priced.price == 5_000_001_000_000
}
