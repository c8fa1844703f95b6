// Values that the tests of several modules share.
import time { Date }
import ./catalog { Analysis, Lot, Species }
import ./prices { PriceList, QuantityBreak }
import ./units { Portion, Price, Stock, Weight }

pub fn date(text: Str) -> Date { Date.read(text) else panic("that's a date") }

pub const today = Date { year: 2027, month: 1, day: 7 }

// A lot of pure seed, whose test is current unless the dates say otherwise.
pub fn lot_of(
  id: Str,
  per_kg: Price,
  germination: Portion = 100,
  tested_on: Str = "2026-10-01",
  valid_through: Str = "2027-06-30",
) -> Lot {
  analysis = Analysis {
    purity: 100,
    germination,
    tested_on: date(tested_on),
    valid_through: date(valid_through),
  }

  Lot { id, analysis, price: PriceList { per_kg } }
}

// A lot at 100.00, with breaks from these weights at these rates.
pub fn lot_with_breaks(tiers: [(Weight, Price)]) -> Lot {
  breaks = tiers.map(((from_grams, per_kg)) => QuantityBreak { from_grams, per_kg })
  Lot { ..lot_of("B", 100), price: PriceList { per_kg: 100, breaks } }
}

pub fn stocked(lot: Lot, grams: Stock) -> Lot { Lot { ..lot, stock_grams: grams } }

// A species with 100 seeds to the gram, which is weighed in whole grams.
pub fn species_of(lots: [Lot]) -> Species {
  Species { seeds_per_gram: 100, increment_grams: 1, lots }
}

const example_json: Str = embed "../example/catalog.json"

// Returns the example catalog's JSON, with these grams in stock of the lots that are named.
pub fn example_with(stocks: [(Str, Str)]) -> Text {
  var text = Text(example_json)
  for (id, grams) in stocks {
    text = text.replace("\"{id}\",", "\"{id}\", \"stock_grams\": {grams},")
  }

  text
}
