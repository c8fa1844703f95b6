// Values that the tests of several modules share.
import json { Json }
import time { Date }
import ./catalog { Analysis, Catalog, Lot, Species }
import ./prices { PriceList, QuantityBreak }
import ./quotes { Quote }
import ./request { Request }
import ./units { Area, Portion, Price, Stock, Weight }

pub fn date(text: Str) -> Date { Date.read(text) else panic("that's a date") }

pub const today = Date { year: 2027, month: 1, day: 7 }

// A lot whose test is current unless the dates say otherwise.
pub fn lot_of(
  id: Str,
  per_kg: Price,
  germination: Portion = 100,
  tested_on: Str = "2026-10-01",
  valid_through: Str = "2027-06-30",
  purity: Portion = 100,
) -> Lot {
  analysis = Analysis {
    purity,
    germination,
    tested_on: date(tested_on),
    valid_through: date(valid_through),
  }

  Lot { id, analysis, price: PriceList { per_kg } }
}

// Gives the lot breaks from these weights, at these rates.
pub fn with_breaks(lot: Lot, tiers: [(Weight, Price)]) -> Lot {
  breaks = tiers.map(((from_grams, per_kg)) => QuantityBreak { from_grams, per_kg })
  Lot { ..lot, price: PriceList { ..lot.price, breaks } }
}

pub fn stocked(lot: Lot, grams: Stock) -> Lot { Lot { ..lot, stock_grams: grams } }

// A species with 100 seeds to the gram.
pub fn species_of(lots: [Lot], increment_grams: Weight = 1) -> Species {
  Species { seeds_per_gram: 100, increment_grams, lots }
}

// The rye of the worked cases, which is weighed in steps of 10 g and sold with no fee.
pub fn rye(lots: [Lot]) -> Species { species_of(lots, increment_grams: 10) }

pub fn rye_catalog(lots: [Lot]) -> Catalog {
  Catalog { blending_fee: 0, species: Map.of_pairs([("Rye", rye(lots))]) }
}

// This takes a gram of live seed to the square meter.
pub fn rye_request(square_meters: Area, top_up: Bool = false) -> Request {
  Request { square_meters, seeds_per_square_meter: 100, mix: Map.of_pairs([("Rye", 100)]), top_up }
}

// The example that README.md shows.
pub const catalog_json: Str = embed "../example/catalog.json"
pub const request_json: Str = embed "../example/request.json"

// Returns the example catalog's JSON, with these grams in stock of the lots that are named.
pub fn example_with(stocks: [(Str, Str)]) -> Text {
  var text = Text(catalog_json)
  for (id, grams) in stocks {
    text = text.replace("\"{id}\",", "\"{id}\", \"stock_grams\": {grams},")
  }

  text
}

pub fn example_catalog(stocks: [(Str, Str)] = []) -> Catalog {
  json.decode_strict<Catalog>(example_with(stocks))
}

pub fn example_request() -> Request { json.decode_strict<Request>(request_json) }

// Returns the lot, the weight and the cost of each row.
pub fn rows_of(priced: Quote) -> List<Text> {
  priced.lines
    .flat_map(line => line.offers)
    .map(offer => "{offer.lot.id} {offer.weight} {offer.cost}")
}

// Returns why the text isn't a T.
pub fn json_error<T: Json + Owned>(text: Str) -> Text {
  _ = json.decode_strict<T>(text) catch e { return "{e}" }
  "accepted"
}
