// The library's entry points: `quote` prices a request from a catalog, and `sell` also lowers the
// catalog's stock.

pub module

import time { Date }
import ./src/catalog
import ./src/label
import ./src/mix_rules { is_best_mix, is_supplied_mix }
import ./src/offers
import ./src/plain_quotes { plain_quote }
import ./src/prices
import ./src/quotes
import ./src/refusals
import ./src/request
import ./src/sales { is_lowered, is_within_stock }
import ./src/top_up_rules { has_nothing_to_cut, is_topped_up, plain_bag_has_nothing_to_cut }
import ./src/top_ups { top_up }
import ./src/units
import ./src/within_stock { bag_is_within_stock }

// Prices the mix for a sale on `today`. If any species can't be supplied, it fails with a Refusal
// and doesn't price the rest, since that would be a different meadow.
pub fn quote(catalog: Catalog, request: Request, today: Date) -> Quote fails Refusal {
  claim terminates
  claim never panics
  claim if succeeds { is_supplied_mix(result.lines, catalog, request, today) }
  claim if succeeds and not request.top_up {
    is_best_mix(result.lines, catalog, request, today)
      and result.grams_added == 0
      and result.money_saved == 0
  }

  claim if succeeds { result.blending_fee == catalog.blending_fee }
  claim if succeeds { result.label.square_meters == request.square_meters }

  // Nobody is sent expired seed.
  claim if succeeds {
    every line in result.lines {
      every offer in line.offers { today <= offer.lot.analysis.valid_through }
    }
  }

  // Nobody pays for seed that the meadow could do without.
  claim if succeeds { has_nothing_to_cut(result.lines, catalog) }

  // Nobody is promised seed that isn't there.
  claim if succeeds { is_within_stock(result.label, catalog) }

  claim if succeeds {
    plain_quote(catalog, request, today) returns least
      and if request.top_up { is_topped_up(result, least, catalog) } else { result == least }
  }

  // So it's refused only for the true reasons that `plain_quote` claims.
  claim if fails refusal {
    plain_quote(catalog, request, today) fails same and same == refusal
  }

  plain = plain_quote(catalog, request, today)
  proof plain_bag_has_nothing_to_cut(plain.lines, catalog, request, today)
  priced = if request.top_up { top_up(plain, catalog, proof_only(today)) } else { plain }
  proof bag_is_within_stock(priced.lines, priced.label, catalog, request, today)
  priced
}

// `catalog` is the one that's left after the sale.
pub data Sale { quote: Quote, catalog: Catalog }

// Quotes the mix, and lowers each lot's stock by its weight on the label. Saving the new catalog is
// up to the caller.
pub fn sell(catalog: Catalog, request: Request, today: Date) -> Sale fails Refusal {
  claim never panics
  claim succeeds == (quote(catalog, request, today) returns _)
  claim if succeeds { result.quote == quote(catalog, request, today) }
  claim if succeeds { is_lowered(result.catalog, catalog, result.quote.label) }

  priced = quote(catalog, request, today)
  Sale { catalog: sales.catalog_after(catalog, priced.label), quote: priced }
}

// What a caller passes in.
pub type Catalog = catalog.Catalog
pub type Species = catalog.Species
pub type Lot = catalog.Lot
pub type Analysis = catalog.Analysis
pub type Name = catalog.Name
pub type PriceList = prices.PriceList
pub type QuantityBreak = prices.QuantityBreak
pub type Request = request.Request
pub type Share = request.Share

// What a caller gets back.
pub type Quote = quotes.Quote
pub type Line = quotes.Line
pub type Offer = offers.Offer
pub type Label = label.Label
pub type Ingredient = label.Ingredient
pub type Refusal = refusals.Refusal

// The quantities in both.
pub type Grams = units.Grams
pub type Weight = units.Weight
pub type Stock = units.Stock
pub type Percent = units.Percent
pub type Portion = units.Portion
pub type PerGram = units.PerGram
pub type SeedsPerGram = units.SeedsPerGram
pub type SeedCount = units.SeedCount
pub type Money = units.Money
pub type Price = units.Price
pub type SquareMeters = units.SquareMeters
pub type Area = units.Area
