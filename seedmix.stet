// The library's entry points: `quote` prices a request from a catalog, and `sell` also lowers the
// catalog's stock.

pub module

part src/row_facts

import time { Date }
import unicode
import ./src/catalog
import ./src/label
import ./src/offers { are_enough }
import ./src/plans { is_good_fill, is_too_large_to_fill }
import ./src/prices
import ./src/request { is_asked_for }
import ./src/sales { is_lowered, is_within_stock }
import ./src/stock { falls_short, has_enough, live_in }
import ./src/top_up_rules {
  are_cheapest, raised_and_cut, beats_heavier_rows, has_nothing_to_cut, is_cheapest, is_no_dearer,
  is_topped_up, plain_bag_has_nothing_to_cut,
}
import ./src/top_ups { has_no_cheaper_cut, is_cheapest_from, weight_of }
import ./src/units
import ./src/within_stock { bag_is_within_stock }

// What a caller passes in.
pub type Catalog = catalog.Catalog
pub type Species = catalog.Species
pub type Lot = catalog.Lot
pub type Analysis = catalog.Analysis
pub type Name = catalog.Name
pub type PriceList = prices.PriceList
pub type QuantityBreak = prices.QuantityBreak
pub type Request = request.Request
pub type Share = request.Share

// The parts of a quote.
pub type Offer = offers.Offer
pub type Label = label.Label
pub type Ingredient = label.Ingredient

// The quantities in both.
pub type Grams = units.Grams
pub type Weight = units.Weight
pub type Stock = units.Stock
pub type Percent = units.Percent
pub type Portion = units.Portion
pub type PerGram = units.PerGram
pub type SeedsPerGram = units.SeedsPerGram
pub type SeedCount = units.SeedCount
pub type Money = units.Money
pub type Price = units.Price
pub type SquareMeters = units.SquareMeters
pub type Area = units.Area

// One species of the mix: the live seeds that were asked for, and how they're supplied. There's an
// offer for each lot that's used, in the catalog's order, and `cost` is their total.
pub data Line { species: Name, live_seeds: SeedCount, offers: List<Offer>, cost: Price }

// `grams_added` and `money_saved` are what topping up did to the net weight and the price.
// `grams_added` is negative if the bag got lighter.
pub type Quote {
  pub readonly lines: List<Line>,
  pub readonly blending_fee: Money,
  pub readonly price: Money,
  pub readonly label: Label,
  pub readonly grams_added: Grams = 0,
  pub readonly money_saved: Money = 0,
}
  claim @price.units == @lines.sum(line => line.cost.units) + @blending_fee.units
  claim every line in @lines {
    line.cost.units == line.offers.sum(offer => offer.cost.units)
  }

  // The label lists just what's charged for.
  claim @label.ingredients == @lines.flat_map(line => charged_for(line))

internal spec fn charged_for(line: Line) -> List<Ingredient> {
  line.offers.map(offer => Ingredient {
    species: line.species,
    lot: offer.lot.id,
    analysis: offer.lot.analysis,
    weight: offer.weight,
  })
}

fn Line.ingredients(self) -> List<Ingredient> {
  @offers.map(offer => Ingredient {
    species: @species,
    lot: offer.lot.id,
    analysis: offer.lot.analysis,
    weight: offer.weight,
  })
}

pub type Refusal =
  | unknown_species(Name)
  | no_usable_lot(Name)
  | not_enough(species: Name, wanted: SeedCount, on_hand: Int)  // These count live seeds.
  | too_large

pub Refusal is Shown {
  fn text(self) -> LogLine {
    match self {
      :unknown_species(name) => "{name} isn't in the catalog"
      :no_usable_lot(name) => "no lot of {name} has a current test and can supply the live seed"
      :not_enough(name, wanted, on_hand) =>
        "not enough {name} in stock: {wanted} live seeds wanted, {on_hand} on hand"
      :too_large => "the mix is too large to count, weigh or price"
    }
  }
}

// Whether the line supplies this share of the request, for no more than any single lot would.
internal spec fn is_best(
  line: Line,
  share: Share,
  catalog: Catalog,
  request: Request,
  today: Date,
) -> Bool {
  species = catalog.species.get(line.species) else return false
  is_asked_for(request, share, line.live_seeds)
    and is_good_fill(line.offers, line.cost.units, species, line.live_seeds, today)
}

// Whether there's a line for each requested species, in the request's order, and each is the best.
internal spec fn is_best_mix(
  lines: [Line],
  catalog: Catalog,
  request: Request,
  today: Date,
) -> Bool {
  lines.map(line => line.species) == request.mix.keys() and every line in lines {
    request.mix.get(line.species) is some(share) and is_best(line, share, catalog, request, today)
  }
}

spec fn is_supplied(line: Line, catalog: Catalog, today: Date) -> Bool {
  species = catalog.species.get(line.species) else return false
  are_enough(line.offers, line.cost.units, species, line.live_seeds, today)
}

// It's `is_best_mix`, for lines that may hold more seed than they have to.
internal spec fn is_supplied_mix(
  lines: [Line],
  catalog: Catalog,
  request: Request,
  today: Date,
) -> Bool {
  lines.map(line => line.species) == request.mix.keys() and every line in lines {
    request.mix.get(line.species) is some(share)
      and is_asked_for(request, share, line.live_seeds)
      and is_supplied(line, catalog, today)
  }
}

// Whether each of the species' lots is expired, not yet tested, or without any live seed.
internal spec fn is_unavailable(species: Species, today: Date) -> Bool {
  every lot in species.lots {
    today > lot.analysis.valid_through
      or today < lot.analysis.tested_on
      or lot.analysis.purity == 0
      or lot.analysis.germination == 0
  }
}

// Whether this share's seeds don't fit in 64 bits, or they're in stock and their weight or cost
// doesn't.
internal spec fn is_share_too_large(
  species: Species,
  share: Share,
  request: Request,
  today: Date,
) -> Bool {
  every seeds: SeedCount {
    if is_asked_for(request, share, seeds) {
      has_enough(species, seeds, today) and is_too_large_to_fill(species, seeds, today)
    }
  }
}

// Whether the price or the net weight of these lines doesn't fit in 64 bits.
internal spec fn is_bag_too_large(lines: [Line], blending_fee: Price) -> Bool {
  lines.sum(line => line.cost.units) + blending_fee.units > Int.max_value()
    or lines.sum(line => line.offers.sum(offer => offer.weight.units)) > Int.max_value()
}

// Whether a species that has a usable lot is too large by itself, or all of them are together.
internal spec fn is_too_large(catalog: Catalog, request: Request, today: Date) -> Bool {
  one_is = any name, share in request.mix {
    catalog.species.get(name) is some(species)
      and not is_unavailable(species, today)
      and is_share_too_large(species, share, request, today)
  }

  one_is or any lines: List<Line> {
    is_best_mix(lines, catalog, request, today) and is_bag_too_large(lines, catalog.blending_fee)
  }
}

fn line_for(name: Name, share: Share, catalog: Catalog, request: Request, today: Date) -> Line {
  claim if succeeds {
    result.species == name and is_best(result, share, catalog, request, today)
  }

  claim if fails :unknown_species(named) { named == name and not catalog.species.has(name) }
  claim if fails :no_usable_lot(named) {
    named == name and catalog.species.get(name) is some(species) and is_unavailable(species, today)
  }

  claim if fails :not_enough(named, wanted, on_hand) {
    named == name
      and is_asked_for(request, share, wanted)
      and catalog.species.get(name) is some(species)
      and not is_unavailable(species, today)
      and falls_short(species, wanted, on_hand, today)
  }

  claim if fails :too_large {
    catalog.species.get(name) is some(species)
      and not is_unavailable(species, today)
      and is_share_too_large(species, share, request, today)
  }

  species = catalog.species.get(name) else fail Refusal.unknown_species(name)
  if not species.lots.any(lot => lot.is_usable(today)) { fail Refusal.no_usable_lot(name) }
  live_seeds = request.seeds_for(share) else fail Refusal.too_large
  if stock.too_few_on_hand(species, live_seeds, today) is some(on_hand) {
    fail Refusal.not_enough(name, live_seeds, on_hand)
  }

  (used, cost) = plans.fill(species, live_seeds, today) else fail Refusal.too_large
  Line { species: name, live_seeds, offers: used, cost }
}

proof fn net_weight_by_lines(lines: [Line]) {
  claim lines.flat_map(line => charged_for(line)).sum(item => item.weight.units)
    == lines.sum(line => line.offers.sum(offer => offer.weight.units))

  if lines.size > 0 { net_weight_by_lines(lines[..lines.size - 1]) }
}

// If this is merged into its caller, no proof is found that `quote` returns.
fn lines_for(catalog: Catalog, request: Request, today: Date) -> List<Line> {
  claim if succeeds { is_best_mix(result, catalog, request, today) }
  claim if succeeds { are_few_rows(result) and are_whole_lines(result) }
  claim if fails :unknown_species(name) { request.mix.has(name) and not catalog.species.has(name) }

  lines = request.mix.keys().map(name => line_for(name, request.mix[name], catalog, request, today))
  proof rows_are_few(lines, catalog, request, today)
  lines
}

fn ingredients_of(lines: [Line]) -> List<Ingredient> {
  // This is `are_few_rows`, which has to be written out to show that the list has room.
  proved require lines.size <= 10_000 and lines.all(line => line.offers.size <= 1 << 32)
  claim result == lines.flat_map(line => charged_for(line))

  lines.flat_map(line => line.ingredients())
}

// Returns none if the price or the net weight is too large.
fn Quote.of(take lines: List<Line>, blending_fee: Price, square_meters: Area) -> Quote? {
  proved require are_few_rows(lines) and are_whole_lines(lines)
  claim (result is none) == is_bag_too_large(old lines, blending_fee)
  claim if result is some(priced) {
    priced.lines == old lines
      and priced.blending_fee == blending_fee
      and priced.label.square_meters == square_meters
      and priced.label.net_weight.units
        == priced.lines.sum(line => line.offers.sum(offer => offer.weight.units))
      and priced.grams_added == 0
      and priced.money_saved == 0
  }

  proof sum_bounds(lines, line => line.cost.units, 0, Int.max_value())
  price = Money.units(try Int.of(lines.sum(line => i128(line.cost.units)) + blending_fee.units))
  ingredients = ingredients_of(lines)
  proof net_weight_by_lines(lines)
  Quote { lines, blending_fee, price, label: try Label.of(square_meters, ingredients) }
}

// Prices the least seed that's enough, whatever the request says about topping up.
fn plain_quote(catalog: Catalog, request: Request, today: Date) -> Quote fails Refusal {
  claim terminates
  claim never panics
  claim if succeeds { is_best_mix(result.lines, catalog, request, today) }
  claim if succeeds { result.blending_fee == catalog.blending_fee }
  claim if succeeds { result.label.square_meters == request.square_meters }
  claim if succeeds { result.grams_added == 0 and result.money_saved == 0 }

  // A mix is refused only for a true reason, so one that can be supplied gets a price.
  claim if fails :unknown_species(name) { request.mix.has(name) and not catalog.species.has(name) }
  claim if fails :no_usable_lot(name) {
    request.mix.has(name)
      and catalog.species.get(name) is some(species)
      and is_unavailable(species, today)
  }

  claim if fails :not_enough(name, wanted, on_hand) {
    request.mix.get(name) is some(share)
      and is_asked_for(request, share, wanted)
      and catalog.species.get(name) is some(species)
      and not is_unavailable(species, today)
      and falls_short(species, wanted, on_hand, today)
  }

  claim if fails :too_large { is_too_large(catalog, request, today) }

  lines = lines_for(catalog, request, today)
  Quote.of(lines, catalog.blending_fee, request.square_meters) else fail Refusal.too_large
}

fn Line.topped_up(self, species: Species, today: ProofOnly<Date>) -> Line {
  proved require are_enough(@offers, @cost.units, species, @live_seeds, today)
  claim never panics
  claim are_enough(result.offers, result.cost.units, species, @live_seeds, today)
  claim is_cheapest(result, self, species) and is_no_dearer(result, self)

  raised = @offers.map(offer => top_ups.topped_up(offer, species.increment_grams))
  prove raised.sum(offer => offer.cost.units) <= @offers.sum(offer => offer.cost.units)
  prove raised.sum(offer => live_in(offer.lot, offer.weight.units))
    >= @offers.sum(offer => live_in(offer.lot, offer.weight.units))
  cost = Money.units(raised.sum(offer => offer.cost.units))
  Line { species: @species, live_seeds: @live_seeds, offers: raised, cost }
}

fn Line.cut_back(self, species: Species, today: ProofOnly<Date>) -> Line {
  proved require @offers.size <= 1 << 32
  proved require @offers.all(
    offer => is_cheapest_from(offer.weight, offer, species.increment_grams)
  )
  proved require are_enough(@offers, @cost.units, species, @live_seeds, today)
  claim never panics
  claim are_enough(result.offers, result.cost.units, species, @live_seeds, today)
  claim has_no_cheaper_cut(result.offers, species, @live_seeds)
  claim is_no_dearer(result, self)
  claim 0 < result.offers.size <= @offers.size and weight_of(result.offers) <= weight_of(@offers)

  kept = top_ups.cut_back(@offers, species, @live_seeds)
  prove kept.sum(offer => offer.cost.units) <= @cost.units
  cost = Money.units(kept.sum(offer => offer.cost.units))
  Line { species: @species, live_seeds: @live_seeds, offers: kept, cost }
}

// Whether the net weight wouldn't fit in Grams.
fn is_too_heavy(lines: [Line]) -> Bool {
  proved require are_few_rows(lines)
  claim never panics
  claim result == (lines.sum(line => weight_of(line.offers)) > Int.max_value())

  var milligrams = i128(0)
  for index, line in lines {
    invariant milligrams == lines[..index].sum(done => weight_of(done.offers))
      and 0 <= milligrams <= index * (1 << 95)

    proof sum_bounds(line.offers, offer => offer.weight.units, 0, Int.max_value())
    milligrams += line.offers.sum(offer => i128(offer.weight.units))
  }

  milligrams > Int.max_value()
}

// Raises rows, and then cuts what that has made spare. A bag that raising would make too heavy for
// Grams is left as it is, so that it isn't refused.
fn Quote.topped_up(self, catalog: Catalog, today: ProofOnly<Date>) -> Quote {
  proved require are_few_rows(@lines) and @lines.all(line => is_supplied(line, catalog, today))
  proved require @blending_fee == catalog.blending_fee and @grams_added == 0 and @money_saved == 0
  claim never panics
  claim is_topped_up(result, self, catalog)
  claim result == self or has_nothing_to_cut(result.lines, catalog)
  claim result.lines.all(line => is_supplied(line, catalog, today))
  claim result.blending_fee == @blending_fee and result.label.square_meters == @label.square_meters

  raised = @lines.map(line => line.topped_up(catalog.species[line.species], today))
  prove are_cheapest(raised, @lines, catalog)
  prove every line in @lines { is_no_dearer(line, line) }
  prove are_few_rows(raised)
  if is_too_heavy(raised) { return self }

  prove every line in raised {
    catalog.species.has(line.species)
      and line.offers.size <= 1 << 32
      and line.offers.all(
        offer => is_cheapest_from(
          offer.weight,
          offer,
          catalog.species[line.species].increment_grams,
        )
      )
      and are_enough(
        line.offers,
        line.cost.units,
        catalog.species[line.species],
        line.live_seeds,
        today,
      )
  }

  lines = raised.map(line => line.cut_back(catalog.species[line.species], today))
  prove every index, line in lines {
    is_no_dearer(line, @lines[index])
      and beats_heavier_rows(line, @lines[index], catalog.species[line.species])
  } by {
    raised_and_cut(line, raised[index], @lines[index], catalog.species[line.species])
  }

  prove lines.sum(line => weight_of(line.offers)) <= raised.sum(line => weight_of(line.offers))
  prove lines.sum(line => line.cost.units) <= @lines.sum(line => line.cost.units)
  prove are_few_rows(lines) and are_whole_lines(lines)

  // So the `else` is never taken. If it panics, no proof is found that `quote` returns.
  prove not is_bag_too_large(lines, catalog.blending_fee)
  cheaper = Quote.of(lines, catalog.blending_fee, @label.square_meters) else return self
  Quote {
    ..cheaper,
    grams_added: cheaper.label.net_weight - @label.net_weight,
    money_saved: @price - cheaper.price,
  }
}

// Prices the mix for a sale on `today`. If any species can't be supplied, it fails with a Refusal
// and doesn't price the rest, since that would be a different meadow.
pub fn quote(catalog: Catalog, request: Request, today: Date) -> Quote fails Refusal {
  claim terminates
  claim never panics
  claim if succeeds { is_supplied_mix(result.lines, catalog, request, today) }
  claim if succeeds and not request.top_up {
    is_best_mix(result.lines, catalog, request, today)
      and result.grams_added == 0
      and result.money_saved == 0
  }

  claim if succeeds { result.blending_fee == catalog.blending_fee }
  claim if succeeds { result.label.square_meters == request.square_meters }

  // Nobody is sent expired seed, and the seed never takes anything off the bill.
  claim if succeeds {
    every line in result.lines {
      every offer in line.offers { today <= offer.lot.analysis.valid_through }
    }
  }

  claim if succeeds { result.price >= catalog.blending_fee }

  // Nobody pays for seed that the meadow could do without.
  claim if succeeds { has_nothing_to_cut(result.lines, catalog) }

  // Nobody is promised seed that isn't there.
  claim if succeeds { is_within_stock(result.label, catalog) }

  claim if succeeds {
    plain_quote(catalog, request, today) returns least
      and if request.top_up { is_topped_up(result, least, catalog) } else { result == least }
  }

  // So it's refused only for the true reasons that `plain_quote` claims.
  claim if fails refusal {
    plain_quote(catalog, request, today) fails same and same == refusal
  }

  plain = plain_quote(catalog, request, today)
  proof plain_bag_has_nothing_to_cut(plain.lines, catalog, request, today)
  priced = if request.top_up { plain.topped_up(catalog, proof_only(today)) } else { plain }
  proof bag_is_within_stock(priced.lines, priced.label, catalog, request, today)
  priced
}

// `catalog` is the one that's left after the sale.
pub data Sale { quote: Quote, catalog: Catalog }

// Quotes the mix, and lowers each lot's stock by its weight on the label. Saving the new catalog is
// up to the caller.
pub fn sell(catalog: Catalog, request: Request, today: Date) -> Sale fails Refusal {
  claim never panics
  claim succeeds == (quote(catalog, request, today) returns _)
  claim if succeeds { result.quote == quote(catalog, request, today) }
  claim if succeeds { is_lowered(result.catalog, catalog, result.quote.label) }

  priced = quote(catalog, request, today)
  Sale { catalog: sales.catalog_after(catalog, priced.label), quote: priced }
}

// Itemizes the price, with a row for each lot.
pub fn Quote.bill(self) -> Text {
  claim never panics

  var rows: List<List<Text>> = [["Species", "Live seeds", "Weight", "Per kg", "Cost"]]
  for line in @lines {
    for index, offer in line.offers {
      live_seeds: Text = if index == 0 { "{line.live_seeds}" } else { "" }
      rows.push([line.species, live_seeds, "{offer.weight} g", "{offer.per_kg}", "{offer.cost}"])
    }
  }

  rows.push(["Blending fee", "", "", "", "{@blending_fee}"])
  rows.push(["Price", "", "", "", "{@price}"])
  columns = unicode.format_table(rows, [:left, :right, :right, :right, :right])
  if @money_saved == 0 { return columns }
  verb = if @grams_added < 0 { "removes" } else { "adds" }
  "{columns}Topping up {verb} {"{@grams_added}".trim_prefix("-")} g and saves {@money_saved}\n"
}
