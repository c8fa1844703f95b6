// A priced bag, and its bill.
part row_facts

import unicode
import ./catalog { Name }
import ./label { Ingredient, Label }
import ./offers { Offer, cost_of, weight_of }
import ./units { Area, Grams, Money, Price, SeedCount }

// One species of the mix: the live seeds that were asked for, and how they're supplied. There's an
// offer for each lot that's used, in the catalog's order, and `cost` is their total.
pub data Line { species: Name, live_seeds: SeedCount, offers: List<Offer>, cost: Price }

// The lines' total milligrams and cents.
pub spec fn net_weight_of(lines: [Line]) -> Int { lines.sum(line => weight_of(line.offers)) }
pub spec fn seed_cost_of(lines: [Line]) -> Int { lines.sum(line => line.cost.units) }

// `grams_added` and `money_saved` are what topping up did to the net weight and the price.
// `grams_added` is negative if the bag got lighter.
pub type Quote {
  pub readonly lines: List<Line>,
  pub readonly blending_fee: Money,
  pub readonly price: Money,
  pub readonly label: Label,
  pub readonly grams_added: Grams = 0,
  pub readonly money_saved: Money = 0,
}
  claim @price.units == seed_cost_of(@lines) + @blending_fee.units
  claim every line in @lines { line.cost.units == cost_of(line.offers) }

  // The label lists just what's charged for.
  claim @label.ingredients == @lines.flat_map(line => charged_for(line))

  // It's the difference of two weights, so the bill can take its absolute value.
  claim @grams_added.units > Int.min_value()

pub spec fn charged_for(line: Line) -> List<Ingredient> {
  line.offers.map(offer => Ingredient {
    species: line.species,
    lot: offer.lot.id,
    analysis: offer.lot.analysis,
    weight: offer.weight,
  })
}

fn Line.ingredients(self) -> List<Ingredient> {
  @offers.map(offer => Ingredient {
    species: @species,
    lot: offer.lot.id,
    analysis: offer.lot.analysis,
    weight: offer.weight,
  })
}

fn ingredients_of(lines: [Line]) -> List<Ingredient> {
  // This is `are_few_rows`, which has to be written out to show that the list has room.
  proved require lines.size <= most_species and lines.all(line => line.offers.size <= most_lots)
  claim result == lines.flat_map(line => charged_for(line))

  lines.flat_map(line => line.ingredients())
}

// Whether the price or the net weight of these lines doesn't fit in 64 bits.
pub spec fn is_bag_too_large(lines: [Line], blending_fee: Price) -> Bool {
  seed_cost_of(lines) + blending_fee.units > Int.max_value()
    or net_weight_of(lines) > Int.max_value()
}

// Returns none if the price or the net weight is too large.
internal fn Quote.of(take lines: List<Line>, blending_fee: Price, square_meters: Area) -> Quote? {
  proved require are_few_rows(lines) and are_whole_lines(lines)
  claim (result is none) == is_bag_too_large(old lines, blending_fee)
  claim if result is some(priced) {
    priced.lines == old lines
      and priced.blending_fee == blending_fee
      and priced.label.square_meters == square_meters
      and priced.label.net_weight.units == net_weight_of(priced.lines)
      and priced.grams_added == 0
      and priced.money_saved == 0
  }

  proof sum_bounds(lines, line => line.cost.units, 0, Int.max_value())
  price = Money.units(try Int.of(lines.sum(line => i128(line.cost.units)) + blending_fee.units))
  ingredients = ingredients_of(lines)
  proof net_weight_by_lines(lines)
  Quote { lines, blending_fee, price, label: try Label.of(square_meters, ingredients) }
}

// Records how this topped-up bag differs from the plain one.
internal fn Quote.compared_with(take self, plain: Quote) -> Quote {
  proved require 0 <= @price <= plain.price

  grams_added = @label.net_weight - plain.label.net_weight
  money_saved = plain.price - @price
  Quote { ..self, grams_added, money_saved }
}

// Itemizes the price, with a row for each lot.
pub fn Quote.bill(self) -> Text {
  claim never panics

  var rows: List<List<Text>> = [["Species", "Live seeds", "Weight", "Per kg", "Cost"]]
  for line in @lines {
    for index, offer in line.offers {
      live_seeds: Text = if index == 0 { "{line.live_seeds}" } else { "" }
      rows.push([line.species, live_seeds, "{offer.weight} g", "{offer.per_kg}", "{offer.cost}"])
    }
  }

  rows.push(["Blending fee", "", "", "", "{@blending_fee}"])
  rows.push(["Price", "", "", "", "{@price}"])
  columns = unicode.format_table(rows, [:left, :right, :right, :right, :right])
  if @money_saved == 0 { return columns }
  verb = if @grams_added < 0 { "removes" } else { "adds" }
  "{columns}Topping up {verb} {@grams_added.abs()} g and saves {@money_saved}\n"
}
