// The label that goes on the bag.
import time { Date }
import unicode
import ./catalog { Analysis, Name }
import ./units { Area, Grams, Percent, Weight }

pub data Ingredient { species: Name, lot: Name, analysis: Analysis, weight: Weight }

pub type Label {
  pub readonly square_meters: Area,
  pub readonly ingredients: List<Ingredient>,
  pub readonly net_weight: Grams,
} where not ingredients.is_empty()
  claim @net_weight.units == @ingredients.sum(item => item.weight.units)

// Returns none if the net weight is too large for Grams.
pub fn Label.of(square_meters: Area, take ingredients: List<Ingredient>) -> Label? {
  require not ingredients.is_empty()

  milligrams = try Int.of(ingredients.sum(item => i128(item.weight.units)))
  Label { square_meters, ingredients, net_weight: Grams.units(milligrams) }
}

// Returns the last day on which every ingredient's test is still valid.
pub fn Label.sell_by(self) -> Date {
  claim every item in @ingredients { result <= item.analysis.valid_through }
  claim any item in @ingredients { result == item.analysis.valid_through }

  @ingredients.map(item => item.analysis.valid_through).min() else never
}

// Returns each ingredient's part of the net weight.
fn Label.percents(self) -> List<Percent> {
  claim result.size == @ingredients.size
  claim result.sum(percent => percent.units) == 10_000

  // Each is less than 0.01% from the exact figure.
  claim every index, item in @ingredients {
    (result[index].units * @net_weight.units - 10_000 * item.weight.units).abs() < @net_weight.units
  }

  Percent(100).split_by_weights(@ingredients.map(item => item.weight.units))
    else panic("a label has ingredients, and each has a weight")
}

// Weights are printed with all their decimal places, so the printed ones add up too.
pub fn Label.text(self) -> Text {
  claim never panics

  percents = @percents()
  var rows: List<List<Text>> = [
    ["Species", "Lot", "Weight", "Of bag", "Purity", "Germination", "Tested"],
  ]
  for index, item in @ingredients {
    rows.push([
      item.species,
      item.lot,
      "{item.weight} g",
      "{percents[index]}%",
      "{item.analysis.purity}%",
      "{item.analysis.germination}%",
      "{item.analysis.tested_on}",
    ])
  }

  rows.push(["Net weight", "", "{@net_weight} g"])
  columns = unicode.format_table(rows, [:left, :left, :right, :right, :right, :right])
  area = @square_meters.text().without_trailing_zeros()
  "Custom meadow mix for {area} m²\n{columns}Sell by {@sell_by()}\n"
}
