import ./samples { lot_of }

fn ingredient(species: Str, weight: Weight, valid_through: Str = "2027-06-30") -> Ingredient {
  lot = lot_of("L-1", 10, germination: 87.5, valid_through: valid_through)
  Ingredient { species, lot: lot.id, analysis: lot.analysis, weight }
}

test "a label lists its ingredients, and is sold by the first expiry" {
  label = Label.of(12.5, [ingredient("Fescue", 20), ingredient("Achillée", 0.125, "2027-02-28")])
    else panic("that weight fits")
  expect label.text().lines() == [
    "Custom meadow mix for 12.5 m²",
    "Species     Lot    Weight  Of bag   Purity  Germination  Tested",
    "Fescue      L-1  20.000 g  99.38%  100.00%       87.50%  2026-10-01",
    "Achillée    L-1   0.125 g   0.62%  100.00%       87.50%  2026-10-01",
    "Net weight       20.125 g",
    "Sell by 2027-02-28",
  ]
}

// Reads a printed number without its point, as a count of its last decimal place.
fn number_at(line: Str, word_index: Int) -> Int {
  word = line.words().get(word_index) else panic("the line has that column")
  word.replace(".", "").trim_suffix("%").to_int() else panic("that column is a number")
}

test "the printed weights add up to the printed net weight, and the shares to 100%" (
  first: u32,
  others: List<u32>,
) {
  ingredients = ([first] + others).map(n => ingredient("Fescue", Grams.units(Int(n) + 1)))
  text = (Label.of(1, ingredients) else panic("that weight fits")).text()
  lines = text.lines()
  rows = lines[2..lines.size - 2]
  expect rows.map(row => number_at(row, 2)) == ingredients.map(item => item.weight.units)
  expect rows.sum(row => number_at(row, 2)) == number_at(lines[lines.size - 2], 2)
  expect rows.sum(row => number_at(row, 4)) == 10_000
}

test "each printed share is less than 0.01% from its own ingredient's part of the weight" (
  first: u32,
  others: List<u32>,
) {
  milligrams = ([first] + others).map(n => Int(n) + 1)
  net = milligrams.sum()
  for index, share in printed_shares(milligrams) {
    expect (share * net - 10_000 * milligrams[index]).abs() < net
  }
}

// Returns the "Of bag" column for these weights, in hundredths of a percent.
fn printed_shares(milligrams: [Int]) -> List<Int> {
  ingredients = milligrams.map(n => ingredient("Fescue", Grams.units(n)))
  text = (Label.of(1, ingredients) else panic("that weight fits")).text()
  text.lines()[2..2 + milligrams.size].map(row => number_at(row, 4))
}

test "equal weights can differ by 0.01%, and a trace can show as nothing" {
  expect printed_shares([7, 7, 7]) == [3334, 3333, 3333]
  expect printed_shares([1, 1_000_000]) == [0, 10_000]
}

test "a bag that's too heavy to add up has no label" {
  heaviest = ingredient("Oak", Grams.units(Int.max_value()))
  expect Label.of(1, [heaviest]) is some(label) and label.text().contains("100.00%  100.00%")
  expect Label.of(1, [heaviest, ingredient("Rush", 0.001)]) is none
}
