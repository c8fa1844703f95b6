// Reads the printed bill and label of drawn mixes, as a customer would.
import ./draws { MixSize, count_stock, draw_order }
import ./model { clerk_fills }
import ./orders { Order, in_days }
import ../seedmix { Quote }
import ./samples { today }

// A few drawn orders weigh more than 64 bits hold, and have no bill. against_model.tests covers
// those.
fn draw_printable_order(size: MixSize, has_stock: Bool, top_up: Bool) -> Order {
  loop {
    var order = Order { ..draw_order(size), top_up }
    if has_stock { count_stock(edit order) }
    _ = clerk_fills(order) catch :too_large { continue }
    return order
  }
}

fn quote_of(order: Order) -> Quote { seedmix.quote(order.catalog(), order.request(), today) }

// Columns are at least two spaces apart, and a drawn name has only single ones.
fn cells_of(text: Str) -> List<List<Text>> {
  text.lines().map(
    line => line.split_text("  ").filter(cell => not cell.is_blank()).map(cell => Text(cell.trim()))
  )
}

// Returns the bill's cells, with an empty one for each count of live seeds that's left blank.
fn bill_cells(quote: Quote) -> List<List<Text>> {
  var rows = cells_of(quote.bill())
  for edit row in rows {
    if row.size == 4 { row.insert(1, "") }
  }

  rows
}

// Reads a printed number, which has to have `places` decimal places, as a count of the last one.
fn number(cell: Str, places: Int, unit: Str = "") -> Int {
  (whole, rest) = (cell.strip_suffix(unit) else panic("{cell} lacks its unit")).cut('.')
  fraction = rest else ""
  expect fraction.size == places
  "{whole}{fraction}".to_int() else panic("{cell} isn't a number")
}

fn cents(cell: Str) -> Int { number(cell, 2) }
fn milligrams(cell: Str) -> Int { number(cell, 3, " g") }
fn hundredths(cell: Str) -> Int { number(cell, 2, "%") }

// This compares what's printed only with itself, so it shares no mistake of the clerk's.
test "the printed costs and fee add up to the printed price, for the weights on the label" (
  size: MixSize,
  has_stock: Bool,
  top_up: Bool,
) {
  quote = quote_of(draw_printable_order(size, has_stock, top_up))
  bill = bill_cells(quote)
  label = cells_of(quote.label.text())
  rows = label.size - 4
  expect bill.size == rows + if quote.money_saved > 0 { 4 } else { 3 }
  charged = bill[1..=rows]
  expect charged.sum(row => cents(row[4])) + cents(bill[rows + 1][1]) == cents(bill[rows + 2][1])
  expect charged.sum(row => milligrams(row[2])) == milligrams(label[rows + 2][1])
  for index, row in charged {
    expect (row[0], row[2]) == (label[index + 2][0], label[index + 2][2])

    // Each cost is within half a cent of its weight at its rate.
    exact = i128(milligrams(row[2])) * cents(row[3])
    expect -500_000 < i128(cents(row[4])) * 1_000_000 - exact <= 500_000
  }
}

test "every cell of the bill is the clerk's" (size: MixSize, has_stock: Bool, top_up: Bool) {
  order = draw_printable_order(size, has_stock, top_up)
  bag = clerk_fills(order)
  rows = bag.picks.size
  bill = bill_cells(quote_of(order))
  expect bill[0] == ["Species", "Live seeds", "Weight", "Per kg", "Cost"]
  for index, pick in bag.picks {
    [species, seeds, weight, per_kg, cost] = bill[index + 1] else panic("a row has five cells")
    expect species == pick.plant.name
    is_first_row = index == 0 or bag.picks[index - 1].plant.name != species
    expect if is_first_row { number(seeds, 0) == pick.seeds } else { seeds == "" }
    expect milligrams(weight) == pick.milligrams
    expect cents(per_kg) == pick.cents_per_kg
    expect cents(cost) == pick.cents
  }

  expect bill[rows + 1] is ["Blending fee", fee] and cents(fee) == order.fee_cents
  expect bill[rows + 2] is ["Price", price] and cents(price) == bag.cents
  if bag.cents_saved == 0 {
    expect bill.size == rows + 3
  } else {
    verb = if bag.milligrams_added < 0 { "removes" } else { "adds" }
    change = bag.milligrams_added.abs()
    grams = "{change / 1000}.{(change % 1000).zero_pad(3)}"
    saved = "{bag.cents_saved / 100}.{(bag.cents_saved % 100).zero_pad(2)}"
    expect bill[rows + 3..] == [["Topping up {verb} {grams} g and saves {saved}"]]
  }
}

fn area_text(square_decimeters: Int) -> Text {
  whole = square_decimeters / 100
  rest = square_decimeters % 100
  if rest == 0 { return "{whole}" }
  if rest % 10 == 0 { "{whole}.{rest / 10}" } else { "{whole}.{rest.zero_pad(2)}" }
}

test "every cell of the label is the clerk's" (size: MixSize, has_stock: Bool, top_up: Bool) {
  order = draw_printable_order(size, has_stock, top_up)
  bag = clerk_fills(order)
  rows = bag.picks.size
  label = cells_of(quote_of(order).label.text())
  expect label.size == rows + 4
  expect label[0] == ["Custom meadow mix for {area_text(order.square_decimeters)} m²"]
  expect label[1] == ["Species", "Lot", "Weight", "Of bag", "Purity", "Germination", "Tested"]
  for index, pick in bag.picks {
    [species, lot, weight, share, purity, germination, tested] =
      label[index + 2] else panic("a row has seven cells")
    sack = pick.plant.sacks[pick.sack]
    expect species == pick.plant.name
    expect lot == "L-{pick.sack}"
    expect milligrams(weight) == pick.milligrams
    expect (i128(hundredths(share)) * bag.milligrams - i128(pick.milligrams) * 10_000).abs()
      < bag.milligrams
    expect hundredths(purity) == sack.purity
    expect hundredths(germination) == sack.germination
    expect tested == "{in_days(sack.tested_in)}"
  }

  expect label[rows + 2] is ["Net weight", net] and milligrams(net) == bag.milligrams
  first_expiry = bag.picks.map(pick => pick.plant.sacks[pick.sack].expires_in).min() else never
  expect label[rows + 3] == ["Sell by {in_days(first_expiry)}"]
}
