import ./catalog { Lot }
import ./samples { lot_of, rye, stocked, with_breaks }

// Says how these lots of rye supply the seeds, and for how much.
fn filled(lots: [Lot], seeds: SeedCount) -> Text {
  (used, cost) = fill(rye(lots), seeds, samples.today) else return "no plan"
  rows = used.map(offer => "{offer.weight.text().without_trailing_zeros()} g of {offer.lot.id}")
  "{rows.join(", ")} for {cost}"
}

test "a cheaper lot isn't emptied if that would lose a break" {
  lots = [stocked(lot_of("A", 70), 100), with_breaks(lot_of("B", 100), [(500, 80)])]
  expect filled(lots, 50_000) == "500 g of B for 40.00"
  expect filled(lots, 60_000) == "100 g of A, 500 g of B for 47.00"
}

test "increments that the plan can spare are put back" {
  lots = [stocked(lot_of("A", 10, germination: 20), 100), lot_of("B", 100)]
  expect filled(lots, 5500) == "80 g of A, 40 g of B for 4.80"
}

test "short lots are emptied by price per live seed, and listed in the catalog's order" {
  lots = [lot_of("A", 90), lot_of("B", 40, germination: 50), lot_of("C", 100)]
  expect filled(lots.map(lot => stocked(lot, 200)), 40_000)
    == "200 g of A, 200 g of B, 100 g of C for 36.00"
}

test "the last lot to be emptied is the first to be put back, and may lose its row" {
  first = stocked(lot_of("A", 1, germination: 50), 30)
  second = stocked(lot_of("B", 2, germination: 20), 10)
  third = stocked(lot_of("C", 6, germination: 50), 20)
  expect filled([first, second, third, lot_of("D", 100)], 3500)
    == "30 g of A, 20 g of C, 10 g of D for 1.15"
}

test "a short lot is ranked at the rate that its sellable stock reaches" {
  lot = stocked(lot_of("A", 60), 109)
  other = stocked(lot_of("B", 50), 100)
  expect filled([with_breaks(lot, [(100, 40)]), other], 15_000) == "100 g of A, 50 g of B for 6.50"
  expect filled([with_breaks(lot, [(105, 40)]), other], 15_000) == "50 g of A, 100 g of B for 8.00"
}

test "a tie in rank goes to the test that expires first, and then to the first listed" {
  first = stocked(lot_of("A", 10), 100)
  sooner = stocked(lot_of("B", 10, valid_through: "2027-02-01"), 100)
  expect filled([first, sooner], 15_000) == "50 g of A, 100 g of B for 1.50"
  expect filled([first, Lot { ..first, id: "B" }], 15_000) == "100 g of A, 50 g of B for 1.50"
}

test "a species isn't split unless that costs less" {
  expect filled([stocked(lot_of("A", 10), 100), lot_of("B", 10)], 20_000) == "200 g of B for 2.00"
}

test "a plan whose cost is too large to hold is passed over" {
  dear = stocked(lot_of("dear", 50_000_000_000_000_000), 1000)
  expect filled([dear, lot_of("good", 10)], 300_000) == "3000 g of good for 30.00"
  expect filled([dear, Lot { ..dear, id: "twin" }], 200_000) == "no plan"
}
