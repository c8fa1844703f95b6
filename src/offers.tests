import ./samples { lot_of, species_of, stocked, with_breaks }
import ./units { SeedCount }

fn chosen(lots: [Lot], seeds: SeedCount = 10_000) -> Text? {
  species = species_of(lots)
  wanted = weighing.live_weight_of(seeds, species.seeds_per_gram)
  pick = try cheapest(species, List<Stock>.filled(lots.size, 0), wanted, samples.today)
  lots[pick.position].id
}

test "a dearer lot wins if enough more of it is alive" {
  expect chosen([lot_of("weak", 60, germination: 50), lot_of("strong", 100)]) == "strong"
  expect chosen([lot_of("strong", 100), lot_of("weak", 40, germination: 50)]) == "weak"
}

test "rounding up can change which lot is cheapest" {
  lots = [lot_of("strong", 100), lot_of("weak", 60, germination: 50)]
  expect chosen(lots, seeds: 50) == "weak"  // Either takes one gram.
  expect chosen(lots, seeds: 51) == "strong"
}

test "a quantity break can change which lot is cheapest" {
  lots = [lot_of("flat", 100), with_breaks(lot_of("tiered", 120), [(100, 90)])]
  expect chosen(lots, seeds: 9900) == "flat"
  expect chosen(lots, seeds: 9901) == "tiered"  // It's the rounded weight that reaches the break.
}

test "a lot isn't chosen unless its test is current, even if it's free" {
  fresh = lot_of("fresh", 100)
  expect chosen([lot_of("free", 0, valid_through: "2027-01-07"), fresh]) == "free"
  expect chosen([lot_of("free", 0, valid_through: "2027-01-06"), fresh]) == "fresh"
  expect chosen([lot_of("free", 0, tested_on: "2027-01-08"), fresh]) == "fresh"
}

test "a dead lot, or one whose cost is too large to hold, doesn't stop the sale" {
  useless = each(lot_of("dead", 0, germination: 0), lot_of("dear", 90_000_000_000_000_000))
  expect chosen([useless, lot_of("good", 100)], seeds: 1_000_000) == "good"
}

test "a lot is never too poor to win, until its weight is too large to hold" {
  lots = [lot_of("good", 100), lot_of("poor", 0, germination: 0.01)]
  expect chosen(lots) == "poor"
  expect chosen(lots, seeds: 100_000_000_000_000) == "good"
}

test "a tie goes to the test that expires first, and then to the first listed" {
  expect chosen([lot_of("a", 10), lot_of("b", 10, valid_through: "2027-02-01")]) == "b"
  expect chosen([lot_of("b", 10), lot_of("a", 10)]) == "b"
}

test "there's no offer without a usable lot" {
  expect chosen([]) is none
  expect chosen([lot_of("old", 10, valid_through: "2027-01-06")]) is none
}

test "a lot isn't chosen without enough in stock, even if it's free" {
  expect chosen([stocked(lot_of("free", 0), 100), lot_of("dear", 100)]) == "free"
  expect chosen([stocked(lot_of("free", 0), 99.999), lot_of("dear", 100)]) == "dear"
}
