import ./samples { lot_of, species_of, stocked }

fn on_hand(lots: [Lot], seeds: SeedCount) -> Int? {
  too_few_on_hand(species_of(lots), seeds, samples.today)
}

test "only whole increments are on hand" {
  lots = [stocked(lot_of("a", 10), 2.999), stocked(lot_of("b", 10), 0.999)]
  expect on_hand(lots, 200) is none
  expect on_hand(lots, 201) == 200
}

test "parts of a seed are added up before they're rounded down" {
  half = stocked(lot_of("a", 10, germination: 0.5), 1)
  expect on_hand([half], 1) == 0
  expect on_hand([half, Lot { ..half, id: "b" }], 1) is none
}

test "a lot that can't be sold isn't counted, even if it never runs out" {
  useless = each(
    lot_of("old", 10, valid_through: "2027-01-06"),
    lot_of("new", 10, tested_on: "2027-01-08"),
    lot_of("dead", 10, germination: 0),
  )

  expect on_hand([each(useless, stocked(useless, 1000)), stocked(lot_of("a", 10), 1)], 101) == 100
}

test "a lot without a stock figure never runs out" {
  expect on_hand([stocked(lot_of("a", 10), 0), lot_of("b", 10)], Int.max_value()) is none
}

test "the largest stock of the finest seed can be counted" {
  species = species_of([stocked(lot_of("a", 10), Grams.units(Int.max_value()))])
  dust = Species { ..species, seeds_per_gram: units.PerGram.units(Int.max_value()) }
  expect too_few_on_hand(dust, Int.max_value(), samples.today) is none
}
