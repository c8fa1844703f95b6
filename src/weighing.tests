import ./samples { lot_of }
import ./units { Portion }

// Returns the weight that holds the live seeds, of a lot with these test results.
fn weighed(
  seeds: SeedCount,
  increment: Weight,
  seeds_per_gram: SeedsPerGram = 100,
  purity: Portion = 100,
  germination: Portion = 100,
) -> Weight? {
  lot = lot_of("a", 10, germination: germination, purity: purity)
  weight_for(live_weight_of(seeds, seeds_per_gram), lot.live_part(), increment)
}

test "poorer seed takes more weight" {
  expect weighed(1000, 0.001) == 10
  expect weighed(1000, 0.001, purity: 80) == 12.5
  expect weighed(1000, 0.001, germination: 50) == 20
  expect weighed(1000, 0.001, purity: 80, germination: 50) == 25
}

test "seeds may be as large as acorns or as fine as dust" {
  expect weighed(10, 1, seeds_per_gram: 0.25) == 40
  expect weighed(1, 0.01, seeds_per_gram: 2_000_000) == 0.01
}

test "an exact weight is kept, and one more seed takes a whole step" {
  expect weighed(1000, 5) == 10
  expect weighed(1001, 5) == 15
}

test "no weight of dead seed or of chaff is enough" {
  expect weighed(1, 1, germination: 0) is none
  expect weighed(1, 1, purity: 0) is none
}

test "a weight that's too large to hold isn't returned" {
  expect weighed(Int.max_value(), 1) is none
}
