import ./units { Portion }

data Bulk { seeds_per_gram: SeedsPerGram, purity: Portion, germination: Portion }

fn Bulk.weight_for(self, seeds: SeedCount, increment: Weight) -> Weight? {
  weight_for(live_weight_of(seeds, @seeds_per_gram), @purity.units * @germination.units, increment)
}

const perfect = Bulk { seeds_per_gram: 100, purity: 100, germination: 100 }

test "poorer seed takes more weight" {
  expect perfect.weight_for(1000, 0.001) == 10
  expect Bulk { ..perfect, purity: 80 }.weight_for(1000, 0.001) == 12.5
  expect Bulk { ..perfect, germination: 50 }.weight_for(1000, 0.001) == 20
  expect Bulk { ..perfect, purity: 80, germination: 50 }.weight_for(1000, 0.001) == 25
}

test "seeds may be as large as acorns or as fine as dust" {
  expect Bulk { ..perfect, seeds_per_gram: 0.25 }.weight_for(10, 1) == 40
  expect Bulk { ..perfect, seeds_per_gram: 2_000_000 }.weight_for(1, 0.01) == 0.01
}

test "an exact weight is kept, and one more seed takes a whole step" {
  expect perfect.weight_for(1000, 5) == 10
  expect perfect.weight_for(1001, 5) == 15
}

test "no weight of dead seed or of chaff is enough" {
  expect Bulk { ..perfect, germination: 0 }.weight_for(1, 1) is none
  expect Bulk { ..perfect, purity: 0 }.weight_for(1, 1) is none
}

test "a weight that's too large to hold isn't returned" {
  expect perfect.weight_for(Int.max_value(), 1) is none
}
