const from_100 = QuantityBreak { from_grams: 100, per_kg: 80 }
const from_1000 = QuantityBreak { from_grams: 1000, per_kg: 50 }

test "a break starts at its own weight, wherever it's listed" {
  prices = each(
    PriceList { per_kg: 100, breaks: [from_100, from_1000] },
    PriceList { per_kg: 100, breaks: [from_1000, from_100] },
  )
  expect prices.rate_for(99.999) == 100
  expect prices.rate_for(100) == 80
  expect prices.rate_for(999.999) == 80
  expect prices.rate_for(1000) == 50
}

test "a break applies to the whole weight" {
  prices = PriceList { per_kg: 100, breaks: [from_100] }
  expect prices.cost_of(99) == 9.90
  expect prices.cost_of(150) == 12
}

test "a cost is rounded to the nearest cent, with a half going up" {
  expect PriceList { per_kg: 10 }.cost_of(1.499) == 0.01
  expect PriceList { per_kg: 10 }.cost_of(2.5) == 0.03
}

test "a cost that's too large to hold isn't returned" {
  expect PriceList { per_kg: 90_000_000_000_000_000 }.cost_of(2000) is none
}

test "a break can't raise the price, or contradict another" {
  expect never_rises(80, [from_1000, from_100])
  expect not never_rises(79.99, [from_100])
  expect not never_rises(100, [from_100, QuantityBreak { from_grams: 200, per_kg: 90 }])
  expect not never_rises(100, [from_100, QuantityBreak { from_grams: 100, per_kg: 70 }])
}
