import ./samples { example_request, json_error, request_json }

test "a share is a count of live seeds, rounded up" {
  request = example_request()
  expect request.seeds_for(60) == 120_000
  expect Request { ..request, square_meters: 1 }.seeds_for(33.26) == 134
  expect Request { ..request, square_meters: 0.01 }.seeds_for(0.01) == 1
}

test "a count that's too large to hold isn't returned" {
  dense = Request { ..example_request(), seeds_per_square_meter: Int.max_value() }
  expect Request { ..dense, square_meters: 1 }.seeds_for(100) == Int.max_value()
  expect Request { ..dense, square_meters: 1.01 }.seeds_for(100) is none
}

test "the shares have to be positive and add up to 100" {
  expect json_error<Request>(request_json.replace("35", each("34.99", "35.01")))
    .ends_with("the shares in the mix must add up to 100")
  expect json_error<Request>(request_json.replace("35", each("0", "-5", "101")))
    .ends_with("must be more than 0 and at most 100")
  expect json_error<Request>(request_json.replace("Black-eyed Susan", "Little bluestem"))
    .ends_with("appears twice")
}

test "a meadow has an area, a seeding rate and a species" {
  expect json_error<Request>(request_json.replace("500", "0")).ends_with("must be more than 0")
  expect json_error<Request>(request_json.replace("400", "0")).ends_with("must be at least 1")
  empty = `{"square_meters": 1, "seeds_per_square_meter": 1, "mix": {}}`
  expect json.try_decode<Request>(empty) is none
}

test "top_up is false unless it's given" {
  expect not example_request().top_up
  is_asked = each(false, true)
  text = request_json.replace("400,", "400, \"top_up\": {is_asked},")
  expect json.decode_strict<Request>(text).top_up == is_asked
}
