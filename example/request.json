{
  "square_meters": 500,
  "seeds_per_square_meter": 400,
  "mix": { "Little bluestem": 60, "Black-eyed Susan": 35, "Butterfly milkweed": 5 }
}
