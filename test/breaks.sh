#!/bin/sh
# Prices a lot with 500,000 quantity breaks. That takes minutes if each is compared with the rest.
set -eu

scratch=$(mktemp -d)
trap 'rm -rf "$scratch"' EXIT
cd "$scratch"

awk 'BEGIN {
  printf "{\"blending_fee\": 5, \"species\": {\"Rye\": {\"seeds_per_gram\": 100,"
  printf "\"increment_grams\": 1, \"lots\": [{\"id\": \"L\", \"analysis\": {\"purity\": 100,"
  printf "\"germination\": 100, \"tested_on\": \"2027-01-01\", \"valid_through\": \"2027-06-30\"},"
  printf "\"price\": {\"per_kg\": 500000, \"breaks\": ["
  for (b = 1; b <= 500000; b++) {
    grams = b * 7919 % 500000 + 1
    printf "%s{\"from_grams\": %d, \"per_kg\": %d}\n", (b > 1 ? "," : ""), grams, 500000 - grams
  }
  print "]}}]}}}"
}' > catalog

echo '{"square_meters": 500, "seeds_per_square_meter": 400, "mix": {"Rye": 100}}' > request

# That's 2 kg, at 498,000.00.
timeout 30 "$PROGRAM" catalog request --date 2027-01-07 > out
grep -Eq '^Price +996005\.00$' out
