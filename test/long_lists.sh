#!/bin/sh
# Makes each list in a species very long. That takes minutes if each item is compared with the rest.
# largest.sh has the most species.
set -eu

scratch=$(mktemp -d)
trap 'rm -rf "$scratch"' EXIT
cd "$scratch"

echo '{"square_meters": 500, "seeds_per_square_meter": 400, "mix": {"Rye": 100}}' > request

# Prices 2 kg of rye, from $1 lots that have $2 breaks each, and expects the price $3.
expect_price() {
  awk -v lots="$1" -v breaks="$2" 'BEGIN {
    printf "{\"blending_fee\": 5, \"species\": {\"Rye\": {\"seeds_per_gram\": 100,"
    printf "\"increment_grams\": 1, \"lots\": ["
    for (l = 1; l <= lots; l++) {
      printf "%s{\"id\": \"L%d\", \"analysis\": {\"purity\": 100,", (l > 1 ? "," : ""), l
      printf "\"germination\": 100, \"tested_on\": \"2027-01-01\", \"valid_through\": \"2027-06-30\"},"
      printf "\"price\": {\"per_kg\": %d, \"breaks\": [", 500000 + lots - l
      for (b = 1; b <= breaks; b++) {
        grams = b * 7919 % breaks + 1
        printf "%s{\"from_grams\": %d, \"per_kg\": %d}\n", (b > 1 ? "," : ""), grams, 500000 - grams
      }
      print "]}}"
    }
    print "]}}}"
  }' > catalog

  timeout 30 "$PROGRAM" catalog request --date 2027-01-07 > out
  grep -Eq "^Price +$3\$" out
}

expect_price 300000 0 1000005.00
expect_price 1 500000 996005.00

# Nearly every break is heavier than the 2 kg, and the last one is free.
echo '{"square_meters": 500, "seeds_per_square_meter": 400, "mix": {"Rye": 100}, "top_up": true}' > request
expect_price 1 500000 5.00
grep -qx 'Topping up adds 498000.000 g and saves 996000.00' out
