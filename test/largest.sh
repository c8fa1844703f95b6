#!/bin/sh
# Prices the largest mix there can be, 10,000 species at 0.01% each, with 20 lots of each.
# Then sells it from a stock that takes half of those lots, and again with every species topped up.
set -eu

scratch=$(mktemp -d)
trap 'rm -rf "$scratch"' EXIT
cd "$scratch"

awk 'BEGIN {
  printf "{\"blending_fee\": 5, \"species\": {"
  for (s = 1; s <= 10000; s++) {
    printf "%s\"S%d\": {\"seeds_per_gram\": 100, \"increment_grams\": 1, \"lots\": [", (s > 1 ? "," : ""), s
    for (l = 1; l <= 20; l++) {
      printf "%s{\"id\": \"L%d\", \"price\": {\"per_kg\": %d},", (l > 1 ? "," : ""), l, 10 + (s + l) % 20
      printf "\"analysis\": {\"purity\": 80, \"germination\": 50,"
      print "\"tested_on\": \"2027-01-01\", \"valid_through\": \"2027-06-30\"}}"
    }
    printf "]}"
  }
  print "}}"
}' > catalog

awk 'BEGIN {
  printf "{\"square_meters\": 1000000, \"seeds_per_square_meter\": 400, \"mix\": {"
  for (s = 1; s <= 10000; s++) printf "%s\"S%d\": 0.01", (s > 1 ? "," : ""), s
  print "}}"
}' > request

# Each species takes 40,000 live seeds, which is 1 kg, and its cheapest lot costs 10.00.
"$PROGRAM" catalog request --date 2027-01-07 > out
grep -Eq '^Price +100005\.00$' out
grep -Eq '^Net weight +10000000\.000 g$' out

# Each species takes 100 g of each of its ten cheapest lots, at 10.00 to 19.00, which is 14.50.
sed 's/"price"/"stock_grams": 100, &/' catalog > stocked
timeout 60 "$PROGRAM" stocked request --date 2027-01-07 --sell > out
grep -Eq '^Price +145005\.00$' out
grep -Eq '^Net weight +10000000\.000 g$' out
[ "$(grep -c '"stock_grams": 0.000' stocked)" = 100000 ]
[ "$(grep -c '"stock_grams": 100.000' stocked)" = 100000 ]

# Each species is raised from 1,000 g for 10.00 to the 1,100 g that's in stock, for 9.90.
sed -e 's/"price"/"stock_grams": 1100, &/' \
  -e 's/"per_kg": 10}/"per_kg": 10, "breaks": [{"from_grams": 1100, "per_kg": 9}]}/' catalog > stocked
sed 's/"mix"/"top_up": true, &/' request > topped_up
timeout 60 "$PROGRAM" stocked topped_up --date 2027-01-07 --sell > out
grep -Eq '^Price +99005\.00$' out
grep -qx 'Topping up adds 1000000.000 g and saves 1000.00' out
[ "$(grep -c '"stock_grams": 0.000' stocked)" = 10000 ]
