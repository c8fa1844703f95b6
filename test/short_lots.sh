#!/bin/sh
# Quotes a species that has 1,000 short lots, which has to take less than a second.
set -eu

scratch=$(mktemp -d)
trap 'rm -rf "$scratch"' EXIT
cd "$scratch"

echo '{"square_meters": 2500, "seeds_per_square_meter": 400, "mix": {"Rye": 100}}' > request

# Prices 10 kg of rye, and expects $3 rows of it and the price $4. The odd lots have $1 grams at
# 1,000.00 and the even ones $2 grams at 2,000.00. Each has ten breaks that it doesn't reach.
expect_quote() {
  awk -v odd="$1" -v even="$2" 'BEGIN {
    printf "{\"blending_fee\": 5, \"species\": {\"Rye\": {\"seeds_per_gram\": 100,"
    printf "\"increment_grams\": 1, \"lots\": ["
    for (l = 1; l <= 1000; l++) {
      printf "%s{\"id\": \"L%d\", \"stock_grams\": %d,", (l > 1 ? "," : ""), l, (l % 2 ? odd : even)
      printf "\"analysis\": {\"purity\": 100, \"germination\": 100,"
      printf "\"tested_on\": \"2027-01-01\", \"valid_through\": \"2027-06-30\"},"
      printf "\"price\": {\"per_kg\": %d, \"breaks\": [", (l % 2 ? 1000 : 2000)
      for (b = 1; b <= 10; b++) {
        printf "%s{\"from_grams\": %d, \"per_kg\": %d}", (b > 1 ? "," : ""), 10000 * b, 1000 - b
      }
      print "]}}"
    }
    print "]}}}"
  }' > catalog

  timeout 1 "$PROGRAM" catalog request --date 2027-01-07 > out
  [ "$(grep -Ec '^Rye +L' out)" = "$3" ]
  grep -Eq "^Price +$4\$" out
}

# Every lot is needed.
expect_quote 10 10 1000 15005.00

# There are 500 plans, and 500 lots could finish each.
expect_quote 1 9999 501 19505.00
