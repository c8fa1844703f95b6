#!/bin/sh
# Tops up a species that has very many rows to cut, and one whose row is cut among very many breaks.
set -eu

scratch=$(mktemp -d)
trap 'rm -rf "$scratch"' EXIT
cd "$scratch"

echo '{"square_meters": 2500, "seeds_per_square_meter": 400, "mix": {"Rye": 100}, "top_up": true}' > request

# Tops up 10 kg of rye, and expects $6 rows and the line $7. Half comes from $1 lots of $2 grams at
# 1,000.00, with $3 breaks that lower nothing. The last lot has $4 grams at 2,000.00, or $5 for all
# of them, and is raised to that.
expect_cuts() {
  awk -v lots="$1" -v grams="$2" -v breaks="$3" -v last="$4" -v rate="$5" 'BEGIN {
    test = "\"analysis\": {\"purity\": 100, \"germination\": 100,"
    test = test "\"tested_on\": \"2027-01-01\", \"valid_through\": \"2027-06-30\"}"
    printf "{\"blending_fee\": 5, \"species\": {\"Rye\": {\"seeds_per_gram\": 100,"
    printf "\"increment_grams\": 1, \"lots\": ["
    for (l = 1; l <= lots; l++) {
      printf "{\"id\": \"L%d\", \"stock_grams\": %d, %s,", l, grams, test
      printf "\"price\": {\"per_kg\": 1000, \"breaks\": ["
      for (b = 1; b <= breaks; b++) {
        printf "%s{\"from_grams\": %.2f, \"per_kg\": 1000}\n", (b > 1 ? "," : ""), b / 100
      }
      print "]}},"
    }
    printf "{\"id\": \"Last\", \"stock_grams\": %d, %s, \"price\": {\"per_kg\": 2000,", last, test
    printf "\"breaks\": [{\"from_grams\": %d, \"per_kg\": %d}]}}]}}}\n", last, rate
  }' > catalog

  timeout 30 "$PROGRAM" catalog request --date 2027-01-07 > out
  [ "$(grep -Ec '^Rye +L' out)" = "$6" ]
  grep -qx "$7" out
}

expect_cuts 5000 1 0 10001 500 1 'Topping up adds 1.000 g and saves 9999.50'
expect_cuts 1 5000 500000 9000 1001 2 'Topping up adds 0.000 g and saves 4991.00'
