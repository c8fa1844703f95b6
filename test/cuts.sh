#!/bin/sh
# Tops up a species that has very many rows to cut, and one whose row is cut among very many breaks.
set -eu
. "$(dirname "$0")/inputs.sh"

scratch=$(mktemp -d)
trap 'rm -rf "$scratch"' EXIT
cd "$scratch"

request_json 2500 400 Rye true > request

# Tops up 10 kg of rye, and expects $6 rows and the line $7. Half comes from $1 lots of $2 grams at
# 1,000.00, with $3 breaks that lower nothing. The last lot has $4 grams at 2,000.00, or $5 for all
# of them, and is raised to that.
expect_cuts() {
  catalog_json 5 '
    species("Rye", 1)
    for (l = 1; l <= lots; l++) {
      lot("L" l, 1000, grams)
      for (b = 1; b <= breaks; b++) quantity_break(b / 100, 1000)
    }
    lot("Last", 2000, last)
    quantity_break(last, rate)
  ' -v lots="$1" -v grams="$2" -v breaks="$3" -v last="$4" -v rate="$5" > catalog

  timeout 30 "$PROGRAM" catalog request --date 2027-01-07 > out
  [ "$(grep -Ec '^Rye +L' out)" = "$6" ]
  grep -qx "$7" out
}

expect_cuts 5000 1 0 10001 500 1 'Topping up adds 1.000 g and saves 9999.50'
expect_cuts 1 5000 500000 9000 1001 2 'Topping up adds 0.000 g and saves 4991.00'
