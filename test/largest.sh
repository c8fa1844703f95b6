#!/bin/sh
# Prices the largest mix there can be, 10,000 species at 0.01% each, with 20 lots of each.
# Then sells it from a stock that takes half of those lots, and again with every species topped up.
set -eu
. "$(dirname "$0")/inputs.sh"

scratch=$(mktemp -d)
trap 'rm -rf "$scratch"' EXIT
cd "$scratch"

# Each species' lots cost from 10.00 to 29.00, and 40% of each is live seed. They have $1 grams in
# stock if that's given, and the cheapest has a break to $2 for all of that.
largest_catalog() {
  catalog_json 5 '
    for (s = 1; s <= 10000; s++) {
      species("S" s, 1)
      for (l = 1; l <= 20; l++) {
        per_kg = 10 + (s + l) % 20
        lot("L" l, per_kg, stock, 80, 50)
        if (per_kg == 10 && rate != "") quantity_break(stock, rate)
      }
    }
  ' -v stock="${1:-}" -v rate="${2:-}"
}

names=$(seq -f S%g 10000)
request_json 1000000 400 "$names" > request

# Each species takes 40,000 live seeds, which is 1 kg, and its cheapest lot costs 10.00.
largest_catalog > catalog
"$PROGRAM" catalog request --date 2027-01-07 > out
grep -Eq '^Price +100005\.00$' out
grep -Eq '^Net weight +10000000\.000 g$' out

# Each species takes 100 g of each of its ten cheapest lots, at 10.00 to 19.00, which is 14.50.
largest_catalog 100 > stocked
timeout 60 "$PROGRAM" stocked request --date 2027-01-07 --sell > out
grep -Eq '^Price +145005\.00$' out
grep -Eq '^Net weight +10000000\.000 g$' out
[ "$(grep -c '"stock_grams": 0.000' stocked)" = 100000 ]
[ "$(grep -c '"stock_grams": 100.000' stocked)" = 100000 ]

# Each species is raised from 1,000 g for 10.00 to the 1,100 g that's in stock, for 9.90.
largest_catalog 1100 9 > stocked
request_json 1000000 400 "$names" true > topped_up
timeout 60 "$PROGRAM" stocked topped_up --date 2027-01-07 --sell > out
grep -Eq '^Price +99005\.00$' out
grep -qx 'Topping up adds 1000000.000 g and saves 1000.00' out
[ "$(grep -c '"stock_grams": 0.000' stocked)" = 10000 ]
