#!/bin/sh
# Makes each list in a species very long. That takes minutes if each item is compared with the rest.
# largest.sh has the most species.
set -eu
. "$(dirname "$0")/inputs.sh"

scratch=$(mktemp -d)
trap 'rm -rf "$scratch"' EXIT
cd "$scratch"

request_json 500 400 Rye > request

# Prices 2 kg of rye, from $1 lots that have $2 breaks each, and expects the price $3.
expect_price() {
  catalog_json 5 '
    species("Rye", 1)
    for (l = 1; l <= lots; l++) {
      lot("L" l, 500000 + lots - l)
      for (b = 1; b <= breaks; b++) {
        grams = b * 7919 % breaks + 1  # This shuffles them.
        quantity_break(grams, 500000 - grams)
      }
    }
  ' -v lots="$1" -v breaks="$2" > catalog

  timeout 30 "$PROGRAM" catalog request --date 2027-01-07 > out
  grep -Eq "^Price +$3\$" out
}

expect_price 300000 0 1000005.00
expect_price 1 500000 996005.00

# Nearly every break is heavier than the 2 kg, and the last one is free.
request_json 500 400 Rye true > request
expect_price 1 500000 5.00
grep -qx 'Topping up adds 498000.000 g and saves 996000.00' out
