#!/bin/sh
# Quotes a species that has 1,000 short lots, which has to take less than a second.
set -eu
. "$(dirname "$0")/inputs.sh"

scratch=$(mktemp -d)
trap 'rm -rf "$scratch"' EXIT
cd "$scratch"

request_json 2500 400 Rye > request

# Prices 10 kg of rye, and expects $3 rows of it and the price $4. The odd lots have $1 grams at
# 1,000.00 and the even ones $2 grams at 2,000.00. Each has ten breaks that it doesn't reach.
expect_quote() {
  catalog_json 5 '
    species("Rye", 1)
    for (l = 1; l <= 1000; l++) {
      if (l % 2) lot("L" l, 1000, odd)
      else lot("L" l, 2000, even)
      for (b = 1; b <= 10; b++) quantity_break(10000 * b, 1000 - b)
    }
  ' -v odd="$1" -v even="$2" > catalog

  timeout 1 "$PROGRAM" catalog request --date 2027-01-07 > out
  [ "$(grep -Ec '^Rye +L' out)" = "$3" ]
  grep -Eq "^Price +$4\$" out
}

# Every lot is needed.
expect_quote 10 10 1000 15005.00

# There are 500 plans, and 500 lots could finish each.
expect_quote 1 9999 501 19505.00
