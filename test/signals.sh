#!/bin/sh
# Interrupts real sales. Each has to leave the catalog untouched, or say that it didn't.
set -eu

scratch=$(mktemp -d)
trap 'rm -rf "$scratch"' EXIT
cd "$scratch"

# The quote for these 1,000 species is more than a pipe holds.
awk 'BEGIN {
  printf "{\"blending_fee\": 0, \"species\": {"
  for (s = 1; s <= 1000; s++) {
    printf "%s\"S%d\": {\"seeds_per_gram\": 100, \"increment_grams\": 10, \"lots\": [", (s > 1 ? "," : ""), s
    printf "{\"id\": \"A\", \"stock_grams\": 1000, \"price\": {\"per_kg\": 100},"
    printf "\"analysis\": {\"purity\": 100, \"germination\": 100,"
    print "\"tested_on\": \"2026-11-01\", \"valid_through\": \"2027-07-01\"}}]}"
  }
  print "}}"
}' > before

awk 'BEGIN {
  printf "{\"square_meters\": 100000, \"seeds_per_square_meter\": 100, \"mix\": {"
  for (s = 1; s <= 1000; s++) printf "%s\"S%d\": 0.1", (s > 1 ? "," : ""), s
  print "}}"
}' > request

cp before after
"$PROGRAM" after request --date 2027-01-07 --sell > quote

# Sells, and sends the signal $1 once, after $2 seconds.
interrupt() {
  cp before catalog
  timeout --foreground -s "$1" "$2" "$PROGRAM" catalog request --date 2027-01-07 --sell 2> err || true
}

expect_told() {
  if cmp -s catalog before; then return; fi
  cmp catalog after
  cmp -s out quote || grep -q recorded err || { echo "$1: the sale was recorded silently"; exit 1; }
}

for signal in INT TERM HUP; do
  for delay in $(seq 0.001 0.0005 0.030); do
    interrupt $signal "$delay" > out
    expect_told "$signal after $delay s"
  done

  # Nobody reads the quote until the sale has ended.
  rm -f ended
  { interrupt $signal 1; touch ended; } | { until [ -e ended ]; do sleep 0.1; done; cat > out; }
  expect_told "$signal with a full pipe"
done
