#!/bin/sh
# Interrupts real sales. Each has to leave the catalog untouched, or say that it didn't.
set -eu

scratch=$(mktemp -d)
trap 'rm -rf "$scratch"' EXIT
cd "$scratch"

# Sets up a sale of $1 species, at $2% each, and keeps what it saves and prints.
prepare() {
  awk -v count="$1" 'BEGIN {
    printf "{\"blending_fee\": 0, \"species\": {"
    for (s = 1; s <= count; s++) {
      printf "%s\"S%d\": {\"seeds_per_gram\": 100, \"increment_grams\": 10, \"lots\": [", (s > 1 ? "," : ""), s
      printf "{\"id\": \"A\", \"stock_grams\": 1000, \"price\": {\"per_kg\": 100},"
      printf "\"analysis\": {\"purity\": 100, \"germination\": 100,"
      print "\"tested_on\": \"2026-11-01\", \"valid_through\": \"2027-07-01\"}}]}"
    }
    print "}}"
  }' > before

  awk -v count="$1" -v share="$2" 'BEGIN {
    printf "{\"square_meters\": %d, \"seeds_per_square_meter\": 100, \"mix\": {", 100 * count
    for (s = 1; s <= count; s++) printf "%s\"S%d\": %s", (s > 1 ? "," : ""), s, share
    print "}}"
  }' > request

  cp before after
  "$PROGRAM" after request --date 2027-01-07 --sell > quote
}

# Sells, and sends the signal $1 once, after $2 seconds.
interrupt() {
  cp before catalog
  timeout --foreground -s "$1" "$2" "$PROGRAM" catalog request --date 2027-01-07 --sell || true
}

expect_told() {
  if cmp -s catalog before; then return; fi
  cmp catalog after
  cmp -s out quote || grep -q recorded out err || { echo "$1: the sale was recorded silently"; exit 1; }
}

prepare 1000 0.1
for signal in INT TERM HUP; do
  for delay in $(seq 0.001 0.0005 0.030); do
    interrupt $signal "$delay" > out 2> err
    expect_told "$signal after $delay s"
  done
done

# This quote is more than a pipe holds, and the message has to wait behind it, as with `2>&1 | less`.
prepare 10000 0.01
: > err
interrupt TERM 1 2>&1 | { sleep 20; cat > out; }
expect_told "TERM with a full pipe"
