#!/bin/sh
# Interrupts real sales. Each has to leave the catalog untouched, or say that it didn't.
set -eu
. "$(dirname "$0")/inputs.sh"

scratch=$(mktemp -d)
trap 'rm -rf "$scratch"' EXIT
cd "$scratch"

# Sets up a sale of $1 species, in equal shares, and keeps what it saves and prints.
prepare() {
  catalog_json 0 '
    for (s = 1; s <= count; s++) {
      species("S" s, 10)
      lot("A", 100, 1000)
    }
  ' -v count="$1" > before
  request_json $((100 * $1)) 100 "$(seq -f S%g "$1")" > request

  cp before after
  "$PROGRAM" after request --date 2027-01-07 --sell > quote
}

# Sells, and sends the signal $1 once, after $2 seconds.
interrupt() {
  cp before catalog
  timeout --foreground -s "$1" "$2" "$PROGRAM" catalog request --date 2027-01-07 --sell || true
}

expect_told() {
  if cmp -s catalog before; then return; fi
  cmp catalog after
  cmp -s out quote || grep -q recorded out err || { echo "$1: the sale was recorded silently"; exit 1; }
}

prepare 1000
for signal in INT TERM HUP; do
  for delay in $(seq 0.001 0.0005 0.030); do
    interrupt $signal "$delay" > out 2> err
    expect_told "$signal after $delay s"
  done
done

# This quote is more than a pipe holds, and the message has to wait behind it, as with `2>&1 | less`.
prepare 10000
: > err
interrupt TERM 1 2>&1 | { sleep 20; cat > out; }
expect_told "TERM with a full pipe"
