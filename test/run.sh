#!/bin/sh
# Tests the output and exit codes of the built program, $PROGRAM.
set -eu

# Runs a command, saves what it prints in the files out and err, and checks its exit code.
expect_exit() {
  expected_code=$1
  shift
  code=0
  "$@" > out 2> err || code=$?
  if [ "$code" != "$expected_code" ]; then
    echo "$*: expected exit code $expected_code, but got $code: $(cat err)"
    exit 1
  fi
}

expect_text() {
  grep -qF -- "$2" "$1" || { echo "expected '$2' in $1, but got: $(cat "$1")"; exit 1; }
}

example=$(cd "$(dirname "$0")/../example" && pwd)
scratch=$(mktemp -d)
trap 'rm -rf "$scratch"' EXIT
cd "$scratch"

expect_exit 0 "$PROGRAM" "$example/catalog.json" "$example/request.json" --date 2027-01-07
diff "$example/quote.txt" out

expect_exit 1 "$PROGRAM" "$example/catalog.json" "$example/request.json" --date 2027-08-01
expect_text err 'no lot of "Black-eyed Susan"'

expect_exit 2 "$PROGRAM" missing "$example/request.json"
expect_text err 'no such file or folder'

expect_exit 0 "$PROGRAM" --help
expect_text out usage

# Whatever the command was printing, it exits with 3 if that was lost.
to_full_disk() { "$@" > /dev/full; }

if [ -e /dev/full ]; then
  expect_exit 3 to_full_disk "$PROGRAM" "$example/catalog.json" "$example/request.json" --date 2027-01-07
  expect_exit 3 to_full_disk "$PROGRAM" --help
  expect_text err 'output was lost'
fi

# Sales, from 1,000 g of LB-25, 600 g of LB-26 and 200 g of BM-26.
restock() { cp "$example/stocked_catalog.json" catalog; }

sell() { "$PROGRAM" --sell --date 2027-01-07 "$1" "$example/request.json"; }

expect_stock() {
  left=$(sed -n 's/.*"stock_grams": //p' catalog | tr '\n' ' ')
  [ "$left" = "$1 " ] || { echo "expected a stock of $1, but got $left"; exit 1; }
}

# Of five sales at once, two succeed. Some of them reach the catalog by a link.
mkdir desk
ln -s ../catalog desk/link
for round in 1 2 3 4 5 6 7 8 9 10; do
  restock
  for path in catalog desk/link catalog desk/link catalog; do
    (sell $path > "$(mktemp quote.XXXXXX)" 2> /dev/null && echo 0 || echo $?) >> codes &
  done
  wait
  outcome=$( (sort codes; sed -n 's/^Price *//p' quote.* | sort) | tr '\n' ' ')
  [ "$outcome" = "0 0 1 1 1 106.59 108.55 " ] || { echo "round $round: $outcome"; exit 1; }
  rm codes quote.*
  expect_stock "855.000 0.000 12.000"
done

if [ -e /dev/full ]; then
  restock
  expect_exit 3 to_full_disk sell catalog
  expect_text err 'the sale was recorded'
  expect_stock "1000.000 265.000 106.000"
fi
