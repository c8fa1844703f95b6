#!/bin/sh
# Adds the library to a new project, as its users do, and runs README.md's example there.
set -eu

library=$(cd "$(dirname "$0")/.." && pwd)
scratch=$(mktemp -d)
trap 'rm -rf "$scratch"' EXIT
cd "$scratch"

stet new shop tool empty
cd shop
stet add "$library" shop/seedmix

sed -n '/^```stet$/,/^```$/p' "$library/README.md" | grep -v '^```' > src/tags.stet
cp "$library/example/catalog.json" src/
cat > src/tags.tests <<'END'
const catalog_json: Str = embed "catalog.json"

// 11,200 bluestem seeds are 35 g at 68.00, and 4,800 Susan seeds are 1.8 g at 90.00.
test "the example prices a meadow" {
  expect price_tag(catalog_json, Date { year: 2027, month: 1, day: 7 }) == "36.800 g for 10.04"
}
END

stet test src/tags.stet
