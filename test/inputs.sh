# Writes catalogs and requests of any size, for the scripts that source this file.

# Prints a catalog with the fee $1. $2 is awk code, which lists what's in it by calling the first
# three functions below. A lot belongs to the species before it, and a break to the lot before it.
# Any more arguments are options for awk.
catalog_json() {
  fee=$1 listing=$2
  shift 2
  awk -v fee="$fee" "$@" '
    # Every species has 100 seeds to the gram.
    function species(name, increment_grams) {
      begin_item(1)
      printf "\"%s\": {\"seeds_per_gram\": 100, \"increment_grams\": %s, \"lots\": [", name, increment_grams
    }

    # The arguments after per_kg can be left out, for perfect seed that never runs out.
    function lot(id, per_kg, stock_grams, purity, germination) {
      if (purity == "") purity = 100
      if (germination == "") germination = 100
      begin_item(2)
      printf "{\"id\": \"%s\", ", id
      if (stock_grams != "") printf "\"stock_grams\": %s, ", stock_grams
      printf "\"analysis\": {\"purity\": %s, \"germination\": %s, ", purity, germination
      printf "\"tested_on\": \"2027-01-01\", \"valid_through\": \"2027-06-30\"}, "
      printf "\"price\": {\"per_kg\": %s, \"breaks\": [", per_kg
    }

    function quantity_break(from_grams, per_kg) {
      begin_item(3)
      printf "{\"from_grams\": %s, \"per_kg\": %s", from_grams, per_kg
    }

    # Items are printed as they come, so each stays open until one that is no deeper begins.
    function begin_item(level) {
      if (depth >= level) {
        close_items(level)
        print ","
      }
      depth = level
    }

    function close_items(level) { while (depth >= level) printf "%s", closers[depth--] }

    BEGIN {
      CONVFMT = "%.12g"
      split("]} ]}} }", closers)
      printf "{\"blending_fee\": %s, \"species\": {", fee
      '"$listing"'
      close_items(1)
      print "}}"
    }'
}

# Prints a request for $1 square meters at $2 seeds to each, with equal shares of the species that
# $3 lists. $4 is its top_up, which is false if it's left out.
request_json() {
  printf '{"square_meters": %s, "seeds_per_square_meter": %s, "top_up": %s, "mix": {' "$1" "$2" "${4:-false}"
  echo $3 | awk '{ for (s = 1; s <= NF; s++) printf "%s\"%s\": %s", (s > 1 ? ", " : ""), $s, 100 / NF }'
  echo '}}'
}
