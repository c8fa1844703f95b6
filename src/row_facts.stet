// What it takes to show that a quote's rows can be put on a label. None of this runs.
part of seedmix

// A share is at least 0.01%, and a species' lots fit in a Set. So a List has room for every row.
spec fn are_few_rows(lines: [Line]) -> Bool {
  lines.size <= 10_000 and lines.all(line => line.offers.size <= 1 << 32)
}

proof fn rows_are_few(lines: [Line], catalog: Catalog, request: Request, today: Date) {
  require is_supplied_mix(lines, catalog, request, today)
  claim are_few_rows(lines)

  prove lines.size <= 10_000
  prove every line in lines { line.offers.size <= 1 << 32 } by {
    if catalog.species.get(line.species) is some(species) {
      pigeonhole_in_range(
        line.offers,
        offer => species.lots.find(offer.lot) else 0,
        0,
        species.lots.size,
      )
    }
  }
}

spec fn are_whole_lines(lines: [Line]) -> Bool {
  lines.size > 0 and every line in lines {
    line.offers.size > 0 and line.cost.units == line.offers.sum(offer => offer.cost.units)
  }
}
