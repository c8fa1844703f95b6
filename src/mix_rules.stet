// What a quote's lines owe to the request. None of this runs.
import time { Date }
import ./catalog { Catalog }
import ./offers { are_enough }
import ./plans { is_good_fill }
import ./quotes { Line, are_few_rows, most_lots, most_species }
import ./request { Request, is_asked_for }

// Whether there's a line for each requested species, in the request's order, and each supplies its
// share. They may hold more seed than they have to.
pub spec fn is_supplied_mix(
  lines: [Line],
  catalog: Catalog,
  request: Request,
  today: Date,
) -> Bool {
  lines.map(line => line.species) == request.mix.keys() and every line in lines {
    request.mix.get(line.species) is some(share)
      and is_asked_for(request, share, line.live_seeds)
      and is_supplied(line, catalog, today)
  }
}

// It's `is_supplied_mix`, for lines that haven't been topped up.
pub spec fn is_best_mix(lines: [Line], catalog: Catalog, request: Request, today: Date) -> Bool {
  is_supplied_mix(lines, catalog, request, today)
    and lines.all(line => is_best(line, catalog, today))
}

// Whether the line holds its live seeds, for no more than any single lot would.
pub spec fn is_supplied(line: Line, catalog: Catalog, today: Date) -> Bool {
  species = catalog.species.get(line.species) else return false
  are_enough(line.offers, line.cost.units, species, line.live_seeds, today)
}

// It's `is_supplied`, for a line that has no increment to spare and wins its ties.
pub spec fn is_best(line: Line, catalog: Catalog, today: Date) -> Bool {
  species = catalog.species.get(line.species) else return false
  is_good_fill(line.offers, line.cost.units, species, line.live_seeds, today)
}

pub proof fn rows_are_few(lines: [Line], catalog: Catalog, request: Request, today: Date) {
  require is_supplied_mix(lines, catalog, request, today)
  claim are_few_rows(lines)

  prove lines.size <= most_species
  prove every line in lines { line.offers.size <= most_lots } by {
    if catalog.species.get(line.species) is some(species) {
      pigeonhole_in_range(
        line.offers,
        offer => species.lots.find(offer.lot) else 0,
        0,
        species.lots.size,
      )
    }
  }
}
