// What a quote's lines owe to the request. None of this runs.
import time { Date }
import ./catalog { Catalog }
import ./offers { are_enough }
import ./plans { is_good_fill }
import ./quotes { Line, are_few_rows }
import ./request { Request, Share, is_asked_for }

// Whether the line supplies this share of the request, for no more than any single lot would.
pub spec fn is_best(
  line: Line,
  share: Share,
  catalog: Catalog,
  request: Request,
  today: Date,
) -> Bool {
  species = catalog.species.get(line.species) else return false
  is_asked_for(request, share, line.live_seeds)
    and is_good_fill(line.offers, line.cost.units, species, line.live_seeds, today)
}

// Whether there's a line for each requested species, in the request's order, and each is the best.
pub spec fn is_best_mix(lines: [Line], catalog: Catalog, request: Request, today: Date) -> Bool {
  lines.map(line => line.species) == request.mix.keys() and every line in lines {
    request.mix.get(line.species) is some(share) and is_best(line, share, catalog, request, today)
  }
}

pub spec fn is_supplied(line: Line, catalog: Catalog, today: Date) -> Bool {
  species = catalog.species.get(line.species) else return false
  are_enough(line.offers, line.cost.units, species, line.live_seeds, today)
}

// It's `is_best_mix`, for lines that may hold more seed than they have to.
pub spec fn is_supplied_mix(
  lines: [Line],
  catalog: Catalog,
  request: Request,
  today: Date,
) -> Bool {
  lines.map(line => line.species) == request.mix.keys() and every line in lines {
    request.mix.get(line.species) is some(share)
      and is_asked_for(request, share, line.live_seeds)
      and is_supplied(line, catalog, today)
  }
}

pub proof fn rows_are_few(lines: [Line], catalog: Catalog, request: Request, today: Date) {
  require is_supplied_mix(lines, catalog, request, today)
  claim are_few_rows(lines)

  prove lines.size <= 10_000
  prove every line in lines { line.offers.size <= 1 << 32 } by {
    if catalog.species.get(line.species) is some(species) {
      pigeonhole_in_range(
        line.offers,
        offer => species.lots.find(offer.lot) else 0,
        0,
        species.lots.size,
      )
    }
  }
}
