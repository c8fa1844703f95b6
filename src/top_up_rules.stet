// What topping up does to a whole bag, compared with the same request without it.
import time { Date }
import ./catalog { Catalog, Species }
import ./request { Request }
import ../seedmix { Line, Quote, is_best_mix, quote }
import ./top_ups {
  has_no_cheaper_cut, is_cheapest_from, is_more_for_less, is_same_or_cheaper,
  just_enough_has_no_cut,
}

pub proof fn topping_up_only_saves(catalog: Catalog, request: Request, today: Date) {
  spec without = Request { ..request, top_up: false }
  spec asking = Request { ..request, top_up: true }

  claim if quote(catalog, without, today) returns plain
      and quote(catalog, asking, today) returns raised {
    is_topped_up(raised, plain, catalog)
  }

  // It's refused just when the request is without it, and in the same way.
  claim if quote(catalog, without, today) fails refusal {
    quote(catalog, asking, today) fails same and same == refusal
  }

  claim if quote(catalog, without, today) returns _ { not (quote(catalog, asking, today) fails _) }
}

pub spec fn is_topped_up(raised: Quote, plain: Quote, catalog: Catalog) -> Bool {
  raised.grams_added.units == raised.label.net_weight.units - plain.label.net_weight.units
    and raised.money_saved.units == plain.price.units - raised.price.units
    and raised.lines.size == plain.lines.size
    and (every index, line in raised.lines { is_no_dearer(line, plain.lines[index]) })
    and (beat_heavier_rows(raised.lines, plain.lines, catalog)
      or (raised == plain and is_too_heavy_to_raise(plain.lines, catalog)))
}

// Whether the line is unchanged or costs less, and each of its rows is one of the plain line's, or
// another amount of that lot for less money.
pub spec fn is_no_dearer(line: Line, plain: Line) -> Bool {
  line.species == plain.species
    and line.live_seeds == plain.live_seeds
    and (line == plain or line.cost < plain.cost)
    and every offer in line.offers {
      any before in plain.offers { is_same_or_cheaper(offer, before) }
    }
}

// Whether no row would cost less at any weight from the plain line's up, or the same and be
// lighter.
pub spec fn beats_heavier_rows(line: Line, plain: Line, species: Species) -> Bool {
  every offer in line.offers {
    any before in plain.offers {
      before.lot == offer.lot and is_cheapest_from(before.weight, offer, species.increment_grams)
    }
  }
}

pub spec fn beat_heavier_rows(lines: [Line], plain: [Line], catalog: Catalog) -> Bool {
  lines.size == plain.size and every index, line in lines {
    catalog.species.get(line.species) is some(species)
      and beats_heavier_rows(line, plain[index], species)
  }
}

// Whether the line has the plain one's lots, and each is unchanged or is more seed for less money.
pub spec fn is_raised(line: Line, plain: Line) -> Bool {
  line.species == plain.species
    and line.live_seeds == plain.live_seeds
    and line.offers.size == plain.offers.size
    and every index, offer in line.offers { is_more_for_less(offer, plain.offers[index]) }
}

// Whether the line is raised and not yet cut: each row has the cheapest weight of its lot, from the
// plain line's weight up.
pub spec fn is_cheapest(line: Line, plain: Line, species: Species) -> Bool {
  is_raised(line, plain) and every index, offer in line.offers {
    is_cheapest_from(plain.offers[index].weight, offer, species.increment_grams)
  }
}

pub spec fn are_cheapest(lines: [Line], plain: [Line], catalog: Catalog) -> Bool {
  lines.size == plain.size and every index, line in lines {
    catalog.species.get(line.species) is some(species) and is_cheapest(line, plain[index], species)
  }
}

// Whether the net weight wouldn't fit in 64 bits, with every row raised.
spec fn is_too_heavy_to_raise(plain: [Line], catalog: Catalog) -> Bool {
  any lines: List<Line> {
    are_cheapest(lines, plain, catalog)
      and lines.sum(line => line.offers.sum(offer => offer.weight.units)) > Int.max_value()
  }
}

// Whether no row of the bag could be cut to cost less, and still leave its species enough.
pub spec fn has_nothing_to_cut(lines: [Line], catalog: Catalog) -> Bool {
  every line in lines {
    catalog.species.get(line.species) is some(species)
      and has_no_cheaper_cut(line.offers, species, line.live_seeds)
  }
}

pub proof fn plain_bag_has_nothing_to_cut(
  lines: [Line],
  catalog: Catalog,
  request: Request,
  today: Date,
) {
  require is_best_mix(lines, catalog, request, today)
  claim has_nothing_to_cut(lines, catalog)

  prove every line in lines {
    catalog.species.get(line.species) is some(species)
      and has_no_cheaper_cut(line.offers, species, line.live_seeds)
  } by {
    if catalog.species.get(line.species) is some(species) {
      just_enough_has_no_cut(line.offers, species, line.live_seeds)
    }
  }
}

pub proof fn raised_and_cut(line: Line, raised: Line, plain: Line, species: Species) {
  require is_cheapest(raised, plain, species),
    is_no_dearer(raised, plain),
    is_no_dearer(line, raised)
  claim is_no_dearer(line, plain) and beats_heavier_rows(line, plain, species)
}
