// Proves that a bag holds no more of a lot than is in stock. Each offer is in stock by itself, so
// this shows that no lot is on the label twice.
import time { Date }
import ./catalog { Catalog, Lot, Name, Species }
import ./label { Label }
import ./mix_rules { is_supplied_mix }
import ./offers { are_enough }
import ./quotes { Line, charged_for }
import ./request { Request }
import ./sales { is_within_stock, weight_among }
import ./units { Stock }

proof fn sum_of_one<T: Exact>(items: [T], term: fn(T) -> Int, limit: Int) {
  require limit >= 0, every item in items { term(item) <= limit }
  require every later in 0..items.size {
    every earlier in 0..later { term(items[earlier]) == 0 or term(items[later]) == 0 }
  }

  claim items.sum(term) <= limit

  if items.size > 0 { sum_of_one(items[..items.size - 1], term, limit) }
}

proof fn weight_by_lines(lines: [Line], name: Name, id: Name) {
  claim weight_among(lines.flat_map(line => charged_for(line)), name, id)
    == lines.sum(line => weight_among(charged_for(line), name, id))

  if lines.size > 0 { weight_by_lines(lines[..lines.size - 1], name, id) }
}

proof fn line_is_within_stock(line: Line, species: Species, lot: Lot, had: Stock, today: Date) {
  require are_enough(line.offers, line.cost.units, species, line.live_seeds, today)
  require species.lots.has(lot), lot.stock_grams == had
  claim weight_among(charged_for(line), line.species, lot.id) <= had.units
  prove every other in species.lots { other == lot or other.id != lot.id }

  sum_of_one(
    line.offers,
    offer => if offer.lot.id == lot.id { offer.weight.units } else { 0 },
    had.units,
  )
}

pub proof fn bag_is_within_stock(
  lines: [Line],
  bag: Label,
  catalog: Catalog,
  request: Request,
  today: Date,
) {
  require is_supplied_mix(lines, catalog, request, today),
    bag.ingredients == lines.flat_map(line => charged_for(line))
  claim is_within_stock(bag, catalog)

  prove every name, species in catalog.species {
    every lot in species.lots {
      if lot.stock_grams is some(had) { weight_among(bag.ingredients, name, lot.id) <= had.units }
    }
  } by {
    if lot.stock_grams is some(had) {
      prove every line in lines {
        line.species == name or weight_among(charged_for(line), name, lot.id) == 0
      }

      prove every line in lines {
        if line.species == name { weight_among(charged_for(line), name, lot.id) <= had.units }
      } by {
        line_is_within_stock(line, species, lot, had, today)
      }

      weight_by_lines(lines, name, lot.id)
      sum_of_one(lines, line => weight_among(charged_for(line), name, lot.id), had.units)
    }
  }
}
