// Takes a bag's seed out of the catalog's stock.
import ./catalog { Catalog, Lot, Name, Species }
import ./label { Ingredient, Label }
import ./stock { is_in_stock }
import ./units { Grams }

// The milligrams of this lot among the ingredients.
pub spec fn weight_among(items: [Ingredient], species: Name, lot: Name) -> Int {
  claim result >= 0

  items.sum(item => if item.species == species and item.lot == lot { item.weight.units } else { 0 })
}

// Whether the bag holds no more of any lot than is in stock.
pub spec fn is_within_stock(bag: Label, catalog: Catalog) -> Bool {
  every name, species in catalog.species {
    every lot in species.lots {
      is_in_stock(lot, weight_among(bag.ingredients, name, lot.id))
    }
  }
}

// Whether the only change to the lot is that its stock, if it has a figure, is less by
// `milligrams`.
spec fn is_lot_lowered(after: Lot, before: Lot, milligrams: Int) -> Bool {
  Lot { ..after, stock_grams: before.stock_grams } == before and match before.stock_grams {
    some(had) => after.stock_grams is some(left) and left.units + milligrams == had.units
    none => after.stock_grams is none
  }
}

spec fn is_species_lowered(after: Species, before: Species, name: Name, bag: Label) -> Bool {
  after.seeds_per_gram == before.seeds_per_gram
    and after.increment_grams == before.increment_grams
    and after.lots.size == before.lots.size
    and every index, lot in before.lots {
      is_lot_lowered(after.lots[index], lot, weight_among(bag.ingredients, name, lot.id))
    }
}

// Whether the only change to the catalog is that each lot's stock is less by its weight in the bag.
pub spec fn is_lowered(after: Catalog, before: Catalog, bag: Label) -> Bool {
  after.blending_fee == before.blending_fee
    and after.species.keys() == before.species.keys()
    and every name, species in before.species {
      after.species.get(name) is some(lowered) and is_species_lowered(lowered, species, name, bag)
    }
}

// Weights by species and lot.
type Sold = Map<(Name, Name), Grams>

spec fn sold_of(sold: Sold, species: Name, lot: Name) -> Int {
  (sold.get((species, lot)) else 0).units
}

spec fn is_tally(sold: Sold, items: [Ingredient]) -> Bool {
  every species: Name {
    every lot: Name {
      sold_of(sold, species, lot) == weight_among(items, species, lot)
    }
  }
}

fn weights_sold(bag: Label) -> Sold {
  claim never panics
  claim is_tally(result, bag.ingredients)

  var sold = Sold()
  for index, item in bag.ingredients {
    invariant is_tally(sold, bag.ingredients[..index])

    spec done = bag.ingredients[..index]
    prove weight_among(done, item.species, item.lot) <= done.sum(other => other.weight.units)
    prove done.sum(other => other.weight.units) + item.weight.units <= bag.net_weight.units
    sold.get_or_insert((item.species, item.lot), 0) += item.weight
  }

  sold
}

fn lowered_lot(lot: Lot, weight: Grams) -> Lot {
  proved require weight >= 0 and is_in_stock(lot, weight.units)
  claim never panics
  claim is_lot_lowered(result, lot, weight.units)

  had = lot.stock_grams else return lot
  Lot { ..lot, stock_grams: had - weight }
}

fn lowered_species(species: Species, name: Name, sold: Sold) -> Species {
  proved require every lot in species.lots {
    sold_of(sold, name, lot.id) >= 0 and is_in_stock(lot, sold_of(sold, name, lot.id))
  }

  claim never panics
  claim result.seeds_per_gram == species.seeds_per_gram
    and result.increment_grams == species.increment_grams
  claim result.lots.size == species.lots.size and every index, lot in species.lots {
    is_lot_lowered(result.lots[index], lot, sold_of(sold, name, lot.id))
  }

  lots = species.lots.map(lot => lowered_lot(lot, sold.get((name, lot.id)) else 0))
  prove lots.map(lot => lot.id) == species.lots.map(lot => lot.id)
  Species { ..species, lots }
}

pub fn catalog_after(catalog: Catalog, bag: Label) -> Catalog {
  proved require is_within_stock(bag, catalog)
  claim never panics
  claim is_lowered(result, catalog, bag)

  // This edits a copy of the Map, since each edit of a Catalog would check all its names again.
  sold = weights_sold(bag)
  var species = catalog.species
  for name, listed in catalog.species {
    invariant species.keys() == catalog.species.keys()
    invariant every done, before in catalog.species {
      _rest.has(done)
        or (species.get(done) is some(after) and is_species_lowered(after, before, done, bag))
    }

    prove every lot in listed.lots {
      sold_of(sold, name, lot.id) == weight_among(bag.ingredients, name, lot.id)
    }

    species[name] = lowered_species(listed, name, sold)
  }

  Catalog { ..catalog, species }
}
