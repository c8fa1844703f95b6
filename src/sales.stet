// Takes a bag's seed out of the catalog's stock.
import ./catalog { Catalog, Lot, Name, Species }
import ./label { Ingredient, Label }
import ./stock { is_in_stock }
import ./units { Grams }

// The milligrams of this lot among the ingredients.
pub spec fn weight_among(items: [Ingredient], species: Name, lot: Name) -> Int {
  items.sum(item => if item.species == species and item.lot == lot { item.weight.units } else { 0 })
}

// Whether the bag holds no more of any lot than is in stock.
pub spec fn is_within_stock(bag: Label, catalog: Catalog) -> Bool {
  every name, species in catalog.species {
    every lot in species.lots {
      is_in_stock(lot, weight_among(bag.ingredients, name, lot.id))
    }
  }
}

// Whether the only change to the lot is that its stock, if it has a figure, is less by
// `milligrams`.
spec fn is_lot_lowered(after: Lot, before: Lot, milligrams: Int) -> Bool {
  Lot { ..after, stock_grams: before.stock_grams } == before and match before.stock_grams {
    some(had) => after.stock_grams is some(left) and left.units + milligrams == had.units
    none => after.stock_grams is none
  }
}

spec fn is_species_lowered(after: Species, before: Species, name: Name, bag: Label) -> Bool {
  after.seeds_per_gram == before.seeds_per_gram
    and after.increment_grams == before.increment_grams
    and after.lots.size == before.lots.size
    and every index, lot in before.lots {
      is_lot_lowered(after.lots[index], lot, weight_among(bag.ingredients, name, lot.id))
    }
}

// Whether the only change to the catalog is that each lot's stock is less by its weight in the bag.
pub spec fn is_lowered(after: Catalog, before: Catalog, bag: Label) -> Bool {
  after.blending_fee == before.blending_fee
    and after.species.keys() == before.species.keys()
    and every name, species in before.species {
      after.species.get(name) is some(lowered) and is_species_lowered(lowered, species, name, bag)
    }
}

// Weights by species and lot.
type Sold = Map<(Name, Name), Grams>

fn weights_sold(bag: Label) -> Sold {
  var sold = Sold()
  for item in bag.ingredients {
    sold.get_or_insert((item.species, item.lot), 0) += item.weight
  }

  sold
}

fn lowered_lot(lot: Lot, weight: Grams) -> Lot {
  had = lot.stock_grams else return lot
  Lot { ..lot, stock_grams: had - weight }
}

fn lowered_species(species: Species, name: Name, sold: Sold) -> Species {
  lots = species.lots.map(lot => lowered_lot(lot, sold.get((name, lot.id)) else 0))
  Species { ..species, lots }
}

pub fn catalog_after(catalog: Catalog, bag: Label) -> Catalog {
  proved require is_within_stock(bag, catalog)
  claim is_lowered(result, catalog, bag)

  // This builds a new Catalog, since each edit of one would check all its names again.
  sold = weights_sold(bag)
  species = Map<Name, Species>.of(
    catalog.species.keys(),
    name => (name, lowered_species(catalog.species[name], name, sold)),
  )

  Catalog { ..catalog, species }
}
