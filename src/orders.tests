// Whole orders for the tests. They're held as plain whole numbers, in the smallest unit that
// each input allows, so that a model can work on them without any of the library's types.
import time { Date }
import ./catalog { Analysis, Catalog, Lot, Name, Species }
import ./prices { PriceList, QuantityBreak }
import ./request { Request, Share }
import ./samples { today }
import ./units { Grams, Money, Percent, PerGram, SquareMeters }

pub data Tier { milligrams: Int, cents_per_kg: Int }

pub data Sack {
  purity: Int,       // in hundredths of a percent
  germination: Int,  // the same
  tested_in: Int,    // in days from today
  expires_in: Int,   // the same
  cents_per_kg: Int,
  tiers: List<Tier>,
  stock: Int? = none,  // in milligrams
}

pub data Plant {
  name: Text,
  share: Int,  // in hundredths of a percent
  is_listed: Bool,
  seeds_per_kg: Int,
  step_milligrams: Int,
  sacks: List<Sack>,
}

pub data Order {
  square_decimeters: Int,
  seeds_per_square_meter: Int,
  fee_cents: Int,
  plants: List<Plant>,
  top_up: Bool = false,
}

pub fn in_days(days: Int) -> Date { today.plus_days(days) else panic("that date is near") }

fn Sack.lot(self, id: Str) -> Lot {
  analysis = Analysis {
    purity: Percent.units(@purity),
    germination: Percent.units(@germination),
    tested_on: in_days(@tested_in),
    valid_through: in_days(@expires_in),
  }

  breaks = @tiers.map(tier => QuantityBreak {
    from_grams: Grams.units(tier.milligrams),
    per_kg: Money.units(tier.cents_per_kg),
  })

  price = PriceList { per_kg: Money.units(@cents_per_kg), breaks }
  Lot { id, analysis, price, stock_grams: @stock.map(milligrams => Grams.units(milligrams)) }
}

fn Plant.species(self) -> Species {
  Species {
    seeds_per_gram: PerGram.units(@seeds_per_kg),
    increment_grams: Grams.units(@step_milligrams),
    lots: List.filled_by(@sacks.size, index => @sacks[index].lot("L-{index}")),
  }
}

// The catalog isn't in the request's order, and has a sold-out species that nobody asked for.
pub fn Order.catalog(self) -> Catalog {
  var species = Map<Name, Species>()
  species["Sold out"] = samples.species_of([])
  for plant in reverse @plants {
    if plant.is_listed { species[plant.name] = plant.species() }
  }

  Catalog { blending_fee: Money.units(@fee_cents), species }
}

pub fn Order.request(self) -> Request {
  Request {
    square_meters: SquareMeters.units(@square_decimeters),
    seeds_per_square_meter: @seeds_per_square_meter,
    mix: Map<Name, Share>.of(@plants, plant => (plant.name, Percent.units(plant.share))),
    top_up: @top_up,
  }
}
