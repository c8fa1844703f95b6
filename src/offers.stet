// Chooses the most economical lot of a species.
import time { Date }
import ./catalog { Lot, Species }
import ./prices { cents_for }
import ./stock { live_in }
import ./units { Price, SeedCount, Weight }
import ./weighing { live_weight_of, supplies, weight_for }

// What it takes to supply some live seed from one lot. `per_kg` is the rate after any breaks.
pub data Offer { lot: Lot, weight: Weight, per_kg: Price, cost: Price }

// Whether this is the weight to sell of this lot today: its test is current, and the weight is the
// least weighable one that holds the seeds.
pub spec fn fills(species: Species, lot: Lot, weight: Weight, seeds: Int, today: Date) -> Bool {
  step = species.increment_grams.units
  lot.analysis.tested_on <= today <= lot.analysis.valid_through
    and weight.units % step == 0
    and supplies(live_in(lot, weight.units), species.seeds_per_gram, seeds)
    and not supplies(live_in(lot, weight.units - step), species.seeds_per_gram, seeds)
}

// Whether the offer fills the need from one of the species' lots, at that lot's price.
pub spec fn is_sound(offer: Offer, species: Species, seeds: Int, today: Date) -> Bool {
  species.lots.has(offer.lot)
    and fills(species, offer.lot, offer.weight, seeds, today)
    and offer.per_kg == offer.lot.price.rate_for(offer.weight)
    and offer.cost.units == cents_for(offer.lot.price, offer.weight)
}

// Whether each lot that could fill the need would cost `cents` or more.
pub spec fn costs_at_least(cents: Int, species: Species, seeds: Int, today: Date) -> Bool {
  every lot in species.lots {
    every weight: Weight {
      if fills(species, lot, weight, seeds, today) { cents_for(lot.price, weight) >= cents }
    }
  }
}

// Whether each lot that could fill the need at the offer's cost has a test that expires later, or
// on the same day and isn't listed earlier.
pub spec fn wins_ties(offer: Offer, species: Species, seeds: Int, today: Date) -> Bool {
  position = species.lots.find(offer.lot) else return false
  every index, lot in species.lots {
    every weight: Weight {
      if fills(species, lot, weight, seeds, today)
          and cents_for(lot.price, weight) == offer.cost.units {
        offer.lot.analysis.valid_through < lot.analysis.valid_through
          or (offer.lot.analysis.valid_through == lot.analysis.valid_through and position <= index)
      }
    }
  }
}

fn offer_from(species: Species, lot: Lot, seeds: SeedCount, today: Date) -> Offer? {
  if not lot.is_usable(today) { return none }
  wanted = live_weight_of(seeds, species.seeds_per_gram)
  weight = try weight_for(wanted, lot.live_part(), species.increment_grams)
  Offer { lot, weight, per_kg: lot.price.rate_for(weight), cost: try lot.price.cost_of(weight) }
}

// Compares the lots by what the customer would pay, after rounding and breaks. Of two that cost the
// same, it takes the one whose test expires first, and then the one that's listed first.
pub fn cheapest(species: Species, seeds: SeedCount, today: Date) -> Offer? {
  claim if result is some(offer) { is_sound(offer, species, seeds, today) }
  claim if result is some(offer) { costs_at_least(offer.cost.units, species, seeds, today) }
  claim if result is some(offer) { wins_ties(offer, species, seeds, today) }

  // It gives up only if no lot can fill the need at a cost that Money can hold.
  claim if result is none { costs_at_least(Int.max_value() + 1, species, seeds, today) }

  offers = species.lots.filter_map(lot => offer_from(species, lot, seeds, today))
  offers.min_by(offer => (offer.cost, offer.lot.analysis.valid_through))
}
