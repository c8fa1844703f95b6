// Compares `quote` with a slow model of a clerk, who adds one step at a time to the scale until
// there's enough, and does so for every lot. It calls none of the library's rules.
import time { Date }
import ./catalog { Analysis, Catalog, Lot, Species }
import ./prices { PriceList, QuantityBreak }
import ./quotes
import ./request { Request }
import ./samples { today }
import ./units { Grams, Money, Percent, PerGram, SquareMeters }

type Few = Int where 1 <= it <= 20
type Tenths = Int where 0 <= it <= 10
type DaysFromNow = Int where -1 <= it <= 11

// A test lasts ten days here, so a lot may have expired, or not have been tested yet.
const test_days = 10

data Sack {
  purity: Tenths,
  germination: Tenths,
  expires_in: DaysFromNow,
  bulk_cents_per_gram: Few,
  markup: Tenths,  // the extra cents per gram below the break
  break_grams: Few,
}

data Plant { seeds_per_gram: Few, step_decigrams: Few, sacks: [Sack; 3] }
data Pick { sack: Int, decigrams: Int, cents: Int, expires_in: Int }

fn clerk_picks(plant: Plant, seeds: Int) -> Pick? {
  var picks = List<Pick>()
  for index, sack in plant.sacks {
    live_thousandths_per_decigram = plant.seeds_per_gram * sack.purity * sack.germination
    if sack.expires_in < 0 or sack.expires_in > test_days { continue }
    if live_thousandths_per_decigram == 0 { continue }

    var decigrams = 0
    while decigrams * live_thousandths_per_decigram < seeds * 1000 {
      decigrams += plant.step_decigrams
    }

    markup = if decigrams < sack.break_grams * 10 { sack.markup } else { 0 }
    cents = (decigrams * (sack.bulk_cents_per_gram + markup) + 5) / 10
    picks.push(Pick { sack: index, decigrams, cents, expires_in: sack.expires_in })
  }

  picks.sort_by(pick => (pick.cents, pick.expires_in, pick.sack))
  picks.first()
}

fn in_days(days: Int) -> Date { today.plus_days(days) else panic("that date is near") }

fn Sack.lot(self, id: Str) -> Lot {
  analysis = Analysis {
    purity: Percent(@purity * 10),
    germination: Percent(@germination * 10),
    tested_on: in_days(@expires_in - test_days),
    valid_through: in_days(@expires_in),
  }

  tier = QuantityBreak { from_grams: Grams(@break_grams), per_kg: Money(@bulk_cents_per_gram * 10) }
  Lot {
    id,
    analysis,
    price: PriceList { per_kg: tier.per_kg + Money(@markup * 10), breaks: [tier] },
  }
}

fn Plant.species(self) -> Species {
  Species {
    seeds_per_gram: PerGram(@seeds_per_gram),
    increment_grams: Grams.units(@step_decigrams * 100),
    lots: List.filled_by(@sacks.size, index => @sacks[index].lot("{index}")),
  }
}

test "a quote matches the clerk's" (
  grass: Plant,
  flower: Plant,
  area: Few,
  rate: Few,
  flower_percent: Few,
) {
  catalog = Catalog {
    blending_fee: 3.25,
    species: Map.of_pairs([("flower", flower.species()), ("grass", grass.species())]),
  }

  request = Request {
    square_meters: SquareMeters(area),
    seeds_per_square_meter: rate,
    mix: Map.of_pairs([
      ("grass", Percent(100 - flower_percent)),
      ("flower", Percent(flower_percent)),
    ]),
  }

  var picks = List<Pick>()
  for (plant, percent) in [(grass, 100 - flower_percent), (flower, flower_percent)] {
    pick = clerk_picks(plant, (area * rate * percent + 99) / 100) else {
      expect quotes.quote(catalog, request, today) fails :no_usable_lot(_)
      return
    }

    picks.push(pick)
  }

  quote = quotes.quote(catalog, request, today)
  expect quote.price.units == picks.sum(pick => pick.cents) + 325
  expect quote.label.net_weight.units == picks.sum(pick => pick.decigrams) * 100
  expect quote.label.ingredients.map(item => "{item.lot} {item.weight.units}")
    == picks.map(pick => "{pick.sack} {pick.decigrams * 100}")
}
