// What the seed company sells: its species, their lots, and its fee.
import json { Json }
import time { Date }
import ./prices { PriceList }
import ./units { Portion, Price, SeedsPerGram, Weight }

// Names are printed on the label, so they have to be visible there.
pub type Name = Text where is_printable(it), "can't be blank or hold control characters"

fn is_printable(text: Str) -> Bool {
  not text.is_blank() and not text.chars.any(char => char.is_unsafe_to_print())
}

pub data Catalog { blending_fee: Price, species: Map<Name, Species> }

pub Catalog is Json

// A lot that's listed twice could be weighed by the better of two tests, and the bag come up short.
pub data Species { seeds_per_gram: SeedsPerGram, increment_grams: Weight, lots: List<Lot> }
  where has_distinct_ids(lots), "a lot is listed twice"

fn has_distinct_ids(lots: [Lot]) -> Bool {
  claim result == every later in 0..lots.size {
    every earlier in 0..later { lots[earlier].id != lots[later].id }
  }

  Set.of(lots.map(lot => lot.id)).size == lots.size
}

pub data Lot { id: Name, analysis: Analysis, price: PriceList }

// The results of a lot's purity and germination test.
pub data Analysis { purity: Portion, germination: Portion, tested_on: Date, valid_through: Date }
  where tested_on <= valid_through, "valid_through is before tested_on"

pub fn Analysis.is_current(self, today: Date) -> Bool { @tested_on <= today <= @valid_through }

// Whether the lot has a current test, which found some live seed.
pub fn Lot.is_usable(self, today: Date) -> Bool {
  @analysis.is_current(today) and @analysis.purity > 0 and @analysis.germination > 0
}
