// What the seed company sells: its species, their lots, and its fee.
import json { Json }
import time { Date }
import unicode
import ./prices { PriceList }
import ./units { Portion, Price, SeedsPerGram, Stock, Weight }
import ./weighing { LivePart }

// Names are printed on the label, so they have to be visible there.
pub type Name = Text where is_printable(it), "can't be blank or hold control characters"

fn is_printable(text: Str) -> Bool {
  not as_read(text).is_empty() and not text.chars.any(char => char.is_unsafe_to_print())
}

// Unicode counts this as a symbol, but it prints as a space.
const braille_blank = '\u{2800}'

// Returns what a person reads in a name. That leaves out invisible characters, stray spaces and the
// kind of a dash.
fn as_read(name: Str) -> Text {
  var visible = ""
  for char in name.chars {
    if unicode.is_default_ignorable(char) { continue }
    visible.push_char(match char {
      catalog.braille_blank => ' '
      '\u{2010}'..='\u{2015}' | '\u{2212}' => '-'
      else => char
    })
  }

  unicode.words(visible).join(" ")
}

// Two names with the same key are repeats: they read the same, apart from case and whether an
// accented letter was typed as one character or two.
internal fn repeat_key(name: Str) -> Text { unicode.name_key(as_read(name)) }

fn are_distinct(names: [Name]) -> Bool {
  claim result == every later in 0..names.size {
    every earlier in 0..later { repeat_key(names[earlier]) != repeat_key(names[later]) }
  }

  Set.of(names.map(name => repeat_key(name))).size == names.size
}

// If a species were listed twice, a request would see only some of its lots.
pub data Catalog { blending_fee: Price, species: Map<Name, Species> }
  where are_distinct(species.keys()), "a species is listed twice"

pub Catalog is Json { is_saved = true }

// A lot that's listed twice could be weighed by the better of two tests, and the bag come up short.
pub data Species { seeds_per_gram: SeedsPerGram, increment_grams: Weight, lots: List<Lot> }
  where are_distinct(lots.map(lot => lot.id)), "a lot is listed twice"

// Whether the error is for one of the two rules above. Only its wording says so.
internal fn is_repeat(error: json.Error) -> Bool {
  error.reason.unquoted().ends_with("is listed twice")
}

// A lot without `stock_grams` never runs out.
pub data Lot { id: Name, analysis: Analysis, price: PriceList, stock_grams: Stock? = none }

// A null is more likely to mean "not counted yet" than "never runs out", so it's refused.
pub Lot is Json { null_is_none = false }

// The results of a lot's purity and germination test.
pub data Analysis { purity: Portion, germination: Portion, tested_on: Date, valid_through: Date }
  where tested_on <= valid_through, "valid_through is before tested_on"

pub fn Analysis.is_current(self, today: Date) -> Bool { @tested_on <= today <= @valid_through }

// Whether the lot has a current test, which found some live seed.
pub fn Lot.is_usable(self, today: Date) -> Bool {
  @analysis.is_current(today) and @analysis.purity > 0 and @analysis.germination > 0
}

internal fn Lot.live_part(self) -> LivePart { @analysis.purity.units * @analysis.germination.units }
