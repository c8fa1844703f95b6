import sim
import unicode
import ./samples { catalog_json, date, example_catalog, json_error }

// Returns why the example is refused after an edit.
fn error_with(before: Str, after: Str) -> Text {
  json_error<Catalog>(catalog_json.replace(before, after))
}

test "a test is current from its date through its last valid day" {
  analysis = Analysis {
    purity: 90,
    germination: 90,
    tested_on: date("2026-09-14"),
    valid_through: date("2027-06-30"),
  }

  expect analysis.is_current(date(each("2026-09-14", "2027-01-01", "2027-06-30")))
  expect not analysis.is_current(date(each("2026-09-13", "2027-07-01", "9999-01-01")))
}

test "the example catalog is read exactly" {
  catalog = example_catalog()
  expect catalog.blending_fee == 7.50
  expect catalog.species["Butterfly milkweed"].lots[0].analysis.purity == 96.25
}

test "a number is refused if it's out of range, or would have to be rounded" {
  expect error_with("96.25", "100.01").ends_with("must be 0 to 100")
  expect error_with("96.25", "96.255").ends_with("must have at most 2 digits after the point")
  expect error_with("7.50", "-1").ends_with("must be at least 0")
  expect error_with(each("530", "0.5"), "0").ends_with("must be more than 0")
}

test "stock is 0 or more, to three decimal places" {
  expect error_with(`"id"`, `"stock_grams": ` + each("0", "0.001", "1000") + `, "id"`) == "accepted"
  expect error_with(`"id"`, `"stock_grams": -1, "id"`).ends_with("must be at least 0")
  expect error_with(`"id"`, `"stock_grams": 1.0001, "id"`)
    .ends_with("must have at most 3 digits after the point")
  expect error_with(`"id"`, `"stock_grams": null, "id"`).ends_with("is null")
}

test "a name has to be printable, and listed once" {
  expect error_with(each("LB-25", "Little bluestem"), each(" ", `a\nb`))
    .ends_with("can't be blank or hold control characters")
  expect error_with("LB-25", "LB-26").ends_with("a lot is listed twice")
  expect error_with("Little bluestem", "Butterfly milkweed").ends_with("appears twice")
}

test "a name can't hold anything that would move or reorder the label's text" {
  unsafe = each(`\t`, `\r`, `\u0000`, `\u001b`, `\u007f`, `\u0085`, `\u2028`, `\u202e`)
  expect error_with(each("LB-25", "Little bluestem"), "a{unsafe}b")
    .ends_with("can't be blank or hold control characters")
}

test "a name that prints as nothing is blank" {
  invisible = each(`\u00ad`, `\u3164`, `\ufe0f`, `\u2800`, `\u00ad \u034f`)
  expect error_with(each("LB-25", "Little bluestem"), invisible)
    .ends_with("can't be blank or hold control characters")
}

test "a stray space or an invisible character doesn't hide a lot that's listed twice" {
  expect error_with("LB-25", each("LB-26 ", `\u00a0LB-26`, `LB-26\u200b`, `LB\u00ad-26`))
    .ends_with("a lot is listed twice")
}

test "nor does it hide a species that's listed twice" {
  expect error_with("Little bluestem", each("Butterfly milkweed ", `Butterfly\u00a0milkweed`))
    .ends_with("a species is listed twice")
}

fn chars_where(matches: fn(Char) -> Bool) -> List<Char> {
  var chars = List<Char>()
  for code in 0..=0x10ffff {
    if Char.of(u32(code)) is some(char) and not char.is_unsafe_to_print() and matches(char) {
      chars.push(char)
    }
  }

  chars
}

const spaces: List<Char> = chars_where(char => char.is_space())
const invisibles: List<Char> = chars_where(char => unicode.is_default_ignorable(char))

test "no space or invisible character is a name by itself, and none spoils one" {
  for char in spaces + invisibles {
    expect Name.of("{char}") is none
    expect Name.of("Rye{char}") is not none
  }
}

fn some_of(chars: [Char], least: Int) -> Text {
  List.filled_by(least + Sim.below(3), _ => "{chars[Sim.below(chars.size)]}").join("")
}

const dashes = "-\u{2010}\u{2011}\u{2012}\u{2013}\u{2014}\u{2015}\u{2212}"

// Returns the name in one of the ways to type it that a reader would take for the same.
fn retyped(name: Str) -> Text {
  var typed = some_of(spaces, 0)
  for char in sim.one_of([unicode.nfc(name), unicode.nfd(name)]).chars {
    typed.add(some_of(invisibles, 0))
    typed.add(match char {
      ' ' => some_of(spaces, 1)
      '-' => "{sim.one_of(dashes.char_list())}"
      else => sim.one_of([unicode.lower("{char}"), unicode.upper("{char}")])
    })
  }

  typed + some_of(spaces, 0)
}

test "two lots or species are taken for one just when their names read the same" (is_same: Bool) {
  var names: List<Text> = [
    "Blé 26",
    "Ble 26",
    "Blé26",
    "Blé 2 6",
    "Blé 2⁶",
    "보리 26",
    "Blé-26",
    "Blé--26",
    "Blé - 26",
    "Blé_26",
    "Straße 26",
    "Σίκαλις-26",
    "Рожь-26",
    "\u{412}lé 26",  // That's a Cyrillic letter, which looks like B.
  ]

  first = names.remove(Sim.below(names.size))
  second = if is_same { first } else { names[Sim.below(names.size)] }
  (one, other, reason) = sim.one_of([
    (`"LB-25"`, `"LB-26"`, "a lot is listed twice"),
    (`"Little bluestem"`, `"Butterfly milkweed"`, "a species is listed twice"),
  ])

  edited = catalog_json
    .replace(one, json.quote(retyped(first)))
    .replace(other, json.quote(retyped(second)))
  _ = json.decode_strict<Catalog>(edited) catch e {
    expect is_same and "{e}".ends_with(reason)
    return
  }

  expect not is_same
}

test "no capital of any alphabet, and no dash, hides a repeat" {
  for char in chars_where(char => unicode.lower_char(char) != char) {
    expect not are_distinct([Name("{char}1"), Name(unicode.lower("{char}1"))])
  }

  for dash in dashes.chars { expect not are_distinct([Name("a-1"), Name("a{dash}1")]) }
}

test "a lot that's listed twice is found wherever it is" {
  ids = [each("a", "b"), each("b", "c"), each("a", "c", "d"), each("a", "b", "c", "d", "e")]
  has_repeat = ids.any(id => ids.count(other => other == id) > 1)
  expect are_distinct(ids.map(id => Name(id))) == not has_repeat
}

test "a lot that contradicts itself, or has a misspelled field, is refused" {
  expect error_with("2027-06-30", "2026-06-30").ends_with("valid_through is before tested_on")
  expect error_with("59.00", "69.00").ends_with("a quantity break can't raise the price")
  expect error_with("breaks", "brakes").ends_with("isn't allowed here")
}
