// Finds the name that a catalog was refused for listing twice, since the message of a `where` can't
// hold it.
import json
import ../catalog { repeat_key }

// Returns the first two spellings of the first name that has several.
fn repeat_among(names: [Str]) -> (Text, Text)? {
  for _, spellings in names.group_by(name => repeat_key(name)) {
    if spellings is [first, second, ..] { return (first, second) }
  }

  none
}

// Looks in the order in which a catalog is checked: each species' lots, and then the species. What
// follows the repeat hasn't been checked yet, so it may have any shape.
pub fn find(catalog_json: [u8]) -> (Text, Text)? {
  doc = json.parse_with(catalog_json, json.Options { allow_duplicates: true }) catch _ {
    return none
  }

  species = (try doc.at("species").as_object()).list()
  for member in species {
    lots = member.value.at("lots").as_list() else continue
    if repeat_among(lots.filter_map(lot => lot.at("id").as_text())) is some(repeat) {
      return repeat
    }
  }

  repeat_among(species.map(member => member.name))
}
