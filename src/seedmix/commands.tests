// What the command's tests share. They run the real main on a simulated machine.
import json
import server/scenarios { CommandResult, read_file, write_file }
import ../catalog { Catalog, Lot }
import ./main
import ../samples { catalog_json, lot_of, request_json, rye_catalog, rye_request, stocked }
import ../units { Area, Stock }

pub const quote_command = "catalog request --date 2027-01-07"
pub const sell_command: Text = "{quote_command} --sell"

pub const example_quote: Str = embed "../../example/quote.txt"

// Runs the scene on a machine whose files "catalog" and "request" hold the example.
pub fn with_tool(scene: fn()) {
  scenarios.run(
    main.main,
    autostart: false,
    files: [("catalog", catalog_json), ("request", request_json)],
    scene,
  )
}

pub fn with_rye(catalog: Str, square_meters: Area, scene: fn()) {
  with_tool(() => {
    write_file("catalog", catalog)
    write_file("request", json.encode(rye_request(square_meters)))
    scene()
  })
}

pub fn rye_json(lots: [Lot]) -> Text { json.encode(rye_catalog(lots)) }

// A catalog of these lots of rye, each with `grams` in stock at 100.00.
pub fn rye_lots(ids: [Str], grams: Stock) -> Text {
  rye_json(ids.map(id => stocked(lot_of(id, 100), grams)))
}

// The example request, with this JSON for its `top_up`.
pub fn request_with(top_up: Str, square_meters: Str = "500") -> Text {
  request_json.replace("500,", "{square_meters}, \"top_up\": {top_up},")
}

pub fn failure(exit_code: u8, message: Str) -> CommandResult {
  CommandResult { exit_code, stderr: "seedmix: {message}\n" }
}

pub fn saved_catalog() -> Text { read_file("catalog") else panic("the catalog is gone") }

// This compares every value, and the order of the species.
pub fn is_saved(expected: Str) -> Bool {
  json.encode(json.decode_strict<Catalog>(saved_catalog()))
    == json.encode(json.decode_strict<Catalog>(expected))
}
