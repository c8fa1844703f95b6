// seedmix CATALOG REQUEST [--date DATE] [--sell]
//
// A small command that drives the library. It exits with 1 if the mix is refused, with 2 for a
// wrong argument or file, and with 3 if a sale couldn't be saved or output was lost.
import cli
import io
import json { Json }
import seedmix { Catalog, Quote, Refusal, Request }
import system
import time { Date }
import zone
import ./repeats

// Prices a meadow seed mix, and prints its bill and its bag label.
data Options {
  catalog: cli.File,  // the species, lots and prices, as JSON
  request: cli.File,  // the meadow, as JSON
  date: Date?,        // the day of the sale, as YYYY-MM-DD, if it isn't today
  sell: Bool,         // first take the bag's seed out of the stock in CATALOG
}

Options is cli.Cli {
  catalog as "CATALOG", request as "REQUEST", date as "--date DATE", sell as "--sell"
}

type InvalidInput { message: LogLine }
type NotSaved { message: LogLine }

fn decode<T: Json + Owned>(file: cli.File, contents: [u8]) -> T {
  json.decode_strict<T>(contents) catch e {
    // By default the error hides the names in its path, but a species' name isn't private.
    message: LogLine = "{file}: {e.with_logged_path("{e.path}")}"
    if e.reason.unquoted().ends_with("is listed twice")
        and repeats.find(contents) is some((first, second)) {
      fail InvalidInput { message: "{message}, as {first} and {second}" }
    }

    fail InvalidInput { message }
  }
}

fn load<T: Json + Owned>(file: cli.File) -> T {
  contents = io.read(file.path()) catch e { fail InvalidInput { message: "{e}" } }
  decode<T>(file, contents)
}

fn local_date() -> Date {
  here = zone.local(system.time_zone()) catch e { fail InvalidInput { message: "{e}" } }
  here.to_local(Clock.now()).date
}

// Other sales wait from when this reads the catalog until it's saved.
fn record_sale(file: cli.File, request: Request, today: Date) -> Quote {
  var before: List<u8>? = none, sold: Quote? = none
  io.update(file.path(), contents => {
    current = contents else fail io.error(file.path(), :missing)
    sale = seedmix.sell(decode<Catalog>(file, current), request, today)
    before = copy current
    sold = sale.quote
    concat([json.pretty(json.encode(sale.catalog)), "\n"])
  }) catch io.Error(e) {
    // A disk can fail after the new file has taken the old one's place. That isn't undone, since
    // another sale may have followed by then.
    if before is some(bytes) and not still_holds(file, bytes) {
      fail NotSaved { message: "the sale may have been recorded, so check the stock: {e}" }
    }

    fail NotSaved { message: "the sale couldn't be saved: {e}" }
  }

  sold else panic("an update that succeeds has called its closure")
}

// It's false if the file can't be read.
fn still_holds(file: cli.File, bytes: [u8]) -> Bool {
  (io.read(file.path()) == bytes) catch _ { false }
}

fn quote_for(options: Options) -> Quote {
  today = options.date else local_date()
  catalog = load<Catalog>(options.catalog)
  request = load<Request>(options.request)

  // A sale is quoted first too, so that it's refused in the same way where nothing can be saved.
  quote = seedmix.quote(catalog, request, today)
  if options.sell { record_sale(options.catalog, request, today) } else { quote }
}

// Returns the exit code.
fn print(text: Str, is_sold: Bool = false) -> u8 {
  io.write_stdout(text) catch e {
    if is_sold {
      return io.report(3, "seedmix: the sale was recorded, but output was lost: {e}")
    }

    return io.report(3, "seedmix: output was lost: {e}")
  }

  0
}

fn main() -> u8 {
  options = cli.read<Options>("seedmix", prints_help: false) catch e {
    if e.reason is not :help { return cli.report(e) }
    return print(e.help.map(line => "{line}\n").join(""))
  }

  quote = quote_for(options) catch e {
    return match e {
      Refusal(refusal) => io.report(1, "seedmix: {refusal}")
      InvalidInput(invalid) => io.report(2, "seedmix: {invalid.message}")
      NotSaved(unsaved) => io.report(3, "seedmix: {unsaved.message}")
    }
  }

  print("{quote.bill()}\n{quote.label.text()}", is_sold: options.sell)
}
