// seedmix CATALOG REQUEST [--date DATE]
//
// A small command that drives the library. It exits with 1 if the mix is refused, with 2 for a
// wrong argument or file, and with 3 if output was lost.
import cli
import io
import json { Json }
import seedmix { Catalog, Quote, Refusal, Request }
import system
import time { Date }
import zone

// Prices a meadow seed mix, and prints its bill and its bag label.
data Options {
  catalog: cli.File,  // the species, lots and prices, as JSON
  request: cli.File,  // the meadow, as JSON
  date: Date?,        // the day of the sale, as YYYY-MM-DD, if it isn't today
}

Options is cli.Cli {
  catalog as "CATALOG", request as "REQUEST", date as "--date DATE"
}

type InvalidInput { message: LogLine }

fn load<T: Json + Owned>(file: cli.File) -> T {
  contents = io.read(file.path()) catch e { fail InvalidInput { message: "{e}" } }
  json.decode_strict<T>(contents) catch e {
    // By default the error hides the names in its path, but a species' name isn't private.
    fail InvalidInput { message: "{file}: {e.with_logged_path("{e.path}")}" }
  }
}

fn local_date() -> Date {
  here = zone.local(system.time_zone()) catch e { fail InvalidInput { message: "{e}" } }
  here.to_local(Clock.now()).date
}

fn quote_for(options: Options) -> Quote {
  today = options.date else local_date()
  seedmix.quote(load<Catalog>(options.catalog), load<Request>(options.request), today)
}

// Returns the exit code.
fn print(text: Str) -> u8 {
  io.write_stdout(text) catch e { return io.report(3, "seedmix: output was lost: {e}") }
  0
}

fn main() -> u8 {
  options = cli.read<Options>("seedmix", prints_help: false) catch e {
    if e.reason is not :help { return cli.report(e) }
    return print(e.help.map(line => "{line}\n").join(""))
  }

  quote = quote_for(options) catch e {
    return match e {
      Refusal(refusal) => io.report(1, "seedmix: {refusal}")
      InvalidInput(invalid) => io.report(2, "seedmix: {invalid.message}")
    }
  }

  print("{quote.bill()}\n{quote.label.text()}")
}
