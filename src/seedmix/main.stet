// seedmix CATALOG REQUEST [--date DATE] [--sell]
//
// A small command that drives the library. It exits with 1 if the mix is refused, with 2 for a
// wrong argument or file, and with 3 if a sale couldn't be saved or output was lost.
import cli
import io
import json { Json }
import seedmix { Catalog, Quote, Refusal, Request }
import sockets
import system
import tasks
import time { Date }
import zone { Zone }
import ./repeats

// Prices a meadow seed mix, and prints its bill and its bag label.
data Options {
  catalog: cli.File,  // the species, lots and prices, as JSON
  request: cli.File,  // the meadow, as JSON
  date: Date?,        // the day of the sale, as YYYY-MM-DD, if it isn't today
  sell: Bool,         // first take the bag's seed out of the stock in CATALOG
}

Options is cli.Cli {
  catalog as "CATALOG", request as "REQUEST", date as "--date DATE", sell as "--sell"
}

type InvalidInput { message: LogLine }
type NotSaved { message: LogLine }

fn decode<T: Json + Owned>(file: cli.File, contents: [u8]) -> T {
  json.decode_strict<T>(contents) catch e {
    // By default the error hides the names in its path, but a species' name isn't private.
    message: LogLine = "{file}: {e.with_logged_path("{e.path}")}"
    if e.reason.unquoted().ends_with("is listed twice")
        and repeats.find(contents) is some((first, second)) {
      fail InvalidInput { message: "{message}, as {first} and {second}" }
    }

    fail InvalidInput { message }
  }
}

fn load<T: Json + Owned>(file: cli.File) -> T {
  contents = io.read(file.path()) catch e { fail InvalidInput { message: "{e}" } }
  decode<T>(file, contents)
}

// Where the day comes from. A sale may wait past midnight, so it keeps this and not a date.
type Calendar = fixed(Date) | local(Zone)

fn Calendar.new(date: Date?) -> Calendar {
  if date is some(day) { return :fixed(day) }
  :local(zone.local(system.time_zone()) catch e { fail InvalidInput { message: "{e}" } })
}

fn Calendar.today(self) -> Date {
  match self {
    :fixed(day) => day
    :local(here) => here.to_local(Clock.now()).date
  }
}

// `catalog` is what `file` held when the command started.
data Order { calendar: Calendar, file: cli.File, catalog: Catalog, request: Request }

fn Order.quote(self) -> Quote { seedmix.quote(@catalog, @request, @calendar.today()) }

// Other sales wait from when this reads the catalog until it's saved.
fn record_sale(order: Order) -> Quote {
  file = order.file
  var before: List<u8>? = none, sold: Quote? = none
  io.update(file.path(), contents => {
    current = contents else fail io.error(file.path(), :missing)
    today = order.calendar.today()
    sale = seedmix.sell(decode<Catalog>(file, current), order.request, today)
    before = copy current
    sold = sale.quote
    concat([json.pretty(json.encode(sale.catalog)), "\n"])
  }) catch io.Error(e) {
    // A disk can fail after the new file has taken the old one's place. That isn't undone, since
    // another sale may have followed by then.
    if before is some(bytes) and not still_holds(file, bytes) {
      fail NotSaved { message: "the sale may have been recorded, so check the stock: {e}" }
    }

    // A mix that's refused is refused in the same way where nothing can be saved.
    if before is none and not tasks.is_canceled() { _ = order.quote() }
    fail NotSaved { message: "the sale couldn't be saved: {e}" }
  }

  sold else panic("an update that succeeds has called its closure")
}

// It's false if the file can't be read. It reads even after a signal.
fn still_holds(file: cli.File, bytes: [u8]) -> Bool {
  as_cleanup(() => io.read(file.path()) == bytes) catch _ { false }
}

// Says what became of a sale. It waits for a slow reader, where the log would give up after a
// signal.
fn tell(message: LogLine) { io.print_error("seedmix: {message}") }

// Records the sale and says how that went, and returns the exit code.
fn sell(order: Order) -> u8 {
  quote = record_sale(order) catch NotSaved(unsaved) {
    tell(unsaved.message)
    return 3
  }

  as_cleanup(() => print(text_of(quote), is_sold: true))
}

// A signal cancels the sale's waits, but ends the program only once the outcome has been told.
// There's no time limit on that, or a slow disk could let a sale be saved and not reported.
fn sell_despite_signals(order: Order) -> u8 {
  (exit_code, received) = sockets.until_signal([:int, :term, :hup], forever, () => sell(order))
  if received is some(signal) and signal != :pipe {
    // Ctrl-C also ends a program that the quote is piped to.
    if exit_code == 0 { tell("interrupted, but the sale was recorded") }
    Signals.exit_with_signal(signal)
  }

  exit_code
}

// Returns the exit code.
fn run(options: Options) -> u8 {
  order = Order {
    calendar: Calendar(options.date),
    file: options.catalog,
    catalog: load<Catalog>(options.catalog),
    request: load<Request>(options.request),
  }

  if not options.sell { return print(text_of(order.quote())) }

  // Only a sale whose day is already known can be refused without waiting for its turn.
  if order.calendar is :fixed(_) { _ = order.quote() }
  sell_despite_signals(order)
}

fn text_of(quote: Quote) -> Text { "{quote.bill()}\n{quote.label.text()}" }

// Returns the exit code.
fn print(text: Str, is_sold: Bool = false) -> u8 {
  io.write_stdout(text) catch e {
    if is_sold {
      tell("the sale was recorded, but output was lost: {e}")
      return 3
    }

    return io.report(3, "seedmix: output was lost: {e}")
  }

  0
}

fn main() -> u8 {
  options = cli.read<Options>("seedmix", prints_help: false) catch e {
    if e.reason is not :help { return cli.report(e) }
    return print(e.help.map(line => "{line}\n").join(""))
  }

  run(options) catch e {
    match e {
      Refusal(refusal) => io.report(1, "seedmix: {refusal}")
      InvalidInput(invalid) => io.report(2, "seedmix: {invalid.message}")
    }
  }
}
