// seedmix CATALOG REQUEST [--date DATE] [--sell]
//
// A small command that drives the library. Its messages and exit codes are in problems.stet.
import cli
import io
import json
import seedmix { Catalog, Quote, Refusal, Request }
import sockets
import system
import tasks
import time { Date }
import zone { Zone }
import ./inputs { decode_catalog, load_catalog, load_request }
import ./problems { Problem, report, report_interrupted_sale }

// Prices a meadow seed mix, and prints its bill and its bag label.
data Options {
  catalog: cli.File,  // the species, lots and prices, as JSON
  request: cli.File,  // the meadow, as JSON
  date: Date?,        // the day of the sale, as YYYY-MM-DD, if it isn't today
  sell: Bool,         // first take the bag's seed out of the stock in CATALOG
}

Options is cli.Cli {
  catalog as "CATALOG", request as "REQUEST", date as "--date DATE", sell as "--sell"
}

// Where the day comes from. A sale may wait past midnight, so it keeps this and not a date.
type Calendar = fixed(Date) | local(Zone)

fn Calendar.new(date: Date?) -> Calendar {
  if date is some(day) { return :fixed(day) }
  :local(zone.local(system.time_zone()) catch e { fail Problem.invalid_input("{e}") })
}

fn Calendar.today(self) -> Date {
  match self {
    :fixed(day) => day
    :local(here) => here.to_local(Clock.now()).date
  }
}

// `catalog` is what `file` held when the command started.
data Order { calendar: Calendar, file: cli.File, catalog: Catalog, request: Request }

fn Order.quote(self) -> Quote { seedmix.quote(@catalog, @request, @calendar.today()) }

// Other sales wait from when this reads the catalog until it's saved.
fn record_sale(order: Order) -> Quote {
  file = order.file
  var before: List<u8>? = none, sold: Quote? = none
  io.update(file.path(), contents => {
    current = contents else fail io.error(file.path(), :missing)
    today = order.calendar.today()
    sale = seedmix.sell(decode_catalog(file, current), order.request, today)
    before = copy current
    sold = sale.quote
    concat([json.pretty(json.encode(sale.catalog)), "\n"])
  }) catch io.Error(e) {
    // A disk can fail after the new file has taken the old one's place. That isn't undone, since
    // another sale may have followed by then.
    if before is some(bytes) and not still_holds(file, bytes) { fail Problem.maybe_saved(e) }

    // A mix that's refused is refused in the same way where nothing can be saved.
    if before is none and not tasks.is_canceled() { _ = order.quote() }
    fail Problem.not_saved(e)
  }

  sold else panic("an update that succeeds has called its closure")
}

// It's false if the file can't be read. It reads even after a signal.
fn still_holds(file: cli.File, bytes: [u8]) -> Bool {
  as_cleanup(() => io.read(file.path()) == bytes) catch _ { false }
}

// Records the sale and says how that went, and returns the exit code.
fn sell(order: Order) -> u8 {
  quote = record_sale(order) catch Problem(problem) {
    if problem is :invalid_input(_) { fail problem }
    return report(problem)
  }

  as_cleanup(() => print_sold(quote))
}

// Returns the exit code.
fn print_sold(quote: Quote) -> u8 {
  io.write_stdout(text_of(quote)) catch e { return report(:saved_but_output_lost(e)) }
  0
}

// A signal cancels the sale's waits, but ends the program only once the outcome has been told.
// There's no time limit on that, or a slow disk could let a sale be saved and not reported.
fn sell_despite_signals(order: Order) -> u8 {
  (exit_code, received) = sockets.until_signal([:int, :term, :hup], forever, () => sell(order))
  if received is some(signal) and signal != :pipe {
    // Ctrl-C also ends a program that the quote is piped to.
    if exit_code == 0 { report_interrupted_sale() }
    Signals.exit_with_signal(signal)
  }

  exit_code
}

// Returns the exit code.
fn run() -> u8 {
  options = cli.read<Options>("seedmix", prints_help: false) catch e {
    if e.reason is not :help { return cli.report(e) }
    print(e.help.map(line => "{line}\n").join(""))
    return 0
  }

  order = Order {
    calendar: Calendar(options.date),
    file: options.catalog,
    catalog: load_catalog(options.catalog),
    request: load_request(options.request),
  }

  if not options.sell {
    print(text_of(order.quote()))
    return 0
  }

  // Only a sale whose day is already known can be refused without waiting for its turn.
  if order.calendar is :fixed(_) { _ = order.quote() }
  sell_despite_signals(order)
}

fn text_of(quote: Quote) -> Text { "{quote.bill()}\n{quote.label.text()}" }

fn print(text: Str) {
  io.write_stdout(text) catch e { fail Problem.output_lost(e) }
}

fn main() -> u8 {
  run() catch e {
    match e {
      Refusal(refusal) => report(:refused(refusal))
      Problem(problem) => report(problem)
    }
  }
}
