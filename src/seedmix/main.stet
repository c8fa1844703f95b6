// seedmix CATALOG REQUEST [--date DATE] [--sell]
//
// A small command that drives the library. Its messages and exit codes are in problems.stet.
import cli
import io
import json
import seedmix { Catalog, Quote, Refusal, Request }
import sockets
import tasks
import time { Date }
import ./calendars { Calendar }
import ./inputs { decode_catalog, load_catalog, load_request }
import ./problems { Problem, report, report_interrupted_sale }

// Prices a meadow seed mix, and prints its bill and its bag label.
data Options {
  catalog: cli.File,  // the species, lots and prices, as JSON
  request: cli.File,  // the meadow, as JSON
  date: Date?,        // the day of the sale, as YYYY-MM-DD, if it isn't today
  sell: Bool,         // first take the bag's seed out of the stock in CATALOG
}

Options is cli.Cli {
  catalog as "CATALOG", request as "REQUEST", date as "--date DATE", sell as "--sell"
}

// `catalog` is what `file` held when the command started.
data Order { calendar: Calendar, file: cli.File, catalog: Catalog, request: Request }

fn Order.quote(self) -> Quote { seedmix.quote(@catalog, @request, @calendar.today()) }

fn Order.refusal(self) -> Refusal? {
  _ = @quote() catch refusal { return refusal }
  none
}

fn main() -> u8 {
  run() catch e {
    match e {
      Refusal(refusal) => report(:refused(refusal))
      Problem(problem) => report(problem)
    }
  }
}

// Returns the exit code.
fn run() -> u8 {
  options = cli.read<Options>("seedmix", prints_help: false) catch e {
    if e.reason is not :help { return cli.report(e) }
    print(e.help.map(line => "{line}\n").join(""))
    return 0
  }

  order = Order {
    calendar: Calendar(options.date),
    file: options.catalog,
    catalog: load_catalog(options.catalog),
    request: load_request(options.request),
  }

  if options.sell { return sell(order) }
  print(text_of(order.quote()))
  0
}

fn text_of(quote: Quote) -> Text { "{quote.bill()}\n{quote.label.text()}" }

fn print(text: Str) {
  io.write_stdout(text) catch e { fail Problem.output_lost(e) }
}

// Decides what becomes of a sale, and returns the exit code.
fn sell(order: Order) -> u8 {
  // Only a sale whose day is already known can be refused without waiting for its turn.
  if order.calendar is :fixed(_) and order.refusal() is some(refusal) { fail refusal }

  despite_signals(() => match take_turn(order) {
    :saved(quote) => as_cleanup(() => print_sold(quote))
    :refused(refusal) => fail refusal
    :no_turn(e) => {
      // A mix that's refused is refused in the same way where nothing can be saved.
      if not tasks.is_canceled() and order.refusal() is some(refusal) { fail refusal }
      report(:not_saved(e))
    }

    // A disk can fail after the new file has taken the old one's place. That isn't undone, since
    // another sale may have followed by then.
    :save_failed(e, before) =>
      report(if still_holds(order.file, before) { :not_saved(e) } else { :maybe_saved(e) })
  })
}

// A signal cancels the sale's waits, but ends the program only once the outcome has been told.
// There's no time limit on that, or a slow disk could let a sale be saved and not reported.
fn despite_signals<E>(sale: fn() -> u8 fails E) -> u8 {
  (exit_code, received) = sockets.until_signal([:int, :term, :hup], forever, sale)
  if received is some(signal) and signal != :pipe {
    // Ctrl-C also ends a program that the quote is piped to.
    if exit_code == 0 { report_interrupted_sale() }
    Signals.exit_with_signal(signal)
  }

  exit_code
}

// How far a sale got. `before` is what the catalog's file held when the sale was made.
type Turn =
  | saved(Quote)
  | refused(Refusal)
  | no_turn(io.Error)
  | save_failed(error: io.Error, before: List<u8>)

// Other sales wait from when this reads the catalog until it's saved.
fn take_turn(order: Order) -> Turn {
  // The closure can only return the new file, so it leaves the quote and the old file here.
  var made: (Quote, List<u8>)? = none
  io.update(order.file.path(), contents => {
    before = contents else fail io.error(order.file.path(), :missing)
    today = order.calendar.today()
    sale = seedmix.sell(decode_catalog(order.file, before), order.request, today)
    made = (sale.quote, copy before)
    concat([json.pretty(json.encode(sale.catalog)), "\n"])
  }) catch failure {
    return match failure {
      io.Error(e) => if made is some((_, before)) { :save_failed(e, before) } else { :no_turn(e) }
      Refusal(refusal) => :refused(refusal)
      Problem(problem) => fail problem
    }
  }

  (quote, _) = take made else panic("an update that succeeds has called its closure")
  :saved(quote)
}

// It's false if the file can't be read. It reads even after a signal.
fn still_holds(file: cli.File, bytes: [u8]) -> Bool {
  as_cleanup(() => io.read(file.path()) == bytes) catch _ { false }
}

// Returns the exit code.
fn print_sold(quote: Quote) -> u8 {
  io.write_stdout(text_of(quote)) catch e { return report(:saved_but_output_lost(e)) }
  0
}
