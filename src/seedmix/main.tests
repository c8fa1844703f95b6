// These tests run the real main on a simulated machine.
import sim
import tasks
import unicode
import unix { SignalKind }
import server/scenarios {
  CommandResult, HostProcess, main_host, read_file, run_command, start_command, write_file,
}
import ../catalog { Lot }
import ../orders { MixSize, draw_order, in_days }
import ../samples {
  catalog_json, example_with, lot_of, request_json, rye_catalog, rye_request, species_of, stocked,
}
import ../units { Money, Stock }

const example_quote: Str = embed "../../example/quote.txt"

fn with_tool(scene: fn()) {
  scenarios.run(
    main,
    autostart: false,
    files: [("catalog", catalog_json), ("request", request_json)],
    scene,
  )
}

fn failure(exit_code: u8, message: Str) -> CommandResult {
  CommandResult { exit_code, stderr: "seedmix: {message}\n" }
}

test "the example prints its bill and its label" with scenarios {
  with_tool(() => {
    expect run_command("catalog request --date 2027-01-07")
      == CommandResult { stdout: example_quote }
  })
}

test "the command prints the library's answer for a drawn mix" (size: MixSize) with scenarios {
  order = draw_order(size)
  expected = {
    priced = seedmix.quote(order.catalog(), order.request(), samples.today)
    CommandResult { stdout: "{priced.bill()}\n{priced.label.text()}" }
  } catch :too_large {
    failure(1, "the mix is too large to count, weigh or price")
  }

  with_tool(() => {
    write_file("catalog", json.encode(order.catalog()))
    write_file("request", json.encode(order.request()))
    expect run_command("catalog request --date 2027-01-07") == expected
  })
}

test "a refused mix exits with 1, and prints no price" with scenarios {
  with_tool(() => {
    expect run_command("catalog request --date 2027-08-01")
      == failure(1, `no lot of "Black-eyed Susan" has a current test and can supply the live seed`)

    write_file("weed", request_json.replace("Little bluestem", "Kudzu"))
    expect run_command("catalog weed --date 2027-01-07")
      == failure(1, `"Kudzu" isn't in the catalog`)

    write_file("dense", request_json.replace("400", "{Int.max_value()}"))
    expect run_command("catalog dense --date 2027-01-07")
      == failure(1, "the mix is too large to count, weigh or price")
  })
}

test "too little stock exits with 1, and a wrong stock figure with 2" with scenarios {
  with_tool(() => {
    write_file("catalog", example_with([("LB-26", "203"), ("LB-25", "100")]))
    expect run_command("catalog request --date 2027-01-07") == failure(
      1,
      `not enough "Little bluestem" in stock: 120000 live seeds wanted, 89570 on hand`,
    )

    write_file("catalog", example_with([("LB-26", each("-1", "1.0001"))]))
    expect run_command("catalog request --date 2027-01-07").exit_code == 2
  })
}

test "a wrong file or argument exits with 2" with scenarios {
  with_tool(() => {
    expect run_command("x request") == failure(2, `"x": no such file or folder`)

    write_file("short", request_json.replace("35", "30"))
    expect run_command("catalog short")
      == failure(2, "short: the shares in the mix must add up to 100")
    expect run_command("catalog request --date 2027-02-30").exit_code == 2
    expect run_command("TZ=Nowhere/Land catalog request").exit_code == 2
  })
}

test "a misspelled field is refused, and doesn't cost the customer a break" with scenarios {
  with_tool(() => {
    write_file("catalog", catalog_json.replace("breaks", "brakes"))
    path = `"species.Little bluestem.lots[1].price.brakes"`
    reason = "{path}: line 16: the name at column 39 isn't allowed here"
    expect run_command("catalog request --date 2027-01-07") == failure(2, "catalog: {reason}")
  })
}

test "a mistake in a file is traced to its species, even if the file is one line" with scenarios {
  with_tool(() => {
    write_file("twice", catalog_json.replace("\n", "").replace("BS-24", "BS-26"))
    expect run_command("twice request")
      == failure(2, `twice: "species.Black-eyed Susan": a lot is listed twice, as BS-26 and BS-26`)

    write_file("none", request_json.replace("35", "0"))
    expect run_command("catalog none")
      == failure(2, `none: "mix.Black-eyed Susan": must be more than 0 and at most 100`)
  })
}

test "without --date, a test expires by the local calendar" with scenarios {
  with_tool(() => {
    // These two zones are a whole day apart.
    western_date = time.date(Clock.now() - 12h)
    var one_day = catalog_json.replace("2026-12-01", "{western_date}")
    one_day = one_day.replace("2027-09-30", "{western_date}")
    write_file("catalog", one_day)
    write_file(
      "request",
      `{"square_meters":1,"seeds_per_square_meter":9,"mix":{"Butterfly milkweed":100}}`,
    )
    expect run_command("TZ=WEST12 catalog request").stdout.ends_with("Sell by {western_date}\n")
    expect run_command("TZ=EAST-12 catalog request").exit_code == 1
  })
}

test "lost output exits with 3" with scenarios {
  with_tool(() => {
    process = start_command("catalog request --date 2027-01-07")
    process.close_output()
    expect process.wait_for_exit(1m) == 3
  })
}

// Changes one byte of the catalog, or cuts it off there.
test "a damaged catalog doesn't hang or crash the library" (position: u16, new_byte: u8?) {
  var input = copy catalog_json.bytes
  index = Int(position) % input.size
  if new_byte is some(byte) { input[index] = byte } else { input.truncate(index) }
  meadow = json.decode_strict<Request>(request_json)
  tasks.isolated(limits: tasks.Limits { cpu: :total(1s), memory: 1 << 28 }, () => {
    priced = seedmix.quote(json.decode_strict<Catalog>(input), meadow, samples.today) catch _ {
      return
    }

    expect priced.label.text().lines().size == 7
  })
}

const sell_command = "catalog request --date 2027-01-07 --sell"

// The example catalog, with these grams of LB-25, LB-26 and BM-26.
fn stock_of(lb_25: Str, lb_26: Str, bm_26: Str) -> Text {
  example_with([("LB-25", lb_25), ("LB-26", lb_26), ("BM-26", bm_26)])
}

const first_stock: Text = stock_of("1000", "600", "200")

fn with_stock(scene: fn()) {
  with_tool(() => {
    write_file("catalog", first_stock)
    scene()
  })
}

fn saved_catalog() -> Text { read_file("catalog") else panic("the catalog is gone") }

// This compares every value, and the order of the species.
fn is_saved(expected: Str) -> Bool {
  json.encode(json.decode_strict<Catalog>(saved_catalog()))
    == json.encode(json.decode_strict<Catalog>(expected))
}

test "a quote changes nothing, and a sale prints the same and lowers the stock" with scenarios {
  with_stock(() => {
    expect run_command("catalog request --date 2027-01-07")
      == CommandResult { stdout: example_quote }
    expect saved_catalog() == first_stock
    expect run_command(sell_command) == CommandResult { stdout: example_quote }
    expect is_saved(stock_of("1000", "265", "106"))
    expect saved_catalog().contains("\n          \"stock_grams\": 265.000\n")

    expect run_command(sell_command).stdout.contains(" 108.55\n")
    expect is_saved(stock_of("855", "0", "12"))
    expect saved_catalog().count("stock_grams") == 3

    before = saved_catalog()
    expect run_command(sell_command) == failure(
      1,
      `not enough "Butterfly milkweed" in stock: 10000 live seeds wanted, 1282 on hand`,
    )
    expect saved_catalog() == before
  })
}

test "a sale that's refused or has bad input does what a quote does, even on a full disk"
    with scenarios {
  with_stock(() => {
    write_file("wrong", stock_of("1000", "-1", "200"))
    write_file("weed", request_json.replace("Little bluestem", "Kudzu"))
    if each(false, true) { main_host().edit_disk(disk => disk.free_bytes = 0) }
    (arguments, exit_code) = each(
      ("catalog request --date 2027-08-01", 1),
      ("catalog weed", 1),
      ("catalog missing", 2),
      ("missing request", 2),
      ("no/folder request", 2),
      ("wrong request", 2),
    )

    quoted = run_command(arguments)
    expect quoted.exit_code == exit_code
    expect run_command("{arguments} --sell") == quoted
    expect saved_catalog() == first_stock
    expect read_file("wrong") == stock_of("1000", "-1", "200")
    expect read_file("missing") is none
  })
}

test "a sale that can't be saved exits with 3, and prints no quote" with scenarios {
  with_stock(() => {
    main_host().edit_disk(disk => disk.free_bytes = 100)
    expect run_command(sell_command)
      == failure(3, `the sale couldn't be saved: "catalog": the disk is full`)
    expect saved_catalog() == first_stock
  })
}

test "wherever the disk fails, the message is true of the catalog" with scenarios {
  with_stock(() => {
    var doubts = 0
    for passed in 0..40 {
      write_file("catalog", first_stock)
      main_host().edit_disk(disk => disk.failing_calls = [passed])
      outcome = run_command(sell_command)
      main_host().edit_disk(disk => disk.failing_calls = [])
      expect outcome.stdout == if outcome.exit_code == 0 { example_quote } else { "" }
      is_in_doubt = outcome.exit_code == 3 and outcome.stderr.contains("may have been recorded")
      if is_in_doubt { doubts += 1 }
      if outcome.exit_code == 0 or is_in_doubt {
        expect is_saved(stock_of("1000", "265", "106"))
      } else {
        expect saved_catalog() == first_stock
      }
    }

    expect doubts == 1  // That's the sync of the folder, which comes last.
  })
}

test "if output is lost, the message says that the sale was recorded" with scenarios {
  with_stock(() => {
    process = start_command(sell_command)
    process.close_output()
    expect process.wait_for_exit(1m) == 3
    expect process.stderr().starts_with("seedmix: the sale was recorded, but output was lost")
    expect is_saved(stock_of("1000", "265", "106"))
  })
}

test "two sales at once act as if one came after the other" with scenarios {
  with_stock(() => {
    write_file("catalog", stock_of("1000", "600", each("200", "100")))
    scenarios.check_concurrent(sell_command, sell_command)
  })
}

test "a sale is saved whole or not at all, whatever crashes" with scenarios {
  with_stock(() => scenarios.check_all_or_nothing(sell_command))
}

fn request_with(top_up: Str, square_meters: Str = "500") -> Text {
  request_json.replace("500,", "{square_meters}, \"top_up\": {top_up},")
}

const quote_command = "catalog request --date 2027-01-07"

test "a topped-up bill has one more line, which doesn't widen the columns" with scenarios {
  with_tool(() => {
    write_file("request", request_with("true"))
    outcome = run_command(quote_command)
    expect outcome.exit_code == 0
    expect outcome.stdout.lines() == [
      "Species             Live seeds     Weight  Per kg    Cost",
      "Little bluestem         120000  335.000 g   59.00   19.77",
      "Black-eyed Susan         70000   24.900 g   90.00    2.24",
      "Butterfly milkweed       10000  100.000 g  740.00   74.00",
      "Blending fee                                         7.50",
      "Price                                              103.51",
      "Topping up adds 6.000 g and saves 3.08",
      "",
      "Custom meadow mix for 500 m²",
      "Species             Lot       Weight  Of bag  Purity  Germination  Tested",
      "Little bluestem     LB-26  335.000 g  72.84%  85.00%       80.00%  2026-11-02",
      "Black-eyed Susan    BS-26   24.900 g   5.42%  98.50%       88.00%  2026-10-19",
      "Butterfly milkweed  BM-26  100.000 g  21.74%  96.25%       74.00%  2026-12-01",
      "Net weight                 459.900 g",
      "Sell by 2027-07-31",
    ]
  })
}

test "the output is as before if top_up is false, or nothing is raised" with scenarios {
  with_tool(() => {
    write_file("request", request_with("false"))
    expect run_command(quote_command) == CommandResult { stdout: example_quote }

    write_file("request", request_json.replace("500", "400"))
    without = run_command(quote_command)
    expect without.stdout.contains(" 86.72\n\n")
    write_file("request", request_with("true", square_meters: "400"))
    expect run_command(quote_command) == without
  })
}

test "a top_up that isn't true or false exits with 2" with scenarios {
  with_tool(() => {
    write_file("request", request_with(each("1", `"yes"`, `"true"`, "null")))
    outcome = run_command(quote_command)
    expect (outcome.exit_code, outcome.stdout) == (2, "")
    expect outcome.stderr.contains("top_up")
  })
}

test "a topped-up sale saves the stock less the raised weights" with scenarios {
  with_tool(() => {
    write_file("catalog", example_with([("LB-26", "1000"), ("BM-26", "250")]))
    write_file("request", request_with("true"))
    quoted = run_command(quote_command)
    expect quoted.stdout.contains(" 103.51\n")
    expect run_command(sell_command) == quoted
    expect is_saved(example_with([("LB-26", "665"), ("BM-26", "150")]))
  })
}

// With 195 g, the first sale leaves enough for the second's 94 g, but not for its break.
test "two topped-up sales at once act as if one came after the other" with scenarios {
  with_stock(() => {
    write_file("catalog", stock_of("1000", "600", "195"))
    write_file("request", request_with("true"))
    scenarios.check_concurrent(sell_command, sell_command)
  })
}

fn rye_json(lots: [Lot]) -> Text { json.encode(rye_catalog(lots)) }

// A catalog of these lots of rye, each with `grams` in stock at 100.00.
fn rye_lots(ids: [Str], grams: Stock) -> Text {
  rye_json(ids.map(id => stocked(lot_of(id, 100), grams)))
}

fn with_rye(catalog: Str, square_meters: units.Area, scene: fn()) {
  with_tool(() => {
    write_file("catalog", catalog)
    write_file("request", json.encode(rye_request(square_meters)))
    scene()
  })
}

test "a lot that's listed again in another case, or with another hyphen, is refused by name"
    with scenarios {
  (again, shown) = each(
    ("lb-26", "lb-26"),
    ("LB\u{2010}26", "\"LB\u{2010}26\""),
    ("LB\u{2011}26", "\"LB\u{2011}26\""),
    ("LB\u{2013}26", "\"LB\u{2013}26\""),
  )

  catalog = rye_lots(["LB-26", "Spare"], 300).replace("Spare", again)
  with_rye(catalog, 600, () => {
    expect run_command(sell_command)
      == failure(2, "catalog: \"species.Rye\": a lot is listed twice, as LB-26 and {shown}")
    expect saved_catalog() == catalog
  })
}

test "a lot without the hyphen is another lot" with scenarios {
  with_rye(rye_lots(["LB-26", "LB26"], 300), 600, () => {
    expect run_command(sell_command).stdout.contains(" 60.00\n\n")
    expect is_saved(rye_lots(["LB-26", "LB26"], 0))
  })
}

test "the Turkish dotted and dotless i both differ from i" with scenarios {
  ids: List<Str> = ["i-1", "\u{130}-1", "\u{131}-1"]
  with_rye(rye_lots(ids, 100), 300, () => {
    expect run_command(sell_command).stdout.contains(" 30.00\n\n")
    expect is_saved(rye_lots(ids, 0))

    write_file("catalog", rye_lots(ids + ["Spare"], 100).replace("Spare", "I-1"))
    expect run_command(quote_command)
      == failure(2, `catalog: "species.Rye": a lot is listed twice, as i-1 and I-1`)
  })
}

test "a sale rewrites a catalog that has no stock, and a second leaves it the same" with scenarios {
  typed = rye_json([lot_of("A", 100)]).replace(`100.00,"breaks":[]`, "100").replace("10.000", "10")
  expect typed.contains(`"price":{"per_kg":100}`)
  with_rye(typed, 100, () => {
    expect run_command(sell_command).stdout.contains(" 10.00\n\n")
    saved = saved_catalog()
    for field in [`"per_kg": 100.00`, `"breaks": []`, `"increment_grams": 10.000`] {
      expect saved.contains(field)
    }

    expect not saved.contains("stock_grams")
    expect run_command(sell_command).exit_code == 0
    expect saved_catalog() == saved
  })
}

test "a species that's listed twice is refused by name" with scenarios {
  again = each("little bluestem", "Little bluestem ")
  further = "\"{again}\": " + `{"seeds_per_gram": 1, "increment_grams": 1, "lots": []}, `
  with_tool(() => {
    write_file("catalog", catalog_json.replace(`"Butterfly`, further + `"Butterfly`))
    expect run_command(quote_command)
      == failure(2, "catalog: a species is listed twice, as \"Little bluestem\" and \"{again}\"")
  })
}

test "a repeat is named even if there's another mistake after it" with scenarios {
  mistake = each(`7,`, `"BM-26", "id": "x",`, `"BM-26"}, {"id": "bm-26",`)
  with_tool(() => {
    write_file("catalog", catalog_json.replace("LB-25", "lb-26").replace(`"BM-26",`, mistake))
    expect run_command(quote_command).stderr.ends_with("listed twice, as lb-26 and LB-26\n")
  })
}

test "a request still has to match a species exactly" with scenarios {
  with_tool(() => {
    name = each("black-eyed susan", "Black\u{2011}eyed Susan")
    write_file("request", request_json.replace("Black-eyed Susan", name))
    expect run_command(quote_command) == failure(1, "\"{name}\" isn't in the catalog")
  })
}

test "wherever a lot or a species is repeated, the refusal has both spellings" (
  size: MixSize,
  is_lot: Bool,
) with scenarios {
  order = draw_order(size)
  plant = sim.one_of(order.plants)
  name: Text = if is_lot { "L-{Sim.below(plant.sacks.size)}" } else { plant.name }
  again = sim.one_of([unicode.lower(name), " {name}"])

  // The repeat takes the place of a name that's set aside for it.
  var catalog = order.catalog()
  if is_lot {
    catalog.species[plant.name].lots.insert(Sim.below(plant.sacks.size + 1), lot_of("Spare", 1))
  } else {
    catalog.species["Spare"] = species_of([])
  }

  with_tool(() => {
    write_file("catalog", json.encode(catalog).replace("Spare", again))
    write_file("request", json.encode(order.request()))
    outcome = run_command(sim.one_of<Str>([quote_command, sell_command]))
    expect (outcome.exit_code, outcome.stdout) == (2, "")
    spellings = outcome.stderr.cut_text("is listed twice, as ").1?.replace("\"", "")
    expect spellings == "{name} and {again}\n" or spellings == "{again} and {name}\n"
  })
}

const one_lot: Text = rye_lots(["A"], 1000)

test "Ctrl-C just after the save doesn't hide the sale" with scenarios {
  with_rye(one_lot, 100, () => {
    scenarios.set_disk_fault(:slow(1s))
    sale = start_command(sell_command)
    scenarios.wait_for(1m, () => saved_catalog() != one_lot)
    sale.signal(:int)
    _ = sale.wait_for_exit(1m)
    expect is_saved(rye_lots(["A"], 900))
    expect sale.stdout().ends_with("Sell by 2027-06-30\n") or sale.stderr().contains("recorded")
  })
}

// The sale is held up at that step for longer than a program is usually given to stop.
test "wherever a signal comes, the catalog is untouched or the seller is told" with scenarios {
  signal = each<SignalKind>(:int, :term, :hup)
  operation = each(1..=40)
  with_rye(one_lot, 100, () => {
    quote = run_command(quote_command).stdout
    sale = start_command(sell_command)
    (exit_code, sent) = sim.pause_at_file_operation(
      operation,
      1h,
      () => sale.wait_for_exit(1h),
      _ => {
        sale.signal(signal)
        scenarios.wait(1m)
      },
    )

    if operation == 40 { expect sent is none }  // So no step was left out.
    expect exit_code == if sent is none { 0 } else { Int(signal.exit_code()) }
    if saved_catalog() == one_lot {
      expect sale.stdout() == "" and not sale.stderr().contains("recorded")
    } else {
      expect is_saved(rye_lots(["A"], 900))
      expect sale.stdout() == quote or sale.stderr().contains("the sale was recorded")
    }
  })
}

// Stops a sale in the middle of its turn, which lasts until it's killed.
fn hold_the_turn() -> HostProcess {
  scenarios.set_disk_fault(:slow(1s))
  holder = start_command(sell_command)
  scenarios.wait(100ms)
  holder.signal(:stop)
  scenarios.set_disk_fault(:ok)
  holder
}

test "a sale that's waiting for its turn stops at a signal, and changes nothing" with scenarios {
  signal = each<SignalKind>(:int, :term, :hup)
  with_rye(one_lot, 100, () => {
    holder = hold_the_turn()
    sale = start_command(sell_command)
    expect sale.wait_for_exit(each(1s, 1m)) is none
    sale.signal(signal)
    expect sale.wait_for_exit(100ms) == Int(signal.exit_code())
    expect sale.stdout() == "" and not sale.stderr().contains("recorded")
    holder.signal(:kill)
    expect saved_catalog() == one_lot
  })
}

// Sets the clock to this long before the 8th of January 2027 begins, five hours west of UTC.
fn set_clock_before_midnight(left: Duration) {
  midnight = time.parse("2027-01-08T00:00:00-05:00") else panic("that's a time")
  scenarios.move_clock(midnight - left - Clock.now())
}

// Starts a sale in that time zone, and gives it its turn after `wait`.
fn sell_after(wait: Duration, holder: HostProcess, options: Str = "") -> CommandResult {
  sale = start_command("TZ=WEST5 catalog request --sell {options}")
  scenarios.wait(wait)
  holder.signal(:kill)
  exit_code = sale.wait_for_exit(1m) else panic("the sale has its turn")
  CommandResult { exit_code, stdout: sale.stdout(), stderr: sale.stderr() }
}

fn old_and_new(old_grams: Stock, new_grams: Stock) -> Text {
  rye_json([
    stocked(lot_of("Old", 50, valid_through: "2027-01-07"), old_grams),
    stocked(lot_of("New", 100), new_grams),
  ])
}

test "a sale that waits past midnight is on the new day, unless --date is given" with scenarios {
  (options, price, left) = each(
    ("", "10.00", old_and_new(1000, 900)),
    ("--date 2027-01-07", "5.00", old_and_new(900, 1000)),
  )
  with_rye(old_and_new(1000, 1000), 100, () => {
    holder = hold_the_turn()
    set_clock_before_midnight(5s)
    expect sell_after(10s, holder, options).stdout.contains(" {price}\n\n")
    expect is_saved(left)
  })
}

// Tests begin as well as expire during the wait, so a mix can be refused on either day alone.
test "a sale that waits does what a quote does on the day of its turn" (has_date: Bool)
    with scenarios {
  lots = List.filled_by(1 + Sim.below(3), index => {
    first = Sim.below(3) - 1
    lot = lot_of(
      "L-{index}",
      Money(10 + Sim.below(90)),
      tested_on: "{in_days(first)}",
      valid_through: "{in_days(first + Sim.below(2))}",
    )
    stocked(lot, sim.one_of<Stock>([60, 1000]))
  })

  wait = Duration.from_seconds(1 + 2 * Sim.below(5))
  day = in_days(if has_date or wait < 4s { 0 } else { 1 })
  with_rye(one_lot, 100, () => {
    holder = hold_the_turn()
    write_file("catalog", rye_json(lots))
    quoted = run_command("catalog request --date {day}")
    set_clock_before_midnight(4s)
    expect sell_after(wait, holder, if has_date { "--date {day}" } else { "" }) == quoted
  })
}

test "a sale that can't get its turn is still refused as a quote is" with scenarios {
  with_rye(one_lot, 2000, () => {
    set_clock_before_midnight(1h)
    quoted = run_command("catalog request")
    expect quoted.exit_code == 1
    for passed in 0..40 {
      main_host().edit_disk(disk => disk.failing_calls = [passed])
      outcome = run_command("catalog request --sell")
      main_host().edit_disk(disk => disk.failing_calls = [])

      // Only a file that can't be read hides the refusal.
      expect outcome == quoted or (outcome.exit_code == 2 and outcome.stdout == "")
    }
  })
}

test "with --date, a refusal doesn't wait for another sale" with scenarios {
  with_rye(one_lot, 100, () => {
    holder = hold_the_turn()
    expect start_command("catalog request --date 2027-07-02 --sell").wait_for_exit(100ms) == 1
    holder.signal(:kill)
  })
}
