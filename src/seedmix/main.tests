// Quotes from the command. Its sales are in selling.tests and turns.tests.
import server/scenarios { CommandResult, run_command, start_command, write_file }
import ./commands { example_quote, failure, quote_command, request_with, with_tool }
import ../draws { MixSize, draw_order }
import ../samples { catalog_json, example_with, request_json }

test "the example prints its bill and its label" with scenarios {
  with_tool(() => {
    expect run_command(quote_command) == CommandResult { stdout: example_quote }
  })
}

test "the command prints the library's answer for a drawn mix" (size: MixSize) with scenarios {
  order = draw_order(size)
  expected = {
    priced = seedmix.quote(order.catalog(), order.request(), samples.today)
    CommandResult { stdout: "{priced.bill()}\n{priced.label.text()}" }
  } catch :too_large {
    failure(1, "the mix is too large to count, weigh or price")
  }

  with_tool(() => {
    write_file("catalog", json.encode(order.catalog()))
    write_file("request", json.encode(order.request()))
    expect run_command(quote_command) == expected
  })
}

test "a topped-up bill has one more line, which doesn't widen the columns" with scenarios {
  with_tool(() => {
    write_file("request", request_with("true"))
    outcome = run_command(quote_command)
    expect outcome.exit_code == 0
    expect outcome.stdout.lines() == [
      "Species             Live seeds     Weight  Per kg    Cost",
      "Little bluestem         120000  335.000 g   59.00   19.77",
      "Black-eyed Susan         70000   24.900 g   90.00    2.24",
      "Butterfly milkweed       10000  100.000 g  740.00   74.00",
      "Blending fee                                         7.50",
      "Price                                              103.51",
      "Topping up adds 6.000 g and saves 3.08",
      "",
      "Custom meadow mix for 500 m²",
      "Species             Lot       Weight  Of bag  Purity  Germination  Tested",
      "Little bluestem     LB-26  335.000 g  72.84%  85.00%       80.00%  2026-11-02",
      "Black-eyed Susan    BS-26   24.900 g   5.42%  98.50%       88.00%  2026-10-19",
      "Butterfly milkweed  BM-26  100.000 g  21.74%  96.25%       74.00%  2026-12-01",
      "Net weight                 459.900 g",
      "Sell by 2027-07-31",
    ]
  })
}

test "the bill has no more lines if top_up is false, or nothing is raised" with scenarios {
  with_tool(() => {
    write_file("request", request_with("false"))
    expect run_command(quote_command) == CommandResult { stdout: example_quote }

    write_file("request", request_json.replace("500", "400"))
    without = run_command(quote_command)
    expect without.stdout.contains(" 86.72\n\n")
    write_file("request", request_with("true", square_meters: "400"))
    expect run_command(quote_command) == without
  })
}

test "without --date, a test expires by the local calendar" with scenarios {
  with_tool(() => {
    // These two zones are a whole day apart.
    western_date = time.date(Clock.now() - 12h)
    var one_day = catalog_json.replace("2026-12-01", "{western_date}")
    one_day = one_day.replace("2027-09-30", "{western_date}")
    write_file("catalog", one_day)
    write_file(
      "request",
      `{"square_meters":1,"seeds_per_square_meter":9,"mix":{"Butterfly milkweed":100}}`,
    )
    expect run_command("TZ=WEST12 catalog request").stdout.ends_with("Sell by {western_date}\n")
    expect run_command("TZ=EAST-12 catalog request").exit_code == 1
  })
}

test "a refused mix exits with 1, and prints no price" with scenarios {
  with_tool(() => {
    expect run_command("catalog request --date 2027-08-01")
      == failure(1, `no lot of "Black-eyed Susan" has a current test and can supply the live seed`)

    write_file("weed", request_json.replace("Little bluestem", "Kudzu"))
    expect run_command("catalog weed --date 2027-01-07")
      == failure(1, `"Kudzu" isn't in the catalog`)

    write_file("dense", request_json.replace("400", "{Int.max_value()}"))
    expect run_command("catalog dense --date 2027-01-07")
      == failure(1, "the mix is too large to count, weigh or price")
  })
}

test "a request has to match a species exactly" with scenarios {
  with_tool(() => {
    name = each("black-eyed susan", "Black\u{2011}eyed Susan")
    write_file("request", request_json.replace("Black-eyed Susan", name))
    expect run_command(quote_command) == failure(1, "\"{name}\" isn't in the catalog")
  })
}

test "too little stock exits with 1, and a wrong stock figure with 2" with scenarios {
  with_tool(() => {
    write_file("catalog", example_with([("LB-26", "203"), ("LB-25", "100")]))
    expect run_command(quote_command) == failure(
      1,
      `not enough "Little bluestem" in stock: 120000 live seeds wanted, 89570 on hand`,
    )

    write_file("catalog", example_with([("LB-26", each("-1", "1.0001"))]))
    expect run_command(quote_command).exit_code == 2
  })
}

test "lost output exits with 3" with scenarios {
  with_tool(() => {
    process = start_command(quote_command)
    process.close_output()
    expect process.wait_for_exit(1m) == 3
  })
}
