// What --sell saves, and what it says when something goes wrong.
import server/scenarios {
  CommandResult, main_host, read_file, run_command, start_command, write_file,
}
import ./commands {
  example_quote, failure, is_saved, quote_command, request_with, rye_json, saved_catalog,
  sell_command, with_rye, with_tool,
}
import ../samples { example_with, lot_of, request_json }

// The example catalog, with these grams of LB-25, LB-26 and BM-26.
fn stock_of(lb_25: Str, lb_26: Str, bm_26: Str) -> Text {
  example_with([("LB-25", lb_25), ("LB-26", lb_26), ("BM-26", bm_26)])
}

const first_stock: Text = stock_of("1000", "600", "200")

fn with_stock(scene: fn()) {
  with_tool(() => {
    write_file("catalog", first_stock)
    scene()
  })
}

test "a quote changes nothing, and a sale prints the same and lowers the stock" with scenarios {
  with_stock(() => {
    expect run_command(quote_command) == CommandResult { stdout: example_quote }
    expect saved_catalog() == first_stock
    expect run_command(sell_command) == CommandResult { stdout: example_quote }
    expect is_saved(stock_of("1000", "265", "106"))
    expect saved_catalog().contains("\n          \"stock_grams\": 265.000\n")

    expect run_command(sell_command).stdout.contains(" 108.55\n")
    expect is_saved(stock_of("855", "0", "12"))
    expect saved_catalog().count("stock_grams") == 3

    before = saved_catalog()
    expect run_command(sell_command) == failure(
      1,
      `not enough "Butterfly milkweed" in stock: 10000 live seeds wanted, 1282 on hand`,
    )
    expect saved_catalog() == before
  })
}

test "a topped-up sale saves the stock less the raised weights" with scenarios {
  with_tool(() => {
    write_file("catalog", example_with([("LB-26", "1000"), ("BM-26", "250")]))
    write_file("request", request_with("true"))
    quoted = run_command(quote_command)
    expect quoted.stdout.contains(" 103.51\n")
    expect run_command(sell_command) == quoted
    expect is_saved(example_with([("LB-26", "665"), ("BM-26", "150")]))
  })
}

test "a sale rewrites a catalog that has no stock, and a second leaves it the same" with scenarios {
  typed = rye_json([lot_of("A", 100)]).replace(`100.00,"breaks":[]`, "100").replace("10.000", "10")
  expect typed.contains(`"price":{"per_kg":100}`)
  with_rye(typed, 100, () => {
    expect run_command(sell_command).stdout.contains(" 10.00\n\n")
    saved = saved_catalog()
    for field in [`"per_kg": 100.00`, `"breaks": []`, `"increment_grams": 10.000`] {
      expect saved.contains(field)
    }

    expect not saved.contains("stock_grams")
    expect run_command(sell_command).exit_code == 0
    expect saved_catalog() == saved
  })
}

test "two sales at once act as if one came after the other" with scenarios {
  with_stock(() => {
    write_file("catalog", stock_of("1000", "600", each("200", "100")))
    scenarios.check_concurrent(sell_command, sell_command)
  })
}

// With 195 g, the first sale leaves enough for the second's 94 g, but not for its break.
test "two topped-up sales at once act as if one came after the other" with scenarios {
  with_stock(() => {
    write_file("catalog", stock_of("1000", "600", "195"))
    write_file("request", request_with("true"))
    scenarios.check_concurrent(sell_command, sell_command)
  })
}

test "a sale that's refused or has bad input does what a quote does, even on a full disk"
    with scenarios {
  with_stock(() => {
    write_file("wrong", stock_of("1000", "-1", "200"))
    write_file("weed", request_json.replace("Little bluestem", "Kudzu"))
    if each(false, true) { main_host().edit_disk(disk => disk.free_bytes = 0) }
    (arguments, exit_code) = each(
      ("catalog request --date 2027-08-01", 1),
      ("catalog weed", 1),
      ("catalog missing", 2),
      ("missing request", 2),
      ("no/folder request", 2),
      ("wrong request", 2),
    )

    quoted = run_command(arguments)
    expect quoted.exit_code == exit_code
    expect run_command("{arguments} --sell") == quoted
    expect saved_catalog() == first_stock
    expect read_file("wrong") == stock_of("1000", "-1", "200")
    expect read_file("missing") is none
  })
}

test "a sale that can't be saved exits with 3, and prints no quote" with scenarios {
  with_stock(() => {
    main_host().edit_disk(disk => disk.free_bytes = 100)
    expect run_command(sell_command)
      == failure(3, `the sale couldn't be saved: "catalog": the disk is full`)
    expect saved_catalog() == first_stock
  })
}

test "wherever the disk fails, the message is true of the catalog" with scenarios {
  with_stock(() => {
    var doubts = 0
    for passed in 0..40 {
      write_file("catalog", first_stock)
      main_host().edit_disk(disk => disk.failing_calls = [passed])
      outcome = run_command(sell_command)
      main_host().edit_disk(disk => disk.failing_calls = [])
      expect outcome.stdout == if outcome.exit_code == 0 { example_quote } else { "" }
      is_in_doubt = outcome.exit_code == 3 and outcome.stderr.contains("may have been recorded")
      if is_in_doubt { doubts += 1 }
      if outcome.exit_code == 0 or is_in_doubt {
        expect is_saved(stock_of("1000", "265", "106"))
      } else {
        expect saved_catalog() == first_stock
      }
    }

    expect doubts == 1  // That's the sync of the folder, which comes last.
  })
}

test "a sale is saved whole or not at all, whatever crashes" with scenarios {
  with_stock(() => scenarios.check_all_or_nothing(sell_command))
}

test "if output is lost, the message says that the sale was recorded" with scenarios {
  with_stock(() => {
    process = start_command(sell_command)
    process.close_output()
    expect process.wait_for_exit(1m) == 3
    expect process.stderr().starts_with("seedmix: the sale was recorded, but output was lost")
    expect is_saved(stock_of("1000", "265", "106"))
  })
}
