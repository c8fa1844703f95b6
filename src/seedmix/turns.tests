// Sales that wait for their turn, or are interrupted by a signal.
import sim
import time
import unix { SignalKind }
import server/scenarios {
  CommandResult, HostProcess, main_host, run_command, start_command, write_file,
}
import ./commands {
  is_saved, quote_command, rye_json, rye_lots, saved_catalog, sell_command, with_rye,
}
import ../orders { in_days }
import ../samples { lot_of, stocked }
import ../units { Money, Stock }

const one_lot: Text = rye_lots(["A"], 1000)

fn old_and_new(old_grams: Stock, new_grams: Stock) -> Text {
  rye_json([
    stocked(lot_of("Old", 50, valid_through: "2027-01-07"), old_grams),
    stocked(lot_of("New", 100), new_grams),
  ])
}

// Stops a sale in the middle of its turn, which lasts until it's killed.
fn hold_the_turn() -> HostProcess {
  scenarios.set_disk_fault(:slow(1s))
  holder = start_command(sell_command)
  scenarios.wait(100ms)
  holder.signal(:stop)
  scenarios.set_disk_fault(:ok)
  holder
}

// Sets the clock to this long before the 8th of January 2027 begins, five hours west of UTC.
fn set_clock_before_midnight(left: Duration) {
  midnight = time.parse("2027-01-08T00:00:00-05:00") else panic("that's a time")
  scenarios.move_clock(midnight - left - Clock.now())
}

// Starts a sale in that time zone, and gives it its turn after `wait`.
fn sell_after(wait: Duration, holder: HostProcess, options: Str = "") -> CommandResult {
  sale = start_command("TZ=WEST5 catalog request --sell {options}")
  scenarios.wait(wait)
  holder.signal(:kill)
  exit_code = sale.wait_for_exit(1m) else panic("the sale has its turn")
  CommandResult { exit_code, stdout: sale.stdout(), stderr: sale.stderr() }
}

test "a sale that waits past midnight is on the new day, unless --date is given" with scenarios {
  (options, price, left) = each(
    ("", "10.00", old_and_new(1000, 900)),
    ("--date 2027-01-07", "5.00", old_and_new(900, 1000)),
  )
  with_rye(old_and_new(1000, 1000), 100, () => {
    holder = hold_the_turn()
    set_clock_before_midnight(5s)
    expect sell_after(10s, holder, options).stdout.contains(" {price}\n\n")
    expect is_saved(left)
  })
}

// Tests begin as well as expire during the wait, so a mix can be refused on either day alone.
test "a sale that waits does what a quote does on the day of its turn" (has_date: Bool)
    with scenarios {
  lots = List.filled_by(1 + Sim.below(3), index => {
    first = Sim.below(3) - 1
    lot = lot_of(
      "L-{index}",
      Money(10 + Sim.below(90)),
      tested_on: "{in_days(first)}",
      valid_through: "{in_days(first + Sim.below(2))}",
    )
    stocked(lot, sim.one_of<Stock>([60, 1000]))
  })

  wait = Duration.from_seconds(1 + 2 * Sim.below(5))
  day = in_days(if has_date or wait < 4s { 0 } else { 1 })
  with_rye(one_lot, 100, () => {
    holder = hold_the_turn()
    write_file("catalog", rye_json(lots))
    quoted = run_command("catalog request --date {day}")
    set_clock_before_midnight(4s)
    expect sell_after(wait, holder, if has_date { "--date {day}" } else { "" }) == quoted
  })
}

test "a sale that can't get its turn is still refused as a quote is" with scenarios {
  with_rye(one_lot, 2000, () => {
    set_clock_before_midnight(1h)
    quoted = run_command("catalog request")
    expect quoted.exit_code == 1
    for passed in 0..40 {
      main_host().edit_disk(disk => disk.failing_calls = [passed])
      outcome = run_command("catalog request --sell")
      main_host().edit_disk(disk => disk.failing_calls = [])

      // Only a file that can't be read hides the refusal.
      expect outcome == quoted or (outcome.exit_code == 2 and outcome.stdout == "")
    }
  })
}

test "with --date, a refusal doesn't wait for another sale" with scenarios {
  with_rye(one_lot, 100, () => {
    holder = hold_the_turn()
    expect start_command("catalog request --date 2027-07-02 --sell").wait_for_exit(100ms) == 1
    holder.signal(:kill)
  })
}

test "a sale that's waiting for its turn stops at a signal, and changes nothing" with scenarios {
  signal = each<SignalKind>(:int, :term, :hup)
  with_rye(one_lot, 100, () => {
    holder = hold_the_turn()
    sale = start_command(sell_command)
    expect sale.wait_for_exit(each(1s, 1m)) is none
    sale.signal(signal)
    expect sale.wait_for_exit(100ms) == Int(signal.exit_code())
    expect sale.stdout() == "" and not sale.stderr().contains("recorded")
    holder.signal(:kill)
    expect saved_catalog() == one_lot
  })
}

test "Ctrl-C just after the save doesn't hide the sale" with scenarios {
  with_rye(one_lot, 100, () => {
    scenarios.set_disk_fault(:slow(1s))
    sale = start_command(sell_command)
    scenarios.wait_for(1m, () => saved_catalog() != one_lot)
    sale.signal(:int)
    _ = sale.wait_for_exit(1m)
    expect is_saved(rye_lots(["A"], 900))
    expect sale.stdout().ends_with("Sell by 2027-06-30\n") or sale.stderr().contains("recorded")
  })
}

// The sale is held up at that step for longer than a program is usually given to stop.
test "wherever a signal comes, the catalog is untouched or the seller is told" with scenarios {
  signal = each<SignalKind>(:int, :term, :hup)
  operation = each(1..=40)
  with_rye(one_lot, 100, () => {
    quote = run_command(quote_command).stdout
    sale = start_command(sell_command)
    (exit_code, sent) = sim.pause_at_file_operation(
      operation,
      1h,
      () => sale.wait_for_exit(1h),
      _ => {
        sale.signal(signal)
        scenarios.wait(1m)
      },
    )

    if operation == 40 { expect sent is none }  // So no step was left out.
    expect exit_code == if sent is none { 0 } else { Int(signal.exit_code()) }
    if saved_catalog() == one_lot {
      expect sale.stdout() == "" and not sale.stderr().contains("recorded")
    } else {
      expect is_saved(rye_lots(["A"], 900))
      expect sale.stdout() == quote or sale.stderr().contains("the sale was recorded")
    }
  })
}
