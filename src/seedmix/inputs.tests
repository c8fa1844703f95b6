import tasks
import server/scenarios { run_command, write_file }
import ./commands { failure, quote_command, request_with, with_tool }
import ../samples { catalog_json, request_json }

test "a wrong file or argument exits with 2" with scenarios {
  with_tool(() => {
    expect run_command("x request") == failure(2, `"x": no such file or folder`)

    write_file("short", request_json.replace("35", "30"))
    expect run_command("catalog short")
      == failure(2, "short: the shares in the mix must add up to 100")
    expect run_command("catalog request --date 2027-02-30").exit_code == 2
    expect run_command("TZ=Nowhere/Land catalog request").exit_code == 2
  })
}

test "a misspelled field is refused, and doesn't cost the customer a break" with scenarios {
  with_tool(() => {
    write_file("catalog", catalog_json.replace("breaks", "brakes"))
    path = `"species.Little bluestem.lots[1].price.brakes"`
    reason = "{path}: line 16: the name at column 39 isn't allowed here"
    expect run_command(quote_command) == failure(2, "catalog: {reason}")
  })
}

test "a mistake in a file is traced to its species, even if the file is one line" with scenarios {
  with_tool(() => {
    write_file("twice", catalog_json.replace("\n", "").replace("BS-24", "BS-26"))
    expect run_command("twice request")
      == failure(2, `twice: "species.Black-eyed Susan": a lot is listed twice, as BS-26 and BS-26`)

    write_file("none", request_json.replace("35", "0"))
    expect run_command("catalog none")
      == failure(2, `none: "mix.Black-eyed Susan": must be more than 0 and at most 100`)
  })
}

test "a top_up that isn't true or false exits with 2" with scenarios {
  with_tool(() => {
    write_file("request", request_with(each("1", `"yes"`, `"true"`, "null")))
    outcome = run_command(quote_command)
    expect (outcome.exit_code, outcome.stdout) == (2, "")
    expect outcome.stderr.contains("top_up")
  })
}

// Changes one byte of the catalog, or cuts it off there.
test "a damaged catalog doesn't hang or crash the library" (position: u16, new_byte: u8?) {
  var input = copy catalog_json.bytes
  index = Int(position) % input.size
  if new_byte is some(byte) { input[index] = byte } else { input.truncate(index) }
  meadow = json.decode_strict<Request>(request_json)
  tasks.isolated(limits: tasks.Limits { cpu: :total(1s), memory: 1 << 28 }, () => {
    priced = seedmix.quote(json.decode_strict<Catalog>(input), meadow, samples.today) catch _ {
      return
    }

    expect priced.label.text().lines().size == 7
  })
}
