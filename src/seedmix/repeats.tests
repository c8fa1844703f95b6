import sim
import unicode
import server/scenarios { run_command, write_file }
import ./commands {
  failure, is_saved, quote_command, rye_lots, saved_catalog, sell_command, with_rye, with_tool,
}
import ../draws { MixSize, draw_order }
import ../samples { catalog_json, lot_of, species_of }

test "a lot that's listed again in another case, or with another hyphen, is refused by name"
    with scenarios {
  (again, shown) = each(
    ("lb-26", "lb-26"),
    ("LB\u{2010}26", "\"LB\u{2010}26\""),
    ("LB\u{2011}26", "\"LB\u{2011}26\""),
    ("LB\u{2013}26", "\"LB\u{2013}26\""),
  )

  catalog = rye_lots(["LB-26", "Spare"], 300).replace("Spare", again)
  with_rye(catalog, 600, () => {
    expect run_command(sell_command)
      == failure(2, "catalog: \"species.Rye\": a lot is listed twice, as LB-26 and {shown}")
    expect saved_catalog() == catalog
  })
}

test "a lot without the hyphen is another lot" with scenarios {
  with_rye(rye_lots(["LB-26", "LB26"], 300), 600, () => {
    expect run_command(sell_command).stdout.contains(" 60.00\n\n")
    expect is_saved(rye_lots(["LB-26", "LB26"], 0))
  })
}

test "the Turkish dotted and dotless i both differ from i" with scenarios {
  ids: List<Str> = ["i-1", "\u{130}-1", "\u{131}-1"]
  with_rye(rye_lots(ids, 100), 300, () => {
    expect run_command(sell_command).stdout.contains(" 30.00\n\n")
    expect is_saved(rye_lots(ids, 0))

    write_file("catalog", rye_lots(ids + ["Spare"], 100).replace("Spare", "I-1"))
    expect run_command(quote_command)
      == failure(2, `catalog: "species.Rye": a lot is listed twice, as i-1 and I-1`)
  })
}

test "a species that's listed twice is refused by name" with scenarios {
  again = each("little bluestem", "Little bluestem ")
  further = "\"{again}\": " + `{"seeds_per_gram": 1, "increment_grams": 1, "lots": []}, `
  with_tool(() => {
    write_file("catalog", catalog_json.replace(`"Butterfly`, further + `"Butterfly`))
    expect run_command(quote_command)
      == failure(2, "catalog: a species is listed twice, as \"Little bluestem\" and \"{again}\"")
  })
}

test "a repeat is named even if there's another mistake after it" with scenarios {
  mistake = each(`7,`, `"BM-26", "id": "x",`, `"BM-26"}, {"id": "bm-26",`)
  with_tool(() => {
    write_file("catalog", catalog_json.replace("LB-25", "lb-26").replace(`"BM-26",`, mistake))
    expect run_command(quote_command).stderr.ends_with("listed twice, as lb-26 and LB-26\n")
  })
}

test "wherever a lot or a species is repeated, the refusal has both spellings" (
  size: MixSize,
  is_lot: Bool,
) with scenarios {
  order = draw_order(size)
  plant = sim.one_of(order.plants)
  name: Text = if is_lot { "L-{Sim.below(plant.sacks.size)}" } else { plant.name }
  again = sim.one_of([unicode.lower(name), " {name}"])

  // The repeat takes the place of a name that's set aside for it.
  var catalog = order.catalog()
  if is_lot {
    catalog.species[plant.name].lots.insert(Sim.below(plant.sacks.size + 1), lot_of("Spare", 1))
  } else {
    catalog.species["Spare"] = species_of([])
  }

  with_tool(() => {
    write_file("catalog", json.encode(catalog).replace("Spare", again))
    write_file("request", json.encode(order.request()))
    outcome = run_command(sim.one_of<Str>([quote_command, sell_command]))
    expect (outcome.exit_code, outcome.stdout) == (2, "")
    spellings = outcome.stderr.cut_text("is listed twice, as ").1?.replace("\"", "")
    expect spellings == "{name} and {again}\n" or spellings == "{again} and {name}\n"
  })
}
