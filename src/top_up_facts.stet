// The terms and lemmas that only the proofs in top_ups.stet use. None of this runs.
part of top_ups

// These limits show that a bag's milligrams and a line's live weight fit in an i128.
const most_milligrams_in_a_line = i128(Int.max_value()) * most_lots
const most_live_in_a_row = i128(Int.max_value()) * wholly_live
const most_live_in_a_line = most_live_in_a_row * most_lots

// Whether the line holds its seeds, and no row would cost less if it were heavier.
spec fn is_ready_to_cut(line: Line, catalog: Catalog, today: Date) -> Bool {
  species = catalog.species.get(line.species) else return false
  is_supplied(line, catalog, today)
    and line.offers.all(offer => is_cheapest_from(offer.weight, offer, species.increment_grams))
}

// Whether the line has nothing left to cut, and has no more cost, rows or weight than the raised
// one.
spec fn is_cut_line(line: Line, raised: Line, catalog: Catalog) -> Bool {
  species = catalog.species.get(line.species) else return false
  has_no_cheaper_cut(line.offers, species, line.live_seeds)
    and line_only_saves(line, raised)
    and 0 < line.offers.size <= raised.offers.size
    and weight_of(line.offers) <= weight_of(raised.offers)
}

spec fn is_cut_bag(lines: [Line], raised: [Line], catalog: Catalog) -> Bool {
  lines.size == raised.size
    and every index, line in lines { is_cut_line(line, raised[index], catalog) }
}

proof fn cut_line_keeps_the_rules(line: Line, raised: Line, plain: Line, species: Species) {
  require is_raised_line(raised, plain, species),
    line_only_saves(raised, plain),
    line_only_saves(line, raised)
  claim line_only_saves(line, plain) and has_no_cheaper_raise(line, plain, species)
}

proof fn cut_bag_keeps_the_rules(lines: [Line], raised: [Line], plain: [Line], catalog: Catalog) {
  require is_raised_bag(raised, plain, catalog), bag_only_saves(raised, plain)
  require is_cut_bag(lines, raised, catalog)
  claim bag_only_saves(lines, plain)
  claim has_nothing_to_raise(lines, plain, catalog) and has_nothing_to_cut(lines, catalog)

  prove every index, line in lines {
    line_only_saves(line, plain[index])
      and has_no_cheaper_raise(line, plain[index], catalog.species[line.species])
  } by {
    cut_line_keeps_the_rules(line, raised[index], plain[index], catalog.species[line.species])
  }
}

// It weighs no more than the raised bag, and costs no more than the plain one.
proof fn cut_bag_fits(lines: [Line], raised: [Line], plain: Quote, catalog: Catalog, today: Date) {
  require are_few_rows(raised), net_weight_of(raised) <= Int.max_value()
  require is_cut_bag(lines, raised, catalog), bag_only_saves(lines, plain.lines)
  require lines.all(line => is_supplied(line, catalog, today))
  require plain.blending_fee == catalog.blending_fee
  claim are_few_rows(lines) and are_whole_lines(lines)
  claim not is_bag_too_large(lines, catalog.blending_fee)
  claim 0 <= seed_cost_of(lines) <= seed_cost_of(plain.lines)

  prove net_weight_of(lines) <= net_weight_of(raised)
}
