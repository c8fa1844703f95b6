// What it takes to show that a quote's rows can be put on a label. None of this runs.
part of quotes

// A share is at least 0.01%.
pub const most_species = 10_000

// A species' lots are checked for repeats in a Set, which can't hold more than this.
pub const most_lots = 1 << 32

// Within these limits, a List has room for every row.
pub spec fn are_few_rows(lines: [Line]) -> Bool {
  lines.size <= most_species and lines.all(line => line.offers.size <= most_lots)
}

pub spec fn are_whole_lines(lines: [Line]) -> Bool {
  lines.size > 0 and every line in lines {
    line.offers.size > 0 and line.cost.units == cost_of(line.offers)
  }
}

proof fn net_weight_by_lines(lines: [Line]) {
  claim lines.flat_map(line => charged_for(line)).sum(item => item.weight.units)
    == net_weight_of(lines)

  if lines.size > 0 { net_weight_by_lines(lines[..lines.size - 1]) }
}
