// The plain quote, which is the one that a request gets without `top_up`.
import time { Date }
import ./catalog { Catalog, Name }
import ./mix_rules { is_best, is_best_mix, rows_are_few }
import ./plans
import ./quotes { Line, Quote, are_few_rows, are_whole_lines }
import ./refusals { Refusal, is_share_too_large, is_true_reason, is_unavailable }
import ./request { Request, Share, is_asked_for }
import ./stock { falls_short }

fn line_for(name: Name, share: Share, catalog: Catalog, request: Request, today: Date) -> Line {
  claim if succeeds {
    result.species == name
      and is_asked_for(request, share, result.live_seeds)
      and is_best(result, catalog, today)
  }

  claim if fails :unknown_species(named) { named == name and not catalog.species.has(name) }
  claim if fails :no_usable_lot(named) {
    named == name and catalog.species.get(name) is some(species) and is_unavailable(species, today)
  }

  claim if fails :not_enough(named, wanted, on_hand) {
    named == name
      and is_asked_for(request, share, wanted)
      and catalog.species.get(name) is some(species)
      and not is_unavailable(species, today)
      and falls_short(species, wanted, on_hand, today)
  }

  claim if fails :too_large {
    catalog.species.get(name) is some(species)
      and not is_unavailable(species, today)
      and is_share_too_large(species, share, request, today)
  }

  species = catalog.species.get(name) else fail Refusal.unknown_species(name)
  if not species.lots.any(lot => lot.is_usable(today)) { fail Refusal.no_usable_lot(name) }
  live_seeds = request.seeds_for(share) else fail Refusal.too_large
  if stock.too_few_on_hand(species, live_seeds, today) is some(on_hand) {
    fail Refusal.not_enough(name, live_seeds, on_hand)
  }

  (used, cost) = plans.fill(species, live_seeds, today) else fail Refusal.too_large
  Line { species: name, live_seeds, offers: used, cost }
}

// If this is merged into its caller, no proof is found that `quote` returns.
fn lines_for(catalog: Catalog, request: Request, today: Date) -> List<Line> {
  claim if succeeds { is_best_mix(result, catalog, request, today) }
  claim if succeeds { are_few_rows(result) and are_whole_lines(result) }
  claim if fails refusal { is_true_reason(refusal, catalog, request, today) }

  lines = request.mix.keys().map(name => line_for(name, request.mix[name], catalog, request, today))
  proof rows_are_few(lines, catalog, request, today)
  lines
}

// Prices the least seed that's enough, whatever the request says about topping up.
pub fn plain_quote(catalog: Catalog, request: Request, today: Date) -> Quote fails Refusal {
  claim terminates
  claim never panics
  claim if succeeds { is_best_mix(result.lines, catalog, request, today) }
  claim if succeeds { result.blending_fee == catalog.blending_fee }
  claim if succeeds { result.label.square_meters == request.square_meters }
  claim if succeeds { result.grams_added == 0 and result.money_saved == 0 }

  // A mix is refused only for a true reason, so one that can be supplied gets a price.
  claim if fails refusal { is_true_reason(refusal, catalog, request, today) }

  lines = lines_for(catalog, request, today)
  Quote.of(lines, catalog.blending_fee, request.square_meters) else fail Refusal.too_large
}
