// Why a mix can be refused, and when each reason is true.
import time { Date }
import ./catalog { Catalog, Name, Species }
import ./mix_rules { is_best_mix }
import ./plans { is_too_large_to_fill }
import ./quotes { Line, is_bag_too_large }
import ./request { Request, Share, is_asked_for }
import ./stock { falls_short, has_enough }
import ./units { SeedCount }

pub type Refusal =
  | unknown_species(Name)
  | no_usable_lot(Name)
  | not_enough(species: Name, wanted: SeedCount, on_hand: Int)  // These count live seeds.
  | too_large

pub Refusal is Shown {
  fn text(self) -> LogLine {
    match self {
      :unknown_species(name) => "{name} isn't in the catalog"
      :no_usable_lot(name) => "no lot of {name} has a current test and can supply the live seed"
      :not_enough(name, wanted, on_hand) =>
        "not enough {name} in stock: {wanted} live seeds wanted, {on_hand} on hand"
      :too_large => "the mix is too large to count, weigh or price"
    }
  }
}

pub spec fn is_true_reason(
  refusal: Refusal,
  catalog: Catalog,
  request: Request,
  today: Date,
) -> Bool {
  match refusal {
    :unknown_species(name) => request.mix.has(name) and not catalog.species.has(name)
    :no_usable_lot(name) => request.mix.has(name)
      and catalog.species.get(name) is some(species)
      and is_unavailable(species, today)
    :not_enough(name, wanted, on_hand) => request.mix.get(name) is some(share)
      and is_asked_for(request, share, wanted)
      and catalog.species.get(name) is some(species)
      and not is_unavailable(species, today)
      and falls_short(species, wanted, on_hand, today)
    :too_large => is_too_large(catalog, request, today)
  }
}

// Whether each of the species' lots is expired, not yet tested, or without any live seed.
pub spec fn is_unavailable(species: Species, today: Date) -> Bool {
  every lot in species.lots {
    today > lot.analysis.valid_through
      or today < lot.analysis.tested_on
      or lot.analysis.purity == 0
      or lot.analysis.germination == 0
  }
}

// Whether this share's seeds don't fit in 64 bits, or they're in stock and their weight or cost
// doesn't.
pub spec fn is_share_too_large(
  species: Species,
  share: Share,
  request: Request,
  today: Date,
) -> Bool {
  every seeds: SeedCount {
    if is_asked_for(request, share, seeds) {
      has_enough(species, seeds, today) and is_too_large_to_fill(species, seeds, today)
    }
  }
}

// Whether a species that has a usable lot is too large by itself, or all of them are together.
pub spec fn is_too_large(catalog: Catalog, request: Request, today: Date) -> Bool {
  one_is = any name, share in request.mix {
    catalog.species.get(name) is some(species)
      and not is_unavailable(species, today)
      and is_share_too_large(species, share, request, today)
  }

  one_is or any lines: List<Line> {
    is_best_mix(lines, catalog, request, today) and is_bag_too_large(lines, catalog.blending_fee)
  }
}
