// Refuses a request whose parts don't agree. Most of these are typing mistakes that would otherwise
// give a plan that looks right, with a set split or a town passed over.

part checks/names, checks/sets, checks/essentials, checks/roads, checks/own_loads

import ./problem { Problem }
import ./request { Essential, Pallet, Request, Road, Town, Truck, most_stops }
import ./rules { times_listed }
import ./validity {
  bare_letters, forgets_no_supplies, has_destination, has_distinct_names, has_proper_essentials,
  has_proper_own_load, has_proper_roads, has_proper_sets, has_run_limits, has_small_figures,
  is_valid, is_valid_for_runs, names_only_what_is_listed, spells_each_set_one_way,
}

// Only the first mistake that's found is named, so the order of these checks, and of the steps in
// each, decides what a refusal says. The claims would hold in any order, so only tests keep it.
pub fn validate(request: Request) fails Problem {
  claim succeeds == is_valid(request)
  claim if succeeds {
    every pallet in request.pallets { times_listed(request.pallets, pallet.id) == 1 }
  }

  validate_names(request)
  validate_set_spellings(request.pallets)
  validate_sets(request.pallets)
  validate_essentials(request.towns, request.pallets)
  validate_for_runs(request)
  validate_own_loads(request)
  validate_supplies(request.pallets, request.towns)
}
