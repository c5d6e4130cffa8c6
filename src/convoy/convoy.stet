// Shares a relief convoy's weight and space by raising the lowest days of supply first.
//
// This is all that a caller imports. Build a Request, or read one with `Request.from_json`, and
// pass it to `plan`. The command in this project also uses wording.stet, to put a line number on a
// refusal.

pub module

import ./fairness { serves_fewest_days_first }
import ./needs
import ./outcome
import ./planner
import ./problem
import ./reasons
import ./request
import ./runs
import ./validity

pub type Request = request.Request
pub type Town = request.Town
pub type Essential = request.Essential
pub type Road = request.Road
pub type Truck = request.Truck
pub type OwnItem = request.OwnItem
pub type Pallet = request.Pallet
pub type Name = request.Name
pub type Kilograms = request.Kilograms
pub type Quantity = request.Quantity
pub type Amount = request.Amount
pub type Problem = problem.Problem

pub type Plan = outcome.Plan
pub type Manifest = outcome.Manifest
pub type Run = runs.Run
pub type Stop = runs.Stop
pub type Supply = outcome.Supply
pub type Days = needs.Days
pub type Deferred = outcome.Deferred
pub type Reason = reasons.Reason
pub type Turn = outcome.Turn
pub type Shortage = outcome.Shortage

// Decides what goes on each truck. It only fails if the request has a mistake in it.
pub fn plan(wanted: Request) -> Plan fails Problem {
  // These are the rules. `planner.plan` proves them of its code, and they're repeated here so that
  // a caller finds every promise in one place.
  claim succeeds == validity.is_valid(wanted)
  claim if succeeds { result.has_safe_trucks(wanted) }
  claim if succeeds { result.has_true_runs(wanted) }
  claim if succeeds { result.keeps_sets_whole(wanted) }
  claim if succeeds { result.lists_each_pallet_once(wanted) }
  claim if succeeds {
    serves_fewest_days_first(result.turns, result.manifests, wanted)
  }

  claim if succeeds { result.carries_what_was_chosen() }
  claim if succeeds { result.defers_nothing_that_fits(wanted) }
  claim if succeeds { result.gives_true_reasons(wanted) }
  claim if succeeds { result.shows_true_days(wanted) }

  // These two name harms that must never happen, without the rules' wording. They follow from the
  // claims above, and so check the rules themselves. That's why `planner.plan` doesn't have them.
  claim if succeeds {
    every manifest in result.manifests { manifest.passes_checkpoint(wanted) }
  }

  claim if succeeds { result.raises_no_false_hope(wanted) }

  planner.plan(wanted)
}
