// Makes a plan, by loading whatever's turn it is until nothing more fits.
import ./draft { Draft }
import ./fairness { rides_as_listed, serves_fewest_days_first }
import ./loading { Loading, load_of }
import ./needs { Need, is_days_of }
import ./outcome { Deferred, Manifest, Plan, Supply }
import ./problem { Problem }
import ./reasons
import ./repacking { Repacker }
import ./request { Request }
import ./rules { can_carry, has_whole_sets, is_among, kg_aboard, supplied, times_listed }
import ./stowing { best_truck }
import ./validation
import ./validity

// These claims are the rules, which are proved from the code below. `convoy.plan` repeats them for
// callers, and adds two about harm that follow from them. A new rule goes in both.
pub fn plan(request: Request) -> Plan fails Problem {
  claim succeeds == validity.is_valid(request)
  claim if succeeds { result.has_safe_trucks(request) }
  claim if succeeds { result.has_true_runs(request) }
  claim if succeeds { result.keeps_sets_whole(request) }
  claim if succeeds { result.lists_each_pallet_once(request) }
  claim if succeeds {
    serves_fewest_days_first(result.turns, result.manifests, request)
  }

  claim if succeeds { result.carries_what_was_chosen() }
  claim if succeeds { result.defers_nothing_that_fits(request) }
  claim if succeeds { result.gives_true_reasons(request) }
  claim if succeeds { result.shows_true_days(request) }

  validation.validate(request)
  finished = fill(Draft(request))
  loading = finished.loading
  manifests = list_manifests(loading)
  supply = needs.list(request).map(need => supply_of(need, manifests))
  deferred = list_deferred(loading)
  prove every id: Text {
    manifests.sum(manifest => times_listed(manifest.pallets, id))
        + deferred.sum(left => Int(left.pallet.id == id))
      == times_listed(request.pallets, id)
  } by {
    prove loading.times_aboard(id) + loading.cargo.sum(cargo => if cargo.truck is none {
      times_listed(cargo.consignment.pallets, id)
    } else {
      0
    }) == loading.cargo.sum(cargo => times_listed(cargo.consignment.pallets, id))
  }

  Plan { manifests, supply, deferred, turns: finished.turns }
}

// Where a consignment fits on no truck, other cargo changes trucks if that makes room. Otherwise an
// early choice of truck could shut out a town that's running dry while other trucks stand half
// empty.
//
// This ends, since a reload either keeps all the turns and adds one, or gives one of them to cargo
// that ranks higher and keeps those before it.
fn fill(empty: Draft) -> Draft {
  claim identical(result.loading.request, empty.loading.request)
  claim result.loading.is_full()

  var repacker = Repacker(empty.loading), so_far = copy empty
  while so_far.next() is some(choice) {
    if best_truck(so_far.loading, choice.item) is some(truck) {
      so_far.take_turn(choice, truck)
    } else if repacker.arrange_with(so_far.loading, choice.item) is some(arrangement) {
      so_far = reload(empty, arrangement)
    } else {
      so_far.pass_over(choice.item)
    }
  }

  so_far
}

// Takes the turns again from the first, with the cargo on its new trucks. That may show room that
// an earlier search missed. Then it stops there, so that the cargo that was passed over has its
// turn after all.
fn reload(empty: Draft, arrangement: [List<Size>]) -> Draft {
  claim identical(result.loading.request, empty.loading.request)

  turn_count = arrangement.sum(items => items.size)
  var so_far = copy empty
  while so_far.turns.size < turn_count {
    choice = so_far.next() else panic("cargo that has a place gets a turn")
    if arrangement.find_where(items => items.has(choice.item)) is some(truck) {
      so_far.take_turn(choice, truck)
    } else if so_far.loading.fits_somewhere(choice.item) {
      break
    } else {
      so_far.pass_over(choice.item)
    }
  }

  so_far
}

fn list_manifests(loading: Loading) -> List<Manifest> {
  claim result.size == loading.holds.size
  claim rides_as_listed(loading, result)
  claim every at, manifest in result {
    identical(manifest.truck, loading.request.trucks[at])
      and identical(manifest.pallets, load_of(loading.cargo, at))
      and manifest.kg == kg_aboard(manifest.truck, manifest.pallets)
      and can_carry(loading.request, manifest.truck, manifest.pallets)
      and has_whole_sets(loading.request.pallets, manifest.pallets)
  }

  claim every manifest in result { manifest.has_true_run(loading.request) }
  claim every id: Text {
    result.sum(manifest => times_listed(manifest.pallets, id)) == loading.times_aboard(id)
  }

  var manifests = List<Manifest>()
  for at, truck in loading.request.trucks {
    invariant every id: Text {
      manifests.sum(manifest => times_listed(manifest.pallets, id))
        == loading.cargo.sum(cargo => if cargo.truck is some(on) and on < at {
          times_listed(cargo.consignment.pallets, id)
        } else {
          0
        })
    }

    pallets = loading.pallets_on(at)
    run = loading.drivers[at].map(driver => driver.run_with(pallets, loading.request, truck))
    manifests.push(Manifest { truck, kg: truck.own_kg() + loading.holds[at].kg, pallets, run })
  }

  manifests
}

fn list_deferred(loading: Loading) -> List<Deferred> {
  claim every left in result {
    any cargo in loading.cargo {
      cargo.truck is none
        and is_among(left.pallet, cargo.consignment.pallets)
        and left.reason.is_true_of(cargo.consignment.pallets, loading.request, loading.loads())
    }
  }

  claim every id: Text {
    result.sum(left => Int(left.pallet.id == id))
      == loading.cargo.sum(cargo => if cargo.truck is none {
        times_listed(cargo.consignment.pallets, id)
      } else {
        0
      })
  }

  var deferred = List<Deferred>()
  for item, cargo in loading.cargo {
    if cargo.truck is not none { continue }
    reason = reasons.reason_for(loading, item)
    deferred.append(cargo.consignment.pallets.map(pallet => Deferred { pallet, reason }))
  }

  deferred
}

// This counts what's on the manifests, so that the days can't disagree with them.
fn supply_of(need: Need, manifests: [Manifest]) -> Supply {
  claim result.town == need.town and result.essential == need.essential
  claim result.delivered.units
    == manifests.sum(manifest => supplied(manifest.pallets, need.town, need.essential))
  claim is_days_of(result.days_before, need.stock.units, need.daily_use.units)
  claim is_days_of(
    result.days_after,
    need.stock.units + result.delivered.units,
    need.daily_use.units,
  )

  delivered = manifests.sum(manifest => need.amount_in(manifest.pallets))
  Supply {
    town: need.town,
    essential: need.essential,
    delivered,
    days_before: need.days_left(),
    days_after: Need { ..need, stock: need.stock + delivered }.days_left(),
  }
}
