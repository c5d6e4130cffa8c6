// Makes a plan, by loading whatever's turn it is until nothing more fits.

part proofs/turns

import ./consignment { Consignment }
import ./fairness { could_help, is_fair, is_lowest, rides_as_listed, serves_fewest_days_first }
import ./loading { Loading, load_of, totals_grow }
import ./needs { Need, is_days_of }
import ./outcome { Deferred, Manifest, Plan, Shortage, Supply, Turn, times_chosen }
import ./priority { Choice, Queue, stays_in_step }
import ./reasons
import ./repacking { Repacker }
import ./request { Request }
import ./rules { can_carry, has_whole_sets, is_among, supplied, times_listed }
import ./stowing
import ./validation { Problem }

pub fn plan(request: Request) -> Plan fails Problem {
  claim succeeds == validation.is_valid(request)
  claim if succeeds { result.has_safe_trucks(request) }
  claim if succeeds { result.keeps_sets_whole(request) }
  claim if succeeds { result.lists_each_pallet_once(request) }
  claim if succeeds {
    serves_fewest_days_first(result.turns, result.manifests, request)
  }

  claim if succeeds { result.carries_what_was_chosen() }
  claim if succeeds { result.defers_nothing_that_fits(request) }
  claim if succeeds { result.gives_true_reasons(request) }
  claim if succeeds { result.shows_true_days(request) }

  validation.validate(request)
  var loading = Loading(request)
  turns = fill(edit loading)
  manifests = list_manifests(loading)
  supply = needs.list(request).map(need => supply_of(need, manifests))
  deferred = list_deferred(loading)
  prove every id: Text {
    manifests.sum(manifest => times_listed(manifest.pallets, id))
        + deferred.sum(left => Int(left.pallet.id == id))
      == times_listed(request.pallets, id)
  }

  Plan { manifests, supply, deferred, turns }
}

fn fill(edit loading: Loading) -> List<Turn> {
  proved require every cargo in loading.cargo { cargo.truck is none }
  proved require validation.is_valid(loading.request)
  claim identical(loading.request, old loading.request)
  claim loading.is_full()
  claim is_fair_as_loaded(result, loading)
  claim every id: Text {
    loading.times_aboard(id) == (old loading).times_aboard(id) + times_chosen(result, id)
  }

  repacker = Repacker(loading)
  var queue = Queue(loading), turns = List<Turn>()
  while queue.next(loading) is some(choice) {
    // What's aboard is just what the turns have chosen.
    invariant every id: Text {
      loading.times_aboard(id) == (old loading).times_aboard(id) + times_chosen(turns, id)
    }

    // The queue's figures stay true, so the turns that it gives are fair.
    invariant queue.is_in_step(loading)
    invariant is_fair_as_loaded(turns, loading)

    spec before = loading
    spec queue_before = queue
    if stowing.stow(edit loading, repacker, choice.item) {
      loaded = loading.cargo[choice.item].consignment
      queue.record_loaded(loaded)
      proof totals_grow(before, loading, choice.item)
      proof stays_in_step(queue_before, before, queue, loading, choice.item)
      turn = turn_for(loaded, choice.need)
      proof turn_is_fair(queue_before, before, choice, turn)
      proof stays_fair(turns, turn, choice.item, before, loading)
      turns.push(turn)
    } else {
      queue.pass_over(choice.item)
    }
  }

  turns
}

// Says that the turn truly shows what was loaded, and the need that it was chosen for.
spec fn describes(turn: Turn, loaded: Consignment, chosen_for: Need?) -> Bool {
  turn.pallet_ids == loaded.pallets.map(pallet => Text(pallet.id))
    and turn.town == loaded.pallets[0].town
    and if chosen_for is some(need) {
      turn.shortage is some(shortage)
        and shortage.essential == need.essential
        and is_days_of(shortage.days_left, need.stock.units, need.daily_use.units)
    } else {
      turn.shortage is none
    }
}

fn turn_for(loaded: Consignment, chosen_for: Need?) -> Turn {
  claim describes(result, loaded, chosen_for)
  claim every id: Text {
    result.pallet_ids.count_of(id) == times_listed(loaded.pallets, id)
  }

  shortage = chosen_for.map(need => Shortage {
    essential: need.essential,
    days_left: need.days_left() else panic("only an essential that's used gets a turn"),
  })

  Turn { pallet_ids: loaded.pallets.map(pallet => pallet.id), town: loaded.town(), shortage }
}

fn list_manifests(loading: Loading) -> List<Manifest> {
  claim result.size == loading.holds.size
  claim every at, manifest in result {
    identical(manifest.truck, loading.request.trucks[at])
      and identical(manifest.pallets, load_of(loading.cargo, at))
      and manifest.kg == manifest.pallets.sum(pallet => pallet.kg)
      and can_carry(loading.request, manifest.truck, manifest.pallets)
      and has_whole_sets(loading.request.pallets, manifest.pallets)
  }

  claim every id: Text {
    result.sum(manifest => times_listed(manifest.pallets, id)) == loading.times_aboard(id)
  }

  var manifests = List<Manifest>()
  for at, truck in loading.request.trucks {
    invariant every id: Text {
      manifests.sum(manifest => times_listed(manifest.pallets, id))
        == loading.cargo.sum(cargo => if cargo.truck is some(on) and on < at {
          times_listed(cargo.consignment.pallets, id)
        } else {
          0
        })
    }

    manifests.push(Manifest { truck, kg: loading.holds[at].kg, pallets: loading.pallets_on(at) })
  }

  manifests
}

fn list_deferred(loading: Loading) -> List<Deferred> {
  claim every left in result {
    any cargo in loading.cargo {
      cargo.truck is none
        and is_among(left.pallet, cargo.consignment.pallets)
        and left.reason.is_true_of(cargo.consignment.pallets, loading.request, loading.loads())
    }
  }

  claim every id: Text {
    result.sum(left => Int(left.pallet.id == id))
      == loading.cargo.sum(cargo => if cargo.truck is none {
        times_listed(cargo.consignment.pallets, id)
      } else {
        0
      })
  }

  var deferred = List<Deferred>()
  for item, cargo in loading.cargo {
    if cargo.truck is not none { continue }
    reason = reasons.reason_for(loading, item)
    deferred.append(cargo.consignment.pallets.map(pallet => Deferred { pallet, reason }))
  }

  deferred
}

// This counts what's on the manifests, so that the days can't disagree with them.
fn supply_of(need: Need, manifests: [Manifest]) -> Supply {
  claim result.town == need.town and result.essential == need.essential
  claim result.delivered.units
    == manifests.sum(manifest => supplied(manifest.pallets, need.town, need.essential))
  claim is_days_of(result.days_before, need.stock.units, need.daily_use.units)
  claim is_days_of(
    result.days_after,
    need.stock.units + result.delivered.units,
    need.daily_use.units,
  )

  delivered = manifests.sum(manifest => need.amount_in(manifest.pallets))
  Supply {
    town: need.town,
    essential: need.essential,
    delivered,
    days_before: need.days_left(),
    days_after: Need { ..need, stock: need.stock + delivered }.days_left(),
  }
}
