// Makes a plan, by loading whatever's turn it is until nothing more fits.
import ./consignment { Consignment }
import ./loading { Loading }
import ./needs { Need }
import ./outcome { Deferred, Manifest, Plan, Shortage, Supply, Turn }
import ./priority { Queue }
import ./reasons
import ./repacking { Repacker }
import ./request { Request }
import ./stowing
import ./validation { Problem }

pub fn plan(request: Request) -> Plan fails Problem {
  validation.validate(request)
  var loading = Loading(request)
  turns = fill(edit loading)
  manifests = list_manifests(loading)
  supply = needs.list(request).map(need => supply_of(need, manifests))
  Plan { manifests, supply, deferred: list_deferred(loading), turns }
}

fn fill(edit loading: Loading) -> List<Turn> {
  repacker = Repacker(loading)
  var queue = Queue(loading), turns = List<Turn>()
  while queue.next(loading) is some(choice) {
    if stowing.stow(edit loading, repacker, choice.item) {
      loaded = loading.cargo[choice.item].consignment
      queue.record_loaded(loaded)
      turns.push(turn_for(loaded, choice.need))
    } else {
      queue.pass_over(choice.item)
    }
  }

  turns
}

fn turn_for(loaded: Consignment, chosen_for: Need?) -> Turn {
  shortage = chosen_for.map(need => Shortage {
    essential: need.essential,
    days_left: need.days_left() else panic("only an essential that's used gets a turn"),
  })

  Turn { pallet_ids: loaded.pallets.map(pallet => pallet.id), town: loaded.town(), shortage }
}

fn list_manifests(loading: Loading) -> List<Manifest> {
  var manifests = List<Manifest>()
  for at, truck in loading.request.trucks {
    manifests.push(Manifest { truck, kg: loading.holds[at].kg, pallets: loading.pallets_on(at) })
  }

  manifests
}

fn list_deferred(loading: Loading) -> List<Deferred> {
  var deferred = List<Deferred>()
  for item, cargo in loading.cargo {
    if cargo.truck is not none { continue }
    reason = reasons.reason_for(loading, item)
    deferred.append(cargo.consignment.pallets.map(pallet => Deferred { pallet, reason }))
  }

  deferred
}

// This counts what's on the manifests, so that the days can't disagree with them.
fn supply_of(need: Need, manifests: [Manifest]) -> Supply {
  delivered = manifests.sum(manifest => need.amount_in(manifest.pallets))
  Supply {
    town: need.town,
    essential: need.essential,
    delivered,
    days_before: need.days_left(),
    days_after: Need { ..need, stock: need.stock + delivered }.days_left(),
  }
}
