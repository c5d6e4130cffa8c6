// Why a consignment stays behind.
import json { Json }
import ./driving { can_run, places_of }
import ./loading { Loading }
import ./request { Pallet, Request }
import ./rules { can_carry, has_no_marked_pair, is_within_limits, reaches_all, suits_own_load }

// `incompatible_own_load` is about cargo that clashes with own loads. The Problem of that name is
// something else: an own load that clashes with itself, for which the request is refused.
pub table Reason        | explanation: Str {
  unreachable           | "no truck can reach the town"
  incompatible_set      | "its set has goods that can't share a truck"
  too_big               | "too heavy or bulky for any truck that reaches the town, even an empty one"
  too_far               | "too far for any truck that's big enough"
  incompatible_own_load | "every truck that could take it has an incompatible own load"
  run_full              | "a truck has room, but no stop or time left for the town"
  incompatible_load     | "the only trucks with room carry incompatible goods"
  no_room               | "no truck that reaches the town has enough room left"
}

pub Reason is Json

// Says that this is why the pallets stay behind, and that no reason above it in the table is.
// `loads` has the cargo on each of the request's trucks.
pub spec fn Reason.is_true_of(
  self,
  pallets: [Pallet],
  request: Request,
  loads: [[Pallet]],
) -> Bool {
  is_reached = any truck in request.trucks { reaches_all(request, truck, pallets) }
  is_compatible = has_no_marked_pair(request, pallets, pallets)
  is_small_enough = any truck in request.trucks {
    reaches_all(request, truck, pallets) and is_within_limits(truck, pallets)
  }

  // An own load's goods don't count here, since they don't make a town too far.
  is_near_enough = is_compatible and any truck in request.trucks {
    reaches_all(request, truck, pallets)
      and is_within_limits(truck, pallets)
      and can_run(request, truck, places_of(request.towns, pallets))
  }

  fits_when_empty = any truck in request.trucks { can_carry(request, truck, pallets) }

  has_room = any at, truck in request.trucks {
    at < loads.size
      and reaches_all(request, truck, pallets)
      and is_within_limits(truck, loads[at] + pallets)
  }

  has_compatible_room = any at, truck in request.trucks {
    at < loads.size
      and reaches_all(request, truck, pallets)
      and is_within_limits(truck, loads[at] + pallets)
      and has_no_marked_pair(request, loads[at] + pallets, loads[at] + pallets)
      and suits_own_load(request, truck, loads[at] + pallets)
  }

  match self {
    :unreachable => not is_reached
    :incompatible_set => is_reached and not is_compatible
    :too_big => is_reached and is_compatible and not is_small_enough
    :too_far => is_compatible and is_small_enough and not is_near_enough
    :incompatible_own_load => is_near_enough and not fits_when_empty
    // Since nothing that fits is deferred, only that truck's run can be in the way.
    :run_full => fits_when_empty and has_compatible_room
    :incompatible_load => fits_when_empty and has_room and not has_compatible_room
    :no_room => fits_when_empty and not has_room
  }
}

// Returns the first reason that applies to a consignment that fits on no truck. The ones that no
// other choice of cargo would have changed come first.
pub fn reason_for(loading: Loading, item: Size) -> Reason {
  require item < loading.cargo.size
  claim result.is_true_of(loading.cargo[item].consignment.pallets, loading.request, loading.loads())

  reason_if_empty(loading, item) else reason_as_loaded(loading, item)
}

// Returns none if some truck could take the consignment with no other cargo.
fn reason_if_empty(loading: Loading, item: Size) -> Reason? {
  require item < loading.cargo.size

  spec pallets = loading.cargo[item].consignment.pallets
  claim if result is some(reason) {
    reason.is_true_of(pallets, loading.request, loading.loads())
  } else {
    any truck in loading.request.trucks { can_carry(loading.request, truck, pallets) }
  }

  reaching = trucks_reaching(loading, item)
  if reaching.is_empty() { return :unreachable }
  prove reaching[0] < loading.holds.size
    and reaches_all(loading.request, loading.request.trucks[reaching[0]], pallets)
  if loading.clash(item, item) { return :incompatible_set }
  for truck in reaching {
    if loading.fits_alone(item, truck) { return none }
  }

  big_enough = reaching.filter(truck => loading.is_big_enough(item, truck))
  if big_enough.is_empty() { return :too_big }
  prove every at, truck in loading.request.trucks {
    big_enough.has(at)
      == (reaches_all(loading.request, truck, pallets) and is_within_limits(truck, pallets))
  }

  if not big_enough.any(truck => loading.has_time_alone(item, truck)) { return :too_far }
  :incompatible_own_load
}

fn reason_as_loaded(loading: Loading, item: Size) -> Reason {
  require item < loading.cargo.size

  spec pallets = loading.cargo[item].consignment.pallets
  proved require any truck in loading.request.trucks { can_carry(loading.request, truck, pallets) }
  claim result.is_true_of(pallets, loading.request, loading.loads())

  reaching = trucks_reaching(loading, item)
  with_room = reaching.filter(truck => loading.has_room(item, truck))
  prove every at, truck in loading.request.trucks {
    with_room.has(at)
      == (reaches_all(loading.request, truck, pallets)
        and is_within_limits(truck, loading.loads()[at] + pallets))
  }

  if with_room.any(truck => not loading.clashes_with_load(item, truck)) { return :run_full }
  prove every at, truck in loading.request.trucks {
    together = loading.loads()[at] + pallets
    if with_room.has(at) {
      not (has_no_marked_pair(loading.request, together, together)
        and suits_own_load(loading.request, truck, together))
    }
  }

  prove if not with_room.is_empty() {
    with_room[0] < loading.holds.size
      and with_room.has(with_room[0])
      and is_within_limits(
        loading.request.trucks[with_room[0]],
        loading.loads()[with_room[0]] + pallets,
      )
  }

  if with_room.is_empty() { :no_room } else { :incompatible_load }
}

fn trucks_reaching(loading: Loading, item: Size) -> List<Size> {
  require item < loading.cargo.size

  spec pallets = loading.cargo[item].consignment.pallets
  claim every at in result { at < loading.holds.size }
  claim every at, truck in loading.request.trucks {
    result.has(at) == reaches_all(loading.request, truck, pallets)
  }

  var reaching = List<Size>()
  for truck in 0..loading.holds.size {
    if loading.reaches(item, truck) { reaching.push(truck) }
  }

  reaching
}
