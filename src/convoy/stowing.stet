// Finds a truck for a consignment, and moves other cargo between trucks if that makes room. Without
// the moves, an early choice of truck could shut out a town that's running dry while other trucks
// stand half empty.
import ./loading { Loading }
import ./repacking { Repacker }

// Loads a waiting consignment, and keeps aboard all that was loaded before. Returns false, and
// changes nothing, if no room is found.
pub fn stow(edit loading: Loading, repacker: Repacker, item: Size) -> Bool {
  require loading.cargo[item].truck is none
  claim if result {
    loading.has_gained(item, old loading)
  } else {
    identical(loading, old loading)
      and every truck in 0..loading.holds.size { not loading.could_take(item, truck) }
  }

  if best_truck(loading, item) is some(truck) { return loading.load(item, truck) }
  arrangement = repacker.arrange_with(loading, item) else return false
  rearrange(edit loading, arrangement)
  true
}

// Takes off all that changes trucks before it puts any back, since two pallets may trade places.
fn rearrange(edit loading: Loading, arrangement: [List<Size>]) {
  claim loading.has_same_cargo(old loading)
  claim every item: Size {
    loading.is_aboard(item)
      == ((old loading).is_aboard(item) or any items in arrangement { items.has(item) })
  }

  for truck, items in arrangement {
    invariant every item: Size {
      loading.is_aboard(item) == (old loading).is_aboard(item)
        or any listed in arrangement { listed.has(item) }
    }

    unload_from_others(edit loading, items, truck)
  }

  spec unloaded = loading
  for truck, items in arrangement {
    invariant every item: Size {
      loading.is_aboard(item)
        == (unloaded.is_aboard(item) or any listed in arrangement[..truck] { listed.has(item) })
    }

    load_waiting(edit loading, items, truck)
  }
}

// Takes off each of these that's on some other truck.
fn unload_from_others(edit loading: Loading, items: [Size], truck: Size) {
  claim loading.has_same_cargo(old loading)
  claim every item: Size {
    items.has(item) or loading.is_aboard(item) == (old loading).is_aboard(item)
  }

  for item in items {
    if loading.cargo[item].truck is some(current) and current != truck { loading.unload(item) }
  }
}

fn load_waiting(edit loading: Loading, items: [Size], truck: Size) {
  claim loading.has_same_cargo(old loading)
  claim every item: Size {
    loading.is_aboard(item) == ((old loading).is_aboard(item) or items.has(item))
  }

  for item in items {
    if loading.cargo[item].truck is none and not loading.load(item, truck) {
      panic("the search only proposes loads that fit")
    }
  }
}

// Prefers a truck that already stops at the town. Next it prefers one that reaches few towns, which
// saves the others for remote ones, and then one with little aboard, which spreads the stops.
fn best_truck(loading: Loading, item: Size) -> Size? {
  claim if result is some(truck) {
    loading.could_take(item, truck)
  } else {
    every truck in 0..loading.holds.size { not loading.could_take(item, truck) }
  }

  town = loading.cargo[item].consignment.town()
  var fitting = List<Size>()
  for truck in 0..loading.holds.size {
    if loading.fits(item, truck) { fitting.push(truck) }
  }

  prove every truck in 0..loading.holds.size {
    if loading.could_take(item, truck) { fitting.size > 0 }
  }

  fitting.min_by(
    truck => (
      not loading.holds[truck].aboard.any(other => loading.cargo[other].consignment.town() == town),
      loading.request.trucks[truck].reaches.size,
      loading.holds[truck].pallet_count,
    )
  )
}
