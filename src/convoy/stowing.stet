// Finds a truck for a consignment, and moves other cargo between trucks if that makes room. Without
// the moves, an early choice of truck could shut out a town that's running dry while other trucks
// stand half empty.
import ./loading { Loading }
import ./repacking { Repacker }

// Loads a waiting consignment, and keeps aboard all that was loaded before. Returns false, and
// changes nothing, if no room is found.
pub fn stow(edit loading: Loading, repacker: Repacker, item: Size) -> Bool {
  if best_truck(loading, item) is some(truck) { return loading.load(item, truck) }
  arrangement = repacker.arrange_with(loading, item) else return false
  rearrange(edit loading, arrangement)
  true
}

// Takes off all that changes trucks before it puts any back, since two pallets may trade places.
fn rearrange(edit loading: Loading, arrangement: [List<Size>]) {
  for truck, items in arrangement {
    for item in items {
      if loading.cargo[item].truck is some(current) and current != truck { loading.unload(item) }
    }
  }

  for truck, items in arrangement {
    for item in items {
      if loading.cargo[item].truck is none and not loading.load(item, truck) {
        panic("the search only proposes loads that fit")
      }
    }
  }
}

// Prefers a truck that already stops at the town. Next it prefers one that reaches few towns, which
// saves the others for remote ones, and then one with little aboard, which spreads the stops.
fn best_truck(loading: Loading, item: Size) -> Size? {
  town = loading.cargo[item].consignment.town()
  var fitting = List<Size>()
  for truck in 0..loading.holds.size {
    if loading.fits(item, truck) { fitting.push(truck) }
  }

  fitting.min_by(
    truck => (
      not loading.holds[truck].aboard.any(other => loading.cargo[other].consignment.town() == town),
      loading.request.trucks[truck].reaches.size,
      loading.holds[truck].pallet_count,
    )
  )
}
