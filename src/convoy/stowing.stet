// Finds a truck for a consignment.
import ./loading { Loading }

// Loads a waiting consignment. Returns false, and changes nothing, if no room is found for it.
pub fn stow(edit loading: Loading, item: Size) -> Bool {
  truck = best_truck(loading, item) else return false
  loading.load(item, truck)
}

// Prefers a truck that already stops at the town. Next it prefers one that reaches few towns, which
// saves the others for remote ones, and then one with little aboard, which spreads the stops.
fn best_truck(loading: Loading, item: Size) -> Size? {
  town = loading.cargo[item].consignment.town()
  var fitting = List<Size>()
  for truck in 0..loading.holds.size {
    if loading.fits(item, truck) { fitting.push(truck) }
  }

  fitting.min_by(
    truck => (
      not loading.holds[truck].aboard.any(other => loading.cargo[other].consignment.town() == town),
      loading.request.trucks[truck].reaches.size,
      loading.holds[truck].pallet_count,
    )
  )
}
