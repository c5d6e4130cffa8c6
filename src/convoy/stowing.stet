// Chooses among the trucks that have room for a consignment.
import ./loading { Loading }
import ./ways { place_named }

// Prefers a truck that already stops at the town. Next it prefers one that reaches few towns, which
// saves the others for remote ones, and then one with little aboard, which spreads the stops.
pub fn best_truck(loading: Loading, item: Size) -> Size? {
  claim if result is some(truck) {
    loading.could_take(item, truck)
  } else {
    not loading.has_place_for(item)
  }

  town = loading.cargo[item].consignment.town()
  var fitting = List<Size>()
  for truck in 0..loading.holds.size {
    if loading.fits(item, truck) { fitting.push(truck) }
  }

  prove every truck in 0..loading.holds.size {
    if loading.could_take(item, truck) { fitting.size > 0 }
  }

  fitting.min_by(
    truck => (
      not loading.holds[truck].aboard.any(other => loading.cargo[other].consignment.town() == town),
      towns_reached(loading, truck),
      loading.holds[truck].pallet_count,
    )
  )
}

fn towns_reached(loading: Loading, truck: Size) -> Int {
  listed = Set.of(loading.request.trucks[truck].reaches)
  driver = loading.drivers[truck] else return listed.size
  listed.count(town => driver.has_way_to(place_named(loading.request.towns, town)))
}
