// Finds a truck for a consignment, and moves other cargo between trucks if that makes room. Without
// the moves, an early choice of truck could shut out a town that's running dry while other trucks
// stand half empty.
import ./loading { Loading }

// Loads a waiting consignment, and keeps aboard all that was loaded before. Returns false, and
// leaves everything on the truck that it was on, if no room is found.
//
// This doesn't try every arrangement, which could take years. It follows chains in which each
// consignment displaces others, and it finds room whenever there is any if all cargo is single
// pallets of one weight that may ride together.
pub fn stow(edit loading: Loading, item: Size) -> Bool {
  if loading.clash(item, item) or not has_room_in_total(loading, item) { return false }
  var search = Search { is_tried: List.filled(loading.holds.size, false) }
  search.place(edit loading, item)
}

fn has_room_in_total(loading: Loading, item: Size) -> Bool {
  var spare_kg = 0, spare_pallets = 0
  for truck in 0..loading.holds.size {
    spare_kg += loading.spare_kg(truck)
    spare_pallets += loading.spare_pallets(truck)
  }

  added = loading.cargo[item].consignment
  added.kg <= spare_kg and added.pallets.size <= spare_pallets
}

// Cargo is displaced from each truck at only one step of a search, which keeps the search short.
type Search { is_tried: List<Bool>, moves: List<Move> = [] }

// `from` is the truck that the consignment left, or none if it was waiting.
type Move { item: Size, from: Size? }

fn Search.place(edit self, edit loading: Loading, item: Size) -> Bool {
  if best_truck(loading, item) is some(truck) {
    @move(edit loading, item, truck)
    return true
  }

  // Reserving all these trucks now keeps a longer chain from using one up first.
  var trucks = List<Size>()
  for truck, is_tried in @is_tried {
    if not is_tried and loading.reaches(item, truck) and loading.is_big_enough(item, truck) {
      trucks.push(truck)
    }
  }

  for truck in trucks { @is_tried[truck] = true }

  for truck in trucks {
    for displaced in ways_to_make_room(loading, item, truck) {
      start = @moves.size
      for other in displaced { @move(edit loading, other, none) }
      @move(edit loading, item, truck)
      if @place_all(edit loading, displaced) { return true }
      @undo(edit loading, start)
    }
  }

  false
}

fn Search.place_all(edit self, edit loading: Loading, items: [Size]) -> Bool {
  for item in items {
    if not @place(edit loading, item) { return false }
  }

  true
}

fn Search.move(edit self, edit loading: Loading, item: Size, to: Size?) {
  @moves.push(Move { item, from: loading.cargo[item].truck })
  put(edit loading, item, to)
}

// Takes back all but the first `kept` moves.
fn Search.undo(edit self, edit loading: Loading, kept: Size) {
  for made in reverse @moves.split_off(kept) { put(edit loading, made.item, made.from) }
}

// Puts a waiting consignment on a truck, or takes a loaded one off if `to` is none.
fn put(edit loading: Loading, item: Size, to: Size?) {
  truck = to else return loading.unload(item)
  if not loading.load(item, truck) { panic("room is made before cargo is put on a truck") }
}

// Lists groups of cargo that could be taken off a truck so that the consignment fits. Each has all
// that's incompatible with it. If that isn't enough, each adds one more consignment, and a last one
// adds several that are each too small.
fn ways_to_make_room(loading: Loading, item: Size, truck: Size) -> List<List<Size>> {
  aboard = loading.holds[truck].aboard.sorted_by(other => -loading.cargo[other].consignment.kg)
  clashing = aboard.filter(other => loading.clash(item, other))
  if frees_enough(loading, item, truck, clashing) { return [clashing] }

  var ways = List<List<Size>>(), several = copy clashing
  for other in aboard {
    if clashing.has(other) { continue }
    with_other = clashing + [other]
    if frees_enough(loading, item, truck, with_other) {
      ways.push(with_other)
    } else if not frees_enough(loading, item, truck, several) {
      several.push(other)
    }
  }

  if frees_enough(loading, item, truck, several) { ways.push(several) }
  ways
}

fn frees_enough(loading: Loading, item: Size, truck: Size, removed: [Size]) -> Bool {
  added = loading.cargo[item].consignment
  freed_kg = removed.sum(other => loading.cargo[other].consignment.kg)
  freed_pallets = removed.sum(other => loading.cargo[other].consignment.pallets.size)
  added.kg <= loading.spare_kg(truck) + freed_kg
    and added.pallets.size <= loading.spare_pallets(truck) + freed_pallets
}

// Prefers a truck that already stops at the town. Next it prefers one that reaches few towns, which
// saves the others for remote ones, and then one with little aboard, which spreads the stops.
fn best_truck(loading: Loading, item: Size) -> Size? {
  town = loading.cargo[item].consignment.town()
  var fitting = List<Size>()
  for truck in 0..loading.holds.size {
    if loading.fits(item, truck) { fitting.push(truck) }
  }

  fitting.min_by(
    truck => (
      not loading.holds[truck].aboard.any(other => loading.cargo[other].consignment.town() == town),
      loading.request.trucks[truck].reaches.size,
      loading.holds[truck].pallet_count,
    )
  )
}
