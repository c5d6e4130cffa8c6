// Shares a few items among the trucks, and never misses a way to do it. The work triples with each
// item.

// Some of the items, with a bit for each one's position.
type Subset = Size

// Returns each truck's items, or none if no arrangement has them all. A truck that `can_carry` some
// items has to be able to carry any fewer of them.
pub fn arrange(
  items: [Size],
  truck_count: Size,
  can_carry: fn(Size, [Size]) -> Bool,
) -> List<List<Size>>? {
  require truck_count > 0
  claim if result is some(arrangement) {
    every item: Size {
      (any load in arrangement { load.has(item) }) == items.has(item)
    }
  }

  subset_count: Size = 1 << items.size
  var options = List.filled_by(truck_count, truck => Options {
    can_carry: possible_loads(items, load => can_carry(truck, load)),
    is_dead_end: List.filled(subset_count, false),
  })

  loads = try share(subset_count - 1, edit options)
  var arrangement = List.filled(truck_count, List<Size>())
  for at, item in items {
    truck = loads.find_where(load => has_position(load, at)) else panic("each item is in a load")
    arrangement[truck].push(item)
  }

  arrangement
}

// For each subset, says whether one truck can carry it, and whether it's known to be too much for
// this truck and the later ones together.
data Options { can_carry: List<Bool>, is_dead_end: List<Bool> }

// Says whether the truck can carry this load, but none of the other items as well.
fn Options.is_full_load(self, load: Subset, others: Subset) -> Bool {
  if not @can_carry[load] { return false }
  var untried = others
  while untried != 0 {
    lowest = untried & -untried
    if @can_carry[load + lowest] { return false }
    untried -= lowest
  }

  true
}

fn has_position(subset: Subset, at: Size) -> Bool { (subset >> at) & 1 == 1 }

// Says of each subset whether it can be carried. It only asks if the subset can be carried without
// its last item.
fn possible_loads(items: [Size], can_carry: fn([Size]) -> Bool) -> List<Bool> {
  var is_possible: List<Bool> = [true], load = List<Size>()
  for last, item in items {
    for others in 0..1 << last {
      if not is_possible[others] {
        is_possible.push(false)
        continue
      }

      load.clear()
      for at in 0..last {
        if has_position(others, at) { load.push(items[at]) }
      }

      load.push(item)
      is_possible.push(can_carry(load))
    }
  }

  is_possible
}

// Returns a load for each of these trucks, such that together they take all that's waiting.
fn share(waiting: Subset, edit trucks: [Options]) -> List<Subset>? {
  if trucks.size == 1 {
    return if trucks[0].can_carry[waiting] { [waiting] } else { none }
  }

  if trucks[0].is_dead_end[waiting] { return none }

  // This counts down through the subsets of what's waiting. Taking less than it could never helps
  // the later trucks.
  var load = waiting
  loop {
    if trucks[0].is_full_load(load, waiting - load)
        and share(waiting - load, edit trucks[1..]) is some(later) {
      return [load] + later
    }

    if load == 0 { break }
    load = (load - 1) & waiting
  }

  trucks[0].is_dead_end[waiting] = true
  none
}
