import random

// Gives the last item to each truck in turn, and judges the loads only when they're whole.
fn has_arrangement(
  items: [Size],
  loads: [List<Size>],
  can_carry: fn(Size, [Size]) -> Bool,
) -> Bool {
  item = items.last() else return are_carried(loads, can_carry)
  for truck in 0..loads.size {
    var tried = copy loads
    tried[truck].push(item)
    if has_arrangement(items[..items.size - 1], tried, can_carry) { return true }
  }

  false
}

fn are_carried(loads: [List<Size>], can_carry: fn(Size, [Size]) -> Bool) -> Bool {
  for truck, load in loads {
    if not can_carry(truck, load) { return false }
  }

  true
}

// An item's number is its weight, and no two on a truck may have the same last digit.
fn is_allowed(max_kg: Int, load: [Size]) -> Bool {
  load.sum() <= max_kg and Set.of(load.map(item => item % 10)).size == load.size
}

test "an arrangement is found just if there is one" (seed: Int) {
  var rng = random.new(seed)
  items: List<Size> = List.filled_by(rng.below(7), _ => 1 + rng.below(30))
  limits = List.filled_by(each(1..=4), _ => rng.below(50))
  empty = List.filled(limits.size, List<Size>())
  found = arrange(items, limits.size, (truck, load) => is_allowed(limits[truck], load))
  expect (found is not none)
    == has_arrangement(items, empty, (truck, load) => is_allowed(limits[truck], load))

  loads = found else return
  expect loads.size == limits.size and loads.flat_map(load => load).sorted() == items.sorted()
  expect are_carried(loads, (truck, load) => is_allowed(limits[truck], load))
}
