import ./samples { limited, request_for, truck, with_roads }

test "without roads, failures take no steps away" {
  var budget = Budget(request_for([truck("T", 1, 1)], []))
  for town in 1..=20 { budget.record_failure(town) }
  expect budget.steps_for(each(1, 21)) == 5000
}

// Returns a town's steps after its own failures, and one for each of some other towns.
fn steps_with_roads(max_stops: u32, own_failures: Size, other_towns: Size) -> Int {
  trucks = [limited(truck("Van", 1, 1), 1, 100), limited(truck("Lorry", 1, 1), max_stops, 100)]
  var budget = Budget(with_roads(request_for(trucks, []), "Base Arden 5"))
  for _ in 0..own_failures { budget.record_failure(1) }
  for other in 0..other_towns { budget.record_failure(2 + other) }
  budget.steps_for(1)
}

test steps_with_roads {
  6, 0, 0  => 10_000
  6, 1, 0  => 5000
  6, 2, 0  => 3334
  6, 0, 12 => 10_000
  6, 0, 13 => 9231
  6, 1, 23 => 2500
  5, 1, 23 => 5000
}
