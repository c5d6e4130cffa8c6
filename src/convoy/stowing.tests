import ./planner
import ./request { Amount, Pallet, Request, Truck }
import ./samples {
  carrying, ids, in_set, limited, pallet, request_for, town, truck, water, with_roads,
}

// Returns each truck's ids. The pallets are made to add no days, so that they're chosen in order.
fn stowed(trucks: [Truck], pallets: [Pallet], roads: Str? = none) -> List<Text> {
  supplies: Map<Text, Amount> = Map.of_pairs([("water", 0)])
  var request = Request {
    ..request_for(trucks, pallets.map(sent => Pallet { ..sent, supplies })),
    towns: ["Arden", "Brill", "Corve", "Dunn"].map(name => town(name, 0)),
  }

  if roads is some(written) { request = with_roads(request, written) }
  planner.plan(request).manifests.map(manifest => ids(manifest.pallets))
}

test "a truck that reaches more towns is kept for them" {
  trucks = [truck("4x4", 900, 1), truck("lorry", 900, 1, "Arden")]
  expect stowed(trucks, [water("A"), water("B", "Brill")]) == ["B", "A"]
}

test "a town that's named twice counts once among those that a truck reaches" {
  trucks = [truck("4x4", 900, 1), truck("lorry", 900, 1, "Arden Arden")]
  expect stowed(trucks, [water("A")]) == ["", "A"]
}

test "a town that a truck has no way to doesn't count among those that it reaches" {
  trucks = [truck("4x4", 900, 1), truck("lorry", 900, 1, "Arden Corve Dunn")].map(
    plain => limited(plain, 1, 100)
  )
  expect stowed(trucks, [water("A")], "Base Arden 5, Base Brill 5, Brill Corve 5") == ["", "A"]
}

test "a town's cargo is kept on one truck while there's room" {
  pallets = [water("A1"), water("B1", "Brill"), water("A2"), water("A3"), water("A4")]
  expect stowed([truck("T1", 900, 3), truck("T2", 900, 3)], pallets) == ["A1 A2 A3", "B1 A4"]
}

test "cargo moves along a chain of trucks to free the only one that reaches a town" {
  trucks = [
    truck("T1", 900, 1, "Arden Brill"),
    truck("T2", 900, 1, "Brill Corve"),
    truck("T3", 900, 1, "Corve Dunn"),
  ]
  expect stowed(trucks, [water("B", "Brill"), water("C", "Corve"), water("A")]) == ["A", "B", "C"]
}

test "water is gathered on one truck to free another for fuel" {
  pallets = [water("A"), water("B", "Brill"), pallet("F", "fuel")]
  expect stowed([truck("T1", 900, 1), truck("T2", 900, 3)], pallets) == ["F", "A B"]
}

test "heavy and light pallets trade places" {
  trucks = [truck("T1", 1000, 2), truck("T2", 990, 2)]
  pallets = [water("L1", kg: 100), water("L2", kg: 150), water("H1", kg: 900), water("H2", kg: 840)]
  expect stowed(trucks, pallets) == ["L1 H1", "L2 H2"]
}

test "several pallets move to make room for a set" {
  trucks = [truck("T1", 900, 2), truck("T2", 900, 1), truck("T3", 100, 1)]
  well = [in_set("well", pallet("P", "pump")), in_set("well", pallet("H", "hoses"))]
  expect stowed(trucks, [water("A", kg: 200), water("B")] + well) == ["P H", "A", "B"]
}

test "a search that fails leaves everything where it was" {
  trucks = [truck("T1", 900, 2), truck("T2", 900, 1), truck("T3", 900, 5, "Brill")]
  well = [in_set("well", pallet("P", "pump")), in_set("well", pallet("H", "hoses"))]
  expect stowed(trucks, [water("A"), water("B")] + well) == ["A B", "", ""]
}

test "all of a town's cargo changes trucks to free a stop, or the time for one" {
  (max_stops, max_minutes) = each((1, 900), (2, 60))
  trucks = [truck("T1", 900, 3), truck("T2", 900, 3, "Arden Corve Dunn")].map(
    plain => limited(plain, u32(max_stops), u32(max_minutes))
  )
  pallets = [water("A1"), water("A2"), water("A3"), water("B", "Brill")]
  roads = "Base Arden 20, Base Brill 20, Base Corve 20, Base Dunn 20"
  expect stowed(trucks, pallets, roads) == ["B", "A1 A2 A3"]
}

test "two short stops are given up for one long one" {
  trucks = [
    limited(truck("T1", 900, 9, "Arden Brill Corve"), 3, 100),
    limited(truck("T2", 900, 1, "Arden Brill Corve Dunn"), 3, 99),
    limited(truck("T3", 900, 1, "Arden Brill Corve Dunn"), 1, 99),
  ]

  pallets = [water("A"), water("B", "Brill"), water("C", "Corve")]
  roads = "Base Arden 10, Base Brill 10, Base Corve 50, Base Dunn 10"
  expect stowed(trucks, pallets, roads) == ["C", "B", "A"]
}

test "cargo moves to a truck with spare fuel to free the other for water, and never the reverse" {
  trucks = [truck("T1", 900, 1), carrying(truck("T2", 900, 1), "fuel 100 0")]
  expect stowed(trucks, [pallet("X", "tents"), water("A")]) == ["A", "X"]
  expect stowed(trucks, [water("A"), water("B")]) == ["A", ""]
}
