import ./request { Pallet, Truck }
import ./samples { ids, request_for, truck, water }

// Stows the pallets in order, and returns each truck's ids.
fn stowed(trucks: [Truck], pallets: [Pallet]) -> List<Text> {
  var loading = Loading(request_for(trucks, pallets))
  for item in 0..loading.cargo.size { _ = stow(edit loading, item) }
  List.filled_by(trucks.size, at => ids(loading.pallets_on(at)))
}

test "a truck that reaches more towns is kept for them" {
  trucks = [truck("4x4", 900, 1), truck("lorry", 900, 1, "Arden")]
  expect stowed(trucks, [water("A"), water("B", "Brill")]) == ["B", "A"]
}

test "a town's cargo is kept on one truck while there's room" {
  pallets = [water("A1"), water("B1", "Brill"), water("A2"), water("A3"), water("A4")]
  expect stowed([truck("T1", 900, 3), truck("T2", 900, 3)], pallets) == ["A1 A2 A3", "B1 A4"]
}
