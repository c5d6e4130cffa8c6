import ./request { Essential, Kilograms, Pallet, Request, Town }
import ./samples { ids, pallet, request_for, town, truck, water }

const big_truck = truck("T", 10_000, 20)  // That's 500 kg for each pallet space.

// Returns the order in which pallets are chosen, when they all fit.
fn order_for(pallets: [Pallet], towns: [Town] = [town("Arden", 100), town("Brill", 300)]) -> Text {
  var loading = Loading(Request { ..request_for([big_truck], pallets), towns: copy towns })
  var queue = Queue(loading), order = List<Pallet>()
  while queue.next(loading) is some(choice) {
    expect loading.load(choice.item, 0)
    queue.record_loaded(loading.cargo[choice.item].consignment)
    order.extend(loading.cargo[choice.item].consignment.pallets)
  }

  ids(order)
}

fn supplying(id: Str, supplies: [(Text, Amount)], kg: Kilograms = 100) -> Pallet {
  Pallet { ..water(id, kg: kg), supplies: Map.of_pairs(copy supplies) }
}

fn from_group(aid_group: Str, sent: Pallet) -> Pallet { Pallet { ..sent, aid_group } }

test "the lowest town is raised to the next, and then they take turns" {
  for_brill = [water("B1", "Brill"), water("B2", "Brill")]
  expect order_for(for_brill + [water("A1"), water("A2"), water("A3"), water("A4")])
    == "A1 A2 A3 B1 A4 B2"
}

test "days count and not stock, and a tie goes to the larger town" {
  pallets = [water("A"), water("B", "Brill")]
  expect order_for(pallets, [town("Arden", 100), Town { ..town("Brill", 300), population: 400 }])
    == "B A"
  expect order_for(pallets, [town("Arden", 0), Town { ..town("Brill", 0), population: 101 }])
    == "B A"
}

test "each essential is ranked by itself, and a mixed pallet raises all that it holds" {
  var arden = town("Arden", 100)
  arden.essentials["food"] = Essential { stock: 50, daily_use_per_person: 1 }
  mixed = supplying("M", [("food", 500), ("water", 500)])
  expect order_for([water("A"), water("B", "Brill"), mixed], [arden, town("Brill", 300)]) == "M B A"
}

test "cargo that adds no days comes last" {
  empty = supplying("E", [("water", 0)])
  expect order_for([pallet("T", "tents"), empty, water("B", "Brill")]) == "B T E"

  deserted = Town { ..town("Arden", 0), population: 0 }
  expect order_for([water("A"), water("B", "Brill")], [deserted, town("Brill", 300)]) == "B A"
}

test "a need gets the pallet that gives the most for its weight or its space" {
  tiny = supplying("tiny", [("water", 20)], kg: 10)
  heavy = supplying("heavy", [("water", 1000)], kg: 2000)
  plain = supplying("plain", [("water", 450)], kg: 500)
  expect order_for([tiny, heavy, plain]) == "plain heavy tiny"
}

test "where need doesn't decide, the aid group with the least weight aboard goes next" {
  expect order_for([water("R1"), water("R2"), from_group("Hope", water("H1"))]) == "R1 H1 R2"

  tents = [pallet("R1", "tents", 900), pallet("R2", "tents")]
    + ["H1", "H2"].map(id => from_group("Hope", pallet(id, "tents")))
  expect order_for(tents) == "R1 H1 H2 R2"
}

test "what was passed over isn't chosen again" {
  var loading = Loading(request_for([truck("T", 100, 1)], [water("A"), water("B", "Brill")]))
  var queue = Queue(loading)
  expect loading.load(1, 0)
  expect queue.next(loading)?.item == 0

  queue.pass_over(0)
  expect queue.next(loading) is none
}
