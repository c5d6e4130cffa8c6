import ./reasons { Reason }
import ./request { Amount, Essential, Kilograms, Pallet, Town, Truck }
import ./runs { Run, Stop }
import ./samples {
  carrying, ids, in_set, limited, pallet, request_for, town, truck, water, with_roads,
}

fn deferred_for(trucks: [Truck], pallets: [Pallet]) -> List<(Text, Reason)> {
  plan(request_for(trucks, pallets)).deferred.map(left => (left.pallet.id, left.reason))
}

test "the lowest town fills the truck before a better supplied one gets any" {
  pallets = [water("B", "Brill"), water("A1"), water("A2")]
  result = plan(request_for([truck("T", 900, 2)], pallets))
  expect result.manifests.map(manifest => (ids(manifest.pallets), manifest.kg)) == [("A1 A2", 200)]
  expect result.deferred == [Deferred { pallet: pallets[0], reason: :no_room }]
  expect result.supply == [
    Supply { town: "Arden", essential: "water", delivered: 200, days_before: 1, days_after: 3 },
    Supply { town: "Brill", essential: "water", delivered: 0, days_before: 3, days_after: 3 },
  ]
  expect result.turns.map(turn => (turn.pallet_ids.join(" "), turn.shortage?.days_left))
    == [("A1", 1), ("A2", 2)]
}

test "a town that can't be helped doesn't hold up the rest" {
  expect deferred_for([truck("T", 900, 2, "Brill")], [water("A"), water("B", "Brill")])
    == [("A", :unreachable)]
}

test "a set that doesn't fit stays behind whole, and smaller cargo takes the room" {
  well = [in_set("well", pallet("P", "pump")), in_set("well", pallet("H", "hoses"))]
  expect deferred_for([truck("T", 900, 2)], [water("W")] + well + [pallet("X", "tents")])
    == [("P", :no_room), ("H", :no_room)]
}

fn essentials(listed: [(Text, Amount, Amount)]) -> Map<Text, Essential> {
  Map.of(
    listed,
    ((name, stock, daily_use_per_person)) => (name, Essential { stock, daily_use_per_person }),
  )
}

fn by_weight(id: Str, essential: Str, kg: Kilograms, to: Str) -> Pallet {
  Pallet {
    ..pallet(id, essential, kg, to),
    supplies: Map.of_pairs([(Text(essential), Amount(Int(kg)))]),
  }
}

test "two heavy pallets trade trucks to make room for a very light one" {
  result = plan(Request {
    goods: ["medicine", "water", "food"],
    towns: [
      Town { name: "Arden", population: 100, essentials: essentials([("medicine", 20, 0.1)]) },
      Town {
        name: "Brill",
        population: 400,
        essentials: essentials([("water", 0, 3), ("food", 300, 0.5)]),
      },
    ],
    trucks: [truck("Van", 1000, 3), truck("Flatbed", 3000, 1)],
    pallets: [
      by_weight("M", "medicine", 35, "Arden"),
      by_weight("W", "water", 975, "Brill"),
      by_weight("F", "food", 735, "Brill"),
    ],
  })

  expect result.manifests.map(manifest => ids(manifest.pallets)) == ["M F", "W"]
  expect result.deferred.is_empty()
}

// The arrangement has the tents and A, but not B, which is more urgent than the tents and now fits.
test "a reload stops where cargo that was passed over has room after all" {
  pallets = [water("A"), water("B", "Brill"), pallet("X", "tents")]
  empty = Draft(request_for([truck("T1", 900, 1), truck("T2", 900, 1)], pallets))
  reloaded = reload(empty, [[2], [0]])
  expect reloaded.turns.map(turn => turn.pallet_ids.join(" ")) == ["A"]
  expect reloaded.next()?.item == 1
}

// With three trucks, every arrangement of the water is tried. Two idle ones make too many for that.
// Then the search misses the room for B4, and comes upon it while it looks for room for the tents.
test "water isn't left behind when it could ride in place of tents" {
  idle = List.filled_by(each(0, 2), at => truck("Idle{at}", 0, 0))
  trucks = [truck("T1", 3000, 8), truck("T2", 2000, 3), truck("T3", 4000, 3)] + idle
  pallets = [
    water("B1", "Brill", 920),
    water("B2", "Brill", 710),
    water("A1", "Arden", 400),
    water("A2", "Arden", 780),
    pallet("X", "tents", 1020, "Brill"),
    water("B3", "Brill", 980),
    water("A3", "Arden", 270),
    water("B4", "Brill", 1100),
    water("B5", "Brill", 470),
    water("B6", "Brill", 710),
    water("A4", "Arden", 1060),
    water("A5", "Arden", 250),
    water("A6", "Arden", 460),
  ]

  towns = [town("Arden", 0), town("Brill", 2000)]
  result = plan(Request { ..request_for(trucks, pallets), towns })
  expect result.deferred.map(left => left.pallet.id) == ["X"]
}

test "a set isn't spread over two trucks" {
  well = [in_set("well", pallet("P", "pump")), in_set("well", pallet("H", "hoses"))]
  expect deferred_for([truck("T1", 900, 1), truck("T2", 900, 1)], well)
    == [("P", :too_big), ("H", :too_big)]
}

test "a pallet is too big if no truck that reaches its town could carry it" {
  trucks = [truck("small", 99, 9, "Arden"), truck("large", 900, 9, "Brill")]
  expect deferred_for(trucks, [water("W")]) == [("W", :too_big)]
}

test "incompatible goods are deferred, whether in one set or already aboard" {
  trucks = [truck("T", 900, 9)]
  expect deferred_for(trucks, [pallet("F", "fuel"), water("W")]) == [("F", :incompatible_load)]
  expect deferred_for(trucks, [in_set("camp", pallet("F", "fuel")), in_set("camp", water("W"))])
    == [("F", :incompatible_set), ("W", :incompatible_set)]
}

test "there may be no trucks, or no pallets" {
  expect deferred_for([], [water("W")]) == [("W", :unreachable)]
  expect deferred_for([truck("T", 0, 0)], [water("W")]) == [("W", :too_big)]
  expect plan(request_for([truck("T", 900, 9)], [])).manifests[0].pallets.is_empty()
}

test "a request with a mistake gets no plan" {
  expect plan(request_for([], [water("W"), water("W")])) fails :repeated("pallet", "W")
}

// The claims say nothing of a call that panics, as one would if a sum overflowed.
test "the largest weights and amounts get a plan, even when a search fails" {
  most_kg: Kilograms = u32.max_value()
  supplies: Map<Text, Amount> = Map.of_pairs([("water", 2_000_000_000_000)])
  heavy = ["A", "B", "C"].map(id => Pallet { ..water(id, kg: most_kg - 1), supplies })
  light = Pallet { ..water("L", kg: 1), supplies }
  giant = List.filled_by(300, at => in_set("giant", pallet("G{at}", "tents", most_kg)))
  spaces = each(2, u32.max_value())
  trucks = [
    truck("T1", most_kg, spaces),
    truck("T2", most_kg, spaces),
    truck("T3", most_kg, spaces, "Brill"),
  ]

  deferred = deferred_for(trucks, heavy + [light] + giant)
  expect deferred[0] == ("C", :no_room)
  expect deferred[1..] == giant.map(member => (Text(member.id), Reason.too_big))
}

test "with roads, each manifest has a run, and the lowest town gets the only stop" {
  trucks = [limited(truck("T", 900, 9), 1, 100, 15), limited(truck("Idle", 1, 1), 1, 100, 15)]
  request = request_for(trucks, [water("B", "Brill"), water("A")])
  result = plan(with_roads(request, "Base Arden 30, Base Brill 10"))
  expect result.manifests[0].run
    == Run { minutes: 75, stops: [Stop { town: "Arden", arrives: 30, pallet_ids: ["A"] }] }
  expect result.manifests[1].run == Run { minutes: 0, stops: [] }
  expect plan(request_for([truck("T", 900, 9)], [water("A")])).manifests[0].run is none
}

// Arden is 30 minutes out, and Brill is 50.
fn reasons_on_roads(trucks: [Truck], pallets: [Pallet]) -> List<Reason> {
  request = with_roads(request_for(trucks, pallets), "Base Arden 30, Base Brill 50")
  plan(request).deferred.map(left => left.reason)
}

test "a town is too far if no truck that's big enough has time to go there alone" {
  trucks = [limited(truck("Van", 99, 9), 1, 900), limited(truck("Lorry", 900, 9), 1, 109, 10)]
  expect reasons_on_roads(trucks, [water("B", "Brill")]) == [:too_far]
  expect reasons_on_roads(trucks, [water("B", "Brill", 901)]) == [:too_big]
  expect reasons_on_roads([limited(trucks[1], 1, 110, 10)], [water("B", "Brill")]).is_empty()
}

test "a run is only blamed where a truck has room and no incompatible goods" {
  lorry = each(limited(truck("T", 900, 9), 1, 900), limited(truck("T", 900, 9), 2, 159))
  for_brill = [
    water("B", "Brill"),
    pallet("F", "fuel", to: "Brill"),
    pallet("X", "tents", 801, "Brill"),
  ]
  expect reasons_on_roads([lorry], [water("A")] + for_brill)
    == [:run_full, :incompatible_load, :no_room]
}

test "a run is blamed if the only truck with room could never get there in time" {
  trucks = [limited(truck("Van", 900, 1), 1, 900), limited(truck("Lorry", 900, 9), 1, 99)]
  expect reasons_on_roads(trucks, [water("B1", "Brill"), water("B2", "Brill")]) == [:run_full]
}

test "the longest roads and stops get a plan" {
  most = u32.max_value()
  roads = "Base Arden {most / 2}, Arden Brill {most}"
  trucks = [
    limited(truck("Slow", 900, 9), 6, most, most),
    limited(truck("Quick", 900, 9), 6, most, 1),
  ]
  result = plan(with_roads(request_for(trucks, [water("A"), water("B", "Brill")]), roads))
  expect result.manifests.map(manifest => manifest.run?.minutes) == [0, Int(most)]
  expect result.deferred.map(left => left.reason) == [:too_far]
}

test "cargo gets what an own load leaves, and the manifest weighs both" {
  lorry = carrying(truck("T", 900, 4), "pump 300 0, pump 200 2")
  pallets = [
    water("A1", kg: 300),
    water("A2", kg: 401),
    pallet("X1", "tents", 101),
    pallet("X2", "tents"),
  ]
  result = plan(request_for([lorry], pallets))
  expect result.manifests.map(manifest => (ids(manifest.pallets), manifest.kg)) == [("A1 X2", 900)]
  expect result.deferred.map(left => left.reason) == [:too_big, :no_room]

  well = ["P1", "P2", "P3"].map(id => in_set("well", pallet(id, "pump")))
  expect deferred_for([lorry], well[..2] + [pallet("X", "tents")]) == [("X", :no_room)]
  expect deferred_for([lorry], well) == [("P1", :too_big), ("P2", :too_big), ("P3", :too_big)]
}

test "a truck's own water supplies no town, and may fill the truck" {
  most = u32.max_value()
  result =
    plan(request_for([carrying(truck("T", most, most), "water {most} {most}")], [water("W")]))
  expect result.manifests.map(manifest => (ids(manifest.pallets), manifest.kg)) == [("", Int(most))]
  expect result.deferred.map(left => left.reason) == [:too_big]
  expect result.supply.all(line => line.delivered == 0)
}

test "cargo doesn't ride with an own load that it's incompatible with" {
  (own, sent) = each(("fuel", "water"), ("water", "fuel"))
  lorry = carrying(truck("T", 900, 9), "pump 1 0, {own} 1 0")
  (alone, member) = (Pallet { ..water("A"), goods: sent }, Pallet { ..water("B"), goods: sent })
  camp = [in_set("camp", pallet("X", "tents")), in_set("camp", member)]
  expect deferred_for([lorry], [alone, pallet("Y", "tents")] + camp)
    == ["A", "X", "B"].map(id => (Text(id), Reason.incompatible_own_load))
}

test "an own load's goods don't make a town too far, or a run full" {
  lorry = limited(carrying(truck("Lorry", 900, 9), "fuel 1 0"), 1, 100)
  pallets = [pallet("X", "tents"), water("B", "Brill")]
  expect reasons_on_roads([lorry], pallets) == [:incompatible_own_load]
  expect reasons_on_roads([limited(lorry, 1, 99)], pallets) == [:too_far]
}

test "an own load isn't blamed if a truck without it could have taken the cargo" {
  lorry = carrying(truck("Lorry", 900, 9), "fuel 1 0")
  pallets = [water("A"), water("B", "Brill")]
  expect deferred_for([lorry, truck("Van", 900, 1)], pallets) == [("B", :incompatible_load)]

  unable = each(truck("Van", 900, 1, "Arden"), truck("Van", 99, 9))
  expect deferred_for([lorry, unable], pallets[1..]) == [("B", :incompatible_own_load)]
}
