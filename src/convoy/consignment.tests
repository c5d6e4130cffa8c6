import ./samples { ids, in_set, pallet, water }

test "a set is gathered into one consignment, at its first pallet" {
  consignments = group([
    water("W1"),
    in_set("well", pallet("P", "pump", kg: 400)),
    water("W2"),
    in_set("well", pallet("H", "hoses", kg: 50)),
  ])

  expect consignments.map(consignment => ids(consignment.pallets)) == ["W1", "P H", "W2"]
  expect consignments.map(consignment => consignment.kg) == [100, 450, 100]
}

test "a pallet doesn't join a set that's named like it" {
  pallets = [water("well"), in_set("well", water("A")), in_set("well", water("B"))]
  expect group(pallets).map(consignment => ids(consignment.pallets)) == ["well", "A B"]
}
