import ./samples { ids, in_set, pallet, request_for, truck, water }

test "a truck can be filled to the kilogram, and no further" {
  pallets = [water("A", kg: 400), water("B", kg: 101), water("C", kg: 100)]
  var loading = Loading(request_for([truck("T", 500, 9)], pallets))
  expect loading.load(0, 0)
  expect not loading.load(1, 0)
  expect loading.load(2, 0)
  expect ids(loading.pallets_on(0)) == "A C" and loading.spare_kg(0) == 0
}

test "a set needs a pallet space for each of its pallets" {
  pallets = [water("W"), in_set("well", pallet("P", "pump")), in_set("well", pallet("H", "hoses"))]
  request = request_for([truck("T", 900, 2)], pallets)
  var loading = Loading(request)
  expect loading.load(0, 0)
  expect not loading.load(1, 0)

  loading = Loading(request)
  expect loading.load(1, 0)
  expect ids(loading.pallets_on(0)) == "P H" and loading.spare_pallets(0) == 0
}

test "incompatible goods don't share a truck, whichever is loaded first" {
  first = each(0, 1)
  second = 1 - first
  trucks = [truck("T1", 900, 9), truck("T2", 900, 9)]
  var loading = Loading(request_for(trucks, [water("W"), pallet("F", "fuel")]))
  expect loading.load(first, 0)
  expect not loading.fits(second, 0) and loading.fits(second, 1)
}

test "a set whose own goods are incompatible fits nowhere" {
  pallets = [in_set("camp", water("W")), in_set("camp", pallet("F", "fuel"))]
  expect not Loading(request_for([truck("T", 900, 9)], pallets)).fits_somewhere(0)
}

test "a truck only takes cargo for a town that it reaches" {
  trucks = [truck("T1", 900, 9, "Arden"), truck("T2", 900, 9, "Brill")]
  loading = Loading(request_for(trucks, [water("W", "Brill")]))
  expect not loading.fits(0, 0) and loading.fits(0, 1) and loading.fits_somewhere(0)
}
