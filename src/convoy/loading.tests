import ./samples { ids, in_set, limited, pallet, request_for, truck, water, with_roads }

test "a truck can be filled to the kilogram, and no further" {
  pallets = [water("A", kg: 400), water("B", kg: 101), water("C", kg: 100)]
  var loading = Loading(request_for([truck("T", 500, 9)], pallets))
  expect loading.load(0, 0)
  expect not loading.load(1, 0)
  expect loading.load(2, 0)
  expect ids(loading.pallets_on(0)) == "A C" and loading.spare_kg(0) == 0
}

test "a set needs a pallet space for each of its pallets" {
  pallets = [water("W"), in_set("well", pallet("P", "pump")), in_set("well", pallet("H", "hoses"))]
  request = request_for([truck("T", 900, 2)], pallets)
  var loading = Loading(request)
  expect loading.load(0, 0)
  expect not loading.load(1, 0)

  loading = Loading(request)
  expect loading.load(1, 0)
  expect ids(loading.pallets_on(0)) == "P H" and loading.spare_pallets(0) == 0
}

test "incompatible goods don't share a truck, whichever is loaded first" {
  first = each(0, 1)
  second = 1 - first
  trucks = [truck("T1", 900, 9), truck("T2", 900, 9)]
  var loading = Loading(request_for(trucks, [water("W"), pallet("F", "fuel")]))
  expect loading.load(first, 0)
  expect not loading.fits(second, 0) and loading.fits(second, 1)
}

test "a set whose own goods are incompatible fits nowhere" {
  pallets = [in_set("camp", water("W")), in_set("camp", pallet("F", "fuel"))]
  expect not Loading(request_for([truck("T", 900, 9)], pallets)).fits_somewhere(0)
}

test "a truck only takes cargo for a town that it reaches" {
  trucks = [truck("T1", 900, 9, "Arden"), truck("T2", 900, 9, "Brill")]
  loading = Loading(request_for(trucks, [water("W", "Brill")]))
  expect not loading.fits(0, 0) and loading.fits(0, 1) and loading.fits_somewhere(0)
}

test "a truck with no stop or time left only takes more for the towns that it stops at" {
  lorry = each(limited(truck("T", 900, 9), 1, 100, 10), limited(truck("T", 900, 9), 2, 99, 10))
  pallets = [water("A1"), water("B", "Brill"), water("A2")]
  var loading = Loading(with_roads(request_for([lorry], pallets), "Base Arden 30, Base Brill 10"))
  expect loading.fits(1, 0) and loading.load(0, 0)
  expect not loading.load(1, 0)
  expect loading.load(2, 0)
}

test "a truck doesn't reach a town that lies behind one that it can't reach" {
  trucks = [truck("T1", 900, 9, "Brill"), truck("T2", 900, 9)].map(plain => limited(plain, 1, 100))
  request = with_roads(request_for(trucks, [water("W", "Brill")]), "Base Arden 5, Arden Brill 5")
  loading = Loading(request)
  expect not loading.reaches(0, 0) and not loading.fits(0, 0) and loading.fits(0, 1)
}
