// Checks that each truck keeps its rules before any cargo is loaded.

part of validation

fn validate_own_loads(request: Request) fails Problem {
  claim succeeds == every truck in request.trucks { has_proper_own_load(request, truck) }

  for truck in request.trucks { validate_own_load(request, truck) }
}

fn validate_own_load(request: Request, truck: Truck) fails Problem {
  claim succeeds == has_proper_own_load(request, truck)

  for item in truck.own_items() {
    if not request.goods.has(item.goods) {
      fail :unknown_goods("the own load of truck '{truck.name}'", item.goods)
    }
  }

  kg = truck.own_kg()
  if kg > truck.max_kg { fail :own_load_too_heavy(truck.name, kg) }
  spaces = truck.own_spaces()
  if spaces > truck.max_pallets { fail :own_load_too_bulky(truck.name, spaces) }
  for (first, second) in request.incompatible {
    if truck.has_own_goods(first) and truck.has_own_goods(second) {
      fail :incompatible_own_load(truck.name, first, second)
    }
  }
}
