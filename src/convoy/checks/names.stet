// Checks that no name is listed twice, and that every name that's used is listed.

part of validation

fn validate_names(request: Request) fails Problem {
  claim succeeds == (has_distinct_names(request) and names_only_what_is_listed(request))
  claim if succeeds {
    every pallet in request.pallets { times_listed(request.pallets, pallet.id) == 1 }
  }

  goods = distinct_names("goods", request.goods.map(name => name))
  towns = distinct_names("town", request.towns.map(town => town.name))
  _ = distinct_names("truck", request.trucks.map(truck => truck.name))
  _ = distinct_names("pallet", request.pallets.map(pallet => pallet.id))

  for (first, second) in request.incompatible {
    if not goods.has(first) { fail :unknown_goods("an incompatible pair", first) }
    if not goods.has(second) { fail :unknown_goods("an incompatible pair", second) }
    if first == second { fail :incompatible_with_itself(first) }
  }

  for truck in request.trucks {
    for town in truck.reaches {
      if not towns.has(town) { fail :unknown_town("truck '{truck.name}'", town) }
    }
  }

  for pallet in request.pallets {
    if not goods.has(pallet.goods) { fail :unknown_goods("pallet '{pallet.id}'", pallet.goods) }
    validate_destination(pallet, request.towns)
  }
}

fn distinct_names(kind: Str, names: [Text]) -> Set<Text> fails Problem {
  claim succeeds == names.all_distinct(name => name)
  claim if succeeds {
    every name: Text { result.has(name) == names.has(name) }
  }

  claim if succeeds {
    every name in names { names.count_of(name) == 1 }
  }

  var seen = Set<Text>()
  for name in names {
    if not seen.add(name) { fail :repeated(kind, name) }
  }

  seen
}

fn validate_destination(pallet: Pallet, towns: [Town]) fails Problem {
  claim if towns.all_distinct(town => town.name) { succeeds == has_destination(pallet, towns) }

  town = towns.first_where(each_town => each_town.name == pallet.town)
    else fail :unknown_town("pallet '{pallet.id}'", pallet.town)
  for essential, _ in pallet.supplies {
    if not town.essentials.has(essential) {
      fail :unknown_essential(pallet.id, town.name, essential)
    }
  }
}
