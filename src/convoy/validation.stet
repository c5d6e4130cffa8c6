// Refuses a request whose parts don't agree. Most of these are typing mistakes that would otherwise
// give a plan that looks right, with a set split or a town passed over.
import ./problem { Problem }
import ./request { Essential, Pallet, Request, Road, Town, Truck, most_stops }
import ./rules { times_listed }
import ./validity {
  bare_letters, forgets_no_supplies, has_destination, has_distinct_names, has_proper_essentials,
  has_proper_own_load, has_proper_roads, has_proper_sets, has_run_limits, has_small_figures,
  is_valid, is_valid_for_runs, names_only_what_is_listed, spells_each_set_one_way,
}

pub fn validate(request: Request) fails Problem {
  claim succeeds == is_valid(request)
  claim if succeeds {
    every pallet in request.pallets { times_listed(request.pallets, pallet.id) == 1 }
  }

  goods = distinct_names("goods", request.goods.map(name => name))
  towns = distinct_names("town", request.towns.map(town => town.name))
  _ = distinct_names("truck", request.trucks.map(truck => truck.name))
  _ = distinct_names("pallet", request.pallets.map(pallet => pallet.id))

  for (first, second) in request.incompatible {
    if not goods.has(first) { fail :unknown_goods("an incompatible pair", first) }
    if not goods.has(second) { fail :unknown_goods("an incompatible pair", second) }
    if first == second { fail :incompatible_with_itself(first) }
  }

  for truck in request.trucks {
    for town in truck.reaches {
      if not towns.has(town) { fail :unknown_town("truck '{truck.name}'", town) }
    }
  }

  for pallet in request.pallets {
    if not goods.has(pallet.goods) { fail :unknown_goods("pallet '{pallet.id}'", pallet.goods) }
    validate_destination(pallet, request.towns)
  }

  // Without this step, the proof only just finishes.
  prove has_distinct_names(request) and names_only_what_is_listed(request)
  validate_set_spellings(request.pallets)
  validate_sets(request.pallets)
  validate_essentials(request.towns, request.pallets)
  validate_for_runs(request)
  for truck in request.trucks { validate_own_load(request, truck) }
  validate_supplies(request.pallets, request.towns)
}

fn distinct_names(kind: Str, names: [Text]) -> Set<Text> fails Problem {
  claim succeeds == names.all_distinct(name => name)
  claim if succeeds {
    every name: Text { result.has(name) == names.has(name) }
  }

  claim if succeeds {
    every name in names { names.count_of(name) == 1 }
  }

  var seen = Set<Text>()
  for name in names {
    if not seen.add(name) { fail :repeated(kind, name) }
  }

  seen
}

fn validate_destination(pallet: Pallet, towns: [Town]) fails Problem {
  claim if towns.all_distinct(town => town.name) { succeeds == has_destination(pallet, towns) }

  town = towns.first_where(each_town => each_town.name == pallet.town)
    else fail :unknown_town("pallet '{pallet.id}'", pallet.town)
  for essential, _ in pallet.supplies {
    if not town.essentials.has(essential) {
      fail :unknown_essential(pallet.id, town.name, essential)
    }
  }
}

fn validate_supplies(pallets: [Pallet], towns: [Town]) fails Problem {
  claim succeeds == forgets_no_supplies(pallets, towns)

  for pallet in pallets {
    if pallet.supplies.has(pallet.goods) { continue }
    if towns.any(town => town.name == pallet.town and town.essentials.has(pallet.goods)) {
      fail :missing_supplies(pallet.id, pallet.town, pallet.goods)
    }
  }
}

fn validate_set_spellings(pallets: [Pallet]) fails Problem {
  claim succeeds == spells_each_set_one_way(pallets)

  var spellings = Map<(Text, List<Char>), Text>()
  for at, pallet in pallets {
    invariant every done in pallets[..at] {
      if done.set is some(name) { spellings.get((done.town, bare_letters(name))) == name }
    }

    invariant every key, name in spellings {
      key.1 == bare_letters(name)
        and any done in pallets[..at] { done.town == key.0 and done.set == name }
    }

    set = pallet.set else continue
    first = spellings.get_or_insert((pallet.town, bare_letters(set)), set)
    if first != set { fail :set_spelled_twice(pallet.town, first, set) }
  }
}

fn validate_sets(pallets: [Pallet]) fails Problem {
  claim succeeds == has_proper_sets(pallets)

  for name, members in pallets.group_by(pallet => pallet.set) {
    set = name else continue
    if members.size == 1 { fail :set_of_one(set) }
    if members.any(pallet => pallet.town != members[0].town) { fail :set_for_two_towns(set) }
  }
}

fn validate_essentials(towns: [Town], pallets: [Pallet]) fails Problem {
  claim succeeds == has_proper_essentials(towns, pallets)

  for town in towns {
    for name, essential in town.essentials {
      if name.is_blank() { fail :blank_essential(town.name) }
      if not is_computable(town, name, essential, pallets) { fail :too_large(town.name, name) }
    }
  }
}

// Says whether the town's daily use, its stock and its days of supply (in hundredths) each fit in
// 64 bits, even if all that's requested for it arrives.
fn is_computable(town: Town, name: Str, essential: Essential, pallets: [Pallet]) -> Bool {
  claim result == has_small_figures(town, name, essential, pallets)

  daily_use = essential.daily_use_per_person.units.checked_mul(town.population) else return false
  var stock = essential.stock.units
  for pallet in pallets {
    stock = stock.checked_add(pallet.amount_for(town.name, name).units) else return false
  }

  daily_use == 0 or stock.mul_div(100, daily_use, :down) is not none
}

fn validate_for_runs(request: Request) fails Problem {
  claim succeeds == is_valid_for_runs(request)

  depot = request.depot else {
    if request.roads is not none { fail :missing_for_runs("the roads", "depot") }
    for truck in request.trucks {
      if (truck.max_stops else truck.max_minutes else truck.minutes_per_stop) is not none {
        fail :missing_for_runs("truck '{truck.name}'", "roads")
      }
    }

    return
  }

  roads = request.roads else fail :missing_for_runs("the depot '{depot}'", "roads")
  if request.towns.any(town => town.name == depot) { fail :depot_is_a_town(depot) }
  validate_roads(roads, depot, request.towns)
  for truck in request.trucks { validate_run_limits(truck) }
}

fn validate_run_limits(truck: Truck) fails Problem {
  claim succeeds == has_run_limits(truck)

  owner = "truck '{truck.name}'"
  stops = truck.max_stops else fail :missing_for_runs(owner, "max_stops")
  if not (1 <= stops <= most_stops) { fail :stops_out_of_range(truck.name) }
  if truck.max_minutes is none { fail :missing_for_runs(owner, "max_minutes") }
  if truck.minutes_per_stop is none { fail :missing_for_runs(owner, "minutes_per_stop") }
}

fn validate_roads(roads: [Road], depot: Text, towns: [Town]) fails Problem {
  claim succeeds == has_proper_roads(roads, depot, towns)

  var places = Set.of(towns.map(town => Text(town.name))), joined = Set<(Text, Text)>()
  places.add(depot)
  for at, road in roads {
    invariant has_proper_roads(roads[..at], depot, towns)
    invariant every a: Text, b: Text {
      joined.has((a, b)) == any earlier in 0..at { roads[earlier].joins(a, b) }
    }

    if not places.has(road.from) { fail :unknown_place(road, road.from) }
    if not places.has(road.to) { fail :unknown_place(road, road.to) }
    if road.from == road.to { fail :road_to_itself(road) }
    if road.minutes == 0 { fail :road_takes_no_time(road) }
    if not joined.add((road.from, road.to)) { fail :repeated_road(road) }
    joined.add((road.to, road.from))
  }
}

fn validate_own_load(request: Request, truck: Truck) fails Problem {
  claim succeeds == has_proper_own_load(request, truck)

  for item in truck.own_items() {
    if not request.goods.has(item.goods) {
      fail :unknown_goods("the own load of truck '{truck.name}'", item.goods)
    }
  }

  kg = truck.own_kg()
  if kg > truck.max_kg { fail :own_load_too_heavy(truck.name, kg) }
  spaces = truck.own_spaces()
  if spaces > truck.max_pallets { fail :own_load_too_bulky(truck.name, spaces) }
  for (first, second) in request.incompatible {
    if truck.has_own_goods(first) and truck.has_own_goods(second) {
      fail :incompatible_own_load(truck.name, first, second)
    }
  }
}
