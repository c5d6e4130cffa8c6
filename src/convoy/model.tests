// A slow model of the planner, which is written from the rules in README.md and NOTES.md and calls
// none of the planning code. It tries every arrangement of the cargo, so it only suits small
// convoys.
import ./convoy { OwnItem, Pallet, Plan, Reason, Request, Road, Run, Stop, Town, Truck }

// The model knows only these essentials, and takes it that towns list them in this order.
pub const essential_names: List<Text> = ["water", "food"]

pub fn places_of(request: Request) -> List<Text> {
  request.towns.map(town => Text(town.name)) + ["Base"]
}

// Returns the least minutes for each pair of places that the truck has a way between.
fn quickest_ways(request: Request, roads: [Road], truck: Truck) -> Map<(Text, Text), Int> {
  open =
    places_of(request).filter(place => place == "Base" or truck.reaches.has(convoy.Name(place)))
  var ways = Map.of(open, place => ((place, place), 0))
  for road in roads {
    if open.has(road.from) and open.has(road.to) {
      ways[(road.from, road.to)] = Int(road.minutes)
      ways[(road.to, road.from)] = Int(road.minutes)
    }
  }

  for via in open {
    for from in open {
      for to in open {
        (some(first), some(second)) = (ways.get((from, via)), ways.get((via, to))) else continue
        total = first + second
        ways[(from, to)] = min(total, ways.get((from, to)) else total)
      }
    }
  }

  ways
}

fn can_reach(request: Request, truck: Truck, town: convoy.Name) -> Bool {
  roads = request.roads else return truck.reaches.has(town)
  quickest_ways(request, roads, truck).has(("Base", town))
}

// Lists every order, beginning with those that keep the earliest towns first.
fn orders_of(towns: [Text]) -> List<List<Text>> {
  if towns.is_empty() { return [[]] }
  towns.flat_map(
    first => orders_of(towns.filter(town => town != first)).map(rest => [first] + rest)
  )
}

// Returns none if there are no roads. The truck has to reach the load's towns.
pub fn model_run(request: Request, truck: Truck, load: [Pallet]) -> Run? {
  ways = quickest_ways(request, try request.roads, truck)
  per_stop = try truck.minutes_per_stop
  towns = places_of(request).filter(town => load.any(pallet => pallet.town == town))
  var runs = List<Run>()
  for order in orders_of(towns) {
    var minutes = 0, here = "Base", stops = List<Stop>()
    for town in order {
      minutes += ways.get((here, town)) else panic("the truck reaches the town")
      pallet_ids = load.filter(pallet => pallet.town == town).map(pallet => Text(pallet.id))
      stops.push(Stop { town, arrives: minutes, pallet_ids })
      minutes += per_stop
      here = town
    }

    minutes += ways.get((here, "Base")) else panic("the truck reaches the town")
    runs.push(Run { minutes, stops })
  }

  runs.min_by(run => (run.minutes, run.stops.sum(stop => stop.arrives)))
}

fn can_finish(request: Request, truck: Truck, load: [Pallet]) -> Bool {
  (some(max_stops), some(max_minutes)) = (truck.max_stops, truck.max_minutes) else return true
  Set.of(load.map(pallet => pallet.town)).size <= max_stops
    and model_run(request, truck, load) is some(run)
    and run.minutes <= max_minutes
}

pub fn own_items(truck: Truck) -> List<OwnItem> { truck.own_load else [] }
pub fn kg_left(truck: Truck) -> Int { truck.max_kg - own_items(truck).sum(item => Int(item.kg)) }

pub fn spaces_left(truck: Truck) -> Int {
  truck.max_pallets - own_items(truck).sum(item => Int(item.spaces))
}

pub fn has_room(truck: Truck, load: [Pallet]) -> Bool {
  load.sum(pallet => Int(pallet.kg)) <= kg_left(truck) and load.size <= spaces_left(truck)
}

fn is_compatible(request: Request, load: [Pallet]) -> Bool {
  load.all(a => load.all(b => not request.incompatible.has((a.goods, b.goods))))
}

pub fn is_compatible_on(request: Request, truck: Truck, load: [Pallet]) -> Bool {
  aboard = own_items(truck).map(item => item.goods) + load.map(pallet => pallet.goods)
  not request.incompatible.any(((first, second)) => aboard.has(first) and aboard.has(second))
}

pub fn is_allowed(request: Request, truck: Truck, load: [Pallet]) -> Bool {
  has_room(truck, load)
    and is_compatible_on(request, truck, load)
    and load.all(pallet => can_reach(request, truck, pallet.town))
    and can_finish(request, truck, load)
}

pub fn unit_of(request: Request, pallet: Pallet) -> List<Pallet> {
  request.pallets.filter(
    other => other.id == pallet.id or (other.set is not none and other.set == pallet.set)
  )
}

// Says whether there's any way at all to add these units to the trucks' loads.
fn can_add(request: Request, units: [List<Pallet>], loads: [List<Pallet>]) -> Bool {
  unit = units.last() else return true
  for at, truck in request.trucks {
    var tried = copy loads
    tried[at].extend(unit)
    if is_allowed(request, truck, tried[at]) and can_add(request, units[..units.size - 1], tried) {
      return true
    }
  }

  false
}

pub fn delivered(load: [Pallet], town: Str, essential: Str) -> F64 {
  load
    .filter(pallet => pallet.town == town)
    .sum(pallet => F64(pallet.supplies.get(essential) else 0))
}

// The figures are small whole numbers, so floats keep their ratios' order and ties.
pub fn days_with(load: [Pallet], town: Town, name: Str) -> F64? {
  essential = try town.essentials.get(name)
  daily_use = F64(essential.daily_use_per_person) * F64(town.population)
  if daily_use == 0.0 { return none }
  (F64(essential.stock) + delivered(load, town.name, name)) / daily_use
}

// The lowest rank goes first: days, population, the need's place, yield, and the group's weight.
fn rank(request: Request, aboard: [Pallet], unit: [Pallet]) -> (F64, Int, Int, F64, Int) {
  group_kg = unit
      .map(
        pallet => aboard
          .filter(other => other.aid_group == pallet.aid_group)
          .sum(other => Int(other.kg))
      )
      .min()
    else panic("a unit has a pallet")
  spaces = request.trucks.sum(spaces_left)
  kg_per_space = if spaces == 0 { 0 } else { request.trucks.sum(kg_left) / spaces }
  room = max(unit.sum(pallet => Int(pallet.kg)), unit.size * kg_per_space)

  var lowest = (F64.infinity(), 0, 0, 0.0, group_kg), place = 0
  for town in request.towns {
    for essential in essential_names {
      place += 1
      amount = delivered(unit, town.name, essential)
      if amount > 0.0 and days_with(aboard, town, essential) is some(days) {
        for_need = (days, -Int(town.population), place, -amount / F64(room), group_kg)
        if for_need < lowest { lowest = for_need }
      }
    }
  }

  lowest
}

// Returns the ids of what's chosen at each turn.
pub fn model_turns(request: Request) -> List<List<Text>> {
  var waiting = List<List<Pallet>>(), chosen = List<List<Pallet>>(), aboard = List<Pallet>()
  for pallet in request.pallets { _ = waiting.push_unique(unit_of(request, pallet)) }

  empty = List.filled(request.trucks.size, List<Pallet>())
  while waiting.find_min_by(unit => rank(request, aboard, unit)) is some(at) {
    unit = waiting.remove(at)
    if can_add(request, chosen + [unit], empty) {
      aboard.extend(unit)
      chosen.push(unit)
    }
  }

  chosen.map(unit => unit.map(pallet => Text(pallet.id)))
}

pub fn model_reason(request: Request, plan: Plan, unit: [Pallet]) -> Reason {
  reaching = plan.manifests.filter(manifest => can_reach(request, manifest.truck, unit[0].town))
  if reaching.is_empty() { return :unreachable }
  if not is_compatible(request, unit) { return :incompatible_set }
  if reaching.all(manifest => not has_room(manifest.truck, unit)) { return :too_big }
  able = reaching
    .map(manifest => manifest.truck)
    .filter(truck => has_room(truck, unit) and can_finish(request, truck, unit))
  if able.is_empty() { return :too_far }
  if able.all(truck => not is_compatible_on(request, truck, unit)) { return :incompatible_own_load }

  for manifest in reaching {
    load = manifest.pallets + unit
    if has_room(manifest.truck, load) and is_compatible_on(request, manifest.truck, load) {
      return :run_full
    }
  }

  if reaching.all(manifest => not has_room(manifest.truck, manifest.pallets + unit)) {
    return :no_room
  }

  :incompatible_load
}
