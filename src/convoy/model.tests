// Compares whole plans with a slow model, which is written from the rules in NOTES.md and calls
// none of the planning code. It tries every arrangement of the cargo, so it only suits small
// convoys.
import random
import ./convoy {
  Amount, Essential, Kilograms, OwnItem, Pallet, Plan, Reason, Request, Road, Run, Stop, Town,
  Truck,
}
import ./samples

const all_town_names: List<Text> = ["Arden", "Brill", "Corve", "Fenn", "Dunn", "Eyam", "Acle"]
const essential_names: List<Text> = ["water", "food"]
const goods_names: List<Text> = ["water", "food", "fuel", "chlorine"]

// The weights that a request's pallets are drawn from, and the step between its trucks' limits.
data Scale { pallet_kg: List<Kilograms>, truck_step_kg: Int }

const alike = Scale { pallet_kg: [100, 200, 300], truck_step_kg: 100 }
const mixed = Scale { pallet_kg: [1, 10, 35, 240, 735, 975], truck_step_kg: 250 }

// Draws from few values, so that ties, exact fits and clashes are common.
fn random_request(seed: Int, truck_count: Int, scale: Scale, town_count: Int = 3) -> Request {
  town_names = all_town_names[..town_count]
  var rng = random.new(seed), towns = List<Town>(), trucks = List<Truck>(), pallets = List<Pallet>()
  for name in town_names {
    var essentials = Map<Text, Essential>()
    for essential in essential_names {
      essentials[essential] = Essential {
        stock: Amount(10 * rng.below(4)),
        daily_use_per_person: Amount(rng.below(4)),
      }
    }

    towns.push(Town { name, population: u32(5 + 5 * rng.below(2)), essentials })
  }

  for at in 0..truck_count {
    reaches = town_names.filter(_ => rng.chance(0.75)).map(name => convoy.Name(name))
    trucks.push(Truck {
      name: "T{at}",
      max_kg: u32(scale.truck_step_kg * rng.below(10)),
      max_pallets: u32(1 + rng.below(4)),
      reaches,
    })
  }

  for number in 0..rng.below(14) {
    town = town_names[rng.below(town_count)]
    size = if rng.chance(0.2) { 2 + rng.below(2) } else { 1 }
    for member in 0..size {
      var supplies = Map<Text, Amount>()
      for essential in essential_names {
        if rng.chance(0.45) { supplies[essential] = Amount(10 * rng.below(4)) }
      }

      (aid_group, goods) = ("G{rng.below(2)}", goods_names[rng.below(4)])
      if essential_names.has(goods) and not supplies.has(goods) { supplies[goods] = 0 }
      pallets.push(Pallet {
        id: "P{number}.{member}",
        town,
        aid_group,
        goods,
        kg: scale.pallet_kg[rng.below(scale.pallet_kg.size)],
        supplies,
        set: if size > 1 { "S{number}" } else { none },
      })
    }
  }

  rng.shuffle(edit pallets)
  Request {
    goods: ["water", "food", "fuel", "chlorine"],
    incompatible: [("fuel", "food"), ("food", "chlorine")],
    towns,
    trucks,
    pallets,
  }
}

// Joins about half of the pairs of places, so that some towns are cut off or only reached through
// others. The minutes are few and round, so that runs often tie or end exactly at a limit.
fn with_random_roads(take request: Request, seed: Int) -> Request {
  var rng = random.new(~seed), roads = List<Road>()
  places = places_of(request)
  for at, a in places {
    for b in places[..at] {
      if rng.chance(0.4) { continue }
      (from, to) = if rng.chance(0.5) { (a, b) } else { (b, a) }
      roads.push(Road { from, to, minutes: u32(10 + 10 * rng.below(4)) })
    }
  }

  for edit truck in request.trucks {
    truck.max_stops = u32(1 + rng.below(3))
    truck.max_minutes = u32(40 + 10 * rng.below(14))
    truck.minutes_per_stop = u32(10 * rng.below(3))
  }

  Request { ..request, depot: "Base", roads }
}

fn random_request_with_roads(seed: Int, truck_count: Int, scale: Scale) -> Request {
  with_random_roads(random_request(seed, truck_count, scale, 3 + seed.floor_mod(3)), seed)
}

// Gives most trucks up to three items, which may leave no room for cargo.
fn with_random_own_loads(take request: Request, seed: Int, scale: Scale) -> Request {
  var rng = random.new(seed ^ 1)
  for at in 0..request.trucks.size {
    if rng.chance(0.2) { continue }
    var truck = Truck { ..request.trucks[at], own_load: [] }
    for _ in 0..rng.below(4) {
      item = OwnItem {
        goods: goods_names[rng.below(4)],
        kg: scale.pallet_kg[rng.below(scale.pallet_kg.size)],
        spaces: u32(rng.below(3)),
      }

      loaded = Truck { ..truck, own_load: own_items(truck) + [item] }
      if has_room(loaded, []) and is_compatible_on(request, loaded, []) { truck = loaded }
    }

    request.trucks[at] = truck
  }

  request
}

// Every other one has roads.
fn random_request_with_own_loads(seed: Int, truck_count: Int, scale: Scale) -> Request {
  plain = random_request(seed, truck_count, scale)
  with_random_own_loads(
    if seed % 2 == 0 { plain } else { with_random_roads(plain, seed) },
    seed,
    scale,
  )
}

fn places_of(request: Request) -> List<Text> {
  request.towns.map(town => Text(town.name)) + ["Base"]
}

// Returns the least minutes for each pair of places that the truck has a way between.
fn quickest_ways(request: Request, roads: [Road], truck: Truck) -> Map<(Text, Text), Int> {
  open =
    places_of(request).filter(place => place == "Base" or truck.reaches.has(convoy.Name(place)))
  var ways = Map.of(open, place => ((place, place), 0))
  for road in roads {
    if open.has(road.from) and open.has(road.to) {
      ways[(road.from, road.to)] = Int(road.minutes)
      ways[(road.to, road.from)] = Int(road.minutes)
    }
  }

  for via in open {
    for from in open {
      for to in open {
        (some(first), some(second)) = (ways.get((from, via)), ways.get((via, to))) else continue
        total = first + second
        ways[(from, to)] = min(total, ways.get((from, to)) else total)
      }
    }
  }

  ways
}

fn can_reach(request: Request, truck: Truck, town: convoy.Name) -> Bool {
  roads = request.roads else return truck.reaches.has(town)
  quickest_ways(request, roads, truck).has(("Base", town))
}

// Lists every order, beginning with those that keep the earliest towns first.
fn orders_of(towns: [Text]) -> List<List<Text>> {
  if towns.is_empty() { return [[]] }
  towns.flat_map(
    first => orders_of(towns.filter(town => town != first)).map(rest => [first] + rest)
  )
}

// Returns none if there are no roads. The truck has to reach the load's towns.
fn model_run(request: Request, truck: Truck, load: [Pallet]) -> Run? {
  ways = quickest_ways(request, try request.roads, truck)
  per_stop = try truck.minutes_per_stop
  towns = places_of(request).filter(town => load.any(pallet => pallet.town == town))
  var runs = List<Run>()
  for order in orders_of(towns) {
    var minutes = 0, here = "Base", stops = List<Stop>()
    for town in order {
      minutes += ways.get((here, town)) else panic("the truck reaches the town")
      pallet_ids = load.filter(pallet => pallet.town == town).map(pallet => Text(pallet.id))
      stops.push(Stop { town, arrives: minutes, pallet_ids })
      minutes += per_stop
      here = town
    }

    minutes += ways.get((here, "Base")) else panic("the truck reaches the town")
    runs.push(Run { minutes, stops })
  }

  runs.min_by(run => (run.minutes, run.stops.sum(stop => stop.arrives)))
}

fn can_finish(request: Request, truck: Truck, load: [Pallet]) -> Bool {
  (some(max_stops), some(max_minutes)) = (truck.max_stops, truck.max_minutes) else return true
  Set.of(load.map(pallet => pallet.town)).size <= max_stops
    and model_run(request, truck, load) is some(run)
    and run.minutes <= max_minutes
}

fn own_items(truck: Truck) -> List<OwnItem> { truck.own_load else [] }
fn kg_left(truck: Truck) -> Int { truck.max_kg - own_items(truck).sum(item => Int(item.kg)) }

fn spaces_left(truck: Truck) -> Int {
  truck.max_pallets - own_items(truck).sum(item => Int(item.spaces))
}

fn has_room(truck: Truck, load: [Pallet]) -> Bool {
  load.sum(pallet => Int(pallet.kg)) <= kg_left(truck) and load.size <= spaces_left(truck)
}

fn is_compatible(request: Request, load: [Pallet]) -> Bool {
  load.all(a => load.all(b => not request.incompatible.has((a.goods, b.goods))))
}

fn is_compatible_on(request: Request, truck: Truck, load: [Pallet]) -> Bool {
  aboard = own_items(truck).map(item => item.goods) + load.map(pallet => pallet.goods)
  not request.incompatible.any(((first, second)) => aboard.has(first) and aboard.has(second))
}

fn is_allowed(request: Request, truck: Truck, load: [Pallet]) -> Bool {
  has_room(truck, load)
    and is_compatible_on(request, truck, load)
    and load.all(pallet => can_reach(request, truck, pallet.town))
    and can_finish(request, truck, load)
}

fn unit_of(request: Request, pallet: Pallet) -> List<Pallet> {
  request.pallets.filter(
    other => other.id == pallet.id or (other.set is not none and other.set == pallet.set)
  )
}

// Says whether there's any way at all to add these units to the trucks' loads.
fn can_add(request: Request, units: [List<Pallet>], loads: [List<Pallet>]) -> Bool {
  unit = units.last() else return true
  for at, truck in request.trucks {
    var tried = copy loads
    tried[at].extend(unit)
    if is_allowed(request, truck, tried[at]) and can_add(request, units[..units.size - 1], tried) {
      return true
    }
  }

  false
}

fn delivered(load: [Pallet], town: Str, essential: Str) -> F64 {
  load
    .filter(pallet => pallet.town == town)
    .sum(pallet => F64(pallet.supplies.get(essential) else 0))
}

// The figures are small whole numbers, so floats keep their ratios' order and ties.
fn days_with(load: [Pallet], town: Town, name: Str) -> F64? {
  essential = try town.essentials.get(name)
  daily_use = F64(essential.daily_use_per_person) * F64(town.population)
  if daily_use == 0.0 { return none }
  (F64(essential.stock) + delivered(load, town.name, name)) / daily_use
}

// The lowest rank goes first: days, population, the need's place, yield, and the group's weight.
fn rank(request: Request, aboard: [Pallet], unit: [Pallet]) -> (F64, Int, Int, F64, Int) {
  group_kg = unit
      .map(
        pallet => aboard
          .filter(other => other.aid_group == pallet.aid_group)
          .sum(other => Int(other.kg))
      )
      .min()
    else panic("a unit has a pallet")
  spaces = request.trucks.sum(spaces_left)
  kg_per_space = if spaces == 0 { 0 } else { request.trucks.sum(kg_left) / spaces }
  room = max(unit.sum(pallet => Int(pallet.kg)), unit.size * kg_per_space)

  var lowest = (F64.infinity(), 0, 0, 0.0, group_kg), place = 0
  for town in request.towns {
    for essential in essential_names {
      place += 1
      amount = delivered(unit, town.name, essential)
      if amount > 0.0 and days_with(aboard, town, essential) is some(days) {
        for_need = (days, -Int(town.population), place, -amount / F64(room), group_kg)
        if for_need < lowest { lowest = for_need }
      }
    }
  }

  lowest
}

// Returns the ids of what's chosen at each turn.
fn model_turns(request: Request) -> List<List<Text>> {
  var waiting = List<List<Pallet>>(), chosen = List<List<Pallet>>(), aboard = List<Pallet>()
  for pallet in request.pallets { _ = waiting.push_unique(unit_of(request, pallet)) }

  empty = List.filled(request.trucks.size, List<Pallet>())
  while waiting.find_min_by(unit => rank(request, aboard, unit)) is some(at) {
    unit = waiting.remove(at)
    if can_add(request, chosen + [unit], empty) {
      aboard.extend(unit)
      chosen.push(unit)
    }
  }

  chosen.map(unit => unit.map(pallet => Text(pallet.id)))
}

fn model_reason(request: Request, plan: Plan, unit: [Pallet]) -> Reason {
  reaching = plan.manifests.filter(manifest => can_reach(request, manifest.truck, unit[0].town))
  if reaching.is_empty() { return :unreachable }
  if not is_compatible(request, unit) { return :incompatible_set }
  if reaching.all(manifest => not has_room(manifest.truck, unit)) { return :too_big }
  able = reaching
    .map(manifest => manifest.truck)
    .filter(truck => has_room(truck, unit) and can_finish(request, truck, unit))
  if able.is_empty() { return :too_far }
  if able.all(truck => not is_compatible_on(request, truck, unit)) { return :incompatible_own_load }

  for manifest in reaching {
    load = manifest.pallets + unit
    if has_room(manifest.truck, load) and is_compatible_on(request, manifest.truck, load) {
      return :run_full
    }
  }

  if reaching.all(manifest => not has_room(manifest.truck, manifest.pallets + unit)) {
    return :no_room
  }

  :incompatible_load
}

fn expect_rules_kept(request: Request, plan: Plan) {
  aboard = plan.manifests.flat_map(manifest => manifest.pallets)
  listed = aboard + plan.deferred.map(left => left.pallet)
  expect listed.sorted_by(pallet => pallet.id[..])
    == request.pallets.sorted_by(pallet => pallet.id[..])
  expect plan.turns.flat_map(turn => turn.pallet_ids).sorted()
    == aboard.map(pallet => Text(pallet.id)).sorted()
  expect plan.manifests.map(manifest => manifest.truck) == request.trucks

  for manifest in plan.manifests {
    expect is_allowed(request, manifest.truck, manifest.pallets)
    expect manifest.run == model_run(request, manifest.truck, manifest.pallets)
    expect manifest.kg
      == manifest.pallets.sum(pallet => Int(pallet.kg))
        + own_items(manifest.truck).sum(item => Int(item.kg))
    for pallet in manifest.pallets {
      expect unit_of(request, pallet).all(member => manifest.pallets.has(member))
    }
  }

  for left in plan.deferred {
    unit = unit_of(request, left.pallet)
    expect left.reason == model_reason(request, plan, unit)
    expect not plan.manifests.any(
      manifest => is_allowed(request, manifest.truck, manifest.pallets + unit)
    )
  }

  expect plan.supply.size == 2 * request.towns.size
  for at, line in plan.supply {
    town = request.towns[at / 2]
    expect line.town == town.name and line.essential == essential_names[at % 2]
    expect F64(line.delivered) == delivered(aboard, line.town, line.essential)
    expect is_rounded_down(line.days_before, days_with([], town, line.essential))
    expect is_rounded_down(line.days_after, days_with(aboard, town, line.essential))
  }
}

fn is_rounded_down(shown: convoy.Days?, exact: F64?) -> Bool {
  days = shown else return exact is none
  exact is some(value) and F64(days) <= value < F64(days + 0.01)
}

test "every plan keeps the rules" (seed: Int) {
  request = random_request(seed, 1 + seed.floor_mod(4), each(alike, mixed))
  expect_rules_kept(request, convoy.plan(request))
}

test "one truck is loaded exactly as the model does it" (seed: Int) {
  request = random_request(seed, 1, each(alike, mixed))
  expect convoy.plan(request).turns.map(turn => turn.pallet_ids) == model_turns(request)
}

// Returns the same items in another order, with some of them twice.
fn restated<T: Copy + Owned>(items: [T], edit rng: random.Rng) -> List<T> {
  var again = items + items.filter(_ => rng.chance(0.5))
  rng.shuffle(edit again)
  again
}

test "order and repeats in a truck's towns or the incompatible pairs change nothing" (seed: Int) {
  request = random_request(seed, 2 + seed.floor_mod(3), each(alike, mixed))
  var other = copy request, rng = random.new(seed)
  for edit truck in other.trucks { truck.reaches = restated(truck.reaches, edit rng) }
  other.incompatible = restated(request.incompatible, edit rng)
    .map(((first, second)) => if rng.chance(0.5) { (second, first) } else { (first, second) })

  // A manifest shows its truck as it was entered.
  var plan = convoy.plan(other)
  for at, truck in request.trucks { plan.manifests[at].truck = truck }
  expect plan == convoy.plan(request)
}

// The slow model takes very long on some requests, so this has fixed seeds.
test "small convoys leave nothing behind that any arrangement had room for" {
  set_time_limit(120s)
  scale = each(alike, mixed)
  for seed in 0..300 {
    request = random_request(seed, 2 + seed % 2, scale)
    expect (seed, convoy.plan(request).turns.map(turn => turn.pallet_ids))
      == (seed, model_turns(request))
  }
}

test "two trucks and three pallets miss no room, however light or heavy each pallet is" {
  set_time_limit(120s)
  trucks = ["T1", "T2"].map(name => samples.truck(name, each(1000, 3000), each(1, 3)))
  pallets = ["A", "B", "C"].map(id => samples.water(id, kg: each(1, 35, 735, 975)))
  request = samples.request_for(trucks, pallets)
  expect convoy.plan(request).turns.map(turn => turn.pallet_ids) == model_turns(request)
}

test "every plan with roads keeps the rules" (seed: Int) {
  request = random_request_with_roads(seed, 1 + seed.floor_mod(4), each(alike, mixed))
  expect_rules_kept(request, convoy.plan(request))
}

test "one truck with up to six stops is driven exactly as the model does it" (seed: Int) {
  var request = with_random_roads(random_request(seed, 1, alike, 7), seed), rng = random.new(seed)
  reaches = request.towns.map(town => town.name)
  roomy = Truck { name: "T", max_kg: 9000, max_pallets: 30, reaches }
  request.trucks = [
    samples.limited(roomy, u32(4 + rng.below(3)), u32(120 + 10 * rng.below(20)), 10),
  ]
  expect_rules_kept(request, convoy.plan(request))
}

test "small convoys with roads leave nothing behind that any arrangement had room and time for" {
  set_time_limit(120s)
  scale = each(alike, mixed)
  for seed in 0..300 {
    request = random_request_with_roads(seed, 1 + seed % 4, scale)
    expect (seed, convoy.plan(request).turns.map(turn => turn.pallet_ids))
      == (seed, model_turns(request))
  }
}

test "every plan with own loads keeps the rules" (seed: Int) {
  request = random_request_with_own_loads(seed, each(1..5), each(alike, mixed))
  expect_rules_kept(request, convoy.plan(request))
}

test "small convoys with own loads leave nothing behind that any arrangement had room for" {
  set_time_limit(120s)
  scale = each(alike, mixed)
  for seed in 0..300 {
    request = random_request_with_own_loads(seed, 1 + seed / 2 % 4, scale)
    expect (seed, convoy.plan(request).turns.map(turn => turn.pallet_ids))
      == (seed, model_turns(request))
  }
}

test "own loads that clash with nothing give the plan that lowering the limits did" (seed: Int) {
  var request = random_request_with_own_loads(seed, each(2..5), each(alike, mixed))
  for edit truck in request.trucks {
    truck.own_load = own_items(truck).map(item => OwnItem { ..item, goods: "water" })
  }

  lowered = request.trucks.map(truck => Truck {
    ..truck,
    max_kg: u32(kg_left(truck)),
    max_pallets: u32(spaces_left(truck)),
    own_load: none,
  })

  var by_hand = convoy.plan(Request { ..request, trucks: lowered })
  for at, truck in request.trucks {
    by_hand.manifests[at].truck = truck
    by_hand.manifests[at].kg += truck.max_kg - kg_left(truck)
  }

  expect convoy.plan(request) == by_hand
}

// Deals twelve pallets to the trucks, and then cuts each truck's limits down to little more than
// its share needs. So they all fit, but often in just one way. Each adds days, and what's requested
// besides them adds none.
fn tight_request(seed: Int, truck_count: Int, has_roads: Bool) -> Request {
  var rng = random.new(seed), shares = List.filled(truck_count, List<Pallet>())
  town_names = all_town_names[..1 + rng.below(3)]
  var request = Request {
    ..samples.request_for([], []),
    towns: town_names.map(name => samples.town(name, Amount(100 * rng.below(3)))),
  }

  if has_roads {
    roads = town_names.map(name => "Base {name} {10 + rng.below(30)}")
    request = samples.with_roads(request, roads.join(", "))
  }

  for at, edit share in shares {
    kg = Kilograms(u32(380 + 10 * rng.below(20)))
    for number in 0..12 / truck_count {
      share.push(samples.water("W{at}.{number}", town_names[rng.below(town_names.size)], kg))
    }

    if share[0].town == share[1].town and rng.chance(0.3) {
      for edit pallet in share[..2] { pallet.set = "S{at}" }
    }

    request.trucks.push(truck_just_for(share, "T{at}", request, edit rng))
    request.pallets.extend(share)
  }

  for number in 0..rng.below(4) {
    request.pallets.push(samples.pallet("X{number}", "tents", 20))
  }

  rng.shuffle(edit request.pallets)
  request
}

fn truck_just_for(share: [Pallet], name: Str, request: Request, edit rng: random.Rng) -> Truck {
  (own_kg, own_spaces) = (1 + rng.below(90), rng.below(2))
  truck = Truck {
    name,
    max_kg: u32(own_kg + share.sum(pallet => Int(pallet.kg)) + 10 * rng.below(3)),
    max_pallets: u32(own_spaces + share.size + rng.below(4)),
    reaches: request.towns.map(town => town.name),
    own_load: [OwnItem { goods: "pump", kg: u32(own_kg), spaces: u32(own_spaces) }],
  }

  run = model_run(request, samples.limited(truck, 3, 0, 10), share) else return truck
  samples.limited(truck, u32(run.stops.size + rng.below(2)), u32(run.minutes + rng.below(60)), 10)
}

test "up to four trucks miss no room for twelve pallets, however tight it is" (seed: Int) {
  request = tight_request(seed, each(2..=4), has_roads: each(false, true))
  plan = convoy.plan(request)
  expect plan.deferred.filter(left => left.pallet.goods == "water").is_empty()
}
