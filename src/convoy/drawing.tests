// Draws small requests at random, for the tests in convoy.tests.
import random
import ./convoy { Amount, Essential, Kilograms, OwnItem, Pallet, Request, Road, Town, Truck }
import ./model { essential_names, has_room, is_compatible_on, model_run, own_items, places_of }
import ./samples

const all_town_names: List<Text> = ["Arden", "Brill", "Corve", "Fenn", "Dunn", "Eyam", "Acle"]
const goods_names: List<Text> = ["water", "food", "fuel", "chlorine"]

// The weights that a request's pallets are drawn from, and the step between its trucks' limits.
pub data Scale { pallet_kg: List<Kilograms>, truck_step_kg: Int }

pub const alike = Scale { pallet_kg: [100, 200, 300], truck_step_kg: 100 }
pub const mixed = Scale { pallet_kg: [1, 10, 35, 240, 735, 975], truck_step_kg: 250 }

// Draws from few values, so that ties, exact fits and clashes are common.
pub fn random_request(seed: Int, truck_count: Int, scale: Scale, town_count: Int = 3) -> Request {
  town_names = all_town_names[..town_count]
  var rng = random.new(seed), towns = List<Town>(), trucks = List<Truck>(), pallets = List<Pallet>()
  for name in town_names {
    var essentials = Map<Text, Essential>()
    for essential in essential_names {
      essentials[essential] = Essential {
        stock: Amount(10 * rng.below(4)),
        daily_use_per_person: Amount(rng.below(4)),
      }
    }

    towns.push(Town { name, population: u32(5 + 5 * rng.below(2)), essentials })
  }

  for at in 0..truck_count {
    reaches = town_names.filter(_ => rng.chance(0.75)).map(name => convoy.Name(name))
    trucks.push(Truck {
      name: "T{at}",
      max_kg: u32(scale.truck_step_kg * rng.below(10)),
      max_pallets: u32(1 + rng.below(4)),
      reaches,
    })
  }

  for number in 0..rng.below(14) {
    town = town_names[rng.below(town_count)]
    size = if rng.chance(0.2) { 2 + rng.below(2) } else { 1 }
    for member in 0..size {
      var supplies = Map<Text, Amount>()
      for essential in essential_names {
        if rng.chance(0.45) { supplies[essential] = Amount(10 * rng.below(4)) }
      }

      (aid_group, goods) = ("G{rng.below(2)}", goods_names[rng.below(4)])
      if essential_names.has(goods) and not supplies.has(goods) { supplies[goods] = 0 }
      pallets.push(Pallet {
        id: "P{number}.{member}",
        town,
        aid_group,
        goods,
        kg: scale.pallet_kg[rng.below(scale.pallet_kg.size)],
        supplies,
        set: if size > 1 { "S{number}" } else { none },
      })
    }
  }

  rng.shuffle(edit pallets)
  Request {
    goods: ["water", "food", "fuel", "chlorine"],
    incompatible: [("fuel", "food"), ("food", "chlorine")],
    towns,
    trucks,
    pallets,
  }
}

// Joins about half of the pairs of places, so that some towns are cut off or only reached through
// others. The minutes are few and round, so that runs often tie or end exactly at a limit.
pub fn with_random_roads(take request: Request, seed: Int) -> Request {
  var rng = random.new(~seed), roads = List<Road>()
  places = places_of(request)
  for at, a in places {
    for b in places[..at] {
      if rng.chance(0.4) { continue }
      (from, to) = if rng.chance(0.5) { (a, b) } else { (b, a) }
      roads.push(Road { from, to, minutes: u32(10 + 10 * rng.below(4)) })
    }
  }

  for edit truck in request.trucks {
    truck.max_stops = u32(1 + rng.below(3))
    truck.max_minutes = u32(40 + 10 * rng.below(14))
    truck.minutes_per_stop = u32(10 * rng.below(3))
  }

  Request { ..request, depot: "Base", roads }
}

pub fn random_request_with_roads(seed: Int, truck_count: Int, scale: Scale) -> Request {
  with_random_roads(random_request(seed, truck_count, scale, 3 + seed.floor_mod(3)), seed)
}

// Gives most trucks up to three items, which may leave no room for cargo.
fn with_random_own_loads(take request: Request, seed: Int, scale: Scale) -> Request {
  var rng = random.new(seed ^ 1)
  for at in 0..request.trucks.size {
    if rng.chance(0.2) { continue }
    var truck = Truck { ..request.trucks[at], own_load: [] }
    for _ in 0..rng.below(4) {
      item = OwnItem {
        goods: goods_names[rng.below(4)],
        kg: scale.pallet_kg[rng.below(scale.pallet_kg.size)],
        spaces: u32(rng.below(3)),
      }

      loaded = Truck { ..truck, own_load: own_items(truck) + [item] }
      if has_room(loaded, []) and is_compatible_on(request, loaded, []) { truck = loaded }
    }

    request.trucks[at] = truck
  }

  request
}

// Every other one has roads.
pub fn random_request_with_own_loads(seed: Int, truck_count: Int, scale: Scale) -> Request {
  plain = random_request(seed, truck_count, scale)
  with_random_own_loads(
    if seed % 2 == 0 { plain } else { with_random_roads(plain, seed) },
    seed,
    scale,
  )
}

// Deals twelve pallets to the trucks, and then cuts each truck's limits down to little more than
// its share needs. So they all fit, but often in just one way. Each adds days, and what's requested
// besides them adds none.
pub fn tight_request(seed: Int, truck_count: Int, has_roads: Bool) -> Request {
  var rng = random.new(seed), shares = List.filled(truck_count, List<Pallet>())
  town_names = all_town_names[..1 + rng.below(3)]
  var request = Request {
    ..samples.request_for([], []),
    towns: town_names.map(name => samples.town(name, Amount(100 * rng.below(3)))),
  }

  if has_roads {
    roads = town_names.map(name => "Base {name} {10 + rng.below(30)}")
    request = samples.with_roads(request, roads.join(", "))
  }

  for at, edit share in shares {
    kg = Kilograms(u32(380 + 10 * rng.below(20)))
    for number in 0..12 / truck_count {
      share.push(samples.water("W{at}.{number}", town_names[rng.below(town_names.size)], kg))
    }

    if share[0].town == share[1].town and rng.chance(0.3) {
      for edit pallet in share[..2] { pallet.set = "S{at}" }
    }

    request.trucks.push(truck_just_for(share, "T{at}", request, edit rng))
    request.pallets.extend(share)
  }

  for number in 0..rng.below(4) {
    request.pallets.push(samples.pallet("X{number}", "tents", 20))
  }

  rng.shuffle(edit request.pallets)
  request
}

fn truck_just_for(share: [Pallet], name: Str, request: Request, edit rng: random.Rng) -> Truck {
  (own_kg, own_spaces) = (1 + rng.below(90), rng.below(2))
  truck = Truck {
    name,
    max_kg: u32(own_kg + share.sum(pallet => Int(pallet.kg)) + 10 * rng.below(3)),
    max_pallets: u32(own_spaces + share.size + rng.below(4)),
    reaches: request.towns.map(town => town.name),
    own_load: [OwnItem { goods: "pump", kg: u32(own_kg), spaces: u32(own_spaces) }],
  }

  run = model_run(request, samples.limited(truck, 3, 0, 10), share) else return truck
  samples.limited(truck, u32(run.stops.size + rng.below(2)), u32(run.minutes + rng.below(60)), 10)
}
