// Compares whole plans with the slow model in model.tests, mostly on requests from drawing.tests.
import random
import ./drawing {
  Scale, alike, mixed, random_request, random_request_with_own_loads, random_request_with_roads,
  tight_request, with_random_roads,
}
import ./model {
  days_with, delivered, essential_names, is_allowed, kg_left, model_reason, model_run, model_turns,
  own_items, spaces_left, unit_of,
}
import ./samples

// The rules of a finished plan

fn expect_rules_kept(request: Request, planned: Plan) {
  aboard = planned.manifests.flat_map(manifest => manifest.pallets)
  listed = aboard + planned.deferred.map(left => left.pallet)
  expect listed.sorted_by(pallet => pallet.id[..])
    == request.pallets.sorted_by(pallet => pallet.id[..])
  expect planned.turns.flat_map(turn => turn.pallet_ids).sorted()
    == aboard.map(pallet => Text(pallet.id)).sorted()
  expect planned.manifests.map(manifest => manifest.truck) == request.trucks

  for manifest in planned.manifests {
    expect is_allowed(request, manifest.truck, manifest.pallets)
    expect manifest.run == model_run(request, manifest.truck, manifest.pallets)
    expect manifest.kg
      == manifest.pallets.sum(pallet => Int(pallet.kg))
        + own_items(manifest.truck).sum(item => Int(item.kg))
    for pallet in manifest.pallets {
      expect unit_of(request, pallet).all(member => manifest.pallets.has(member))
    }
  }

  for left in planned.deferred {
    unit = unit_of(request, left.pallet)
    expect left.reason == model_reason(request, planned, unit)
    expect not planned.manifests.any(
      manifest => is_allowed(request, manifest.truck, manifest.pallets + unit)
    )
  }

  expect planned.supply.size == 2 * request.towns.size
  for at, line in planned.supply {
    town = request.towns[at / 2]
    expect line.town == town.name and line.essential == essential_names[at % 2]
    expect F64(line.delivered) == delivered(aboard, line.town, line.essential)
    expect is_rounded_down(line.days_before, days_with([], town, line.essential))
    expect is_rounded_down(line.days_after, days_with(aboard, town, line.essential))
  }
}

fn is_rounded_down(shown: Days?, exact: F64?) -> Bool {
  days = shown else return exact is none
  exact is some(value) and F64(days) <= value < F64(days + 0.01)
}

test "every plan keeps the rules" (seed: Int) {
  request = random_request(seed, 1 + seed.floor_mod(4), each(alike, mixed))
  expect_rules_kept(request, plan(request))
}

test "every plan with roads keeps the rules" (seed: Int) {
  request = random_request_with_roads(seed, 1 + seed.floor_mod(4), each(alike, mixed))
  expect_rules_kept(request, plan(request))
}

test "every plan with own loads keeps the rules" (seed: Int) {
  request = random_request_with_own_loads(seed, each(1..5), each(alike, mixed))
  expect_rules_kept(request, plan(request))
}

test "one truck with up to six stops is driven exactly as the model does it" (seed: Int) {
  var request = with_random_roads(random_request(seed, 1, alike, 7), seed), rng = random.new(seed)
  reaches = request.towns.map(town => town.name)
  roomy = Truck { name: "T", max_kg: 9000, max_pallets: 30, reaches }
  request.trucks = [
    samples.limited(roomy, u32(4 + rng.below(3)), u32(120 + 10 * rng.below(20)), 10),
  ]
  expect_rules_kept(request, plan(request))
}

// Which cargo goes, and in what order

fn planned_turns(request: Request) -> List<List<Text>> {
  plan(request).turns.map(turn => turn.pallet_ids)
}

test "one truck is loaded exactly as the model does it" (seed: Int) {
  request = random_request(seed, 1, each(alike, mixed))
  expect planned_turns(request) == model_turns(request)
}

test "two trucks and three pallets miss no room, however light or heavy each pallet is" {
  set_time_limit(120s)
  trucks = ["T1", "T2"].map(name => samples.truck(name, each(1000, 3000), each(1, 3)))
  pallets = ["A", "B", "C"].map(id => samples.water(id, kg: each(1, 35, 735, 975)))
  request = samples.request_for(trucks, pallets)
  expect planned_turns(request) == model_turns(request)
}

type Kind = plain | with_roads | with_own_loads

fn small_convoy(kind: Kind, seed: Int, scale: Scale) -> Request {
  match kind {
    :plain => random_request(seed, 2 + seed % 2, scale)
    :with_roads => random_request_with_roads(seed, 1 + seed % 4, scale)
    :with_own_loads => random_request_with_own_loads(seed, 1 + seed / 2 % 4, scale)
  }
}

// The slow model takes very long on some requests, so this has fixed seeds.
test "small convoys leave nothing behind that any arrangement had room and time for" {
  set_time_limit(120s)
  (kind, scale) = (each(Kind.all), each(alike, mixed))
  for seed in 0..300 {
    request = small_convoy(kind, seed, scale)
    expect (seed, planned_turns(request)) == (seed, model_turns(request))
  }
}

test "up to four trucks miss no room for twelve pallets, however tight it is" (seed: Int) {
  request = tight_request(seed, each(2..=4), has_roads: each(false, true))
  expect plan(request).deferred.filter(left => left.pallet.goods == "water").is_empty()
}

// Requests that are written differently, and get the same plan

// Returns the same items in another order, with some of them twice.
fn restated<T: Copy + Owned>(items: [T], edit rng: random.Rng) -> List<T> {
  var again = items + items.filter(_ => rng.chance(0.5))
  rng.shuffle(edit again)
  again
}

test "order and repeats in a truck's towns or the incompatible pairs change nothing" (seed: Int) {
  request = random_request(seed, 2 + seed.floor_mod(3), each(alike, mixed))
  var other = copy request, rng = random.new(seed)
  for edit truck in other.trucks { truck.reaches = restated(truck.reaches, edit rng) }
  other.incompatible = restated(request.incompatible, edit rng)
    .map(((first, second)) => if rng.chance(0.5) { (second, first) } else { (first, second) })

  // A manifest shows its truck as it was entered.
  var restated_plan = plan(other)
  for at, truck in request.trucks { restated_plan.manifests[at].truck = truck }
  expect restated_plan == plan(request)
}

test "own loads that clash with nothing give the plan that lowering the limits did" (seed: Int) {
  var request = random_request_with_own_loads(seed, each(2..5), each(alike, mixed))
  for edit truck in request.trucks {
    truck.own_load = own_items(truck).map(item => OwnItem { ..item, goods: "water" })
  }

  lowered = request.trucks.map(truck => Truck {
    ..truck,
    max_kg: u32(kg_left(truck)),
    max_pallets: u32(spaces_left(truck)),
    own_load: none,
  })

  var by_hand = plan(Request { ..request, trucks: lowered })
  for at, truck in request.trucks {
    by_hand.manifests[at].truck = truck
    by_hand.manifests[at].kg += truck.max_kg - kg_left(truck)
  }

  expect plan(request) == by_hand
}
