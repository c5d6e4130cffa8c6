import random
import ./request { Request }
import ./samples { limited, request_for, town, truck, with_roads }

const names: List<Text> = ["A", "B", "C", "D", "E", "F", "G"]

// Each place has a road to an earlier one, and some have more.
fn random_roads(edit rng: random.Rng) -> Text {
  var roads = List<Text>()
  places = [Text("Base")] + names
  for at in 1..places.size {
    joined = rng.below(at)
    for earlier in 0..at {
      if earlier == joined or rng.chance(0.6) {
        roads.push("{places[earlier]} {places[at]} {1 + rng.below(40)}")
      }
    }
  }

  roads.join(", ")
}

fn driver_on(roads: Str, max_stops: u32, max_minutes: u32, minutes_per_stop: u32) -> Driver {
  lorry = limited(truck("T", 1, 1, names.join(" ")), max_stops, max_minutes, minutes_per_stop)
  plain = Request { ..request_for([lorry], []), towns: names.map(name => town(name, 0)) }
  Driver.of(with_roads(plain, roads), lorry) else panic("the request has roads")
}

fn shuffled_towns(edit rng: random.Rng) -> List<Size> {
  var towns: List<Size> = List.filled_by(names.size, at => at + 1)
  rng.shuffle(edit towns)
  towns
}

test "a stop is added just if the driver can serve it as well" (seed: Int) {
  var rng = random.new(seed)
  roads = random_roads(edit rng)
  driver = driver_on(roads, u32(1 + rng.below(6)), u32(rng.below(160)), u32(rng.below(9)))
  var schedule = Schedule(driver)

  // The later routes meet what the schedule remembers of the earlier ones.
  for _ in 0..4 {
    var route = schedule.idle_route(), kept = List<Size>()
    for next in shuffled_towns(edit rng) {
      is_served = driver.can_serve(kept + [next])
      expect schedule.add_stop(edit route, next) == is_served
      if is_served { kept.push(next) }
    }
  }
}

fn is_scheduled(driver: Driver, towns: [Size]) -> Bool {
  var schedule = Schedule(driver)
  schedule.can_serve(towns)
}

test "towns are served in the minutes of their best order, and not in one less" (seed: Int) {
  var rng = random.new(seed)
  roads = random_roads(edit rng)
  towns = copy shuffled_towns(edit rng)[..each(1..=6)]
  least = List
    .filled_by(600, minutes => u32(minutes))
    .partition_point(minutes => not is_scheduled(driver_on(roads, 6, minutes, 5), towns))
  expect driver_on(roads, 6, u32(least), 5).can_serve(towns)
  expect not driver_on(roads, 6, u32(least - 1), 5).can_serve(towns)
}
