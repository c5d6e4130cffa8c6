// Checks what runs need: the depot, the roads and the trucks' limits for them.

part of validation

fn validate_for_runs(request: Request) fails Problem {
  claim succeeds == is_valid_for_runs(request)

  depot = request.depot else {
    if request.roads is not none { fail :missing_for_runs("the roads", "depot") }
    for truck in request.trucks {
      if (truck.max_stops else truck.max_minutes else truck.minutes_per_stop) is not none {
        fail :missing_for_runs("truck '{truck.name}'", "roads")
      }
    }

    return
  }

  roads = request.roads else fail :missing_for_runs("the depot '{depot}'", "roads")
  if request.towns.any(town => town.name == depot) { fail :depot_is_a_town(depot) }
  validate_roads(roads, depot, request.towns)
  for truck in request.trucks { validate_run_limits(truck) }
}

fn validate_run_limits(truck: Truck) fails Problem {
  claim succeeds == has_run_limits(truck)

  owner = "truck '{truck.name}'"
  stops = truck.max_stops else fail :missing_for_runs(owner, "max_stops")
  if not (1 <= stops <= most_stops) { fail :stops_out_of_range(truck.name) }
  if truck.max_minutes is none { fail :missing_for_runs(owner, "max_minutes") }
  if truck.minutes_per_stop is none { fail :missing_for_runs(owner, "minutes_per_stop") }
}

fn validate_roads(roads: [Road], depot: Text, towns: [Town]) fails Problem {
  claim succeeds == has_proper_roads(roads, depot, towns)

  var places = Set.of(towns.map(town => Text(town.name))), joined = Set<(Text, Text)>()
  places.add(depot)
  for at, road in roads {
    invariant has_proper_roads(roads[..at], depot, towns)
    invariant every a: Text, b: Text {
      joined.has((a, b)) == any earlier in 0..at { roads[earlier].joins(a, b) }
    }

    if not places.has(road.from) { fail :unknown_place(road, road.from) }
    if not places.has(road.to) { fail :unknown_place(road, road.to) }
    if road.from == road.to { fail :road_to_itself(road) }
    if road.minutes == 0 { fail :road_takes_no_time(road) }
    if not joined.add((road.from, road.to)) { fail :repeated_road(road) }
    joined.add((road.to, road.from))
  }
}
