// Says which towns a truck can serve in one run. The search for room asks that tens of millions of
// times, and only needs some order of the stops that's quick enough. The Driver finds the best one,
// which takes far longer.
import ./driving { depot }
import ./request { most_stops }
import ./runs { Driver }

// A search mostly asks again about what it asked lately, so remembering more would gain little.
const max_remembered = 20_000

type Places = [Size; most_stops + 2]

// The truck has to have a way to each town that it's asked about. `too_slow` has the sorted places
// of some routes that no order is quick enough for, since those take longest to rule out.
pub type Schedule { driver: Driver, too_slow: Set<Places> = Set() }

pub fn Schedule.new(take driver: Driver) -> Schedule { Schedule { driver } }

pub fn Schedule.max_stops(self) -> u32 { @driver.max_stops }

// Stops in an order that keeps within a truck's limits. `places` begins with the depot, and is
// filled up with it after the last stop.
pub type Route { places: Places, stop_count: Size, spare_minutes: Int }

pub fn Schedule.idle_route(self) -> Route {
  Route { places: [depot; most_stops + 2], stop_count: 0, spare_minutes: @driver.max_minutes }
}

// Each town has to be listed once.
pub fn Schedule.can_serve(edit self, towns: [Size]) -> Bool {
  var route = @idle_route()
  towns.size <= @driver.max_stops and towns.all(town => @add_stop(edit route, town))
}

// Adds a town that the route doesn't stop at yet. Returns false, and changes nothing, if no order
// of the stops would keep within the truck's limits.
pub fn Schedule.add_stop(edit self, edit route: Route, town: Size) -> Bool {
  if route.stop_count == @driver.max_stops { return false }

  // Most often, the other stops can stay in their order.
  var best: Size = 0, least = Int.max_value()
  for after in 0..=route.stop_count {
    minutes = @detour(route, after, town)
    if minutes < least { (best, least) = (after, minutes) }
  }

  if least + @driver.minutes_per_stop <= route.spare_minutes {
    route = route.with_stop(best, town, least + @driver.minutes_per_stop)
    return true
  }

  var towns = copy route.places
  towns[0] = town
  count = route.stop_count + 1
  towns[..count].sort()
  if @too_slow.has(towns) { return false }
  if @route_afresh(towns, count, town) is some(reordered) {
    route = reordered
    return true
  }

  if @too_slow.size == max_remembered { @too_slow.clear() }
  @too_slow.add(towns)
  false
}

// Begins with the town that wouldn't fit in, and then those that are farthest out of its way, so
// that bad orders fail early.
fn Schedule.route_afresh(self, take towns: Places, count: Size, awkward: Size) -> Route? {
  towns[..count].sort_by(town => (town != awkward, -@leg(awkward, town) - @leg(depot, town)))
  var start = @idle_route()
  start.spare_minutes -= count * @driver.minutes_per_stop
  @completed(start, towns[..count])
}

// Tries each town at each point of the route. The minutes at their stops are already counted. Every
// leg is a quickest way, so no stop shortens a route, and one that's too long can be given up.
fn Schedule.completed(self, route: Route, towns: [Size]) -> Route? {
  town = towns.first() else return route

  // Roads are two-way, so it makes no difference which of the first two comes first.
  first = if route.stop_count == 1 { 1 } else { 0 }
  for after in first..=route.stop_count {
    minutes = @detour(route, after, town)
    if minutes > route.spare_minutes { continue }
    if @completed(route.with_stop(after, town, minutes), towns[1..]) is some(whole) { return whole }
  }

  none
}

// Returns how much longer the truck drives if it goes to the town after this many stops.
inline fn Schedule.detour(self, route: Route, after: Size, town: Size) -> Int {
  (from, to) = (route.places[after], route.places[after + 1])
  @leg(from, town) + @leg(to, town) - @leg(from, to)
}

inline fn Schedule.leg(self, from: Size, to: Size) -> Int {
  @driver.ways.minutes(from, to) else panic("towns that it has a way to are joined")
}

inline fn Route.with_stop(self, after: Size, town: Size, minutes: Int) -> Route {
  var places = copy @places
  for at in 1..places.size {
    if at > after { places[at] = @places[at - 1] }
  }

  places[after + 1] = town
  Route { places, stop_count: @stop_count + 1, spare_minutes: @spare_minutes - minutes }
}
