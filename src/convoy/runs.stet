// Puts one truck's stops in order, and times its run.

part proofs/tours

import json { Json }
import ./driving {
  Link, can_run, can_tour, depot, gets_there, has_way, is_quickest, links_for, place_of, places_of,
  tour_shortens,
}
import ./request { Pallet, Request, Town, Truck }
import ./ways { Ways, place_named }

// `minutes` is when the truck is home again, and the stops are in driving order.
pub data Run { minutes: Int, stops: List<Stop> }
pub data Stop { town: Text, arrives: Int, pallet_ids: List<Text> }

pub Run is Json

// Says that the run keeps within the truck's limits, that its times are true, that it unloads just
// these pallets, and that no other order would be home sooner.
pub spec fn Run.is_right_for(self, request: Request, truck: Truck, pallets: [Pallet]) -> Bool {
  opaque
  links = links_for(request, truck)
  truck.max_stops is some(max_stops)
    and truck.max_minutes is some(max_minutes)
    and truck.minutes_per_stop is some(per_stop)
    and @stops.size <= max_stops
    and @minutes <= max_minutes
    and has_true_arrivals(@stops, links, per_stop, request.towns)
    and arrives_after(@stops, depot, @minutes, links, per_stop, request.towns)
    and unloads_each_once(@stops, pallets)
    and not can_tour(
      links,
      per_stop,
      depot,
      places_of(request.towns, pallets),
      @stops.size,
      @minutes - 1,
    )
}

// Says, without the rules for runs, what would hurt: no pallet comes home again, and no driver is
// due at a town that the truck can't reach, or is still unloading when the day should be over.
pub spec fn Run.strands_nothing(self, truck: Truck, pallets: [Pallet]) -> Bool {
  opaque
  every pallet in pallets {
    any stop in @stops { stop.town == pallet.town and stop.pallet_ids.has(pallet.id) }
  }
    and every stop in @stops {
      (any town in truck.reaches { town == stop.town })
        and truck.minutes_per_stop is some(per_stop)
        and truck.max_minutes is some(max_minutes)
        and stop.arrives + per_stop <= max_minutes
    }
}

spec fn has_true_arrivals(stops: [Stop], links: [Link], per_stop: u32, towns: [Town]) -> Bool {
  every at, stop in stops {
    arrives_after(stops[..at], place_of(towns, stop.town), stop.arrives, links, per_stop, towns)
  }
}

// Says that after the earlier stops, the quickest way gets to the place at just this minute.
spec fn arrives_after(
  earlier: [Stop],
  place: Int,
  minute: Int,
  links: [Link],
  per_stop: u32,
  towns: [Town],
) -> Bool {
  last = earlier.last() else return is_quickest(links, depot, place, minute)
  is_quickest(links, place_of(towns, last.town), place, minute - last.arrives - per_stop)
}

// Says that there's one stop for each town that has pallets, which unloads just those, and no
// other.
spec fn unloads_each_once(stops: [Stop], pallets: [Pallet]) -> Bool {
  stops.all_distinct(stop => stop.town)
    and every pallet in pallets {
      any stop in stops { stop.town == pallet.town }
    }
    and every stop in stops { stop.unloads_its_own(pallets) }
}

spec fn Stop.unloads_its_own(self, pallets: [Pallet]) -> Bool {
  @pallet_ids.size > 0
    and @pallet_ids == pallets.filter(pallet => pallet.town == @town).map(pallet => Text(pallet.id))
}

// What one truck's runs depend on. Its towns are given by their numbers as places, each once, and
// it has to have a way to them.
pub type Driver {
  pub readonly ways: Ways,
  pub readonly max_stops: u32,
  pub readonly max_minutes: u32,
  pub readonly minutes_per_stop: u32,
}

pub spec fn Driver.is_for(self, request: Request, truck: Truck) -> Bool {
  request.roads is not none
    and @ways.links == links_for(request, truck)
    and truck.max_stops == @max_stops
    and truck.max_minutes == @max_minutes
    and truck.minutes_per_stop == @minutes_per_stop
}

// Returns none if the request has no roads.
pub fn Driver.of(request: Request, truck: Truck) -> Driver? {
  claim if result is some(driver) { driver.is_for(request, truck) } else { request.roads is none }

  if request.roads is none { return none }
  (some(max_stops), some(max_minutes), some(minutes_per_stop)) = (
    truck.max_stops,
    truck.max_minutes,
    truck.minutes_per_stop,
  ) else panic("with roads, every truck has limits for its run")
  Driver { ways: Ways(request, truck), max_stops, max_minutes, minutes_per_stop }
}

pub fn Driver.has_way_to(self, town: Size) -> Bool {
  claim result == has_way(@ways.links, town)

  quickest = @ways.minutes(depot, town)
  prove if quickest is some(minutes) { gets_there(@ways.links, depot, town, minutes) }
  quickest is not none
}

// Says whether a run to these towns keeps within the truck's limits.
pub fn Driver.can_serve(self, towns: [Size]) -> Bool {
  claim if towns.all_distinct(town => town) {
    result == can_tour(@ways.links, @minutes_per_stop, depot, towns, @max_stops, @max_minutes)
  }

  proof each_town_takes_a_stop(self, depot, towns, @max_stops, @max_minutes)
  towns.size <= @max_stops and @best_tour(depot, towns).minutes <= @max_minutes
}

// Returns the run that delivers these pallets.
pub fn Driver.run_with(self, pallets: [Pallet], request: Request, truck: Truck) -> Run {
  proved require @is_for(request, truck), can_run(request, truck, places_of(request.towns, pallets))
  proved require every pallet in pallets { truck.reaches.has(pallet.town) }
  claim result.is_right_for(request, truck, pallets)
  claim result.strands_nothing(truck, pallets) by {
    right_run_strands_nothing(result, request, truck, pallets)
  }

  spec links = @ways.links
  spec places = places_of(request.towns, pallets)
  var waiting = stops_for(pallets, request.towns, [])
  spec all = waiting
  var stops = List<Stop>(), here: Size = depot, leaves = 0, tour = @best_tour(depot, waiting)
  spec total = tour.minutes
  while tour.first is some(next) {
    invariant stops.size + waiting.size == all.size
    invariant @is_best(tour, here, waiting) and leaves + tour.minutes == total
    invariant @has_got_to(here, leaves, stops, request.towns)
    invariant is_partly_unloaded(pallets, stops, waiting, request.towns)

    town = request.towns[next - 1].name
    arrives = leaves + tour.first_leg
    pallet_ids = pallets.filter(pallet => pallet.town == town).map(pallet => Text(pallet.id))
    prove every pallet in pallets {
      if place_of(request.towns, pallet.town) == next { pallet.town == town }
    }

    prove any pallet in pallets {
      place_of(request.towns, pallet.town) == next and pallet.town == town
    }

    prove place_of(request.towns, town) == next
    stops.push(Stop { town, arrives, pallet_ids })
    proof one_fewer(waiting, next)
    waiting = waiting.filter(other => other != next)
    here = next
    leaves = arrives + @minutes_per_stop
    spec rest = tour.minutes - tour.first_leg - @minutes_per_stop
    tour = @best_tour(here, waiting)
    proof one_least(self, rest, tour.minutes, here, waiting)
  }

  proof tour_shortens(links, @minutes_per_stop, depot, places, all, @max_stops, @max_minutes)
  prove not can_tour(links, @minutes_per_stop, depot, places, stops.size, total - 1) by {
    if can_tour(links, @minutes_per_stop, depot, places, stops.size, total - 1) {
      tour_shortens(links, @minutes_per_stop, depot, places, all, stops.size, total - 1)
    }
  }

  Run { minutes: leaves + tour.minutes, stops }
}

// Adds the places that these pallets go to, unless they're among the stops already.
pub fn stops_for(pallets: [Pallet], towns: [Town], take stops: List<Size>) -> List<Size> {
  claim if (old stops).all_distinct(stop => stop) { result.all_distinct(stop => stop) }
  claim every stop in result { (old stops).has(stop) or places_of(towns, pallets).has(stop) }
  claim every place in places_of(towns, pallets) {
    any stop in result { stop == place }
  }

  claim (old stops).is_prefix_of(result)

  for pallet in pallets { stops.push_unique(place_named(towns, pallet.town)) }
  stops
}

// The rest of a run, with its times counted from when it sets off. It has no `first` stop if the
// truck only has to go home.
data Tour { minutes: Int, sum_of_arrivals: Int = 0, first: Size? = none, first_leg: Int = 0 }

// Tries every order. The best one also has the best order for what's left after its first stop.
fn Driver.best_tour(self, from: Size, towns: [Size]) -> Tour {
  claim if towns.all_distinct(town => town) { @is_best(result, from, towns) }

  var best: Tour? = none
  for at, first in towns {
    invariant (best is none) == (at == 0)
    invariant if towns.all_distinct(town => town) and best is some(tour) {
      @begins_truly(tour, from, towns)
        and every done in towns[..at] { @takes_at_least(tour.minutes, from, done, towns) }
    }

    first_leg = @leg(from, first)
    leaves = first_leg + @minutes_per_stop
    later = towns.filter(other => other != first)
    rest = @best_tour(first, later)
    tour = Tour {
      minutes: leaves + rest.minutes,
      sum_of_arrivals: first_leg + leaves * later.size + rest.sum_of_arrivals,
      first,
      first_leg,
    }

    proof one_fewer(towns, first)
    if best is some(other) and other.rank() <= tour.rank() { continue }
    best = tour
  }

  tour = best else return Tour { minutes: @leg(from, depot) }
  prove if towns.all_distinct(town => town) { @takes(tour.minutes, from, towns) } by {
    first_stop_decides(self, tour, from, towns)
  }

  tour
}

// The lowest is best. Places are numbered in the request's order.
fn Tour.rank(self) -> (Int, Int, Int) { (@minutes, @sum_of_arrivals, @first else depot) }

fn Driver.leg(self, from: Size, to: Size) -> Int {
  claim every minutes: Int {
    gets_there(@ways.links, from, to, minutes) == (minutes >= result)
  }

  claim result >= 0 and is_quickest(@ways.links, from, to, result)

  @ways.minutes(from, to) else panic("towns that it has a way to are joined through the depot")
}
