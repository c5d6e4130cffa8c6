// Puts one truck's stops in order, and times its run.
import json { Json }
import ./driving { depot }
import ./request { Pallet, Request, Town, Truck }
import ./ways { Ways, place_named }

// `minutes` is when the truck is home again, and the stops are in driving order.
pub data Run { minutes: Int, stops: List<Stop> }
pub data Stop { town: Text, arrives: Int, pallet_ids: List<Text> }

pub Run is Json

// What one truck's runs depend on. Its towns are given by their numbers as places, each once, and
// it has to have a way to them.
pub type Driver {
  pub readonly ways: Ways,
  pub readonly max_stops: u32,
  pub readonly max_minutes: u32,
  pub readonly minutes_per_stop: u32,
}

// Returns none if the request has no roads.
pub fn Driver.of(request: Request, truck: Truck) -> Driver? {
  if request.roads is none { return none }
  (some(max_stops), some(max_minutes), some(minutes_per_stop)) = (
    truck.max_stops,
    truck.max_minutes,
    truck.minutes_per_stop,
  ) else panic("with roads, every truck has limits for its run")
  Driver { ways: Ways(request, truck), max_stops, max_minutes, minutes_per_stop }
}

pub fn Driver.has_way_to(self, town: Size) -> Bool { @ways.minutes(depot, town) is not none }

// Says whether a run to these towns keeps within the truck's limits.
pub fn Driver.can_serve(self, towns: [Size]) -> Bool {
  towns.size <= @max_stops and @best_tour(depot, towns).minutes <= @max_minutes
}

// Returns the run that delivers these pallets. `towns` are all of the request's.
pub fn Driver.run_with(self, pallets: [Pallet], towns: [Town]) -> Run {
  var waiting = List<Size>()
  for pallet in pallets { waiting.push_unique(place_named(towns, pallet.town)) }

  var stops = List<Stop>(), here: Size = depot, leaves = 0
  while @best_tour(here, waiting).first is some(next) {
    town = towns[next - 1].name
    arrives = leaves + @leg(here, next)
    pallet_ids = pallets.filter(pallet => pallet.town == town).map(pallet => Text(pallet.id))
    stops.push(Stop { town, arrives, pallet_ids })
    waiting.retain(other => other != next)
    here = next
    leaves = arrives + @minutes_per_stop
  }

  Run { minutes: leaves + @leg(here, depot), stops }
}

// The rest of a run, with its times counted from when it sets off. It has no `first` stop if the
// truck only has to go home.
data Tour { minutes: Int, sum_of_arrivals: Int, first: Size? }

// Tries every order. The best one also has the best order for what's left after its first stop.
fn Driver.best_tour(self, from: Size, towns: [Size]) -> Tour {
  var best: Tour? = none
  for first in towns {
    arrives = @leg(from, first)
    leaves = arrives + @minutes_per_stop
    later = towns.filter(other => other != first)
    rest = @best_tour(first, later)
    tour = Tour {
      minutes: leaves + rest.minutes,
      sum_of_arrivals: arrives + leaves * later.size + rest.sum_of_arrivals,
      first,
    }

    if best is some(other) and other.rank() <= tour.rank() { continue }
    best = tour
  }

  best else Tour { minutes: @leg(from, depot), sum_of_arrivals: 0, first: none }
}

// The lowest is best. Places are numbered in the request's order.
fn Tour.rank(self) -> (Int, Int, Int) { (@minutes, @sum_of_arrivals, @first else depot) }

fn Driver.leg(self, from: Size, to: Size) -> Int {
  @ways.minutes(from, to) else panic("towns that it has a way to are joined through the depot")
}
