// The words in which the promises about driving are stated. Only claims use its functions.
//
// Places are numbered. The depot is first, and the towns follow in the request's order.

part proofs/shorter_tours

import ./request { Name, Pallet, Request, Town, Truck }

pub const depot = 0

// A road in one direction.
pub data Link { from: Size, to: Size, minutes: u32 }

pub spec fn place_of(towns: [Town], name: Text) -> Int {
  opaque

  claim result == depot or (1 <= result <= towns.size and towns[result - 1].name == name)

  if towns.find_where(town => town.name == name) is some(at) { at + 1 } else { depot }
}

// Returns the roads that pass only through the depot and towns in the truck's `reaches`, in both
// directions.
pub spec fn links_for(request: Request, truck: Truck) -> [Link] {
  roads = request.roads else return []
  listed = roads
    .filter(road => is_open(request, truck, road.from) and is_open(request, truck, road.to))
    .map(road => Link {
      from: place_of(request.towns, road.from),
      to: place_of(request.towns, road.to),
      minutes: road.minutes,
    })

  listed + listed.map(link => Link { from: link.to, to: link.from, minutes: link.minutes })
}

pub spec fn is_open(request: Request, truck: Truck, name: Name) -> Bool {
  request.depot == name or truck.reaches.has(name)
}

// Says that some way along these roads takes no more than `minutes`.
pub spec fn gets_there(links: [Link], from: Int, to: Int, minutes: Int) -> Bool {
  decreases minutes

  minutes >= 0
    and (from == to or any link in links {
      link.from == from
        and 0 < link.minutes <= minutes
        and gets_there(links, link.to, to, minutes - link.minutes)
    })
}

// Says that the quickest way takes just this many minutes.
pub spec fn is_quickest(links: [Link], from: Int, to: Int, minutes: Int) -> Bool {
  gets_there(links, from, to, minutes) and not gets_there(links, from, to, minutes - 1)
}

pub spec fn has_way(links: [Link], town: Int) -> Bool {
  any minutes: Int { gets_there(links, depot, town, minutes) }
}

pub spec fn places_of(towns: [Town], pallets: [Pallet]) -> [Int] {
  pallets.map(pallet => place_of(towns, pallet.town))
}

// Says that a truck at `from` can stop once at each of these towns, in some order, and then be
// home, all within this many stops and minutes. A town may be listed more than once.
pub spec fn can_tour(
  links: [Link],
  per_stop: u32,
  from: Int,
  towns: [Int],
  stops: Int,
  minutes: Int,
) -> Bool {
  decreases stops

  if towns.is_empty() {
    return stops >= 0 and gets_there(links, from, depot, minutes)
  }

  stops > 0 and any next in towns {
    any leg in 0..=minutes - per_stop {
      gets_there(links, from, next, leg)
        and can_tour(
          links,
          per_stop,
          next,
          towns.filter(town => town != next),
          stops - 1,
          minutes - leg - per_stop,
        )
    }
  }
}

// Says that some run to these towns keeps within the truck's limits, if there are roads.
pub spec fn can_run(request: Request, truck: Truck, towns: [Int]) -> Bool {
  opaque
  request.roads is none
    or (truck.max_stops is some(stops)
      and truck.max_minutes is some(minutes)
      and truck.minutes_per_stop is some(per_stop)
      and can_tour(links_for(request, truck), per_stop, depot, towns, stops, minutes))
}
