// The words in which the promises about driving are stated. Only claims use its functions.
//
// Places are numbered. The depot is first, and the towns follow in the request's order.
import ./request { Name, Pallet, Request, Town, Truck }

pub const depot = 0

// A road in one direction.
pub data Link { from: Size, to: Size, minutes: u32 }

pub spec fn place_of(towns: [Town], name: Text) -> Int {
  opaque

  claim result == depot or (1 <= result <= towns.size and towns[result - 1].name == name)

  if towns.find_where(town => town.name == name) is some(at) { at + 1 } else { depot }
}

// Returns the roads that pass only through the depot and towns in the truck's `reaches`, in both
// directions.
pub spec fn links_for(request: Request, truck: Truck) -> [Link] {
  roads = request.roads else return []
  listed = roads
    .filter(road => is_open(request, truck, road.from) and is_open(request, truck, road.to))
    .map(road => Link {
      from: place_of(request.towns, road.from),
      to: place_of(request.towns, road.to),
      minutes: road.minutes,
    })

  listed + listed.map(link => Link { from: link.to, to: link.from, minutes: link.minutes })
}

pub spec fn is_open(request: Request, truck: Truck, name: Name) -> Bool {
  request.depot == name or truck.reaches.has(name)
}

// Says that some way along these roads takes no more than `minutes`.
pub spec fn gets_there(links: [Link], from: Int, to: Int, minutes: Int) -> Bool {
  decreases minutes

  minutes >= 0
    and (from == to or any link in links {
      link.from == from
        and 0 < link.minutes <= minutes
        and gets_there(links, link.to, to, minutes - link.minutes)
    })
}

// Says that the quickest way takes just this many minutes.
pub spec fn is_quickest(links: [Link], from: Int, to: Int, minutes: Int) -> Bool {
  gets_there(links, from, to, minutes) and not gets_there(links, from, to, minutes - 1)
}

pub spec fn has_way(links: [Link], town: Int) -> Bool {
  any minutes: Int { gets_there(links, depot, town, minutes) }
}

pub spec fn places_of(towns: [Town], pallets: [Pallet]) -> [Int] {
  pallets.map(pallet => place_of(towns, pallet.town))
}

// Says that a truck at `from` can stop once at each of these towns, in some order, and then be
// home, all within this many stops and minutes. A town may be listed more than once.
pub spec fn can_tour(
  links: [Link],
  per_stop: u32,
  from: Int,
  towns: [Int],
  stops: Int,
  minutes: Int,
) -> Bool {
  decreases stops

  if towns.is_empty() {
    return stops >= 0 and gets_there(links, from, depot, minutes)
  }

  stops > 0 and any next in towns {
    any leg in 0..=minutes - per_stop {
      gets_there(links, from, next, leg)
        and can_tour(
          links,
          per_stop,
          next,
          towns.filter(town => town != next),
          stops - 1,
          minutes - leg - per_stop,
        )
    }
  }
}

// Says that some run to these towns keeps within the truck's limits, if there are roads.
pub spec fn can_run(request: Request, truck: Truck, towns: [Int]) -> Bool {
  opaque
  request.roads is none
    or (truck.max_stops is some(stops)
      and truck.max_minutes is some(minutes)
      and truck.minutes_per_stop is some(per_stop)
      and can_tour(links_for(request, truck), per_stop, depot, towns, stops, minutes))
}

// A run that serves some towns can serve fewer.
pub proof fn run_shortens(request: Request, truck: Truck, more: [Int], fewer: [Int]) {
  require every town in fewer { more.has(town) }
  claim if can_run(request, truck, more) { can_run(request, truck, fewer) }

  if can_run(request, truck, more)
      and request.roads is not none
      and truck.max_stops is some(stops)
      and truck.max_minutes is some(minutes)
      and truck.minutes_per_stop is some(per_stop) {
    tour_shortens(links_for(request, truck), per_stop, depot, more, fewer, stops, minutes)
  }
}

pub proof fn tour_shortens(
  links: [Link],
  per_stop: u32,
  from: Int,
  more: [Int],
  fewer: [Int],
  stops: Int,
  minutes: Int,
) {
  require can_tour(links, per_stop, from, more, stops, minutes)
  require every town in fewer { more.has(town) }
  decreases stops
  claim can_tour(links, per_stop, from, fewer, stops, minutes)

  if more.is_empty() { return }
  prove every next in more {
    every leg in 0..=minutes - per_stop {
      if gets_there(links, from, next, leg)
          and can_tour(
            links,
            per_stop,
            next,
            more.filter(town => town != next),
            stops - 1,
            minutes - leg - per_stop,
          ) {
        can_tour(links, per_stop, from, fewer, stops, minutes)
      }
    }
  } by {
    later = fewer.filter(town => town != next)
    tour_shortens(
      links,
      per_stop,
      next,
      more.filter(town => town != next),
      later,
      stops - 1,
      minutes - leg - per_stop,
    )
    if not fewer.has(next) {
      prove later == fewer
      tour_passes_through(
        links,
        per_stop,
        from,
        next,
        leg,
        fewer,
        stops - 1,
        minutes - leg - per_stop,
        1,
        per_stop,
      )
    }
  }
}

// A truck can drive to where a tour begins, and stops and minutes may be left over.
proof fn tour_passes_through(
  links: [Link],
  per_stop: u32,
  from: Int,
  via: Int,
  first: Int,
  towns: [Int],
  stops: Int,
  minutes: Int,
  spare_stops: Int,
  spare_minutes: Int,
) {
  require gets_there(links, from, via, first), can_tour(links, per_stop, via, towns, stops, minutes)
  require spare_stops >= 0, spare_minutes >= 0
  decreases stops
  claim can_tour(links, per_stop, from, towns, stops + spare_stops, first + minutes + spare_minutes)

  if towns.is_empty() {
    ways_join(links, from, via, depot, first, minutes)
    ways_join(links, from, depot, depot, first + minutes, spare_minutes)
    return
  }

  prove every next in towns {
    every leg in 0..=minutes - per_stop {
      if gets_there(links, via, next, leg)
          and can_tour(
            links,
            per_stop,
            next,
            towns.filter(town => town != next),
            stops - 1,
            minutes - leg - per_stop,
          ) {
        can_tour(links, per_stop, from, towns, stops + spare_stops, first + minutes + spare_minutes)
      }
    }
  } by {
    ways_join(links, from, via, next, first, leg)
    tour_passes_through(
      links,
      per_stop,
      next,
      next,
      0,
      towns.filter(town => town != next),
      stops - 1,
      minutes - leg - per_stop,
      spare_stops,
      spare_minutes,
    )
  }
}

// One way can follow another, and minutes may be left over.
pub proof fn ways_join(links: [Link], from: Int, via: Int, to: Int, first: Int, second: Int) {
  require gets_there(links, from, via, first), gets_there(links, via, to, second)
  decreases first + second
  claim gets_there(links, from, to, first + second)

  if from != via {
    prove every link in links {
      if 0 < link.minutes <= first and gets_there(links, link.to, via, first - link.minutes) {
        gets_there(links, link.to, to, first - link.minutes + second)
      }
    } by {
      ways_join(links, link.to, via, to, first - link.minutes, second)
    }
  } else {
    prove every link in links {
      if 0 < link.minutes <= second and gets_there(links, link.to, to, second - link.minutes) {
        gets_there(links, link.to, to, first + second - link.minutes)
      }
    } by {
      ways_join(links, link.to, link.to, to, first, second - link.minutes)
    }
  }
}
