// The lemmas by which ways join up, and a tour can leave towns out.

part of driving

// A run that serves some towns can serve fewer.
pub proof fn run_shortens(request: Request, truck: Truck, more: [Int], fewer: [Int]) {
  require every town in fewer { more.has(town) }
  claim if can_run(request, truck, more) { can_run(request, truck, fewer) }

  if can_run(request, truck, more)
      and request.roads is not none
      and truck.max_stops is some(stops)
      and truck.max_minutes is some(minutes)
      and truck.minutes_per_stop is some(per_stop) {
    tour_shortens(links_for(request, truck), per_stop, depot, more, fewer, stops, minutes)
  }
}

pub proof fn tour_shortens(
  links: [Link],
  per_stop: u32,
  from: Int,
  more: [Int],
  fewer: [Int],
  stops: Int,
  minutes: Int,
) {
  require can_tour(links, per_stop, from, more, stops, minutes)
  require every town in fewer { more.has(town) }
  decreases stops
  claim can_tour(links, per_stop, from, fewer, stops, minutes)

  if more.is_empty() { return }
  prove every next in more {
    every leg in 0..=minutes - per_stop {
      if gets_there(links, from, next, leg)
          and can_tour(
            links,
            per_stop,
            next,
            more.filter(town => town != next),
            stops - 1,
            minutes - leg - per_stop,
          ) {
        can_tour(links, per_stop, from, fewer, stops, minutes)
      }
    }
  } by {
    later = fewer.filter(town => town != next)
    tour_shortens(
      links,
      per_stop,
      next,
      more.filter(town => town != next),
      later,
      stops - 1,
      minutes - leg - per_stop,
    )
    if not fewer.has(next) {
      prove later == fewer
      tour_passes_through(
        links,
        per_stop,
        from,
        next,
        leg,
        fewer,
        stops - 1,
        minutes - leg - per_stop,
        1,
        per_stop,
      )
    }
  }
}

// A truck can drive to where a tour begins, and stops and minutes may be left over.
proof fn tour_passes_through(
  links: [Link],
  per_stop: u32,
  from: Int,
  via: Int,
  first: Int,
  towns: [Int],
  stops: Int,
  minutes: Int,
  spare_stops: Int,
  spare_minutes: Int,
) {
  require gets_there(links, from, via, first), can_tour(links, per_stop, via, towns, stops, minutes)
  require spare_stops >= 0, spare_minutes >= 0
  decreases stops
  claim can_tour(links, per_stop, from, towns, stops + spare_stops, first + minutes + spare_minutes)

  if towns.is_empty() {
    ways_join(links, from, via, depot, first, minutes)
    ways_join(links, from, depot, depot, first + minutes, spare_minutes)
    return
  }

  prove every next in towns {
    every leg in 0..=minutes - per_stop {
      if gets_there(links, via, next, leg)
          and can_tour(
            links,
            per_stop,
            next,
            towns.filter(town => town != next),
            stops - 1,
            minutes - leg - per_stop,
          ) {
        can_tour(links, per_stop, from, towns, stops + spare_stops, first + minutes + spare_minutes)
      }
    }
  } by {
    ways_join(links, from, via, next, first, leg)
    tour_passes_through(
      links,
      per_stop,
      next,
      next,
      0,
      towns.filter(town => town != next),
      stops - 1,
      minutes - leg - per_stop,
      spare_stops,
      spare_minutes,
    )
  }
}

// One way can follow another, and minutes may be left over.
pub proof fn ways_join(links: [Link], from: Int, via: Int, to: Int, first: Int, second: Int) {
  require gets_there(links, from, via, first), gets_there(links, via, to, second)
  decreases first + second
  claim gets_there(links, from, to, first + second)

  if from != via {
    prove every link in links {
      if 0 < link.minutes <= first and gets_there(links, link.to, via, first - link.minutes) {
        gets_there(links, link.to, to, first - link.minutes + second)
      }
    } by {
      ways_join(links, link.to, via, to, first - link.minutes, second)
    }
  } else {
    prove every link in links {
      if 0 < link.minutes <= second and gets_there(links, link.to, to, second - link.minutes) {
        gets_there(links, link.to, to, first + second - link.minutes)
      }
    } by {
      ways_join(links, link.to, link.to, to, first, second - link.minutes)
    }
  }
}
