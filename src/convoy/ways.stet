// Finds the minutes of the quickest way between any two places, on the roads that one truck may
// use.

part proofs/quickest

import ./driving { Link, depot, gets_there, is_open, links_for, place_of, ways_join }
import ./request { Name, Request, Town, Truck }

pub type Ways { pub readonly links: List<Link>, minutes_to: List<List<Int?>> }
  claim every to, times in @minutes_to { are_quickest(times, @links, to) }

// Says that each place has the least minutes from there to `to`, or none if there's no way.
spec fn are_quickest(times: [Int?], links: [Link], to: Int) -> Bool {
  every from, time in times {
    every minutes: Int {
      gets_there(links, from, to, minutes) == (time is some(least) and least <= minutes)
    }
  }
}

pub fn Ways.new(request: Request, truck: Truck) -> Ways {
  claim result.links == links_for(request, truck)

  links = open_links(request, truck)
  place_count = request.towns.size + 1
  minutes_to = List.filled_by(place_count, to => quickest_times(links, place_count, to))
  Ways { links, minutes_to }
}

// Returns none if the truck has no way from the one place to the other.
pub fn Ways.minutes(self, from: Size, to: Size) -> Int? {
  claim every minutes: Int {
    gets_there(@links, from, to, minutes) == (result is some(least) and least <= minutes)
  }

  @minutes_to[to][from]
}

// Returns the number of a listed town, or of the depot.
pub fn place_named(towns: [Town], name: Str) -> Size {
  claim result == place_of(towns, name)

  if towns.find_where(town => town.name == name) is some(at) { at + 1 } else { depot }
}

fn open_links(request: Request, truck: Truck) -> List<Link> {
  claim result == links_for(request, truck)

  roads = request.roads else return []
  listed = roads
    .filter(road => may_pass(request, truck, road.from) and may_pass(request, truck, road.to))
    .map(road => Link {
      from: place_named(request.towns, road.from),
      to: place_named(request.towns, road.to),
      minutes: road.minutes,
    })

  listed + listed.map(link => Link { from: link.to, to: link.from, minutes: link.minutes })
}

fn may_pass(request: Request, truck: Truck, name: Name) -> Bool {
  request.depot == name or truck.reaches.has(name)
}

// This is the Bellman-Ford method: it takes shortcuts until there are none. The graph package would
// be faster on a large map, but its claims don't say enough to prove that the times are true.
fn quickest_times(links: [Link], place_count: Size, to: Size) -> List<Int?> {
  require links.all(link => link.minutes > 0)
  claim are_quickest(result, links, to)

  var times = List<Int?>.filled(place_count, none)
  times[to] = 0
  loop {
    // Each time that's known is that of a real way.
    invariant are_possible(times, links, to)

    var is_settled = true
    for link in links {
      rest = times[link.to] else continue
      if times[link.from] is some(known) and known <= link.minutes + rest { continue }
      times[link.from] = link.minutes + rest
      is_settled = false
    }

    if is_settled { break }
  }

  proof settled_is_quickest(times, links, to)
  times
}
