// The words in which the promises about driving are stated. Only claims use its functions.
//
// Places are numbered. The depot is first, and the towns follow in the request's order.
import ./request { Name, Request, Town, Truck }

pub const depot = 0

// A road in one direction.
pub data Link { from: Size, to: Size, minutes: u32 }

pub spec fn place_of(towns: [Town], name: Text) -> Int {
  if towns.find_where(town => town.name == name) is some(at) { at + 1 } else { depot }
}

// Returns the roads that pass only through the depot and towns in the truck's `reaches`, in both
// directions.
pub spec fn links_for(request: Request, truck: Truck) -> [Link] {
  roads = request.roads else return []
  listed = roads
    .filter(road => is_open(request, truck, road.from) and is_open(request, truck, road.to))
    .map(road => Link {
      from: place_of(request.towns, road.from),
      to: place_of(request.towns, road.to),
      minutes: road.minutes,
    })

  listed + listed.map(link => Link { from: link.to, to: link.from, minutes: link.minutes })
}

pub spec fn is_open(request: Request, truck: Truck, name: Name) -> Bool {
  request.depot == name or truck.reaches.has(name)
}

// Says that some way along these roads takes no more than `minutes`.
pub spec fn gets_there(links: [Link], from: Int, to: Int, minutes: Int) -> Bool {
  decreases minutes

  minutes >= 0
    and (from == to or any link in links {
      link.from == from
        and 0 < link.minutes <= minutes
        and gets_there(links, link.to, to, minutes - link.minutes)
    })
}

// One way can follow another, and minutes may be left over.
pub proof fn ways_join(links: [Link], from: Int, via: Int, to: Int, first: Int, second: Int) {
  require gets_there(links, from, via, first), gets_there(links, via, to, second)
  decreases first + second
  claim gets_there(links, from, to, first + second)

  if from != via {
    prove every link in links {
      if 0 < link.minutes <= first and gets_there(links, link.to, via, first - link.minutes) {
        gets_there(links, link.to, to, first - link.minutes + second)
      }
    } by {
      ways_join(links, link.to, via, to, first - link.minutes, second)
    }
  } else {
    prove every link in links {
      if 0 < link.minutes <= second and gets_there(links, link.to, to, second - link.minutes) {
        gets_there(links, link.to, to, first + second - link.minutes)
      }
    } by {
      ways_join(links, link.to, link.to, to, first, second - link.minutes)
    }
  }
}
