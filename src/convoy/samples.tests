// Short ways to write the parts of a request, for all the tests.
import ./request { Amount, Essential, Kilograms, OwnItem, Pallet, Request, Road, Town, Truck }

// Returns a town of 100 people who use 1 unit of water a day each.
pub fn town(name: Str, water: Amount) -> Town {
  essential = Essential { stock: water, daily_use_per_person: 1 }
  Town { name, population: 100, essentials: Map.of_pairs([("water", essential)]) }
}

pub fn truck(name: Str, max_kg: u32, max_pallets: u32, reaches: Str = "Arden Brill") -> Truck {
  Truck { name, max_kg, max_pallets, reaches: reaches.words().map(word => Text(word)) }
}

// Gives the truck an own load that's written as "fuel 400 1, water 40 0": goods, kg and spaces.
pub fn carrying(plain: Truck, written: Str) -> Truck {
  var own_load = List<OwnItem>()
  for item in written.split(',') {
    [goods, kg, spaces] = item.words().list() else panic("an item has goods and two figures")
    own_load.push(OwnItem { goods, kg: figure(kg), spaces: figure(spaces) })
  }

  Truck { ..plain, own_load }
}

fn figure(written: Str) -> u32 { u32(written.to_int() else panic("a figure is a number")) }

// Returns a pallet that supplies no essential.
pub fn pallet(id: Str, goods: Str, kg: Kilograms = 100, to: Str = "Arden") -> Pallet {
  Pallet { id, town: to, aid_group: "Relief", goods, kg }
}

// Returns a pallet that gives a `town` one day of water.
pub fn water(id: Str, to: Str = "Arden", kg: Kilograms = 100) -> Pallet {
  Pallet { ..pallet(id, "water", kg, to), supplies: Map.of_pairs([("water", 100)]) }
}

pub fn in_set(set: Str, member: Pallet) -> Pallet { Pallet { ..member, set: Text(set) } }

// Returns a request in which Arden has 1 day of water, Brill has 3, and fuel can't ride with water.
pub fn request_for(trucks: [Truck], pallets: [Pallet]) -> Request {
  Request {
    goods: ["water", "fuel", "pump", "hoses", "tents"],
    incompatible: [("fuel", "water")],
    towns: [town("Arden", 100), town("Brill", 300)],
    trucks: copy trucks,
    pallets: copy pallets,
  }
}

pub fn limited(plain: Truck, max_stops: u32, max_minutes: u32, minutes_per_stop: u32 = 0) -> Truck {
  Truck { ..plain, max_stops, max_minutes, minutes_per_stop }
}

// Gives the request a depot named Base, and roads that are written as "Base Arden 30, Arden Brill
// 5".
pub fn with_roads(request: Request, written: Str) -> Request {
  var roads = List<Road>()
  for road in written.split(',') {
    [from, to, minutes] = road.words().list() else panic("a road has two ends and its minutes")
    roads.push(Road { from, to, minutes: figure(minutes) })
  }

  Request { ..request, depot: "Base", roads }
}

pub fn ids(pallets: [Pallet]) -> Text { pallets.map(each_pallet => each_pallet.id).join(" ") }
