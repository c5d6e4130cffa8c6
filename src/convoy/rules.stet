// The words in which the library's promises are stated. Only claims use these, and the planning
// code works each of them out for itself.
import ./driving { can_run, has_way, links_for, place_of, places_of }
import ./request { OwnItem, Pallet, Request, Town, Truck }

pub spec fn own_load_of(truck: Truck) -> [OwnItem] {
  if truck.own_load is some(items) { items } else { [] }
}

pub spec fn own_kg_of(truck: Truck) -> Int { own_load_of(truck).sum(item => item.kg) }
pub spec fn own_spaces_of(truck: Truck) -> Int { own_load_of(truck).sum(item => item.spaces) }

// Says that the truck keeps its rules before any cargo is loaded.
pub spec fn can_carry_own_load(request: Request, truck: Truck) -> Bool {
  own_kg_of(truck) <= truck.max_kg
    and own_spaces_of(truck) <= truck.max_pallets
    and every a in own_load_of(truck) {
      every b in own_load_of(truck) { not request.incompatible.has((a.goods, b.goods)) }
    }
}

// Returns the weight of everything aboard, when these pallets are the truck's cargo.
pub spec fn kg_aboard(truck: Truck, pallets: [Pallet]) -> Int {
  own_kg_of(truck) + pallets.sum(pallet => pallet.kg)
}

pub spec fn is_within_limits(truck: Truck, pallets: [Pallet]) -> Bool {
  kg_aboard(truck, pallets) <= truck.max_kg
    and own_spaces_of(truck) + pallets.size <= truck.max_pallets
}

pub spec fn reaches_all(request: Request, truck: Truck, pallets: [Pallet]) -> Bool {
  every pallet in pallets {
    truck.reaches.has(pallet.town)
      and (request.roads is none
        or has_way(links_for(request, truck), place_of(request.towns, pallet.town)))
  }
}

// Says that no pair is marked with goods from `first` on its left and from `second` on its right.
pub spec fn has_no_marked_pair(request: Request, first: [Pallet], second: [Pallet]) -> Bool {
  every a in first {
    every b in second { not request.incompatible.has((a.goods, b.goods)) }
  }
}

// Says that none of these pallets is incompatible with the truck's own load.
pub spec fn suits_own_load(request: Request, truck: Truck, pallets: [Pallet]) -> Bool {
  every pallet in pallets {
    every item in own_load_of(truck) {
      not request.incompatible.has((item.goods, pallet.goods))
        and not request.incompatible.has((pallet.goods, item.goods))
    }
  }
}

pub spec fn can_carry(request: Request, truck: Truck, pallets: [Pallet]) -> Bool {
  is_within_limits(truck, pallets)
    and reaches_all(request, truck, pallets)
    and has_no_marked_pair(request, pallets, pallets)
    and suits_own_load(request, truck, pallets)
    and can_run(request, truck, places_of(request.towns, pallets))
}

pub spec fn travel_together(a: Pallet, b: Pallet) -> Bool {
  if a.set is none { b.set is none and a.id == b.id } else { a.set == b.set }
}

// Returns the pallet along with the rest of its set.
pub spec fn with_its_set(requested: [Pallet], pallet: Pallet) -> [Pallet] {
  requested.filter(other => travel_together(pallet, other))
}

pub spec fn times_listed(pallets: [Pallet], id: Text) -> Int {
  pallets.sum(pallet => Int(pallet.id == id))
}

pub spec fn is_among(pallet: Pallet, pallets: [Pallet]) -> Bool {
  any other in pallets { identical(other, pallet) }
}

// Says that each of these pallets was requested just as it is, and has the rest of its set with it.
pub spec fn has_whole_sets(requested: [Pallet], pallets: [Pallet]) -> Bool {
  every pallet in pallets {
    is_among(pallet, requested)
      and every other in with_its_set(requested, pallet) { is_among(other, pallets) }
  }
}

// Returns how much of an essential these pallets bring to a town, in millionths.
pub spec fn supplied(pallets: [Pallet], town: Text, essential: Text) -> Int {
  pallets.sum(pallet => if pallet.town == town and pallet.supplies.get(essential) is some(amount) {
    amount.units
  } else {
    0
  })
}

// Names each essential of each town, in order.
pub spec fn essentials_of(towns: [Town]) -> [(Text, Text)] {
  towns.flat_map(town => town.essentials.keys().map(essential => (Text(town.name), essential)))
}

// Returns how much of an essential the whole town uses in a day, in millionths.
pub spec fn daily_use_of(town: Town, essential: Text) -> Int {
  listed = town.essentials.get(essential) else return 0
  listed.daily_use_per_person.units * town.population
}

// Returns how much of an essential the town has before the convoy arrives, in millionths.
pub spec fn stock_of(town: Town, essential: Text) -> Int {
  listed = town.essentials.get(essential) else return 0
  listed.stock.units
}
