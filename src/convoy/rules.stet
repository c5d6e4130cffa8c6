// The words in which the library's promises are stated. Only claims use these, and the planning
// code works each of them out for itself.
import ./request { Pallet, Request, Truck }

pub spec fn is_within_limits(truck: Truck, pallets: [Pallet]) -> Bool {
  pallets.sum(pallet => pallet.kg) <= truck.max_kg and pallets.size <= truck.max_pallets
}

pub spec fn reaches_all(truck: Truck, pallets: [Pallet]) -> Bool {
  every pallet in pallets { truck.reaches.has(pallet.town) }
}

pub spec fn are_compatible(request: Request, pallets: [Pallet]) -> Bool {
  every a in pallets {
    every b in pallets { not request.incompatible.has((a.goods, b.goods)) }
  }
}

pub spec fn can_carry(request: Request, truck: Truck, pallets: [Pallet]) -> Bool {
  is_within_limits(truck, pallets)
    and reaches_all(truck, pallets)
    and are_compatible(request, pallets)
}

pub spec fn travel_together(a: Pallet, b: Pallet) -> Bool {
  if a.set is none { b.set is none and a.id == b.id } else { a.set == b.set }
}

// Returns the pallet along with the rest of its set.
pub spec fn with_its_set(requested: [Pallet], pallet: Pallet) -> [Pallet] {
  requested.filter(other => travel_together(pallet, other))
}

pub spec fn times_listed(pallets: [Pallet], id: Text) -> Int {
  pallets.sum(pallet => Int(pallet.id == id))
}
