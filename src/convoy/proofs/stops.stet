// The lemmas by which a hold's stops stand for its load, as far as the truck's run goes.

part of loading

spec fn are_stops_of(stops: [Size], cargo: [Cargo], truck: Int, towns: [Town]) -> Bool {
  stops.all_distinct(stop => stop)
    and every stop in stops {
      any each_one in cargo {
        each_one.truck == truck and goes_to(each_one.consignment.pallets, stop, towns)
      }
    }
    and every each_one in cargo {
      if each_one.truck == truck { are_served(each_one.consignment.pallets, stops, towns) }
    }
}

spec fn goes_to(pallets: [Pallet], place: Int, towns: [Town]) -> Bool {
  any pallet in pallets { place_of(towns, pallet.town) == place }
}

spec fn are_served(pallets: [Pallet], stops: [Size], towns: [Town]) -> Bool {
  every pallet in pallets {
    any stop in stops { stop == place_of(towns, pallet.town) }
  }
}

// Says that `stops` are the `earlier` ones and those for the added pallets.
spec fn adds_stops(stops: [Size], earlier: [Size], added: [Pallet], towns: [Town]) -> Bool {
  stops.all_distinct(stop => stop)
    and every stop in earlier { stops.has(stop) }
    and every stop in stops { earlier.has(stop) or goes_to(added, stop, towns) }
    and are_served(added, stops, towns)
}

proof fn stops_decide(loading: Loading, truck: Int, added: [Pallet], stops: [Size]) {
  require 0 <= truck < loading.holds.size
  require adds_stops(stops, loading.holds[truck].stops, added, loading.request.towns)

  spec request = loading.request
  spec load = load_of(loading.cargo, truck)
  spec places = places_of(request.towns, load + added)
  claim can_run(request, request.trucks[truck], stops)
    == can_run(request, request.trucks[truck], places)

  prove are_served(load, loading.holds[truck].stops, request.towns)
  prove every stop in stops { goes_to(load + added, stop, request.towns) }
  run_shortens(request, request.trucks[truck], stops, places)
  run_shortens(request, request.trucks[truck], places, stops)
}

proof fn stops_follow(
  before: [Cargo],
  after: [Cargo],
  item: Int,
  truck: Size,
  earlier: [Size],
  stops: [Size],
  towns: [Town],
) {
  require 0 <= item < before.size, before[item].truck is none
  require identical(after, before.with_item_at(item, Cargo { ..before[item], truck }))
  require are_stops_of(earlier, before, truck, towns),
    adds_stops(stops, earlier, before[item].consignment.pallets, towns)
  claim are_stops_of(stops, after, truck, towns)
  claim every other: Int, kept: List<Size> {
    if other != truck and are_stops_of(kept, before, other, towns) {
      are_stops_of(kept, after, other, towns)
    }
  }
}

proof fn run_with_less(request: Request, truck: Truck, more: [Pallet], less: [Pallet]) {
  require every pallet in less { is_among(pallet, more) }
  claim if can_run(request, truck, places_of(request.towns, more)) {
    can_run(request, truck, places_of(request.towns, less))
  }

  run_shortens(request, truck, places_of(request.towns, more), places_of(request.towns, less))
}
