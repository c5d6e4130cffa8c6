// Keeps track of which consignment is on which truck. Cargo only gets aboard through `load`, which
// refuses what a truck can't carry, so no way of choosing cargo can break a truck's rules.

part proofs/gains, proofs/stops

import ./consignment { Consignment }
import ./driving { can_run, place_of, places_of, run_shortens }
import ./request { Name, Pallet, Request, Town, Truck }
import ./rules {
  can_carry, can_carry_own_load, has_no_marked_pair, has_whole_sets, is_among, is_within_limits,
  own_kg_of, own_spaces_of, reaches_all, suits_own_load, supplied, times_listed, with_its_set,
}
import ./runs { Driver, stops_for }
import ./ways { place_named }

// `truck` is a position in the request's trucks, or none while the consignment waits.
pub data Cargo { consignment: Consignment, truck: Size? = none }

// The cargo on one truck, without its own load. `aboard` has positions in the Loading's cargo, and
// `stops` has their towns' numbers as places.
pub data Hold {
  aboard: List<Size> = [],
  kg: Int = 0,
  pallet_count: Int = 0,
  stops: List<Size> = [],
}

pub type Loading {
  pub readonly request: Request,
  pub readonly cargo: List<Cargo>,
  pub readonly holds: List<Hold>,
  pub readonly drivers: Frozen<List<Driver?>>,  // One for each truck, which is none without roads.
}
  claim @holds.size == @request.trucks.size

  // The cargo is what was requested, with no set split.
  claim every each_one in @cargo {
    every pallet in each_one.consignment.pallets {
      identical(each_one.consignment.pallets, with_its_set(@request.pallets, pallet))
    }
  }
  claim every id: Text {
    @cargo.sum(each_one => times_listed(each_one.consignment.pallets, id))
      == times_listed(@request.pallets, id)
  }

  // The holds agree with the cargo.
  claim every item, each_one in @cargo {
    if each_one.truck is some(truck) { truck < @holds.size and @holds[truck].aboard.has(item) }
  }
  claim every truck, hold in @holds {
    every item in hold.aboard { item < @cargo.size and @cargo[item].truck == truck }
  }
  claim every truck, hold in @holds {
    hold.kg == kg_on(@cargo, truck) and hold.pallet_count == count_on(@cargo, truck)
  }

  // Each truck keeps to its limits and its towns, and has no incompatible goods.
  claim every truck, hold in @holds {
    own_kg_of(@request.trucks[truck]) + hold.kg <= @request.trucks[truck].max_kg
      and own_spaces_of(@request.trucks[truck]) + hold.pallet_count
        <= @request.trucks[truck].max_pallets
  }
  claim every each_one in @cargo {
    if each_one.truck is some(truck) {
      reaches_all(@request, @request.trucks[truck], each_one.consignment.pallets)
        and suits_own_load(@request, @request.trucks[truck], each_one.consignment.pallets)
    }
  }
  claim every a in @cargo {
    every b in @cargo {
      if a.truck is not none and a.truck == b.truck {
        has_no_marked_pair(@request, a.consignment.pallets, b.consignment.pallets)
      }
    }
  }

  // Each truck stops just where its cargo goes, and its run keeps to its limits.
  claim @drivers.size == @request.trucks.size and every at, truck in @request.trucks {
    if @drivers[at] is some(driver) {
      driver.is_for(@request, truck)
    } else {
      @request.roads is none
    }
  }
  claim every truck, hold in @holds {
    are_stops_of(hold.stops, @cargo, truck, @request.towns)
      and can_run(@request, @request.trucks[truck], hold.stops)
  }

pub fn Loading.new(take request: Request) -> Loading {
  proved require every truck in request.trucks { can_carry_own_load(request, truck) }
  claim identical(result.request, old request)
  claim every each_one in result.cargo { each_one.truck is none }

  cargo = consignment.group(request.pallets).map(each_one => Cargo { consignment: each_one })
  holds = List.filled(request.trucks.size, Hold {})
  drivers = Frozen.of(request.trucks.map(truck => Driver.of(request, truck)))
  Loading { request, cargo, holds, drivers }
}

pub fn Loading.spare_kg(self, truck: Size) -> Int {
  @request.trucks[truck].kg_for_cargo() - @holds[truck].kg
}

pub fn Loading.spare_pallets(self, truck: Size) -> Int {
  @request.trucks[truck].spaces_for_cargo() - @holds[truck].pallet_count
}

pub fn Loading.has_room(self, item: Size, truck: Size) -> Bool {
  claim result == is_within_limits(
    @request.trucks[truck],
    load_of(@cargo, truck) + @cargo[item].consignment.pallets,
  )

  added = @cargo[item].consignment
  added.kg <= @spare_kg(truck) and added.pallets.size <= @spare_pallets(truck)
}

// Says whether the truck would have room if it had no other cargo.
pub fn Loading.is_big_enough(self, item: Size, truck: Size) -> Bool {
  claim result == is_within_limits(@request.trucks[truck], @cargo[item].consignment.pallets)

  added = @cargo[item].consignment
  limits = @request.trucks[truck]
  added.kg <= limits.kg_for_cargo() and added.pallets.size <= limits.spaces_for_cargo()
}

pub fn Loading.reaches(self, item: Size, truck: Size) -> Bool {
  claim if truck < @holds.size {
    result == reaches_all(@request, @request.trucks[truck], @cargo[item].consignment.pallets)
  }

  @cargo[item].consignment.pallets.all(pallet => @reaches_town(truck, pallet.town))
}

fn Loading.reaches_town(self, truck: Size, town: Name) -> Bool {
  if not @request.trucks[truck].reaches.has(town) { return false }
  driver = @drivers[truck] else return true
  driver.has_way_to(place_named(@request.towns, town))
}

// Says whether a truck that reaches the consignment's town has time to go there alone.
pub fn Loading.has_time_alone(self, item: Size, truck: Size) -> Bool {
  require item < @cargo.size
  spec places = places_of(@request.towns, @cargo[item].consignment.pallets)
  claim result == can_run(@request, @request.trucks[truck], places)

  driver = @drivers[truck] else return true
  stops = @stops_with(item, [])
  proof run_shortens(@request, @request.trucks[truck], stops, places)
  proof run_shortens(@request, @request.trucks[truck], places, stops)
  driver.can_serve(stops)
}

// Says whether a truck that reaches the consignment's town has a stop and the time left for it.
fn Loading.run_allows(self, item: Size, truck: Size) -> Bool {
  require item < @cargo.size
  spec places = places_of(@request.towns, load_of(@cargo, truck) + @cargo[item].consignment.pallets)
  claim result == can_run(@request, @request.trucks[truck], places)

  driver = @drivers[truck] else return true
  stops = @stops_with(item, @holds[truck].stops)
  proof stops_decide(self, truck, @cargo[item].consignment.pallets, stops)
  prove if stops.size == @holds[truck].stops.size { stops == @holds[truck].stops }
  stops.size == @holds[truck].stops.size or driver.can_serve(stops)
}

fn Loading.stops_with(self, item: Size, take stops: List<Size>) -> List<Size> {
  stops_for(@cargo[item].consignment.pallets, @request.towns, stops)
}

// Says whether the goods of two consignments have to be kept apart. They may be the same one.
pub fn Loading.clash(self, item: Size, other: Size) -> Bool {
  spec these = @cargo[item].consignment.pallets
  spec those = @cargo[other].consignment.pallets

  claim result
    == not (has_no_marked_pair(@request, these, those)
      and has_no_marked_pair(@request, those, these))

  a = @cargo[item].consignment
  b = @cargo[other].consignment
  @request.incompatible.any(
    ((first, second)) => (a.has_goods(first) and b.has_goods(second))
      or (a.has_goods(second) and b.has_goods(first))
  )
}

pub fn Loading.clashes_with_own_load(self, item: Size, truck: Size) -> Bool {
  claim result
    == not suits_own_load(@request, @request.trucks[truck], @cargo[item].consignment.pallets)

  added = @cargo[item].consignment
  carrier = @request.trucks[truck]
  @request.incompatible.any(
    ((first, second)) => (carrier.has_own_goods(first) and added.has_goods(second))
      or (carrier.has_own_goods(second) and added.has_goods(first))
  )
}

// Says whether the consignment has to be kept apart from anything aboard, own load included.
pub fn Loading.clashes_with_load(self, item: Size, truck: Size) -> Bool {
  spec added = @cargo[item].consignment.pallets
  spec together = load_of(@cargo, truck) + added
  claim if item < @cargo.size and has_no_marked_pair(@request, added, added) {
    result
      == not (has_no_marked_pair(@request, together, together)
        and suits_own_load(@request, @request.trucks[truck], together))
  }

  @clashes_with_own_load(item, truck) or @holds[truck].aboard.any(other => @clash(item, other))
}

// Says whether the truck can take this consignment on top of what it carries now.
pub fn Loading.fits(self, item: Size, truck: Size) -> Bool {
  claim result == @could_take(item, truck)

  @has_room(item, truck)
    and @reaches(item, truck)
    and not @clash(item, item)
    and not @clashes_with_load(item, truck)
    and @run_allows(item, truck)
}

// Says whether the truck could take this consignment if it had no other cargo. A set whose own
// goods clash fits on no truck, and callers ask that just once, by `clash`.
pub fn Loading.fits_alone(self, item: Size, truck: Size) -> Bool {
  require item < @cargo.size, truck < @holds.size
  spec added = @cargo[item].consignment.pallets
  claim if has_no_marked_pair(@request, added, added) {
    result == can_carry(@request, @request.trucks[truck], added)
  }

  @reaches(item, truck)
    and @is_big_enough(item, truck)
    and not @clashes_with_own_load(item, truck)
    and @has_time_alone(item, truck)
}

pub fn Loading.fits_somewhere(self, item: Size) -> Bool {
  claim result == @has_place_for(item)

  for truck in 0..@holds.size {
    if @fits(item, truck) { return true }
  }

  false
}

// Puts a waiting consignment on a truck. Returns false, and changes nothing, if it doesn't fit.
pub fn Loading.load(edit self, item: Size, truck: Size) -> Bool {
  require @cargo[item].truck is none
  claim if result { @has_gained(item, old self) } else { identical(self, old self) }

  if not @fits(item, truck) { return false }
  stops = @stops_with(item, @holds[truck].stops)
  proof stops_decide(self, truck, @cargo[item].consignment.pallets, stops)
  spec before = self
  @cargo[item].truck = truck
  proof stops_follow(
    before.cargo,
    @cargo,
    item,
    truck,
    before.holds[truck].stops,
    stops,
    @request.towns,
  )
  edit hold = @holds[truck]
  hold.stops = stops
  hold.aboard.push(item)
  hold.kg += @cargo[item].consignment.kg
  hold.pallet_count += @cargo[item].consignment.pallets.size
  true
}

// Lists a truck's pallets in the request's order, but with each set's side by side.
pub fn Loading.pallets_on(self, truck: Size) -> List<Pallet> {
  require truck < @holds.size
  claim identical(result, load_of(@cargo, truck))
  claim can_carry(@request, @request.trucks[truck], result)
  claim has_whole_sets(@request.pallets, result)

  var pallets = List<Pallet>()
  for at, cargo in @cargo {
    invariant identical(pallets, load_of(@cargo[..at], truck))

    if cargo.truck == truck { pallets.extend(cargo.consignment.pallets) }
  }

  proof stops_decide(self, truck, [], @holds[truck].stops)
  pallets
}

// The rest of this file never runs. It has the words in which claims speak of a Loading.

pub spec fn kg_on(cargo: [Cargo], truck: Int) -> Int {
  cargo.sum(each_one => if each_one.truck == truck { each_one.consignment.kg } else { 0 })
}

pub spec fn count_on(cargo: [Cargo], truck: Int) -> Int {
  cargo.sum(each_one => if each_one.truck == truck { each_one.consignment.pallets.size } else { 0 })
}

pub spec fn times_on(cargo: [Cargo], truck: Int, id: Text) -> Int {
  cargo.sum(each_one => if each_one.truck == truck {
    times_listed(each_one.consignment.pallets, id)
  } else {
    0
  })
}

// Returns all the pallets that are on a truck.
pub spec fn load_of(cargo: [Cargo], truck: Int) -> [Pallet] {
  claim result.sum(pallet => pallet.kg) == kg_on(cargo, truck)
  claim result.size == count_on(cargo, truck)
  claim every id: Text { times_listed(result, id) == times_on(cargo, truck, id) }
  claim every pallet in result {
    any each_one in cargo {
      each_one.truck == truck and is_among(pallet, each_one.consignment.pallets)
    }
  }

  claim every each_one in cargo {
    if each_one.truck == truck {
      every pallet in each_one.consignment.pallets { is_among(pallet, result) }
    }
  }

  last = cargo.last() else return []
  earlier = load_of(cargo[..cargo.size - 1], truck)
  if last.truck == truck { earlier + last.consignment.pallets } else { earlier }
}

pub spec fn Loading.is_aboard(self, item: Int) -> Bool {
  0 <= item < @cargo.size and @cargo[item].truck is not none
}

// Says that the two have the same request and consignments, wherever those are stowed.
pub spec fn Loading.has_same_cargo(self, other: Loading) -> Bool {
  identical(@request, other.request)
    and @cargo.size == other.cargo.size
    and every item, each_one in @cargo {
      identical(each_one.consignment, other.cargo[item].consignment)
    }
}

pub spec fn Loading.times_aboard(self, id: Text) -> Int {
  @cargo.sum(each_one => if each_one.truck is none {
    0
  } else {
    times_listed(each_one.consignment.pallets, id)
  })
}

// Returns how much of an essential the cargo that's aboard brings to a town, in millionths.
pub spec fn Loading.delivered(self, town: Text, essential: Text) -> Int {
  @cargo.sum(each_one => if each_one.truck is none {
    0
  } else {
    supplied(each_one.consignment.pallets, town, essential)
  })
}

// Says that `item` has come aboard, and that nothing else has changed places.
pub spec fn Loading.has_gained(self, item: Int, before: Loading) -> Bool {
  @has_same_cargo(before)
    and not before.is_aboard(item)
    and @is_aboard(item)
    and every other in 0..@cargo.size {
      other == item or @cargo[other].truck == before.cargo[other].truck
    }
}

// Returns what's on each truck.
pub spec fn Loading.loads(self) -> [[Pallet]] {
  range_list(0, @holds.size).map(truck => load_of(@cargo, truck))
}

// Says that the truck's rules allow it to take this consignment as well.
pub spec fn Loading.could_take(self, item: Int, truck: Int) -> Bool {
  0 <= item < @cargo.size
    and 0 <= truck < @holds.size
    and can_carry(
      @request,
      @request.trucks[truck],
      load_of(@cargo, truck) + @cargo[item].consignment.pallets,
    )
}

pub spec fn Loading.has_place_for(self, item: Int) -> Bool {
  any truck in 0..@holds.size { @could_take(item, truck) }
}

// Says that no truck could take any of the cargo that's waiting.
pub spec fn Loading.is_full(self) -> Bool {
  every item, each_one in @cargo {
    if each_one.truck is none { not @has_place_for(item) }
  }
}
