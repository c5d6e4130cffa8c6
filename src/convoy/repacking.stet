// Searches for a way to rearrange the trucks so that they take one more consignment. It works on
// its own copy of the figures, and only proposes: the Loading still tests each load that's made.
//
// Trying every arrangement could take years, so this is a guided ejection search, as used in
// vehicle routing. A consignment that fits nowhere pushes others off a truck, and those then look
// for room in turn. Light cargo is pushed off first, and cargo gets harder to push off each time
// that it's stuck. To free a stop or time, all of a town's cargo is pushed off. It can miss an
// arrangement, most of all a very tight one. So with few trucks and pallets, every arrangement is
// tried too.
import random { Rng }
import ./budget { Budget }
import ./exhaustive
import ./loading { Loading }
import ./request { Truck, most_stops }
import ./schedule { Schedule }
import ./ways { place_named }

// With up to this many trucks and pallets, no arrangement is missed.
const few_trucks = 4
const few_pallets = 12

// One consignment. `carriers` are the trucks that could take it with no other cargo.
type Piece { kg: Int, pallet_count: Int, kind: Size, town: Size, carriers: List<Size> }

// What's kept throughout a plan. Pieces with the same goods are of one kind, and `clashes[a][b]`
// says whether two kinds have to be kept apart. With roads, each truck has a schedule.
pub type Repacker {
  pieces: List<Piece>,
  clashes: List<List<Bool>>,
  schedules: List<Schedule?>,
  budget: Budget,
}

pub fn Repacker.new(loading: Loading) -> Repacker {
  var kinds = Map<List<Text>, Size>(), first_of_kind = List<Size>(), pieces = List<Piece>()
  for item, cargo in loading.cargo {
    pallets = cargo.consignment.pallets
    var goods = pallets.map(pallet => Text(pallet.goods)).sorted()
    goods.dedup()
    kind = kinds.get_or_insert(goods, first_of_kind.size)
    if kind == first_of_kind.size { first_of_kind.push(item) }

    var carriers = List<Size>()
    for truck in 0..loading.holds.size {
      if loading.reaches(item, truck)
          and loading.is_big_enough(item, truck)
          and not loading.clashes_with_own_load(item, truck)
          and loading.has_time_alone(item, truck) {
        carriers.push(truck)
      }
    }

    town = place_named(loading.request.towns, cargo.consignment.town())
    pieces.push(Piece {
      kg: cargo.consignment.kg,
      pallet_count: pallets.size,
      kind,
      town,
      carriers,
    })
  }

  clashes = first_of_kind.map(a => first_of_kind.map(b => loading.clash(a, b)))
  schedules = loading.drivers.map(driver => driver.map(given => Schedule(given)))
  Repacker { pieces, clashes, schedules, budget: Budget(loading.request) }
}

// One truck during a search.
type Bay { aboard: List<Size>, spare_kg: Int, spare_pallets: Int }

// `homeless` are the pieces that still need a truck, and `grip` is the cost of pushing each piece
// off. It starts as the piece's weight, and grows by `grip_step` each time that the piece is stuck.
type Search {
  bays: List<Bay>,
  homeless: List<Size>,
  grip: List<Int>,
  grip_step: Int,
  rng: Rng,
  schedules: List<Schedule?>,
}

// Says that the piece is on a truck, or is looking for one.
spec fn Search.has(self, item: Size) -> Bool {
  @homeless.has(item) or any bay in @bays { bay.aboard.has(item) }
}

// A way to put a piece on a truck, by first taking `ejected` off it.
type Way { truck: Size, ejected: List<Size>, cost: Int }

// Returns each truck's cargo in an arrangement that has all that's loaded, and `item` too.
pub fn Repacker.arrange_with(edit self, loading: Loading, item: Size) -> List<List<Size>>? {
  claim if result is some(arrangement) {
    every other: Size {
      (any items in arrangement { items.has(other) }) == (other == item or loading.is_aboard(other))
    }
  }

  bays = List.filled_by(loading.holds.size, truck => Bay {
    aboard: loading.holds[truck].aboard,
    spare_kg: loading.spare_kg(truck),
    spare_pallets: loading.spare_pallets(truck),
  })

  if @is_hopeless(bays, @pieces[item]) { return none }

  in_play = bays.flat_map(bay => bay.aboard) + [item]
  town = @pieces[item].town
  steps = @budget.steps_for(town)
  is_small =
    bays.size <= few_trucks and in_play.sum(other => @pieces[other].pallet_count) <= few_pallets
  arrangement = if not is_small {
    @search_for_room(bays, item, steps)
  } else if @try_every_arrangement(in_play, loading.request.trucks) is some(from_scratch) {
    // The search's is better if it finds one, since it leaves most cargo where it was stowed.
    @search_for_room(bays, item, steps) else from_scratch
  } else {
    none
  }

  if arrangement is none { @budget.record_failure(town) }
  arrangement
}

fn Repacker.try_every_arrangement(edit self, items: [Size], trucks: [Truck]) -> List<List<Size>>? {
  claim if result is some(arrangement) {
    every item: Size {
      (any load in arrangement { load.has(item) }) == items.has(item)
    }
  }

  exhaustive.arrange(items, trucks.size, (at, load) => @can_carry(at, trucks[at], load))
}

fn Repacker.can_carry(edit self, at: Size, truck: Truck, load: [Size]) -> Bool {
  pieces = @pieces
  if load.sum(item => pieces[item].kg) > truck.kg_for_cargo()
      or load.sum(item => pieces[item].pallet_count) > truck.spaces_for_cargo()
      or load.any(item => not pieces[item].carriers.has(at))
      or load.any(a => load.any(b => @clashes[pieces[a].kind][pieces[b].kind])) {
    return false
  }

  edit schedule = @schedules[at] else return true
  var towns = load.map(item => pieces[item].town).sorted()
  towns.dedup()
  schedule.can_serve(towns)
}

fn Repacker.search_for_room(edit self, bays: [Bay], item: Size, steps: Int) -> List<List<Size>>? {
  claim if result is some(arrangement) {
    every other: Size {
      (any items in arrangement { items.has(other) })
        == (other == item or any bay in bays { bay.aboard.has(other) })
    }
  }

  // Every piece gains grip at the same rate. If each gained its own weight, a very light one would
  // always be the cheapest to push off, and two heavy ones would never trade trucks.
  in_play = bays.flat_map(bay => bay.aboard) + [item]
  heaviest_kg = in_play.map(other => @pieces[other].kg).max() else panic("the item is in play")

  // The seed is fixed, so the same request always gets the same plan.
  var search = Search {
    bays: copy bays,
    homeless: [item],
    grip: @pieces.map(piece => piece.kg),
    grip_step: heaviest_kg,
    rng: random.new(item),
    schedules: replace(edit @schedules, []),
  }

  for _ in 0..steps {
    invariant every other: Size {
      search.has(other) == (other == item or any bay in bays { bay.aboard.has(other) })
    }

    next = search.homeless.pop() else break
    search.place(self, next)
  }

  swap(edit @schedules, edit search.schedules)
  if search.homeless.is_empty() { search.bays.map(bay => bay.aboard) } else { none }
}

fn Repacker.is_hopeless(self, bays: [Bay], piece: Piece) -> Bool {
  piece.carriers.is_empty()
    or @clashes[piece.kind][piece.kind]
    or piece.kg > bays.sum(bay => bay.spare_kg)
    or piece.pallet_count > bays.sum(bay => bay.spare_pallets)
}

// Puts a piece on the truck where that costs least, and makes what it pushes off homeless.
fn Search.place(edit self, repacker: Repacker, item: Size) {
  claim every other: Size { @has(other) == (other == item or (old self).has(other)) }

  piece = repacker.pieces[item]
  var best: Way? = none
  for truck in piece.carriers {
    invariant if best is some(way) {
      way.truck < @bays.size and every other in way.ejected { @bays[way.truck].aboard.has(other) }
    }

    ejected = @choose_ejected(repacker, piece, truck)
    cost = blur(edit @rng, 1 + ejected.sum(other => @grip[other]))
    if best is some(other) and other.cost <= cost { continue }
    best = Way { truck, ejected, cost }
  }

  way = best else panic("cargo that was aboard, or isn't hopeless, has a carrier")
  if not way.ejected.is_empty() { @grip[item] += @grip_step }

  edit bay = @bays[way.truck]
  bay.aboard.retain(other => not way.ejected.has(other))
  for at, other in way.ejected {
    invariant identical(@homeless, old @homeless + way.ejected[..at])

    bay.spare_kg += repacker.pieces[other].kg
    bay.spare_pallets += repacker.pieces[other].pallet_count
    @homeless.push(other)
  }

  bay.aboard.push(item)
  bay.spare_kg -= piece.kg
  bay.spare_pallets -= piece.pallet_count
}

// Chooses what to take off a truck so that the piece fits: all that's incompatible with it, all
// that's for any stops that have to go, and then the cheapest of the rest, one at a time.
fn Search.choose_ejected(edit self, repacker: Repacker, piece: Piece, truck: Size) -> List<Size> {
  claim identical(@bays, old @bays) and identical(@homeless, old @homeless)
  claim every other in result { @bays[truck].aboard.has(other) }

  dropped = @choose_dropped_stops(repacker, piece, truck)
  bay = @bays[truck]
  pieces = repacker.pieces
  clashes = repacker.clashes[piece.kind]

  // The first of these is much quicker, and is all that a request without roads needs.
  var ejected = if dropped.is_empty() {
    bay.aboard.filter(other => clashes[pieces[other].kind])
  } else {
    bay.aboard.filter(other => clashes[pieces[other].kind] or dropped.has(pieces[other].town))
  }

  loop {
    missing_kg = piece.kg - bay.spare_kg - ejected.sum(other => pieces[other].kg)
    missing_pallets =
      piece.pallet_count - bay.spare_pallets - ejected.sum(other => pieces[other].pallet_count)
    if missing_kg <= 0 and missing_pallets <= 0 { return ejected }

    var best: Size? = none, best_cost = 0
    for other in bay.aboard {
      if ejected.has(other) { continue }

      // One that isn't enough by itself means that at least two have to go.
      is_enough = pieces[other].kg >= missing_kg and pieces[other].pallet_count >= missing_pallets
      cost = blur(edit @rng, if is_enough { @grip[other] } else { 2 * @grip[other] })
      if best is none or cost < best_cost {
        best = other
        best_cost = cost
      }
    }

    ejected.push(best else panic("a carrier has room once it's empty"))
  }
}

// Chooses the stops that a truck gives up so that its run can take in the piece's town. It keeps
// what it can, beginning with those that would cost most to give up.
fn Search.choose_dropped_stops(
  edit self,
  repacker: Repacker,
  piece: Piece,
  truck: Size,
) -> List<Size> {
  claim identical(@bays, old @bays) and identical(@homeless, old @homeless)

  edit schedule = @schedules[truck] else return []
  bay = @bays[truck]
  if bay.aboard.any(other => repacker.pieces[other].town == piece.town) { return [] }

  var stops = bay.stops_beside(piece, repacker, @grip)
  if stops.size < schedule.max_stops()
      and schedule.can_serve([piece.town] + stops.map(stop => stop.town)) {
    return []
  }

  for edit stop in stops { stop.cost = blur(edit @rng, stop.cost) }
  stops.sort_by(stop => -stop.cost)
  var kept = schedule.idle_route(), dropped = List<Size>()
  if not schedule.add_stop(edit kept, piece.town) { panic("a carrier has time to go there alone") }
  for stop in stops {
    if not schedule.add_stop(edit kept, stop.town) { dropped.push(stop.town) }
  }

  dropped
}

// A town that a truck stops at, with the cost of pushing off all of its cargo for there.
data HeldStop { town: Size, cost: Int }

// Lists the stops of the cargo that may share the truck with this piece.
fn Bay.stops_beside(self, piece: Piece, repacker: Repacker, grip: [Int]) -> List<HeldStop> {
  var stops = List<HeldStop>()
  stops.reserve(most_stops)
  for item in @aboard {
    other = repacker.pieces[item]
    if repacker.clashes[piece.kind][other.kind] { continue }
    if edit stops.first_where(stop => stop.town == other.town) is some(stop) {
      stop.cost += grip[item]
    } else {
      stops.push(HeldStop { town: other.town, cost: grip[item] })
    }
  }

  stops
}

// Scales a cost by a factor that varies about tenfold. With exact costs, or even a twofold blur,
// the search goes in circles on small convoys.
fn blur(edit rng: Rng, cost: Int) -> Int { cost * (100 + rng.below(1024)) }
