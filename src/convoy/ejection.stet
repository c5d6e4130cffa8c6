// Looks for room by a guided ejection search, as used in vehicle routing.
//
// A consignment that fits nowhere pushes others off a truck, and those then look for room in turn.
// Light cargo is pushed off first, and cargo gets harder to push off each time that it's stuck. To
// free a stop or time, all of a town's cargo is pushed off. It can miss an arrangement, most of all
// a very tight one.
import random { Rng }
import ./puzzle { Bay, Figures, Piece, Puzzle }
import ./request { most_stops }
import ./schedule { Schedule }

// Returns each truck's pieces, or none if some still have no truck after this many steps. The
// puzzle mustn't be hopeless.
pub fn arrange(
  puzzle: Puzzle,
  steps: Int,
  figures: Figures,
  edit schedules: [Schedule?],
) -> List<List<Size>>? {
  claim if result is some(arrangement) {
    every other: Size {
      (any items in arrangement { items.has(other) })
        == (other == puzzle.item or any bay in puzzle.bays { bay.aboard.has(other) })
    }
  }

  // Every piece gains grip at the same rate. If each gained its own weight, a very light one would
  // always be the cheapest to push off, and two heavy ones would never trade trucks.
  heaviest_kg =
    puzzle.in_play.map(other => figures.pieces[other].kg).max() else panic("the item is in play")

  // The seed is fixed, so the same request always gets the same plan.
  var search = Search {
    bays: puzzle.bays,
    homeless: [puzzle.item],
    grip: figures.pieces.map(piece => piece.kg),
    grip_step: heaviest_kg,
    rng: random.new(puzzle.item),
  }

  for _ in 0..steps {
    invariant every other: Size {
      search.has(other)
        == (other == puzzle.item or any bay in puzzle.bays { bay.aboard.has(other) })
    }

    next = search.homeless.pop() else break
    search.place(next, figures, edit schedules)
  }

  if search.homeless.is_empty() { search.bays.map(bay => bay.aboard) } else { none }
}

// `homeless` are the pieces that still need a truck, and `grip` is the cost of pushing each piece
// off. It starts as the piece's weight, and grows by `grip_step` each time that the piece is stuck.
type Search { bays: List<Bay>, homeless: List<Size>, grip: List<Int>, grip_step: Int, rng: Rng }

// Says that the piece is on a truck, or is looking for one.
spec fn Search.has(self, item: Size) -> Bool {
  @homeless.has(item) or any bay in @bays { bay.aboard.has(item) }
}

// A way to put a piece on a truck, by first taking `ejected` off it.
type Placement { truck: Size, ejected: List<Size>, cost: Int }

// Puts a piece on the truck where that costs least, and makes what it pushes off homeless.
inline fn Search.place(edit self, item: Size, figures: Figures, edit schedules: [Schedule?]) {
  claim every other: Size { @has(other) == (other == item or (old self).has(other)) }

  piece = figures.pieces[item]
  var best: Placement? = none
  for truck in piece.carriers {
    invariant if best is some(chosen) {
      chosen.truck < @bays.size
        and every other in chosen.ejected { @bays[chosen.truck].aboard.has(other) }
    }

    dropped = if edit schedules[truck] is some(schedule) {
      @choose_dropped_stops(piece, truck, figures, edit schedule)
    } else {
      List<Size>()
    }

    ejected = @choose_ejected(piece, truck, dropped, figures)
    cost = blur(edit @rng, 1 + ejected.sum(other => @grip[other]))
    if best is some(other) and other.cost <= cost { continue }
    best = Placement { truck, ejected, cost }
  }

  chosen = best else panic("cargo that was aboard, or isn't hopeless, has a carrier")
  if not chosen.ejected.is_empty() { @grip[item] += @grip_step }

  edit bay = @bays[chosen.truck]
  bay.aboard.retain(other => not chosen.ejected.has(other))
  for at, other in chosen.ejected {
    invariant identical(@homeless, old @homeless + chosen.ejected[..at])

    bay.spare_kg += figures.pieces[other].kg
    bay.spare_pallets += figures.pieces[other].pallet_count
    @homeless.push(other)
  }

  bay.aboard.push(item)
  bay.spare_kg -= piece.kg
  bay.spare_pallets -= piece.pallet_count
}

// Chooses what to take off a truck so that the piece fits: all that's incompatible with it, all
// that's for the `dropped` stops, and then the cheapest of the rest, one at a time.
fn Search.choose_ejected(
  edit self,
  piece: Piece,
  truck: Size,
  dropped: [Size],
  figures: Figures,
) -> List<Size> {
  claim identical(@bays, old @bays) and identical(@homeless, old @homeless)
  claim every other in result { @bays[truck].aboard.has(other) }

  bay = @bays[truck]
  pieces = figures.pieces
  clashes = figures.clashes[piece.kind]

  // The first of these is much quicker, and is all that a request without roads needs.
  var ejected = if dropped.is_empty() {
    bay.aboard.filter(other => clashes[pieces[other].kind])
  } else {
    bay.aboard.filter(other => clashes[pieces[other].kind] or dropped.has(pieces[other].town))
  }

  loop {
    missing_kg = piece.kg - bay.spare_kg - ejected.sum(other => pieces[other].kg)
    missing_pallets =
      piece.pallet_count - bay.spare_pallets - ejected.sum(other => pieces[other].pallet_count)
    if missing_kg <= 0 and missing_pallets <= 0 { return ejected }

    var best: Size? = none, best_cost = 0
    for other in bay.aboard {
      if ejected.has(other) { continue }

      // One that isn't enough by itself means that at least two have to go.
      is_enough = pieces[other].kg >= missing_kg and pieces[other].pallet_count >= missing_pallets
      cost = blur(edit @rng, if is_enough { @grip[other] } else { 2 * @grip[other] })
      if best is none or cost < best_cost {
        best = other
        best_cost = cost
      }
    }

    ejected.push(best else panic("a carrier has room once it's empty"))
  }
}

// Chooses the stops that a truck gives up so that its run can take in the piece's town. It keeps
// what it can, beginning with those that would cost most to give up.
fn Search.choose_dropped_stops(
  edit self,
  piece: Piece,
  truck: Size,
  figures: Figures,
  edit schedule: Schedule,
) -> List<Size> {
  claim identical(@bays, old @bays) and identical(@homeless, old @homeless)

  bay = @bays[truck]
  if bay.aboard.any(other => figures.pieces[other].town == piece.town) { return [] }

  var stops = stops_beside(piece, bay, figures, @grip)
  if stops.size < schedule.max_stops()
      and schedule.can_serve([piece.town] + stops.map(stop => stop.town)) {
    return []
  }

  for edit stop in stops { stop.cost = blur(edit @rng, stop.cost) }
  stops.sort_by(stop => -stop.cost)
  var kept = schedule.idle_route(), dropped = List<Size>()
  if not schedule.add_stop(edit kept, piece.town) { panic("a carrier has time to go there alone") }
  for stop in stops {
    if not schedule.add_stop(edit kept, stop.town) { dropped.push(stop.town) }
  }

  dropped
}

// A town that a truck stops at, with the cost of pushing off all of its cargo for there.
data HeldStop { town: Size, cost: Int }

// Lists the stops of the cargo that may share the truck with this piece.
fn stops_beside(piece: Piece, bay: Bay, figures: Figures, grip: [Int]) -> List<HeldStop> {
  var stops = List<HeldStop>()
  stops.reserve(most_stops)
  for item in bay.aboard {
    other = figures.pieces[item]
    if figures.clashes[piece.kind][other.kind] { continue }
    if edit stops.first_where(stop => stop.town == other.town) is some(stop) {
      stop.cost += grip[item]
    } else {
      stops.push(HeldStop { town: other.town, cost: grip[item] })
    }
  }

  stops
}

// Scales a cost by a factor that varies about tenfold. With exact costs, or even a twofold blur,
// the search goes in circles on small convoys.
fn blur(edit rng: Rng, cost: Int) -> Int { cost * (100 + rng.below(1024)) }
