// What the searches for room work on: a copy of the Loading's figures that's quick to read and to
// change. Pieces are numbered as the Loading's cargo is, and bays as its trucks are.
import ./loading { Loading }
import ./request { Truck }
import ./schedule { Schedule }
import ./ways { place_named }

// One consignment. `carriers` are the trucks that could take it with no other cargo.
pub data Piece { kg: Int, pallet_count: Int, kind: Size, town: Size, carriers: List<Size> }

// What's the same throughout a plan. Pieces with the same goods are of one kind, and
// `clashes[a][b]` says whether two kinds have to be kept apart.
pub type Figures { pub readonly pieces: List<Piece>, pub readonly clashes: List<List<Bool>> }

pub fn Figures.new(loading: Loading) -> Figures {
  var kinds = Map<List<Text>, Size>(), first_of_kind = List<Size>(), pieces = List<Piece>()
  for item, cargo in loading.cargo {
    pallets = cargo.consignment.pallets
    var goods = pallets.map(pallet => Text(pallet.goods)).sorted()
    goods.dedup()
    kind = kinds.get_or_insert(goods, first_of_kind.size)
    if kind == first_of_kind.size { first_of_kind.push(item) }

    var carriers = List<Size>()
    for truck in 0..loading.holds.size {
      if loading.fits_alone(item, truck) { carriers.push(truck) }
    }

    town = place_named(loading.request.towns, cargo.consignment.town())
    pieces.push(Piece {
      kg: cargo.consignment.kg,
      pallet_count: pallets.size,
      kind,
      town,
      carriers,
    })
  }

  clashes = first_of_kind.map(a => first_of_kind.map(b => loading.clash(a, b)))
  Figures { pieces, clashes }
}

// Says whether the truck at this position can carry just these pieces.
pub fn Figures.can_carry(
  self,
  at: Size,
  truck: Truck,
  edit schedule: Schedule?,
  load: [Size],
) -> Bool {
  pieces = @pieces
  if load.sum(item => pieces[item].kg) > truck.kg_for_cargo()
      or load.sum(item => pieces[item].pallet_count) > truck.spaces_for_cargo()
      or load.any(item => not pieces[item].carriers.has(at))
      or load.any(a => load.any(b => @clashes[pieces[a].kind][pieces[b].kind])) {
    return false
  }

  edit on_roads = schedule else return true
  var towns = load.map(item => pieces[item].town).sorted()
  towns.dedup()
  on_roads.can_serve(towns)
}

// One truck's cargo, and the room that it leaves.
pub data Bay { aboard: List<Size>, spare_kg: Int, spare_pallets: Int }

// The task of finding room for `item` as well as what's in the bays. `in_play` has all of those.
pub type Puzzle {
  pub readonly bays: List<Bay>,
  pub readonly item: Size,
  pub readonly in_play: List<Size>,
}

pub fn Puzzle.new(loading: Loading, item: Size) -> Puzzle {
  bays = List.filled_by(loading.holds.size, truck => Bay {
    aboard: loading.holds[truck].aboard,
    spare_kg: loading.spare_kg(truck),
    spare_pallets: loading.spare_pallets(truck),
  })

  Puzzle { bays, item, in_play: bays.flat_map(bay => bay.aboard) + [item] }
}

// Says whether it's plain, without a search, that no arrangement has room.
pub fn Puzzle.is_hopeless(self, figures: Figures) -> Bool {
  piece = figures.pieces[@item]
  piece.carriers.is_empty()
    or figures.clashes[piece.kind][piece.kind]
    or piece.kg > @bays.sum(bay => bay.spare_kg)
    or piece.pallet_count > @bays.sum(bay => bay.spare_pallets)
}
