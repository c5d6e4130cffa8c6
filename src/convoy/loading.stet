// Keeps track of which consignment is on which truck. Cargo only gets aboard through `load`, which
// refuses what a truck can't carry, so no way of choosing cargo can break a truck's rules.
import ./consignment { Consignment }
import ./request { Pallet, Request }

// `truck` is a position in the request's trucks, or none while the consignment waits.
pub data Cargo { consignment: Consignment, truck: Size? = none }

// What's on one truck. `aboard` has positions in the Loading's cargo.
pub data Hold { aboard: List<Size> = [], kg: Int = 0, pallet_count: Int = 0 }

pub type Loading {
  pub readonly request: Request,
  pub readonly cargo: List<Cargo>,
  pub readonly holds: List<Hold>,
}

pub fn Loading.new(take request: Request) -> Loading {
  cargo = consignment.group(request.pallets).map(each_one => Cargo { consignment: each_one })
  holds = List.filled(request.trucks.size, Hold {})
  Loading { request, cargo, holds }
}

pub fn Loading.spare_kg(self, truck: Size) -> Int {
  @request.trucks[truck].max_kg - @holds[truck].kg
}

pub fn Loading.spare_pallets(self, truck: Size) -> Int {
  @request.trucks[truck].max_pallets - @holds[truck].pallet_count
}

pub fn Loading.has_room(self, item: Size, truck: Size) -> Bool {
  added = @cargo[item].consignment
  added.kg <= @spare_kg(truck) and added.pallets.size <= @spare_pallets(truck)
}

// Says whether the truck would have room if it were empty.
pub fn Loading.is_big_enough(self, item: Size, truck: Size) -> Bool {
  added = @cargo[item].consignment
  limits = @request.trucks[truck]
  added.kg <= limits.max_kg and added.pallets.size <= limits.max_pallets
}

pub fn Loading.reaches(self, item: Size, truck: Size) -> Bool {
  @cargo[item].consignment.pallets.all(pallet => @request.trucks[truck].reaches.has(pallet.town))
}

// Says whether the goods of two consignments have to be kept apart. They may be the same one.
pub fn Loading.clash(self, item: Size, other: Size) -> Bool {
  a = @cargo[item].consignment
  b = @cargo[other].consignment
  @request.incompatible.any(
    ((first, second)) => (a.has_goods(first) and b.has_goods(second))
      or (a.has_goods(second) and b.has_goods(first))
  )
}

// Says whether the truck can take this consignment on top of what it carries now.
pub fn Loading.fits(self, item: Size, truck: Size) -> Bool {
  @has_room(item, truck)
    and @reaches(item, truck)
    and not @clash(item, item)
    and not @holds[truck].aboard.any(other => @clash(item, other))
}

pub fn Loading.fits_somewhere(self, item: Size) -> Bool {
  for truck in 0..@holds.size {
    if @fits(item, truck) { return true }
  }

  false
}

// Puts a waiting consignment on a truck. Returns false, and changes nothing, if it doesn't fit.
pub fn Loading.load(edit self, item: Size, truck: Size) -> Bool {
  require @cargo[item].truck is none

  if not @fits(item, truck) { return false }
  @cargo[item].truck = truck
  edit hold = @holds[truck]
  hold.aboard.push(item)
  hold.kg += @cargo[item].consignment.kg
  hold.pallet_count += @cargo[item].consignment.pallets.size
  true
}

pub fn Loading.unload(edit self, item: Size) {
  truck = @cargo[item].truck else panic("only loaded cargo is unloaded")
  @cargo[item].truck = none
  edit hold = @holds[truck]
  hold.aboard.retain(other => other != item)
  hold.kg -= @cargo[item].consignment.kg
  hold.pallet_count -= @cargo[item].consignment.pallets.size
}

// Lists a truck's pallets in the request's order, but with each set's side by side.
pub fn Loading.pallets_on(self, truck: Size) -> List<Pallet> {
  var pallets = List<Pallet>()
  for cargo in @cargo {
    if cargo.truck == truck { pallets.extend(cargo.consignment.pallets) }
  }

  pallets
}
