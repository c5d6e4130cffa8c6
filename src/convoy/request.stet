// What the planners enter: the towns, the trucks and the pallets that aid groups ask to send.
import json { Json }
import ./wording

// A run's order is found by trying them all, so a higher limit would need another method.
pub const most_stops = 6

pub type Name = Text where not it.is_blank(), "can't be blank"
pub type Kilograms = u32 where it > 0, "must be at least 1"

// A quantity of an essential, in whichever unit the planners count that essential in.
pub type Quantity = Decimal(6)
pub type Amount = Quantity where it >= 0, "can't be negative"

pub data Request {
  goods: List<Name>,  // Every kind of goods, so that a misspelling can't hide an incompatibility.
  incompatible: List<(Name, Name)> = [],
  towns: List<Town>,
  // Runs are planned only with a depot, roads and each truck's limits for them.
  depot: Name? = none,
  roads: List<Road>? = none,
  trucks: List<Truck>,
  pallets: List<Pallet>,
}

pub data Town { name: Name, population: u32, essentials: Map<Text, Essential> = Map() }
pub data Essential { stock: Amount, daily_use_per_person: Amount }

// A road is two-way, and each end is a town or the depot.
pub data Road { from: Name, to: Name, minutes: u32 }

pub data Truck {
  name: Name,
  max_kg: u32,
  max_pallets: u32,
  reaches: List<Name>,
  max_stops: u32? = none,
  max_minutes: u32? = none,
  minutes_per_stop: u32? = none,
  own_load: List<OwnItem>? = none,  // It's optional so that JSON shows it just if it was given.
}

// Something that a truck carries for itself, such as spare diesel, and never unloads.
pub data OwnItem { goods: Name, kg: Kilograms, spaces: u32 }

pub data Pallet {
  id: Name,
  town: Name,
  aid_group: Name,
  goods: Name,
  kg: Kilograms,
  supplies: Map<Text, Amount> = Map(),  // What it adds to the town's stock of each essential.
  set: Name? = none,                    // Pallets with the same set depend on each other.
}

pub Request is Json
pub Truck is Json
pub Pallet is Json

// Reads a request from JSON. A misspelled field is refused, since skipping one such as `set` or
// `incompatible` would silently drop a rule.
pub fn Request.from_json(source: [u8]) -> Request fails json.Error {
  json.decode_strict<Request>(source) catch e { fail wording.with_advice(e, source) }
}

pub spec fn Road.joins(self, a: Text, b: Text) -> Bool {
  (@from == a and @to == b) or (@from == b and @to == a)
}

pub fn Road.name(self) -> Text { road_name(@from, @to) }
pub fn road_name(from: Str, to: Str) -> Text { "the road from '{from}' to '{to}'" }

pub fn Truck.own_items(self) -> [OwnItem] {
  items = @own_load else return []
  items
}

pub fn Truck.own_kg(self) -> Int { @own_items().sum(item => Int(item.kg)) }
pub fn Truck.own_spaces(self) -> Int { @own_items().sum(item => Int(item.spaces)) }

pub fn Truck.has_own_goods(self, goods: Str) -> Bool {
  @own_items().any(item => item.goods == goods)
}

// These are what the own load leaves of the truck's limits.
pub fn Truck.kg_for_cargo(self) -> Int { @max_kg - @own_kg() }
pub fn Truck.spaces_for_cargo(self) -> Int { @max_pallets - @own_spaces() }

// Returns what this pallet adds to a town's stock of an essential.
pub fn Pallet.amount_for(self, town: Str, essential: Str) -> Amount {
  if @town == town and @supplies.get(essential) is some(amount) { amount } else { 0 }
}
