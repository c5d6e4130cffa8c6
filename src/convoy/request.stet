// What the planners enter: the towns, the trucks and the pallets that aid groups ask to send.
import json { Json }

pub type Name = Text where not it.is_blank(), "can't be blank"
pub type Kilograms = u32 where it > 0, "must be at least 1"

// A quantity of an essential, in whichever unit the planners count that essential in.
pub type Quantity = Decimal(6)
pub type Amount = Quantity where it >= 0, "can't be negative"

pub data Request {
  goods: List<Name>,  // Every kind of goods, so that a misspelling can't hide an incompatibility.
  incompatible: List<(Name, Name)> = [],
  towns: List<Town>,
  trucks: List<Truck>,
  pallets: List<Pallet>,
}

pub data Town { name: Name, population: u32, essentials: Map<Text, Essential> = Map() }
pub data Essential { stock: Amount, daily_use_per_person: Amount }
pub data Truck { name: Name, max_kg: u32, max_pallets: u32, reaches: List<Name> }

pub data Pallet {
  id: Name,
  town: Name,
  aid_group: Name,
  goods: Name,
  kg: Kilograms,
  supplies: Map<Text, Amount> = Map(),  // What it adds to the town's stock of each essential.
  set: Name? = none,                    // Pallets with the same set depend on each other.
}

pub Request is Json
pub Truck is Json
pub Pallet is Json

// Reads a request from JSON. A misspelled field is refused, since skipping one such as `set` or
// `incompatible` would silently drop a rule.
pub fn Request.from_json(source: [u8]) -> Request fails json.Error {
  json.decode_strict<Request>(source)
}

// Returns what this pallet adds to a town's stock of an essential.
pub fn Pallet.amount_for(self, town: Str, essential: Str) -> Amount {
  if @town == town and @supplies.get(essential) is some(amount) { amount } else { 0 }
}
