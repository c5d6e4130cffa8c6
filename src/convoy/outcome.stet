// What a plan is made of.
import json { Json }
import ./needs { Days }
import ./reasons { Reason }
import ./request { Amount, Pallet, Truck }

pub data Plan {
  manifests: List<Manifest>,  // One for each truck, in the request's order.
  supply: List<Supply>,       // One for each essential of each town, in the request's order.
  deferred: List<Deferred>,
  turns: List<Turn>,  // What was chosen, first to last.
}

pub data Manifest { truck: Truck, kg: Int, pallets: List<Pallet> }
pub data Deferred { pallet: Pallet, reason: Reason }

// The days are rounded down, and are none if the town doesn't use the essential.
pub data Supply {
  town: Text,
  essential: Text,
  delivered: Amount,
  days_before: Days?,
  days_after: Days?,
}

// One pallet or set that was chosen. It has no `shortage` if it adds to no town's days of supply.
pub data Turn { pallet_ids: List<Text>, town: Text, shortage: Shortage? }
pub data Shortage { essential: Text, days_left: Days }

pub Plan is Json
