// What a plan is made of.
import json { Json }
import ./needs { Days, is_days_of }
import ./reasons { Reason }
import ./request { Amount, Name, OwnItem, Pallet, Request, Town, Truck }
import ./rules {
  can_carry, essentials_of, has_whole_sets, is_among, kg_aboard, supplied, times_listed,
  with_its_set,
}
import ./runs { Run }

pub data Plan {
  manifests: List<Manifest>,  // One for each truck, in the request's order.
  supply: List<Supply>,       // One for each essential of each town, in the request's order.
  deferred: List<Deferred>,
  turns: List<Turn>,  // What was chosen, first to last.
}

// Its `kg` includes the truck's own load. It has a `run` just if the request has roads.
pub data Manifest { truck: Truck, kg: Int, pallets: List<Pallet>, run: Run? = none }

pub data Deferred { pallet: Pallet, reason: Reason }

// The days are rounded down, and are none if the town doesn't use the essential.
pub data Supply {
  town: Text,
  essential: Text,
  delivered: Amount,
  days_before: Days?,
  days_after: Days?,
}

// One pallet or set that was chosen. It has no `shortage` if it adds to no town's days of supply.
pub data Turn { pallet_ids: List<Text>, town: Text, shortage: Shortage? }
pub data Shortage { essential: Text, days_left: Days }

pub Plan is Json

// Says that each truck has a manifest, which shows its true weight, keeps to its limits and its
// towns, and has no incompatible goods.
pub spec fn Plan.has_safe_trucks(self, request: Request) -> Bool {
  @manifests.size == request.trucks.size and every at, manifest in @manifests {
    identical(manifest.truck, request.trucks[at])
      and manifest.kg == kg_aboard(manifest.truck, manifest.pallets)
      and can_carry(request, manifest.truck, manifest.pallets)
  }
}

// Says that a checkpoint that weighs, counts and looks through all that's in a truck's load bed
// finds the manifest's weight, nothing over a limit, and no incompatible goods.
pub spec fn Manifest.passes_checkpoint(self, request: Request) -> Bool {
  own: [OwnItem] = @truck.own_load else []
  @kg == own.sum(item => item.kg) + @pallets.sum(pallet => pallet.kg)
    and @kg <= @truck.max_kg
    and own.sum(item => item.spaces) + @pallets.size <= @truck.max_pallets
    and every pair in request.incompatible { not (@has_aboard(pair.0) and @has_aboard(pair.1)) }
}

spec fn Manifest.has_aboard(self, goods: Name) -> Bool {
  (any pallet in @pallets { pallet.goods == goods })
    or (@truck.own_load is some(own) and any item in own { item.goods == goods })
}

// Says that with roads each manifest has the right run for its pallets, which strands no cargo or
// driver, and that without them it has none.
pub spec fn Plan.has_true_runs(self, request: Request) -> Bool {
  every manifest in @manifests { manifest.has_true_run(request) }
}

pub spec fn Manifest.has_true_run(self, request: Request) -> Bool {
  run = @run else return request.roads is none
  request.roads is not none
    and run.is_right_for(request, @truck, @pallets)
    and run.strands_nothing(@truck, @pallets)
}

pub spec fn Plan.keeps_sets_whole(self, request: Request) -> Bool {
  every manifest in @manifests { has_whole_sets(request.pallets, manifest.pallets) }
}

// Says that each requested pallet is listed once, just as it was entered, and that no other is.
pub spec fn Plan.lists_each_pallet_once(self, request: Request) -> Bool {
  is_each_id_listed_once = every id: Text {
    @manifests.sum(manifest => times_listed(manifest.pallets, id))
        + @deferred.sum(left => Int(left.pallet.id == id))
      == Int(any pallet in request.pallets { pallet.id == id })
  }

  is_each_id_listed_once
    and every manifest in @manifests {
      every pallet in manifest.pallets { is_among(pallet, request.pallets) }
    }
    and every left in @deferred { is_among(left.pallet, request.pallets) }
}

// Says that a pallet is on a manifest just if it was chosen in a turn, so none is given up later.
pub spec fn Plan.carries_what_was_chosen(self) -> Bool {
  every id: Text {
    times_chosen(@turns, id) == @manifests.sum(manifest => times_listed(manifest.pallets, id))
  }
}

pub spec fn times_chosen(turns: [Turn], id: Text) -> Int {
  turns.sum(turn => turn.pallet_ids.count_of(id))
}

// Says that no truck could add a deferred pallet, along with its set, to its manifest.
pub spec fn Plan.defers_nothing_that_fits(self, request: Request) -> Bool {
  every left in @deferred {
    every manifest in @manifests {
      not can_carry(
        request,
        manifest.truck,
        manifest.pallets + with_its_set(request.pallets, left.pallet),
      )
    }
  }
}

// Says that each deferred pallet has the first reason that's true of it and its set.
pub spec fn Plan.gives_true_reasons(self, request: Request) -> Bool {
  loads = @manifests.map(manifest => manifest.pallets)
  every left in @deferred {
    left.reason.is_true_of(with_its_set(request.pallets, left.pallet), request, loads)
  }
}

// Says, without the rules for reasons, that nobody is sent to look for room, time or other cargo to
// leave out, unless some truck could carry the pallet and its set if it had no other cargo.
pub spec fn Plan.raises_no_false_hope(self, request: Request) -> Bool {
  every left in @deferred {
    if left.reason is :run_full | :incompatible_load | :no_room {
      any truck in request.trucks {
        can_carry(request, truck, with_its_set(request.pallets, left.pallet))
      }
    }
  }
}

// Says that each essential of each town has a line, whose days follow from the town's own figures
// and from what the manifests bring it.
pub spec fn Plan.shows_true_days(self, request: Request) -> Bool {
  @supply.map(line => (line.town, line.essential)) == essentials_of(request.towns)
    and every line in @supply {
      line.delivered.units
          == @manifests.sum(manifest => supplied(manifest.pallets, line.town, line.essential))
        and any town in request.towns { town.name == line.town and line.is_true_of(town) }
    }
}

pub spec fn Supply.is_true_of(self, town: Town) -> Bool {
  essential = town.essentials.get(@essential) else return false
  daily_use = essential.daily_use_per_person.units * town.population
  is_days_of(@days_before, essential.stock.units, daily_use)
    and is_days_of(@days_after, essential.stock.units + @delivered.units, daily_use)
}
