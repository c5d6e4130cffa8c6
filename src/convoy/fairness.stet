// States "fewest days first" of a finished plan, by the request's own figures. Only claims use
// this.
import ./loading { Loading }
import ./needs { is_days_of }
import ./outcome { Manifest, Turn, times_chosen }
import ./request { Pallet, Request, Town }
import ./rules { daily_use_of, is_among, stock_of, supplied }

pub spec fn serves_fewest_days_first(
  turns: [Turn],
  manifests: [Manifest],
  request: Request,
) -> Bool {
  every at, turn in turns { is_fair_after(turns[..at], turn, manifests, request) }
}

// Says that the turn is fair with just the earlier turns' cargo aboard, on the trucks that the
// manifests give it. Every Loading keeps the trucks' rules, and has the request's sets and lone
// pallets as its cargo.
pub spec fn is_fair_after(
  earlier: [Turn],
  turn: Turn,
  manifests: [Manifest],
  request: Request,
) -> Bool {
  any before: Loading {
    identical(before.request, request)
      and every id: Text { before.times_aboard(id) == times_chosen(earlier, id) }
      and rides_as_listed(before, manifests)
      and any item in 0..before.cargo.size { is_fair(turn, item, before) }
  }
}

// Says that whatever is aboard is on its truck's manifest.
pub spec fn rides_as_listed(loading: Loading, manifests: [Manifest]) -> Bool {
  every cargo in loading.cargo {
    if cargo.truck is some(truck) {
      truck < manifests.size
        and every pallet in cargo.consignment.pallets { is_among(pallet, manifests[truck].pallets) }
    }
  }
}

// Says that the turn takes this waiting consignment, for a shortage that's truly shown, and that no
// truck could have helped a town with fewer days left instead.
pub spec fn is_fair(turn: Turn, item: Int, before: Loading) -> Bool {
  opaque
  cargo = before.cargo.get(item) else return false
  pallets = cargo.consignment.pallets
  cargo.truck is none
    and turn.pallet_ids == pallets.map(pallet => Text(pallet.id))
    and every pallet in pallets { pallet.town == turn.town }
    and match turn.shortage {
      some(shortage) => any town in before.request.towns {
        adds_days(pallets, town, shortage.essential)
          and is_days_of(
            shortage.days_left,
            stock_now(town, shortage.essential, before),
            daily_use_of(town, shortage.essential),
          )
          and is_lowest(town, shortage.essential, before)
      }
      none => every town in before.request.towns {
        every essential, _ in town.essentials {
          not adds_days(pallets, town, essential) and not could_help(town, essential, before)
        }
      }
    }
}

// Says that nothing that a truck could help with has fewer days left. The days are
// cross-multiplied.
pub spec fn is_lowest(town: Town, essential: Text, loading: Loading) -> Bool {
  every other in loading.request.towns {
    every other_essential, _ in other.essentials {
      if could_help(other, other_essential, loading) {
        stock_now(town, essential, loading) * daily_use_of(other, other_essential)
          <= stock_now(other, other_essential, loading) * daily_use_of(town, essential)
      }
    }
  }
}

// Says that some truck, as it's loaded, could take waiting cargo that adds to these days of supply.
pub spec fn could_help(town: Town, essential: Text, loading: Loading) -> Bool {
  any item, cargo in loading.cargo {
    cargo.truck is none
      and adds_days(cargo.consignment.pallets, town, essential)
      and any truck in 0..loading.holds.size { loading.could_take(item, truck) }
  }
}

pub spec fn adds_days(pallets: [Pallet], town: Town, essential: Text) -> Bool {
  daily_use_of(town, essential) > 0 and supplied(pallets, town.name, essential) > 0
}

pub spec fn stock_now(town: Town, essential: Text, loading: Loading) -> Int {
  stock_of(town, essential) + loading.delivered(town.name, essential)
}
