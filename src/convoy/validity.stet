// States what a valid request is, for the claims. validation.stet works that out for itself.
import ./request { Essential, Pallet, Request, Road, Town, Truck }
import ./rules { can_carry_own_load, own_load_of, supplied }

// Says that the request has none of the mistakes that README.md and NOTES.md list. The parts are in
// the order in which `validate` checks them, though here the order makes no difference.
pub spec fn is_valid(request: Request) -> Bool {
  has_distinct_names(request)
    and names_only_what_is_listed(request)
    and spells_each_set_one_way(request.pallets)
    and has_proper_sets(request.pallets)
    and has_proper_essentials(request.towns, request.pallets)
    and is_valid_for_runs(request)
    and every truck in request.trucks { has_proper_own_load(request, truck) }
    and forgets_no_supplies(request.pallets, request.towns)
}

pub spec fn has_distinct_names(request: Request) -> Bool {
  request.goods.all_distinct(name => name)
    and request.towns.all_distinct(town => town.name)
    and request.trucks.all_distinct(truck => truck.name)
    and request.pallets.all_distinct(pallet => pallet.id)
}

pub spec fn names_only_what_is_listed(request: Request) -> Bool {
  request.incompatible.all(
    ((first, second)) => request.goods.has(first) and request.goods.has(second) and first != second
  )
    and every truck in request.trucks {
      every name in truck.reaches {
        any town in request.towns { town.name == name }
      }
    }
    and every pallet in request.pallets {
      request.goods.has(pallet.goods) and has_destination(pallet, request.towns)
    }
}

pub spec fn has_destination(pallet: Pallet, towns: [Town]) -> Bool {
  any town in towns {
    town.name == pallet.town
      and every essential, _ in pallet.supplies { town.essentials.has(essential) }
  }
}

pub spec fn spells_each_set_one_way(pallets: [Pallet]) -> Bool {
  opaque
  every a in pallets {
    every b in pallets {
      if a.town == b.town and a.set is some(first) and b.set is some(second) {
        first == second or bare_letters(first) != bare_letters(second)
      }
    }
  }
}

// Leaves out all white space, and makes the capitals A to Z small. The check uses this too, so it
// is only tested.
pub fn bare_letters(name: Str) -> List<Char> {
  name.char_list().filter(char => not char.is_space()).map(char => char.lower_ascii())
}

// Says that each set has several pallets, all for one town.
pub spec fn has_proper_sets(pallets: [Pallet]) -> Bool {
  every pallet in pallets {
    if pallet.set is not none {
      pallets.count(other => other.set == pallet.set) > 1 and every other in pallets {
        if other.set == pallet.set { other.town == pallet.town }
      }
    }
  }
}

pub spec fn has_proper_essentials(towns: [Town], pallets: [Pallet]) -> Bool {
  every town in towns {
    every name, essential in town.essentials {
      not name.is_blank() and has_small_figures(town, name, essential, pallets)
    }
  }
}

pub spec fn has_small_figures(
  town: Town,
  name: Text,
  essential: Essential,
  pallets: [Pallet],
) -> Bool {
  daily_use = essential.daily_use_per_person.units * town.population
  stock = essential.stock.units + supplied(pallets, town.name, name)
  daily_use <= Int.max_value()
    and stock <= Int.max_value()
    and (daily_use == 0 or 100 * stock / daily_use <= Int.max_value())
}

// Says that the request gives none of what runs need, or all of it with no mistake.
pub spec fn is_valid_for_runs(request: Request) -> Bool {
  opaque
  match (request.depot, request.roads) {
    (none, none) => every truck in request.trucks {
      truck.max_stops is none and truck.max_minutes is none and truck.minutes_per_stop is none
    }
    (some(depot), some(roads)) => has_proper_roads(roads, depot, request.towns)
      and every town in request.towns { town.name != depot }
      and every truck in request.trucks { has_run_limits(truck) }
    else => false
  }
}

pub spec fn has_run_limits(truck: Truck) -> Bool {
  truck.max_stops is some(stops)
    and 1 <= stops <= 6
    and truck.max_minutes is not none
    and truck.minutes_per_stop is not none
}

pub spec fn has_proper_roads(roads: [Road], depot: Text, towns: [Town]) -> Bool {
  every at, road in roads {
    road.minutes > 0
      and road.from != road.to
      and (road.from == depot or any town in towns { town.name == road.from })
      and (road.to == depot or any town in towns { town.name == road.to })
      and every earlier in 0..at { not roads[earlier].joins(road.from, road.to) }
  }
}

pub spec fn has_proper_own_load(request: Request, truck: Truck) -> Bool {
  can_carry_own_load(request, truck)
    and every item in own_load_of(truck) { request.goods.has(item.goods) }
}

// Says that a pallet of one of its town's essentials names that essential in its supplies.
pub spec fn forgets_no_supplies(pallets: [Pallet], towns: [Town]) -> Bool {
  opaque
  every pallet in pallets {
    every town in towns {
      if town.name == pallet.town and town.essentials.has(pallet.goods) {
        pallet.supplies.has(pallet.goods)
      }
    }
  }
}
