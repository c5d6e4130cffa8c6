// Checks the towns' essentials, and that pallets of them say how much they supply.

part of validation

fn validate_essentials(towns: [Town], pallets: [Pallet]) fails Problem {
  claim succeeds == has_proper_essentials(towns, pallets)

  for town in towns {
    for name, essential in town.essentials {
      if name.is_blank() { fail :blank_essential(town.name) }
      if not is_computable(town, name, essential, pallets) { fail :too_large(town.name, name) }
    }
  }
}

// Says whether the town's daily use, its stock and its days of supply (in hundredths) each fit in
// 64 bits, even if all that's requested for it arrives.
fn is_computable(town: Town, name: Str, essential: Essential, pallets: [Pallet]) -> Bool {
  claim result == has_small_figures(town, name, essential, pallets)

  daily_use = essential.daily_use_per_person.units.checked_mul(town.population) else return false
  var stock = essential.stock.units
  for pallet in pallets {
    stock = stock.checked_add(pallet.amount_for(town.name, name).units) else return false
  }

  daily_use == 0 or stock.mul_div(100, daily_use, :down) is not none
}

fn validate_supplies(pallets: [Pallet], towns: [Town]) fails Problem {
  claim succeeds == forgets_no_supplies(pallets, towns)

  for pallet in pallets {
    if pallet.supplies.has(pallet.goods) { continue }
    if towns.any(town => town.name == pallet.town and town.essentials.has(pallet.goods)) {
      fail :missing_supplies(pallet.id, pallet.town, pallet.goods)
    }
  }
}
