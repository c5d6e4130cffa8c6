// Checks for the slips that would part a dependent set.

part of validation

fn validate_set_spellings(pallets: [Pallet]) fails Problem {
  claim succeeds == spells_each_set_one_way(pallets)

  var spellings = Map<(Text, List<Char>), Text>()
  for at, pallet in pallets {
    invariant every done in pallets[..at] {
      if done.set is some(name) { spellings.get((done.town, bare_letters(name))) == name }
    }

    invariant every key, name in spellings {
      key.1 == bare_letters(name)
        and any done in pallets[..at] { done.town == key.0 and done.set == name }
    }

    set = pallet.set else continue
    first = spellings.get_or_insert((pallet.town, bare_letters(set)), set)
    if first != set { fail :set_spelled_twice(pallet.town, first, set) }
  }
}

fn validate_sets(pallets: [Pallet]) fails Problem {
  claim succeeds == has_proper_sets(pallets)

  for name, members in pallets.group_by(pallet => pallet.set) {
    set = name else continue
    if members.size == 1 { fail :set_of_one(set) }
    if members.any(pallet => pallet.town != members[0].town) { fail :set_for_two_towns(set) }
  }
}
