// The lemmas about what changes when one more consignment comes aboard.

part of loading

pub proof fn totals_grow(before: Loading, after: Loading, item: Int) {
  require after.has_gained(item, before)

  spec added = after.cargo[item].consignment.pallets

  claim every id: Text {
    after.times_aboard(id) == before.times_aboard(id) + times_listed(added, id)
  }

  claim every town: Text, essential: Text {
    after.delivered(town, essential)
      == before.delivered(town, essential) + supplied(added, town, essential)
  } by {
    sum_changes_at(before.cargo, after.cargo, item, each_one => if each_one.truck is none {
      0
    } else {
      supplied(each_one.consignment.pallets, town, essential)
    })
  }
}

// What had no place before more was loaded has none afterward.
pub proof fn room_shrinks(before: Loading, after: Loading, item: Int) {
  require after.has_gained(item, before)
  claim every other: Int {
    if after.has_place_for(other) { before.has_place_for(other) }
  }

  prove every other: Int, truck: Int {
    if after.could_take(other, truck) { before.could_take(other, truck) }
  } by {
    sum_changes_at(before.cargo, after.cargo, item, each_one => if each_one.truck == truck {
      each_one.consignment.kg
    } else {
      0
    })

    sum_changes_at(before.cargo, after.cargo, item, each_one => if each_one.truck == truck {
      each_one.consignment.pallets.size
    } else {
      0
    })

    prove kg_on(before.cargo, truck) <= kg_on(after.cargo, truck)
    prove count_on(before.cargo, truck) <= count_on(after.cargo, truck)
    prove every pallet in load_of(before.cargo, truck) {
      is_among(pallet, load_of(after.cargo, truck))
    }

    if after.could_take(other, truck) {
      added = after.cargo[other].consignment.pallets
      run_with_less(
        after.request,
        after.request.trucks[truck],
        load_of(after.cargo, truck) + added,
        load_of(before.cargo, truck) + added,
      )
    }
  }
}

// A sum changes by one term if just one item does, as far as `f` can tell.
proof fn sum_changes_at(before: [Cargo], after: [Cargo], item: Int, f: fn(Cargo) -> Int) {
  require before.size == after.size, 0 <= item < after.size
  require every other in 0..after.size { other == item or f(before[other]) == f(after[other]) }
  claim after.sum(f) == before.sum(f) - f(before[item]) + f(after[item])
}
