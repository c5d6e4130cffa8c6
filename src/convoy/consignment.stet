// A consignment is what's loaded or deferred as one: a whole dependent set, or a pallet that's in
// none.
import ./request { Pallet }
import ./rules { times_listed, travel_together, with_its_set }

pub type Consignment { pub readonly pallets: List<Pallet>, pub readonly kg: Int }
  claim @pallets.size > 0
  claim @kg == @pallets.sum(pallet => pallet.kg)

type Key = set(Text) | lone_pallet(Text)

fn key_of(pallet: Pallet) -> Key {
  if pallet.set is some(name) { :set(name) } else { :lone_pallet(pallet.id) }
}

// Returns the consignments in the order of their first pallets.
pub fn group(requested: [Pallet]) -> List<Consignment> {
  // No set is split or mixed with other pallets.
  claim every consignment in result {
    every pallet in consignment.pallets {
      identical(consignment.pallets, with_its_set(requested, pallet))
    }
  }

  // No pallet is lost or repeated.
  claim every id: Text {
    result.sum(consignment => times_listed(consignment.pallets, id)) == times_listed(requested, id)
  }

  groups = requested.group_by(key_of)
  prove every pallet in requested {
    identical(
      with_its_set(requested, pallet),
      requested.filter(other => key_of(other) == key_of(pallet)),
    )
  } by {
    filter_same(
      requested,
      other => travel_together(pallet, other),
      other => key_of(other) == key_of(pallet),
    )
  }

  prove every key, members in groups {
    every pallet in members { key_of(pallet) == key and requested.has(pallet) }
  }

  prove every _, members in groups {
    every pallet in members { identical(members, with_its_set(requested, pallet)) }
  }

  prove every id: Text {
    groups.entry_list().sum(entry => times_listed(entry.value, id)) == times_listed(requested, id)
  } by {
    sum_by_groups(requested, key_of, groups, pallet => Int(pallet.id == id))
  }

  groups.entry_list().map(entry => Consignment {
    pallets: entry.value,
    kg: entry.value.sum(pallet => Int(pallet.kg)),
  })
}

pub fn Consignment.has_goods(self, goods: Str) -> Bool {
  @pallets.any(pallet => pallet.goods == goods)
}

// A valid request sends all of a set to one town.
pub fn Consignment.town(self) -> Str { @pallets[0].town }
