// Decides whose turn it is: always the town with the fewest days left of something that can still
// be sent, and only then cargo that supplies no essential.

part proofs/demands

import ./consignment { Consignment }
import ./loading { Loading, room_shrinks, totals_grow }
import ./needs { Need }
import ./request { Amount, Town, Truck }
import ./rules { daily_use_of, supplied }

// `item` is a position in the Loading's cargo, and `need` is what it was chosen for, as it stood.
pub data Choice { item: Size, need: Need? }

// A consignment that would add `amount` to a need, for the share of the convoy that it takes up.
pub data Offer { item: Size, amount: Amount, chargeable_kg: Int }
pub data Demand { need: Need, offers: List<Offer> }

pub type Queue {
  pub readonly demands: List<Demand>,
  is_passed_over: List<Bool>,
  kg_by_aid_group: Map<Text, Int> = Map(),
}
  claim every demand in @demands { demand.need.daily_use > 0 }

// Says that some truck, as it's loaded now, could take waiting cargo that helps this demand.
pub spec fn Demand.can_be_helped(self, loading: Loading) -> Bool {
  any offer in @offers {
    offer.item < loading.cargo.size
      and loading.cargo[offer.item].truck is none
      and any truck in 0..loading.holds.size { loading.could_take(offer.item, truck) }
  }
}

// Says that there's a demand for each essential that a town uses, and for nothing else, and that
// their stocks and offers are right for what's aboard.
pub spec fn Queue.is_in_step(self, loading: Loading) -> Bool {
  every demand in @demands {
    demand.has_right_offers(loading)
      and any town in loading.request.towns { demand.is_of(town, loading) }
  }
    and every town in loading.request.towns {
      every essential, _ in town.essentials {
        if daily_use_of(town, essential) > 0 {
          any demand in @demands {
            demand.need.essential == essential and demand.is_of(town, loading)
          }
        }
      }
    }
}

pub spec fn Demand.is_of(self, town: Town, loading: Loading) -> Bool {
  @need.is_of(town, loading.delivered(@need.town, @need.essential))
}

pub spec fn Demand.has_offer(self, item: Int) -> Bool {
  any offer in @offers { offer.item == item }
}

// Says that the offers are just the consignments that would add to the need.
pub spec fn Demand.has_right_offers(self, loading: Loading) -> Bool {
  every item, cargo in loading.cargo {
    @has_offer(item) == (supplied(cargo.consignment.pallets, @need.town, @need.essential) > 0)
  }
}

pub fn Queue.new(loading: Loading) -> Queue {
  proved require every cargo in loading.cargo { cargo.truck is none }
  claim result.is_in_step(loading) and result.overlooks_nothing(loading)

  kg_per_space = average_kg_per_space(loading.request.trucks)
  var demands = List<Demand>()
  listed = needs.list(loading.request)
  for at, need in listed {
    invariant every done in listed[..at] {
      done.daily_use == 0 or any demand in demands { demand.need == done }
    }

    if need.daily_use == 0 { continue }
    demands.push(demand_for(need, loading, kg_per_space))
  }

  prove every town: Text, essential: Text { loading.delivered(town, essential) == 0 }
  Queue { demands, is_passed_over: List.filled(loading.cargo.size, false) }
}

fn demand_for(need: Need, loading: Loading, kg_per_space: Int) -> Demand {
  claim result.need == need and result.has_right_offers(loading)

  var offers = List<Offer>()
  for item, cargo in loading.cargo {
    amount = need.amount_in(cargo.consignment.pallets)
    if amount == 0 { continue }

    // As in freight, light cargo is charged for the pallet spaces that it takes.
    chargeable_kg = max(cargo.consignment.kg, cargo.consignment.pallets.size * kg_per_space)
    offers.push(Offer { item, amount, chargeable_kg })
  }

  Demand { need, offers }
}

fn average_kg_per_space(trucks: [Truck]) -> Int {
  spaces = trucks.sum(truck => truck.spaces_for_cargo())
  if spaces == 0 { 0 } else { trucks.sum(truck => truck.kg_for_cargo()) / spaces }
}

pub spec fn Queue.may_choose(self, loading: Loading, item: Int) -> Bool {
  not loading.is_aboard(item) and @is_passed_over.get(item) == false
}

// Says that no truck could take anything that was passed over.
pub spec fn Queue.overlooks_nothing(self, loading: Loading) -> Bool {
  @is_passed_over.size == loading.cargo.size and every item, is_passed_over in @is_passed_over {
    if is_passed_over { not loading.has_place_for(item) }
  }
}

fn Queue.is_open(self, loading: Loading, item: Size) -> Bool {
  claim result == @may_choose(loading, item)

  loading.cargo[item].truck is none and not @is_passed_over[item]
}

// Says that the choice is waiting, and that no town waits behind it with fewer days left, or
// behind cargo that's not essential.
pub spec fn Queue.puts_first(self, choice: Choice, loading: Loading) -> Bool {
  choice.item < loading.cargo.size and not loading.is_aboard(choice.item) and match choice.need {
    some(need) => any demand in @demands { demand.need == need and demand.has_offer(choice.item) }
      and every demand in @demands {
        if demand.can_be_helped(loading) { need.lasts_no_longer_than(demand.need) }
      }
    none => every demand in @demands {
      not demand.can_be_helped(loading) and not demand.has_offer(choice.item)
    }
  }
}

// Returns the consignment to try next, or none when there's nothing left to try.
pub fn Queue.next(self, loading: Loading) -> Choice? {
  proved require @overlooks_nothing(loading)

  // It only gives up when no truck could take anything more.
  claim if result is none { loading.is_full() }
  claim if result is some(choice) { @puts_first(choice, loading) }

  if @most_urgent(loading) is some(at) {
    demand = @demands[at]
    return Choice { item: @best_offer(loading, demand.offers), need: demand.need }
  }

  var best: Size? = none
  for item in 0..loading.cargo.size {
    if best is some(other) and @group_kg(loading, item) >= @group_kg(loading, other) { continue }
    if @is_open(loading, item) { best = item }
  }

  Choice { item: try best, need: none }
}

// Returns the position of the most urgent demand that has an open offer.
fn Queue.most_urgent(self, loading: Loading) -> Size? {
  proved require @overlooks_nothing(loading)
  claim if result is none {
    every demand in @demands {
      every offer in demand.offers { not @may_choose(loading, offer.item) }
    }
  }

  claim every demand in @demands {
    if demand.can_be_helped(loading) {
      result is some(at)
        and at < @demands.size
        and @demands[at].need.lasts_no_longer_than(demand.need)
    }
  }

  var best: Size? = none
  for at, demand in @demands {
    if best is some(other) and not is_more_urgent(demand.need, @demands[other].need) { continue }
    if demand.offers.any(offer => @is_open(loading, offer.item)) { best = at }
  }

  best
}

fn is_more_urgent(need: Need, other: Need) -> Bool {
  need.runs_out_before(other)
    or (not other.runs_out_before(need) and need.population > other.population)
}

// Returns the open consignment that gives the most for the room it takes.
fn Queue.best_offer(self, loading: Loading, offers: [Offer]) -> Size {
  var best: Offer? = none
  for offer in offers {
    if best is some(other) and not @is_better(loading, offer, other) { continue }
    if @is_open(loading, offer.item) { best = offer }
  }

  best?.item else panic("a demand is only chosen if it has an open offer")
}

fn Queue.is_better(self, loading: Loading, offer: Offer, other: Offer) -> Bool {
  lead =
    i128(offer.amount.units) * other.chargeable_kg - i128(other.amount.units) * offer.chargeable_kg
  lead > 0 or (lead == 0 and @group_kg(loading, offer.item) < @group_kg(loading, other.item))
}

// Returns the weight that the consignment's aid group has aboard. If several groups share the
// consignment, the one with the least counts.
fn Queue.group_kg(self, loading: Loading, item: Size) -> Int {
  var least = Int.max_value()
  for pallet in loading.cargo[item].consignment.pallets {
    least = min(least, @kg_by_aid_group.get(pallet.aid_group) else 0)
  }

  least
}

// Says that the demands are as they were before, but with what's loaded added to their stocks.
pub spec fn Queue.has_recorded(self, loaded: Consignment, before: Queue) -> Bool {
  @is_passed_over == before.is_passed_over
    and @demands.size == before.demands.size
    and every at, demand in @demands {
      was = before.demands[at]
      identical(demand, Demand { ..was, need: Need { ..was.need, stock: demand.need.stock } })
        and demand.need.stock.units
          == was.need.stock.units + supplied(loaded.pallets, was.need.town, was.need.essential)
    }
}

pub fn Queue.record_loaded(edit self, loaded: Consignment) {
  claim @has_recorded(loaded, old self)

  for edit demand in @demands { demand.need.stock += demand.need.amount_in(loaded.pallets) }
  for pallet in loaded.pallets {
    @kg_by_aid_group.get_or_insert(pallet.aid_group, 0) += pallet.kg
  }
}

pub fn Queue.pass_over(edit self, item: Size) { @is_passed_over[item] = true }
