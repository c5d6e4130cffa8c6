// Decides whose turn it is: always the town with the fewest days left of something that can still
// be sent, and only then cargo that supplies no essential.
import ./consignment { Consignment }
import ./loading { Loading }
import ./needs { Need }
import ./request { Amount, Truck }

// `item` is a position in the Loading's cargo, and `need` is what it was chosen for, as it stood.
pub data Choice { item: Size, need: Need? }

// A consignment that would add `amount` to a need, for the share of the convoy that it takes up.
pub data Offer { item: Size, amount: Amount, chargeable_kg: Int }
pub data Demand { need: Need, offers: List<Offer> }

pub type Queue {
  pub readonly demands: List<Demand>,
  is_passed_over: List<Bool>,
  kg_by_aid_group: Map<Text, Int> = Map(),
}
  claim every demand in @demands { demand.need.daily_use > 0 }

// Says that some truck, as it's loaded now, could take waiting cargo that helps this demand.
pub spec fn Demand.can_be_helped(self, loading: Loading) -> Bool {
  any offer in @offers {
    offer.item < loading.cargo.size
      and loading.cargo[offer.item].truck is none
      and any truck in 0..loading.holds.size { loading.could_take(offer.item, truck) }
  }
}

pub fn Queue.new(loading: Loading) -> Queue {
  kg_per_space = average_kg_per_space(loading.request.trucks)
  var demands = List<Demand>()
  for need in needs.list(loading.request) {
    if need.daily_use == 0 { continue }
    var offers = List<Offer>()
    for item, cargo in loading.cargo {
      amount = need.amount_in(cargo.consignment.pallets)
      if amount == 0 { continue }

      // As in freight, light cargo is charged for the pallet spaces that it takes.
      chargeable_kg = max(cargo.consignment.kg, cargo.consignment.pallets.size * kg_per_space)
      offers.push(Offer { item, amount, chargeable_kg })
    }

    demands.push(Demand { need, offers })
  }

  Queue { demands, is_passed_over: List.filled(loading.cargo.size, false) }
}

fn average_kg_per_space(trucks: [Truck]) -> Int {
  spaces = trucks.sum(truck => Int(truck.max_pallets))
  if spaces == 0 { 0 } else { trucks.sum(truck => Int(truck.max_kg)) / spaces }
}

// Says whether a consignment may be chosen. One that was passed over gets its place back if cargo
// has since been moved in a way that leaves room for it.
pub fn Queue.is_open(self, loading: Loading, item: Size) -> Bool {
  loading.cargo[item].truck is none and (not @is_passed_over[item] or loading.fits_somewhere(item))
}

// Returns the consignment to try next, or none when there's nothing left to try.
pub fn Queue.next(self, loading: Loading) -> Choice? {
  // It only gives up when no truck could take anything more.
  claim if result is none { loading.is_full() }

  claim if result is some(choice) {
    choice.item < loading.cargo.size and not loading.is_aboard(choice.item)
  }

  // No town waits behind one with more days left, or behind cargo that's not essential.
  claim every demand in @demands {
    if demand.can_be_helped(loading) {
      result is some(choice)
        and choice.need is some(need)
        and need.lasts_no_longer_than(demand.need)
    }
  }

  // What's chosen for a need is one of that need's offers.
  claim if result is some(choice) and choice.need is some(need) {
    any demand in @demands {
      demand.need == need and any offer in demand.offers { offer.item == choice.item }
    }
  }

  if @most_urgent(loading) is some(at) {
    demand = @demands[at]
    return Choice { item: @best_offer(loading, demand.offers), need: demand.need }
  }

  var best: Size? = none
  for item in 0..loading.cargo.size {
    if best is some(other) and @group_kg(loading, item) >= @group_kg(loading, other) { continue }
    if @is_open(loading, item) { best = item }
  }

  Choice { item: try best, need: none }
}

// Returns the position of the most urgent demand that has an open offer.
fn Queue.most_urgent(self, loading: Loading) -> Size? {
  claim every demand in @demands {
    if demand.can_be_helped(loading) {
      result is some(at)
        and at < @demands.size
        and @demands[at].need.lasts_no_longer_than(demand.need)
    }
  }

  var best: Size? = none
  for at, demand in @demands {
    if best is some(other) and not is_more_urgent(demand.need, @demands[other].need) { continue }
    if demand.offers.any(offer => @is_open(loading, offer.item)) { best = at }
  }

  best
}

fn is_more_urgent(need: Need, other: Need) -> Bool {
  need.runs_out_before(other)
    or (not other.runs_out_before(need) and need.population > other.population)
}

// Returns the open consignment that gives the most for the room it takes.
fn Queue.best_offer(self, loading: Loading, offers: [Offer]) -> Size {
  var best: Offer? = none
  for offer in offers {
    if best is some(other) and not @is_better(loading, offer, other) { continue }
    if @is_open(loading, offer.item) { best = offer }
  }

  best?.item else panic("a demand is only chosen if it has an open offer")
}

fn Queue.is_better(self, loading: Loading, offer: Offer, other: Offer) -> Bool {
  lead =
    i128(offer.amount.units) * other.chargeable_kg - i128(other.amount.units) * offer.chargeable_kg
  lead > 0 or (lead == 0 and @group_kg(loading, offer.item) < @group_kg(loading, other.item))
}

// Returns the weight that the consignment's aid group has aboard. If several groups share the
// consignment, the one with the least counts.
fn Queue.group_kg(self, loading: Loading, item: Size) -> Int {
  var least = Int.max_value()
  for pallet in loading.cargo[item].consignment.pallets {
    least = min(least, @kg_by_aid_group.get(pallet.aid_group) else 0)
  }

  least
}

pub fn Queue.record_loaded(edit self, loaded: Consignment) {
  for edit demand in @demands { demand.need.stock += demand.need.amount_in(loaded.pallets) }
  for pallet in loaded.pallets {
    @kg_by_aid_group.get_or_insert(pallet.aid_group, 0) += pallet.kg
  }
}

pub fn Queue.pass_over(edit self, item: Size) { @is_passed_over[item] = true }
