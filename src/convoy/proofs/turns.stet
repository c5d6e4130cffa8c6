// The lemmas by which a draft keeps its turns fair.

part of draft

// What's most urgent by the queue's figures is most urgent by the request's.
proof fn turn_is_fair(queue: Queue, loading: Loading, choice: Choice, turn: Turn) {
  require validity.is_valid(loading.request)
  require queue.is_in_step(loading), queue.puts_first(choice, loading)
  require choice.item < loading.cargo.size,
    describes(turn, loading.cargo[choice.item].consignment, choice.need)
  claim is_fair(turn, choice.item, loading)

  prove every pallet in loading.cargo[choice.item].consignment.pallets { pallet.town == turn.town }
  prove every town in loading.request.towns {
    every essential, _ in town.essentials {
      if could_help(town, essential, loading) {
        any demand in queue.demands {
          demand.need.essential == essential
            and demand.is_of(town, loading)
            and demand.can_be_helped(loading)
        }
      }
    }
  }

  if choice.need is some(need) {
    prove every town in loading.request.towns {
      if need.is_of(town, loading.delivered(need.town, need.essential)) {
        is_lowest(town, need.essential, loading)
      }
    }
  }
}

// Says that the turns are fair by any manifests that leave what's aboard where it is.
spec fn is_fair_as_loaded(turns: [Turn], loading: Loading) -> Bool {
  every manifests: List<Manifest> {
    if rides_as_listed(loading, manifests) {
      serves_fewest_days_first(turns, manifests, loading.request)
    }
  }
}

// A fair turn can follow those that loaded what's aboard.
proof fn stays_fair(earlier: [Turn], turn: Turn, item: Int, before: Loading, after: Loading) {
  require is_fair_as_loaded(earlier, before), is_fair(turn, item, before)
  require every id: Text { before.times_aboard(id) == times_chosen(earlier, id) }
  require after.has_gained(item, before)
  claim is_fair_as_loaded(earlier + [turn], after)
}
