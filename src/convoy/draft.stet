// A plan as far as it has got. Cargo only gets aboard at its turn, and never moves afterward, so
// a turn that was fair when it was taken is still fair by the finished manifests.

part proofs/turns

import ./consignment { Consignment }
import ./fairness { could_help, is_fair, is_lowest, rides_as_listed, serves_fewest_days_first }
import ./loading { Loading, totals_grow }
import ./needs { Need, is_days_of }
import ./outcome { Manifest, Shortage, Turn, times_chosen }
import ./priority { Choice, Queue, stays_in_step }
import ./request { Request }
import ./rules { times_listed }
import ./validity

pub type Draft { pub readonly loading: Loading, queue: Queue, pub readonly turns: List<Turn> }
  claim validity.is_valid(@loading.request)

  // What's aboard is just what the turns have chosen.
  claim every id: Text { @loading.times_aboard(id) == times_chosen(@turns, id) }

  // The queue's figures stay true, so the turns that it gives are fair.
  claim @queue.is_in_step(@loading) and @queue.overlooks_nothing(@loading)
  claim is_fair_as_loaded(@turns, @loading)

pub fn Draft.new(request: Request) -> Draft {
  proved require validity.is_valid(request)
  claim identical(result.loading.request, request)

  empty = Loading(request)
  Draft { queue: Queue(empty), loading: empty, turns: [] }
}

pub spec fn Draft.is_next(self, choice: Choice) -> Bool { @queue.puts_first(choice, @loading) }

// Returns the consignment to try next, or none when no truck could take anything more.
pub fn Draft.next(self) -> Choice? {
  claim if result is some(choice) { @is_next(choice) } else { @loading.is_full() }

  @queue.next(@loading)
}

pub fn Draft.take_turn(edit self, choice: Choice, truck: Size) {
  proved require @is_next(choice)
  claim identical(@loading.request, old @loading.request)

  spec before = self
  if not @loading.load(choice.item, truck) { panic("only a truck with room is proposed") }
  loaded = @loading.cargo[choice.item].consignment
  @queue.record_loaded(loaded)
  proof totals_grow(before.loading, @loading, choice.item)
  proof stays_in_step(before.queue, before.loading, @queue, @loading, choice.item)
  turn = turn_for(loaded, choice.need)
  proof turn_is_fair(before.queue, before.loading, choice, turn)
  proof stays_fair(@turns, turn, choice.item, before.loading, @loading)
  @turns.push(turn)
}

pub fn Draft.pass_over(edit self, item: Size) {
  proved require not @loading.has_place_for(item)
  claim identical(@loading, old @loading)

  @queue.pass_over(item)
}

// Says that the turn truly shows what was loaded, and the need that it was chosen for.
spec fn describes(turn: Turn, loaded: Consignment, chosen_for: Need?) -> Bool {
  turn.pallet_ids == loaded.pallets.map(pallet => Text(pallet.id))
    and turn.town == loaded.pallets[0].town
    and if chosen_for is some(need) {
      turn.shortage is some(shortage)
        and shortage.essential == need.essential
        and is_days_of(shortage.days_left, need.stock.units, need.daily_use.units)
    } else {
      turn.shortage is none
    }
}

fn turn_for(loaded: Consignment, chosen_for: Need?) -> Turn {
  claim describes(result, loaded, chosen_for)
  claim every id: Text {
    result.pallet_ids.count_of(id) == times_listed(loaded.pallets, id)
  }

  shortage = chosen_for.map(need => Shortage {
    essential: need.essential,
    days_left: need.days_left() else panic("only an essential that's used gets a turn"),
  })

  Turn { pallet_ids: loaded.pallets.map(pallet => pallet.id), town: loaded.town(), shortage }
}
