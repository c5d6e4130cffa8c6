// The lemma by which a queue's demands stay true as cargo is loaded.

part of priority

pub proof fn stays_in_step(
  queue: Queue,
  loading: Loading,
  next_queue: Queue,
  next_loading: Loading,
  item: Int,
) {
  require queue.is_in_step(loading), next_loading.has_gained(item, loading)
  require next_queue.has_recorded(next_loading.cargo[item].consignment, queue)
  require queue.overlooks_nothing(loading)
  claim next_queue.is_in_step(next_loading) and next_queue.overlooks_nothing(next_loading)

  room_shrinks(loading, next_loading, item)
  totals_grow(loading, next_loading, item)
  prove every demand in next_queue.demands { demand.has_right_offers(next_loading) }
}
