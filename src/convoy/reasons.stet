// Why a consignment stays behind.
import json { Json }
import ./loading { Loading }

pub table Reason    | explanation: Str {
  unreachable       | "no truck can reach the town"
  incompatible_set  | "its set has goods that can't share a truck"
  too_big           | "too heavy or bulky for any truck that reaches the town, even an empty one"
  incompatible_load | "the only trucks with room carry incompatible goods"
  no_room           | "no truck that reaches the town has enough room left"
}

pub Reason is Json

// Returns the first reason that applies to a consignment that fits on no truck. The ones that no
// other choice of cargo would have changed come first.
pub fn reason_for(loading: Loading, item: Size) -> Reason {
  var reaching = List<Size>()
  for truck in 0..loading.holds.size {
    if loading.reaches(item, truck) { reaching.push(truck) }
  }

  if reaching.is_empty() { return :unreachable }
  if loading.clash(item, item) { return :incompatible_set }
  if not reaching.any(truck => loading.is_big_enough(item, truck)) { return :too_big }
  if reaching.any(truck => loading.has_room(item, truck)) { :incompatible_load } else { :no_room }
}
