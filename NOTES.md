# Notes

## Open questions
None.

## Rules that must always hold
1. With its own load counted, no truck is over its weight limit or its pallet limit.
2. No truck carries goods that are marked incompatible with each other, in its cargo or its own load.
3. No pallet is put on a truck that can't reach its town.
4. A dependent set travels whole, on one truck, or stays behind whole.
5. Every requested pallet appears exactly once, on a manifest or deferred with a true reason, and
   nothing is deferred that a truck could still take.
6. The town with the fewest days of an essential left gets the first chance at the room that remains.
   Nothing is left behind, or chosen late, that could ride in place of cargo whose turn came after its own.
7. A town is never shown as having more days of supply than it will have.
8. No truck is sent on more stops or minutes than it's allowed, or through a town that it can't reach.
9. A run's times are true, and it unloads every pallet aboard once, at its own town.
10. A manifest's weight is that of everything aboard.
11. With up to four trucks, cargo goes if any arrangement takes it beside the earlier turns' cargo, so long as
    together they come to twelve pallets or fewer. More may be requested.

Rules 1 to 7 and 11 hold with roads too. There a truck could take cargo only if its run allows it.

## Other rules
- A set is never spread over several trucks. One that no single truck can carry, or whose own goods are
  incompatible, is deferred with that reason.
- Daily use is for a person, and is multiplied by the population.
- Aid groups have no quota. Where need doesn't decide, the group with the least weight aboard goes next.
- The packing needn't be the best. Cargo changes trucks to free weight, space, stops and time, but the search for
  such moves may miss with five trucks or more, or past the twelfth pallet. Every listed truck counts toward the
  four, and every pallet of a set toward the twelve. An own load doesn't.
- All essentials count alike: one day of water left is as urgent as one day of food. Days are compared exactly.
- Of two equally short towns, the one with more people goes first, and then the town or essential listed first.
- A need gets the pallet or set that adds the most for the room it takes. Its room is its weight, or the
  convoy's average weight for its pallet spaces if that's more. A tie goes to the aid group with the least
  weight aboard, and then to the one listed first. A set from several groups counts as the least served one's.
- The average weight for a pallet space is rounded down to a kilogram, and counts trucks that reach no town.
- A town whose cargo doesn't fit holds up nobody: its smaller cargo is tried, and then the next town's.
- If later moves show that cargo that was passed over had room, it gets its turn after all, and the turns after
  it are taken afresh. That's the only time that cargo loses its place, and the plan shows only the final turns.
- There's no target number of days. Cargo that adds no days, such as tents, only gets the room that's left
  after all essentials, with the aid groups taking turns by least weight aboard.
- A town with no people, or no use for an essential, has no days for it, and cargo for that adds none.
- What a pallet or a set supplies counts in full and at once, so enter a pump as the water it's expected to give.
- Cargo goes on a truck that already stops at its town if there's one with room. Making room may add stops.
- Incompatibility works both ways, and goes by a pallet's `goods`, not by what it `supplies`.
- The reason given is the first that applies of `unreachable`, `incompatible_set`, `too_big`, `too_far`,
  `incompatible_own_load`, `run_full`, `incompatible_load` and `no_room`. All of a set's pallets get the set's reason.
- Names are matched exactly, with their case. A request is refused at its first mistake: an unknown field, a
  blank or repeated name, a town, goods or essential that isn't listed, a pallet of 0 kg, a negative amount,
  goods incompatible with themselves, a set for two towns, or a set of one, which is likely a misspelling.
- Two sets for one town are refused, by both names, if those differ only in white space or in the capitals A to Z.
  White space is what Unicode calls so, such as a tab or a no-break space, and it may be anywhere in the name.
- A pallet whose `goods` is exactly the name of one of its town's essentials is refused, by its id, unless its
  `supplies` names that essential. An amount of 0 will do. That goes for a pallet in a set too, and for an essential
  that the town lists but doesn't use.
- A town may be named twice in a truck's `reaches`, and a pair twice in `incompatible`. Each counts once.
- Weights, pallet limits and populations have to fit in 32 bits. A town's daily use, and its stock and days if
  all that's requested arrived, have to fit in 64 bits, which allows about nine trillion units.
- The same request always gets the same plan.

### A truck's own load
- It stays aboard for the whole trip. It's never unloaded or deferred, supplies no town, and belongs to no aid group.
- Wherever the plan uses a truck's weight and pallet limits, it uses what the own load leaves of them. That includes
  `too_big`, and the convoy's average weight for a pallet space.
- Cargo that's incompatible with it doesn't go on that truck. To exempt a sealed can, list it as goods of another name.
- `incompatible_own_load` means that every truck that reaches the town, is big enough and has time to go there alone
  has an own load that's incompatible with the pallet or set. If only some do, it counts like any other incompatible
  goods aboard, so it can cause `incompatible_load`. Its goods never cause `too_big` or `too_far`.
- These are refused, by the truck's name: an item with unlisted goods, of 0 kg or with a figure that doesn't fit in
  32 bits, and an own load that alone is over `max_kg` or `max_pallets` or has incompatible goods. Exactly at a limit
  is allowed.
- In the report, a truck's title counts its own load's weight and spaces, and the next line lists any items as they
  were entered. In JSON, a truck that gave `own_load` shows it last, even if it's empty.

### With roads
- A request gives `depot`, `roads` and every truck's `max_stops`, `max_minutes` and `minutes_per_stop`, or none of
  them. Without them, a truck serves any towns that it reaches, and no run is planned. An empty `roads` counts as
  given, and then no town can be reached.
- `max_stops` is 1 to 6. Minutes are whole, not negative, and fit in 32 bits.
- These are refused too, by the truck, road or depot at fault: some of the five fields without the rest, a figure
  out of range, a depot named like a town, and a road that takes 0 minutes, has an unlisted end, joins a place to
  itself or repeats a pair of places in either direction.
- A truck leaves the depot at minute 0, stops once at each town that it has cargo for, spends `minutes_per_stop`
  there, and returns. Roads are two-way. Between stops it takes the quickest way that passes only through the
  depot and towns in its `reaches`. Passing through isn't a stop.
- A town that a truck has no such way to counts as one that it can't reach.
- The stops go in the order that gets the truck home soonest. A tie goes to the least sum of arrival times, and
  then to the town listed first in `towns`, at the first stop that differs.
- A truck can take cargo only if its run then keeps within `max_stops` and `max_minutes`. Exactly at a limit is allowed.
- Eight trucks, sixty towns, 600 pallets and six stops are planned in 20 seconds at most. For that, if any truck may
  make six stops, the search for room gives up sooner once it has failed for more than twelve towns.
- `too_far` means that no truck that reaches the town and is big enough has time to go there alone.
- `run_full` means that a truck that reaches the town has room and no incompatible goods, and only its run
  prevents it. That may be a truck that hasn't time to go there even alone, if another one has.
- The report lists a truck's pallets for loading, last stop first, and then its run. An idle truck's run has
  0 minutes and no stops. In JSON, a manifest's `pallets` are in the same order as without roads.
