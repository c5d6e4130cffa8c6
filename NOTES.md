# Notes

## Open questions
None.

## Rules that must always hold
1. With its own load counted, no truck is over its weight limit or its pallet limit.
2. No truck carries goods that are marked incompatible with each other, in its cargo or its own load.
3. No pallet is put on a truck that can't reach its town.
4. A dependent set travels whole, on one truck, or stays behind whole.
5. Every requested pallet appears exactly once, on a manifest or deferred with a true reason, and
   nothing is deferred that a truck could still take.
6. The town with the fewest days of an essential left gets the first chance at the room that remains.
   Nothing is left behind, or chosen late, that could ride in place of cargo whose turn came after its own.
7. A town is never shown as having more days of supply than it will have.
8. No truck is sent on more stops or minutes than it's allowed, or through a town that it can't reach.
9. A run's times are true, and it unloads every pallet aboard once, at its own town.
10. A manifest's weight is that of everything aboard.
11. With up to four trucks, cargo goes if any arrangement takes it beside the earlier turns' cargo, so long as
    together they come to twelve pallets or fewer. Past either limit, the search for an arrangement may miss. Every
    listed truck counts toward the four, and every pallet of a set toward the twelve. An own load doesn't.

With roads, a truck could take cargo only if its run allows it, and a town that it has no way to counts as one that it
can't reach. Exactly at a limit is always allowed.

## Other rules
These are the ones that SPEC.md and README.md don't give.

### Which cargo goes
- All essentials count alike: one day of water left is as urgent as one day of food. Days are compared exactly, and
  there's no target number of them.
- Of two equally short towns, the one with more people goes first, and then the town or essential listed first.
- A need gets the pallet or set that adds the most for its room. Its room is its weight, or the convoy's average
  weight for its pallet spaces if that's more.
- The average weight for a pallet space is rounded down to a kilogram, and counts trucks that reach no town.
- Aid groups have no quota. In a tie for a need, and among cargo that adds no days, the group with the least weight
  aboard goes next, and then the cargo listed first. A set from several groups counts as the least served one's.
- A town whose cargo doesn't fit holds up nobody: its smaller cargo is tried, and then the next town's.
- If later moves show that cargo that was passed over had room, it gets its turn after all, and the turns after
  it are taken afresh. That's the only time that cargo loses its place, and the plan shows only the final turns.
- A town with no people, or no use for an essential, has no days for it, and cargo for that adds none.
- What a pallet or a set supplies counts in full and at once, so enter a pump as the water it's expected to give.

### Trucks and runs
- Cargo goes on a truck that already stops at its town if there's one with room. Making room may add stops.
- Incompatibility works both ways, and goes by a pallet's `goods`, not by what it `supplies`.
- A town may be named twice in a truck's `reaches`, and a pair twice in `incompatible`. Each counts once.
- An empty `roads` counts as given, and then no town can be reached.
- Of the orders of stops that are home equally soon, the one with the least sum of arrival times is taken, and then
  the one with the town listed first in `towns`, at the first stop that differs.
- An idle truck's run has 0 minutes and no stops.
- In JSON, a manifest's `pallets` are in the request's order, with each set's side by side, even if it has a run. A
  truck that gave `own_load` shows it last, even if it's empty.

### Why cargo is deferred
The reason is the first of these that applies, and all of a set's pallets get the set's reason.
1. `unreachable`: no truck reaches the town.
2. `incompatible_set`: the set's own goods are incompatible.
3. `too_big`: no truck that reaches the town could hold all of it, in what its own load leaves of its limits.
4. `too_far`: no truck that reaches the town and is big enough has time to go there alone.
5. `incompatible_own_load`: every truck that reaches the town, is big enough and has that time has an own load that's
   incompatible with it. If only some do, an own load counts below like any other goods aboard.
6. `run_full`: a truck that reaches the town has room and no incompatible goods, and only its run prevents it. That
   may be a truck that hasn't time to go there even alone, if another one has.
7. `incompatible_load`: the only trucks that reach the town and have room carry incompatible goods.
8. `no_room`: no truck that reaches the town has room left.

### Refusals
Names are matched exactly, with their case. A refusal names only the first mistake that's found, in this order:
1. The JSON can't be read. That includes an unknown field, a blank name, a pallet or own item of 0 kg, a negative
   amount, and a weight, limit or population that doesn't fit in 32 bits.
2. A name is repeated, a town, goods or supplied essential isn't listed, or goods are incompatible with themselves.
3. A set is spelled two ways, and the refusal gives both. White space is what Unicode calls so, such as a tab or a
   no-break space, and it may be anywhere in the name.
4. A set has one pallet, or is for two towns.
5. An essential has a blank name, or figures that are too large. A town's daily use, and its stock and days if all
   that's requested arrived, have to fit in 64 bits, which allows about nine trillion units.
6. Some of the five fields for runs are given without the rest, `max_stops` is out of range, or the depot is named like
   a town. Or a road takes 0 minutes, has an unlisted end, joins a place to itself or repeats a pair of places in
   either direction.
7. An own load has unlisted goods, or breaks one of its truck's rules by itself.
8. A pallet of an essential doesn't name it in `supplies`, and the refusal gives its id. That goes for a pallet in a
   set too, and for an essential that the town lists but doesn't use.

A mistake in an own load or a field for runs is refused by the name of its truck, road or depot.
