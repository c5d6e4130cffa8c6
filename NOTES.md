# Notes

## Open questions
SPEC.md leaves these open. Each is followed by what the program does today.

- **May a dependent set be spread over several trucks?** No. It rides on one truck, so a truck that's
  turned back can't leave a town with a pump and no hoses. A set that no single truck can carry, or
  whose own goods are incompatible, is deferred with that reason.
- **Is daily use for a person or for the whole town?** For a person. It's multiplied by the population.
- **May one truck serve several towns?** Yes, any that it can reach. Routes and travel times aren't planned.
- **What is an aid group's share?** Need comes first, and no group has a quota. Where need doesn't
  decide, the group with the least weight aboard goes next.
- **Is it acceptable that the packing isn't always the best possible?** It's assumed so, since no method
  is both exact and quick. A miss can leave cargo behind that some other arrangement had room for. The search
  missed nothing in 40,000 random requests of up to ten pallets. But one that's twenty times as long found
  more room in 40 of 5,000 requests for two to four trucks and up to 22 pallets, and in 8 of 40 for eight trucks.
  `max_steps` in src/convoy/repacking.stet trades time for this.

## Rules that must always hold
1. No truck is over its weight limit or its pallet limit.
2. No truck carries goods that are marked incompatible with each other.
3. No pallet is put on a truck that can't reach its town.
4. A dependent set travels whole, on one truck, or stays behind whole.
5. Every requested pallet appears exactly once, on a manifest or deferred with a true reason, and
   nothing is deferred that a truck could still take.
6. The town with the fewest days of an essential left gets the first chance at the room that remains.
   Nothing is left behind, or chosen late, that could ride in place of cargo whose turn came after its own.
7. A town is never shown as having more days of supply than it will have.

## Other rules
- All essentials count alike: one day of water left is as urgent as one day of food. Days are compared exactly.
- Of two equally short towns, the one with more people goes first, and then the town or essential listed first.
- A need gets the pallet or set that adds the most for the room it takes. Its room is its weight, or the
  convoy's average weight for its pallet spaces if that's more. A tie goes to the aid group with the least
  weight aboard, and then to the one listed first. A set from several groups counts as the least served one's.
- A town whose cargo doesn't fit holds up nobody: its smaller cargo is tried, and then the next town's.
- If later moves show that cargo that was passed over had room, it gets its turn after all, and the turns after
  it are taken afresh. That's the only time that cargo loses its place, and the plan shows only the final turns.
- There's no target number of days. Cargo that adds no days, such as tents, only gets the room that's left
  after all essentials, with the aid groups taking turns by least weight aboard.
- A town with no people, or no use for an essential, has no days for it, and cargo for that adds none.
- What a pallet or a set supplies counts in full and at once, so enter a pump as the water it's expected to give.
- Cargo goes on a truck that already stops at its town if there's one with room. Making room may add stops.
- Incompatibility works both ways, and goes by a pallet's `goods`, not by what it `supplies`.
- The reason given is the first that applies of `unreachable`, `incompatible_set`, `too_big`,
  `incompatible_load` and `no_room`. All of a set's pallets get the set's reason.
- Names are matched exactly, with their case. A request is refused at its first mistake: an unknown field, a
  blank or repeated name, a town, goods or essential that isn't listed, a pallet of 0 kg, a negative amount,
  goods incompatible with themselves, a set for two towns, or a set of one, which is likely a misspelling.
- A town may be named twice in a truck's `reaches`, and a pair twice in `incompatible`. Each counts once.
- Weights, pallet limits and populations have to fit in 32 bits. A town's daily use, and its stock and days if
  all that's requested arrived, have to fit in 64 bits, which allows about nine trillion units.
- The same request always gets the same plan.
