# Notes

## Open questions
SPEC.md leaves these open. Each is followed by what the program does today.

- **May a dependent set be spread over several trucks?** No. It rides on one truck, so a truck that's
  turned back can't leave a town with a pump and no hoses. A set that no single truck can carry, or
  whose own goods are incompatible, is deferred with that reason.
- **Is daily use for a person or for the whole town?** For a person. It's multiplied by the population.
- **May one truck serve several towns?** Yes, any that it can reach. Routes and travel times aren't planned.
- **What is an aid group's share?** Need comes first, and no group has a quota. Where need doesn't
  decide, the group with the least weight aboard goes next.

## Rules that must always hold
1. No truck is over its weight limit or its pallet limit.
2. No truck carries goods that are marked incompatible with each other.
3. No pallet is put on a truck that can't reach its town.
4. A dependent set travels whole, on one truck, or stays behind whole.
5. Every requested pallet appears exactly once, on a manifest or deferred with a true reason, and
   nothing is deferred that a truck could still take.
6. The town with the fewest days of an essential left is helped first, and what's loaded for it is
   never given up for a town that's better off.
7. A town is never shown as having more days of supply than it will have.
