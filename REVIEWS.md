# Reviews

## 2027-01-07, at f52bbc7
No bug was found. These gaps are named in README.md or NOTES.md, but could hurt a user.

### For the owner to decide, worst first
1. **Tents can go in place of water on a convoy of three trucks.** README.md allows a miss at any size, but NOTES.md
   says only "on a large convoy". One town has 3,000 people, no water, and uses 3 a day each. Three trucks reach it:
   1690 kg and 7 pallets, 1240 kg and 3, and 1530 kg and 7. The pallets are water of 560, 380, 490, 380, 560, 380, 490,
   560 and 490 kg, each supplying its weight, and then 200 kg of tents, all from one aid group.
   - All the water fits: the 560s on the first truck, the 380s on the second and the 490s on the third. That's the
     plan if the pallets are listed heaviest first.
   - In the order above, the last water is deferred as `no_room` at 0.42 days, and the tents go because "room was
     left after the essentials". So it was in 337 of 2,500 random orders. Nothing warns that a search gave up.
2. **A spare can keeps food off a truck, and the reason may not say so** (NOTES.md's open question). Mark diesel
   incompatible with food, give a truck 20 kg of its own diesel, and request food for a town that has none.
   - If that's the only truck, it has one space, and tents are requested too, the tents go. The food is deferred
     because "no truck that reaches the town has enough room left", though no amount of room would help.
   - With roads, let that truck have time for the town, and a second one, with no diesel, too little. Both stay idle,
     and the food's reason is "a truck has room, but no stop or time left for the town". The diesel isn't mentioned.
3. **A pallet with no `supplies` goes last, without warning, and there's no target number of days.** With one space,
   food for a town with 1,000 days goes ahead of food for a town with none, if the latter's `supplies` was forgotten.
   Tents wait behind such cargo too.
4. **Roads that limit nothing can change the plan.** It happened in 11 of 3,000 requests of 2 to 4 trucks and 20 to
   250 pallets. In one with two trucks, fuel at 6.68 days went without roads. With them it stayed behind, and medicine
   at 7.46 days went.

### What was tried
- The 16 given cases, both example files, and README.md's library example from a new project. All match.
- About 45 odd requests: repeated and unknown fields, nulls, seven decimal places, exponents, the largest figures, own
  loads at and over a limit, control characters, other encodings, and a file cut short or doubled. Also a folder, a
  full disk, and the command piped into itself. Each was planned rightly or refused.
- 3,000 small requests with own loads, half with roads. They pass the checks of test/full_size.py, and with goods that
  clash with nothing they give the same plan as lowering the limits by hand.
- 400,000 requests of 2 to 4 trucks and up to 20 pallets, built so that everything fits. None panicked, and 15 left a
  pallet behind. Shrinking those gave misses with three trucks and eight pallets.
- About 880 requests of eight trucks and 600 pallets, with large sets, idle trucks, light cargo or up to 2,500
  incompatible pairs. The slowest took 4 s with twelve towns, and 9.5 s with twenty. Forty trucks weren't tried.
