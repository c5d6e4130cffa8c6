# Reviews

## 2027-01-07, second review, at 7c4771d
One bug was found, and it's about speed. No plan broke a rule that must always hold.

### Bug
1. **With roads, eight trucks and sixty towns take over two minutes and 500 MB.** The request has 600 pallets, and
   each truck reaches every town and may make six stops in twelve hours. From the project's top, after `stet build`:

       (cd test; python3 -B -c 'from full_size import *
       r = make_request(2, town_count=60, pallet_count=600)
       for truck in r["trucks"]: truck["reaches"] = [town["name"] for town in r["towns"]]
       print(json.dumps(with_roads(r, 2, stops=(6, 6), minutes=(720, 720))))') > tmp/slow.json
       time tmp/main tmp/slow.json

   - **The right answer** is a plan in seconds. It's SPEC.md's convoy of eight trucks, and nothing limits the towns.
     README.md gives no time for this shape, and warns of two minutes only for forty trucks and 3,000 pallets.
     Seconds would do: a scratch copy with a search 25 times shorter took 8 s, and its 23 lowest days of supply were the
     same. That isn't free, since with 200 pallets it left nine more behind.
   - **The program** printed nothing for 133 s, and then a plan that passes the checks of test/full_size.py. With only
     200 pallets it took 107 s. The 600 took 19 s with five stops, 7 s with four, and under 0.1 s without roads.
   - It isn't one unlucky request. Others with eight trucks, 600 pallets and six stops in ten or twelve hours took 11 to
     45 s with 30 towns, 32 to 55 s with 40, 51 to 142 s with 60, and 127 s with 100.

### For the owner to decide, worst first
These follow NOTES.md, or a fair reading of it. The first review's four gaps, below, are still open.
1. **A small pallet can shut out a large one, and the truck leaves 90% empty.** A town has 100 people, no water, and
   uses 3 a day each. Its truck takes 1000 kg and 10 pallets. Request 100 kg that supplies 100, and 1000 kg that
   supplies 950. The small one goes, since it adds more for its room, and the town gets 0.33 days where it could have
   had 3.16. With 2 spaces the large one goes, but not once a second truck, of 500 kg and 16 spaces, is listed, even if
   that reaches no town. Such a truck still counts in the convoy's average weight for a pallet space.
2. **A set that's spelled two ways is split without warning,** if each spelling has two pallets or more. Put two pump
   pallets in `"Well"` and two of hoses in `"Well "`, for a truck with two spaces. The pumps go alone, their water counts
   in the town's days, and the two names look the same in the report.
3. **The average weight for a pallet space is rounded down,** which no document says. With trucks of 600 and 401 kg and
   one space each, 400 kg that supplies 500 goes ahead of 501 kg that supplies 501, if it's listed first. By the exact
   average of 500.5 the second adds more for its room.

### What was tried
- Eight trucks with 12 to 200 towns, some with a road between every two places. 600 kinds of goods with 10,000
  incompatible pairs took 17 s. Forty trucks, sixty towns, roads and 3,000 pallets took 104 and 131 s, as README.md says.
- 600 requests of eight trucks, twelve towns and 600 pallets, with up to 66 spaces a truck, sets of up to 16 and
  many incompatible goods, most with roads. None panicked, and the slowest took 4.3 s.
- 2,000 small requests with roads and own loads, full of ties in days, people, yields and minutes, and with pallets that
  supply two essentials. All pass the checks of test/full_size.py, and the report's figures and order match the JSON.
- About 40 odd requests: an incompatible "pair" of one or three, an essential supplied twice, numbers as text, invisible
  names, line separators and wide letters. Also a link, a pipe by name, closed input and output, and wrong command
  lines. Each was planned rightly or refused. A misspelled field's message gives its line number twice.
- From another project, the 11 requests in examples/ and test/cases/, and their plans, go to JSON and back unchanged.
- README.md's list of what's proved wasn't checked again, as the issue asked.

## 2027-01-07, at f52bbc7
No bug was found. These gaps are named in README.md or NOTES.md, but could hurt a user.

### For the owner to decide, worst first
1. **Tents can go in place of water on a convoy of three trucks.** README.md allows a miss at any size, but NOTES.md
   says only "on a large convoy". One town has 3,000 people, no water, and uses 3 a day each. Three trucks reach it:
   1690 kg and 7 pallets, 1240 kg and 3, and 1530 kg and 7. The pallets are water of 560, 380, 490, 380, 560, 380, 490,
   560 and 490 kg, each supplying its weight, and then 200 kg of tents, all from one aid group.
   - All the water fits: the 560s on the first truck, the 380s on the second and the 490s on the third. That's the
     plan if the pallets are listed heaviest first.
   - In the order above, the last water is deferred as `no_room` at 0.42 days, and the tents go because "room was
     left after the essentials". So it was in 337 of 2,500 random orders. Nothing warns that a search gave up.
2. **A spare can keeps food off a truck, and the reason may not say so** (NOTES.md's open question). Mark diesel
   incompatible with food, give a truck 20 kg of its own diesel, and request food for a town that has none.
   - If that's the only truck, it has one space, and tents are requested too, the tents go. The food is deferred
     because "no truck that reaches the town has enough room left", though no amount of room would help.
   - With roads, let that truck have time for the town, and a second one, with no diesel, too little. Both stay idle,
     and the food's reason is "a truck has room, but no stop or time left for the town". The diesel isn't mentioned.
3. **A pallet with no `supplies` goes last, without warning, and there's no target number of days.** With one space,
   food for a town with 1,000 days goes ahead of food for a town with none, if the latter's `supplies` was forgotten.
   Tents wait behind such cargo too.
4. **Roads that limit nothing can change the plan.** It happened in 11 of 3,000 requests of 2 to 4 trucks and 20 to
   250 pallets. In one with two trucks, fuel at 6.68 days went without roads. With them it stayed behind, and medicine
   at 7.46 days went.

### What was tried
- The 16 given cases, both example files, and README.md's library example from a new project. All match.
- About 45 odd requests: repeated and unknown fields, nulls, seven decimal places, exponents, the largest figures, own
  loads at and over a limit, control characters, other encodings, and a file cut short or doubled. Also a folder, a
  full disk, and the command piped into itself. Each was planned rightly or refused.
- 3,000 small requests with own loads, half with roads. They pass the checks of test/full_size.py, and with goods that
  clash with nothing they give the same plan as lowering the limits by hand.
- 400,000 requests of 2 to 4 trucks and up to 20 pallets, built so that everything fits. None panicked, and 15 left a
  pallet behind. Shrinking those gave misses with three trucks and eight pallets.
- About 880 requests of eight trucks and 600 pallets, with large sets, idle trucks, light cargo or up to 2,500
  incompatible pairs. The slowest took 4 s with twelve towns, and 9.5 s with twenty. Forty trucks weren't tried.
