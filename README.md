# Room on the Relief Convoy

This library, with its small command, decides what goes on a relief convoy when more is requested than the trucks can
carry. It keeps helping the town with the fewest days of an essential left, and keeps sets such as a pump and its hoses
on one truck. Given roads, it also plans a run that each driver can finish.

## A first plan

This request has one truck with two spaces, and three pallets. Run it from the project's top folder:

```sh
stet build
tmp/main - --explain <<'END'
{
  "goods": ["water", "tents"],
  "towns": [
    {"name": "Arden", "population": 100, "essentials": {"water": {"stock": 600, "daily_use_per_person": 3}}},
    {"name": "Brill", "population": 100, "essentials": {"water": {"stock": 150, "daily_use_per_person": 3}}}
  ],
  "trucks": [{"name": "Lorry", "max_kg": 2000, "max_pallets": 2, "reaches": ["Arden", "Brill"]}],
  "pallets": [
    {"id": "T1", "town": "Arden", "aid_group": "Shelter Now", "goods": "tents", "kg": 300},
    {"id": "W1", "town": "Arden", "aid_group": "Wellspring", "goods": "water", "kg": 650, "supplies": {"water": 600}},
    {"id": "W2", "town": "Brill", "aid_group": "Wellspring", "goods": "water", "kg": 650, "supplies": {"water": 600}}
  ]
}
END
```

It prints each truck's manifest, the days of supply before and after, and what's deferred and why. Brill is shortest of
water, so its pallet is chosen first, and the tents wait.

```text
Truck Lorry: 1300 of 2000 kg, 2 of 2 pallets
  Pallet  Town   Goods  Set  Aid group    Kg
  W1      Arden  water       Wellspring  650
  W2      Brill  water       Wellspring  650

Days of supply, lowest first
  Town   Essential  Delivered  Before  After
  Brill  water            600    0.50   2.50
  Arden  water            600    2.00   4.00

Aid groups
  Aid group      Kg  Pallets  Deferred
  Shelter Now     0        0         1
  Wellspring   1300        2         0

Deferred: 1 pallet
  Pallet  Town   Goods  Set  Aid group     Kg  Reason
  T1      Arden  tents       Shelter Now  300  no truck that reaches the town has enough room left

Order of choice
  Turn  Pallets  Town   Why
     1  W2       Brill  0.50 days of water left
     2  W1       Arden  2.00 days of water left
```

## The command

    tmp/main examples/flood.json             # prints a report
    tmp/main examples/flood.json --explain   # also says why each pallet was chosen
    tmp/main - --json < examples/flood.json  # reads standard input, and prints the plan as JSON

[examples/flood.json](examples/flood.json) is a larger request, with a set and incompatible goods, and the second line
prints [examples/flood.txt](examples/flood.txt). The command exits with 1 for a mistake in the request, 2 for a wrong
command line or an unreadable file, and 3 if the output couldn't be written. The same request always gets the same plan.
[NOTES.md](NOTES.md) has the finer rules, such as how ties are broken and what each reason means.

## The request

A request is JSON, with these fields:

| Field | What it lists |
|-|-|
| `goods` | The name of each kind of goods |
| `incompatible` | Pairs of goods that can't share a truck. Optional |
| `towns` | `name`, `population`, and `essentials`, each with a `stock` and a `daily_use_per_person` |
| `trucks` | `name`, `max_kg`, `max_pallets`, and the towns that it `reaches`. Optionally its `own_load` |
| `pallets` | `id`, `town`, `aid_group`, `goods` and `kg`. Optionally `supplies`, the amount that it adds to each essential, and `set`, a name that dependent pallets share |

Weights are whole kilograms. Count each essential in any one unit, with up to six decimal places. A town's daily use is
a person's times its population. Cargo that adds no days, such as tents, only gets the room that the essentials leave.

### A truck's own load

With or without roads, a truck may list what it carries for itself. Each item's `goods` is one of the listed goods,
`kg` is at least 1, and `spaces` is how many pallet spaces it takes, which may be 0. Both are whole and fit in 32 bits.

```json
{"name": "Lorry", "max_kg": 2000, "max_pallets": 5, "reaches": ["Arden", "Brill"],
 "own_load": [{"goods": "spare wheel", "kg": 90, "spaces": 0}, {"goods": "diesel", "kg": 400, "spaces": 1}]}
```

Enter the truck's full limits, and cargo gets what the own load leaves of them. An own load is never unloaded or
deferred, supplies no town, and belongs to no aid group. **`incompatible` applies to it too,** so the truck takes no
cargo that's incompatible with it. To exempt a sealed can, list it as goods of another name. An own load is refused if
it's over a limit by itself, or has goods that are incompatible with each other.

The report counts it in the truck's title, and lists its items as they were entered:

    Truck Lorry: 2000 of 2000 kg, 4 of 5 pallets
      Own load: spare wheel 90 kg, diesel 400 kg

With `--json`, the truck shows its `own_load`, and the manifest's `kg` includes it. In the library, it's a list of `OwnItem`.

### With roads

To have the runs planned, give a depot, two-way roads, and three more figures for every truck, as
[examples/valley.json](examples/valley.json) does. `max_stops` is 1 to 6. Minutes are whole, not negative, and fit in
32 bits. Without these five fields, a truck serves any towns that it reaches, and no run is planned.

```json
"depot": "Base",
"roads": [
  {"from": "Base", "to": "Brill", "minutes": 40},
  {"from": "Arden", "to": "Brill", "minutes": 30},
  {"from": "Arden", "to": "Corve", "minutes": 50},
  {"from": "Base", "to": "Corve", "minutes": 200}
],
"trucks": [
  {"name": "Lorry", "max_kg": 4000, "max_pallets": 5, "reaches": ["Arden", "Brill", "Corve"],
   "max_stops": 3, "max_minutes": 299, "minutes_per_stop": 20}
]
```

A truck leaves the depot at minute 0, stops once at each town that it has cargo for, spends `minutes_per_stop` there,
and returns. Between stops it takes the quickest way that passes only through the depot and towns in its `reaches`.
Passing through isn't a stop. The stops go in the order that gets the truck home soonest.

`tmp/main examples/valley.json --explain` prints [examples/valley.txt](examples/valley.txt). Each truck's pallets are
listed for loading, last stop first, and its run follows:

    Run of Lorry: 280 of 299 minutes, 2 of 3 stops
      Stop  Town   Arrives  Unload
         1  Arden       70  W1, P1, H1
         2  Corve      140  W3

The lorry passes through Brill, but stopping there would make 300 minutes, so Brill's water is deferred.
With `--json`, each manifest ends with its `run`.

## The library

Add it to your project with `stet add PATH/src/convoy relief/convoy`, where PATH is this folder.
[src/convoy/convoy.stet](src/convoy/convoy.stet) lists all that it offers. It reads and writes nothing itself.
If a `Request` has a `depot` and `roads`, each `Manifest` has a `run`.

```stet
import relief/convoy { Essential, Pallet, Request, Town, Truck }

fn main() {
  water = Essential { stock: 200, daily_use_per_person: 3 }
  plan = convoy.plan(Request {
    goods: ["water"],
    towns: [Town { name: "Brill", population: 150, essentials: Map.of_pairs([("water", water)]) }],
    trucks: [Truck { name: "Unimog", max_kg: 2500, max_pallets: 4, reaches: ["Brill"] }],
    pallets: [Pallet {
      id: "W1", town: "Brill", aid_group: "Wellspring", goods: "water", kg: 950,
      supplies: Map.of_pairs([("water", 900)]),
    }],
  })

  for line in plan.supply {
    if line.days_after is some(days) { Console.print("{line.town}: {days} days") }  // Brill: 2.44 days
  }
}
```

## Limits

**The packing isn't always the best.** When cargo doesn't fit, a search rearranges the trucks to make room. With up to
four trucks, it misses nothing for the first twelve pallets that are chosen, however many are requested. With a fifth
truck or a thirteenth pallet it can miss. The room may then go to a better-supplied town, or to cargo that adds no days,
and the plan doesn't warn of it. On random requests for eight trucks, a much longer search found room for something that
was passed over in 8 of 40 without roads, and in 17 of 40 with them. The steps in
[src/convoy/budget.stet](src/convoy/budget.stet) trade time for fewer misses.

**Past four trucks or twelve pallets, roads that limit nothing can change which cargo goes,** since the search runs
differently with them.

**A small pallet can shut out a large one,** since cargo is chosen by what it adds for the room that it takes. On a
1000 kg truck with ten spaces, 100 kg that supplies 100 goes ahead of 1000 kg that supplies 950, which then doesn't fit.

**Large requests take longer:**

| Trucks | Towns | Pallets | Time |
|-|-|-|-|
| 8 | 12, with or without roads | 600 | Up to a few seconds |
| 8, with six stops each | 60, with roads | 600 | 3 to 7 s, or up to 10 s on the hardest maps, in about 20 MB |
| 40 | Up to 60, with or without roads | 3,000 | Up to about a minute, in about 50 MB |

**Planning sixty towns that quickly costs some cargo.** The second row has to be planned in 20 s at most. So if any
truck may make six stops, the search gives up sooner once it has failed for more than twelve towns. On 40 random
requests of sixty towns, 0.4% less weight went than with the full search, and the worst lost 7% of its weight. Seven of
the 40 had worse days of supply, though never in the lowest 24 of their 240 figures.

## Slips that can't be caught

A request with a mistake is refused, and the message names the mistake. Two kinds of slip are only partly caught.

Names are matched exactly, so a misspelled `set` could part a pump from its hoses. A set of one is refused, and so are
two sets for one town whose names differ only in white space or in the capitals A to Z, as `"Well"` and `"well "` do.
**That can't catch** any other difference, such as `"Well"` and `"Wel"`, `"É"` and `"é"`, or a character of no width, if
each spelling has two pallets or more. Nor can it catch a `set` that's left off a pallet while two others have it, or
hoses that are entered for another town under another spelling.

A pallet with no `supplies` adds no days, and goes last. So one whose `goods` is exactly the name of one of its town's
essentials is refused, unless its `supplies` names that essential. An amount of 0 will do. **That can't catch** forgotten
`supplies` on goods of any other name, such as `rice` or `Food` for `food`, or a pump for water. Nor can it catch a wrong
amount, a second essential that's left out, or an essential that the town doesn't list.

## What's proved, and what's tested

The claims are on `plan` in [src/convoy/convoy.stet](src/convoy/convoy.stet).

**These are proved of every plan that the library returns:**
- With its own load counted, no truck is over its weight or pallet limit, or carries incompatible goods. None has
  cargo for a town that it can't reach.
- A manifest's weight is that of its pallets and its truck's own load.
- With roads, each manifest has a run that keeps within its truck's stops and minutes. Its times are those of the
  quickest ways through the depot and the truck's own towns, and no other order of its stops is home sooner.
  It stops once at each town that it has cargo for, and nowhere else, and unloads just that town's pallets there.
- A set is whole on one truck, or stays behind whole.
- Every requested pallet is listed exactly once, just as it was entered, on a manifest or as deferred. No other is listed.
- Cargo is chosen in turns, one pallet or set at a time, and the manifests have just what the turns chose. Each turn
  shows the true days left, counting what the earlier turns bring.
- Fewest days go first, and cargo that adds no days goes last. More urgent cargo is passed over only if no truck
  could take it beside the cargo of the earlier turns, on the trucks that the manifests show.
- No deferred pallet or set could be added to a truck as it's loaded, and its reason is the first that's true of it.
  Room, a full run or the goods aboard are blamed only if some truck could have taken it with no other cargo.
- Each essential of each town has one line, in order, whose days follow from the town's stock and the
  manifests' pallets, rounded down to a hundredth.

With roads, a truck reaches a town only if it has a way there. It can take cargo only if some order of its
stops then keeps within its limits.

It's also proved that `plan` refuses a request only if it has one of the mistakes that this page and NOTES.md list, and
never plans one that has. Refusing an unknown field is part of reading JSON, which is only tested. So is which set names
count as spelled alike.

**The proofs stop in two places:**
- They judge the trucks as they're loaded. Moving cargo between trucks might have made room for a pallet that's
  deferred as `no_room`, `run_full` or `incompatible_load`, even one that's more urgent than cargo that goes.
- They start at a `Request` and end at a `Plan`, and say nothing of a call that panics or never ends.

**Some things are checked at run time.** Each load that the search for room proposes is tested against the trucks' rules
as it's made. A wrong one would stop the program, and not break a rule or lose the cargo. A blank name, a
pallet of 0 kg, a negative amount or a figure that doesn't fit in 32 bits is caught as the value is read or built.

**The rest is only tested:**
- Up to four trucks miss no room for the first twelve pallets. The tests draw requests that only just fit, and compare
  the trial of every arrangement, and the quick test of a run's stops, with plain versions.
- Ties, which cargo a need gets, the aid groups' turns and the search for room are compared with two slow models, with
  roads and own loads too. src/convoy/model.tests tries every arrangement of a small convoy, and test/model.py ranks the
  cargo for eight trucks. Both also say which order a run takes when several are home equally soon.
- The convoy's average weight for a pallet space leaves out own loads, and an own load that clashes with nothing gives
  the same plan as lowering the limits by hand.
- The same request gets the same plan, and planning ends without a panic, even with the largest figures.
- Examples check which truck cargo goes on, which mistake a refusal names, reading and writing JSON, and the report.
- test/many_towns.py holds five requests of sixty towns to 20 s.

`stet prove --thorough` checks the proofs, and `stet test --thorough --scripts` runs the tests.
