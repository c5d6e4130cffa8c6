# Room on the Relief Convoy

A library, with a small command, that shares a convoy's weight and space among towns and aid groups.
It keeps helping the town with the fewest days of an essential left, and keeps sets such as a pump and
its hoses on one truck. It gives each truck's manifest, the days of supply before and after, and the
deferred cargo with reasons. Given roads, it also plans a run that each driver can finish. NOTES.md has
the rules in detail.

## The command

    stet build
    tmp/main examples/flood.json             # prints a report
    tmp/main examples/flood.json --explain   # also says why each pallet was chosen
    tmp/main - --json < examples/flood.json  # reads standard input, and prints the plan as JSON

The second prints [examples/flood.txt](examples/flood.txt). The command exits with 1 for a mistake in the
request, 2 for a wrong command line or an unreadable file, and 3 if the output couldn't be written.

A request is JSON, like [examples/flood.json](examples/flood.json):

| Field | What it lists |
|-|-|
| `goods` | The name of each kind of goods |
| `incompatible` | Pairs of goods that can't share a truck. Optional |
| `towns` | `name`, `population`, and `essentials`, each with a `stock` and a `daily_use_per_person` |
| `trucks` | `name`, `max_kg`, `max_pallets`, and the towns that it `reaches`. Optionally its `own_load` |
| `pallets` | `id`, `town`, `aid_group`, `goods` and `kg`. Optionally `supplies`, the amount that it adds to each essential, and `set`, a name that dependent pallets share |

Weights are whole kilograms. Count each essential in any one unit, with up to six decimal places.

Names are matched exactly, so a misspelled `set` could part a pump from its hoses. A set of one is refused, and so are
two sets for one town whose names differ only in white space or in the capitals A to Z, as `"Well"` and `"well "` do.
**That can't catch** any other difference, such as `"Well"` and `"Wel"`, `"É"` and `"é"`, or a character of no width, if
each spelling has two pallets or more. Nor can it catch a `set` that's left off a pallet while two others have it, or
hoses that are entered for another town under another spelling.

A pallet with no `supplies` adds no days, and goes last. So one whose `goods` is exactly the name of one of its town's
essentials is refused, unless its `supplies` names that essential. An amount of 0 will do. **That can't catch** forgotten
`supplies` on goods of any other name, such as `rice` or `Food` for `food`, or a pump for water. Nor can it catch a wrong
amount, a second essential that's left out, or an essential that the town doesn't list.

### A truck's own load

With or without roads, a truck may list what it carries for itself. Each item's `goods` is one of the listed goods,
`kg` is at least 1, and `spaces` is how many pallet spaces it takes, which may be 0. Both are whole and fit in 32 bits.

```json
{"name": "Lorry", "max_kg": 2000, "max_pallets": 5, "reaches": ["Arden", "Brill"],
 "own_load": [{"goods": "spare wheel", "kg": 90, "spaces": 0}, {"goods": "diesel", "kg": 400, "spaces": 1}]}
```

Enter the truck's full limits, and cargo gets what the own load leaves of them. An own load is never unloaded, and
supplies no town. **`incompatible` applies to it too,** so the truck takes no cargo that's incompatible with it. If that
rules out every truck that could have taken a pallet or set, its reason is `incompatible_own_load`. An own load is
refused if it's over a limit by itself, or has goods that are incompatible with each other.

The report counts it in the truck's title, and lists it:

    Truck Lorry: 2000 of 2000 kg, 4 of 5 pallets
      Own load: spare wheel 90 kg, diesel 400 kg

With `--json`, the truck shows its `own_load`, and the manifest's `kg` includes it. In the library, it's a list of `OwnItem`.

### With roads

To have the runs planned, give a depot, two-way roads, and three more figures for every truck, as
[examples/valley.json](examples/valley.json) does. Minutes are whole, and `max_stops` is 1 to 6.

```json
"depot": "Base",
"roads": [
  {"from": "Base", "to": "Brill", "minutes": 40},
  {"from": "Arden", "to": "Brill", "minutes": 30},
  {"from": "Arden", "to": "Corve", "minutes": 50},
  {"from": "Base", "to": "Corve", "minutes": 200}
],
"trucks": [
  {"name": "Lorry", "max_kg": 4000, "max_pallets": 5, "reaches": ["Arden", "Brill", "Corve"],
   "max_stops": 3, "max_minutes": 299, "minutes_per_stop": 20}
]
```

`tmp/main examples/valley.json --explain` prints [examples/valley.txt](examples/valley.txt). Each truck's pallets are
listed for loading, last stop first, and its run follows:

    Run of Lorry: 280 of 299 minutes, 2 of 3 stops
      Stop  Town   Arrives  Unload
         1  Arden       70  W1, P1, H1
         2  Corve      140  W3

The lorry passes through Brill, but stopping there would make 300 minutes, so Brill's water is deferred.
With `--json`, each manifest ends with its `run`.

## The library

Add it to your project with `stet add PATH/src/convoy relief/convoy`, where PATH is this folder.
[src/convoy/convoy.stet](src/convoy/convoy.stet) lists all that it offers. It reads and writes nothing itself.
If a `Request` has a `depot` and `roads`, each `Manifest` has a `run`.

```stet
import relief/convoy { Essential, Pallet, Request, Town, Truck }

fn main() {
  water = Essential { stock: 200, daily_use_per_person: 3 }
  plan = convoy.plan(Request {
    goods: ["water"],
    towns: [Town { name: "Brill", population: 150, essentials: Map.of_pairs([("water", water)]) }],
    trucks: [Truck { name: "Unimog", max_kg: 2500, max_pallets: 4, reaches: ["Brill"] }],
    pallets: [Pallet {
      id: "W1", town: "Brill", aid_group: "Wellspring", goods: "water", kg: 950,
      supplies: Map.of_pairs([("water", 900)]),
    }],
  })

  for line in plan.supply {
    if line.days_after is some(days) { Console.print("{line.town}: {days} days") }  // Brill: 2.44 days
  }
}
```

## What's proved, and what's tested

The claims are on `plan` in [src/convoy/convoy.stet](src/convoy/convoy.stet).

**Proved of every plan that the library returns:**
- With its own load counted, no truck is over its weight or pallet limit, or carries incompatible goods. None has
  cargo for a town that it can't reach.
- A manifest's weight is that of its pallets and its truck's own load.
- With roads, each manifest has a run that keeps within its truck's stops and minutes. Its times are those of the
  quickest ways through the depot and the truck's own towns, and no other order of its stops is home sooner.
  It stops once at each town that it has cargo for, and nowhere else, and unloads just that town's pallets there.
- A set is whole on one truck, or stays behind whole.
- Every requested pallet is listed exactly once, just as it was entered, on a manifest or as deferred. No other is listed.
- Cargo is chosen in turns, one pallet or set at a time, and the manifests have just what the turns chose. Each turn
  shows the true days left, counting what the earlier turns bring.
- Fewest days go first, and cargo that adds no days goes last. More urgent cargo is passed over only if no truck
  could take it beside the cargo of the earlier turns, on the trucks that the manifests show.
- No deferred pallet or set could be added to a truck as it's loaded, and its reason is the first that's true of it.
  Room, a full run or the goods aboard are blamed only if some truck could have taken it with no other cargo.
- Each essential of each town has one line, in order, whose days follow from the town's stock and the
  manifests' pallets, rounded down to a hundredth.

With roads, a truck reaches a town only if it has a way there. It can take cargo only if some order of its
stops then keeps within its limits.

It's also proved that `plan` refuses a request only if it has one of the mistakes in NOTES.md, and never plans one that has.
Refusing an unknown field is part of reading JSON, which is only tested. So is which set names count as spelled alike.

**Where the proofs stop:**
- They judge the trucks as they're loaded. Moving cargo between trucks might have made room for a pallet that's
  deferred as `no_room`, `run_full` or `incompatible_load`, even one that's more urgent than cargo that goes.
- They start at a `Request` and end at a `Plan`, and say nothing of a call that panics or never ends.

**Checked at run time:** each load that the search for room proposes is tested against the trucks' rules
as it's made. A wrong one would stop the program, and not break a rule or lose the cargo. A blank name, a
pallet of 0 kg, a negative amount or a figure that doesn't fit in 32 bits is caught as the value is read or built.

**Only tested:**
- That up to four trucks miss no room for the first twelve pallets. The tests draw requests that only just fit, and
  compare the trial of every arrangement, and the quick test of a run's stops, with plain versions.
- Ties, which cargo a need gets, the aid groups' turns, and that the search finds room. Small convoys, with
  pallets from 1 to 975 kg, are compared with a slow model that tries every arrangement. Eight-truck plans
  are compared with a separate ranking in test/model.py. Both are done with roads and own loads too.
- That the convoy's average weight for a pallet space leaves out own loads, and that an own load that clashes with
  nothing gives the same plan as lowering the limits by hand.
- Which order a run takes when several are home equally soon. It's compared with both of those models.
- Which truck cargo goes on, and that the same request gets the same plan.
- That planning ends without a panic, even with the largest figures.
- Which mistake a refusal names, reading and writing JSON, and the report.

**Not promised:** the best packing. When cargo doesn't fit, a bounded search rearranges the trucks to make
room. **With up to four trucks, it misses nothing for the first twelve pallets:** a pallet or set goes if any arrangement
takes it beside the earlier turns' cargo, so long as together they come to twelve pallets or fewer. More may be
requested. With a fifth truck or a thirteenth pallet it can miss. The room may then go to a better-supplied town, or to
cargo that adds no days, and the plan doesn't warn of it.

These are its misses on random requests. A miss is a request in which any cargo was passed over that could have gone.

| Roads | Request | Judged by | Misses |
|-|-|-|-|
| Half | 2 to 4 tight trucks, for the first twelve pallets | Trying every arrangement | 0 of 3,000 |
| No | 2 to 4 trucks, up to 22 pallets | A search 20 times as long | 40 of 5,000 |
| No | 8 trucks | A search 20 times as long | 8 of 40 |
| Yes | 2 to 4 trucks, 4 to 22 pallets | An exact search, which gave up on 2 | 0 of 40,000 |
| Yes | 2 to 4 trucks, 23 to 40 pallets | An exact search, which gave up on 36 | 2 of 1,000 |
| Yes | 8 trucks, 12 towns, and cargo that's made to just fill them | All of it can go | 4 of 200, by 5 pallets in all |
| Yes | 8 trucks, 12 towns, 600 pallets | A search at least 10 times as long | 17 of 40 |

A longer search can miss too, so its figures are lower bounds. The other rows for 2 to 4 trucks are of the bounded
search alone, without the trial of every arrangement. The steps in src/convoy/budget.stet trade time for fewer misses.

Eight trucks, twelve towns and 600 pallets take up to a few seconds. With roads, 400 such requests took 0.4 s on
average and 2.4 s at most. Forty trucks and 3,000 pallets take up to about a minute, or with roads and sixty
towns up to about a minute and 50 MB.

**Eight trucks, sixty towns, 600 pallets and six stops take 3 to 7 s and about 20 MB,** or up to 10 s on maps where
all orders of the stops take about as long. test/many_towns.py holds five such requests to 20 s. To be that quick, if any
truck may make six stops, the search gives up sooner once it has failed for more than twelve towns. So it never does with
twelve towns. This is what that costs in cargo, on 40 random requests of sixty towns:

| | Full search | As it is |
|-|-|-|
| Pallets that go | 5,953 | 5,951 |
| Tonnes that go | 3,324 | 3,310 |
| The most that one request loses | | 3 pallets, or 7% of its weight |

In 33 of them the days of supply are the same. In the other 7 they're worse, but not the lowest 24 of the 240 figures.
