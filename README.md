# Room on the Relief Convoy

A library, with a small command, that shares a convoy's weight and space among towns and aid groups.
It keeps helping the town with the fewest days of an essential left, and keeps sets such as a pump and
its hoses on one truck. It gives each truck's manifest, the days of supply before and after, and the
deferred cargo with reasons. NOTES.md has the rules in detail, and the open questions.

## The command

    stet build
    tmp/main examples/flood.json             # prints a report
    tmp/main examples/flood.json --explain   # also says why each pallet was chosen
    tmp/main - --json < examples/flood.json  # reads standard input, and prints the plan as JSON

The second prints [examples/flood.txt](examples/flood.txt). The command exits with 1 for a mistake in the
request, 2 for a wrong command line or an unreadable file, and 3 if the output couldn't be written.

A request is JSON, like [examples/flood.json](examples/flood.json):

| Field | What it lists |
|-|-|
| `goods` | The name of each kind of goods |
| `incompatible` | Pairs of goods that can't share a truck. Optional |
| `towns` | `name`, `population`, and `essentials`, each with a `stock` and a `daily_use_per_person` |
| `trucks` | `name`, `max_kg`, `max_pallets`, and the towns that it `reaches` |
| `pallets` | `id`, `town`, `aid_group`, `goods` and `kg`. Optionally `supplies`, the amount that it adds to each essential, and `set`, a name that dependent pallets share |

Weights are whole kilograms. Count each essential in any one unit, with up to six decimal places.

## The library

Add it to your project with `stet add PATH/src/convoy relief/convoy`, where PATH is this folder.
[src/convoy/convoy.stet](src/convoy/convoy.stet) lists all that it offers. It reads and writes nothing itself.

```stet
import relief/convoy { Essential, Pallet, Request, Town, Truck }

fn main() {
  water = Essential { stock: 200, daily_use_per_person: 3 }
  plan = convoy.plan(Request {
    goods: ["water"],
    towns: [Town { name: "Brill", population: 150, essentials: Map.of_pairs([("water", water)]) }],
    trucks: [Truck { name: "Unimog", max_kg: 2500, max_pallets: 4, reaches: ["Brill"] }],
    pallets: [Pallet {
      id: "W1", town: "Brill", aid_group: "Wellspring", goods: "water", kg: 950,
      supplies: Map.of_pairs([("water", 900)]),
    }],
  })

  for line in plan.supply {
    if line.days_after is some(days) { Console.print("{line.town}: {days} days") }  // Brill: 2.44 days
  }
}
```

## What's proved, and what's tested

The claims are on `plan` in [src/convoy/convoy.stet](src/convoy/convoy.stet).

**Proved of every plan that the library returns:**
- No truck is over its weight or pallet limit, carries incompatible goods, or has cargo for a town that it can't reach.
- A set is whole on one truck, or stays behind whole.
- Every requested pallet is listed exactly once, just as it was entered, on a manifest or as deferred. No other is listed.
- Fewest days go first. At each turn, with the earlier turns' cargo where the manifests have it, no truck could
  have taken cargo for an essential with fewer days left, or for any essential if the turn's cargo adds no days.
  So no such cargo could ride in place of that turn's. The days follow from the request and the earlier turns,
  and the turn shows them truly.
- The manifests have just what the turns chose.
- No deferred pallet or set could be added to a truck as it's loaded, and its reason is the first that's true of it.
- Each essential of each town has one line, in order, whose days follow from the town's stock and the
  manifests, rounded down to a hundredth.

It's also proved that `plan` refuses a request only if it has one of the mistakes in NOTES.md, and never plans one that has.

**Where the proofs stop:**
- They don't say that the search for room finds any, so another arrangement might have had room for more.
- They start at a `Request` and end at a `Plan`, and say nothing of a call that panics or never ends.

**Checked at run time:** each load that the search for room proposes is tested against the trucks' rules
as it's made. A wrong one would stop the program, and not break a rule or lose the cargo. A blank name, a
pallet of 0 kg or a negative amount is caught as the value is read or built.

**Only tested:**
- Ties, which cargo a need gets, the aid groups' turns, and that the search finds room. Small convoys, with
  pallets from 1 to 975 kg, are compared with a slow model that tries every arrangement. Eight-truck plans
  are compared with a separate ranking in test/full_size.py.
- Which truck cargo goes on, and that the same request gets the same plan.
- That planning ends without a panic, even with the largest figures.
- Which mistake a refusal names, reading and writing JSON, and the report.

**Not promised:** the best packing. When cargo doesn't fit, a bounded search rearranges the trucks to make
room. It can miss an arrangement on a convoy of any size, and the room may then go to a better-supplied town.
It misses nothing in the tests' two- and three-truck convoys, but it does on some with more pallets, and
with eight trucks misses are common. NOTES.md has the figures.

Eight trucks and 600 pallets take up to a few seconds. Forty trucks and 3,000 pallets take up to about a minute.
