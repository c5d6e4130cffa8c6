// Writes a plan for people to read.
import printf
import unicode { Align }
import ./convoy/convoy { Days, Deferred, Manifest, Pallet, Plan, Run, Supply, Truck, Turn }

pub fn text(plan: Plan, explain: Bool) -> Text {
  var sections = List<Text>()
  for manifest in plan.manifests {
    sections.push(manifest_section(manifest))
    if manifest.run is some(run) { sections.push(run_section(manifest.truck, run)) }
  }

  sections.push(supply_section(plan.supply))
  sections.push(aid_group_section(plan))
  sections.push(deferred_section(plan.deferred))
  if explain { sections.push(turn_section(plan.turns)) }
  sections.join("\n")
}

fn manifest_section(manifest: Manifest) -> Text {
  truck = manifest.truck
  section(
    "Truck {truck.name}: {manifest.kg} of {truck.max_kg} kg, "
      + "{manifest.pallets.size + truck.own_spaces()} of {truck.max_pallets} pallets",
    ["Pallet", "Town", "Goods", "Set", "Aid group", "Kg"],
    [:left, :left, :left, :left, :left, :right],
    in_listed_order(manifest).map(pallet_row),
    note: own_load_line(truck),
  )
}

fn own_load_line(truck: Truck) -> Text? {
  items = truck.own_items().map(item => "{item.goods} {item.kg} kg")
  if items.is_empty() { none } else { "Own load: {items.join(", ")}" }
}

// With a run, that's the order for loading: what comes off last goes on first.
fn in_listed_order(manifest: Manifest) -> List<Pallet> {
  run = manifest.run else return manifest.pallets.sorted_by(pallet => pallet.town[..])
  run.stops.reversed().flat_map(stop => manifest.pallets.filter(pallet => pallet.town == stop.town))
}

fn run_section(truck: Truck, run: Run) -> Text {
  (some(max_minutes), some(max_stops)) =
    (truck.max_minutes, truck.max_stops) else panic("a truck with a run has limits for it")
  var rows = List<List<Text>>()
  for at, stop in run.stops {
    rows.push(["{at + 1}", stop.town, "{stop.arrives}", stop.pallet_ids.join(", ")])
  }

  section(
    "Run of {truck.name}: {run.minutes} of {max_minutes} minutes, "
      + "{run.stops.size} of {max_stops} stops",
    ["Stop", "Town", "Arrives", "Unload"],
    [:right, :left, :right],
    rows,
  )
}

fn pallet_row(pallet: Pallet) -> List<Text> {
  [pallet.id, pallet.town, pallet.goods, pallet.set else "", pallet.aid_group, "{pallet.kg}"]
}

// Lists the lowest first, since that's what the next convoy has to see to.
fn supply_section(supply: [Supply]) -> Text {
  lowest_first = supply.sorted_by(line => (line.days_after is none, line.days_after else 0))
  section(
    "Days of supply, lowest first",
    ["Town", "Essential", "Delivered", "Before", "After"],
    [:left, :left, :right, :right, :right],
    lowest_first.map(line => [
      line.town,
      line.essential,
      line.delivered.text().without_trailing_zeros(),
      days_text(line.days_before),
      days_text(line.days_after),
    ]),
  )
}

fn days_text(days_left: Days?) -> Text {
  if days_left is some(days) { "{days}" } else { "not used" }
}

data Share { pallets: Int = 0, kg: Int = 0, deferred_pallets: Int = 0 }

fn aid_group_section(plan: Plan) -> Text {
  var shares = Map<Text, Share>()
  for manifest in plan.manifests {
    for pallet in manifest.pallets {
      edit share = shares.get_or_insert(pallet.aid_group, Share {})
      share.pallets += 1
      share.kg += pallet.kg
    }
  }

  for left in plan.deferred {
    shares.get_or_insert(left.pallet.aid_group, Share {}).deferred_pallets += 1
  }

  var rows = List<List<Text>>()
  for name, share in shares {
    rows.push([name, "{share.kg}", "{share.pallets}", "{share.deferred_pallets}"])
  }

  section(
    "Aid groups",
    ["Aid group", "Kg", "Pallets", "Deferred"],
    [:left, :right, :right, :right],
    rows.sorted(),
  )
}

fn deferred_section(deferred: [Deferred]) -> Text {
  section(
    "Deferred: {deferred.size.with_noun("pallet", "pallets")}",
    ["Pallet", "Town", "Goods", "Set", "Aid group", "Kg", "Reason"],
    [:left, :left, :left, :left, :left, :right],
    deferred.map(left => pallet_row(left.pallet) + [Text(left.reason.explanation)]),
  )
}

fn turn_section(turns: [Turn]) -> Text {
  var rows = List<List<Text>>()
  for at, turn in turns {
    why = match turn.shortage {
      some(shortage) => "{shortage.days_left} days of {shortage.essential} left"
      none => "room was left after the essentials"
    }

    rows.push(["{at + 1}", turn.pallet_ids.join(", "), turn.town, why])
  }

  section("Order of choice", ["Turn", "Pallets", "Town", "Why"], [:right], rows)
}

// Returns a title, with any note and then a table indented below it. No rows means no table.
fn section(
  title: Str,
  take header: List<Text>,
  alignments: [Align],
  rows: [List<Text>],
  note: Text? = none,
) -> Text {
  var written = "{printf.replace_control_chars(title)}\n"
  if note is some(line) { written.add("  {printf.replace_control_chars(line)}\n") }
  if rows.is_empty() { return written }
  var table_rows: List<List<Text>> = [header]
  table_rows.extend(rows)
  for line in unicode.format_table(table_rows, alignments).lines() { written.add("  {line}\n") }
  written
}
