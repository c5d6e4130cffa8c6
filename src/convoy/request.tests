const source = `
  {
    "goods": ["water", "fuel"],
    "incompatible": [["fuel", "water"]],
    "towns": [{"name": "Arden", "population": 40,
               "essentials": {"water": {"stock": 90, "daily_use_per_person": 7.5}}}],
    "trucks": [{"name": "T1", "max_kg": 9000, "max_pallets": 12, "reaches": ["Arden"]}],
    "pallets": [{"id": "W1", "town": "Arden", "aid_group": "Relief", "goods": "water", "kg": 950,
                 "supplies": {"water": 900}, "set": "tank"}]
  }
  `

fn error_after(written: Str, replacement: Str) -> Text {
  _ = Request.from_json(source.replace(written, replacement)) catch e {
    return "{e.path}: {e.reason}"
  }

  "no error"
}

test "a request is read from JSON" {
  request = Request.from_json(source)
  expect request.incompatible == [("fuel", "water")]
  expect request.towns[0].essentials.get("water")?.daily_use_per_person == 7.5
  expect request.pallets[0].set == "tank"
}

test "a pallet only supplies its own town, with what it holds" {
  pallet = Request.from_json(source).pallets[0]
  expect pallet.amount_for("Arden", "water") == 900
  expect pallet.amount_for("Brill", "water") == 0
  expect pallet.amount_for("Arden", "food") == 0
}

test "a misspelled field is refused" {
  expect error_after(`"set"`, `"sett"`).contains("sett")
  expect error_after(`"incompatible"`, `"incompatable"`).contains("incompatable")
}

test "a value that's out of range is refused, with its place" {
  expect error_after("950", "0") == "pallets[0].kg: must be at least 1"
  expect error_after(`"stock": 90`, `"stock": -1`)
    == "towns[0].essentials.water.stock: can't be negative"
  expect error_after(`"W1"`, `" "`) == "pallets[0].id: can't be blank"
  expect error_after("9000", "-1").starts_with("trucks[0].max_kg: ")
  expect error_after("7.5", "0.0000001").contains("daily_use_per_person")
}

test "a figure for runs that can't be read is refused by its truck or road" {
  figure = each("-1", "4294967296", "99999999999999999999", "1.5")
  field = each("max_stops", "max_minutes", "minutes_per_stop")
  expect error_after(`"name": "T1"`, `"` + field + `": ` + figure + `, "name": "T1"`)
    .starts_with("trucks[0].{field} of truck 'T1': must be ")

  roads = `"roads": [{"minutes": ` + figure + `, "from": "Base", "to": "Arden"}], "trucks"`
  expect error_after(`"trucks"`, roads)
    .starts_with("roads[0].minutes of the road from 'Base' to 'Arden': must be ")
}

test "an own load is read in order, and an empty one still counts as given" {
  items = `[{"goods": "fuel", "kg": 400, "spaces": 1}, {"goods": "fuel", "kg": 90, "spaces": 0}]`
  given =
    [items, "[]"].map(list => source.replace(`"name": "T1"`, `"name": "T1", "own_load": ` + list))
  expect Request.from_json(given[0]).trucks[0].own_load
    == [OwnItem { goods: "fuel", kg: 400, spaces: 1 }, OwnItem { goods: "fuel", kg: 90, spaces: 0 }]
  expect Request.from_json(given[1]).trucks[0].own_load == []
  expect Request.from_json(source).trucks[0].own_load is none
}

fn error_in_item(written: Str, replacement: Str) -> Text {
  item = `{"goods": "fuel", "kg": 400, "spaces": 1}`.replace(written, replacement)
  error_after(`"name": "T1"`, `"own_load": [` + item + `], "name": "T1"`)
}

test "an item of an own load that can't be read is refused by its truck" {
  expect error_in_item("400", "0") == "trucks[0].own_load[0].kg of truck 'T1': must be at least 1"
  expect error_in_item("fuel", " ") == "trucks[0].own_load[0].goods of truck 'T1': can't be blank"
  expect error_in_item(`, "spaces": 1`, "")
    .starts_with("trucks[0].own_load[0].spaces of truck 'T1': ")

  figure = each("-1", "4294967296", "1.5")
  expect error_in_item("400", figure)
    .starts_with("trucks[0].own_load[0].kg of truck 'T1': must be ")
  expect error_in_item("1", figure)
    .starts_with("trucks[0].own_load[0].spaces of truck 'T1': must be ")
}
