import random
import ./request { Amount }
import ./samples { carrying, in_set, limited, pallet, request_for, town, truck, water, with_roads }

test "a request whose parts agree is accepted, even an empty one" {
  pump = [in_set("well", pallet("P", "pump")), in_set("well", pallet("H", "hoses"))]
  validate(request_for([truck("T", 500, 5)], pump))
  validate(Request { goods: [], towns: [], trucks: [], pallets: [] })
}

test "a name can't be used twice" {
  empty = request_for([], [])
  expect validate(request_for([], [water("W"), water("W")])) fails :repeated("pallet", "W")
  expect validate(request_for([truck("T", 1, 1), truck("T", 2, 2)], [])) fails :repeated(
    "truck",
    "T",
  )
  expect validate(Request { ..empty, towns: [town("A", 0), town("A", 1)] }) fails :repeated(
    "town",
    "A",
  )
  expect validate(Request { ..empty, goods: ["fuel", "fuel"] }) fails :repeated("goods", "fuel")
}

test "an essential's name can't be blank" {
  var request = request_for([], [])
  request.towns[1].essentials[each("", " ")] = Essential { stock: 1, daily_use_per_person: 1 }
  expect validate(request) fails :blank_essential("Brill")
}

test "a town has to be listed" {
  expect validate(request_for([truck("T", 1, 1, "Ardn")], [])) fails :unknown_town(
    "truck 'T'",
    "Ardn",
  )
  expect validate(request_for([], [water("W", "Ardn")])) fails :unknown_town("pallet 'W'", "Ardn")
}

test "misspelled goods can't slip past an incompatibility" {
  empty = request_for([], [])
  expect validate(request_for([], [pallet("F", "Fuel")])) fails :unknown_goods(_, "Fuel")
  expect validate(Request { ..empty, incompatible: [("fule", "water")] }) fails :unknown_goods(
    _,
    "fule",
  )
  expect validate(Request { ..empty, incompatible: [("fuel", "watr")] }) fails :unknown_goods(
    _,
    "watr",
  )
  expect validate(Request {
    ..empty,
    incompatible: [("fuel", "fuel")],
  }) fails :incompatible_with_itself("fuel")
}

test "a pallet only supplies essentials that its town lists" {
  rice = Pallet { ..water("R"), supplies: Map.of_pairs([("rice", 5)]) }
  expect validate(request_for([], [rice])) fails :unknown_essential("R", "Arden", "rice")
}

test "a pallet of one of its town's essentials has to say how much of that it supplies" {
  var request = request_for([], [water("W")])
  request.goods.extend(["food", "Food"])
  request.towns[0].essentials["food"] = Essential { stock: 0, daily_use_per_person: each(0, 1) }
  var sent = pallet("P", each("water", "food", "Food", "pump"), to: each("Arden", "Brill"))
  listed = each("water", "water food", "food", "").words().map(name => Text(name))
  essentials = request.towns[Int(sent.town == "Brill")].essentials
  for name in listed {
    if essentials.has(name) { sent.supplies[name] = each(0, 5) }
  }

  request.pallets.extend(
    each([sent], [in_set("camp", pallet("X", "tents", to: sent.town)), in_set("camp", sent)])
  )

  if essentials.has(sent.goods) and not listed.has(sent.goods) {
    expect refusal(request).starts_with("pallet 'P' ")
  } else {
    expect refusal(request) == "accepted"
  }
}

test "a set has several pallets, all for one town" {
  pump = in_set("well", pallet("P", "pump"))
  expect validate(request_for([], [pump, in_set("wel", pallet("H", "hoses"))])) fails :set_of_one(
    "well"
  )
  expect validate(
    request_for([], [pump, in_set("well", pallet("H", "hoses", to: "Brill"))])
  ) fails :set_for_two_towns("well")
}

const spaces: List<Text> = [" ", "  ", "\t", "\n", "\u{a0}", "\u{2009}", "\u{3000}"]

// Types the name with any capitals from A to Z, and with white space anywhere.
fn mistyped(name: Str, edit rng: random.Rng) -> Text {
  var typed = ""
  for letter in name.char_list().map(char => "{char}") + [""] {
    if rng.chance(0.15) { typed.add(spaces[rng.below(spaces.size)]) }
    typed.add(if rng.chance(0.15) { letter.upper_ascii() } else { letter })
  }

  typed
}

test "a town's two sets are refused just if they're one name typed in two ways" (seed: Int) {
  var rng = random.new(seed)
  meant = each("azé1", "azÉ1", "azé2", "az-é1", "aze1")
  (first, second) = (mistyped("azé1", edit rng), mistyped(meant, edit rng))
  if first == second { return }

  to = each("Arden", "Brill")
  pumps = ["P1", "P2"].map(id => in_set(first, pallet(id, "pump")))
  hoses = ["H1", "H2"].map(id => in_set(second, pallet(id, "hoses", to: to)))
  camp = ["X1", "X2"].map(id => in_set("camp", pallet(id, "tents")))
  var pallets = pumps + hoses + camp + [water("W")]
  rng.shuffle(edit pallets)

  answer = refusal(request_for([], pallets))
  if meant == "azé1" and to == "Arden" {
    expect answer.contains("'{first}'") and answer.contains("'{second}'")
  } else {
    expect answer == "accepted"
  }
}

fn arden_with(population: u32, stock: Amount, daily_use_per_person: Amount) -> Request {
  essentials: Map<Text, Essential> =
    Map.of_pairs([("water", Essential { stock, daily_use_per_person })])
  Request {
    ..request_for([], [water("W")]),
    towns: [Town { name: "Arden", population, essentials }],
  }
}

test "figures that can't be worked with are refused" {
  validate(arden_with(1, 9_223_372_036_754, 1))
  expect validate(arden_with(1, 9_223_372_036_755, 1)) fails :too_large("Arden", "water")
  expect validate(arden_with(4_000_000_000, 0, 3000)) fails :too_large("Arden", "water")
  expect validate(arden_with(1, 100_000_000_000, 0.000001)) fails :too_large("Arden", "water")
}

fn refusal(request: Request) -> Text {
  validate(request) catch problem { return problem.text() }
  "accepted"
}

// Each request has the mistake that's expected, and all of the later ones.
test "of several mistakes, the one that's checked first is named" {
  expected: List<Text> = [
    "goods 'pump' is listed twice",
    "'fuel' is marked incompatible with itself",
    "truck 'Van' names the town 'Ardn'",
    "pallet 'R' names the goods 'rice'",
    "sets 'well' and 'Well'",
    "set 'camp' has only one pallet",
    "an essential of 'Brill' has a blank name",
    "the depot 'Base' can't be used",
    "the own load of truck 'Lorry'",
    "pallet 'W' is 'water'",
  ]

  first = each(0..expected.size)
  var request = request_for([], [pallet("W", "water")])
  if first <= 8 {
    request.trucks.push(carrying(truck("Lorry", 1, 1), "fuel 2 0"))
  }

  if first <= 7 { request.depot = "Base" }
  if first <= 6 {
    request.towns[1].essentials[""] = Essential { stock: 1, daily_use_per_person: 1 }
  }

  if first <= 5 { request.pallets.push(in_set("camp", pallet("X", "tents"))) }
  if first <= 4 {
    request.pallets.extend(["well", "Well"].map(set => in_set(set, water(set))))
  }

  if first <= 3 { request.pallets.push(pallet("R", "rice")) }
  if first <= 2 { request.trucks.push(truck("Van", 1, 1, "Ardn")) }
  if first <= 1 { request.incompatible.push(("fuel", "fuel")) }
  if first <= 0 { request.goods.push("pump") }
  expect refusal(request).starts_with(expected[first])
}

const lorry = limited(truck("Lorry", 900, 9), 3, 300, 20)
const for_runs = with_roads(request_for([lorry], []), "Base Arden 30")

test "the five fields for runs are given together or not at all" {
  var request = copy for_runs
  is_given = List.filled_by(5, _ => each(true, false))
  if not is_given[0] { request.depot = none }
  if not is_given[1] { request.roads = none }
  if not is_given[2] { request.trucks[0].max_stops = none }
  if not is_given[3] { request.trucks[0].max_minutes = none }
  if not is_given[4] { request.trucks[0].minutes_per_stop = none }
  expect (refusal(request) == "accepted") == is_given.all(given => given == is_given[0])
}

test "a missing field for runs is named, with what needs it" {
  expect refusal(Request { ..for_runs, depot: none })
    == "the roads can't be used for runs without 'depot'"
  expect refusal(Request { ..for_runs, roads: none })
    == "the depot 'Base' can't be used for runs without 'roads'"
  expect refusal(request_for([lorry], [])) == "truck 'Lorry' can't be used for runs without 'roads'"
  expect refusal(Request { ..for_runs, trucks: [lorry, truck("Van", 1, 1)] })
    == "truck 'Van' can't be used for runs without 'max_stops'"
}

test "a truck has one to six stops, and any minutes that fit in 32 bits" {
  minutes = each(0, u32.max_value())
  validate(Request { ..for_runs, trucks: [limited(lorry, each(1, 6), minutes, minutes)] })
  expect refusal(Request { ..for_runs, trucks: [limited(lorry, each(0, 7), 300)] })
    == "truck 'Lorry' must have a max_stops from 1 to 6"
}

test "the depot can't be named like a town" {
  expect refusal(Request { ..for_runs, depot: "Brill" }) == "the depot 'Brill' is named like a town"
}

fn refusal_of_roads(written: Str) -> Text { refusal(with_roads(for_runs, written)) }

test refusal_of_roads {
  "Base Arden 1, Brill Arden 1" => "accepted"
  "Base Arden 0"                => "the road from 'Base' to 'Arden' must take at least 1 minute"
  "Ardn Base 5"                 => "the road from 'Ardn' to 'Base' names 'Ardn', which isn't the depot or a listed town"
  "Arden base 5"                => "the road from 'Arden' to 'base' names 'base', which isn't the depot or a listed town"
  "Base Base 5"                 => "the road from 'Base' to 'Base' joins a place to itself"
  "Base Arden 5, Base Arden 6"  => "the road from 'Base' to 'Arden' joins the same places as an earlier road"
  "Base Arden 5, Arden Base 5"  => "the road from 'Arden' to 'Base' joins the same places as an earlier road"
}

fn refusal_of_own_load(written: Str) -> Text {
  refusal(request_for([truck("Van", 1, 1), carrying(truck("Lorry", 900, 2), written)], []))
}

test refusal_of_own_load {
  "fuel 400 2, fuel 500 0"        => "accepted"
  "fuel 400 2, fuel 501 0"        => "the own load of truck 'Lorry' weighs 901 kg, which is over its max_kg"
  "fuel 400 2, pump 500 1"        => "the own load of truck 'Lorry' takes 3 spaces, which is over its max_pallets"
  "water 1 0, pump 1 0, fuel 1 0" => "the own load of truck 'Lorry' has 'fuel' and 'water', which can't share a truck"
  "fuel 1 0, Pump 1 0"            => "the own load of truck 'Lorry' names the goods 'Pump', which aren't listed"
  "fuel 4294967295 0, fuel 1 0"   => "the own load of truck 'Lorry' weighs 4294967296 kg, which is over its max_kg"
  "fuel 1 4294967295, fuel 1 1"   => "the own load of truck 'Lorry' takes 4,294,967,296 spaces, which is over its max_pallets"
}
