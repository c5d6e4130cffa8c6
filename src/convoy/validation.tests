import ./request { Amount }
import ./samples { in_set, pallet, request_for, town, truck, water }

test "a request whose parts agree is accepted, even an empty one" {
  pump = [in_set("well", pallet("P", "pump")), in_set("well", pallet("H", "hoses"))]
  validate(request_for([truck("T", 500, 5)], pump))
  validate(Request { goods: [], towns: [], trucks: [], pallets: [] })
}

test "a name can't be used twice" {
  empty = request_for([], [])
  expect validate(request_for([], [water("W"), water("W")])) fails :repeated("pallet", "W")
  expect validate(request_for([truck("T", 1, 1), truck("T", 2, 2)], [])) fails :repeated(
    "truck",
    "T",
  )
  expect validate(Request { ..empty, towns: [town("A", 0), town("A", 1)] }) fails :repeated(
    "town",
    "A",
  )
  expect validate(Request { ..empty, goods: ["fuel", "fuel"] }) fails :repeated("goods", "fuel")
}

test "an essential's name can't be blank" {
  var request = request_for([], [])
  request.towns[1].essentials[each("", " ")] = Essential { stock: 1, daily_use_per_person: 1 }
  expect validate(request) fails :blank_essential("Brill")
}

test "a town has to be listed" {
  expect validate(request_for([truck("T", 1, 1, "Ardn")], [])) fails :unknown_town(
    "truck 'T'",
    "Ardn",
  )
  expect validate(request_for([], [water("W", "Ardn")])) fails :unknown_town("pallet 'W'", "Ardn")
}

test "misspelled goods can't slip past an incompatibility" {
  empty = request_for([], [])
  expect validate(request_for([], [pallet("F", "Fuel")])) fails :unknown_goods(_, "Fuel")
  expect validate(Request { ..empty, incompatible: [("fule", "water")] }) fails :unknown_goods(
    _,
    "fule",
  )
  expect validate(Request { ..empty, incompatible: [("fuel", "watr")] }) fails :unknown_goods(
    _,
    "watr",
  )
  expect validate(Request {
    ..empty,
    incompatible: [("fuel", "fuel")],
  }) fails :incompatible_with_itself("fuel")
}

test "a pallet only supplies essentials that its town lists" {
  rice = Pallet { ..water("R"), supplies: Map.of_pairs([("rice", 5)]) }
  expect validate(request_for([], [rice])) fails :unknown_essential("R", "Arden", "rice")
}

test "a set has several pallets, all for one town" {
  pump = in_set("well", pallet("P", "pump"))
  expect validate(request_for([], [pump, in_set("wel", pallet("H", "hoses"))])) fails :set_of_one(
    "well"
  )
  expect validate(
    request_for([], [pump, in_set("well", pallet("H", "hoses", to: "Brill"))])
  ) fails :set_for_two_towns("well")
}

fn arden_with(population: u32, stock: Amount, daily_use_per_person: Amount) -> Request {
  essentials: Map<Text, Essential> =
    Map.of_pairs([("water", Essential { stock, daily_use_per_person })])
  Request {
    ..request_for([], [water("W")]),
    towns: [Town { name: "Arden", population, essentials }],
  }
}

test "figures that can't be worked with are refused" {
  validate(arden_with(1, 9_223_372_036_754, 1))
  expect validate(arden_with(1, 9_223_372_036_755, 1)) fails :too_large("Arden", "water")
  expect validate(arden_with(4_000_000_000, 0, 3000)) fails :too_large("Arden", "water")
  expect validate(arden_with(1, 100_000_000_000, 0.000001)) fails :too_large("Arden", "water")
}

fn message(problem: Problem) -> Text { problem.text() }

test message {
  :blank_essential("Arden")                => "an essential of 'Arden' has a blank name"
  :unknown_town("truck 'T'", "Ardn")       => "truck 'T' names the town 'Ardn', which isn't listed"
  :unknown_goods("pallet 'F'", "fule")     => "pallet 'F' names the goods 'fule', which aren't listed"
  :unknown_essential("R", "Arden", "rice") => "pallet 'R' supplies 'rice', which isn't among the essentials of 'Arden'"
  :incompatible_with_itself("fuel")        => "'fuel' is marked incompatible with itself"
  :set_of_one("wel")                       => "set 'wel' has only one pallet. Is its name misspelled?"
  :set_for_two_towns("well")               => "set 'well' has pallets for different towns"
  :too_large("Arden", "water")             => "the figures for 'water' in 'Arden' are too large"
}
