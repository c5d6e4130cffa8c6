import ./samples { request_for, town, truck, with_roads }

// Returns the minutes from Base to Corve, for a truck that reaches these towns.
fn minutes_to_corve(reaches: Str, roads: Str) -> Int? {
  towns = ["Arden", "Brill", "Corve"].map(name => town(name, 0))
  request = with_roads(Request { ..request_for([], []), towns }, roads)
  ways = Ways(request, truck("T", 1, 1, reaches))
  corve = place_named(towns, "Corve")
  expect ways.minutes(depot, corve) == ways.minutes(corve, depot)
  ways.minutes(depot, corve)
}

const three_ways = "Base Corve 200, Brill Base 20, Brill Corve 30, Base Arden 40, Corve Arden 50"

test "a truck takes the quickest way through towns that it reaches" {
  expect minutes_to_corve("Arden Brill Corve", three_ways) == 50
  expect minutes_to_corve("Arden Corve", three_ways) == 90
  expect minutes_to_corve("Corve", three_ways) == 200
}

test "there's no way to a town that's out of reach, behind one that is, or on no road" {
  expect minutes_to_corve("Arden Brill", three_ways) is none
  expect minutes_to_corve("Arden Corve", "Base Brill 5, Brill Corve 5, Arden Corve 5") is none
  expect minutes_to_corve("Arden Brill Corve", "Base Brill 5") is none
}

test "a way may take more minutes than fit in 32 bits" {
  roads = "Base Arden 4294967295, Arden Brill 4294967295, Brill Corve 4294967295"
  expect minutes_to_corve("Arden Brill Corve", roads) == 3 * 4294967295
}
