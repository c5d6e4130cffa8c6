import ./samples { limited, request_for, town, truck, water, with_roads }

const towns = ["Corve", "Arden", "Brill"].map(name => town(name, 0))

fn request_on(roads: Str, max_stops: u32 = 3, max_minutes: u32 = 300) -> Request {
  lorry = limited(truck("Lorry", 900, 9, "Arden Brill Corve"), max_stops, max_minutes, 20)
  with_roads(Request { ..request_for([lorry], []), towns }, roads)
}

fn driver_for(request: Request) -> Driver {
  Driver.of(request, request.trucks[0]) else panic("the request has roads")
}

fn run_on(roads: Str, pallets: [Pallet]) -> Run {
  request = request_on(roads)
  driver_for(request).run_with(pallets, request, request.trucks[0])
}

// Returns each stop with its arrival, and when the truck is home.
fn timetable(roads: Str, to: Str) -> Text {
  run = run_on(roads, to.words().map(name => water(name, name)))
  (run.stops.map(stop => "{stop.town} {stop.arrives}") + ["home {run.minutes}"]).join(", ")
}

const valley = "Base Brill 40, Arden Brill 30, Arden Corve 50, Base Corve 200"

test "passing through a town isn't a stop, and an idle truck stays home" {
  expect timetable(valley, "Corve") == "Corve 120, home 260"
  expect timetable(valley, "") == "home 0"
}

test "the order that's home soonest is taken, though the nearest town isn't first" {
  ring = "Base Arden 10, Base Brill 20, Base Corve 21, Arden Brill 15, Arden Corve 15"
  expect timetable(ring, "Arden Brill Corve") == "Brill 20, Arden 55, Corve 90, home 131"
}

test "a tie goes to the least sum of arrivals, and then to the town listed first" {
  expect timetable(valley, "Corve Arden Brill") == "Brill 40, Arden 90, Corve 160, home 300"
  expect timetable("Base Arden 5, Base Brill 5, Base Corve 5", "Brill Arden Corve")
    == "Corve 5, Arden 35, Brill 65, home 90"
  expect timetable("Base Brill 5, Brill Arden 5, Brill Corve 5", "Arden Corve Brill")
    == "Brill 5, Corve 30, Arden 60, home 90"
}

test "a stop unloads all of its town's pallets, in their order" {
  pallets = [water("A2"), water("B", "Brill"), water("A1")]
  expect run_on(valley, pallets).stops.map(stop => stop.pallet_ids.join(" ")) == ["B", "A2 A1"]
}

test "a run may be exactly at its limits, and no more" {
  expect driver_for(request_on(valley, 3, 300)).can_serve([1, 2, 3])
  expect not driver_for(request_on(valley, 3, 299)).can_serve([1, 2, 3])
  expect not driver_for(request_on(valley, 2, 300)).can_serve([1, 2, 3])
}
