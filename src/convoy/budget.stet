// Decides how many steps each search for room may take before it gives up. A step places one
// consignment. More steps find more arrangements, but they're all spent on most consignments that
// end up deferred.
import ./request { Request, most_stops }

const steps_without_roads = 5000

// With roads, trucks often have room left that no run can use, so hundreds of searches fail. A
// town's first search is for its most urgent cargo, and is the likeliest to succeed, so it gets the
// most steps. After one failure the town gets half of these, after two a third, and so on.
const first_steps_with_roads = 10_000

// Steps cost most with six stops. Then, once searches have failed for more towns than this, all of
// those towns share the steps that this many would have had.
const max_towns_at_full_steps = 12

pub type Budget { has_roads: Bool, has_six_stops: Bool, failures_by_town: Map<Size, Int> = Map() }

pub fn Budget.new(request: Request) -> Budget {
  Budget {
    has_roads: request.roads is not none,
    has_six_stops: request.trucks.any(truck => truck.max_stops == most_stops),
  }
}

pub fn Budget.steps_for(self, town: Size) -> Int {
  if not @has_roads { return steps_without_roads }
  failures = @failures_by_town.get(town) else 0
  @first_steps().ceil_div(1 + failures)
}

fn Budget.first_steps(self) -> Int {
  failed_towns = @failures_by_town.size
  if not @has_six_stops or failed_towns <= max_towns_at_full_steps { return first_steps_with_roads }
  (first_steps_with_roads * max_towns_at_full_steps).ceil_div(failed_towns)
}

pub fn Budget.record_failure(edit self, town: Size) { @failures_by_town.increment(town) }
