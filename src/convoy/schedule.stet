// Remembers which towns a truck can serve in one run, since the search for room asks about the same
// ones millions of times.
import ./runs { Driver }

pub type Schedule { driver: Driver, answers: Map<List<Size>, Bool> = Map() }

pub fn Schedule.new(take driver: Driver) -> Schedule { Schedule { driver } }

// Pass the towns sorted, or the same answer is worked out again for each order.
pub fn Schedule.can_serve(edit self, towns: [Size]) -> Bool {
  if towns.size > @driver.max_stops { return false }
  if @answers.get(towns) is some(known) { return known }
  answer = @driver.can_serve(towns)
  @answers[copy towns] = answer
  answer
}
