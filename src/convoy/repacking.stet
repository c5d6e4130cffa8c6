// Chooses how to look for an arrangement of the trucks that takes one more consignment. It only
// proposes one: the Loading still tests each load that's made.
//
// Trying every arrangement could take years, so that's only done for a small puzzle. Any other gets
// just the ejection search, which can miss.
import ./budget { Budget }
import ./ejection
import ./exhaustive
import ./loading { Loading }
import ./puzzle { Figures, Puzzle }
import ./request { Truck }
import ./schedule { Schedule }

// With up to this many trucks and pallets, no arrangement is missed.
const few_trucks = 4
const few_pallets = 12

// What's kept throughout a plan. With roads, each truck has a schedule. The searches edit those,
// since a schedule remembers the routes that it has ruled out.
pub type Repacker { figures: Figures, schedules: List<Schedule?>, budget: Budget }

pub fn Repacker.new(loading: Loading) -> Repacker {
  Repacker {
    figures: Figures(loading),
    schedules: loading.drivers.map(driver => driver.map(given => Schedule(given))),
    budget: Budget(loading.request),
  }
}

// Returns each truck's cargo in an arrangement that has all that's loaded, and `item` too.
pub fn Repacker.arrange_with(edit self, loading: Loading, item: Size) -> List<List<Size>>? {
  claim if result is some(arrangement) {
    every other: Size {
      (any items in arrangement { items.has(other) }) == (other == item or loading.is_aboard(other))
    }
  }

  puzzle = Puzzle(loading, item)
  if puzzle.is_hopeless(@figures) { return none }

  town = @figures.pieces[item].town
  steps = @budget.steps_for(town)
  arrangement = if not @is_small(puzzle) {
    ejection.arrange(puzzle, steps, @figures, edit @schedules)
  } else if @try_every_arrangement(puzzle.in_play, loading.request.trucks) is some(from_scratch) {
    // The search's is better if it finds one, since it leaves most cargo where it was stowed.
    ejection.arrange(puzzle, steps, @figures, edit @schedules) else from_scratch
  } else {
    none
  }

  if arrangement is none { @budget.record_failure(town) }
  arrangement
}

fn Repacker.is_small(self, puzzle: Puzzle) -> Bool {
  puzzle.bays.size <= few_trucks
    and puzzle.in_play.sum(item => @figures.pieces[item].pallet_count) <= few_pallets
}

fn Repacker.try_every_arrangement(edit self, items: [Size], trucks: [Truck]) -> List<List<Size>>? {
  claim if result is some(arrangement) {
    every item: Size {
      (any load in arrangement { load.has(item) }) == items.has(item)
    }
  }

  exhaustive.arrange(
    items,
    trucks.size,
    (at, load) => @figures.can_carry(at, trucks[at], edit @schedules[at], load),
  )
}
