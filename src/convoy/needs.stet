// How long each town's essentials will last.
import ./request { Amount, Pallet, Request, Town }
import ./rules { daily_use_of, essentials_of, stock_of, supplied }

pub type Days = Decimal(2)

// Says that the stock really lasts that long, and wouldn't last another hundredth of a day.
pub spec fn is_days_of(shown: Days?, stock: Int, daily_use: Int) -> Bool {
  days = shown else return daily_use == 0
  days.units * daily_use <= 100 * stock < (days.units + 1) * daily_use
}

// One essential in one town. `daily_use` is for the whole town.
pub data Need { town: Text, essential: Text, population: u32, stock: Amount, daily_use: Amount }

pub spec fn Need.lasts_no_longer_than(self, other: Need) -> Bool {
  @stock.units * other.daily_use.units <= other.stock.units * @daily_use.units
}

// Says that these are the town's own figures, with `delivered` added to its stock.
pub spec fn Need.is_of(self, town: Town, delivered: Int) -> Bool {
  @town == town.name
    and @stock.units == stock_of(town, @essential) + delivered
    and @daily_use.units == daily_use_of(town, @essential)
}

// Lists every essential of every town, in the request's order. The request has to be valid.
pub fn list(request: Request) -> List<Need> {
  claim result.map(need => (need.town, need.essential)) == essentials_of(request.towns)
  claim every need in result {
    any town in request.towns {
      town.name == need.town
        and town.essentials.get(need.essential) is some(essential)
        and need.stock == essential.stock
        and need.daily_use.units == essential.daily_use_per_person.units * town.population
    }
  }

  claim every town in request.towns {
    every essential, _ in town.essentials {
      any need in result { need.essential == essential and need.is_of(town, 0) }
    }
  }

  var needs = List<Need>()
  for town in request.towns {
    for name, essential in town.essentials {
      needs.push(Need {
        town: town.name,
        essential: name,
        population: town.population,
        stock: essential.stock,
        daily_use: essential.daily_use_per_person * town.population,
      })
    }
  }

  needs
}

// Returns none if the town uses none of it, and so never runs out.
pub fn Need.days_left(self) -> Days? {
  claim is_days_of(result, @stock.units, @daily_use.units)

  if @daily_use == 0 { return none }
  Days.units(Int(i128(@stock.units) * 100 / @daily_use.units))
}

// Compares days of supply exactly, without the rounding of `days_left`.
pub fn Need.runs_out_before(self, other: Need) -> Bool {
  claim result == not other.lasts_no_longer_than(self)

  i128(@stock.units) * other.daily_use.units < i128(other.stock.units) * @daily_use.units
}

// Returns what these pallets would add to the stock.
pub fn Need.amount_in(self, pallets: [Pallet]) -> Amount {
  claim result.units == supplied(pallets, @town, @essential)

  pallets.sum(pallet => pallet.amount_for(@town, @essential))
}
