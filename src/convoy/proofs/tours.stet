// The lemmas by which trying every order finds the tour that's home soonest.

part of runs

// Says that a tour of these towns needs a stop for each, and just this many minutes.
spec fn Driver.takes(self, least: Int, from: Size, towns: [Size]) -> Bool {
  0 <= least <= Int.max_value() and every stops: Int, minutes: Int {
    can_tour(@ways.links, @minutes_per_stop, from, towns, stops, minutes)
      == (stops >= towns.size and minutes >= least)
  }
}

// Says that the tour's first leg and its minutes are true, if the rest is driven as well as it can
// be.
spec fn Driver.begins_truly(self, tour: Tour, from: Size, towns: [Size]) -> Bool {
  first =
    tour.first else return towns.is_empty() and is_quickest(@ways.links, from, depot, tour.minutes)
  towns.has(first)
    and is_quickest(@ways.links, from, first, tour.first_leg)
    and @takes(
      tour.minutes - tour.first_leg - @minutes_per_stop,
      first,
      towns.filter(other => other != first),
    )
}

spec fn Driver.is_best(self, tour: Tour, from: Size, towns: [Size]) -> Bool {
  @takes(tour.minutes, from, towns) and @begins_truly(tour, from, towns)
}

// Says that no tour that stops at `first` first has fewer stops than towns, or fewer minutes than
// this.
spec fn Driver.takes_at_least(self, least: Int, from: Size, first: Size, towns: [Size]) -> Bool {
  every stops: Int, leg: Int, rest: Int {
    if gets_there(@ways.links, from, first, leg)
        and can_tour(
          @ways.links,
          @minutes_per_stop,
          first,
          towns.filter(other => other != first),
          stops,
          rest,
        ) {
      stops + 1 >= towns.size and leg + @minutes_per_stop + rest >= least
    }
  }
}

// Says that the stops so far are truly timed, and that the truck then leaves `here` at this minute.
spec fn Driver.has_got_to(self, here: Size, leaves: Int, stops: [Stop], towns: [Town]) -> Bool {
  has_true_arrivals(stops, @ways.links, @minutes_per_stop, towns)
    and if stops.last() is some(last) {
      here == place_of(towns, last.town) and leaves == last.arrives + @minutes_per_stop
    } else {
      here == depot and leaves == 0
    }
}

// Says that each of the pallets' towns has had its stop or is waiting for it, and no other is.
spec fn is_partly_unloaded(
  pallets: [Pallet],
  stops: [Stop],
  waiting: [Size],
  towns: [Town],
) -> Bool {
  stops.all_distinct(stop => stop.town)
    and waiting.all_distinct(place => place)
    and every place in waiting { places_of(towns, pallets).has(place) }
    and every stop in stops {
      stop.unloads_its_own(pallets)
        and every place in waiting { place != place_of(towns, stop.town) }
    }
    and every pallet in pallets {
      (any place in waiting { place == place_of(towns, pallet.town) })
        or any stop in stops { stop.town == pallet.town }
    }
}

proof fn first_stop_decides(driver: Driver, tour: Tour, from: Size, towns: [Size]) {
  require towns.all_distinct(town => town),
    tour.first is not none,
    driver.begins_truly(tour, from, towns)
  require every first in towns { driver.takes_at_least(tour.minutes, from, first, towns) }
  claim driver.takes(tour.minutes, from, towns)
}

proof fn one_fewer(towns: [Size], town: Size) {
  require towns.has(town)

  spec rest = towns.filter(other => other != town)
  claim if towns.all_distinct(each_town => each_town) {
    rest.size == towns.size - 1 and rest.all_distinct(each_town => each_town)
  }
}

proof fn one_least(driver: Driver, a: Int, b: Int, from: Size, towns: [Size]) {
  require driver.takes(a, from, towns), driver.takes(b, from, towns), towns.size <= Int.max_value()
  claim a == b

  prove can_tour(driver.ways.links, driver.minutes_per_stop, from, towns, towns.size, a)
}

proof fn each_town_takes_a_stop(
  driver: Driver,
  from: Size,
  towns: [Size],
  stops: Int,
  minutes: Int,
) {
  decreases towns.size

  spec links = driver.ways.links
  spec per_stop = driver.minutes_per_stop
  claim if towns.all_distinct(town => town)
      and can_tour(links, per_stop, from, towns, stops, minutes) {
    towns.size <= stops
  }

  if not towns.all_distinct(town => town) { return }
  prove every next in towns {
    every leg in 0..=minutes - per_stop {
      if can_tour(
        links,
        per_stop,
        next,
        towns.filter(town => town != next),
        stops - 1,
        minutes - leg - per_stop,
      ) {
        towns.size <= stops
      }
    }
  } by {
    one_fewer(towns, next)
    each_town_takes_a_stop(
      driver,
      next,
      towns.filter(town => town != next),
      stops - 1,
      minutes - leg - per_stop,
    )
  }
}

proof fn right_run_strands_nothing(run: Run, request: Request, truck: Truck, pallets: [Pallet]) {
  require run.is_right_for(request, truck, pallets)
  require every pallet in pallets { truck.reaches.has(pallet.town) }
  claim run.strands_nothing(truck, pallets)

  per_stop = truck.minutes_per_stop else return
  time_runs_forward(
    run.stops,
    depot,
    run.minutes,
    links_for(request, truck),
    per_stop,
    request.towns,
  )

  prove every pallet in pallets {
    every stop in run.stops {
      if stop.town == pallet.town { stop.pallet_ids.has(pallet.id) }
    }
  }
}

proof fn time_runs_forward(
  stops: [Stop],
  place: Int,
  minute: Int,
  links: [Link],
  per_stop: u32,
  towns: [Town],
) {
  require has_true_arrivals(stops, links, per_stop, towns),
    arrives_after(stops, place, minute, links, per_stop, towns)
  decreases stops.size
  claim every stop in stops { stop.arrives + per_stop <= minute }

  last = stops.last() else return
  time_runs_forward(
    stops[..stops.size - 1],
    place_of(towns, last.town),
    last.arrives,
    links,
    per_stop,
    towns,
  )
}
