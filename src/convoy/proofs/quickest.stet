// Times that can be driven, and that no road improves on, are the quickest.

part of ways

spec fn are_possible(times: [Int?], links: [Link], to: Int) -> Bool {
  0 <= to < times.size and times[to] == 0 and every from, time in times {
    if time is some(minutes) { gets_there(links, from, to, minutes) }
  }
}

spec fn has_no_shortcut(times: [Int?], links: [Link]) -> Bool {
  every link in links {
    link.to < times.size
      and if times[link.to] is some(rest) {
        link.from < times.size and times[link.from] is some(known) and known <= link.minutes + rest
      }
  }
}

proof fn settled_is_quickest(times: [Int?], links: [Link], to: Int) {
  require are_possible(times, links, to), has_no_shortcut(times, links)
  claim are_quickest(times, links, to)

  prove every from in 0..times.size {
    every minutes: Int {
      gets_there(links, from, to, minutes) == (times[from] is some(least) and least <= minutes)
    }
  } by {
    if gets_there(links, from, to, minutes) { no_way_is_quicker(times, links, from, to, minutes) }
    if times[from] is some(least) and least <= minutes {
      ways_join(links, from, to, to, least, minutes - least)
    }
  }
}

proof fn no_way_is_quicker(times: [Int?], links: [Link], from: Int, to: Int, minutes: Int) {
  require are_possible(times, links, to), has_no_shortcut(times, links)
  require gets_there(links, from, to, minutes)
  decreases minutes
  claim 0 <= from < times.size and times[from] is some(least) and least <= minutes

  if links.first_where(
    link => link.from == from
      and 0 < link.minutes <= minutes
      and gets_there(links, link.to, to, minutes - link.minutes)
  ) is some(link) {
    no_way_is_quicker(times, links, link.to, to, minutes - link.minutes)
  }
}
