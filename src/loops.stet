// Finds the loops that each grid is checked around.
//
// A detour is another route between a grid's two dates, and makes a loop with it. The detours of
// one grid share no grid with each other, so a wrong value elsewhere can spoil only one of them.
import ./links { Links }
import ./network { Change, Leg, Network, Pair }

// The legs from a grid's first date to its second.
pub data Detour { legs: List<Leg> }

// The loops of every cell that has values in the same grids.
pub type Loops {
  pub readonly has_value: List<Bool>,
  pub readonly detours: List<List<Detour>>,  // for each grid, shortest first
}

pub fn Loops.new(network: Network, take has_value: List<Bool>) -> Loops {
  require has_value.size == network.pairs.size
  claim result.are_sound(network) and result.has_value == old has_value

  var detours = List<List<Detour>>()
  for grid in 0..has_value.size {
    detours.push(if has_value[grid] { find_detours(network, has_value, grid, []) } else { [] })
  }

  Loops { has_value, detours }
}

// Becomes what `Loops.new` would make, with far fewer searches. `complete` has the loops of a cell
// with no gaps, and a grid keeps those detours unless one of them crosses a gap.
pub fn Loops.refit(edit self, network: Network, complete: Loops, take has_value: List<Bool>) {
  claim @has_value == old has_value
  claim if (old self).are_sound(network)
      and complete.are_sound(network)
      and not complete.has_value.has(false)
      and @has_value.size == network.pairs.size {
    @are_sound(network)
  }

  if has_value == @has_value { return }
  var links = Links(network, has_value)
  for grid, usual in complete.detours {
    if not has_value[grid] {
      @detours[grid] = []
    } else if not usual.all(detour => detour.legs.all(leg => has_value[leg.grid])) {
      var detours = replace(edit @detours[grid], [])
      links.find_short_detours(network.pairs[grid].from, network.pairs[grid].to, edit detours)
      @detours[grid] = find_detours(network, has_value, grid, detours)
    } else if @detours[grid] != usual {
      @detours[grid] = usual
    }
  }

  @has_value = has_value
}

// Takes the shortest detour, then the shortest among the grids that are left, and so on. It goes
// on from the first few, if those are given, once it has checked them.
fn find_detours(
  network: Network,
  has_value: [Bool],
  grid: Size,
  take detours: List<Detour>,
) -> List<Detour> {
  claim are_separate_routes(result, network, has_value, grid)
  claim leave_no_route(result, network, has_value, grid)

  pair = network.pairs[grid]
  var is_free = copy has_value
  is_free[grid] = false
  for i, detour in detours {
    invariant are_separate_routes(detours[..i], network, has_value, grid)
    invariant every other, free in is_free {
      free == (has_value[other] and other != grid and uses_of(other, detours[..i]) == 0)
    }

    if not is_free_route(detour.legs, network, is_free, pair) { panic("a quick detour is real") }
    for leg in detour.legs { is_free[leg.grid] = false }
  }

  while shortest_route(network, is_free, pair.from, pair.to) is some(legs) {
    invariant every other, free in is_free {
      free == (has_value[other] and other != grid and uses_of(other, detours) == 0)
    }

    for leg in legs { is_free[leg.grid] = false }
    detours.push(Detour { legs })
  }

  detours
}

fn is_free_route(legs: [Leg], network: Network, is_free: [Bool], pair: Pair) -> Bool {
  claim if result { is_route(legs, network, is_free, pair.from, pair.to) }

  var date = pair.from
  for leg in legs {
    joined = network.pairs[leg.grid]
    is_followed = joined.from == min(date, leg.to) and joined.to == max(date, leg.to)
    if leg.from != date or not is_followed or not is_free[leg.grid] { return false }
    date = leg.to
  }

  date == pair.to
}

// A breadth-first search over the free grids.
pub fn shortest_route(network: Network, is_free: [Bool], start: u32, goal: u32) -> List<Leg>? {
  require start != goal
  claim if result is some(route) { is_route(route, network, is_free, start, goal) }
  claim if result is none {
    every route: List<Leg> { not is_route(route, network, is_free, start, goal) }
  }

  // Most searches that fail would only learn this after visiting every date.
  if not network.legs_from[goal].any(leg => is_free[leg.grid]) { return none }

  var arrivals = List<Leg?>.filled(network.date_count(), none)
  var queue: List<u32> = [start], next = 0
  while arrivals[goal] is none {
    invariant are_arrivals(arrivals, network, is_free)
    invariant every reached, arrival in arrivals {
      arrival is none or any queued in queue { queued == reached }
    }

    invariant every done in queue[..next] {
      have_arrived(network.legs_from.get(done) else [], arrivals, is_free, start)
    }

    date = queue.get(next) else {
      prove every route: List<Leg> { not is_route(route, network, is_free, start, goal) } by {
        search_misses_no_date(route, network, arrivals, is_free, start, goal)
      }

      return none
    }

    next += 1
    for i, leg in network.legs_from[date] {
      invariant have_arrived(network.legs_from[date][..i], arrivals, is_free, start)

      if is_free[leg.grid] and leg.to != start and arrivals[leg.to] is none {
        arrivals[leg.to] = leg
        queue.push(leg.to)
      }
    }
  }

  var legs = List<Leg>(), date = goal
  while date != start {
    invariant is_route(legs, network, is_free, date, goal)

    leg = arrivals[date] else panic("the search reached each date on the route")
    legs.insert(0, leg)
    date = leg.from
  }

  legs
}

// Whether each grid's detours really are separate routes between its dates, and leave no other.
pub spec fn Loops.are_sound(self, network: Network) -> Bool {
  @detours.size == network.pairs.size
    and @has_value.size == network.pairs.size
    and every grid, detours in @detours {
      are_separate_routes(detours, network, @has_value, grid)
        and if @has_value[grid] {
          leave_no_route(detours, network, @has_value, grid)
        } else {
          detours.size == 0
        }
    }
}

// Whether these are sound loops for a cell that has these values.
pub spec fn Loops.suit(self, network: Network, values: [Change?]) -> Bool {
  @are_sound(network)
    and values.size == @has_value.size
    and every grid, value in values { @has_value[grid] == (value is not none) }
}

pub spec fn are_separate_routes(
  detours: [Detour],
  network: Network,
  has_value: [Bool],
  grid: Int,
) -> Bool {
  pair = network.pairs.get(grid) else return false
  (every detour in detours {
    is_route(detour.legs, network, has_value, pair.from, pair.to) and not detour.crosses(grid)
  }) and every other: Int { uses_of(other, detours) <= 1 }
}

// Whether every route between a grid's dates crosses either that grid or one of its detours. So a
// grid that has no detours lies on no loop at all.
pub spec fn leave_no_route(
  detours: [Detour],
  network: Network,
  has_value: [Bool],
  grid: Int,
) -> Bool {
  pair = network.pairs.get(grid) else return false
  every route: List<Leg> {
    if is_route(route, network, has_value, pair.from, pair.to) {
      any leg in route { leg.grid == grid or uses_of(leg.grid, detours) > 0 }
    }
  }
}

pub spec fn uses_of(grid: Int, detours: [Detour]) -> Int {
  detours.count(detour => detour.crosses(grid))
}

pub spec fn Detour.crosses(self, grid: Int) -> Bool {
  any leg in @legs { leg.grid == grid }
}

pub spec fn is_route(
  legs: [Leg],
  network: Network,
  is_allowed: [Bool],
  start: Int,
  goal: Int,
) -> Bool {
  is_path(legs, network, start, goal) and every leg in legs { is_allowed.get(leg.grid) == true }
}

pub spec fn is_path(legs: [Leg], network: Network, start: Int, goal: Int) -> Bool {
  (if legs.size == 0 {
    start == goal
  } else {
    legs[0].from == start and legs[legs.size - 1].to == goal
  })
    and (every i in 1..legs.size { legs[i - 1].to == legs[i].from })
    and every leg in legs { leg.follows(network.pairs) }
}

spec fn are_arrivals(arrivals: [Leg?], network: Network, is_free: [Bool]) -> Bool {
  every date, arrival in arrivals {
    if arrival is some(leg) {
      leg.to == date and leg.follows(network.pairs) and is_free.get(leg.grid) == true
    }
  }
}

// Whether the search has reached the far end of each of these legs that's free.
spec fn have_arrived(legs: [Leg], arrivals: [Leg?], is_free: [Bool], start: Int) -> Bool {
  every leg in legs {
    if is_free.get(leg.grid) == true { is_reached(leg.to, arrivals, start) }
  }
}

spec fn is_reached(date: Int, arrivals: [Leg?], start: Int) -> Bool {
  date == start or (0 <= date < arrivals.size and arrivals[date] is not none)
}

proof fn search_misses_no_date(
  route: [Leg],
  network: Network,
  arrivals: [Leg?],
  is_free: [Bool],
  start: Int,
  goal: Int,
) {
  require every date, legs in network.legs_from {
    if is_reached(date, arrivals, start) { have_arrived(legs, arrivals, is_free, start) }
  }

  claim if is_route(route, network, is_free, start, goal) { is_reached(goal, arrivals, start) }

  if route.last() is some(leg) {
    search_misses_no_date(route[..route.size - 1], network, arrivals, is_free, start, leg.from)
  }
}
