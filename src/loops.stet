// Finds the loops that each grid is checked around.
//
// A detour is another route between a grid's two dates, and makes a loop with it. The detours of
// one grid share no grid with each other, so a wrong value elsewhere can spoil only one of them.
import ./network { Leg, Network }

// The legs from a grid's first date to its second.
pub data Detour { legs: List<Leg> }

// The loops of every cell that has values in the same grids.
pub type Loops {
  pub readonly has_value: List<Bool>,
  pub readonly detours: List<List<Detour>>,  // for each grid, shortest first
}

pub fn Loops.new(network: Network, take has_value: List<Bool>) -> Loops {
  require has_value.size == network.pairs.size

  var detours = List<List<Detour>>()
  for grid in 0..has_value.size {
    detours.push(if has_value[grid] { find_detours(network, has_value, grid) } else { [] })
  }

  Loops { has_value, detours }
}

// Becomes what `Loops.new` would make, with far fewer searches. `complete` has the loops of a cell
// with no gaps, and a grid keeps those detours unless one of them crosses a gap.
pub fn Loops.refit(edit self, network: Network, complete: Loops, take has_value: List<Bool>) {
  if has_value == @has_value { return }
  for grid, usual in complete.detours {
    if not has_value[grid] {
      @detours[grid] = []
    } else if not usual.all(detour => detour.legs.all(leg => has_value[leg.grid])) {
      @detours[grid] = find_detours(network, has_value, grid)
    } else if @detours[grid] != usual {
      @detours[grid] = usual
    }
  }

  @has_value = has_value
}

// Takes the shortest detour, then the shortest among the grids that are left, and so on.
fn find_detours(network: Network, has_value: [Bool], grid: Size) -> List<Detour> {
  pair = network.pairs[grid]
  var is_free = copy has_value, detours = List<Detour>()
  is_free[grid] = false
  while shortest_route(network, is_free, pair.from, pair.to) is some(legs) {
    for leg in legs { is_free[leg.grid] = false }
    detours.push(Detour { legs })
  }

  detours
}

// A breadth-first search over the free grids.
fn shortest_route(network: Network, is_free: [Bool], start: u32, goal: u32) -> List<Leg>? {
  // Most searches that fail would only learn this after visiting every date.
  if not network.legs_from[goal].any(leg => is_free[leg.grid]) { return none }

  var arrivals = List<Leg?>.filled(network.date_count(), none)
  var queue: List<u32> = [start], next = 0
  while arrivals[goal] is none {
    date = try queue.get(next)
    next += 1
    for leg in network.legs_from[date] {
      if is_free[leg.grid] and leg.to != start and arrivals[leg.to] is none {
        arrivals[leg.to] = leg
        queue.push(leg.to)
      }
    }
  }

  var legs = List<Leg>(), date = goal
  while arrivals[date] is some(leg) {
    legs.push(leg)
    date = leg.from
  }

  legs.reversed()
}
