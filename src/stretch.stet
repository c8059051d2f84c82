// Finds the grids that trouble elsewhere in a cell can't reach.
//
// A stretch is a run of dates at which the trial repair changes nothing. If no grid passes over it,
// then a rival repair can be leveled: the stretch goes back to the trial heights, and all that's
// before it moves by one amount, and all that's after it by another. Then no grid inside the
// stretch is changed, but more of those that enter it may be. If some grids of the stretch are
// sure to make up for that, no simplest repair changes any of the others.
part lemmas/stretch

import ./loops { is_path }
import ./network { Leg, Network, Pair, true_change }

// The dates from `start` up to `end`, which is left out.
data Stretch { start: Int, end: Int }

type Side = earlier | later

fn Stretch.has(self, date: Int) -> Bool { @start <= date < @end }

fn Stretch.touches(self, pair: Pair) -> Bool { @has(pair.from) or @has(pair.to) }

fn Stretch.holds(self, pair: Pair) -> Bool { @has(pair.from) and @has(pair.to) }

fn Stretch.is_passed_by(self, pair: Pair) -> Bool { pair.from < @start and @end <= pair.to }

// Returns those of the suspects that every simplest repair is found to leave alone. `to_change` has
// the grids that the trial repair changes.
pub fn out_of_reach(
  network: Network,
  has_value: [Bool],
  to_change: [Size],
  suspects: [Size],
) -> Set<Size> {
  claim if has_value.size == network.pairs.size {
    every grid: Size {
      if result.has(grid) { is_left_alone(grid, network, has_value, to_change) }
    }
  }

  var is_troubled = List.filled(network.date_count(), false)
  for i, grid in to_change {
    invariant every done in to_change[..i] { is_marked(done, network, is_troubled) }

    is_troubled[network.pairs[grid].from] = true
    is_troubled[network.pairs[grid].to] = true
  }

  var safe = Set<Size>(), start: Size = 0
  while start < is_troubled.size {
    end = start + (is_troubled[start..].find(true) else is_troubled.size - start)
    safe.extend(safe_in(Stretch { start, end }, network, has_value, suspects))
    start = end + 1
  }

  safe
}

// Another way to repair a cell. It moves each date from its trial height, and changes each grid
// that doesn't then fit. `misfits` has how far each grid is from the trial heights, noise apart.
//
// Unlike `evidence.is_repair`, this is made of heights, which leveling needs. So it closes every
// loop exactly, found or not, and takes the grids that the trial repair leaves alone as free of
// noise. It's compared with the other rivals, and not with the trial repair's size.
spec data Rival { misfits: List<Int>, moves: Moves }

spec data Moves { amounts: List<Int> }

// Whether no simplest repair changes the grid, however far off the grids to change are.
pub spec fn is_left_alone(
  grid: Int,
  network: Network,
  has_value: [Bool],
  to_change: [Size],
) -> Bool {
  opaque
  every rival: Rival {
    if rival.agrees_with_trial(to_change) and rival.is_simplest(network, has_value) {
      not rival.changes(grid, network, has_value)
    }
  }
}

spec fn Rival.agrees_with_trial(self, to_change: [Size]) -> Bool {
  every grid, misfit in @misfits {
    misfit == 0 or any each in to_change { each == grid }
  }
}

spec fn Rival.changes(self, grid: Int, network: Network, has_value: [Bool]) -> Bool {
  pair = network.pairs.get(grid) else return false
  has_value.get(grid) == true
    and true_change(@moves.amounts, pair.from, pair.to) != (@misfits.get(grid) else 0)
}

spec fn Rival.size(self, network: Network, has_value: [Bool]) -> Int {
  range_list(0, network.pairs.size).count(grid => @changes(grid, network, has_value))
}

spec fn Rival.is_simplest(self, network: Network, has_value: [Bool]) -> Bool {
  every other: Rival {
    if other.misfits == @misfits { @size(network, has_value) <= other.size(network, has_value) }
  }
}

// Gaps may leave an end of the stretch with too few grids, so it's trimmed until both have enough.
// Some networks never do, so it's trimmed by twice as much each time.
fn safe_in(whole: Stretch, network: Network, has_value: [Bool], suspects: [Size]) -> List<Size> {
  claim every to_change: List<Size> {
    if has_value.size == network.pairs.size and whole.is_clear_of(to_change, network) {
      every grid in result { is_left_alone(grid, network, has_value, to_change) }
    }
  }

  var stretch = whole
  while suspects.any(grid => stretch.holds(network.pairs[grid])) {
    for grid, pair in network.pairs {
      if has_value[grid] and stretch.is_passed_by(pair) { return [] }
    }

    is_free = List.filled_by(has_value.size, grid => {
      has_value[grid] and stretch.touches(network.pairs[grid])
    })

    earlier = stretch.entries(:earlier, network, has_value)
    is_left = set_aside(stretch, earlier, network, is_free) else {
      stretch.start += max(stretch.start - whole.start, 1)
      continue
    }

    later = stretch.entries(:later, network, has_value)
    is_safe = set_aside(stretch, later, network, is_left) else {
      stretch.end -= max(whole.end - stretch.end, 1)
      continue
    }

    prove every to_change: List<Size> {
      if has_value.size == network.pairs.size and whole.is_clear_of(to_change, network) {
        every grid, safe in is_safe {
          if safe { is_left_alone(grid, network, has_value, to_change) }
        }
      }
    } by {
      stretch.rest_is_left_alone(
        network, has_value, to_change, is_free, is_left, is_safe, earlier, later,
      )
    }

    return suspects.filter(grid => is_safe[grid])
  }

  []
}

// The legs that lead into the stretch from this side.
fn Stretch.entries(self, side: Side, network: Network, has_value: [Bool]) -> List<Leg> {
  claim @are_entries(result, side, network, has_value, network.pairs.size)

  var legs = List<Leg>()
  for grid, pair in network.pairs {
    if not has_value[grid] or not @touches(pair) { continue }
    if side == :earlier and pair.from < @start {
      legs.push(Leg { grid: u32(grid), from: pair.from, to: pair.to })
    } else if side == :later and pair.to >= @end {
      legs.push(Leg { grid: u32(grid), from: pair.to, to: pair.from })
    }
  }

  legs
}

// Sets aside enough of the free grids to make up for one side's entries, and returns those that are
// left.
//
// That side could be leveled with any of the n dates that the entries arrive at. An entry is then
// changed only if the rival changed a grid on each route from its outer date to that one. So given
// a route for each entry and each of the n dates, with no grid on more than n routes, the rival
// changes as many grids on them as leveling changes entries, on average and so for one of the
// dates.
fn set_aside(stretch: Stretch, entries: [Leg], network: Network, is_free: [Bool]) -> List<Bool>? {
  claim if result is some(is_left)
      and is_free.size == network.pairs.size
      and (every entry in entries { entry.follows(network.pairs) }) {
    makes_up_for(entries, is_free, is_left, network)
  }

  if entries.is_empty() { return copy is_free }
  goals = Set.of(entries.map(entry => entry.to)).keys()
  var room = is_free.map(free => if free { Int(goals.size) } else { 0 })
  var is_open =
    List.filled_by(is_free.size, grid => { is_free[grid] and stretch.holds(network.pairs[grid]) })

  spec full = room
  spec is_sound =
    is_free.size == network.pairs.size and (every entry in entries { entry.follows(network.pairs) })
  for i, goal in goals {
    // Each entry that a goal would change has used up room on a grid that the rival changes.
    invariant every moves: Moves {
      if is_sound {
        weight(moves, room, network) + strays_in_all(moves, entries, goals[..i])
          <= weight(moves, full, network)
      }
    }

    spec before = room
    for j, entry in entries {
      invariant every moves: Moves {
        if is_sound {
          weight(moves, room, network) + strays(moves, entries[..j], goal)
            <= weight(moves, before, network)
        }
      }

      route = try route_from(entry, goal, entries, network, is_open)
      prove every moves: Moves {
        if is_sound and move_of(moves, entry.from) != move_of(moves, goal) {
          route.count(leg => splits(moves, leg.grid, network)) >= 1
        }
      } by {
        route_is_split(moves, route, network, entry.from, goal)
      }

      if not take_room(route, edit room, edit is_open) { return none }
    }
  }

  is_left = room.map(left => left == goals.size)
  prove if is_sound { makes_up_for(entries, is_free, is_left, network) } by {
    some_goal_will_do(entries, goals, full, room, is_free, is_left, network)
  }

  is_left
}

// Returns false if a grid has no room left for the route.
fn take_room(route: [Leg], edit room: [Int], edit is_open: [Bool]) -> Bool {
  claim every grid, left in room {
    if (old room)[grid] >= 0 { 0 <= left <= (old room)[grid] }
  }

  claim every network: Network {
    every moves: Moves {
      if result {
        weight(moves, room, network) + route.count(leg => splits(moves, leg.grid, network))
          == weight(moves, old room, network)
      }
    }
  }

  for leg in route {
    if room[leg.grid] == 0 { return false }
    spec before = room
    room[leg.grid] -= 1
    prove every network: Network {
      every moves: Moves {
        weight(moves, room, network) + Int(splits(moves, leg.grid, network))
          == weight(moves, before, network)
      }
    } by {
      one_less(moves, before, room, leg.grid, network)
    }

    if room[leg.grid] == 0 { is_open[leg.grid] = false }
  }

  true
}

// Another entry is taken if it leads straight there. Each still lies on just n routes, since it
// takes on as many as it's spared.
fn route_from(
  entry: Leg,
  goal: u32,
  entries: [Leg],
  network: Network,
  is_open: [Bool],
) -> List<Leg>? {
  claim if result is some(route)
      and entry.follows(network.pairs)
      and (every each in entries { each.follows(network.pairs) }) {
    is_path(route, network, entry.from, goal)
  }

  if entry.to == goal { return [entry] }
  if entries.first_where(other => other.from == entry.from and other.to == goal) is some(direct) {
    return [direct]
  }

  [entry] + try loops.shortest_route(network, is_open, entry.to, goal)
}
