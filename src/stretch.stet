// Finds the grids that trouble elsewhere in a cell can't reach.
//
// A stretch is a run of dates at which the trial repair changes nothing. If no grid passes over it,
// then a rival repair can be leveled: the stretch goes back to the trial heights, and all that's
// before it moves by one amount, and all that's after it by another. Then no grid inside the
// stretch is changed, but more of those that enter it may be. If some grids of the stretch are
// sure to make up for that, no simplest repair changes any of the others.
import ./loops
import ./network { Leg, Network, Pair }

// The dates from `start` up to `end`, which is left out.
data Stretch { start: Int, end: Int }

type Side = earlier | later

fn Stretch.has(self, date: Int) -> Bool { @start <= date < @end }

fn Stretch.touches(self, pair: Pair) -> Bool { @has(pair.from) or @has(pair.to) }

fn Stretch.holds(self, pair: Pair) -> Bool { @has(pair.from) and @has(pair.to) }

fn Stretch.is_passed_by(self, pair: Pair) -> Bool { pair.from < @start and @end <= pair.to }

// Returns those of the suspects that every simplest repair is found to leave alone. `to_change` has
// the grids that the trial repair changes.
pub fn out_of_reach(
  network: Network,
  has_value: [Bool],
  to_change: [Size],
  suspects: [Size],
) -> Set<Size> {
  var is_troubled = List.filled(network.date_count(), false)
  for grid in to_change {
    is_troubled[network.pairs[grid].from] = true
    is_troubled[network.pairs[grid].to] = true
  }

  var safe = Set<Size>(), start: Size = 0
  while start < is_troubled.size {
    end = start + (is_troubled[start..].find(true) else is_troubled.size - start)
    safe.extend(safe_in(Stretch { start, end }, network, has_value, suspects))
    start = end + 1
  }

  safe
}

// Gaps may leave an end of the stretch with too few grids, so it's trimmed until both have enough.
// Some networks never do, so it's trimmed by twice as much each time.
fn safe_in(whole: Stretch, network: Network, has_value: [Bool], suspects: [Size]) -> List<Size> {
  var stretch = whole
  while suspects.any(grid => stretch.holds(network.pairs[grid])) {
    for grid, pair in network.pairs {
      if has_value[grid] and stretch.is_passed_by(pair) { return [] }
    }

    is_free = List.filled_by(has_value.size, grid => {
      has_value[grid] and stretch.touches(network.pairs[grid])
    })

    earlier = stretch.entries(:earlier, network, has_value)
    is_left = set_aside(stretch, earlier, network, is_free) else {
      stretch.start += max(stretch.start - whole.start, 1)
      continue
    }

    later = stretch.entries(:later, network, has_value)
    is_safe = set_aside(stretch, later, network, is_left) else {
      stretch.end -= max(whole.end - stretch.end, 1)
      continue
    }

    return suspects.filter(grid => is_safe[grid])
  }

  []
}

// The legs that lead into the stretch from this side.
fn Stretch.entries(self, side: Side, network: Network, has_value: [Bool]) -> List<Leg> {
  var legs = List<Leg>()
  for grid, pair in network.pairs {
    if not has_value[grid] or not @touches(pair) { continue }
    if side == :earlier and pair.from < @start {
      legs.push(Leg { grid: u32(grid), from: pair.from, to: pair.to })
    } else if side == :later and pair.to >= @end {
      legs.push(Leg { grid: u32(grid), from: pair.to, to: pair.from })
    }
  }

  legs
}

// Sets aside enough of the free grids to make up for one side's entries, and returns those that are
// left.
//
// That side could be leveled with any of the n dates that the entries arrive at. An entry is then
// changed only if the rival changed a grid on each route from its outer date to that one. So given
// a route for each entry and each of the n dates, with no grid on more than n routes, the rival
// changes as many grids on them as leveling changes entries, on average and so for one of the
// dates.
fn set_aside(stretch: Stretch, entries: [Leg], network: Network, is_free: [Bool]) -> List<Bool>? {
  if entries.is_empty() { return copy is_free }
  goals = Set.of(entries.map(entry => entry.to)).keys()
  var room = is_free.map(free => if free { Int(goals.size) } else { 0 })
  var is_open =
    List.filled_by(is_free.size, grid => { is_free[grid] and stretch.holds(network.pairs[grid]) })

  for goal in goals {
    for entry in entries {
      for leg in try route_from(entry, goal, entries, network, is_open) {
        if room[leg.grid] == 0 { return none }
        room[leg.grid] -= 1
        if room[leg.grid] == 0 { is_open[leg.grid] = false }
      }
    }
  }

  room.map(left => left == goals.size)
}

// Another entry is taken if it leads straight there. Each still lies on just n routes, since it
// takes on as many as it's spared.
fn route_from(
  entry: Leg,
  goal: u32,
  entries: [Leg],
  network: Network,
  is_open: [Bool],
) -> List<Leg>? {
  if entry.to == goal { return [entry] }
  if entries.first_where(other => other.from == entry.from and other.to == goal) is some(direct) {
    return [direct]
  }

  [entry] + try loops.shortest_route(network, is_open, entry.to, goal)
}
