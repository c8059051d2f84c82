part of stretch

spec fn move_of(moves: Moves, date: Int) -> Int { moves.amounts.get(date) else 0 }

// Whether a grid's two dates move by different amounts.
spec fn splits(moves: Moves, grid: Int, network: Network) -> Bool {
  pair = network.pairs.get(grid) else return false
  move_of(moves, pair.from) != move_of(moves, pair.to)
}

spec fn split_count(moves: Moves, is_chosen: [Bool], network: Network) -> Int {
  range_list(0, network.pairs.size)
    .count(grid => is_chosen.get(grid) == true and splits(moves, grid, network))
}

// The room that's left on the grids that are split.
spec fn weight(moves: Moves, room: [Int], network: Network) -> Int {
  range_list(0, room.size).sum(grid => room_if_split(moves, room, grid, network))
}

spec fn room_if_split(moves: Moves, room: [Int], grid: Int, network: Network) -> Int {
  if splits(moves, grid, network) { room.get(grid) else 0 } else { 0 }
}

spec fn is_within(room: [Int], full: [Int]) -> Bool {
  room.size == full.size and every grid, left in room { 0 <= left <= full[grid] }
}

// How many entries would be changed if their side were leveled with this date.
spec fn strays(moves: Moves, entries: [Leg], goal: u32) -> Int {
  entries.count(entry => move_of(moves, entry.from) != move_of(moves, goal))
}

spec fn strays_in_all(moves: Moves, entries: [Leg], goals: [u32]) -> Int {
  goals.sum(goal => strays(moves, entries, goal))
}

// Whether any rival changes as many of the grids that were set aside as leveling changes entries.
spec fn makes_up_for(entries: [Leg], is_free: [Bool], is_left: [Bool], network: Network) -> Bool {
  is_left.size == is_free.size
    and (every grid, left in is_left {
      if left { is_free[grid] }
    })
    and every moves: Moves { can_level(moves, entries, is_free, is_left, network) }
}

spec fn can_level(
  moves: Moves,
  entries: [Leg],
  is_free: [Bool],
  is_left: [Bool],
  network: Network,
) -> Bool {
  any goal: u32 {
    strays(moves, entries, goal) + split_count(moves, is_left, network)
      <= split_count(moves, is_free, network)
  }
}

spec fn is_marked(grid: Int, network: Network, is_troubled: [Bool]) -> Bool {
  pair = network.pairs.get(grid) else return false
  is_troubled.get(pair.from) == true and is_troubled.get(pair.to) == true
}

spec fn Stretch.is_clear_of(self, to_change: [Size], network: Network) -> Bool {
  every grid in to_change {
    grid < network.pairs.size and not @touches(network.pairs[grid])
  }
}

// Whether this grid enters from that side, at an outer date that doesn't move as `goal` does.
spec fn Stretch.is_stray(
  self,
  grid: Int,
  side: Side,
  moves: Moves,
  goal: u32,
  network: Network,
  has_value: [Bool],
) -> Bool {
  pair = network.pairs.get(grid) else return false
  outer = if side == :earlier { pair.from } else { pair.to }
  has_value.get(grid) == true
    and @touches(pair)
    and not @has(outer)
    and move_of(moves, outer) != move_of(moves, goal)
}

// Whether these are one side's entries among the first `count` grids.
spec fn Stretch.are_entries(
  self,
  legs: [Leg],
  side: Side,
  network: Network,
  has_value: [Bool],
  count: Int,
) -> Bool {
  (every leg in legs { leg.follows(network.pairs) }) and every moves: Moves {
    every goal: u32 {
      strays(moves, legs, goal) == range_list(0, count)
        .count(grid => @is_stray(grid, side, moves, goal, network, has_value))
    }
  }
}

proof fn route_is_split(moves: Moves, route: [Leg], network: Network, start: Int, goal: Int) {
  claim if is_path(route, network, start, goal) and move_of(moves, start) != move_of(moves, goal) {
    any leg in route { splits(moves, leg.grid, network) }
  }

  if route.last() is some(leg) {
    route_is_split(moves, route[..route.size - 1], network, start, leg.from)
  }
}

proof fn one_less(moves: Moves, before: [Int], room: [Int], grid: Int, network: Network) {
  require 0 <= grid < before.size, room == before.with_item_at(grid, before[grid] - 1)

  claim weight(moves, room, network) + Int(splits(moves, grid, network))
    == weight(moves, before, network)

  sum_differs_at(
    range_list(0, room.size),
    grid,
    each => room_if_split(moves, room, each, network),
    each => room_if_split(moves, before, each, network),
  )
}

// One of the goals has no more strays than the average.
proof fn some_goal_will_do(
  entries: [Leg],
  goals: [u32],
  full: [Int],
  room: [Int],
  is_free: [Bool],
  is_left: [Bool],
  network: Network,
) {
  require goals.size > 0, is_within(room, full)
  require is_free.size == network.pairs.size,
    full.size == is_free.size,
    is_left.size == is_free.size
  require every grid, free in is_free {
    full[grid] == if free { goals.size } else { 0 }
  }

  require every grid, left in is_left { left == (room[grid] == goals.size) }
  require every moves: Moves {
    weight(moves, room, network) + strays_in_all(moves, entries, goals)
      <= weight(moves, full, network)
  }

  claim makes_up_for(entries, is_free, is_left, network)

  prove every moves: Moves { can_level(moves, entries, is_free, is_left, network) } by {
    weight_is_bounded(moves, full, is_free, goals.size, network, is_free.size)
    weight_is_bounded(moves, room, is_left, goals.size, network, is_free.size)
    one_is_below_average(
      moves,
      entries,
      goals,
      split_count(moves, is_free, network) - split_count(moves, is_left, network),
    )
  }
}

proof fn weight_is_bounded(
  moves: Moves,
  room: [Int],
  is_full: [Bool],
  most: Int,
  network: Network,
  count: Int,
) {
  require 0 <= count <= room.size, is_full.size == room.size
  require every grid, left in room {
    left >= 0 and if is_full[grid] { left == most }
  }

  decreases count

  spec total = range_list(0, count).sum(grid => room_if_split(moves, room, grid, network))
  spec chosen =
    range_list(0, count).count(grid => is_full.get(grid) == true and splits(moves, grid, network))
  claim total >= most * chosen
  claim if every grid, left in room { is_full[grid] or left == 0 } { total == most * chosen }

  if count > 0 {
    weight_is_bounded(moves, room, is_full, most, network, count - 1)
  }
}

proof fn one_is_below_average(moves: Moves, entries: [Leg], goals: [u32], most: Int) {
  claim (any goal in goals { strays(moves, entries, goal) <= most })
    or strays_in_all(moves, entries, goals) >= goals.size * (most + 1)

  if goals.size > 0 {
    one_is_below_average(moves, entries, goals[..goals.size - 1], most)
  }
}

// Whether nothing passes over the stretch, and these are its grids, which all fit the trial
// heights.
spec fn Stretch.is_sound(
  self,
  network: Network,
  has_value: [Bool],
  to_change: [Size],
  is_free: [Bool],
) -> Bool {
  has_value.size == network.pairs.size
    and is_free.size == network.pairs.size
    and @start < @end
    and @is_clear_of(to_change, network)
    and every grid, pair in network.pairs {
      not (has_value[grid] and @is_passed_by(pair))
        and is_free[grid] == (has_value[grid] and @touches(pair))
    }
}

proof fn Stretch.rest_is_left_alone(
  self,
  network: Network,
  has_value: [Bool],
  to_change: [Size],
  is_free: [Bool],
  is_left: [Bool],
  is_safe: [Bool],
  earlier: [Leg],
  later: [Leg],
) {
  require @is_sound(network, has_value, to_change, is_free)
  require @are_entries(earlier, :earlier, network, has_value, network.pairs.size)
  require @are_entries(later, :later, network, has_value, network.pairs.size)
  require makes_up_for(earlier, is_free, is_left, network),
    makes_up_for(later, is_left, is_safe, network)

  claim every grid, safe in is_safe {
    if safe { is_left_alone(grid, network, has_value, to_change) }
  }

  prove every rival: Rival {
    if rival.agrees_with_trial(to_change) and rival.is_simplest(network, has_value) {
      every grid, safe in is_safe { not (safe and rival.changes(grid, network, has_value)) }
    }
  } by {
    prove every before: u32 {
      every after: u32 {
        is_no_simpler(rival.moves, is_free, earlier, before, later, after, network)
      }
    } by {
      @leveling_is_no_simpler(
        rival, before, after, network, has_value, to_change, is_free, earlier, later,
      )
    }

    none_is_split(rival.moves, is_free, is_left, is_safe, earlier, later, network)
  }
}

// Whether leveling both sides changes as many entries as it mends grids.
spec fn is_no_simpler(
  moves: Moves,
  is_free: [Bool],
  earlier: [Leg],
  before: u32,
  later: [Leg],
  after: u32,
  network: Network,
) -> Bool {
  split_count(moves, is_free, network)
    <= strays(moves, earlier, before) + strays(moves, later, after)
}

proof fn none_is_split(
  moves: Moves,
  is_free: [Bool],
  is_left: [Bool],
  is_safe: [Bool],
  earlier: [Leg],
  later: [Leg],
  network: Network,
) {
  require can_level(moves, earlier, is_free, is_left, network),
    can_level(moves, later, is_left, is_safe, network)
  require every before: u32 {
    every after: u32 {
      is_no_simpler(moves, is_free, earlier, before, later, after, network)
    }
  }

  claim every grid, safe in is_safe { not (safe and splits(moves, grid, network)) }

  prove split_count(moves, is_safe, network) == 0
}

spec fn Stretch.leveled(self, moves: Moves, before: u32, after: u32, date: Int) -> Int {
  if @has(date) {
    0
  } else {
    move_of(moves, date) - move_of(moves, if date < @start { before } else { after })
  }
}

proof fn Stretch.leveling_is_no_simpler(
  self,
  rival: Rival,
  before: u32,
  after: u32,
  network: Network,
  has_value: [Bool],
  to_change: [Size],
  is_free: [Bool],
  earlier: [Leg],
  later: [Leg],
) {
  require @is_sound(network, has_value, to_change, is_free)
  require @are_entries(earlier, :earlier, network, has_value, network.pairs.size)
  require @are_entries(later, :later, network, has_value, network.pairs.size)
  require rival.agrees_with_trial(to_change), rival.is_simplest(network, has_value)

  claim is_no_simpler(rival.moves, is_free, earlier, before, later, after, network)

  grids = range_list(0, network.pairs.size)
  amounts =
    range_list(0, network.legs_from.size).map(date => @leveled(rival.moves, before, after, date))
  other = Rival { misfits: rival.misfits, moves: Moves { amounts } }

  // Leveling mends each grid of the stretch, changes the strays, and leaves the rest as they were.
  counts_balance(
    grids,
    grid => other.changes(grid, network, has_value),
    grid => is_free.get(grid) == true and splits(rival.moves, grid, network),
    grid => rival.changes(grid, network, has_value),
    grid => @is_stray(grid, :earlier, rival.moves, before, network, has_value),
    grid => @is_stray(grid, :later, rival.moves, after, network, has_value),
  )
}

proof fn counts_balance(
  grids: [Int],
  a: fn(Int) -> Bool,
  b: fn(Int) -> Bool,
  c: fn(Int) -> Bool,
  d: fn(Int) -> Bool,
  e: fn(Int) -> Bool,
) {
  require every grid in grids {
    Int(a(grid)) + Int(b(grid)) == Int(c(grid)) + Int(d(grid)) + Int(e(grid))
  }

  claim grids.count(a) + grids.count(b) == grids.count(c) + grids.count(d) + grids.count(e)

  if grids.size > 0 { counts_balance(grids[..grids.size - 1], a, b, c, d, e) }
}
