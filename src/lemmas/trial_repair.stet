part of trial_repair

// Whether the queue has each date that a spared grid joins to a placed one, and no other but
// `first`.
spec fn are_waiting(
  queue: Deque<Size>,
  first: Int,
  is_placed: [Bool],
  network: Network,
  is_spared: [Bool],
) -> Bool {
  is_placed.size == network.legs_from.size
    and (every date, placed in is_placed { placed or date >= first })
    and (every grid, pair in network.pairs {
      if is_spared.get(grid) == true and is_placed.get(pair.from) != is_placed.get(pair.to) {
        queue.has(if is_placed.get(pair.from) == true { pair.to } else { pair.from })
      }
    })
    and every date in queue {
      date == first or any grid, pair in network.pairs {
        is_spared.get(grid) == true
          and ((pair.from == date and is_placed.get(pair.to) == true)
            or (pair.to == date and is_placed.get(pair.from) == true))
      }
    }
}

// Whether the placed dates have their true heights, apart from the errors in the grids. Those that
// are still being built on are relative to `first`.
spec fn are_true(
  heights: [Int],
  first: Int,
  is_placed: [Bool],
  network: Network,
  values: [Change?],
  is_spared: [Bool],
) -> Bool {
  heights.size == is_placed.size
    and (every date, placed in is_placed { placed or heights[date] == 0 })
    and every truth: Truth {
      if truth.explains_chains(heights, is_placed, network, values) {
        every grid, pair in network.pairs {
          if is_spared.get(grid) == true {
            (has_from, has_to) = (is_placed.get(pair.from) == true, is_placed.get(pair.to) == true)
            from = truth.offset(pair.from, heights.get(pair.from) else 0)
            to = truth.offset(pair.to, heights.get(pair.to) else 0)
            if has_from and has_to {
              from == to
            } else if has_from {
              from == truth.offset(first, 0)
            } else if has_to {
              to == truth.offset(first, 0)
            }
          }
        }
      }
    }
}

// How far a height is above the real one, apart from whole units.
spec fn Truth.offset(self, date: Int, height: Int) -> Int {
  opaque
  @reduce(height - (@ground.get(date) else 0))
}

// Like `explains`, for just the grids between placed dates that these heights give exactly.
spec fn Truth.explains_chains(
  self,
  heights: [Int],
  is_placed: [Bool],
  network: Network,
  values: [Change?],
) -> Bool {
  every grid, pair in network.pairs {
    if grid < values.size
        and values[grid] is some(value)
        and is_placed.get(pair.from) == true
        and is_placed.get(pair.to) == true
        and value == true_change(heights, pair.from, pair.to) {
      @reduce(value - true_change(@ground, pair.from, pair.to)) == 0
    }
  }
}

// Whether a spared grid to a placed date puts the leg's own date at this height.
spec fn leg_gives(
  leg: Leg,
  height: Int,
  heights: [Int],
  is_placed: [Bool],
  values: [Change?],
  is_spared: [Bool],
) -> Bool {
  is_spared.get(leg.grid) == true
    and is_placed.get(leg.to) == true
    and leg.grid < values.size
    and values[leg.grid] is not none
    and height == (heights.get(leg.to) else 0) - leg.rise(values)
}

proof fn Truth.offset_carries(
  self,
  leg: Leg,
  heights: [Int],
  is_placed: [Bool],
  network: Network,
  values: [Change?],
) {
  require @explains_chains(heights, is_placed, network, values), leg.follows(network.pairs)
  require leg.grid < values.size, values[leg.grid] is not none
  require is_placed.get(leg.from) == true, is_placed.get(leg.to) == true
  require leg.rise(values) == true_change(heights, leg.from, leg.to)

  claim @offset(leg.from, heights.get(leg.from) else 0)
    == @offset(leg.to, heights.get(leg.to) else 0)

  error = leg.rise(values) - true_change(@ground, leg.from, leg.to)
  above = (heights.get(leg.to) else 0) - (@ground.get(leg.to) else 0)
  @drops_units(above, -error)
}

// Any other fit can stand for the truth, with no errors in the grids that both give.
proof fn Fit.chains_fix_it(self, network: Network, values: [Change?]) {
  require every truth: Truth {
    if truth.explains_chains(@heights, @heights.map(_ => true), network, values) {
      every grid, pair in network.pairs {
        if grid < values.size and values[grid] is not none {
          truth.offset(pair.from, @heights.get(pair.from) else 0)
            == truth.offset(pair.to, @heights.get(pair.to) else 0)
        }
      }
    }
  }

  claim @is_chained(network, values)

  prove every other: Fit {
    if every grid in 0..network.pairs.size {
      if @gives(grid, network, values) { other.gives(grid, network, values) }
    } {
      Truth { ground: other.heights, unit: 0 }.explains_chains(
        @heights,
        @heights.map(_ => true),
        network,
        values,
      )
    }
  }
}

proof fn Truth.misfit_is_whole(self, from: Int, to: Int, low: Int, high: Int, value: Int) {
  require @offset(from, low) == @offset(to, high)
  require @reduce(value - true_change(@ground, from, to)) == 0

  claim high - low == value or (@unit > 0 and (high - low - value).abs() >= @unit)

  @drops_units(low - (@ground.get(from) else 0), value - true_change(@ground, from, to))
}

proof fn Truth.drops_units(self, amount: Int, units: Int) {
  require @reduce(units) == 0 or @reduce(-units) == 0

  claim @reduce(amount + units) == @reduce(amount)
}
