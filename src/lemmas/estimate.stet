part of estimate

// Whether the queue has each date that a spared grid joins to a placed one, and no other but
// `first`.
spec fn are_waiting(
  queue: Deque<Size>,
  first: Int,
  is_placed: [Bool],
  network: Network,
  is_spared: [Bool],
) -> Bool {
  is_placed.size == network.legs_from.size
    and (every date, placed in is_placed { placed or date >= first })
    and (every grid, pair in network.pairs {
      if is_spared.get(grid) == true and is_placed.get(pair.from) != is_placed.get(pair.to) {
        queue.has(if is_placed.get(pair.from) == true { pair.to } else { pair.from })
      }
    })
    and every date in queue {
      date == first or any grid, pair in network.pairs {
        is_spared.get(grid) == true
          and ((pair.from == date and is_placed.get(pair.to) == true)
            or (pair.to == date and is_placed.get(pair.from) == true))
      }
    }
}

// Whether the placed dates have their true heights, apart from the errors in the grids. Those that
// are still being built on are relative to `first`.
spec fn are_true(
  heights: [Int],
  first: Int,
  is_placed: [Bool],
  network: Network,
  values: [Change?],
  is_spared: [Bool],
) -> Bool {
  heights.size == is_placed.size
    and (every date, placed in is_placed { placed or heights[date] == 0 })
    and every truth: Truth {
      if truth.explains(network, values) {
        every grid, pair in network.pairs {
          if is_spared.get(grid) == true {
            (has_from, has_to) = (is_placed.get(pair.from) == true, is_placed.get(pair.to) == true)
            from = truth.offset(pair.from, heights.get(pair.from) else 0)
            to = truth.offset(pair.to, heights.get(pair.to) else 0)
            if has_from and has_to {
              from == to
            } else if has_from {
              from == truth.offset(first, 0)
            } else if has_to {
              to == truth.offset(first, 0)
            }
          }
        }
      }
    }
}

// How far a height is above the real one, apart from whole units.
spec fn Truth.offset(self, date: Int, height: Int) -> Int {
  opaque
  @reduce(height - (@ground.get(date) else 0))
}

proof fn Truth.offset_carries(self, leg: Leg, height: Int, network: Network, values: [Change?]) {
  require @explains(network, values), leg.follows(network.pairs)
  require leg.grid < values.size, values[leg.grid] is not none

  claim @offset(leg.from, height - leg.rise(values)) == @offset(leg.to, height)

  error = leg.rise(values) - true_change(@ground, leg.from, leg.to)
  above = height - (@ground.get(leg.to) else 0)
  @drops_units(above, -error)
}

proof fn Truth.misfit_is_whole(self, from: Int, to: Int, low: Int, high: Int, value: Int) {
  require @offset(from, low) == @offset(to, high)
  require @reduce(value - true_change(@ground, from, to)) == 0

  claim high - low == value or (@unit > 0 and (high - low - value).abs() >= @unit)

  @drops_units(low - (@ground.get(from) else 0), value - true_change(@ground, from, to))
}

proof fn Truth.drops_units(self, amount: Int, units: Int) {
  require @reduce(units) == 0 or @reduce(-units) == 0

  claim @reduce(amount + units) == @reduce(amount)
}
