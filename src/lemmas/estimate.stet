part of estimate

// Whether the queue has each date that a spared grid joins to a placed one, and no other but
// `first`.
spec fn are_waiting(
  queue: Deque<Size>,
  first: Int,
  is_placed: [Bool],
  network: Network,
  is_spared: [Bool],
) -> Bool {
  is_placed.size == network.legs_from.size
    and (every date, placed in is_placed { placed or date >= first })
    and (every grid, pair in network.pairs {
      if is_spared.get(grid) == true and is_placed.get(pair.from) != is_placed.get(pair.to) {
        queue.has(if is_placed.get(pair.from) == true { pair.to } else { pair.from })
      }
    })
    and every date in queue {
      date == first or any grid, pair in network.pairs {
        is_spared.get(grid) == true
          and ((pair.from == date and is_placed.get(pair.to) == true)
            or (pair.to == date and is_placed.get(pair.from) == true))
      }
    }
}

// Whether exact grids have given the placed dates their true heights. Those that are still being
// built on are relative to `first`.
spec fn are_true(
  heights: [Int],
  first: Int,
  is_placed: [Bool],
  network: Network,
  values: [Change?],
  is_spared: [Bool],
) -> Bool {
  heights.size == is_placed.size
    and (every date, placed in is_placed { placed or heights[date] == 0 })
    and every ground: List<Int> {
      if are_exact(ground, network, values) {
        every grid, pair in network.pairs {
          if is_spared.get(grid) == true {
            (has_from, has_to) = (is_placed.get(pair.from) == true, is_placed.get(pair.to) == true)
            if has_from and has_to {
              true_change(heights, pair.from, pair.to) == true_change(ground, pair.from, pair.to)
            } else if has_from {
              heights.get(pair.from) == true_change(ground, first, pair.from)
            } else if has_to {
              heights.get(pair.to) == true_change(ground, first, pair.to)
            }
          }
        }
      }
    }
}
