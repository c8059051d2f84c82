// Chains one cell's trusted changes into heights.
part lemmas/history

import ./loops { is_path }
import ./network { Change, Leg, Network, true_change, value_of }
import ./trust { Standing }

pub data Height {
  since: Size,       // the earliest date that this one is joined to
  micrometers: Int,  // above the ground on that date
  is_checked: Bool,  // whether loops confirm every grid in the chain
}

// Returns the height on each date, or none where no trusted grid has that date.
pub fn chain(network: Network, values: [Change?], standings: [Standing]) -> List<Height?> {
  claim result.size == network.date_count()

  // However the dates are split in two, no height crosses the split unless a trusted grid does.
  claim every sides: List<Bool> {
    if no_grid_crosses(sides, network, standings) { no_height_crosses(sides, result) }
  }

  // If the trusted grids are exact then so are the heights, whatever the other grids hold.
  claim every ground: List<Int> {
    if grids_match(ground, network, values, standings) { heights_match(ground, result) }
  }

  claim are_chained(result, network, values, standings)
  claim are_joined(result, network, standings)

  var heights = List<Height?>.filled(network.date_count(), none)
  for date, legs in network.legs_from {
    if heights[date] is none and legs.any(leg => standings[leg.grid].is_trusted) {
      spread_from(date, network, values, standings, edit heights)
    }
  }

  heights
}

// Goes breadth first, since the chain with the fewest grids gathers the least noise.
fn spread_from(
  since: Size,
  network: Network,
  values: [Change?],
  standings: [Standing],
  edit heights: [Height?],
) {
  claim every sides: List<Bool> {
    if no_grid_crosses(sides, network, standings) and no_height_crosses(sides, old heights) {
      no_height_crosses(sides, heights)
    }
  }

  claim every ground: List<Int> {
    if grids_match(ground, network, values, standings) and heights_match(ground, old heights) {
      heights_match(ground, heights)
    }
  }

  proved require heights.size == network.date_count()
    and since < heights.size
    and heights[since] is none
  proved require has_trusted_grid(network.legs_from[since], standings)
  proved require are_chained(heights, network, values, standings),
    start_early(heights, network, standings)
  proved require every other in 0..heights.size {
    if other < since or heights[other] is not none {
      is_spread(network.legs_from[other], heights, standings)
    }
  }

  claim are_chained(heights, network, values, standings), start_early(heights, network, standings)
  claim every other in 0..heights.size {
    if other <= since or heights[other] is not none {
      is_spread(network.legs_from[other], heights, standings)
    }
  }

  heights[since] = Height { since, micrometers: 0, is_checked: true }
  var queue: List<Size> = [since], next = 0
  while next < queue.size {
    invariant are_chained(heights, network, values, standings),
      start_early(heights, network, standings)
    invariant next <= queue.size
      and are_spread_but(queue[next..], since, heights, network, standings)

    date = queue[next]
    next += 1
    base = heights[date] else panic("a date is queued once it has a height")
    for i, leg in network.legs_from[date] {
      invariant are_chained(heights, network, values, standings),
        start_early(heights, network, standings)
      invariant next <= queue.size and queue[next - 1] == date and heights[date] == base
      invariant are_spread_but(queue[next - 1..], since, heights, network, standings)
      invariant is_spread(network.legs_from[date][..i], heights, standings)

      standing = standings[leg.grid]
      if not standing.is_trusted or heights[leg.to] is not none { continue }
      height = Height {
        since: base.since,
        micrometers: base.micrometers + leg.change(values),
        is_checked: base.is_checked and standing == :confirmed,
      }

      proof one_more_leg(base, leg, height, network, values, standings)
      proof network.leg_goes_both_ways(leg)
      heights[leg.to] = height
      queue.push(leg.to)
    }
  }
}

// Whether each height comes from a chain of trusted grids.
pub spec fn are_chained(
  heights: [Height?],
  network: Network,
  values: [Change?],
  standings: [Standing],
) -> Bool {
  every date, entry in heights {
    if entry is some(height) { has_chain(height, date, network, values, standings) }
  }
}

spec fn has_chain(
  height: Height,
  date: Int,
  network: Network,
  values: [Change?],
  standings: [Standing],
) -> Bool {
  opaque
  any found: Chain { found.gives(height, date, network, values, standings) }
}

spec data Chain { legs: List<Leg> }

// A height is the total along its chain, and is checked just when all of the chain is confirmed.
spec fn Chain.gives(
  self,
  height: Height,
  date: Int,
  network: Network,
  values: [Change?],
  standings: [Standing],
) -> Bool {
  is_path(@legs, network, height.since, date)
    and (every leg in @legs { trusts(standings, leg.grid) })
    and height.micrometers == @legs.sum(leg => leg.rise(values))
    and height.is_checked == every leg in @legs { standings.get(leg.grid) is some(:confirmed) }
}

// Whether the two dates of every trusted grid have heights, both from the same earliest date.
pub spec fn are_joined(heights: [Height?], network: Network, standings: [Standing]) -> Bool {
  start_early(heights, network, standings) and every grid, pair in network.pairs {
    if trusts(standings, grid) { share_a_start(heights, pair.from, pair.to) }
  }
}

spec fn share_a_start(heights: [Height?], from: Int, to: Int) -> Bool {
  0 <= from < heights.size
    and 0 <= to < heights.size
    and heights[from] is some(one)
    and heights[to] is some(other)
    and one.since == other.since
}

// Whether only dates with a trusted grid have heights, and none is measured from a later date.
spec fn start_early(heights: [Height?], network: Network, standings: [Standing]) -> Bool {
  heights.size == network.legs_from.size and every date, entry in heights {
    if entry is some(height) {
      height.since <= date and has_trusted_grid(network.legs_from[date], standings)
    }
  }
}

spec fn has_trusted_grid(legs: [Leg], standings: [Standing]) -> Bool {
  any leg in legs { trusts(standings, leg.grid) }
}

spec fn no_grid_crosses(sides: [Bool], network: Network, standings: [Standing]) -> Bool {
  every grid, pair in network.pairs {
    if trusts(standings, grid) { sides.get(pair.from) == sides.get(pair.to) }
  }
}

spec fn no_height_crosses(sides: [Bool], heights: [Height?]) -> Bool {
  every date, entry in heights {
    if entry is some(height) { sides.get(date) == sides.get(height.since) }
  }
}

spec fn grids_match(
  ground: [Int],
  network: Network,
  values: [Change?],
  standings: [Standing],
) -> Bool {
  every grid, pair in network.pairs {
    if trusts(standings, grid) {
      value_of(values, grid) == true_change(ground, pair.from, pair.to)
    }
  }
}

spec fn heights_match(ground: [Int], heights: [Height?]) -> Bool {
  every date, entry in heights {
    if entry is some(height) {
      height.micrometers == true_change(ground, height.since, date)
    }
  }
}

spec fn trusts(standings: [Standing], grid: Int) -> Bool {
  standings.get(grid) is some(:confirmed | :unchecked)
}
