// Chains one cell's trusted changes into heights.
import ./network { Change, Network, true_change, value_of }
import ./trust { Standing }

pub data Height {
  since: Size,       // the earliest date that this one is joined to
  micrometers: Int,  // above the ground on that date
  is_checked: Bool,  // whether loops confirm every grid in the chain
}

// Returns the height on each date, or none where no trusted grid has that date.
pub fn chain(network: Network, values: [Change?], standings: [Standing]) -> List<Height?> {
  claim result.size == network.date_count()

  // However the dates are split in two, no height crosses the split unless a trusted grid does.
  claim every sides: List<Bool> {
    if no_grid_crosses(sides, network, standings) { no_height_crosses(sides, result) }
  }

  // If the trusted grids are exact then so are the heights, whatever the other grids hold.
  claim every ground: List<Int> {
    if grids_match(ground, network, values, standings) { heights_match(ground, result) }
  }

  var heights = List<Height?>.filled(network.date_count(), none)
  for date, legs in network.legs_from {
    if heights[date] is none and legs.any(leg => standings[leg.grid].is_trusted) {
      spread_from(date, network, values, standings, edit heights)
    }
  }

  heights
}

// Goes breadth first, since the chain with the fewest grids gathers the least noise.
fn spread_from(
  since: Size,
  network: Network,
  values: [Change?],
  standings: [Standing],
  edit heights: [Height?],
) {
  claim every sides: List<Bool> {
    if no_grid_crosses(sides, network, standings) and no_height_crosses(sides, old heights) {
      no_height_crosses(sides, heights)
    }
  }

  claim every ground: List<Int> {
    if grids_match(ground, network, values, standings) and heights_match(ground, old heights) {
      heights_match(ground, heights)
    }
  }

  heights[since] = Height { since, micrometers: 0, is_checked: true }
  var queue: List<Size> = [since], next = 0
  while next < queue.size {
    date = queue[next]
    next += 1
    base = heights[date] else panic("a date is queued once it has a height")
    for leg in network.legs_from[date] {
      standing = standings[leg.grid]
      if not standing.is_trusted or heights[leg.to] is not none { continue }
      heights[leg.to] = Height {
        since: base.since,
        micrometers: base.micrometers + leg.change(values),
        is_checked: base.is_checked and standing == :confirmed,
      }

      queue.push(leg.to)
    }
  }
}

spec fn no_grid_crosses(sides: [Bool], network: Network, standings: [Standing]) -> Bool {
  every grid, pair in network.pairs {
    if trusts(standings, grid) { sides.get(pair.from) == sides.get(pair.to) }
  }
}

spec fn no_height_crosses(sides: [Bool], heights: [Height?]) -> Bool {
  every date, entry in heights {
    if entry is some(height) { sides.get(date) == sides.get(height.since) }
  }
}

spec fn grids_match(
  ground: [Int],
  network: Network,
  values: [Change?],
  standings: [Standing],
) -> Bool {
  every grid, pair in network.pairs {
    if trusts(standings, grid) {
      value_of(values, grid) == true_change(ground, pair.from, pair.to)
    }
  }
}

spec fn heights_match(ground: [Int], heights: [Height?]) -> Bool {
  every date, entry in heights {
    if entry is some(height) {
      height.micrometers == true_change(ground, height.since, date)
    }
  }
}

spec fn trusts(standings: [Standing], grid: Int) -> Bool {
  standings.get(grid) is some(:confirmed | :unchecked)
}
