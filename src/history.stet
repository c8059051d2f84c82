// Chains one cell's trusted changes into heights.
import ./network { Change, Network }
import ./trust { Standing }

pub data Height {
  since: Size,       // the earliest date that this one is joined to
  micrometers: Int,  // above the ground on that date
  is_checked: Bool,  // whether loops confirm every grid in the chain
}

// Returns the height on each date, or none where no trusted grid has that date.
pub fn chain(network: Network, values: [Change?], standings: [Standing]) -> List<Height?> {
  var heights = List<Height?>.filled(network.date_count(), none)
  for date, legs in network.legs_from {
    if heights[date] is none and legs.any(leg => standings[leg.grid].is_trusted) {
      spread_from(date, network, values, standings, edit heights)
    }
  }

  heights
}

// Goes breadth first, since the chain with the fewest grids gathers the least noise.
fn spread_from(
  since: Size,
  network: Network,
  values: [Change?],
  standings: [Standing],
  edit heights: [Height?],
) {
  heights[since] = Height { since, micrometers: 0, is_checked: true }
  var queue: List<Size> = [since], next = 0
  while next < queue.size {
    date = queue[next]
    next += 1
    base = heights[date] else panic("a date is queued once it has a height")
    for leg in network.legs_from[date] {
      standing = standings[leg.grid]
      if not standing.is_trusted or heights[leg.to] is not none { continue }
      heights[leg.to] = Height {
        since: base.since,
        micrometers: base.micrometers + leg.change(values),
        is_checked: base.is_checked and standing == :confirmed,
      }

      queue.push(leg.to)
    }
  }
}
