// Weighs one grid against the others that could account for a cell's open loops.
import ./closure { OpenLoop }

pub type Blame {
  pub readonly open: [OpenLoop],
  suspects: List<Size>,  // for each open loop, the grid on it that lies on the most open loops
}

pub fn Blame.new(open: [OpenLoop], grid_count: Size) -> Blame {
  claim result.open == open

  var counts = List.filled(grid_count, 0)
  for each in open {
    for grid in each.grids() { counts[grid] += 1 }
  }

  suspects = open.map(each => {
    each.grids().max_by(grid => counts[grid]) else panic("a loop has grids")
  })

  Blame { open, suspects }
}

// Whether the open loops can be blamed on fewer grids with this one than without it. The witnesses
// are open loops of its own.
//
// If it's sound, then each witness's detour holds a wrong grid, and those might account for other
// open loops as well. Blaming it instead takes one grid, and at most the suspects of those others.
pub fn Blame.is_simplest_cause(self, grid: Size, witnesses: [OpenLoop]) -> Bool {
  claim if witnesses.size >= 2 and every each in @open { each.crosses(grid) } { result }

  nearby = Set.of(witnesses.flat_map(each => each.grids()))
  var blamed = Set.of([grid])
  for i, other in @open {
    if other.has(grid) or not other.grids().any(each => nearby.has(each)) { continue }
    blamed.add(@suspects[i])
    if blamed.size >= witnesses.size { break }
  }

  blamed.size < witnesses.size
}
