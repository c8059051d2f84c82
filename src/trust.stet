// Decides which of one cell's values a history may be built on.
import ./closure { Scale }
import ./loops { Loops }
import ./network { Change }

pub table Standing | is_trusted: Bool {
  missing          | false
  unchecked        | true  // It lies on no loop.
  confirmed        | true
  doubtful         | false
}

// Returns the standing of each grid, given the cell's values after any corrections.
pub fn assess(loops: Loops, scale: Scale, values: [Change?]) -> List<Standing> {
  claim result.size == values.size
  claim every grid, standing in result {
    if standing.is_trusted { values[grid] is not none }
  }

  open = closure.open_loops(loops, scale, values)
  var open_counts = List.filled(values.size, 0)
  for each in open { open_counts[each.grid] += 1 }
  voted = List.filled_by(values.size, grid => {
    if values[grid] is none { return Standing.missing }
    vote(loops.detours[grid].size, open_counts[grid])
  })

  // Noise alone may open a long loop. But one that's off by a step holds a wrong grid, and if the
  // votes haven't said which, then it could be any of them.
  var standings = copy voted
  for each in open {
    off_by = closure.misclosure(each.grid, each.detour, values).abs()
    grids = each.grids()
    if off_by >= scale.step - scale.tolerance and not grids.any(grid => voted[grid] == :doubtful) {
      for grid in grids { standings[grid] = :doubtful }
    }
  }

  standings
}

// A grid is confirmed by more than half of the routes between its dates, of which it's one.
fn vote(detour_count: Size, open_count: Int) -> Standing {
  if detour_count == 0 { return :unchecked }
  if 2 * open_count <= detour_count { :confirmed } else { :doubtful }
}
