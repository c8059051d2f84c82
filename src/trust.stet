// Decides which of one cell's values a history may be built on.
import ./blame { Blame }
import ./closure { OpenLoop, Scale }
import ./estimate
import ./evidence { Evidence }
import ./loops { Loops }
import ./network { Change, Network }

pub table Standing | is_trusted: Bool {
  missing          | false
  unchecked        | true  // It lies on no loop.
  confirmed        | true
  doubtful         | false
}

// Returns the standing of each grid, given the cell's values after any corrections.
pub fn assess(network: Network, loops: Loops, scale: Scale, values: [Change?]) -> List<Standing> {
  claim result.size == values.size
  claim every grid, standing in result {
    if standing.is_trusted { values[grid] is not none }
  }

  open = closure.open_loops(loops, scale, values)
  var open_counts = List.filled(values.size, 0)
  for each in open { open_counts[each.grid] += 1 }
  var standings = List.filled_by(values.size, grid => {
    if values[grid] is none { return Standing.missing }
    vote(loops.detours[grid].size, open_counts[grid])
  })

  if open.is_empty() { return standings }
  doubt_unexplained(loops, scale, values, open, open_counts, edit standings)
  evidence = Evidence(open, estimate.grids_to_change(network, scale, values, open))
  doubt_unsettled(evidence, loops, scale, values, edit standings)
  doubt_unsupported(loops, scale, values, edit standings)
  standings
}

// A grid is confirmed by more than half of the routes between its dates, of which it's one.
fn vote(detour_count: Size, open_count: Int) -> Standing {
  if detour_count == 0 { return :unchecked }
  if 2 * open_count <= detour_count { :confirmed } else { :doubtful }
}

// Noise alone may open a long loop. But one that's off by a step holds a wrong grid, and unless one
// of its grids is plainly the cause, that could be any of them.
fn doubt_unexplained(
  loops: Loops,
  scale: Scale,
  values: [Change?],
  open: [OpenLoop],
  open_counts: [Int],
  edit standings: [Standing],
) {
  blame = Blame(open, values.size)
  var is_cause = Map<Size, Bool>()
  for each in open {
    off_by = closure.misclosure(each.grid, each.detour, values).abs()
    grids = each.grids()
    if off_by < scale.step - scale.tolerance { continue }
    if grids.all(grid => standings[grid] == :doubtful) { continue }
    is_explained = grids.any(grid => {
      is_outvoted = 2 * open_counts[grid] > loops.detours[grid].size + 1
      is_outvoted and is_cause.get_or_insert_by(grid, () => {
        blame.is_simplest_cause(grid, open.filter(other => other.grid == grid))
      })
    })

    if is_explained { continue }
    for grid in grids { standings[grid] = :doubtful }
  }
}

// A grid's own loops may confirm it, and yet one of the cell's simplest repairs may change it.
fn doubt_unsettled(
  evidence: Evidence,
  loops: Loops,
  scale: Scale,
  values: [Change?],
  edit standings: [Standing],
) {
  for grid in 0..standings.size {
    if standings[grid] == :confirmed and not evidence.settles(grid, 0, loops, scale, values) {
      standings[grid] = :doubtful
    }
  }
}

// A loop that closes through a doubtful grid may hide two errors that cancel. So a grid stays
// confirmed only while it lies on a closed loop of confirmed grids.
fn doubt_unsupported(loops: Loops, scale: Scale, values: [Change?], edit standings: [Standing]) {
  var is_settled = false
  while not is_settled {
    is_settled = true
    for grid, detours in loops.detours {
      if standings[grid] != :confirmed { continue }
      is_supported = detours.any(detour => {
        detour.legs.all(leg => standings[leg.grid] == :confirmed)
          and scale.steps_in(closure.misclosure(grid, detour, values)) == 0
      })

      if is_supported { continue }
      standings[grid] = :doubtful
      is_settled = false
    }
  }
}
