// Decides which of one cell's values a history may be built on.
//
// A grid's own loops vote first, but they only see what's near it. Four modules look further:
// - blame.stet says whether one grid is the simplest cause of the open loops around it.
// - trial_repair.stet guesses at a repair of the whole cell, for the next two to start from.
// - evidence.stet counts the grids that a rival repair would have to change. If that's more than
//   the trial repair changes, a verdict is settled. Trouble anywhere in the cell can upset this.
// - stretch.stet clears the unsettled grids that lie far from all that the trial repair changes.
//
// corrections.stet asks the first three before it corrects a grid. It doesn't use stretches.
import ./blame { Blame }
import ./closure { OpenLoop, Scale, is_off_by_a_step }
import ./trial_repair { Fit, Truth }
import ./evidence { Evidence, is_settled }
import ./loops { Detour, Loops }
import ./network { Change, Network }
import ./stretch

pub table Standing | is_trusted: Bool {
  missing          | false
  unchecked        | true  // It lies on no loop.
  confirmed        | true
  doubtful         | false
}

// Returns the standing of each grid, given the cell's values after any corrections.
pub fn assess(network: Network, loops: Loops, scale: Scale, values: [Change?]) -> List<Standing> {
  claim result.size == values.size
  claim every grid, standing in result {
    if standing.is_trusted { values[grid] is not none }
  }

  claim if loops.suit(network, values) { follow_loops(result, loops, scale, values) }

  // Wrong steps can't hide from the loops that were found: if those close, then one set of heights
  // gives every trusted value.
  claim every truth: Truth {
    if values.size == network.pairs.size
        and closure.all_close(loops, scale, values)
        and truth.unit == scale.step
        and truth.explains(network, values) {
      any fit: Fit {
        every grid, standing in result {
          if standing.is_trusted { fit.gives(grid, network, values) }
        }
      }
    }
  }

  // Whatever the noise, and whichever loops are open, one set of heights fits every trusted value.
  claim if values.size == network.pairs.size {
    any fit: Fit {
      (every grid, standing in result {
        if standing.is_trusted { fit.is_near(grid, network, scale, values) }
      }) and if closure.none_is_far_off(loops, scale, values) { fit.is_chained(network, values) }
    }
  }

  // Either no repair that's as small as the trial one moves a confirmed value by a step, or no
  // simplest one changes it. That the trial repair really is a repair is only tested.
  claim if loops.suit(network, values) {
    found = closure.open_loops(loops, scale, values)
    are_settled(
      result,
      trial_repair.grids_to_change(network, scale, values, found),
      network,
      loops,
      scale,
      values,
    )
  }

  // Where every loop closes and the trial repair changes no grid, nothing is doubted.
  claim if closure.all_close(loops, scale, values)
      and trial_repair.changes_nothing(network, scale, values) {
    not result.has(:doubtful)
  }

  open = closure.open_loops(loops, scale, values)
  var open_counts = List.filled(values.size, 0)
  for i, each in open {
    invariant every grid, count in open_counts {
      count == open[..i].count(other => other.grid == grid)
    }

    open_counts[each.grid] += 1
  }

  // The vote catches a grid that's wrong among sound neighbors. Later steps only add doubt.
  var standings = List.filled_by(values.size, grid => {
    if values[grid] is none { return Standing.missing }
    vote(loops.detours[grid].size, open_counts[grid])
  })

  prove if closure.all_close(loops, scale, values) { open == [] }
  prove if open.is_empty() and loops.suit(network, values) {
    follow_loops(standings, loops, scale, values)
  }

  to_change = trial_repair.grids_to_change(network, scale, values, open)
  if open.is_empty() and to_change.is_empty() { return standings }

  // A loop may be off by a step with no grid plainly the cause, and its grids still win their
  // votes. This step rests on no guess about the rest of the cell.
  doubt_unexplained(loops, scale, values, open, open_counts, edit standings)

  // A step may only show around a long loop that's no grid's detour, so that no vote sees it.
  doubt_each(to_change, edit standings)

  // The trial repair is only one of the ways to close the loops, and another may be the true one.
  unsettled = unsettled_grids(Evidence(open, to_change), loops, scale, values, standings)
  doubt_within_reach(unsettled, network, loops.has_value, to_change, edit standings)

  // A grid may owe its closed loops to grids that are now doubted, so this has to come last.
  doubt_unsupported(loops, scale, values, edit standings)
  standings
}

// What each standing says about a grid's loops.
pub spec fn follow_loops(
  standings: [Standing],
  loops: Loops,
  scale: Scale,
  values: [Change?],
) -> Bool {
  standings.size == values.size
    and loops.detours.size == values.size
    and every grid, detours in loops.detours {
      standing = standings[grid]
      (if standing == :missing { values[grid] is none })
        and (if standing == :unchecked { detours.size == 0 })
        and (if standing == :confirmed {
          2 * closure.open_count(grid, detours, scale, values) <= detours.size
            and is_supported(grid, detours, scale, values, standings)
        })
        and every detour in detours {
          if is_off_by_a_step(grid, detour, scale, values) { has_doubt(grid, detour, standings) }
        }
    }
}

// Whether a grid has a closed loop whose other grids aren't in doubt.
spec fn is_supported(
  grid: Int,
  detours: [Detour],
  scale: Scale,
  values: [Change?],
  standings: [Standing],
) -> Bool {
  any detour in detours {
    closure.closes(grid, detour, scale, values) and not has_doubt(grid, detour, standings)
  }
}

spec fn has_doubt(grid: Int, detour: Detour, standings: [Standing]) -> Bool {
  standings.get(grid) is some(:doubtful)
    or any leg in detour.legs { standings.get(leg.grid) is some(:doubtful) }
}

// Whether the only changes are to doubtful.
spec fn only_doubts(before: [Standing], after: [Standing]) -> Bool {
  before.size == after.size
    and every grid, standing in after { standing == before[grid] or standing == :doubtful }
}

// A grid is confirmed by more than half of the routes between its dates, of which it's one.
fn vote(detour_count: Size, open_count: Int) -> Standing {
  if detour_count == 0 { return :unchecked }
  if 2 * open_count <= detour_count { :confirmed } else { :doubtful }
}

// Noise alone may open a long loop. But one that's off by a step holds a wrong grid, and unless one
// of its grids is plainly the cause, that could be any of them.
fn doubt_unexplained(
  loops: Loops,
  scale: Scale,
  values: [Change?],
  open: [OpenLoop],
  open_counts: [Int],
  edit standings: [Standing],
) {
  claim only_doubts(old standings, standings)
  claim if outvoted_are_doubted(loops, open_counts, old standings) {
    every each in open {
      if is_off_by_a_step(each.grid, each.detour, scale, values) {
        has_doubt(each.grid, each.detour, standings)
      }
    }
  }

  blame = Blame(open, values.size)
  var is_cause = Map<Size, Bool>()
  for i, each in open {
    invariant only_doubts(old standings, standings)

    // Each loop so far that's off by a step has a doubtful grid.
    invariant if outvoted_are_doubted(loops, open_counts, old standings) {
      every done in open[..i] {
        if is_off_by_a_step(done.grid, done.detour, scale, values) {
          has_doubt(done.grid, done.detour, standings)
        }
      }
    }

    off_by = closure.misclosure(each.grid, each.detour, values).abs()
    grids = each.grids()
    if off_by < scale.step - scale.tolerance { continue }
    if grids.all(grid => standings[grid] == :doubtful) { continue }
    is_explained = grids.any(grid => {
      is_outvoted = 2 * open_counts[grid] > loops.detours[grid].size + 1
      is_outvoted and is_cause.get_or_insert_by(grid, () => {
        blame.is_simplest_cause(grid, open.filter(other => other.grid == grid))
      })
    })

    if is_explained { continue }
    spec before = standings
    for grid in grids { standings[grid] = :doubtful }
    prove only_doubts(before, standings) and has_doubt(each.grid, each.detour, standings)
  }
}

spec fn outvoted_are_doubted(loops: Loops, open_counts: [Int], standings: [Standing]) -> Bool {
  every grid, detours in loops.detours {
    if 2 * (open_counts.get(grid) else 0) > detours.size { standings.get(grid) is some(:doubtful) }
  }
}

fn doubt_each(grids: [Size], edit standings: [Standing]) {
  claim only_doubts(old standings, standings)
  claim every grid in grids { standings.get(grid) is some(:doubtful) }

  for grid in grids { standings[grid] = :doubtful }
}

// Returns the grids that their own loops confirm, but that a repair as small as the trial one might
// change.
fn unsettled_grids(
  evidence: Evidence,
  loops: Loops,
  scale: Scale,
  values: [Change?],
  standings: [Standing],
) -> List<Size> {
  claim if evidence.applies(loops, scale, values) and standings.size == loops.detours.size {
    every grid, standing in standings {
      standing != :confirmed
        or result.has(grid)
        or is_settled(grid, 0, evidence.repair_size, loops, scale, values)
    }
  }

  var unsettled = List<Size>()
  for grid, standing in standings {
    if standing == :confirmed and not evidence.settles(grid, 0, loops, scale, values) {
      unsettled.push(grid)
    }
  }

  unsettled
}

// Doubts each suspect, unless it's in a stretch that the trial repair's changes can't reach.
fn doubt_within_reach(
  suspects: [Size],
  network: Network,
  has_value: [Bool],
  to_change: [Size],
  edit standings: [Standing],
) {
  claim only_doubts(old standings, standings)
  claim if has_value.size == network.pairs.size {
    every grid in suspects {
      standings.get(grid) is some(:doubtful)
        or stretch.is_left_alone(grid, network, has_value, to_change)
    }
  }

  safe = stretch.out_of_reach(network, has_value, to_change, suspects)
  doubt_each(suspects.filter(grid => not safe.has(grid)), edit standings)
}

// Each of these two tests has its own idea of a repair, and neither implies the other. See
// `evidence.is_repair` and `stretch.Rival`.
spec fn are_settled(
  standings: [Standing],
  to_change: [Size],
  network: Network,
  loops: Loops,
  scale: Scale,
  values: [Change?],
) -> Bool {
  every grid, standing in standings {
    if standing == :confirmed {
      is_settled(grid, 0, to_change.size, loops, scale, values)
        or stretch.is_left_alone(grid, network, loops.has_value, to_change)
    }
  }
}

// A loop that closes through a doubtful grid may hide two errors that cancel. So a grid stays
// confirmed only while it lies on a closed loop of confirmed grids.
fn doubt_unsupported(loops: Loops, scale: Scale, values: [Change?], edit standings: [Standing]) {
  claim only_doubts(old standings, standings)
  claim are_supported(loops.detours, scale, values, standings)

  var is_stable = false
  while not is_stable {
    is_stable = true
    for grid, detours in loops.detours {
      // A pass that changes nothing has found support for each grid so far.
      invariant if is_stable {
        are_supported(loops.detours[..grid], scale, values, standings)
      }

      if standings[grid] != :confirmed { continue }
      has_support = detours.any(detour => {
        detour.legs.all(leg => standings[leg.grid] == :confirmed)
          and scale.steps_in(closure.misclosure(grid, detour, values)) == 0
      })

      if has_support { continue }
      standings[grid] = :doubtful
      is_stable = false
    }
  }
}

spec fn are_supported(
  by_grid: [List<Detour>],
  scale: Scale,
  values: [Change?],
  standings: [Standing],
) -> Bool {
  every grid, detours in by_grid {
    if standings.get(grid) is some(:confirmed) {
      is_supported(grid, detours, scale, values, standings)
    }
  }
}
