// Decides which grids of one cell the open loops single out.
part lemmas/corrections

import ./blame { Blame }
import ./closure { OpenLoop, Scale }
import ./estimate
import ./evidence { Evidence, is_settled }
import ./loops { Loops, uses_of }
import ./network { Change, Leg, Network, true_change, value_of }

// The number of steps to add to a grid's value.
pub data Correction { grid: Size, steps: Int }

// The corrections of each cell that has any, by its row and column, in that order.
pub type ByCell = Map<(Int, Int), List<Correction>>

// Whether there's a value to correct, and the result is small enough to be a change.
pub fn Correction.fits(self, scale: Scale, measured: [Change?]) -> Bool {
  measured[@grid] is some(value) and scale.add_steps(value, @steps) is not none
}

// Returns the corrections in the order of their grids.
pub fn find(network: Network, loops: Loops, scale: Scale, measured: [Change?]) -> List<Correction> {
  claim every correction in result { correction.has_majority(loops, scale, measured) }
  claim keeps_loops_closed(apply(scale, measured, result), loops, scale, measured)

  // Each is part of every repair that's no larger than the one that's worked out here. That there
  // really is a repair of that size is only tested.
  claim if loops.are_sound(network) {
    proposed = propose(loops, scale, measured, closure.open_loops(loops, scale, measured))
    every each in result {
      size = complete_repair(network, loops, scale, measured, proposed).size
      is_settled(each.grid, each.steps, size, loops, scale, measured)
    }
  }

  open = closure.open_loops(loops, scale, measured)
  var corrections = propose(loops, scale, measured, open)
  if corrections.is_empty() { return corrections }
  evidence = Evidence(open, complete_repair(network, loops, scale, measured, corrections))
  prove if loops.are_sound(network) { evidence.applies(loops, scale, measured) }
  corrections.retain(each => evidence.settles(each.grid, each.steps, loops, scale, measured))

  // A loop that totaled zero vouches for its grids, so any correction that opens one is withdrawn.
  // That may open another loop, in which two corrections had canceled out.
  while not corrections.is_empty() {
    invariant if loops.are_sound(network) {
      every each in corrections {
        is_settled(each.grid, each.steps, evidence.repair_size, loops, scale, measured)
      }
    }

    opened = closure.open_loops(loops, scale, apply(scale, measured, corrections))
      .filter(each => scale.steps_in(closure.misclosure(each.grid, each.detour, measured)) == 0)
    if opened.is_empty() { break }
    corrections.retain(correction => not opened.any(each => each.has(correction.grid)))
  }

  corrections
}

spec fn keeps_loops_closed(
  values: [Change?],
  loops: Loops,
  scale: Scale,
  measured: [Change?],
) -> Bool {
  every grid, detours in loops.detours {
    every detour in detours {
      if closure.closes(grid, detour, scale, measured) {
        closure.closes(grid, detour, scale, values)
      }
    }
  }
}

// The grids that would change if these corrections were made, and then the rest were repaired.
fn complete_repair(
  network: Network,
  loops: Loops,
  scale: Scale,
  measured: [Change?],
  corrections: [Correction],
) -> List<Size> {
  values = apply(scale, measured, corrections)
  still_open = closure.open_loops(loops, scale, values)
  corrections.map(each => each.grid) + estimate.grids_to_change(network, scale, values, still_open)
}

fn propose(loops: Loops, scale: Scale, measured: [Change?], open: [OpenLoop]) -> List<Correction> {
  claim every correction in result { correction.has_majority(loops, scale, measured) }

  blame = Blame(open, measured.size)
  var corrections = List<Correction>()
  for own in open.chunks_by(each => each.grid) {
    grid = own[0].grid
    witnesses = own.filter(each => 2 * own.count(other => other.steps == each.steps) > own.size)
    steps = witnesses.first()?.steps else continue
    correction = Correction { grid, steps }
    is_singled_out =
      correction.wins_vote(loops, scale, measured) and blame.is_simplest_cause(grid, witnesses)
    if is_singled_out and correction.fits(scale, measured) { corrections.push(correction) }
  }

  corrections
}

// Whether more than half of the routes between a grid's dates call for this correction. The grid
// is one of those routes, and calls for none, so it takes at least two detours to outvote it.
spec fn Correction.has_majority(self, loops: Loops, scale: Scale, measured: [Change?]) -> Bool {
  detours = loops.detours.get(@grid) else return false
  votes = detours.count(detour => scale.is_near(closure.total(@grid, detour, measured), @steps))
  @steps != 0 and 2 * votes > detours.size + 1
}

fn Correction.wins_vote(self, loops: Loops, scale: Scale, measured: [Change?]) -> Bool {
  claim result == @has_majority(loops, scale, measured)

  detours = loops.detours[@grid]
  var votes = 0
  for detour in detours {
    if scale.steps_in(closure.misclosure(@grid, detour, measured)) == @steps { votes += 1 }
  }

  @steps != 0 and 2 * votes > detours.size + 1
}

// Returns a corrected copy of a cell's values.
pub fn apply(scale: Scale, measured: [Change?], corrections: [Correction]) -> List<Change?> {
  // No value appears or vanishes, and one that moves does so by a correction's whole steps.
  claim result.size == measured.size
  claim every grid, value in result {
    value == measured[grid]
      or (value is some(now)
        and measured[grid] is some(was)
        and any each in corrections { each.grid == grid and now == was + each.steps * scale.step })
  }

  var values = copy measured
  for each in corrections {
    value = measured[each.grid] else panic("only a measured value is corrected")
    values[each.grid] = scale.add_steps(value, each.steps) else panic("a corrected value fits")
  }

  values
}

// If just one of a cell's grids is wrong, by any amount, no other grid takes the blame. The others
// may be noisy, as long as that can't add up to a step around any loop.
pub proof fn spares_sound_grids(
  network: Network,
  loops: Loops,
  scale: Scale,
  measured: [Change?],
  ground: [Int],
  noise: Int,
  wrong: Int,
) {
  require loops.suit(network, measured)
  require every grid, pair in network.pairs {
    if grid != wrong and measured[grid] is some(value) {
      (value - true_change(ground, pair.from, pair.to)).abs() <= noise
    }
  }

  require every detours in loops.detours {
    every detour in detours {
      (detour.legs.size + 1) * noise < scale.step - scale.tolerance
    }
  }

  claim every correction in find(network, loops, scale, measured) { correction.grid == wrong }

  prove every grid, detours in loops.detours {
    every detour in detours {
      if grid != wrong and not detour.crosses(wrong) {
        not closure.is_off_by_a_step(grid, detour, scale, measured)
      }
    }
  } by {
    noise_adds_up(detour.legs, measured, ground, noise)
  }

  only_one_has_a_majority(network, loops, scale, measured, wrong)
}
