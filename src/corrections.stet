// Decides which grids of one cell the open loops single out. Its `values` are those of `Cell`, so
// they're less any offsets, and not yet corrected.
part lemmas/corrections

import ./blame { Blame }
import ./closure { OpenLoop, Scale }
import ./trial_repair { Fit }
import ./evidence { Evidence, is_settled }
import ./loops { Loops, uses_of }
import ./network { Change, Leg, Network, true_change, value_of }

// The number of steps to add to a grid's value.
pub data Correction { grid: Size, steps: Int }

// The corrections of each cell that has any, by its row and column, in that order.
pub type ByCell = Map<(Int, Int), List<Correction>>

// Whether there's a value to correct, and the result is small enough to be a change.
fn Correction.fits(self, scale: Scale, values: [Change?]) -> Bool {
  claim result == @can_be_made(scale, values)

  values[@grid] is some(value) and scale.add_steps(value, @steps) is not none
}

// Returns the corrections in the order of their grids.
pub fn find(network: Network, loops: Loops, scale: Scale, values: [Change?]) -> List<Correction> {
  claim every correction in result { correction.has_majority(loops, scale, values) }
  claim are_in_order(result)
  claim keeps_loops_closed(apply(scale, values, result), loops, scale, values)

  // Each is part of every repair that's no larger than the trial one. That there really
  // is a repair of that size is only tested.
  claim if loops.are_sound(network) {
    proposed = propose(loops, scale, values, closure.open_loops(loops, scale, values))
    every each in result {
      size = complete_repair(network, loops, scale, values, proposed).size
      is_settled(each.grid, each.steps, size, loops, scale, values)
    }
  }

  // If one correction would close every loop and leave the trial repair nothing to change, and its
  // grid has two detours, it's the one that's made.
  claim every cure: Correction {
    if cure.is_cure(network, loops, scale, values) { result == [cure] }
  }

  open = closure.open_loops(loops, scale, values)
  var corrections = propose(loops, scale, values, open)
  prove every cure: Correction {
    if cure.is_cure(network, loops, scale, values) { corrections == [cure] }
  } by {
    cure_has_no_rival(cure, network, loops, scale, values, open)
    prove corrections.has(cure)
    prove corrections[0].grid == cure.grid and corrections[corrections.size - 1].grid == cure.grid
  }

  if corrections.is_empty() { return corrections }
  evidence = Evidence(open, complete_repair(network, loops, scale, values, corrections))
  prove if loops.are_sound(network) { evidence.applies(loops, scale, values) }
  prove every cure: Correction {
    if cure.is_cure(network, loops, scale, values) {
      evidence.is_unanimous(cure.grid, cure.steps, loops, scale, values)
    }
  }

  corrections.retain(each => evidence.settles(each.grid, each.steps, loops, scale, values))

  // A loop that totaled zero vouches for its grids, so any correction that opens one is withdrawn.
  // That may open another loop, in which two corrections had canceled out.
  while not corrections.is_empty() {
    invariant every cure: Correction {
      if cure.is_cure(network, loops, scale, values) { corrections == [cure] }
    }

    invariant if loops.are_sound(network) {
      every each in corrections {
        is_settled(each.grid, each.steps, evidence.repair_size, loops, scale, values)
      }
    }

    opened = closure.open_loops(loops, scale, apply(scale, values, corrections))
      .filter(each => scale.steps_in(closure.misclosure(each.grid, each.detour, values)) == 0)
    if opened.is_empty() { break }
    corrections.retain(correction => not opened.any(each => each.has(correction.grid)))
  }

  corrections
}

spec fn are_in_order(corrections: [Correction]) -> Bool {
  every j in 0..corrections.size {
    every i in 0..j { corrections[i].grid < corrections[j].grid }
  }
}

spec fn Correction.is_cure(
  self,
  network: Network,
  loops: Loops,
  scale: Scale,
  values: [Change?],
) -> Bool {
  loops.suit(network, values)
    and @grid < values.size
    and loops.detours[@grid].size >= 2
    and @steps != 0
    and @can_be_made(scale, values)
    and closure.all_close(loops, scale, @made_to(scale, values))
    and trial_repair.changes_nothing(network, scale, @made_to(scale, values))
}

spec fn Correction.can_be_made(self, scale: Scale, values: [Change?]) -> Bool {
  @grid < values.size
    and values[@grid] is some(value)
    and (value + @steps * scale.step).abs() <= i32.max_value()
}

spec fn Correction.made_to(self, scale: Scale, values: [Change?]) -> [Change?] {
  if not @can_be_made(scale, values) { return values }
  values.with_item_at(@grid, Change(value_of(values, @grid) + @steps * scale.step))
}

spec fn keeps_loops_closed(
  corrected: [Change?],
  loops: Loops,
  scale: Scale,
  values: [Change?],
) -> Bool {
  every grid, detours in loops.detours {
    every detour in detours {
      if closure.closes(grid, detour, scale, values) {
        closure.closes(grid, detour, scale, corrected)
      }
    }
  }
}

// The grids of a trial repair that begins with these corrections.
fn complete_repair(
  network: Network,
  loops: Loops,
  scale: Scale,
  values: [Change?],
  corrections: [Correction],
) -> List<Size> {
  claim if corrections is [only] and only.is_cure(network, loops, scale, values) {
    result.size == 1
  }

  // Whatever the noise, one set of heights fits the rest.
  claim any fit: Fit {
    after = apply(scale, values, corrections)
    (every grid in 0..network.pairs.size {
      result.has(grid) or fit.is_near(grid, network, scale, after)
    }) and if closure.none_is_far_off(loops, scale, after) { fit.is_chained(network, after) }
  }

  corrected = apply(scale, values, corrections)
  still_open = closure.open_loops(loops, scale, corrected)
  corrections.map(each => each.grid)
    + trial_repair.grids_to_change(network, scale, corrected, still_open)
}

fn propose(loops: Loops, scale: Scale, values: [Change?], open: [OpenLoop]) -> List<Correction> {
  claim every correction in result { correction.has_majority(loops, scale, values) }
  claim if closure.are_in_order(open) { are_in_order(result) }
  claim every cure: Correction {
    if closure.are_in_order(open) and cure.is_sole_cause(open, loops, scale, values) {
      result.has(cure)
    }
  }

  blame = Blame(open, values.size)
  by_grid = open.chunks_by(each => each.grid)
  proof chunks_are_groups(open)
  var corrections = List<Correction>()
  for i, own in by_grid {
    invariant if closure.are_in_order(open) {
      are_in_order(corrections) and every each in corrections {
        every later in by_grid[i..] { each.grid < later[0].grid }
      }
    }

    invariant every cure: Correction {
      if closure.are_in_order(open) and cure.is_sole_cause(open, loops, scale, values) {
        corrections.has(cure) or any later in by_grid[i..] { later[0].grid == cure.grid }
      }
    }

    if single_out(own, blame, loops, scale, values) is some(correction) {
      corrections.push(correction)
    }
  }

  corrections
}

// Returns the correction that one grid's open loops call for, unless they could as well blame
// others.
fn single_out(
  own: [OpenLoop],
  blame: Blame,
  loops: Loops,
  scale: Scale,
  values: [Change?],
) -> Correction? {
  claim if result is some(correction) {
    own.size > 0
      and correction.grid == own[0].grid
      and correction.has_majority(loops, scale, values)
  }

  claim every cure: Correction {
    if cure.is_sole_cause(blame.open, loops, scale, values)
        and is_group(own, blame.open)
        and own[0].grid == cure.grid {
      result == cure
    }
  }

  grid = own[0].grid
  witnesses = own.filter(each => 2 * own.count(other => other.steps == each.steps) > own.size)
  prove if every each in own { each.steps == own[0].steps } { witnesses == own }

  correction = Correction { grid, steps: try witnesses.first()?.steps }
  is_singled_out =
    correction.wins_vote(loops, scale, values) and blame.is_simplest_cause(grid, witnesses)
  if is_singled_out and correction.fits(scale, values) { correction } else { none }
}

// Whether more than half of the routes between a grid's dates call for this correction. The grid
// is one of those routes, and calls for none, so it takes at least two detours to outvote it.
spec fn Correction.has_majority(self, loops: Loops, scale: Scale, values: [Change?]) -> Bool {
  detours = loops.detours.get(@grid) else return false
  votes = detours.count(detour => scale.is_near(closure.total(@grid, detour, values), @steps))
  @steps != 0 and 2 * votes > detours.size + 1
}

fn Correction.wins_vote(self, loops: Loops, scale: Scale, values: [Change?]) -> Bool {
  claim result == @has_majority(loops, scale, values)

  detours = loops.detours[@grid]
  var votes = 0
  for detour in detours {
    if scale.steps_in(closure.misclosure(@grid, detour, values)) == @steps { votes += 1 }
  }

  @steps != 0 and 2 * votes > detours.size + 1
}

// Returns a corrected copy of a cell's values.
pub fn apply(scale: Scale, values: [Change?], corrections: [Correction]) -> List<Change?> {
  // No value appears or vanishes, and one that moves does so by a correction's whole steps.
  claim result.size == values.size
  claim every grid, value in result {
    value == values[grid]
      or (value is some(now)
        and values[grid] is some(was)
        and any each in corrections { each.grid == grid and now == was + each.steps * scale.step })
  }

  // None is left out. Both `find` and the file's format have them in order.
  claim if are_in_order(corrections) {
    every each in corrections {
      value_of(result, each.grid) == value_of(values, each.grid) + each.steps * scale.step
    }
  }

  claim if corrections is [only] { result == only.made_to(scale, values) }

  var corrected = copy values
  for each in corrections {
    value = values[each.grid] else panic("only a grid with a value is corrected")
    corrected[each.grid] = scale.add_steps(value, each.steps) else panic("a corrected value fits")
  }

  corrected
}

// If just one of a cell's grids is wrong, by any amount, no other grid takes the blame. The others
// may be noisy, as long as that can't add up to a step around any loop.
pub proof fn spares_sound_grids(
  network: Network,
  loops: Loops,
  scale: Scale,
  values: [Change?],
  ground: [Int],
  noise: Int,
  wrong: Int,
) {
  require loops.suit(network, values)
  require every grid, pair in network.pairs {
    if grid != wrong and values[grid] is some(value) {
      (value - true_change(ground, pair.from, pair.to)).abs() <= noise
    }
  }

  require every detours in loops.detours {
    every detour in detours {
      (detour.legs.size + 1) * noise < scale.step - scale.tolerance
    }
  }

  claim every correction in find(network, loops, scale, values) { correction.grid == wrong }

  prove every grid, detours in loops.detours {
    every detour in detours {
      if grid != wrong and not detour.crosses(wrong) {
        not closure.is_off_by_a_step(grid, detour, scale, values)
      }
    }
  } by {
    noise_adds_up(detour.legs, values, ground, noise)
  }

  only_one_has_a_majority(network, loops, scale, values, wrong)
}
