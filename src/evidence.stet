// Checks a verdict on one grid against the rest of its cell.
//
// Open loops that share no grid each hold a wrong one. If the verdict were mistaken, so would each
// route that agrees with it. If that makes more wrong grids than the trial repair changes, then
// none of the simplest repairs disagrees with the verdict.
part lemmas/evidence

import ./closure { OpenLoop, Scale }
import ./loops { Detour, Loops, uses_of }
import ./network { Change, value_of }

pub type Evidence { pub readonly separate: List<OpenLoop>, pub readonly repair_size: Size }
  claim share_no_grid(@separate)

spec fn share_no_grid(open: [OpenLoop]) -> Bool {
  every grid: Int { open.count(each => each.crosses(grid)) <= 1 }
}

// `to_change` has the grids that the trial repair changes.
pub fn Evidence.new(open: [OpenLoop], to_change: [Size]) -> Evidence {
  claim result.repair_size == to_change.size and every each in result.separate { open.has(each) }

  // Short loops that hold just one of those grids leave the most room for others.
  var candidates = open.filter(each => to_change.count(grid => each.has(grid)) == 1)
  candidates.sort_by_int(each => each.detour.legs.size)
  var separate = List<OpenLoop>()
  for each in candidates {
    invariant share_no_grid(separate)

    if not separate.any(other => other.has(each.grid) or other.meets(each.detour)) {
      separate.push(each)
    }
  }

  Evidence { separate, repair_size: to_change.size }
}

// Returns true only if every simplest repair adds this many steps to the grid, which may be none.
pub fn Evidence.settles(
  self,
  grid: Size,
  steps: Int,
  loops: Loops,
  scale: Scale,
  values: [Change?],
) -> Bool {
  claim if result and @applies(loops, scale, values) and grid < loops.detours.size {
    is_settled(grid, steps, @repair_size, loops, scale, values)
  }

  claim if @is_unanimous(grid, steps, loops, scale, values) { result }

  prove every repaired: List<Change?> {
    if @applies(loops, scale, values)
        and grid < loops.detours.size
        and is_repair(repaired, @repair_size, loops, scale, values)
        and not adds(repaired, grid, steps, scale, values) {
      @weight(grid, steps, loops.detours[grid], scale, values) <= @repair_size
    }
  } by {
    rivals_are_larger(self, repaired, grid, steps, loops, scale, values)
  }

  elsewhere = @separate.count(each => not each.has(grid))
  itself = if steps == 0 { 1 } else { 0 }
  prove elsewhere == @separate.count(each => not each.crosses(grid))
  if elsewhere + itself > @repair_size { return true }  // Most grids need no more than that.
  var agreeing = 0
  for i, detour in loops.detours[grid] {
    invariant agreeing
      == loops.detours[grid][..i].count(each => @backs(each, grid, steps, scale, values))

    if @separate.any(each => not each.has(grid) and each.meets(detour)) { continue }
    if scale.steps_in(closure.misclosure(grid, detour, values)) == steps { agreeing += 1 }
  }

  elsewhere + itself + agreeing > @repair_size
}

// Whether every repair of at most `size` grids adds these steps to the grid.
pub spec fn is_settled(
  grid: Int,
  steps: Int,
  size: Int,
  loops: Loops,
  scale: Scale,
  values: [Change?],
) -> Bool {
  opaque
  every repaired: List<Change?> {
    if is_repair(repaired, size, loops, scale, values) {
      adds(repaired, grid, steps, scale, values)
    }
  }
}

// Whether these values close every loop that was found, to within the tolerance, and differ from
// the cell's in at most `size` grids, each by any amount.
//
// Unlike `stretch.Rival`, this keeps the noise, and says nothing of the loops that weren't found,
// since the evidence counts only those that were.
pub spec fn is_repair(
  repaired: [Change?],
  size: Int,
  loops: Loops,
  scale: Scale,
  values: [Change?],
) -> Bool {
  repaired.size == values.size
    and closure.all_close(loops, scale, repaired)
    and changed_grids(repaired, values).size <= size
}

spec fn changed_grids(repaired: [Change?], values: [Change?]) -> [Int] {
  range_list(0, values.size).filter(grid => value_of(repaired, grid) != value_of(values, grid))
}

// A loop may use up its tolerance both before and after the repair. That's still less than a step,
// so it's exact for a repair by whole steps.
pub spec fn adds(
  repaired: [Change?],
  grid: Int,
  steps: Int,
  scale: Scale,
  values: [Change?],
) -> Bool {
  added = value_of(repaired, grid) - value_of(values, grid)
  (added - steps * scale.step).abs() <= 2 * scale.tolerance
}

// Whether changing one grid would do, it's on each open loop, and its detours all agree.
pub spec fn Evidence.is_unanimous(
  self,
  grid: Size,
  steps: Int,
  loops: Loops,
  scale: Scale,
  values: [Change?],
) -> Bool {
  detours = loops.detours.get(grid) else return false
  @repair_size == 1
    and detours.size >= 2
    and (every each in @separate { each.crosses(grid) })
    and every detour in detours { scale.is_near(closure.total(grid, detour, values), steps) }
}

// Whether the evidence is about this cell, whose loops are fit to weigh against it.
pub spec fn Evidence.applies(self, loops: Loops, scale: Scale, values: [Change?]) -> Bool {
  (every each in @separate { each.is_real(loops, scale, values) })
    and every grid, detours in loops.detours {
      uses_of(grid, detours) == 0 and every other: Int { uses_of(other, detours) <= 1 }
    }
}

// The number of separate loops and routes that would each hold a wrong grid if the verdict were
// mistaken.
spec fn Evidence.weight(
  self,
  grid: Int,
  steps: Int,
  detours: [Detour],
  scale: Scale,
  values: [Change?],
) -> Int {
  @separate.count(each => not each.crosses(grid))
    + Int(steps == 0)
    + detours.count(detour => @backs(detour, grid, steps, scale, values))
}

spec fn Evidence.backs(
  self,
  detour: Detour,
  grid: Int,
  steps: Int,
  scale: Scale,
  values: [Change?],
) -> Bool {
  @is_clear_of(detour, grid) and scale.is_near(closure.total(grid, detour, values), steps)
}

spec fn Evidence.is_clear_of(self, detour: Detour, grid: Int) -> Bool {
  every each in @separate {
    each.crosses(grid) or every leg in detour.legs { not each.crosses(leg.grid) }
  }
}
