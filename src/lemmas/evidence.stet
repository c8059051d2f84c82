part of evidence

// A repair that disagrees with a verdict has to change a grid on each loop and route that counts.
proof fn rivals_are_larger(
  evidence: Evidence,
  repaired: [Change?],
  grid: Size,
  steps: Int,
  loops: Loops,
  scale: Scale,
  values: [Change?],
) {
  require evidence.applies(loops, scale, values), grid < loops.detours.size
  require repaired.size == values.size, closure.all_close(loops, scale, repaired)
  require not adds(repaired, grid, steps, scale, values)

  claim evidence.weight(grid, steps, loops.detours[grid], scale, values)
    <= changed_grids(repaired, values).size

  changed = changed_grids(repaired, values)
  detours = loops.detours[grid]
  prove every other: Int {
    changed.has(other) or value_of(repaired, other) == value_of(values, other)
  }

  prove every each in evidence.separate { loop_holds(each, changed) } by {
    closure.unchanged_legs_add_up_alike(each.detour, repaired, values)
    prove closure.closes(each.grid, each.detour, scale, repaired)
  }

  prove every detour in detours {
    if evidence.backs(detour, grid, steps, scale, values) { detour_holds(detour, changed) }
  } by {
    closure.unchanged_legs_add_up_alike(detour, repaired, values)
  }

  each_needs_its_own(evidence, grid, detours, changed)
}

// No changed grid lies on two of the loops and routes that are counted.
proof fn each_needs_its_own(evidence: Evidence, grid: Int, detours: [Detour], changed: [Int]) {
  require uses_of(grid, detours) == 0, every other: Int { uses_of(other, detours) <= 1 }
  require every other in changed { 0 <= other <= Int.max_value() }

  claim evidence.separate.count(each => not each.crosses(grid) and loop_holds(each, changed))
      + Int(changed.has(grid))
      + detours.count(
        detour => evidence.is_clear_of(detour, grid) and detour_holds(detour, changed)
      )
    <= changed.size

  last = changed.last() else return
  rest = changed[..changed.size - 1]
  each_needs_its_own(evidence, grid, detours, rest)
  in_loops = evidence.separate.count(each => not each.crosses(grid) and each.crosses(last))
  in_detours = detours.count(detour => evidence.is_clear_of(detour, grid) and detour.crosses(last))
  prove in_loops <= evidence.separate.count(each => each.crosses(last))
  prove in_detours <= uses_of(last, detours)

  // A grid that's on one of the loops is on none of the routes.
  prove in_loops == 0 or (in_detours == 0 and last != grid)
  prove evidence.separate.count(each => not each.crosses(grid) and loop_holds(each, changed))
    <= evidence.separate.count(each => not each.crosses(grid) and loop_holds(each, rest)) + in_loops
  prove detours.count(
    detour => evidence.is_clear_of(detour, grid) and detour_holds(detour, changed)
  )
    <= detours.count(detour => evidence.is_clear_of(detour, grid) and detour_holds(detour, rest))
      + in_detours
}

spec fn loop_holds(open: OpenLoop, grids: [Int]) -> Bool {
  any grid in grids { open.crosses(grid) }
}

spec fn detour_holds(detour: Detour, grids: [Int]) -> Bool {
  any grid in grids { detour.crosses(grid) }
}
