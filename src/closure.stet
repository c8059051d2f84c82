// Adds up one cell's changes around each of its loops.
import ./loops { Detour, Loops }
import ./network { Change, value_of }

// The size of a step, and how near to zero a loop has to total, in micrometers.
pub data Scale { step: Change, tolerance: Change } where 0 <= 2 * Int(tolerance) < step

// Returns none unless the tolerance is under half a step, so that a total has only one reading.
pub fn Scale.of(step: i32, tolerance: i32) -> Scale? {
  if 0 <= 2 * Int(tolerance) < step { Scale { step, tolerance } } else { none }
}

pub spec fn Scale.is_near(self, amount: Int, steps: Int) -> Bool {
  -@tolerance <= amount - steps * @step <= @tolerance
}

// The whole number of steps that's within the tolerance of this amount, if there is one.
pub fn Scale.steps_in(self, amount: Int) -> Int? {
  claim every steps: Int { (result == steps) == @is_near(amount, steps) }

  if amount.abs() <= @tolerance { return 0 }  // Most loops close, and this spares them a division.
  steps = (amount + @tolerance).floor_div(@step)
  if amount - steps * @step <= @tolerance { steps } else { none }
}

// Returns none if the sum is too large to be a change.
pub fn Scale.add_steps(self, value: Change, steps: Int) -> Change? {
  claim if result is some(sum) { sum == value + steps * @step }
  claim (result is none) == ((value + steps * @step).abs() > i32.max_value())

  Change.of(try Int(value).checked_add(try steps.checked_mul(@step)))
}

// The total around a loop: the change along the detour, less the grid's own.
pub spec fn total(grid: Int, detour: Detour, values: [Change?]) -> Int {
  detour.legs.sum(leg => leg.rise(values)) - value_of(values, grid)
}

pub spec fn closes(grid: Int, detour: Detour, scale: Scale, values: [Change?]) -> Bool {
  scale.is_near(total(grid, detour, values), 0)
}

pub spec fn is_off_by_a_step(grid: Int, detour: Detour, scale: Scale, values: [Change?]) -> Bool {
  total(grid, detour, values).abs() >= scale.step - scale.tolerance
}

pub spec fn all_close(loops: Loops, scale: Scale, values: [Change?]) -> Bool {
  every grid, detours in loops.detours {
    every detour in detours { closes(grid, detour, scale, values) }
  }
}

// Whether each loop totals half a step or less, as it does if only noise has opened it.
pub spec fn none_is_far_off(loops: Loops, scale: Scale, values: [Change?]) -> Bool {
  every grid, detours in loops.detours {
    every detour in detours { 2 * total(grid, detour, values).abs() <= scale.step }
  }
}

pub fn misclosure(grid: Size, detour: Detour, values: [Change?]) -> Int {
  claim result == total(grid, detour, values)

  value = values[grid] else panic("only a grid with a value has detours")
  detour.legs.sum(leg => leg.change(values)) - value
}

// A grid and one of its detours, which don't total zero.
pub data OpenLoop {
  grid: Size,
  detour: Detour,
  steps: Int?,  // what the grid would need to close it, or none if no whole number would do
}

pub fn OpenLoop.has(self, grid: Size) -> Bool {
  grid == @grid or @detour.legs.any(leg => leg.grid == grid)
}

pub spec fn OpenLoop.crosses(self, grid: Int) -> Bool { grid == @grid or @detour.crosses(grid) }

pub fn OpenLoop.meets(self, other: Detour) -> Bool { other.legs.any(leg => @has(leg.grid)) }

pub fn OpenLoop.grids(self) -> List<Size> {
  claim every grid: Size { result.has(grid) == @crosses(grid) }

  [@grid] + @detour.legs.map(leg => Size(leg.grid))
}

// Whether this is one of a cell's loops, is open there, and calls for the steps that it says.
pub spec fn OpenLoop.is_real(self, loops: Loops, scale: Scale, values: [Change?]) -> Bool {
  @grid < loops.detours.size
    and loops.detours[@grid].has(@detour)
    and not closes(@grid, @detour, scale, values)
    and every steps: Int {
      (@steps == steps) == scale.is_near(total(@grid, @detour, values), steps)
    }
}

// Returns the loops that fail to total zero, in the order of their grids.
pub fn open_loops(loops: Loops, scale: Scale, values: [Change?]) -> List<OpenLoop> {
  claim every each in result { each.is_real(loops, scale, values) }
  claim every grid, detours in loops.detours { are_listed(result, grid, detours, scale, values) }
  claim are_in_order(result)

  var open = List<OpenLoop>()
  for grid, detours in loops.detours {
    for i, detour in detours {
      invariant are_in_order(open) and every each in open { each.grid <= grid }
      invariant every done in 0..grid { are_listed(open, done, loops.detours[done], scale, values) }
      invariant are_listed(open, grid, detours[..i], scale, values)

      steps = scale.steps_in(misclosure(grid, detour, values))
      if steps != 0 { open.push(OpenLoop { grid, detour, steps }) }
    }
  }

  open
}

pub spec fn are_in_order(open: [OpenLoop]) -> Bool {
  every j in 0..open.size {
    every i in 0..j { open[i].grid <= open[j].grid }
  }
}

// Whether the list has each open loop that these detours make with the grid, and no more for it.
pub spec fn are_listed(
  open: [OpenLoop],
  grid: Int,
  detours: [Detour],
  scale: Scale,
  values: [Change?],
) -> Bool {
  open.count(each => each.grid == grid) == open_count(grid, detours, scale, values)
    and every detour in detours {
      closes(grid, detour, scale, values)
        or any each in open { each.grid == grid and each.detour == detour }
    }
}

pub spec fn open_count(grid: Int, detours: [Detour], scale: Scale, values: [Change?]) -> Int {
  detours.count(detour => not closes(grid, detour, scale, values))
}

pub proof fn unchanged_legs_add_up_alike(detour: Detour, repaired: [Change?], values: [Change?]) {
  claim if every leg in detour.legs { value_of(repaired, leg.grid) == value_of(values, leg.grid) } {
    detour.legs.sum(leg => leg.rise(repaired)) == detour.legs.sum(leg => leg.rise(values))
  }
}
