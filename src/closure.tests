import ./samples { sample, scale }

test "an amount counts as whole steps up to the tolerance, on either side of zero" {
  for steps in -3..=3 {
    for noise in -50..=50 {
      expected: Int? = if -10 <= noise <= 10 { steps } else { none }
      expect scale.steps_in(100 * steps + noise) == expected
    }
  }
}

test "a loop's total takes each grid in its own direction" {
  closed = sample([(0, 1, -30), (0, 2, -75), (1, 2, -40)])
  expect open_loops(closed.loops(), scale, closed.values).is_empty()

  off = sample([(0, 1, -30), (0, 2, 25), (1, 2, -40)])
  expect open_loops(off.loops(), scale, off.values).map(each => each.steps) == [1, -1, 1]
}

test "steps that would take a value out of range are refused" {
  expect scale.add_steps(-5, -2) == -205
  expect scale.add_steps(i32.max_value(), 1) is none
  expect scale.add_steps(0, Int.max_value()) is none
}
