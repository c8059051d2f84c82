fn median_of(values: [Change?], step: Change) -> Change? {
  medians = of_grids(1, step, visit => {
    for value in values { visit([[value]]) }
  })

  medians[0]
}

expect median_of([], 100) is none
expect median_of([none, none], 100) is none
expect median_of([900, none, -5, 7], 100) == 7

test "an even count gives halfway, rounded down, unless that's across over half a step" {
  expect median_of([9000, 9400], 28_000) == 9200
  expect median_of([-17_500, -17_501], 28_000) == -17_501
  expect median_of([3, -900, 4, 900], 100) == 3
  expect median_of([10, 60], 100) == 35 and median_of([10, 61], 100) == 10
  expect median_of([10, 60], 101) == 35 and median_of([10, 61], 101) == 10
}

test "the largest values have a median too" {
  most = i32.max_value()
  expect median_of([most, most - 1], 100) == most - 1 and median_of([most], 100) == most
  expect median_of([-most, 1 - most], 100) == -most and median_of([most, -most], most) == -most
}

// Values that are close together share their buckets until the last pass.
test "the median is the middle of the sorted values" (
  center: Change,
  spreads: List<(i32, u8)>,
  step: Change,
) {
  values = spreads.map(((spread, bits)) => Change.of(center + (Int(spread) >> (bits % 32))))
  sorted = values.filter_map(value => value.map(change => Int(change))).sorted()
  if sorted.is_empty() {
    expect median_of(values, step) is none
    return
  }

  (low, high) = (sorted[(sorted.size - 1) / 2], sorted[sorted.size / 2])
  expected = if 2 * (high - low) > step { low } else { low + (high - low) / 2 }
  expect median_of(values, step) == Change(expected)
}

test "each grid has its own median" {
  cells: List<List<Change?>> = [[1, none, 500], [2, none, none], [9, none, 510]]
  expect of_grids(3, 100, visit => visit(cells)) == [2, none, 505]

  many = List.filled_by(2 * grids_per_task + 1, grid => Change.of(grid))
  expect of_grids(many.size, 100, visit => visit([many])) == many
}

test "values that move between passes are refused" {
  var value: Change = 0
  expect of_grids(1, 100, visit => {
    value += 1000
    visit([[value]])
  }) fails Unsteady {}
}
