import ./network { Change }

fn slope_of(points: [(Int, Int)]) -> Int {
  per_year(points.map(((day, micrometers)) => Point { day: DayNumber(day), micrometers }))
}

test "a year is 365.25 days, and sinking is negative" {
  expect slope_of([(0, 0), (1461, -4000)]) == -1000
  expect slope_of([(19_000, 0), (19_012, -2500)]) == -76_094
  expect slope_of([(-3, 7), (0, 7), (50, 7)]) == 0
}

test "every height counts toward a slope, and not just the ends" {
  expect slope_of([(0, 0), (12, -4000), (24, -9500), (36, -12_000)]) == -126_316
  expect slope_of([(0, 0), (1, 400), (3, 0)]) == -10_436
}

test "a slope's halves are rounded away from zero" {
  sign = each(-1, 1)
  expect slope_of([(0, 0), (1461, 2 * sign)]) == sign
  expect slope_of([(0, 0), (1461, 10 * sign)]) == 3 * sign
  expect slope_of([(0, 0), (1462, 2 * sign)]) == 0
}

test "the largest change on every day of a long run doesn't overflow" {
  (most, count) = (Int(i32.max_value()), 100_000)
  start = each(-719_528, 2_932_897 - count)
  expect slope_of(List.filled_by(count, i => (start + i, -most * i))) == -784_368_402_067
}

// The slope is also a mean of the slopes between every two points, which shares no sum with the
// code.
test "a yearly rate is the exact slope, rounded" (
  first: DayNumber,
  changes: List<(DayNumber, Change)>,
) {
  var points: List<Point> = [Point { day: first, micrometers: 0 }]
  for (day, change) in changes.sorted() {
    points.push(Point { day, micrometers: points[points.size - 1].micrometers + change })
  }

  var rise: i128 = 0, run: i128 = 0
  for one in points {
    for other in points {
      apart = i128(other.day - one.day)
      rise += apart * (other.micrometers - one.micrometers) * 36_525
      run += apart * apart * 100
    }
  }

  if run == 0 { return }
  expect per_year(points) == rise.sign() * ((2 * rise.abs() + run) / (2 * run))
}
