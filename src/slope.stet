// The slope of the least-squares straight line through heights on different days.
part lemmas/slope

import time { DayNumber }

const days_in_four_years = 1461

pub data Point { day: DayNumber, micrometers: Int }

// In micrometers a year, rounded once. Some two of the points have to be on different days.
pub fn per_year(points: [Point]) -> Int {
  claim is_per_year(result, points)

  // A chain has at most one grid for each day of the calendar, so nothing here reaches 120 bits.
  var days: i128 = 0, squares: i128 = 0, heights: i128 = 0, products: i128 = 0
  for i, point in points {
    invariant days == total_days(points[..i]) and squares == total_squares(points[..i])
    invariant heights == total_heights(points[..i]) and products == total_products(points[..i])

    day = i128(point.day)
    days += day
    squares += day * day
    heights += point.micrometers
    products += day * point.micrometers
  }

  rise = products * points.size - days * heights
  run = squares * points.size - days * days
  proof run_is_not_negative(points)
  slope = rise.mul_div(days_in_four_years, 4 * run, :half_up) else panic("the days differ")
  Int(slope)
}

spec fn total_days(points: [Point]) -> Int { points.sum(point => point.day) }

spec fn total_squares(points: [Point]) -> Int { points.sum(point => point.day * point.day) }

spec fn total_heights(points: [Point]) -> Int { points.sum(point => point.micrometers) }

spec fn total_products(points: [Point]) -> Int {
  points.sum(point => point.day * point.micrometers)
}

// The exact slope, in micrometers a day, is `rise_of(points) / run_of(points)`.
spec fn rise_of(points: [Point]) -> Int {
  total_products(points) * points.size - total_days(points) * total_heights(points)
}

spec fn run_of(points: [Point]) -> Int {
  total_squares(points) * points.size - total_days(points) * total_days(points)
}

pub spec fn is_per_year(slope: Int, points: [Point]) -> Bool {
  run_of(points) > 0 and is_rounded(slope, 36_525 * rise_of(points), 100 * run_of(points))
}

// Whether it's the nearest whole number to `top / bottom`, with halves going away from zero.
spec fn is_rounded(number: Int, top: Int, bottom: Int) -> Bool {
  twice_over = 2 * (number * bottom - top)
  if top >= 0 { -bottom < twice_over <= bottom } else { -bottom <= twice_over < bottom }
}

// A straight line, whose height on a day is `(level + slope * day) / parts`.
pub spec data Line { level: Int, slope: Int, parts: Int }

// How far a point is above the line, times `parts`.
spec fn Line.miss(self, point: Point) -> Int {
  @parts * point.micrometers - @level - @slope * point.day
}

spec fn Line.squared_misses(self, points: [Point]) -> Int {
  points.sum(point => @miss(point) * @miss(point))
}

// No line is nearer to the points than the one with that slope through their mean. Any two lines
// can be written with the same `parts`.
pub proof fn is_least_squares(points: [Point], best: Line, other: Line) {
  require run_of(points) > 0 and best.slope * run_of(points) == best.parts * rise_of(points)
  require best.level * points.size + best.slope * total_days(points)
    == best.parts * total_heights(points)
  require other.parts == best.parts

  claim best.squared_misses(points) <= other.squared_misses(points)

  misses_add_up(points, best)
  prove points.size > 0

  // Its misses total zero, even weighted by their days, so no shift or tilt brings it nearer.
  prove best.total_misses(points) == 0
  prove best.dated_misses(points) == 0
  moving_a_line(points, best, other)
}

// Heights that lie on a line give that line's slope, whatever its level and whichever days they're
// on.
pub proof fn follows_steady_ground(points: [Point], ground: Line) {
  require every point in points { ground.miss(point) == 0 }

  claim ground.parts * rise_of(points) == ground.slope * run_of(points)

  misses_add_up(points, ground)
  prove ground.total_misses(points) == 0 and ground.dated_misses(points) == 0
}
