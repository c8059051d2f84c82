// The slope of the least-squares straight line through heights on different days.
import time { DayNumber }

const days_in_four_years = 1461

pub data Point { day: DayNumber, micrometers: Int }

// In micrometers a year, rounded once. Some two of the points have to be on different days.
pub fn per_year(points: [Point]) -> Int {
  // A chain has at most one grid for each day of the calendar, so nothing here reaches 120 bits.
  var days: i128 = 0, squares: i128 = 0, heights: i128 = 0, products: i128 = 0
  for point in points {
    day = i128(point.day)
    days += day
    squares += day * day
    heights += point.micrometers
    products += day * point.micrometers
  }

  rise = products * points.size - days * heights
  run = squares * points.size - days * days
  slope = rise.mul_div(days_in_four_years, 4 * run, :half_up) else panic("the days differ")
  Int(slope)
}
