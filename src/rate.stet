// Sums up one cell's heights as a rate.
import time { DayNumber }
import ./history { Height }
import ./slope { Point }

pub data Rate {
  first: Size,  // the earliest date that it rests on
  last: Size,
  date_count: Size,
  micrometers_a_year: Int,
  is_checked: Bool,  // whether every height that it rests on is
}

// `days` and `heights` have an entry for each date. Returns none if no two dates are joined.
pub fn fit(days: [DayNumber], heights: [Height?]) -> Rate? {
  // No chain joins heights with different `since` dates, so one line can't go through them all.
  since = try commonest_since(heights)
  var dates = List<Size>(), points = List<Point>(), is_checked = true
  for date, entry in heights {
    if entry is some(height) and height.since == since {
      dates.push(date)
      points.push(Point { day: days[date], micrometers: height.micrometers })
      is_checked = is_checked and height.is_checked
    }
  }

  [first, .., last] = dates else return none
  Rate {
    first,
    last,
    date_count: dates.size,
    micrometers_a_year: slope.per_year(points),
    is_checked,
  }
}

// A tie goes to the earliest.
fn commonest_since(heights: [Height?]) -> Size? {
  var counts = List.filled(heights.size, 0)
  for entry in heights {
    if entry is some(height) { counts[height.since] += 1 }
  }

  counts.find_max_by(count => count)
}
