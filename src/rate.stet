// Sums up one cell's heights as a rate.
import time { DayNumber }
import ./history { Height }
import ./slope { Point }

pub data Rate {
  first: Size,  // the earliest date that it rests on
  last: Size,
  date_count: Size,
  micrometers_a_year: Int,
  is_checked: Bool,  // whether every height that it rests on is
}

// `days` and `heights` have an entry for each date. Returns none if no two dates are joined.
pub fn fit(days: [DayNumber], heights: [Height?]) -> Rate? {
  claim if result is some(rate) {
    heights[rate.first] is some(start)
      and rate.rests_on(start.since, days, heights)
      and is_commonest(start.since, heights)
  }

  claim (result is none) == every since: Size { count_since(heights, since) < 2 }

  // No chain joins heights with different `since` dates, so one line can't go through them all.
  since = try commonest_since(heights)
  var dates = List<Size>(), points = List<Point>(), is_checked = true
  for date, entry in heights {
    invariant dates == dates_since(heights, since, date)
      and dates.size == count_since(heights[..date], since)
    invariant are_points(points, dates, days, heights)
    invariant is_checked == are_checked(heights[..date], since)

    if entry is some(height) and height.since == since {
      dates.push(date)
      points.push(Point { day: days[date], micrometers: height.micrometers })
      is_checked = is_checked and height.is_checked
    }
  }

  [first, .., last] = dates else return none
  Rate {
    first,
    last,
    date_count: dates.size,
    micrometers_a_year: slope.per_year(points),
    is_checked,
  }
}

// A tie goes to the earliest.
fn commonest_since(heights: [Height?]) -> Size? {
  claim if result is some(since) { is_commonest(since, heights) } else { heights.is_empty() }

  var counts = List.filled(heights.size, 0)
  for date, entry in heights {
    invariant counts.size == heights.size and every since: Size {
      count_since(heights[..date], since) == (counts.get(since) else 0)
    }

    if entry is some(height) { counts[height.since] += 1 }
  }

  counts.find_max_by(count => count)
}

spec fn has_since(entry: Height?, since: Int) -> Bool {
  entry is some(height) and height.since == since
}

spec fn count_since(heights: [Height?], since: Int) -> Int {
  heights.count(entry => has_since(entry, since))
}

spec fn is_commonest(since: Int, heights: [Height?]) -> Bool {
  every other: Size {
    if other < since {
      count_since(heights, other) < count_since(heights, since)
    } else {
      count_since(heights, other) <= count_since(heights, since)
    }
  }
}

// Whether the rate comes from all of the heights with this `since`, and from no others.
spec fn Rate.rests_on(self, since: Int, days: [DayNumber], heights: [Height?]) -> Bool {
  dates = dates_since(heights, since, heights.size)
  dates.first() == @first
    and dates.last() == @last
    and dates.size == @date_count
    and @is_checked == are_checked(heights, since)
    and any points: List<Point> {
      are_points(points, dates, days, heights) and slope.is_per_year(@micrometers_a_year, points)
    }
}

// The dates before `end` whose heights have this `since`, in order.
spec fn dates_since(heights: [Height?], since: Int, end: Int) -> [Int] {
  range_list(0, end).filter(date => 0 <= date < heights.size and has_since(heights[date], since))
}

spec fn are_points(points: [Point], dates: [Int], days: [DayNumber], heights: [Height?]) -> Bool {
  points.size == dates.size and every i, date in dates {
    0 <= date < min(days.size, heights.size)
      and points[i].day == days[date]
      and heights[date]?.micrometers == points[i].micrometers
  }
}

spec fn are_checked(heights: [Height?], since: Int) -> Bool {
  every entry in heights {
    if entry is some(height) and height.since == since { height.is_checked }
  }
}
