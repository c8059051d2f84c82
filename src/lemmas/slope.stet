part of slope

spec fn Line.total_misses(self, points: [Point]) -> Int { points.sum(point => @miss(point)) }

spec fn Line.dated_misses(self, points: [Point]) -> Int {
  points.sum(point => point.day * @miss(point))
}

proof fn misses_add_up(points: [Point], line: Line) {
  claim line.total_misses(points)
    == line.parts * total_heights(points)
      - line.level * points.size
      - line.slope * total_days(points)
  claim line.dated_misses(points)
    == line.parts * total_products(points)
      - line.level * total_days(points)
      - line.slope * total_squares(points)

  if points.size > 0 { misses_add_up(points[..points.size - 1], line) }
}

proof fn moving_a_line(points: [Point], from: Line, to: Line) {
  require from.parts == to.parts

  claim to.squared_misses(points)
    >= from.squared_misses(points)
      + 2 * (from.level - to.level) * from.total_misses(points)
      + 2 * (from.slope - to.slope) * from.dated_misses(points)

  if points.last() is some(point) {
    moving_a_line(points[..points.size - 1], from, to)
    moved = (from.level - to.level) + (from.slope - to.slope) * point.day
    prove to.miss(point) == from.miss(point) + moved and moved * moved >= 0
  }
}

proof fn run_is_not_negative(points: [Point]) {
  claim run_of(points) >= 0

  if points.last() is some(point) {
    run_is_not_negative(points[..points.size - 1])
    spread_is_not_negative(points[..points.size - 1], point.day)
  }
}

// This is the total of the squared distances from one day.
proof fn spread_is_not_negative(points: [Point], day: Int) {
  claim total_squares(points) - 2 * day * total_days(points) + points.size * day * day >= 0

  if points.last() is some(point) {
    spread_is_not_negative(points[..points.size - 1], day)
    prove (point.day - day) * (point.day - day) >= 0
  }
}
