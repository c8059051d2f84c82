// The dates of a stack, and the grids that join them. Both are known by their positions, and dates
// are in order of time.

// A change in height, in micrometers. It's negative where the ground sank.
pub type Change = i32 where it > i32.min_value()

// The two dates of a grid, which gives the height at `to` minus the height at `from`.
pub data Pair { from: u32, to: u32 } where from < to

// A grid, followed either forward or backward in time.
pub data Leg { grid: u32, from: u32, to: u32 }

pub spec fn Leg.follows(self, pairs: [Pair]) -> Bool {
  pair = pairs.get(@grid) else return false
  (@from == pair.from and @to == pair.to) or (@from == pair.to and @to == pair.from)
}

pub type Network {
  pub readonly pairs: List<Pair>,
  pub readonly legs_from: List<List<Leg>>,  // for each date, in the order of the grids
}
  claim every date, legs in @legs_from {
    every leg in legs {
      leg.from == date and leg.to < @legs_from.size and leg.follows(@pairs)
    }
  }
  claim every grid, pair in @pairs { has_legs(@legs_from, grid, pair) }

// Whether a grid can be followed from each of its dates.
spec fn has_legs(legs_from: [List<Leg>], grid: Int, pair: Pair) -> Bool {
  pair.to < legs_from.size
    and (any leg in legs_from[pair.from] { leg.grid == grid })
    and any leg in legs_from[pair.to] { leg.grid == grid }
}

pub fn Network.new(date_count: Size, take pairs: List<Pair>) -> Network {
  require every pair in pairs { pair.to < date_count }
  claim result.pairs == old pairs and result.date_count() == date_count

  var legs_from = List.filled(date_count, List<Leg>())
  for grid, pair in pairs {
    legs_from[pair.from].push(Leg { grid: u32(grid), from: pair.from, to: pair.to })
    legs_from[pair.to].push(Leg { grid: u32(grid), from: pair.to, to: pair.from })
  }

  Network { pairs, legs_from }
}

pub fn Network.date_count(self) -> Size { @legs_from.size }

pub proof fn Network.leg_goes_both_ways(self, leg: Leg) {
  require leg.follows(@pairs)

  claim leg.to < @legs_from.size
    and any back in @legs_from[leg.to] { back.grid == leg.grid and back.to == leg.from }
}

// The change along this leg, in a cell that has these values, one for each grid.
pub fn Leg.change(self, values: [Change?]) -> Int {
  claim result == @rise(values)

  value = values[@grid] else panic("only a grid with a value is followed")
  if @from < @to { Int(value) } else { -Int(value) }
}

pub spec fn Leg.rise(self, values: [Change?]) -> Int {
  if @from < @to { value_of(values, @grid) } else { -value_of(values, @grid) }
}

// A claim needs a number for every grid, but the code panics sooner than follow a missing one.
pub spec fn value_of(values: [Change?], grid: Int) -> Int {
  if 0 <= grid < values.size and values[grid] is some(value) { value } else { 0 }
}

// The change between two dates, where `ground` has the real height on each.
pub spec fn true_change(ground: [Int], from: Int, to: Int) -> Int {
  (ground.get(to) else 0) - (ground.get(from) else 0)
}
