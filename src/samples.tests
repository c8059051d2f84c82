// Small networks and cells for the other tests.
import random
import ./closure { Scale }
import ./loops { Loops }
import ./network { Change, Network, Pair }

pub const scale = Scale { step: 100, tolerance: 10 }

pub data Sample { network: Network, values: List<Change?> }

// Makes a cell from each grid's first date, second date and value.
pub fn sample(grids: [(Int, Int, Int?)]) -> Sample {
  date_count = 1 + (grids.map(grid => grid.1).max() else 0)
  Sample {
    network: Network(date_count, grids.map(grid => Pair { from: u32(grid.0), to: u32(grid.1) })),
    values: grids.map(grid => grid.2.map(value => Change(value))),
  }
}

// Makes a cell with a grid for each pair of dates. `value_of` is given the two dates.
pub fn sample_over(pairs: [(Int, Int)], value_of: fn(Int, Int) -> Int?) -> Sample {
  sample(pairs.map(((from, to)) => (from, to, value_of(from, to))))
}

pub fn Sample.loops(self) -> Loops { Loops(@network, @values.map(value => value is not none)) }

// What a grid of a generated cell is like.
pub table Flaw | error: Int? {
  exact        | 0
  noisy        | 1
  gap          | none
  step_up      | 100
  step_down    | -100
  two_steps    | 199
  blunder      | 40
}

// A generated cell has six dates, and a grid for each of their 15 pairs.
pub type Flaws = [Flaw; 15]

pub const true_heights = [0, -31, -170, -164, -395, -523]

pub fn flawed(flaws: Flaws) -> Sample {
  pairs = run_pairs(6, 5)
  sample(List.filled_by(pairs.size, grid => {
    (from, to) = pairs[grid]
    (from, to, flaws[grid].error.map(error => true_heights[to] - true_heights[from] + error))
  }))
}

// A cell with planted errors, and the whole steps that each of its values is off by.
pub data Planted { cell: Sample, errors: List<Int?> }

// Reads grids such as `0-1 0-2=-1`, the second of which is a step too low. The ground is still.
pub fn read_planted(text: Str) -> Planted {
  grids = text.words().map(word => {
    (dates, error) = word.cut('=')
    (from, to) = dates.cut('-')
    [from, to else "", error else "0"].map(part => part.to_int() else panic("bad grid {word}"))
  })

  Planted {
    cell: sample(grids.map(grid => (grid[0], grid[1], some(grid[2] * scale.step)))),
    errors: grids.map(grid => some(grid[2])),
  }
}

pub fn realistic(edit rng: random.Rng, max_dates: Int) -> Planted {
  pairs = realistic_pairs(edit rng, max_dates)
  plant_errors(edit rng, pairs)
}

// A run of dates, each joined to the next few, and some grids that span most of the run.
pub fn realistic_pairs(edit rng: random.Rng, max_dates: Int) -> List<(Int, Int)> {
  (date_count, reach) = (6 + rng.below(max_dates - 5), 2 + rng.below(3))
  year = date_count * 2 / 3
  long_from = List.filled_by(rng.below(5), _ => rng.below(date_count - year))
  year_pairs(date_count, reach, year, from => long_from.has(from))
}

// A run of dates, each joined to the next `reach`.
pub fn run_pairs(date_count: Int, reach: Int) -> List<(Int, Int)> {
  var pairs = List<(Int, Int)>()
  for from in 0..date_count {
    for to in from + 1..min(from + reach + 1, date_count) { pairs.push((from, to)) }
  }

  pairs
}

// A run of dates, each joined to the next `reach`, and some to the one that's `year` dates later.
pub fn year_pairs(
  date_count: Int,
  reach: Int,
  year: Int,
  starts_a_year: fn(Int) -> Bool,
) -> List<(Int, Int)> {
  run_pairs(date_count, max(reach, year))
    .filter(((from, to)) => to - from <= reach or (to - from == year and starts_a_year(from)))
}

// A cell with gaps, noise and up to six wrong grids, which are often close together.
pub fn plant_errors(edit rng: random.Rng, pairs: [(Int, Int)], max_noise: Int = 3) -> Planted {
  gap_percent = rng.below(40)
  var errors = pairs.map(_ => if rng.below(100) < gap_percent { none } else { some(0) })
  (start, width) = (rng.below(pairs.size), 6 + rng.below(pairs.size))
  for _ in 0..1 + rng.below(6) {
    errors[(start + rng.below(width)) % pairs.size] = [-2, -1, -1, 1, 1][rng.below(5)]
  }

  // The most noise opens some long loops, but is far too little to pass for a step.
  noise = rng.below(max_noise + 1)
  measure(edit rng, pairs, errors, noise)
}

// A run of several years, with a year-long grid from most dates. Either those are all a step off,
// or the short grids across one gap between dates are. Few loops show that, and they're long.
// With a `spacing` of 2, every other year-long grid is left out.
pub fn lost_step(
  edit rng: random.Rng,
  max_year: Int = 30,
  spacing: Int = 1,
  max_noise: Int = 1,
) -> Planted {
  (reach, year) = (1 + rng.below(3), 6 + rng.below(max_year - 5))
  date_count = 2 * year + rng.below(year)
  pairs = year_pairs(date_count, reach, year, from => from % spacing == 0)
  (is_in_long, last_before, gap_percent) = (rng.below(2) == 0, rng.below(date_count), rng.below(10))
  errors = pairs.map(((from, to)) => {
    is_wrong = if to - from == year {
      is_in_long
    } else {
      not is_in_long and from <= last_before < to
    }

    if rng.below(100) < gap_percent { none } else { some(Int(is_wrong)) }
  })

  noise = rng.below(max_noise + 1)
  measure(edit rng, pairs, errors, noise)
}

// Gives up to four grids enough noise to open a loop. All of it together is under half a step, so
// in a cell that had none before, it can't pass for a step or hide one.
pub fn with_loud_noise(edit rng: random.Rng, take planted: Planted) -> Planted {
  count = 1 + rng.below(4)
  most = (scale.step / 2 - 1) / count
  for _ in 0..count {
    noise = [-1, 1][rng.below(2)] * (scale.tolerance + 1 + rng.below(most - scale.tolerance))
    grid = rng.below(planted.errors.size)
    planted.cell.values[grid] = planted.cell.values[grid].map(value => Change(value + noise))
  }

  planted
}

// Measures sinking ground, with these errors in steps, and up to this much noise in each grid.
pub fn measure(edit rng: random.Rng, pairs: [(Int, Int)], errors: [Int?], noise: Int) -> Planted {
  date_count = 1 + (pairs.map(pair => pair.1).max() else 0)
  ground = List.filled_by(date_count, date => -70 * date + rng.below(50))
  grids = List.filled_by(pairs.size, grid => {
    (from, to) = pairs[grid]
    change = ground[to] - ground[from] + rng.below(2 * noise + 1) - noise
    (from, to, errors[grid].map(steps => change + steps * scale.step))
  })

  Planted { cell: sample(grids), errors }
}

// Labels each date with the earliest one that the chosen grids join it to, the slow way.
pub fn earliest_joined(network: Network, is_chosen: [Bool]) -> List<Int> {
  var labels = List.filled_by(network.date_count(), date => date)
  for _ in 0..labels.size {
    for grid, pair in network.pairs {
      if not is_chosen[grid] { continue }
      earliest = min(labels[pair.from], labels[pair.to])
      labels[pair.from] = earliest
      labels[pair.to] = earliest
    }
  }

  labels
}
