import random
import ./corrections
import ./history
import ./samples { Flaw, Sample, flawed, run_pairs, sample, sample_over, scale, year_pairs }

fn standings_of(cell: Sample) -> List<Standing> {
  assess(cell.network, cell.loops(), scale, cell.values)
}

test "a closed loop confirms its grids, and says nothing of others" {
  cell = sample([(0, 1, 5), (0, 2, 0), (1, 2, 5), (1, 3, none), (2, 3, 900)])
  expect standings_of(cell) == [:confirmed, :confirmed, :confirmed, :missing, :unchecked]
}

test "a lone open loop puts all of its grids in doubt" {
  cell = sample([(0, 1, each(11, 100)), (0, 2, 0), (1, 2, 0)])
  expect standings_of(cell) == [:doubtful, :doubtful, :doubtful]
}

test "among many loops, only the wrong grid is doubted" {
  wrong = each(0..15)
  var flaws = [Flaw.noisy; 15]
  flaws[wrong] = each(Flaw.blunder, Flaw.step_up)
  for grid, standing in standings_of(flawed(flaws)) {
    expect standing == if grid == wrong { Standing.doubtful } else { Standing.confirmed }
  }
}

// Each of 12 dates is joined to the next two, around a ring, and all three grids that cross one
// place in it are off by the same amount. Only a loop around the whole ring shows that.
fn ring(error: Int) -> Sample {
  across = [(0, 10), (0, 11), (1, 11)]
  pairs = run_pairs(12, 2) + across
  sample_over(pairs, (from, to) => if across.has((from, to)) { error } else { 0 })
}

test "a step that only a long loop shows is doubted, but noise there isn't" {
  expect standings_of(ring(100)).last_items(3) == [:doubtful, :doubtful, :doubtful]
  expect standings_of(ring(30)).all(standing => standing == :confirmed)
}

test "noise alone puts nothing in doubt, with a year-long grid from every date" (seed: u32) {
  var rng = random.new(seed)
  pairs = year_pairs(90, 3, 30, _ => true)
  cell = sample_over(pairs, (from, to) => -10 * (to - from) + rng.below(3) - 1)
  expect standings_of(cell).all(standing => standing == :confirmed)
}

// This cell came from a large run of test/city.py.
test "where two of a date's grids disagree with the other two, none of them is trusted" {
  gaps = [(3, 5), (3, 6), (4, 7), (5, 6), (7, 9)]
  errors = Map.of_pairs([((4, 6), -100), ((6, 7), 100)])
  pairs = run_pairs(13, 3).filter(pair => not gaps.has(pair))
  cell = sample_over(pairs, (from, to) => errors.get((from, to)) else 0)
  for grid, standing in standings_of(cell) {
    if pairs[grid].0 == 6 or pairs[grid].1 == 6 { expect standing == :doubtful }
  }
}

// Puts trouble in up to three places. Each is up to three dates in a row, some or all of whose
// grids are off, by whole steps or by any amount.
fn troubles(edit rng: random.Rng, pairs: [(Int, Int)], date_count: Int) -> List<Int> {
  var errors = pairs.map(_ => 0)
  for _ in 0..1 + rng.below(3) {
    first = rng.below(date_count)
    last = first + rng.below(3)
    (unit, percent) = ([1, scale.step][rng.below(2)], [30, 100][rng.below(2)])
    most = 4 * scale.step / unit
    for grid, (from, to) in pairs {
      if (first <= from <= last or first <= to <= last) and rng.below(100) < percent {
        errors[grid] = unit * (rng.below(2 * most + 1) - most)
      }
    }
  }

  errors
}

test "a date that's over three spans from every wrong grid keeps its height" (seed: u32) {
  var rng = random.new(seed)
  reach = [2, 2, 3, 4, 6, 10][rng.below(6)]
  date_count = min(20 * reach, 100)
  pairs = run_pairs(date_count, reach)
  errors = troubles(edit rng, pairs, date_count)
  noise = rng.below(2)
  cell = sample(List.filled_by(pairs.size, grid => {
    (from, to) = pairs[grid]
    (from, to, some(errors[grid] + rng.below(2 * noise + 1) - noise))
  }))

  var is_far = List.filled(date_count, true)
  for grid, (from, to) in pairs {
    if errors[grid] == 0 { continue }
    for date in max(from - 3 * reach, 0)..min(to + 3 * reach + 1, date_count) {
      is_far[date] = false
    }
  }

  loops = cell.loops()
  made = corrections.find(cell.network, loops, scale, cell.values)
  for values in [cell.values, corrections.apply(scale, cell.values, made)] {
    heights = history.chain(cell.network, values, assess(cell.network, loops, scale, values))
    for date, height in heights {
      if not is_far[date] { continue }
      expect height is some(found) and found.is_checked
      if date > 0 and is_far[date - 1] { expect height?.since == heights[date - 1]?.since }
    }
  }
}
