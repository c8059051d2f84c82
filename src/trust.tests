import random
import ./samples { Flaw, Sample, flawed, sample, scale }

fn standings_of(cell: Sample) -> List<Standing> {
  assess(cell.network, cell.loops(), scale, cell.values)
}

test "a closed loop confirms its grids, and says nothing of others" {
  cell = sample([(0, 1, 5), (0, 2, 0), (1, 2, 5), (1, 3, none), (2, 3, 900)])
  expect standings_of(cell) == [:confirmed, :confirmed, :confirmed, :missing, :unchecked]
}

test "a lone open loop puts all of its grids in doubt" {
  cell = sample([(0, 1, each(11, 100)), (0, 2, 0), (1, 2, 0)])
  expect standings_of(cell) == [:doubtful, :doubtful, :doubtful]
}

test "among many loops, only the wrong grid is doubted" {
  wrong = each(0..15)
  var flaws = [Flaw.noisy; 15]
  flaws[wrong] = each(Flaw.blunder, Flaw.step_up)
  for grid, standing in standings_of(flawed(flaws)) {
    expect standing == if grid == wrong { Standing.doubtful } else { Standing.confirmed }
  }
}

// Each of 12 dates is joined to the next two, around a ring, and all three grids that cross one
// place in it are off by the same amount. Only a loop around the whole ring shows that.
fn ring(error: Int) -> Sample {
  var grids = List<(Int, Int, Int?)>()
  for from in 0..12 {
    for to in from + 1..=from + 2 {
      grids.push(if to < 12 { (from, to, 0) } else { (to - 12, from, error) })
    }
  }

  sample(grids)
}

test "a step that only a long loop shows is doubted, but noise there isn't" {
  expect standings_of(ring(100)).last_items(3) == [:doubtful, :doubtful, :doubtful]
  expect standings_of(ring(30)).all(standing => standing == :confirmed)
}

test "noise alone puts nothing in doubt, with a year-long grid from every date" (seed: u32) {
  var rng = random.new(seed)
  var grids = List<(Int, Int, Int?)>()
  for from in 0..90 {
    for to in from + 1..90 {
      if to - from > 3 and to - from != 30 { continue }
      grids.push((from, to, -10 * (to - from) + rng.below(3) - 1))
    }
  }

  expect standings_of(sample(grids)).all(standing => standing == :confirmed)
}

// This cell came from a large run of test/city.py.
test "where two of a date's grids disagree with the other two, none of them is trusted" {
  gaps = [(3, 5), (3, 6), (4, 7), (5, 6), (7, 9)]
  errors = Map.of_pairs([((4, 6), -100), ((6, 7), 100)])
  var grids = List<(Int, Int, Int?)>()
  for from in 0..13 {
    for to in from + 1..min(from + 4, 13) {
      if not gaps.has((from, to)) { grids.push((from, to, errors.get((from, to)) else 0)) }
    }
  }

  for grid, standing in standings_of(sample(grids)) {
    if grids[grid].0 == 6 or grids[grid].1 == 6 { expect standing == :doubtful }
  }
}
