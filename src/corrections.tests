import random
import ./trust
import ./repairs { every_loop_closes, simplest_repairs }
import ./samples {
  Flaw, Flaws, Planted, Sample, flawed, read_planted, realistic, run_pairs, sample, sample_over,
  scale,
}

fn found(cell: Sample) -> List<(Int, Int)> {
  find(cell.network, cell.loops(), scale, cell.values).map(each => (Int(each.grid), each.steps))
}

// Exact grids, apart from these.
fn flaws_at(wrong: [(Int, Flaw)], gaps: [Int] = []) -> Flaws {
  var flaws = [Flaw.exact; 15]
  for grid in gaps { flaws[grid] = :gap }
  for (grid, flaw) in wrong { flaws[grid] = flaw }
  flaws
}

test "any one wrong grid is found among noisy ones" {
  grid = each(0..15)
  (flaw, steps) = each((Flaw.step_up, -1), (Flaw.step_down, 1), (Flaw.two_steps, -2))
  var flaws = [Flaw.noisy; 15]
  flaws[grid] = flaw
  expect found(flawed(flaws)) == [(grid, steps)]
}

test "two wrong grids are both found, even on the same loop" {
  first = each(0..15)
  for second in first + 1..15 {
    flaws = flaws_at([(first, :step_up), (second, :step_down)])
    expect found(flawed(flaws)) == [(first, -1), (second, 1)]
  }
}

test "one loop can't single out any of its grids" {
  expect found(sample([(0, 1, 100), (0, 2, 0), (1, 2, 0)])) == []
}

test "two loops of four dates can single out the grid that they share" {
  cell = sample([(0, 1, 300), (0, 2, 0), (2, 3, 0), (1, 3, 0), (0, 4, 0), (4, 5, 0), (1, 5, 0)])
  expect found(cell) == [(0, -3)]
}

test "an error that isn't whole steps is left alone, and doesn't hide one that is" {
  expect found(flawed(flaws_at([(0, :blunder)]))) == []
  expect found(flawed(flaws_at([(0, :blunder), (1, :step_up)]))) == [(1, -1)]
}

test "a majority isn't enough if two other grids would explain the loops as well" {
  flaws = flaws_at([(7, :step_down), (9, :step_up)], gaps: [1, 5, 8, 11, 14])
  expect found(flawed(flaws)) == []
}

test "a sound grid between two wrong ones is saved by a loop that closes" {
  flaws = flaws_at([(8, :step_up), (14, :step_up)], gaps: [0, 1, 5, 7, 10, 13])
  cell = flawed(flaws)
  open = closure.open_loops(cell.loops(), scale, cell.values)
  expect propose(cell.loops(), scale, cell.values, open) == [Correction { grid: 4, steps: 1 }]
  expect found(cell) == []
}

test "a correction whose result wouldn't fit isn't made" {
  far = 2_000_000_000
  expect found(sample([(0, 3, 0), (0, 1, far), (1, 3, far), (0, 2, far), (2, 3, far)])) == []
}

// Every simplest repair has to agree about each grid that's corrected or trusted.
fn expect_no_guesses(planted: Planted) {
  (cell, loops) = (planted.cell, planted.cell.loops())
  made = find(cell.network, loops, scale, cell.values)
  simplest = simplest_repairs(cell.network, planted.errors)
  for grid, standing in trust.assess(cell.network, loops, scale, apply(scale, cell.values, made)) {
    steps = made.first_where(each => each.grid == grid)?.steps else 0
    is_left_out = steps == 0 and not standing.is_trusted
    expect is_left_out or simplest.all(repair => repair[grid] == steps)
  }
}

fn six_dates(flaws: Flaws) -> Planted {
  Planted { cell: flawed(flaws), errors: flaws.map(flaw => flaw.error.map(error => error / 100)) }
}

type GridNumber = Int where 0 <= it < 15

test "with two wrong grids and any gaps, nothing is corrected or trusted on a guess" (
  gaps: [GridNumber; 7],
  first: GridNumber,
  second: GridNumber,
  is_up: Bool,
) {
  flaws = flaws_at(
    [(first, :step_up), (second, if is_up { :step_up } else { :step_down })],
    gaps.map(grid => Int(grid)),
  )

  expect_no_guesses(six_dates(flaws))
}

test "a grid that's outvoted doesn't clear its rivals unless it's the simplest cause" {
  expect_no_guesses(six_dates(flaws_at([(5, :step_down), (12, :step_down)], gaps: [
    2, 4, 7, 9, 10, 13,
  ])))
}

test "a loop that closes through a doubtful grid confirms nothing" {
  expect_no_guesses(six_dates(flaws_at([(9, :step_down), (13, :step_up)], gaps: [
    0, 2, 3, 4, 10, 11, 14,
  ])))
}

// In each of these, a grid wins its vote, but a repair that's as simple leaves it alone.
test "a rival repair stops a correction, even if it lies away from the grid's own loops" {
  planted = read_planted(
    each(
      "1-2=-1 1-3 1-4 2-3 2-4 3-4 3-5=1 3-6 4-5 4-6=-1",
      "1-2 1-4 2-3 2-4=-1 2-5 2-6=-1 3-4 4-5=1 4-6 5-6",
      "0-1=-1 0-2 1-2 1-3 1-5=1 2-4 2-6=-1 3-5 4-5 5-6",
      "0-2 0-6 1-3 1-7=-1 2-3 3-4=-2 3-5 4-5 4-6 5-6 6-8 7-8 7-9 8-9=1",
    )
  )
  expect_no_guesses(planted)
}

// In each of these, a grid wins its vote and lies on a closed loop, but a repair as simple moves
// it.
test "a rival repair puts a grid in doubt, even if it lies away from the grid's own loops" {
  planted = read_planted(
    each(
      "0-1 0-2 0-5 1-2 1-6 2-4 2-7 4-5 4-6=1 5-6=1 6-7",
      "0-1 0-4 1-2 1-3 1-4 1-5 2-4=-1 3-4=1 3-5 4-5=-1",
      "1-2 1-3 2-3=-2 2-4=-1 3-5 4-5 4-6 5-6 5-7=1 6-8 7-8 7-9 8-9=-1",
    )
  )
  expect_no_guesses(planted)
}

// The first has no open loop among the detours. The second has none once 2-8 is wrongly corrected.
test "a step isn't missed because it only shows around a loop that's no grid's detour" {
  planted = read_planted(
    each(
      "0-1 0-6 1-2 2-3 2-8 3-4 4-5=-1 4-10 5-6 6-7 6-12=1 7-8 8-9 9-10 10-11 11-12",
      "0-1 0-6 1-2=1 2-3 2-8 3-4 4-5 4-10=-1 5-6 6-7 6-12 7-8 8-9 9-10 10-11=1 11-12",
    )
  )
  expect_no_guesses(planted)
}

// A guess is rare, so after a change to the rules, run this with `--for 5m`.
test "in a long and noisy run of dates, nothing is corrected or trusted on a guess" (seed: u32) {
  var rng = random.new(seed)
  for max_dates in [8, 10, 12, 14, 30] { expect_no_guesses(realistic(edit rng, max_dates)) }
}

test "in a run with a bad date or two, nothing is corrected or trusted on a guess" (seed: u32) {
  var rng = random.new(seed)
  (date_count, gap_percent) = (12 + rng.below(14), rng.below(20))
  pairs = run_pairs(date_count, 2)
  bad = [rng.below(date_count), rng.below(date_count)]
  errors = pairs.map(((from, to)) => {
    steps = if bad.has(from) or bad.has(to) { rng.below(5) - 2 } else { 0 }
    if rng.below(100) < gap_percent { none } else { some(steps) }
  })

  expect_no_guesses(samples.measure(edit rng, pairs, errors, 1))
}

fn expect_trusted_loops_close(planted: Planted) {
  (cell, loops) = (planted.cell, planted.cell.loops())
  made = find(cell.network, loops, scale, cell.values)
  var errors = copy planted.errors
  for each in made {
    errors[each.grid] = errors[each.grid].map(error => error + each.steps)
  }

  for grid, standing in trust.assess(cell.network, loops, scale, apply(scale, cell.values, made)) {
    if not standing.is_trusted { errors[grid] = none }
  }

  expect every_loop_closes(cell.network, errors)
}

test "no loop of trusted grids is off by a step, however long it is" (seed: u32) {
  var rng = random.new(seed)
  expect_trusted_loops_close(samples.lost_step(edit rng))
}

test "where noise has opened a loop, no loop of trusted grids is off by a step" (seed: u32) {
  var rng = random.new(seed)
  for max_year in List.filled(20, 8) + [12, 30] {
    quiet = samples.lost_step(edit rng, max_year, spacing: 1 + rng.below(3), max_noise: 0)
    expect_trusted_loops_close(samples.with_loud_noise(edit rng, quiet))
  }
}

test "where noise has opened a loop, nothing is corrected or trusted on a guess" (seed: u32) {
  var rng = random.new(seed)
  pairs = samples.realistic_pairs(edit rng, 14)
  scattered = samples.plant_errors(edit rng, pairs, max_noise: 0)
  lost = samples.lost_step(edit rng, max_year: 6, spacing: 1 + rng.below(3), max_noise: 0)
  for quiet in [scattered, lost] { expect_no_guesses(samples.with_loud_noise(edit rng, quiet)) }
}

// The two grids' noise stays under half a step in all. With more, a loop that's a step off can look
// like noise.
test "whichever two grids of 13 dates have noise, nothing is corrected or trusted on a guess" {
  text = each(
    "0-1 0-6=1 1-2 2-3 2-8=1 3-4 4-5 4-10=1 5-6 6-7 6-12=1 7-8 8-9 9-10 10-11 11-12",
    "0-1 0-6 1-2=1 2-3 2-8 3-4 4-5 4-10=-1 5-6 6-7 6-12 7-8 8-9 9-10 10-11=1 11-12",
  )
  first = each(0..16)
  noise = each((24, 24), (24, -24), (-24, 24), (-24, -24))
  for second in first + 1..16 {
    var planted = read_planted(text)
    for (grid, amount) in [(first, noise.0), (second, noise.1)] {
      planted.cell.values[grid] = planted.cell.values[grid].map(value => Change(value + amount))
    }

    expect_no_guesses(planted)
  }
}

test "doubt at one end of a run doesn't stop three corrections along it" {
  errors =
    Map.of_pairs([((0, 1), 100), ((0, 2), 0), ((8, 9), 100), ((16, 18), -200), ((24, 27), 100)])
  pairs = run_pairs(32, 3).filter(pair => pair != (0, 3))
  cell = sample_over(pairs, (from, to) => errors.get((from, to)) else 1)
  made = find(cell.network, cell.loops(), scale, cell.values)
  expect made.map(each => (pairs[each.grid].0, each.steps)) == [(8, -1), (16, 2), (24, -1)]
  standings = trust.assess(cell.network, cell.loops(), scale, apply(scale, cell.values, made))

  // Either of the first date's grids could be the wrong one, so each loop through them is doubted.
  // That leaves the grid from 3 to 4 with no closed loop that's free of doubt.
  unexplained = closure.open_loops(cell.loops(), scale, cell.values).filter(each => each.has(0))
  for grid, standing in standings {
    is_nearby = unexplained.any(each => each.has(grid)) or pairs[grid] == (3, 4)
    expect standing == if is_nearby { trust.Standing.doubtful } else { :confirmed }
  }
}
