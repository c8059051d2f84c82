import random
import ./samples { Flaws, Sample, earliest_joined, flawed, run_pairs, sample, sample_over }

// The dates that each of a grid's detours arrives at.
fn stops(cell: Sample, grid: Size) -> Text {
  "{cell.loops().detours[grid].map(detour => detour.legs.map(leg => leg.to))}"
}

test "a triangle is one loop, and a grid that hangs from it is on none" {
  cell = sample([(0, 1, 0), (0, 2, 0), (1, 2, 0), (2, 3, 0)])
  expect stops(cell, 0) == "[[2, 1]]"
  expect stops(cell, 1) == "[[1, 2]]"
  expect stops(cell, 3) == "[]"
}

test "a gap makes a loop go the long way around" {
  cell = sample([(0, 1, 0), (0, 2, none), (0, 3, 0), (1, 2, 0), (2, 3, 0)])
  expect stops(cell, 0) == "[[3, 2, 1]]"
  expect stops(cell, 1) == "[]"
}

test "detours join their grid's dates, share no grid, and leave no other route" (flaws: Flaws) {
  cell = flawed(flaws)
  loops = cell.loops()
  for grid, pair in cell.network.pairs {
    if cell.values[grid] is none { continue }
    var is_left = cell.values.map(value => value is not none)
    is_left[grid] = false
    for detour in loops.detours[grid] {
      var date = pair.from
      for leg in detour.legs {
        followed = cell.network.pairs[leg.grid]
        expect (followed.from, followed.to) == (min(date, leg.to), max(date, leg.to))
        expect leg.from == date and is_left[leg.grid]
        is_left[leg.grid] = false
        date = leg.to
      }

      expect date == pair.to
    }

    labels = earliest_joined(cell.network, is_left)
    expect labels[pair.from] != labels[pair.to]
  }
}

test "refitting gives the same loops as a fresh search" (first: Flaws, second: Flaws) {
  network = flawed(first).network
  complete = Loops(network, List.filled(15, true))
  var loops = copy complete
  for flaws in [first, second, second] {
    fresh = flawed(flaws).loops()
    loops.refit(network, complete, fresh.has_value)
    expect loops == fresh
  }
}

// The answers depend on which of the shortest routes is taken, so they have to be the very same.
test "refitting matches a fresh search on long, dense or ragged networks with any gaps" (
  seed: u32,
) {
  var rng = random.new(seed)
  (date_count, reach) = [(14, 13), (30, 10), (70, 4), (135, 2)][rng.below(4)]
  (kept_percent, long_count) = ([100, 100, 60][rng.below(3)], rng.below(2) * rng.below(20))
  var pairs = run_pairs(date_count, reach).filter(_ => rng.below(100) < kept_percent)
  for _ in 0..long_count {
    from = rng.below(date_count - 1)
    pairs.push_unique((from, from + 1 + rng.below(date_count - from - 1)))
  }

  network = sample_over(pairs.sorted(), (_, _) => 0).network
  complete = Loops(network, List.filled(pairs.size, true))
  var loops = copy complete
  for gap_percent in [2, rng.below(80), 2] {
    has_value = pairs.map(_ => rng.below(100) >= gap_percent)
    loops.refit(network, complete, has_value)
    expect loops == Loops(network, has_value)
  }
}
