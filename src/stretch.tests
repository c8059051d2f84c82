import random
import ./repairs { simplest_repairs }
import ./samples { Planted, read_planted, run_pairs }

// The grids that are out of reach if the trial repair changes just the wrong ones.
fn safe_grids(planted: Planted) -> List<Size> {
  grids = List.filled_by(planted.errors.size, grid => Size(grid))
  wrong = grids.filter(grid => (planted.errors[grid] else 0) != 0)
  has_value = planted.errors.map(error => error is not none)
  out_of_reach(planted.cell.network, has_value, wrong, grids).keys()
}

const early_trouble = "0-1=1 0-2 1-2 1-3 2-3 2-4 3-4 3-5 4-5 4-6 5-6"

test "only the grids at the end of a stretch that's next to trouble are set aside" {
  expect safe_grids(read_planted(early_trouble)) == [5, 6, 7, 8, 9, 10]
}

// Any one grid of this loop could be the wrong one.
test "nothing is safe in a stretch that a grid passes over" {
  expect safe_grids(read_planted("0-1 0-6=1 1-2 2-3 3-4 4-5 5-6")) == []
}

// Changing the grid from 3 to 4 is simpler than changing both wrong ones.
test "a grid that could stand in for the trouble at one end of a stretch isn't safe" {
  expect not safe_grids(read_planted("0-1 0-2 0-4=1 1-2 1-3 1-4=1 2-3 3-4 4-5 4-6 5-6")).has(7)
}

test "no simplest repair changes a grid that's out of reach, on any network" (seed: u32) {
  var rng = random.new(seed)
  for _ in 0..10 {
    (pairs, gap_percent) = (run_pairs(5 + rng.below(10), 2 + rng.below(4)), rng.below(60))
    var errors = pairs.map(_ => if rng.below(100) < gap_percent { none } else { some(0) })
    for _ in 0..1 + rng.below(2) {
      start = rng.below(pairs.size)
      for _ in 0..1 + rng.below(3) {
        errors[(start + rng.below(6)) % pairs.size] = [-1, 1, 1][rng.below(3)]
      }
    }

    planted = samples.measure(edit rng, pairs, errors, 0)
    safe = safe_grids(planted)
    for repair in simplest_repairs(planted.cell.network, errors) {
      expect safe.all(grid => repair[grid] == 0)
    }
  }
}
