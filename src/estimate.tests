import random
import ./repairs { simplest_repairs }
import ./samples { Sample, planted, realistic, run_pairs, sample_over, scale }

fn estimate_for(cell: Sample) -> List<Size> {
  open = closure.open_loops(cell.loops(), scale, cell.values)
  grids_to_change(cell.network, scale, cell.values, open)
}

// The proofs that nothing rests on a guess only cover repairs that are no larger than this one.
test "without the grids to change, no loop at all is off by a step" (seed: u32) {
  var rng = random.new(seed)
  trial = realistic(edit rng, 40)
  var errors = copy trial.errors
  for grid in estimate_for(trial.cell) { errors[grid] = none }
  expect simplest_repairs(trial.cell.network, errors) == [List.filled(errors.size, 0)]
}

test "one grid may lie on every open loop that was found, and yet not be enough" {
  expect estimate_for(planted("1-2 1-3 1-4 2-3 2-4 3-4 3-5=1 3-6 4-5 4-6=-1").cell).size == 2
}

// Every short loop closes, but the even dates alone drift three steps away from the odd ones.
test "noise that builds up over a long run isn't taken for wrong grids" {
  pairs = run_pairs(102, 2).filter(((from, _)) => from < 100)
  cell = sample_over(pairs, (from, to) => {
    if to == from + 1 {
      return if from == 50 { 100 } else { 0 }
    }

    if from % 2 == 0 { 3 } else { -3 }
  })

  expect estimate_for(cell) == [100]
}
