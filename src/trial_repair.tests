import random
import ./repairs { simplest_repairs }
import ./samples { Sample, read_planted, realistic, run_pairs, sample_over, scale }

fn trial_repair_of(cell: Sample) -> List<Size> {
  open = closure.open_loops(cell.loops(), scale, cell.values)
  grids_to_change(cell.network, scale, cell.values, open)
}

// The proofs that nothing rests on a guess only cover repairs that are no larger than this one.
test "without the grids to change, no loop at all is off by a step" (seed: u32) {
  var rng = random.new(seed)
  planted = realistic(edit rng, 40)
  var errors = copy planted.errors
  for grid in trial_repair_of(planted.cell) { errors[grid] = none }
  expect simplest_repairs(planted.cell.network, errors) == [List.filled(errors.size, 0)]
}

test "one grid may lie on every open loop that was found, and yet not be enough" {
  expect trial_repair_of(read_planted("1-2 1-3 1-4 2-3 2-4 3-4 3-5=1 3-6 4-5 4-6=-1").cell).size
    == 2
}

// Every short loop closes, but the even dates alone drift three steps away from the odd ones.
test "noise that builds up over a long run isn't taken for wrong grids" {
  pairs = run_pairs(102, 2).filter(((from, _)) => from < 100)
  cell = sample_over(pairs, (from, to) => {
    if to == from + 1 {
      return if from == 50 { 100 } else { 0 }
    }

    if from % 2 == 0 { 3 } else { -3 }
  })

  expect trial_repair_of(cell) == [100]
}
