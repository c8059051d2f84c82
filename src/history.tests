import ./corrections
import ./samples { Flaw, Flaws, Sample, earliest_joined, flawed, sample, scale, true_heights }

// Each date's base date and height, with a question mark if it's unchecked.
fn history_of(cell: Sample) -> List<Text> {
  chain(cell.network, cell.values, trust.assess(cell.network, cell.loops(), scale, cell.values))
    .map(entry => {
      height = entry else return "none"
      "{height.since}: {height.micrometers}{if height.is_checked { "" } else { "?" }}"
    })
}

test "a chain may run backward in time" {
  expect history_of(sample([(0, 2, -50), (1, 2, -20)])) == ["0: 0", "0: -30?", "0: -50?"]
}

test "two sets of dates stay apart, even when they alternate" {
  cell = sample([(0, 2, -50), (1, 2, none), (1, 3, -7), (3, 4, none)])
  expect history_of(cell) == ["0: 0", "1: 0", "0: -50?", "1: -7?", "none"]
}

test "doubtful grids join nothing" {
  cell = sample([(0, 1, 100), (0, 2, 0), (1, 2, 0), (2, 3, -5)])
  expect history_of(cell) == ["none", "none", "2: 0", "2: -5?"]
}

test "every height beyond an unchecked grid is unchecked" {
  cell = sample([(0, 1, 1), (0, 2, 2), (1, 2, 1), (2, 3, 1), (3, 4, 1), (3, 5, 2), (4, 5, 1)])
  expect history_of(cell) == ["0: 0", "0: 1", "0: 2", "0: 3?", "0: 4?", "0: 5?"]
}

test "one bad grid of any kind leaves the true history" {
  var flaws = [Flaw.exact; 15]
  flaws[each(0..15)] = each(Flaw.gap, Flaw.step_down, Flaw.blunder)
  cell = flawed(flaws)
  found = corrections.find(cell.network, cell.loops(), scale, cell.values)
  corrected = Sample { ..cell, values: corrections.apply(scale, cell.values, found) }
  expected = true_heights.map(height => "0: {height}")
  expect history_of(cell) == expected and history_of(corrected) == expected
}

test "dates are joined exactly when trusted grids chain them" (flaws: Flaws) {
  cell = flawed(flaws)
  standings = trust.assess(cell.network, cell.loops(), scale, cell.values)
  labels = earliest_joined(cell.network, standings.map(standing => standing.is_trusted))
  for date, height in chain(cell.network, cell.values, standings) {
    is_alone = labels.count(label => label == labels[date]) == 1
    expect if is_alone { height is none } else { height?.since == labels[date] }
  }
}
