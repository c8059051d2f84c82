// Small networks and cells for the other tests.
import ./closure { Scale }
import ./loops { Loops }
import ./network { Change, Network, Pair }

pub const scale = Scale { step: 100, tolerance: 10 }

pub data Sample { network: Network, values: List<Change?> }

// Makes a cell from each grid's first date, second date and value.
pub fn sample(grids: [(Int, Int, Int?)]) -> Sample {
  date_count = 1 + (grids.map(grid => grid.1).max() else 0)
  Sample {
    network: Network(date_count, grids.map(grid => Pair { from: u32(grid.0), to: u32(grid.1) })),
    values: grids.map(grid => grid.2.map(value => Change(value))),
  }
}

pub fn Sample.loops(self) -> Loops { Loops(@network, @values.map(value => value is not none)) }

// What a grid of a generated cell is like.
pub table Flaw | error: Int? {
  exact        | 0
  noisy        | 1
  gap          | none
  step_up      | 100
  step_down    | -100
  two_steps    | 199
  blunder      | 40
}

// A generated cell has six dates, and a grid for each of their 15 pairs.
pub type Flaws = [Flaw; 15]

pub const true_heights = [0, -31, -170, -164, -395, -523]

pub fn flawed(flaws: Flaws) -> Sample {
  var grids = List<(Int, Int, Int?)>()
  for from in 0..6 {
    for to in from + 1..6 {
      change = true_heights[to] - true_heights[from]
      grids.push((from, to, flaws[grids.size].error.map(error => change + error)))
    }
  }

  sample(grids)
}

// Labels each date with the earliest one that the chosen grids join it to, the slow way.
pub fn earliest_joined(network: Network, is_chosen: [Bool]) -> List<Int> {
  var labels = List.filled_by(network.date_count(), date => date)
  for _ in 0..labels.size {
    for grid, pair in network.pairs {
      if not is_chosen[grid] { continue }
      earliest = min(labels[pair.from], labels[pair.to])
      labels[pair.from] = earliest
      labels[pair.to] = earliest
    }
  }

  labels
}
