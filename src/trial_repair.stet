// Works out the trial repair of a cell: it fits a height to each date, and would change each grid
// that's over half a step from those. It's a guess, so it's never applied, but it has three uses:
// - Its size shows how many wrong grids are enough to account for the loops (evidence.stet).
// - The grids that it changes are doubted (trust.stet).
// - Their dates mark where the sound stretches end (stretch.stet).
part lemmas/trial_repair

import ./closure { OpenLoop, Scale }
import ./network { Change, Leg, Network, true_change }

// Returns some grids without which the rest agree to within half a step. It looks for few of them,
// but may not find the fewest.
pub fn grids_to_change(
  network: Network,
  scale: Scale,
  values: [Change?],
  open: [OpenLoop],
) -> List<Size> {
  // Even if no open loop was found, it leaves none that's off by whole steps.
  claim every truth: Truth {
    if open.is_empty() and truth.unit == scale.step and truth.explains(network, values) {
      any fit: Fit {
        every grid in 0..network.pairs.size { result.has(grid) or fit.gives(grid, network, values) }
      }
    }
  }

  // With any noise, the rest are near one set of heights. Unless a loop is far off, those are
  // chained.
  claim any fit: Fit {
    (every grid in 0..network.pairs.size {
      result.has(grid) or fit.is_near(grid, network, scale, values)
    })
      and if every each in open {
        2 * closure.total(each.grid, each.detour, values).abs() <= scale.step
      } {
        fit.is_chained(network, values)
      }
  }

  // It finds no fault with exact grids.
  claim every truth: Truth {
    if open.is_empty() and truth.unit == 0 and truth.explains(network, values) { result.is_empty() }
  }

  far_off = open.filter(each => is_far(scale, closure.misclosure(each.grid, each.detour, values)))

  // A cell has more loops than were found, so even if none of those is open, only heights can show
  // that the grids agree.
  heights = fit_heights(network, values, spared_grids(values, far_off))
  spec fit = Fit { heights }
  prove if far_off.is_empty() { fit.is_chained(network, values) } by {
    fit.chains_fix_it(network, values)
  }

  var grids = List<Size>()
  for grid, pair in network.pairs {
    invariant every truth: Truth {
      if open.is_empty() and truth.unit == scale.step and truth.explains(network, values) {
        every done in 0..grid { grids.has(done) or fit.gives(done, network, values) }
      }
    }

    invariant every done in 0..grid { grids.has(done) or fit.is_near(done, network, scale, values) }

    value = values[grid] else continue
    prove every truth: Truth {
      if open.is_empty() and truth.explains(network, values) {
        misfit = heights[pair.to] - heights[pair.from] - value
        misfit == 0 or (truth.unit > 0 and misfit.abs() >= truth.unit)
      }
    } by {
      truth.misfit_is_whole(pair.from, pair.to, heights[pair.from], heights[pair.to], value)
    }

    if is_far(scale, heights[pair.to] - heights[pair.from] - value) { grids.push(grid) }
  }

  grids
}

// Whether one set of heights is found to fit every grid, in a cell whose loops all close.
pub spec fn changes_nothing(network: Network, scale: Scale, values: [Change?]) -> Bool {
  grids_to_change(network, scale, values, []) returns _
    and grids_to_change(network, scale, values, []).is_empty()
}

// A height for each date. Any loop totals zero if these give the value of each grid on it.
pub spec data Fit { heights: List<Int> }

pub spec fn Fit.gives(self, grid: Int, network: Network, values: [Change?]) -> Bool {
  pair = network.pairs.get(grid) else return false
  if 0 <= grid < values.size and values[grid] is some(value) {
    value == true_change(@heights, pair.from, pair.to)
  }
}

pub spec fn Fit.is_near(
  self,
  grid: Int,
  network: Network,
  scale: Scale,
  values: [Change?],
) -> Bool {
  pair = network.pairs.get(grid) else return false
  if 0 <= grid < values.size and values[grid] is some(value) {
    2 * (value - true_change(@heights, pair.from, pair.to)).abs() <= scale.step
  }
}

// Whether the grids that these heights give exactly are enough to fix the change across every
// other. Then a grid's misfit is the whole total around a loop, and no step can be spread over
// several.
pub spec fn Fit.is_chained(self, network: Network, values: [Change?]) -> Bool {
  every other: Fit {
    if every grid in 0..network.pairs.size {
      if @gives(grid, network, values) { other.gives(grid, network, values) }
    } {
      every grid, pair in network.pairs {
        if grid < values.size and values[grid] is not none {
          true_change(other.heights, pair.from, pair.to)
            == true_change(@heights, pair.from, pair.to)
        }
      }
    }
  }
}

// The real height on each date, and a unit that all errors are multiples of, which is 0 if there
// are none.
pub spec data Truth { ground: List<Int>, unit: Int }

pub spec fn Truth.explains(self, network: Network, values: [Change?]) -> Bool {
  every grid, pair in network.pairs {
    if grid < values.size and values[grid] is some(value) {
      @reduce(value - true_change(@ground, pair.from, pair.to)) == 0
    }
  }
}

spec fn Truth.reduce(self, error: Int) -> Int {
  if @unit > 0 { error.floor_mod(@unit) } else { error }
}

fn is_far(scale: Scale, amount: Int) -> Bool { 2 * amount.abs() > scale.step }

// Leaves out grids until each loop has lost one, and returns whether each is still in. Short loops
// weigh the most, since they have the fewest grids to blame.
fn spared_grids(values: [Change?], open: [OpenLoop]) -> List<Bool> {
  claim if open.is_empty() { result == values.map(value => value is not none) }

  var is_spared = values.map(value => value is not none), left = open.map(each => each.grids())
  while not left.is_empty() {
    var weights = List.filled(values.size, 0.0)
    for grids in left {
      for grid in grids { weights[grid] += 1.0 / F64(grids.size * grids.size) }
    }

    worst = weights.find_max_by(weight => weight) else panic("a loop has grids")
    is_spared[worst] = false
    left.retain(grids => not grids.has(worst))
  }

  is_spared
}

// Puts each date at the median of what its neighbors say, so that noise doesn't build up along one
// chain of grids and then look like a step beside another.
fn fit_heights(network: Network, values: [Change?], is_spared: [Bool]) -> List<Int> {
  claim every truth: Truth {
    if truth.explains_chains(result, result.map(_ => true), network, values) {
      every grid, pair in network.pairs {
        if is_spared.get(grid) == true {
          truth.offset(pair.from, result.get(pair.from) else 0)
            == truth.offset(pair.to, result.get(pair.to) else 0)
        }
      }
    }
  }

  var heights = List.filled(network.date_count(), 0), is_placed = List.filled(heights.size, false)
  var queue = Deque<Size>(), estimates = List<Int>()
  for first in 0..heights.size {
    queue.push_back(first)
    while queue.pop_front() is some(date) {
      invariant is_placed[first] or queue.has(first)
      invariant are_waiting(queue, first, is_placed, network, is_spared)
      invariant are_true(heights, first, is_placed, network, values, is_spared)

      if is_placed[date] { continue }
      spec before = queue
      spec legs = network.legs_from[date]
      estimates.clear()
      for i, leg in network.legs_from[date] {
        invariant every next in before { queue.has(next) }
        invariant every next in queue {
          before.has(next)
            or any each in legs { each.to == next and is_spared.get(each.grid) == true }
        }

        invariant every done in legs[..i] {
          if is_spared.get(done.grid) == true {
            if is_placed[done.to] { estimates.size > 0 } else { queue.has(done.to) }
          }
        }

        invariant every each in estimates {
          any done in legs { leg_gives(done, each, heights, is_placed, values, is_spared) }
        }

        if not is_spared[leg.grid] { continue }
        if is_placed[leg.to] {
          estimates.push(heights[leg.to] - leg.change(values))
        } else {
          queue.push_back(leg.to)
        }
      }

      estimates.sort()
      spec (old_heights, was_placed) = (heights, is_placed)
      if not estimates.is_empty() { heights[date] = estimates[estimates.size / 2] }
      is_placed[date] = true
      prove every truth: Truth {
        if truth.explains_chains(heights, is_placed, network, values) {
          truth.explains_chains(old_heights, was_placed, network, values)
        }
      }

      prove every leg in legs {
        every truth: Truth {
          if leg_gives(leg, heights[date], old_heights, was_placed, values, is_spared)
              and truth.explains_chains(heights, is_placed, network, values) {
            truth.offset(date, heights[date]) == truth.offset(leg.to, heights[leg.to])
          }
        }
      } by {
        truth.offset_carries(leg, heights, is_placed, network, values)
      }

      prove every truth: Truth {
        if truth.explains_chains(heights, is_placed, network, values) {
          truth.offset(date, heights[date]) == truth.offset(first, 0)
        }
      }
    }
  }

  heights
}
