// A slow search for every simplest repair of a cell, which the rules are compared with. It knows
// nothing of detours or noise, and is told how many steps each grid is off by.
import ./network { Network }
import ./samples { Flaw, Flaws, flawed }

// The ways to close every loop by changing the fewest grids, as the steps that each grid needs.
// A grid with no value has none for its error.
pub fn simplest_repairs(network: Network, errors: [Int?]) -> List<List<Int>> {
  var repairs = List<List<Int>>(), allowed = 0
  while repairs.is_empty() {
    repairs = repairs_within(allowed, network, errors, changed: [], kept: [])
    allowed += 1
  }

  repairs
}

// Whether the errors cancel around every loop that there is.
pub fn every_loop_closes(network: Network, errors: [Int?]) -> Bool {
  not repairs_within(0, network, errors, changed: [], kept: []).is_empty()
}

// Some grid of an open loop has to change, so this tries each of them.
fn repairs_within(
  allowed: Int,
  network: Network,
  errors: [Int?],
  changed: [Int],
  take kept: List<Int>,
) -> List<List<Int>> {
  chains = chains_avoiding(changed, network, errors)
  var repair = List.filled(errors.size, 0), open = List<List<Int>>()
  for grid, pair in network.pairs {
    error = errors[grid] else continue
    (from, to) = (chains[pair.from], chains[pair.to])
    repair[grid] = to.error - from.error - error
    if repair[grid] == 0 or changed.has(grid) { continue }
    around = (from.grids + to.grids).filter(each => from.grids.has(each) != to.grids.has(each))
    open.push((around + [grid]).filter(each => not kept.has(each)))
  }

  choices = open.min_by(grids => grids.size) else return [repair]
  if changed.size == allowed { return [] }
  var repairs = List<List<Int>>()
  for grid in choices {
    repairs.append(repairs_within(allowed, network, errors, changed + [grid], copy kept))
    kept.push(grid)
  }

  repairs
}

// The grids that lead to a date from the earliest that it's joined to, and their total error.
data Chain { grids: List<Int> = [], error: Int = 0 }

fn chains_avoiding(changed: [Int], network: Network, errors: [Int?]) -> Map<Int, Chain> {
  var chains = Map<Int, Chain>(), queue = Deque<Int>()
  for first in 0..network.date_count() {
    if chains.has(first) { continue }
    chains[first] = Chain {}
    queue.push_back(first)
    while queue.pop_front() is some(date) {
      for leg in network.legs_from[date] {
        error = errors[leg.grid] else continue
        if chains.has(leg.to) or changed.has(leg.grid) { continue }
        chains[leg.to] = Chain {
          grids: chains[date].grids + [leg.grid],
          error: chains[date].error + if leg.from < leg.to { error } else { -error },
        }

        queue.push_back(leg.to)
      }
    }
  }

  chains
}

// A plainer search still, for six dates, which tries moving each of them by up to two steps.
fn repairs_by_moving_dates(flaws: Flaws) -> List<List<Int>> {
  pairs = flawed(flaws).network.pairs
  var repairs = List<List<Int>>(), fewest = 15
  for n in 0..3125 {
    moves = [2, n % 5, n / 5 % 5, n / 25 % 5, n / 125 % 5, n / 625]
    var repair = [0; 15], changed = 0
    for grid, pair in pairs {
      error = flaws[grid].error else continue
      repair[grid] = moves[pair.to] - moves[pair.from] - error / 100
      if repair[grid] != 0 { changed += 1 }
      if changed > fewest { break }
    }

    if changed < fewest { repairs.clear() }
    fewest = min(fewest, changed)
    if changed == fewest { repairs.push(repair[..]) }
  }

  repairs
}

// Four gaps leave the dates joined, and two wrong grids move none of them by more than two steps.
test "the search finds the same repairs as moving every date does" (
  gaps: [u8; 4],
  wrong: [(u8, Bool); 2],
) {
  var flaws = [Flaw.exact; 15]
  for grid in gaps { flaws[grid % 15] = :gap }
  for (grid, is_up) in wrong {
    flaws[grid % 15] = if is_up { :step_up } else { :step_down }
  }

  errors = flaws.map(flaw => flaw.error.map(error => error / 100))
  expect simplest_repairs(flawed(flaws).network, errors).sorted()
    == repairs_by_moving_dates(flaws).sorted()
}
