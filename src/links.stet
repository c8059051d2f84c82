// A quick search for short detours, which goes a whole set of dates at a time.
//
// Of the shortest routes, it takes the one with the earliest dates. So does the plain search in
// loops.stet, since a stack's grids are sorted.
import bitset { BitSet }
import ./loops { Detour }
import ./network { Leg, Network }

// Longer detours are left to the plain search, which is the quicker one over a long way.
const max_legs = 8

// The dates that one cell's values join.
pub type Links {
  neighbors: List<BitSet>,  // for each date
  grids: List<List<u32>>,  // by the earlier date, and then the number of dates that are skipped
  rings: List<BitSet> = List.filled(max_legs, BitSet()),  // dates by their distance from the goal
  seen: BitSet = BitSet(),
}

pub fn Links.new(network: Network, has_value: [Bool]) -> Links {
  var links = Links {
    neighbors: List.filled(network.date_count(), BitSet()),
    grids: List.filled(network.date_count(), List<u32>()),
  }

  for grid, pair in network.pairs {
    if not has_value[grid] { continue }
    links.join(pair.from, pair.to)
    edit later = links.grids[pair.from]
    later.grow_to(Int(pair.to - pair.from), 0)
    later[pair.to - pair.from - 1] = u32(grid)
  }

  links
}

fn Links.join(edit self, one: u32, other: u32) {
  @neighbors[one].add(other)
  @neighbors[other].add(one)
}

fn Links.cut(edit self, one: u32, other: u32) {
  @neighbors[one].remove(other)
  @neighbors[other].remove(one)
}

// Writes the first detours of the grid between these dates over the old ones, to reuse their
// memory.
pub fn Links.find_short_detours(edit self, from: u32, to: u32, edit detours: List<Detour>) {
  @cut(from, to)
  var count = 0
  while @spread(from, to) is some(length) {
    if count == detours.size { detours.push(Detour { legs: [] }) }
    @take_route(from, length, edit detours[count].legs)
    count += 1
  }

  detours.truncate(count)
  @join(from, to)
  for detour in detours {
    for leg in detour.legs { @join(leg.from, leg.to) }
  }
}

// Fills the rings around the goal until one is next to the start. Returns how many that took.
fn Links.spread(edit self, start: u32, goal: u32) -> Int? {
  if @neighbors[start].is_empty() { return none }
  @rings[0].clear()
  @rings[0].add(goal)
  @seen.clear()
  for length in 1..max_legs {
    @seen.add_all(@rings[length - 1])
    @rings.edit_two(length - 1, length, (inner, outer) => {
      outer.clear()
      for date in inner.iter() { outer.add_all(@neighbors[date]) }
      outer.remove_all(@seen)
    })

    if @rings[length].has_any(@neighbors[start]) { return length + 1 }
  }

  none
}

// Follows the rings inward, and cuts each link that it uses.
fn Links.take_route(edit self, start: u32, length: Int, edit legs: List<Leg>) {
  legs.clear()
  var from = start
  for ring in reverse 0..length {
    to = first_shared(@neighbors[from], @rings[ring])
    grid = if from < to { @grids[from][to - from - 1] } else { @grids[to][from - to - 1] }
    legs.push(Leg { grid, from, to })
    @cut(from, to)
    from = to
  }
}

fn first_shared(one: BitSet, other: BitSet) -> u32 {
  (words, others) = (one.key(), other.key())
  for i in 0..min(words.size, others.size) {
    both = words[i] & others[i]
    if both != 0 { return u32(64 * i + both.trailing_zeros()) }
  }

  panic("each date in a ring is next to the ring inside it")
}
