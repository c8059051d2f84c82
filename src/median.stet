// Finds the median of values that are too many to hold, by going over them a few times. Each pass
// counts them into buckets, and the next looks only inside the bucket that has the middle one.
import ./network { Change }

const bucket_count = 256
const grids_per_task = 32  // A cell's values lie together, so a task takes a run of them.

// The width of a bucket in each pass. The first pass covers every Change.
const width_bits: List<WidthBits> = [24, 16, 8, 0]

type WidthBits = Int where 0 <= it <= 24

// The values weren't the same in every pass.
pub data Unsteady {}

// Returns each grid's median, or none if it has no value. `each_batch` has to visit the same cells
// whenever it's called, each with a value for every grid.
pub fn of_grids<E>(
  grid_count: Size,
  step: Change,
  each_batch: fn(fn([List<Change?>])) fails E,
) -> List<Change?> {
  var tallies = List.filled(grid_count, Tally.new(i32.min_value(), i32.min_value(), width_bits[0]))
  for pass, bits in width_bits {
    if pass > 0 {
      for edit tally in tallies { tally = tally.narrowed(bits) }
    }

    each_batch(cells => tallies.parallel_chunks(grids_per_task, (first, edit part) => {
      for cell in cells {
        for i, edit tally in part {
          if cell[first + i] is some(value) { tally.add(value) }
        }
      }
    }))
  }

  tallies.map(tally => tally.median(step))
}

// One pass over a grid's values. With an odd count, both searches are for the same one.
type Tally { count: Int, lower: Buckets, upper: Buckets }
  claim @lower.seen == @upper.seen and @count == @lower.seen.size

fn Tally.new(lower_start: Int, upper_start: Int, bits: WidthBits) -> Tally {
  claim result.lower.seen.is_empty()

  Tally { count: 0, lower: Buckets(lower_start, bits), upper: Buckets(upper_start, bits) }
}

fn Tally.add(edit self, value: Change) {
  claim @lower.seen == old @lower.seen + [value]

  @count += 1
  @lower.add(value)
  @upper.add(value)
}

// Where the buckets with the middle two values start, or none if there were no values.
fn Tally.middle(self) -> (Int, Int)? {
  if @count == 0 { return none }
  (@lower.start_of((@count - 1) / 2), @upper.start_of(@count / 2))
}

fn Tally.narrowed(self, bits: WidthBits) -> Tally {
  (lower, upper) = @middle() else (@lower.start, @upper.start)
  Tally(lower, upper, bits)
}

// Two values that are over half a step apart may lie on either side of a wrong patch's edge, and
// halfway between them would then be no whole number of steps from either.
fn Tally.median(self, step: Change) -> Change? {
  require @lower.bits == 0 and @upper.bits == 0
  claim if succeeds { (result is none) == @lower.seen.is_empty() }
  claim if succeeds and result is some(found) { is_median(found, @lower.seen, step) }

  (lower, upper) = try @middle()
  prove Middle { lower, upper }.is_of(@lower.seen)
  Change(if 2 * (upper - lower) > step { lower } else { (lower + upper).floor_div(2) })
}

// Counts the values in equal ranges from `start` on, and those below it. The answer comes from the
// last pass alone, whose ranges hold one value each, so the claims are about that one.
type Buckets {
  start: Int,
  bits: WidthBits,
  below: Int,
  counts: List<Int>,
  seen: ProofOnly<List<Change>> = proof_only([]),
}
  claim if @bits == 0 {
    @below == count_below(@seen, @start) and every bucket, count in @counts {
      count == count_below(@seen, @start + bucket + 1) - count_below(@seen, @start + bucket)
    }
  }
  claim @counts.size == bucket_count

fn Buckets.new(start: Int, bits: WidthBits) -> Buckets {
  Buckets { start, bits, below: 0, counts: List.filled(bucket_count, 0) }
}

fn Buckets.add(edit self, value: Change) {
  bucket = (value - @start) >> @bits
  if bucket < 0 { @below += 1 } else if bucket < bucket_count { @counts[bucket] += 1 }
  @seen = proof_only(@seen + [value])
}

// The start of the bucket with the value that `rank` others come before.
fn Buckets.start_of(self, rank: Int) -> Int {
  claim if succeeds and @bits == 0 { has_rank(result, rank, @seen) }

  var before = @below
  for bucket, count in @counts {
    invariant if @bits == 0 { before == count_below(@seen, @start + bucket) }

    if before <= rank < before + count { return @start + (bucket << @bits) }
    before += count
  }

  fail Unsteady {}
}

spec fn count_below(values: [Change], limit: Int) -> Int { values.count(value => value < limit) }

// Whether the value would be at this position if the values were sorted.
spec fn has_rank(value: Int, rank: Int, values: [Change]) -> Bool {
  count_below(values, value) <= rank < count_below(values, value + 1)
}

spec data Middle { lower: Int, upper: Int }

spec fn Middle.is_of(self, values: [Change]) -> Bool {
  has_rank(@lower, (values.size - 1) / 2, values) and has_rank(@upper, values.size / 2, values)
}

spec fn Middle.gives(self, median: Int, step: Int) -> Bool {
  if 2 * (@upper - @lower) > step {
    median == @lower
  } else {
    0 <= @lower + @upper - 2 * median <= 1
  }
}

pub spec fn is_median(median: Int, values: [Change], step: Int) -> Bool {
  any middle: Middle { middle.is_of(values) and middle.gives(median, step) }
}

pub spec fn are_moved(moved: [Change], values: [Change], amount: Int) -> Bool {
  moved.size == values.size and every i, value in values { moved[i] == value + amount }
}

// Adding one amount to every value adds just that amount to the median.
pub proof fn moves_with_the_values(values: [Change], moved: [Change], amount: Int, step: Int) {
  require are_moved(moved, values, amount)

  claim every before: Int, after: Int {
    if is_median(before, values, step) and is_median(after, moved, step) {
      after == before + amount
    }
  }

  prove every low: Int, high: Int {
    if low + amount <= high { count_below(values, low) <= count_below(moved, high) }
      and if low + amount >= high { count_below(values, low) >= count_below(moved, high) }
  }
}
