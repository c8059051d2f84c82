// Measures every grid from an area of stable ground.
import ./header { Area }
import ./median
import ./network { Change }

// An area, and each grid's offset, which is none if the grid has no value there.
pub data Reference { area: Area, offsets: List<Change?> }

// The values that the rules judge a cell by, given those that were measured there.
pub fn values_from(reference: Reference?, measured: [Change?]) -> List<Change?> {
  claim if reference is none { result == measured }
  claim if reference is some(used) {
    result.size == measured.size
      and every grid, entry in result { is_relative(entry, measured[grid], used.offsets[grid]) }
  }

  some(Reference { offsets, .. }) = reference else return copy measured
  List.filled_by(measured.size, grid => relative(measured[grid], offsets[grid]))
}

fn relative(value: Change?, offset: Change?) -> Change? { Change.of(Int(try value) - (try offset)) }

spec fn is_relative(entry: Change?, measured: Change?, offset: Change?) -> Bool {
  (some(value), some(amount)) = (measured, offset) else return entry is none
  if (Int(value) - amount).abs() > 2_147_483_647 {
    entry is none
  } else {
    entry is some(found) and found == value - amount
  }
}

// Adding one amount to a grid's values, in the area and outside it, changes nothing that the rules
// are given.
pub proof fn added_amount_cancels(
  in_area: [Change],
  moved: [Change],
  amount: Int,
  step: Int,
  offset: Change,
  moved_offset: Change,
) {
  require median.are_moved(moved, in_area, amount)
  require median.is_median(offset, in_area, step), median.is_median(moved_offset, moved, step)

  claim every value: Change, moved_value: Change {
    if moved_value == value + amount {
      relative(moved_value, moved_offset) == relative(value, offset)
    }
  }

  median.moves_with_the_values(in_area, moved, amount, step)
}

// What `--reference` was given: an area, or none.
pub data Choice { area: Area? }

pub Choice is Shown {
  fn text(self) -> Text {
    area = @area else return "none"
    "{area.top}-{area.bottom()},{area.left}-{area.right()}"
  }
}

pub Choice is FromText {
  misfit = "must be none, or rows and columns from first to last, as in 35-39,0-4 or 3,0"

  fn read(text: Str) -> Choice? {
    if text == "none" { return Choice { area: none } }
    (first, second) = text.cut(',')
    (top, rows) = try read_range(first)
    (left, columns) = try read_range(try second)
    Choice { area: Area { top, left, rows, columns } }
  }
}

// Returns where a range such as `35-39` or `3` starts, and its size.
fn read_range(text: Str) -> (Int, Int)? {
  (start, end) = text.cut('-')
  first = try start.parse_digits(10)
  last = try (end else start).parse_digits(10)
  if first > last { return none }
  (try Int.of(first), try (try Int.of(last - first)).checked_add(1))
}
