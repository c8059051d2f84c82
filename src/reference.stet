// Measures every grid from an area of stable ground.
import ./header { Area }
import ./network { Change }

// An area, and each grid's offset, which is none if the grid has no value there.
pub data Reference { area: Area, offsets: List<Change?> }

// The values that the rules judge a cell by, given those that were measured there.
pub fn values_from(reference: Reference?, measured: [Change?]) -> List<Change?> {
  some(Reference { offsets, .. }) = reference else return copy measured
  List.filled_by(measured.size, grid => relative(measured[grid], offsets[grid]))
}

fn relative(value: Change?, offset: Change?) -> Change? { Change.of(Int(try value) - (try offset)) }

// What `--reference` was given: an area, or none.
pub data Choice { area: Area? }

pub Choice is Shown {
  fn text(self) -> Text {
    area = @area else return "none"
    "{area.top}-{area.bottom()},{area.left}-{area.right()}"
  }
}

pub Choice is FromText {
  misfit = "must be none, or rows and columns from first to last, as in 35-39,0-4 or 3,0"

  fn read(text: Str) -> Choice? {
    if text == "none" { return Choice { area: none } }
    (first, second) = text.cut(',')
    (top, rows) = try read_range(first)
    (left, columns) = try read_range(try second)
    Choice { area: Area { top, left, rows, columns } }
  }
}

// Returns where a range such as `35-39` or `3` starts, and its size.
fn read_range(text: Str) -> (Int, Int)? {
  (start, end) = text.cut('-')
  first = try start.parse_digits(10)
  last = try (end else start).parse_digits(10)
  if first > last { return none }
  (try Int.of(first), try (try Int.of(last - first)).checked_add(1))
}
