// Gathers findings about single cells into patches: cells of one grid that share a side and a
// verdict.
import graph { UnionFind }

pub type Verdict = needs(steps: Int) | doubtful

pub data Finding { row: Int, column: Int, grid: Size, verdict: Verdict }

// The bounds are inclusive.
pub data Patch {
  grid: Size,
  verdict: Verdict,
  top: Int,
  bottom: Int,
  left: Int,
  right: Int,
  cells: Int,
}

pub type Finder {
  parts: List<Patch> = [],  // Several may turn out to be one patch, as the arms of a U do.
  joined: UnionFind = UnionFind(),
  row: Int = 0,
  parts_in_row: Map<Spot, Size> = Map(),
  parts_above: Map<Spot, Size> = Map(),
}

data Spot { grid: Size, verdict: Verdict, column: Int }

pub fn Finder.new() -> Finder { Finder {} }

// Findings have to come row by row, from left to right.
pub fn Finder.add(edit self, finding: Finding) {
  Finding { row, column, grid, verdict } = finding
  if row != @row {
    swap(edit @parts_above, edit @parts_in_row)
    @parts_in_row.clear()
    if row != @row + 1 { @parts_above.clear() }
    @row = row
  }

  cell = Patch { grid, verdict, top: row, bottom: row, left: column, right: column, cells: 1 }
  spot = Spot { grid, verdict, column }
  above = @parts_above.get(spot)
  beside = @parts_in_row.get(Spot { ..spot, column: column - 1 })
  part = beside else above else @parts.size
  if part == @parts.size { @parts.push(cell) } else { @parts[part].absorb(cell) }
  if above is some(other) { _ = @joined.union(part, other) }
  @parts_in_row[spot] = part
}

// Returns the patches in the order of their grids, and then of their first cells.
pub fn Finder.patches(self) -> List<Patch> {
  var whole = Map<Size, Patch>()
  for part, label in @joined.labels(@parts.size) {
    if edit whole.get(label) is some(patch) {
      patch.absorb(@parts[part])
    } else {
      whole[label] = @parts[part]
    }
  }

  whole.values().sorted_by(patch => patch.grid)
}

fn Patch.absorb(edit self, other: Patch) {
  @top = min(@top, other.top)
  @bottom = max(@bottom, other.bottom)
  @left = min(@left, other.left)
  @right = max(@right, other.right)
  @cells += other.cells
}
