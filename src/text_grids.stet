// Reads grids that are written as text: a line `grid FROM TO`, and then a line of millimeters for
// each row, with `nan` where nothing was measured.
import time { Date }
import ./closure { Scale }
import ./encoding
import ./header { Extent, Grid, Header }
import ./millimeters { Millimeters }
import ./network { Change }

pub table Problem | message: Str {
  no_grid         | "expected a line such as: grid 2026-01-05 2026-01-17"
  bad_order       | "a grid's first date has to be the earlier one"
  repeated        | "there's already a grid for these dates"
  bad_value       | "expected millimeters with at most three decimals, or nan"
  too_large       | "a change can't be more than 2147483.647 mm"
  wrong_width     | "this row isn't as long as the first one"
  no_rows         | "this grid has no rows"
  wrong_height    | "this grid doesn't have the same number of rows as the first one"
}

pub data Mistake { line: Int, problem: Problem }

pub type Reader {
  grids: Map<Grid, List<Change?>> = Map(),
  current: (Grid, Int)? = none,  // the grid that's being read, and the line that began it
  rows: Size? = none,
  columns: Size? = none,
  line: Int = 0,
}

pub fn Reader.new() -> Reader { Reader {} }

pub fn Reader.add_line(edit self, line: [u8]) {
  @line += 1
  var words = line.words().list()
  if words.find("#".bytes) is some(comment) { words.truncate(comment) }
  if words.is_empty() { return }
  if words[0] == "grid".bytes { @start_grid(words[1..]) } else { @add_row(words) }
}

fn Reader.mistake(self, problem: Problem) -> Mistake { Mistake { line: @line, problem } }

fn Reader.start_grid(edit self, words: [[u8]]) {
  @end_grid()
  [some(from), some(to)] = words.map(word => Date.parse(word)) else fail @mistake(:no_grid)
  if from >= to { fail @mistake(:bad_order) }
  grid = Grid { from, to }
  if @grids.has(grid) { fail @mistake(:repeated) }
  @grids[grid] = []
  @current = (grid, @line)
}

fn Reader.add_row(edit self, words: [[u8]]) {
  (grid, _) = @current else fail @mistake(:no_grid)

  // The words after such a one may be meant as a comment, so their count would mislead.
  if words.any(word => word.has('#')) { fail @mistake(:bad_value) }
  if @columns is some(columns) and columns != words.size { fail @mistake(:wrong_width) }
  @columns = words.size
  row = words.map(word => parse_value(word)) catch problem { fail @mistake(problem) }
  @grids[grid].append(row)
}

fn parse_value(word: [u8]) -> Change? {
  if word.equals_no_case_ascii("nan") { return none }
  text = word.utf8() else fail Problem.bad_value
  length = Millimeters.read(text) else fail Problem.bad_value
  change = millimeters.to_change(length) else fail Problem.too_large
  change
}

fn Reader.end_grid(edit self) {
  (grid, line) = @current else return
  if @grids[grid].is_empty() { fail Mistake { line, problem: :no_rows } }
  rows = @grids[grid].size / (@columns else panic("a row has been read"))
  if @rows is some(expected) and rows != expected { fail Mistake { line, problem: :wrong_height } }
  @rows = rows
}

// Returns the stack file for the grids that have been read.
pub fn Reader.pack(edit self, scale: Scale, tile_side: Extent) -> List<u8> {
  @end_grid()
  (some(rows), some(columns)) = (@rows, @columns)
    else fail Mistake { line: @line + 1, problem: :no_grid }
  header = Header { rows, columns, tile_side, scale, grids: @grids.keys().sorted() }
  values = header.grids.map(grid => @grids[grid][..])
  encoding.encode_stack(header, (row, column, grid) => values[grid][row * columns + column])
}
