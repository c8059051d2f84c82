// The stacks that the tests of several subjects start from.
import time { Date }
import ../samples { Sample }

// The TEXT of a stack, and the options that it's packed with.
pub data Input { text: Text, options: Text }

const example_text: Str = embed "../../example/pluit.txt"

// Its tiles cut through its patch.
pub const example = Input { text: example_text, options: "--step 27.733 --tile 3" }

// Each grid has an offset of its own. The third is also a step off in two cells.
const offset_text = """
  grid 2022-01-08 2022-01-20
  9 9.4 8
  7 6 5
  grid 2022-01-08 2022-02-01
  -17.5 -17.501 -19.5
  -21.5 -23.5 -25.5
  grid 2022-01-08 2022-02-13
  40 68 37
  34 31 0
  grid 2022-01-20 2022-02-01
  -4 -4 -5
  -6 -7 -8
  grid 2022-01-20 2022-02-13
  12.25 12.25 10.25
  8.25 6.25 4.25
  grid 2022-02-01 2022-02-13
  nan -33 -34
  -35 -36 -37
  grid 2022-02-13 2022-02-25
  nan nan 5
  4 3 2
  """

pub const offset_grids = Input { text: offset_text, options: "--step 28 --tile 1" }

// Generated dates are 12 days apart, from 2020-01-01 on.
pub fn date_text(date: Int) -> Text { "{Date.from_day_number(18_262 + 12 * date)}" }

pub fn length_text(micrometers: Int) -> Text {
  sign = if micrometers < 0 { "-" } else { "" }
  "{sign}{micrometers.abs() / 1000}.{(micrometers.abs() % 1000).zero_pad(3)}"
}

// The text that `pack` reads, for cells that are given row by row.
pub fn grids_text(cells: [Sample], columns: Int) -> Text {
  var text = ""
  for grid, pair in cells[0].network.pairs {
    text.add("grid {date_text(pair.from)} {date_text(pair.to)}\n")
    for row in cells.chunks(columns) {
      words = row.map(cell => cell.values[grid].map(value => length_text(value)) else "nan")
      text.add("{words.join(" ")}\n")
    }
  }

  text
}

// Packs generated cells with the step and the tolerance of `samples.scale`.
pub fn generated(cells: [Sample], columns: Int, tile: Int) -> Input {
  Input { text: grids_text(cells, columns), options: "--step 0.1 --tolerance 0.01 --tile {tile}" }
}
