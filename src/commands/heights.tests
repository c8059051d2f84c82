// The heights that `history` writes.
import time { Date }
import server/scenarios { read_file, run_command }
import ../layout { Form }
import ../main { with_stack }
import ../samples { sample_over, year_pairs }
import ./inputs { Input, date_text, example, grids_text }

// The four long grids are a step too high, and in each cell two grids have 8 mm of noise.
const noisy_text = """
  grid 2026-01-05 2026-01-17
  -11 -3
  grid 2026-01-05 2026-03-18
  10 10
  grid 2026-01-17 2026-01-29
  -3 -3
  grid 2026-01-29 2026-02-10
  -3 -3
  grid 2026-01-29 2026-04-11
  10 10
  grid 2026-02-10 2026-02-22
  -3 -3
  grid 2026-02-22 2026-03-06
  -3 -3
  grid 2026-02-22 2026-05-05
  10 10
  grid 2026-03-06 2026-03-18
  -3 -3
  grid 2026-03-18 2026-03-30
  -3 5
  grid 2026-03-18 2026-05-29
  10 10
  grid 2026-03-30 2026-04-11
  -3 -3
  grid 2026-04-11 2026-04-23
  -3 -3
  grid 2026-04-23 2026-05-05
  -3 -3
  grid 2026-05-05 2026-05-17
  -3 5
  grid 2026-05-17 2026-05-29
  5 -3
  """

test "history starts again where no grid crosses a gap" with scenarios {
  with_stack(example, () => {
    expect run_command("history stack --row 3 --column 0").stdout == """
      row,column,date,since,height_mm,checked
      3,0,2026-01-05,2026-01-05,0.000,yes
      3,0,2026-02-22,2026-01-05,-5.700,no
      3,0,2026-04-11,2026-04-11,0.000,yes
      3,0,2026-05-29,2026-04-11,-5.500,yes
      3,0,2026-07-16,2026-04-11,-11.400,yes

      """
  })
}

test "history has every cell and date in order, however the tiles are cut" with scenarios {
  with_stack(example, () => {
    var expected = copy Form.heights.heading
    for cell in 0..24 {
      one = run_command("history stack --row {cell / 6} --column {cell % 6}").stdout
      expected.add(one.trim_prefix(Form.heights.heading))
    }

    expect expected.lines().size == 1 + 24 * 5
    for tile in [1, 3, 32] {
      _ = run_command("pack text by{tile} --step 27.733 --tile {tile}")
      expect run_command("history by{tile} --out csv").exit_code == 0
      expect read_file("csv") == expected
    }
  })
}

test "history goes around a wrong grid until its correction is stored" with scenarios {
  with_stack(example, () => {
    before = run_command("history stack --row 1 --column 1")
    expect before.stdout.contains("2026-04-11,2026-01-05,-18.800,yes")  // -9.5 and then -9.3
    expect before.stderr.contains("hasn't been corrected")
    _ = run_command("correct stack")
    after = run_command("history stack --row 1 --column 1")
    expect after.stdout.contains("2026-04-11,2026-01-05,-19.733,yes")  // 8.0, less a step
    expect after.stderr == ""
  })
}

// Three years of dates, each joined to the next three and to the one a year later. The ground sinks
// so fast that in one cell every year-long grid has lost a step, which no short loop shows.
test "a step in all of the year-long grids is noticed, and isn't chained" with scenarios {
  pairs = year_pairs(90, 3, 30, _ => true)
  cells = [0, 100].map(lost => {
    sample_over(pairs, (from, to) => -10 * (to - from) + if to - from == 30 { lost } else { 0 })
  })

  with_stack(Input { text: grids_text(cells[..], 2), options: "--step 0.1" }, () => {
    expect run_command("correct stack").exit_code == 0
    expect run_command("history stack --row 0 --column 0").stdout
      .ends_with("{date_text(89)},{date_text(0)},-0.890,yes\n")
    expect run_command("history stack --row 0 --column 1").stdout.ends_with("{date_text(89)},,,\n")
    outcome = run_command("check stack")
    expect outcome.exit_code == 1 and outcome.stdout.contains("324 confirmed, 324 doubtful")
  })
}

test "a step in all of the long grids isn't chained where noise has opened a loop" with scenarios {
  column = each(0, 1)
  with_stack(Input { text: noisy_text, options: "--step 28" }, () => {
    var blank = copy Form.heights.heading
    for date in 0..13 {
      blank.add("0,{column},{Date.from_day_number(20_458 + 12 * date)},,,\n")
    }

    outcome = run_command("history stack --row 0 --column {column}")
    expect outcome.exit_code == 0 and outcome.stdout == blank
  })
}
