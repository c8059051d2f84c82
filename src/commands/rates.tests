// The rates that `history --rates` writes.
import random
import time { Date }
import server/scenarios { CommandResult, read_file, run_command, write_file }
import ../corrections
import ../encoding
import ../layout { Form }
import ../main { bytes_of, with_stack }
import ../millimeters { Millimeters }
import ../samples { plant_errors, realistic_pairs, run_pairs, sample_over }
import ./inputs { Input, example, generated, grids_text, length_text }

const rates_text = """
  grid 2022-01-08 2022-01-20
  1.000 -3.000 -4.000 2.000
  nan nan nan -2.000
  grid 2022-01-08 2022-02-01
  2.000 -6.000 -9.500 2.000
  nan nan -7.000 24.000
  grid 2022-01-08 2022-02-13
  3.000 -9.000 15.600 0.000
  nan nan -8.000 nan
  grid 2022-01-20 2022-02-01
  1.000 -3.000 -5.000 0.000
  nan -2.500 nan -2.000
  grid 2022-01-20 2022-02-13
  2.000 -6.000 -8.000 -2.000
  nan nan nan nan
  grid 2022-02-01 2022-02-13
  1.000 -3.000 -3.000 -2.000
  nan nan -1.000 nan
  grid 2022-02-13 2022-03-09
  2.000 nan nan nan
  nan nan -12.000 nan

  """

const rate_grids = Input { text: rates_text, options: "--step 28 --tile 2" }

const uncorrected_rates = """
  row,column,first,last,dates,mm_per_year,checked
  0,0,2022-01-08,2022-03-09,5,30.438,no
  0,1,2022-01-08,2022-02-13,4,-91.313,yes
  0,2,2022-01-08,2022-02-13,4,-126.316,yes
  0,3,2022-01-08,2022-02-13,4,0.000,yes
  1,0,,,,,
  1,1,2022-01-20,2022-02-01,2,-76.094,no
  1,2,2022-01-08,2022-03-09,4,-118.238,no
  1,3,,,,,

  """

const referred_rates = """
  row,column,first,last,dates,mm_per_year,checked
  0,0,2022-01-08,2022-03-09,5,0.000,no
  0,1,2022-01-08,2022-02-13,4,-121.750,yes
  0,2,2022-01-08,2022-02-13,4,-160.406,yes
  0,3,2022-01-08,2022-02-13,4,-30.438,yes
  1,0,,,,,
  1,1,2022-01-20,2022-02-01,2,-106.531,no
  1,2,2022-01-08,2022-03-09,4,-148.675,no
  1,3,,,,,

  """

// One cell's line of rates, worked out the slow way from its lines of heights.
fn rate_from(lines: [Str]) -> Text {
  rows = lines.map(line => line.split(',').list())
  var used = List<List<Str>>()
  for start in rows {
    part = rows.filter(row => row[3] == start[2])
    if part.size > used.size { used = part }
  }

  cell = "{rows[0][0]},{rows[0][1]}"
  if used.size < 2 { return "{cell},,,,,\n" }
  points = used.map(row => {
    date = Date.parse(row[2]) else panic("that's a date")
    height = Millimeters.read(row[4]) else panic("that's a height")
    (date.day_number(), height.units)
  })

  var rise = 0, run = 0
  for (day, height) in points {
    for (other_day, other_height) in points {
      rise += (other_day - day) * (other_height - height) * 36_525
      run += (other_day - day) * (other_day - day) * 100
    }
  }

  rounded = length_text(rise.sign() * ((2 * rise.abs() + run) / (2 * run)))
  checked = if used.any(row => row[5] == "no") { "no" } else { "yes" }
  "{cell},{used[0][2]},{used[used.size - 1][2]},{used.size},{rounded},{checked}\n"
}

// Five years of dates, each joined to the next two. Column 0 has two wrong values in its first
// seven weeks, column 1 has one bad date, and column 2 is sound. Column 3 is column 0, but no grid
// joins its first 30 dates to the rest.
fn five_years_text() -> Text {
  early = Map.of_pairs([((1, 3), 28), ((3, 4), 28)])
  bad_date = Map.of_pairs([((73, 75), -28), ((75, 76), -28), ((75, 77), 56)])
  columns = [(early, false), (bad_date, false), (Map<(Int, Int), Int>(), false), (early, true)]
  cells = columns.map(((errors, is_cut)) => sample_over(run_pairs(150, 2), (from, to) => {
    if is_cut and from < 30 <= to { return none }
    1000 * (from - to + (errors.get((from, to)) else 0))
  }))

  grids_text(cells, 4)
}

test "--rates gives each cell a line, and stores nothing" with scenarios {
  with_stack(rate_grids, () => {
    before = bytes_of("stack")
    remark = "sinkstack: this stack hasn't been corrected, so wrong patches were left out\n"
    expect run_command("history stack --rates")
      == CommandResult { stdout: uncorrected_rates, stderr: remark }
    expect run_command("history stack --rates --out csv") == CommandResult { stderr: remark }
    expect read_file("csv") == uncorrected_rates and bytes_of("stack") == before
  })
}

test "a rate follows the stored corrections and area" with scenarios {
  with_stack(rate_grids, () => {
    expect run_command("correct stack").exit_code == 0
    expect run_command("history stack --rates --row 0 --column 2")
      == CommandResult { stdout: "{Form.rates.heading}0,2,2022-01-08,2022-02-13,4,-129.968,yes\n" }

    expect run_command("correct stack --reference 0,0").exit_code == 0
    expect run_command("history stack --rates") == CommandResult { stdout: referred_rates }
  })
}

// This cell sinks steadily. A line through all five of its heights would give -17.197.
test "a rate doesn't reach across a gap that no grid crosses" with scenarios {
  with_stack(example, () => {
    expect run_command("history stack --rates --row 3 --column 0").stdout
      == "{Form.rates.heading}3,0,2026-04-11,2026-07-16,3,-43.373,yes\n"
  })
}

test "each rate is the slope of heights that history writes for that cell" (seed: u32)
    with scenarios {
  var rng = random.new(seed)
  (rows, columns, tile) = (1 + rng.below(4), 1 + rng.below(4), 1 + rng.below(3))
  pairs = realistic_pairs(edit rng, 12)
  cells = List.filled_by(rows * columns, _ => plant_errors(edit rng, pairs).cell)
  before = ["check stack", "correct stack", "correct stack --reference 0,0"][rng.below(3)]
  with_stack(generated(cells, columns, tile), () => {
    _ = run_command(before)
    for cell in ["", "--row {rows - 1} --column {columns - 1}"] {
      heights = run_command("history stack {cell}")
      lines = heights.stdout.lines()
      rates = lines[1..].chunks(cells[0].network.date_count()).map(part => rate_from(part))
      expect run_command("history stack --rates {cell}")
        == CommandResult { stdout: Form.rates.heading + rates.join(""), stderr: heights.stderr }
    }
  })
}

// The ground sinks 0.048 mm every 12 days, which is 1.461 mm a year.
test "steady ground gets its true rate or none, whichever grids are missing" (
  is_missing: [Bool; 15],
) with scenarios {
  var cell = sample_over(run_pairs(9, 2), (from, to) => -48 * (to - from))
  for grid, edit value in cell.values {
    if is_missing[grid] { value = none }
  }

  with_stack(Input { text: grids_text([cell], 1), options: "--step 28" }, () => {
    expect run_command("history stack --rates").stdout.lines()[1].split(',').get(5)
      == if is_missing.has(false) { "-1.461" } else { "" }
  })
}

test "trouble in one place leaves a cell its rate" with scenarios {
  before = each("check", "correct")
  with_stack(Input { text: five_years_text(), options: "--step 28" }, () => {
    _ = run_command("{before} stack")
    rates = run_command("history stack --rates").stdout.lines()[1..].map(line => copy line)
    expect rates.map(line => line.ends_with(",-30.438,yes")) == [true; 4]
    expect rates[3] == "0,3,2020-12-26,2024-11-23,120,-30.438,yes"
  })
}

test "history refuses the same things with --rates" with scenarios {
  arguments = each(
    "stack --out stack",
    "stack --out torn",
    "stack --row 2 --column 0",
    "stack --row 0",
    "text",
    "absent",
    "torn --out csv",
    "torn --row 1 --column 3",
    "unfinished",
    "forged --out csv",
    "both",
  )
  with_stack(rate_grids, () => {
    measured = bytes_of("stack")
    var torn = copy measured
    torn[torn.size - 5] ^= 1
    write_file("torn", torn)
    write_file("unfinished", concat([measured, "CORR"]))
    guess = Map.of_pairs([((1, 3), List.filled(1, corrections.Correction { grid: 1, steps: -1 }))])
    write_file("forged", measured + encoding.encode_corrections(guess))
    write_file("both", measured + measured)
    outcome = run_command("history --rates {arguments}")
    expect outcome.exit_code == 2 and outcome == run_command("history {arguments}")
    expect read_file("csv") is none and bytes_of("stack") == measured and bytes_of("torn") == torn
  })
}
