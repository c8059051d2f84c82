// Measuring from stable ground, with `--reference`.
import random
import server/scenarios { CommandResult, run_command, write_file }
import ../encoding { Damage }
import ../layout { Form }
import ../main { bytes_of, pack_as, refused, with_stack }
import ../network { Change }
import ../samples { Sample, plant_errors, realistic_pairs, scale }
import ./inputs { generated, offset_grids }

// The reference is in a wrong patch, so the rest of that grid looks wrong.
const corner_report = """
  7 grids over 5 dates, 2 rows by 3 columns
  reference: row 1, column 2
  2022-01-08 to 2022-01-20: 1 cell in row 0, column 0: doubtful
  2022-01-08 to 2022-02-01: 1 cell in row 0, column 0: doubtful
  2022-01-08 to 2022-02-13: 1 cell in row 0, column 0: doubtful
  2022-01-08 to 2022-02-13: 1 cell in row 0, column 1: 2 steps too high
  2022-01-08 to 2022-02-13: 1 cell in row 0, column 2: 1 step too high
  2022-01-08 to 2022-02-13: 2 cells in row 1, columns 0-1: 1 step too high
  2022-01-20 to 2022-02-01: 1 cell in row 0, column 0: doubtful
  2022-01-20 to 2022-02-13: 1 cell in row 0, column 0: doubtful
  values after 4 corrections: 3 missing, 4 unchecked, 30 confirmed, 5 doubtful
  run correct with this --reference to store it

  """

const offset_report = """
  7 grids over 5 dates, 2 rows by 3 columns
  reference: row 0, columns 0-1
  2022-02-13 to 2022-02-25: no value in the reference
  2022-01-08 to 2022-02-13: 1 cell in row 0, column 1: 1 step too high
  2022-01-08 to 2022-02-13: 1 cell in row 1, column 2: 1 step too low
  values after 2 corrections: 7 missing, 0 unchecked, 35 confirmed, 0 doubtful

  """

const offset_history = """
  row,column,date,since,height_mm,checked
  0,0,2022-01-08,2022-01-08,0.000,yes
  0,0,2022-01-20,2022-01-08,-0.200,yes
  0,0,2022-02-01,2022-01-08,0.001,yes
  0,0,2022-02-13,2022-01-08,0.000,yes
  0,0,2022-02-25,,,
  0,1,2022-01-08,2022-01-08,0.000,yes
  0,1,2022-01-20,2022-01-08,0.200,yes
  0,1,2022-02-01,2022-01-08,0.000,yes
  0,1,2022-02-13,2022-01-08,0.000,yes
  0,1,2022-02-25,,,
  0,2,2022-01-08,2022-01-08,0.000,yes
  0,2,2022-01-20,2022-01-08,-1.200,yes
  0,2,2022-02-01,2022-01-08,-1.999,yes
  0,2,2022-02-13,2022-01-08,-3.000,yes
  0,2,2022-02-25,,,
  1,0,2022-01-08,2022-01-08,0.000,yes
  1,0,2022-01-20,2022-01-08,-2.200,yes
  1,0,2022-02-01,2022-01-08,-3.999,yes
  1,0,2022-02-13,2022-01-08,-6.000,yes
  1,0,2022-02-25,,,
  1,1,2022-01-08,2022-01-08,0.000,yes
  1,1,2022-01-20,2022-01-08,-3.200,yes
  1,1,2022-02-01,2022-01-08,-5.999,yes
  1,1,2022-02-13,2022-01-08,-9.000,yes
  1,1,2022-02-25,,,
  1,2,2022-01-08,2022-01-08,0.000,yes
  1,2,2022-01-20,2022-01-08,-4.200,yes
  1,2,2022-02-01,2022-01-08,-7.999,yes
  1,2,2022-02-13,2022-01-08,-12.000,yes
  1,2,2022-02-25,,,

  """

// Adds an amount to every value of each grid. Where that's none, the grid has no values left.
fn shifted(cells: [Sample], amounts: [Int?]) -> List<Sample> {
  cells.map(cell => Sample {
    ..cell,
    values: List.filled_by(amounts.size, grid => {
      Change.of((try cell.values[grid]) + (try amounts[grid]))
    }),
  })
}

// The offset of a grid that has these values in the area, the slow way.
fn offset_of(values: [Int]) -> Int? {
  if values.is_empty() { return none }
  (in_order, half) = (values.sorted(), values.size / 2)
  if values.size % 2 == 1 { return in_order[half] }
  (low, high) = (in_order[half - 1], in_order[half])
  if 2 * (high - low) > scale.step { low } else { (low + high).floor_div(2) }
}

test "check tries out a reference, and changes nothing" with scenarios {
  with_stack(offset_grids, () => {
    before = bytes_of("stack")
    expect run_command("check stack --reference 1,2")
      == CommandResult { exit_code: 1, stdout: corner_report }
    expect run_command("check stack --reference none") == run_command("check stack")
    expect bytes_of("stack") == before
  })
}

test "an area that's malformed, backward, outside the grids or empty is refused" with scenarios {
  most = Int.max_value()
  area = each("0", "0,x", "-1,0", "1-0,0", "0-2,0", "0,3", "0,1-{most}", "{most},0", "0-{most},0")
  command = each("check", "correct")
  with_stack(offset_grids, () => {
    _ = run_command("pack - gap --step 5", input: "grid 2026-01-05 2026-01-17\nnan nan 1")
    _ = run_command("correct stack --reference 0,0-1")
    before = ["stack", "gap"].map(name => bytes_of(name))
    for arguments in ["stack --reference {area}", "gap --reference 0,0-1"] {
      outcome = run_command("{command} {arguments}")
      expect outcome.exit_code == 2 and outcome.stdout == ""
      expect outcome.stderr.contains("--reference")
    }

    expect ["stack", "gap"].map(name => bytes_of(name)) == before
  })
}

test "correct stores the area, and later commands use it" with scenarios {
  with_stack(offset_grids, () => {
    stored = CommandResult { stdout: "{offset_report}the corrections are stored\n" }
    expect run_command("correct stack --reference 0,0-1") == stored
    corrected = bytes_of("stack")
    expect run_command("check stack --reference 1,2")
      == CommandResult { exit_code: 1, stdout: corner_report }
    expect run_command("correct stack") == stored and bytes_of("stack") == corrected
    for option in ["", "--reference 0-0,0-1"] {
      expect run_command("check stack {option}")
        == CommandResult { stdout: "{offset_report}nothing is left to store\n" }
    }

    expect run_command("history stack") == CommandResult { stdout: offset_history }
    expect run_command("history stack --row 1 --column 2").stdout
      == "{Form.heights.heading}{offset_history.lines().last_items(5).join("\n")}\n"
    expect run_command("history stack --reference 0,0-1").exit_code == 2
  })
}

test "a new area, or none, leaves no trace of the one before" with scenarios {
  (before, after) = (each("none", "0,0-1", "1,2"), each("none", "0,0-1", "1,2"))
  with_stack(offset_grids, () => {
    write_file("fresh", bytes_of("stack"))
    _ = run_command(
      if after == "none" { "correct fresh" } else { "correct fresh --reference {after}" }
    )
    expect run_command("correct stack --reference {before}").exit_code == 0
    expect run_command("correct stack --reference {after}").exit_code == 0
    expect bytes_of("stack") == bytes_of("fresh")
  })
}

test "check asks for another area to be stored, even if it finds nothing wrong" with scenarios {
  (stored, given) = (each("none", "0,0", "0,1"), each("none", "0,0", "0,1"))
  with_stack(offset_grids, () => {
    _ = run_command("pack - flat --step 5", input: "grid 2026-01-05 2026-01-17\n3 3")
    _ = run_command("correct flat --reference {stored}")
    outcome = run_command("check flat --reference {given}")
    expect (outcome.exit_code, outcome.stdout.lines().last())
      == if given == stored {
        (0, "nothing is left to store")
      } else {
        (1, "run correct with this --reference to store it")
      }
  })
}

test "stored offsets that aren't the area's are out of date" with scenarios {
  with_stack(offset_grids, () => {
    _ = run_command(
      "pack - other --step 28 --tile 1",
      input: offset_grids.text.replace("9 9.4", "9 9.6"),
    )
    size = bytes_of("other").size
    _ = run_command("correct other --reference 0,0-1")
    write_file("stack", concat([bytes_of("stack"), bytes_of("other")[size..]]))
    expect run_command("history stack") == refused("{Damage.out_of_date}")
    expect run_command("check stack") == CommandResult {
      exit_code: 1,
      stdout: "{offset_report}run correct to store the corrections\n",
    }
  })
}

test "a reference acts as if the offsets were taken off first, whatever's added to each grid" (
  seed: u32,
) with scenarios {
  var rng = random.new(seed)
  (rows, columns, tile) = (1 + rng.below(5), 1 + rng.below(5), 1 + rng.below(3))
  (top, left) = (rng.below(rows), rng.below(columns))
  (bottom, right) = (top + rng.below(rows - top), left + rng.below(columns - left))
  pairs = realistic_pairs(edit rng, 8)
  cells = List.filled_by(rows * columns, _ => plant_errors(edit rng, pairs).cell)
  offsets = List.filled_by(pairs.size, grid => {
    var values = List<Int>()
    for row in top..=bottom {
      for column in left..=right {
        if cells[row * columns + column].values[grid] is some(value) { values.push(value) }
      }
    }

    offset_of(values)
  })

  added = pairs.map(_ => some((rng.below(4_000_000_000) - 2_000_000_000) >> rng.below(32)))
  taken_off = offsets.map(offset => offset.map(amount => -amount))
  with_stack(generated(shifted(cells, added), columns, tile), () => {
    _ = pack_as("plain", generated(shifted(cells, taken_off), columns, tile))
    plain = run_command("correct plain")
    moved = run_command("correct stack --reference {top}-{bottom},{left}-{right}")
    expect (plain.exit_code, moved.exit_code) == (0, 0)
    expect moved.stdout.lines().filter(line => not line.contains("reference"))
      == plain.stdout.lines()
    expect moved.stdout.count("no value in the reference") == offsets.count(each => each is none)
    for cell in ["", "--row {rows - 1} --column {columns - 1}"] {
      expect run_command("history stack {cell}") == run_command("history plain {cell}")
    }
  })
}
