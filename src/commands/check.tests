// Reporting wrong patches with `check`, and storing their corrections with `correct`.
import random
import server/scenarios { CommandResult, read_file, run_command }
import ../corrections
import ../history
import ../layout { Form }
import ../main { bytes_of, refused, with_stack }
import ../samples { plant_errors, realistic_pairs, scale }
import ../trust
import ./inputs { date_text, example, generated, length_text }

const example_report = """
  8 grids over 5 dates, 4 rows by 6 columns
  2026-01-05 to 2026-04-11: 6 cells in rows 1-2, columns 1-3: 1 step too high
  2026-04-11 to 2026-05-29: 2 cells in row 0, columns 4-5: doubtful
  2026-04-11 to 2026-07-16: 2 cells in row 0, columns 4-5: doubtful
  2026-05-29 to 2026-07-16: 2 cells in row 0, columns 4-5: doubtful
  values after 6 corrections: 4 missing, 1 unchecked, 181 confirmed, 6 doubtful

  """

test "check locates the example's patches, and changes nothing" with scenarios {
  with_stack(example, () => {
    before = bytes_of("stack")
    expect run_command("check stack") == CommandResult {
      exit_code: 1,
      stdout: "{example_report}run correct to store the corrections\n",
    }

    expect bytes_of("stack") == before
  })
}

test "check passes a stack that no loop speaks against" with scenarios {
  with_stack(example, () => {
    _ = run_command("pack - lone --step 5", input: "grid 2026-01-05 2026-01-17\n-3 nan")
    outcome = run_command("check lone")
    expect outcome.exit_code == 0
    expect outcome.stdout.contains("1 missing, 1 unchecked, 0 confirmed, 0 doubtful")
  })
}

test "correct adds one section, and a second run changes nothing" with scenarios {
  with_stack(example, () => {
    measured = bytes_of("stack")
    expect run_command("correct stack")
      == CommandResult { stdout: "{example_report}the corrections are stored\n" }
    corrected = bytes_of("stack")
    expect corrected.starts_with(measured) and corrected.size == measured.size + 16 + 6 * 20
    expect run_command("correct stack").exit_code == 0
    expect bytes_of("stack") == corrected
    expect run_command("check stack")
      == CommandResult { exit_code: 1, stdout: "{example_report}nothing is left to store\n" }
  })
}

test "correct writes only to a stack" with scenarios {
  with_stack(example, () => {
    expect run_command("correct text") == refused("this isn't a stack file")
    expect run_command("correct absent") == refused(`"absent": no such file or folder`)
    expect read_file("text") == example.text and read_file("absent") is none
  })
}

test "what's stored and printed for a cell is what the rules give it alone" (seed: u32)
    with scenarios {
  var rng = random.new(seed)
  (rows, columns, tile) = (1 + rng.below(4), 1 + rng.below(4), 1 + rng.below(3))
  pairs = realistic_pairs(edit rng, 12)
  cells = List.filled_by(rows * columns, _ => plant_errors(edit rng, pairs).cell)
  var records = List<u8>(), csv = copy Form.heights.heading
  for i, cell in cells {
    (row, column, loops) = (i / columns, i % columns, cell.loops())
    made = corrections.find(cell.network, loops, scale, cell.values)
    for each in made {
      for number in [row, column, each.grid] { records.put_le32(u32(number)) }
      records.put_le64(u64.wrap(each.steps))
    }

    values = corrections.apply(scale, cell.values, made)
    standings = trust.assess(cell.network, loops, scale, values)
    for date, entry in history.chain(cell.network, values, standings) {
      fields = entry.map(height => {
        checked = if height.is_checked { "yes" } else { "no" }
        "{date_text(height.since)},{length_text(height.micrometers)},{checked}"
      })

      csv.add("{row},{column},{date_text(date)},{fields else ",,"}\n")
    }
  }

  with_stack(generated(cells, columns, tile), () => {
    measured = bytes_of("stack")
    expect run_command("correct stack").exit_code == 0
    corrected = bytes_of("stack")
    expect corrected[..corrected.size - 4]
      == concat([measured, "CORR", u64(records.size).le_bytes(), records])
    expect run_command("history stack") == CommandResult { stdout: csv }
  })
}
