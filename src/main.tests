// These tests run the real main on a simulated machine.
import file_details
import random
import server/scenarios {
  CommandResult, check_all_or_nothing, check_concurrent, main_host, read_file, read_file_bytes,
  run_command, write_file,
}
import sim
import time { Date }
import ./history as chains
import ./samples {
  Sample, plant_errors, realistic_pairs, run_pairs, sample_over, scale, year_pairs,
}
import ./trust
import ./corrections
import ./network { Change }

// The TEXT of a stack, and the options that it's packed with.
data Input { text: Text, options: Text }

const example_text: Str = embed "../example/pluit.txt"

// Its tiles cut through its patch.
const example = Input { text: example_text, options: "--step 27.733 --tile 3" }

// Runs a test's commands with the input saved as `text`, and packed as `stack`.
fn with_stack(input: Input, scene: fn()) {
  scenarios.run(main, autostart: false, files: [("text", input.text)], () => {
    expect run_command("pack text stack {input.options}") == CommandResult {}
    scene()
  })
}

// Packs another stack from standard input, and returns its bytes.
fn pack_as(name: Str, input: Input) -> List<u8> {
  expect run_command("pack - {name} {input.options}", input: input.text) == CommandResult {}
  bytes_of(name)
}

fn bytes_of(path: Str) -> List<u8> { read_file_bytes(path) else panic("there's no {path}") }

fn refused(message: Str) -> CommandResult {
  CommandResult { exit_code: 2, stderr: "sinkstack: {message}\n" }
}

test "pack reads standard input, and its tolerance is a quarter of a step" with scenarios {
  with_stack(example, () => {
    command = "pack - other --step 27.733 --tolerance 6.933 --tile 3"
    expect run_command(command, input: example.text) == CommandResult {}
    expect bytes_of("other") == bytes_of("stack")
  })
}

test "pack never replaces a file, and makes none from bad input" with scenarios {
  with_stack(example, () => {
    before = bytes_of("stack")
    expect run_command("pack text stack --step 5") == refused(`"stack": it already exists`)
    expect bytes_of("stack") == before
    expect run_command("pack - other --step 5", input: "grid 2026-01-05 2026-01-17")
      == refused("line 1: this grid has no rows")
    for options in ["--step 0", "--step 3000000", "--step 4 --tolerance 2"] {
      expect run_command("pack text other {options}").stderr.contains("the step has to be")
    }

    expect read_file_bytes("other") is none
  })
}

test "whatever fails, pack makes the whole stack or none of it" with scenarios {
  with_stack(example, () => check_all_or_nothing("pack text other --step 5"))
}

const example_report = """
  8 grids over 5 dates, 4 rows by 6 columns
  2026-01-05 to 2026-04-11: 6 cells in rows 1-2, columns 1-3: 1 step too high
  2026-04-11 to 2026-05-29: 2 cells in row 0, columns 4-5: doubtful
  2026-04-11 to 2026-07-16: 2 cells in row 0, columns 4-5: doubtful
  2026-05-29 to 2026-07-16: 2 cells in row 0, columns 4-5: doubtful
  values after 6 corrections: 4 missing, 1 unchecked, 181 confirmed, 6 doubtful

  """

test "check locates the example's patches, and changes nothing" with scenarios {
  with_stack(example, () => {
    before = bytes_of("stack")
    expect run_command("check stack") == CommandResult {
      exit_code: 1,
      stdout: "{example_report}run correct to store the corrections\n",
    }

    expect bytes_of("stack") == before
  })
}

test "check passes a stack that no loop speaks against" with scenarios {
  with_stack(example, () => {
    _ = run_command("pack - lone --step 5", input: "grid 2026-01-05 2026-01-17\n-3 nan")
    outcome = run_command("check lone")
    expect outcome.exit_code == 0
    expect outcome.stdout.contains("1 missing, 1 unchecked, 0 confirmed, 0 doubtful")
  })
}

test "history starts again where no grid crosses a gap" with scenarios {
  with_stack(example, () => {
    expect run_command("history stack --row 3 --column 0").stdout == """
      row,column,date,since,height_mm,checked
      3,0,2026-01-05,2026-01-05,0.000,yes
      3,0,2026-02-22,2026-01-05,-5.700,no
      3,0,2026-04-11,2026-04-11,0.000,yes
      3,0,2026-05-29,2026-04-11,-5.500,yes
      3,0,2026-07-16,2026-04-11,-11.400,yes

      """
  })
}

test "history has every cell and date in order, however the tiles are cut" with scenarios {
  with_stack(example, () => {
    var expected = copy Form.heights.heading
    for cell in 0..24 {
      one = run_command("history stack --row {cell / 6} --column {cell % 6}").stdout
      expected.add(one.trim_prefix(Form.heights.heading))
    }

    expect expected.lines().size == 1 + 24 * 5
    for tile in [1, 3, 32] {
      _ = run_command("pack text by{tile} --step 27.733 --tile {tile}")
      expect run_command("history by{tile} --out csv").exit_code == 0
      expect read_file("csv") == expected
    }
  })
}

test "history refuses to write over its stack, or to look outside it" with scenarios {
  with_stack(example, () => {
    expect run_command("history stack --out ./stack") == refused("--out is the stack itself")
    expect run_command("history stack --row 0 --column 6")
      == refused("the last cell is row 3, column 5")
    expect run_command("history stack --row 0").exit_code == 2
    expect run_command("history text") == refused("this isn't a stack file")
  })
}

test "history refuses to write over another stack" with scenarios {
  with_stack(example, () => {
    _ = run_command("pack - other --step 28", input: "grid 2026-01-05 2026-01-17\n-4.5\n")
    expect run_command("history stack --out other") == refused("--out is a stack")
    expect run_command("history other").stdout == """
      row,column,date,since,height_mm,checked
      0,0,2026-01-05,2026-01-05,0.000,yes
      0,0,2026-01-17,2026-01-05,-4.500,no

      """
  })
}

test "--out is refused just when it leads to a file that begins as a stack does" with scenarios {
  (kept, is_corrected, is_stack) = each(
    (0, false, false),
    (7, false, false),
    (8, false, true),
    (999, false, true),
    (999, true, true),
  )
  out = each("other", "link")
  cell = each("", "--row 0 --column 0")
  with_stack(example, () => {
    _ = run_command("pack text other --step 27.733")
    if is_corrected { _ = run_command("correct other") }
    before = copy bytes_of("other").first_items(kept)
    write_file("other", before)
    main_host().run_function(() => file_details.make_symlink("other", "link"))
    outcome = run_command("history stack --out {out} {cell}")
    if is_stack {
      expect outcome == refused("--out is a stack") and bytes_of("other") == before
    } else {
      expect outcome.exit_code == 0
      expect read_file("other") == run_command("history stack {cell}").stdout
    }
  })
}

test "an --out that can't be read may be a stack, so it's refused" with scenarios {
  with_stack(example, () => {
    write_file("other", bytes_of("stack"))
    main_host()
      .run_function(() => file_details.set_metadata(io.open_to_write("other"), mode: 0o200))
    expect run_command("history stack --out other") == refused(`"other": access is denied`)
  })
}

test "history doesn't replace a stack that's packed while it works" with scenarios {
  cell = each("", "--row 0 --column 0")
  with_stack(example, () => {
    expect main_host().edit_disk(disk => disk.stall("stack"))
    slow = scenarios.start_command("history stack --out other {cell}")
    scenarios.wait(1s)
    expect run_command("pack text other --step 5") == CommandResult {}
    packed = bytes_of("other")
    _ = main_host().edit_disk(disk => disk.stall(none))
    expect slow.wait_for_exit(10s) == 2 and slow.stderr() == "sinkstack: --out is a stack\n"
    expect bytes_of("other") == packed
  })
}

type FileName = stack | other | spare

// Something that a user might do, with any file in any place.
type Act =
  | pack(FileName)
  | check(FileName)
  | correct(FileName)
  | refer(FileName)
  | history(FileName, out: FileName, is_one_cell: Bool)
  | damage(FileName, position: u16)
  | append(FileName, to: FileName)

test "no command changes the measured values of any stack" (acts: [Act; 8]) with scenarios {
  with_stack(example, () => {
    _ = run_command("pack text other --step 5")

    // Each file that has measured values, up to where the last of them ends.
    var measured = Map.of(["stack", "other"], name => (copy name, bytes_of(name)))
    for act in acts {
      match act {
        :pack(file) => if run_command("pack text {file.name} --step 5").exit_code == 0 {
          _ = measured.get_or_insert(file.name, bytes_of(file.name))
        }
        :check(file) => _ = run_command("check {file.name}")
        :correct(file) => _ = run_command("correct {file.name}")
        :refer(file) => _ = run_command("correct {file.name} --reference 2-3,4-5")
        :history(file, out, is_one_cell) => {
          cell = if is_one_cell { "--row 0 --column 0" } else { "" }
          _ = run_command("history {file.name} --out {out.name} {cell}")
        }
        :damage(file, position) => if edit measured.get(file.name) is some(kept) {
          var bytes = bytes_of(file.name)
          bytes[8 + Int(position) % (bytes.size - 8)] ^= 1  // Without those 8, it's not a stack.
          write_file(file.name, bytes)
          kept = copy bytes[..kept.size]
        }
        :append(file, to) => if measured.has(file.name) and measured.has(to.name) {
          before = bytes_of(to.name)
          write_file(to.name, before + bytes_of(file.name))
          measured[to.name] = before + measured[file.name]
        }
      }

      for name, kept in measured { expect bytes_of(name).starts_with(kept) }
    }
  })
}

// Damages a corrected stack, by flipping a bit or else cutting it off, and tries every command.
fn expect_damage_refused(position: fn(Int, Int) -> Int, flipped_bit: u8?) {
  uncorrected = bytes_of("stack")
  _ = run_command("correct stack")
  corrected = bytes_of("stack")
  var bytes = copy corrected
  at = position(uncorrected.size, corrected.size)
  if flipped_bit is some(bit) { bytes[at] ^= u8(1) << (bit % 8) } else { bytes.truncate(at) }
  if bytes == uncorrected { return }  // Without its corrections, it's a sound stack.
  write_file("stack", bytes)
  expect run_command("history stack --out csv").exit_code == 2
  expect read_file("csv") is none
  expect run_command("check stack").exit_code == 2

  // Only the corrections can be worked out again. Any other damage leaves the file as it was.
  outcome = run_command("correct stack")
  if at < uncorrected.size {
    expect outcome.exit_code == 2 and outcome.stdout == "" and bytes_of("stack") == bytes
  } else {
    expect outcome.exit_code == 0 and bytes_of("stack") == corrected
  }
}

test "a stack with a changed byte or a lost end is refused" (position: u16, flipped_bit: u8?)
    with scenarios {
  with_stack(example, () => expect_damage_refused((_, size) => Int(position) % size, flipped_bit))
}

test "a stack that's damaged on either side of the last tile's end is refused" with scenarios {
  offset = each(-5, -1, 0, 4, 12, 135)
  flipped_bit: u8? = each(none, 0, 7)
  with_stack(example, () => expect_damage_refused((end, _) => end + offset, flipped_bit))
}

test "correct replaces whatever follows the tiles, even if that's longer" with scenarios {
  with_stack(example, () => {
    _ = run_command("correct stack")
    corrected = bytes_of("stack")
    write_file("stack", concat([corrected, "more"]))
    expect run_command("history stack") == refused("{encoding.Damage.corrections}")
    expect run_command("correct stack").exit_code == 0 and bytes_of("stack") == corrected
  })
}

fn expect_second_stack_refused(bytes: [u8]) {
  write_file("both", bytes)
  for command in [
    "correct both",
    "check both",
    "history both",
    "history both --row 0 --column 0 --out csv",
  ] {
    expect run_command(command) == refused("this file holds more than one stack")
    expect bytes_of("both") == bytes and read_file("csv") is none
  }
}

// A stack with one value, in micrometers.
fn tiny_stack(value: Int) -> List<u8> {
  text = "grid 2026-01-27 2026-02-08\n{length_text(value)}"
  pack_as("tiny{value}", Input { text, options: "--step 27.733 --tile 22" })
}

test "two stacks in one file are refused" with scenarios {
  with_stack(example, () => {
    one = tiny_stack(70)
    expect_second_stack_refused(one + one)
  })
}

test "a second stack is refused after any part of the corrections, and whatever else" (
  written: u8,
  between: List<u8>,
  after: List<u8>,
) with scenarios {
  with_stack(example, () => {
    measured = bytes_of("stack")
    _ = run_command("correct stack")
    corrected = bytes_of("stack")
    unfinished = corrected[..measured.size + Int(written) % (corrected.size - measured.size)]
    for first in [measured[..], unfinished, corrected[..]] {
      expect_second_stack_refused(concat([first, between, "SINKSTK1", after]))
    }
  })
}

// The lost byte is the one that a stack begins with, so the last tile still seems sound.
test "a second stack is refused even if it begins inside the first one's checksum" with scenarios {
  with_stack(example, () => {
    one = tiny_stack(110)
    expect one.ends_with("S")
    expect_second_stack_refused(concat([one[..one.size - 1], one]))
  })
}

test "correct replaces what only looks like a second stack" with scenarios {
  tail = each("SINKSTK", "INKSTK1", "SINKSTK2", "SINK STK1")
  with_stack(example, () => {
    measured = bytes_of("stack")
    _ = run_command("correct stack")
    corrected = bytes_of("stack")
    write_file("stack", concat([measured, tail]))
    expect run_command("correct stack").exit_code == 0 and bytes_of("stack") == corrected
  })
}

test "measured values that spell SINKSTK1 aren't a second stack" with scenarios {
  with_stack(example, () => {
    text = "grid 2026-01-05 2026-01-17\n1263421.779 827020.371"
    _ = run_command("pack - other --step 5", input: text)
    expect bytes_of("other")[8..].contains("SINKSTK1")
    expect run_command("correct other").exit_code == 0
  })
}

test "one cell's history is refused if its own tile is damaged" with scenarios {
  with_stack(example, () => {
    var bytes = bytes_of("stack")
    bytes[bytes.size - 5] ^= 1
    write_file("stack", bytes)
    expect run_command("history stack --row 3 --column 5") == refused("tile 3 is damaged")
  })
}

test "correct adds one section, and a second run changes nothing" with scenarios {
  with_stack(example, () => {
    measured = bytes_of("stack")
    expect run_command("correct stack")
      == CommandResult { stdout: "{example_report}the corrections are stored\n" }
    corrected = bytes_of("stack")
    expect corrected.starts_with(measured) and corrected.size == measured.size + 16 + 6 * 20
    expect run_command("correct stack").exit_code == 0
    expect bytes_of("stack") == corrected
    expect run_command("check stack")
      == CommandResult { exit_code: 1, stdout: "{example_report}nothing is left to store\n" }
  })
}

test "correct writes only to a stack" with scenarios {
  with_stack(example, () => {
    expect run_command("correct text") == refused("this isn't a stack file")
    expect run_command("correct absent") == refused(`"absent": no such file or folder`)
    expect read_file("text") == example.text and read_file("absent") is none
  })
}

test "history goes around a wrong grid until its correction is stored" with scenarios {
  with_stack(example, () => {
    before = run_command("history stack --row 1 --column 1")
    expect before.stdout.contains("2026-04-11,2026-01-05,-18.800,yes")  // -9.5 and then -9.3
    expect before.stderr.contains("hasn't been corrected")
    _ = run_command("correct stack")
    after = run_command("history stack --row 1 --column 1")
    expect after.stdout.contains("2026-04-11,2026-01-05,-19.733,yes")  // 8.0, less a step
    expect after.stderr == ""
  })
}

// Generated dates are 12 days apart, from 2020-01-01 on.
fn date_text(date: Int) -> Text { "{Date.from_day_number(18_262 + 12 * date)}" }

fn length_text(micrometers: Int) -> Text {
  sign = if micrometers < 0 { "-" } else { "" }
  "{sign}{micrometers.abs() / 1000}.{(micrometers.abs() % 1000).zero_pad(3)}"
}

// The text that `pack` reads, for cells that are given row by row.
fn grids_text(cells: [Sample], columns: Int) -> Text {
  var text = ""
  for grid, pair in cells[0].network.pairs {
    text.add("grid {date_text(pair.from)} {date_text(pair.to)}\n")
    for row in cells.chunks(columns) {
      words = row.map(cell => cell.values[grid].map(value => length_text(value)) else "nan")
      text.add("{words.join(" ")}\n")
    }
  }

  text
}

// Packs generated cells with the step and the tolerance of `samples.scale`.
fn generated(cells: [Sample], columns: Int, tile: Int) -> Input {
  Input { text: grids_text(cells, columns), options: "--step 0.1 --tolerance 0.01 --tile {tile}" }
}

test "what's stored and printed for a cell is what the rules give it alone" (seed: u32)
    with scenarios {
  var rng = random.new(seed)
  (rows, columns, tile) = (1 + rng.below(4), 1 + rng.below(4), 1 + rng.below(3))
  pairs = realistic_pairs(edit rng, 12)
  cells = List.filled_by(rows * columns, _ => plant_errors(edit rng, pairs).cell)
  var records = List<u8>(), csv = copy Form.heights.heading
  for i, cell in cells {
    (row, column, loops) = (i / columns, i % columns, cell.loops())
    made = corrections.find(cell.network, loops, scale, cell.values)
    for each in made {
      for number in [row, column, each.grid] { records.put_le32(u32(number)) }
      records.put_le64(u64.wrap(each.steps))
    }

    values = corrections.apply(scale, cell.values, made)
    standings = trust.assess(cell.network, loops, scale, values)
    for date, entry in chains.chain(cell.network, values, standings) {
      fields = entry.map(height => {
        checked = if height.is_checked { "yes" } else { "no" }
        "{date_text(height.since)},{length_text(height.micrometers)},{checked}"
      })

      csv.add("{row},{column},{date_text(date)},{fields else ",,"}\n")
    }
  }

  with_stack(generated(cells, columns, tile), () => {
    measured = bytes_of("stack")
    expect run_command("correct stack").exit_code == 0
    corrected = bytes_of("stack")
    expect corrected[..corrected.size - 4]
      == concat([measured, "CORR", u64(records.size).le_bytes(), records])
    expect run_command("history stack") == CommandResult { stdout: csv }
  })
}

// Three years of dates, each joined to the next three and to the one a year later. The ground sinks
// so fast that in one cell every year-long grid has lost a step, which no short loop shows.
test "a step in all of the year-long grids is noticed, and isn't chained" with scenarios {
  pairs = year_pairs(90, 3, 30, _ => true)
  cells = [0, 100].map(lost => {
    sample_over(pairs, (from, to) => -10 * (to - from) + if to - from == 30 { lost } else { 0 })
  })

  with_stack(Input { text: grids_text(cells[..], 2), options: "--step 0.1" }, () => {
    expect run_command("correct stack").exit_code == 0
    expect run_command("history stack --row 0 --column 0").stdout
      .ends_with("{date_text(89)},{date_text(0)},-0.890,yes\n")
    expect run_command("history stack --row 0 --column 1").stdout.ends_with("{date_text(89)},,,\n")
    outcome = run_command("check stack")
    expect outcome.exit_code == 1 and outcome.stdout.contains("324 confirmed, 324 doubtful")
  })
}

// The four long grids are a step too high, and in each cell two grids have 8 mm of noise.
const noisy_text = """
  grid 2026-01-05 2026-01-17
  -11 -3
  grid 2026-01-05 2026-03-18
  10 10
  grid 2026-01-17 2026-01-29
  -3 -3
  grid 2026-01-29 2026-02-10
  -3 -3
  grid 2026-01-29 2026-04-11
  10 10
  grid 2026-02-10 2026-02-22
  -3 -3
  grid 2026-02-22 2026-03-06
  -3 -3
  grid 2026-02-22 2026-05-05
  10 10
  grid 2026-03-06 2026-03-18
  -3 -3
  grid 2026-03-18 2026-03-30
  -3 5
  grid 2026-03-18 2026-05-29
  10 10
  grid 2026-03-30 2026-04-11
  -3 -3
  grid 2026-04-11 2026-04-23
  -3 -3
  grid 2026-04-23 2026-05-05
  -3 -3
  grid 2026-05-05 2026-05-17
  -3 5
  grid 2026-05-17 2026-05-29
  5 -3
  """

test "a step in all of the long grids isn't chained where noise has opened a loop" with scenarios {
  column = each(0, 1)
  with_stack(Input { text: noisy_text, options: "--step 28" }, () => {
    var blank = copy Form.heights.heading
    for date in 0..13 {
      blank.add("0,{column},{Date.from_day_number(20_458 + 12 * date)},,,\n")
    }

    outcome = run_command("history stack --row 0 --column {column}")
    expect outcome.exit_code == 0 and outcome.stdout == blank
  })
}

test "a stored correction of a value that wasn't measured is refused" with scenarios {
  with_stack(example, () => {
    forged = Map.of_pairs([((3, 0), List.filled(1, corrections.Correction { grid: 1, steps: 1 }))])
    write_file("stack", bytes_of("stack") + encoding.encode_corrections(forged))
    expect run_command("history stack --out csv") == refused("{encoding.Damage.corrections}")
  })
}

// An earlier version of `correct` stored this one, though a repair that's as simple leaves it out.
test "a stored correction that the loops don't single out is refused" with scenarios {
  cell = samples.planted("1-2=-1 1-3 1-4 2-3 2-4 3-4 3-5=1 3-6 4-5 4-6=-1").cell
  guess = Map.of_pairs([((0, 0), List.filled(1, corrections.Correction { grid: 0, steps: 1 }))])
  with_stack(Input { text: grids_text([cell], 1), options: "--step 0.1" }, () => {
    write_file("stack", bytes_of("stack") + encoding.encode_corrections(guess))
    for options in ["--out csv", "--row 0 --column 0"] {
      expect run_command("history stack {options}") == refused("{encoding.Damage.corrections}")
    }

    expect run_command("correct stack").exit_code == 0
    expect run_command("history stack").exit_code == 0
  })
}

test "whatever stops correct, the measured values survive and a second run finishes"
    with scenarios {
  with_stack(example, () => {
    measured = bytes_of("stack")
    write_file("spare", measured)
    _ = run_command("correct spare")
    simulate(() => { _ = run_command("correct stack") })
    expect bytes_of("stack").starts_with(measured)
    expect run_command("correct stack").exit_code == 0
    scenarios.power_loss()
    expect bytes_of("stack") == bytes_of("spare")
  })
}

table Concurrent | arguments: Str {
  check          | "check stack"
  correct        | "correct stack"
  refer          | "correct stack --reference 2-3,4-5"
  history        | "history stack"
}

test "two commands at once act as if one ran after the other" (
  first: Concurrent,
  second: Concurrent,
) with scenarios {
  with_stack(example, () => check_concurrent(first.arguments, second.arguments))
}

// Each grid has an offset of its own. The third is also a step off in two cells.
const offset_text = """
  grid 2022-01-08 2022-01-20
  9 9.4 8
  7 6 5
  grid 2022-01-08 2022-02-01
  -17.5 -17.501 -19.5
  -21.5 -23.5 -25.5
  grid 2022-01-08 2022-02-13
  40 68 37
  34 31 0
  grid 2022-01-20 2022-02-01
  -4 -4 -5
  -6 -7 -8
  grid 2022-01-20 2022-02-13
  12.25 12.25 10.25
  8.25 6.25 4.25
  grid 2022-02-01 2022-02-13
  nan -33 -34
  -35 -36 -37
  grid 2022-02-13 2022-02-25
  nan nan 5
  4 3 2
  """

const offset_grids = Input { text: offset_text, options: "--step 28 --tile 1" }

// The reference is in a wrong patch, so the rest of that grid looks wrong.
const corner_report = """
  7 grids over 5 dates, 2 rows by 3 columns
  reference: row 1, column 2
  2022-01-08 to 2022-01-20: 1 cell in row 0, column 0: doubtful
  2022-01-08 to 2022-02-01: 1 cell in row 0, column 0: doubtful
  2022-01-08 to 2022-02-13: 1 cell in row 0, column 0: doubtful
  2022-01-08 to 2022-02-13: 1 cell in row 0, column 1: 2 steps too high
  2022-01-08 to 2022-02-13: 1 cell in row 0, column 2: 1 step too high
  2022-01-08 to 2022-02-13: 2 cells in row 1, columns 0-1: 1 step too high
  2022-01-20 to 2022-02-01: 1 cell in row 0, column 0: doubtful
  2022-01-20 to 2022-02-13: 1 cell in row 0, column 0: doubtful
  values after 4 corrections: 3 missing, 4 unchecked, 30 confirmed, 5 doubtful
  run correct with this --reference to store it

  """

test "check tries out a reference, and changes nothing" with scenarios {
  with_stack(offset_grids, () => {
    before = bytes_of("stack")
    expect run_command("check stack --reference 1,2")
      == CommandResult { exit_code: 1, stdout: corner_report }
    expect run_command("check stack --reference none") == run_command("check stack")
    expect bytes_of("stack") == before
  })
}

test "an area that's malformed, backward, outside the grids or empty is refused" with scenarios {
  most = Int.max_value()
  area = each("0", "0,x", "-1,0", "1-0,0", "0-2,0", "0,3", "0,1-{most}", "{most},0", "0-{most},0")
  command = each("check", "correct")
  with_stack(offset_grids, () => {
    _ = run_command("pack - gap --step 5", input: "grid 2026-01-05 2026-01-17\nnan nan 1")
    _ = run_command("correct stack --reference 0,0-1")
    before = ["stack", "gap"].map(name => bytes_of(name))
    for arguments in ["stack --reference {area}", "gap --reference 0,0-1"] {
      outcome = run_command("{command} {arguments}")
      expect outcome.exit_code == 2 and outcome.stdout == ""
      expect outcome.stderr.contains("--reference")
    }

    expect ["stack", "gap"].map(name => bytes_of(name)) == before
  })
}

const offset_report = """
  7 grids over 5 dates, 2 rows by 3 columns
  reference: row 0, columns 0-1
  2022-02-13 to 2022-02-25: no value in the reference
  2022-01-08 to 2022-02-13: 1 cell in row 0, column 1: 1 step too high
  2022-01-08 to 2022-02-13: 1 cell in row 1, column 2: 1 step too low
  values after 2 corrections: 7 missing, 0 unchecked, 35 confirmed, 0 doubtful

  """

const offset_history = """
  row,column,date,since,height_mm,checked
  0,0,2022-01-08,2022-01-08,0.000,yes
  0,0,2022-01-20,2022-01-08,-0.200,yes
  0,0,2022-02-01,2022-01-08,0.001,yes
  0,0,2022-02-13,2022-01-08,0.000,yes
  0,0,2022-02-25,,,
  0,1,2022-01-08,2022-01-08,0.000,yes
  0,1,2022-01-20,2022-01-08,0.200,yes
  0,1,2022-02-01,2022-01-08,0.000,yes
  0,1,2022-02-13,2022-01-08,0.000,yes
  0,1,2022-02-25,,,
  0,2,2022-01-08,2022-01-08,0.000,yes
  0,2,2022-01-20,2022-01-08,-1.200,yes
  0,2,2022-02-01,2022-01-08,-1.999,yes
  0,2,2022-02-13,2022-01-08,-3.000,yes
  0,2,2022-02-25,,,
  1,0,2022-01-08,2022-01-08,0.000,yes
  1,0,2022-01-20,2022-01-08,-2.200,yes
  1,0,2022-02-01,2022-01-08,-3.999,yes
  1,0,2022-02-13,2022-01-08,-6.000,yes
  1,0,2022-02-25,,,
  1,1,2022-01-08,2022-01-08,0.000,yes
  1,1,2022-01-20,2022-01-08,-3.200,yes
  1,1,2022-02-01,2022-01-08,-5.999,yes
  1,1,2022-02-13,2022-01-08,-9.000,yes
  1,1,2022-02-25,,,
  1,2,2022-01-08,2022-01-08,0.000,yes
  1,2,2022-01-20,2022-01-08,-4.200,yes
  1,2,2022-02-01,2022-01-08,-7.999,yes
  1,2,2022-02-13,2022-01-08,-12.000,yes
  1,2,2022-02-25,,,

  """

test "correct stores the area, and later commands use it" with scenarios {
  with_stack(offset_grids, () => {
    stored = CommandResult { stdout: "{offset_report}the corrections are stored\n" }
    expect run_command("correct stack --reference 0,0-1") == stored
    corrected = bytes_of("stack")
    expect run_command("check stack --reference 1,2")
      == CommandResult { exit_code: 1, stdout: corner_report }
    expect run_command("correct stack") == stored and bytes_of("stack") == corrected
    for option in ["", "--reference 0-0,0-1"] {
      expect run_command("check stack {option}")
        == CommandResult { stdout: "{offset_report}nothing is left to store\n" }
    }

    expect run_command("history stack") == CommandResult { stdout: offset_history }
    expect run_command("history stack --row 1 --column 2").stdout
      == "{Form.heights.heading}{offset_history.lines().last_items(5).join("\n")}\n"
    expect run_command("history stack --reference 0,0-1").exit_code == 2
  })
}

test "a new area, or none, leaves no trace of the one before" with scenarios {
  (before, after) = (each("none", "0,0-1", "1,2"), each("none", "0,0-1", "1,2"))
  with_stack(offset_grids, () => {
    write_file("fresh", bytes_of("stack"))
    _ = run_command(
      if after == "none" { "correct fresh" } else { "correct fresh --reference {after}" }
    )
    expect run_command("correct stack --reference {before}").exit_code == 0
    expect run_command("correct stack --reference {after}").exit_code == 0
    expect bytes_of("stack") == bytes_of("fresh")
  })
}

test "check asks for another area to be stored, even if it finds nothing wrong" with scenarios {
  (stored, given) = (each("none", "0,0", "0,1"), each("none", "0,0", "0,1"))
  with_stack(offset_grids, () => {
    _ = run_command("pack - flat --step 5", input: "grid 2026-01-05 2026-01-17\n3 3")
    _ = run_command("correct flat --reference {stored}")
    outcome = run_command("check flat --reference {given}")
    expect (outcome.exit_code, outcome.stdout.lines().last())
      == if given == stored {
        (0, "nothing is left to store")
      } else {
        (1, "run correct with this --reference to store it")
      }
  })
}

test "stored offsets that aren't the area's are out of date" with scenarios {
  with_stack(offset_grids, () => {
    _ = run_command("pack - other --step 28 --tile 1", input: offset_text.replace("9 9.4", "9 9.6"))
    size = bytes_of("other").size
    _ = run_command("correct other --reference 0,0-1")
    write_file("stack", concat([bytes_of("stack"), bytes_of("other")[size..]]))
    expect run_command("history stack") == refused("{Damage.corrections}")
    expect run_command("check stack") == CommandResult {
      exit_code: 1,
      stdout: "{offset_report}run correct to store the corrections\n",
    }
  })
}

test "a damaged area is refused and replaced, and a sound one outlives damaged corrections"
    with scenarios {
  at = each(0, 4, 12, 20, 47, 48, 60, 92, 150, 191)  // The area's section has 48 bytes, of 192.
  flipped_bit: u8? = each(none, 0)
  with_stack(offset_grids, () => {
    measured = bytes_of("stack")
    _ = run_command("correct stack")
    without_area = bytes_of("stack")
    _ = run_command("correct stack --reference 0,0-1")
    with_area = bytes_of("stack")
    expect with_area.size == measured.size + 192
    var bytes = copy with_area
    if flipped_bit is none {
      bytes.truncate(measured.size + at)
    } else {
      bytes[measured.size + at] ^= 1
    }

    if bytes == measured { return }
    write_file("stack", bytes)
    for options in ["check", "check --reference 1,2", "history", "history --row 0 --column 0"] {
      expect run_command("{options} stack") == refused("{Damage.corrections}")
    }

    expect run_command("correct stack").exit_code == 0
    expect bytes_of("stack") == if at < 48 { without_area } else { with_area }
    write_file("stack", bytes)
    expect run_command("correct stack --reference 0,0-1").exit_code == 0
    expect bytes_of("stack") == with_area
  })
}

// Stops `correct` in every way, on a stack that has this area stored.
fn expect_correct_resumes(stored: Str, option: Str) {
  with_stack(offset_grids, () => {
    (measured, uncorrected) = (bytes_of("stack"), run_command("history stack"))
    _ = run_command("correct stack --reference {stored}")
    write_file("spare", bytes_of("stack"))
    _ = run_command("correct spare {option}")
    sound = [run_command("history stack"), run_command("history spare")]
    simulate(() => { _ = run_command("correct stack {option}") })

    // In the meantime, no corrections are used with an area that isn't theirs.
    expect bytes_of("stack").starts_with(measured)
    outcome = run_command("history stack")
    expect outcome == refused("{Damage.corrections}")
      or sound.has(outcome)
      or (option != "" and outcome == uncorrected)

    expect run_command("correct stack {option}").exit_code == 0
    scenarios.power_loss()
    expect bytes_of("stack") == bytes_of("spare")
  })
}

test "whatever stops correct, the stored area that it was using survives" with scenarios {
  expect_correct_resumes("0,0-1", "")
}

test "whatever stops correct, a second run stores the area that it's given" with scenarios {
  (stored, given) = each(("none", "0,0-1"), ("0,0-1", "1,2"), ("0,0-1", "0,0-1"), ("0,0-1", "none"))
  expect_correct_resumes(stored, "--reference {given}")
}

test "one cell's history needs no tile of the area" with scenarios {
  with_stack(offset_grids, () => {
    size = bytes_of("stack").size
    _ = run_command("correct stack --reference 1,2")
    before = run_command("history stack --row 0 --column 1")
    var bytes = bytes_of("stack")
    bytes[size - 5] ^= 1
    write_file("stack", bytes)
    expect before.exit_code == 0 and run_command("history stack --row 0 --column 1") == before
    for command in ["check", "correct", "history"] {
      expect run_command("{command} stack") == refused("tile 5 is damaged")
    }

    expect bytes_of("stack") == bytes
  })
}

test "offsets that spell SINKSTK1 aren't a second stack" with scenarios {
  with_stack(offset_grids, () => {
    text = "grid 2026-01-05 2026-01-17\n1263421.779\ngrid 2026-01-17 2026-01-29\n827020.371"
    _ = run_command("pack - other --step 5", input: text)
    expect run_command("correct other --reference 0,0").exit_code == 0
    expect run_command("check other").exit_code == 0
  })
}

// Adds an amount to every value of each grid. Where that's none, the grid has no values left.
fn shifted(cells: [Sample], amounts: [Int?]) -> List<Sample> {
  cells.map(cell => Sample {
    ..cell,
    values: List.filled_by(amounts.size, grid => {
      Change.of((try cell.values[grid]) + (try amounts[grid]))
    }),
  })
}

// The offset of a grid that has these values in the area, the slow way.
fn offset_of(values: [Int]) -> Int? {
  if values.is_empty() { return none }
  (in_order, half) = (values.sorted(), values.size / 2)
  if values.size % 2 == 1 { return in_order[half] }
  (low, high) = (in_order[half - 1], in_order[half])
  if 2 * (high - low) > scale.step { low } else { (low + high).floor_div(2) }
}

test "a reference acts as if the offsets were taken off first, whatever's added to each grid" (
  seed: u32,
) with scenarios {
  var rng = random.new(seed)
  (rows, columns, tile) = (1 + rng.below(5), 1 + rng.below(5), 1 + rng.below(3))
  (top, left) = (rng.below(rows), rng.below(columns))
  (bottom, right) = (top + rng.below(rows - top), left + rng.below(columns - left))
  pairs = realistic_pairs(edit rng, 8)
  cells = List.filled_by(rows * columns, _ => plant_errors(edit rng, pairs).cell)
  offsets = List.filled_by(pairs.size, grid => {
    var values = List<Int>()
    for row in top..=bottom {
      for column in left..=right {
        if cells[row * columns + column].values[grid] is some(value) { values.push(value) }
      }
    }

    offset_of(values)
  })

  added = pairs.map(_ => some((rng.below(4_000_000_000) - 2_000_000_000) >> rng.below(32)))
  taken_off = offsets.map(offset => offset.map(amount => -amount))
  with_stack(generated(shifted(cells, added), columns, tile), () => {
    _ = pack_as("plain", generated(shifted(cells, taken_off), columns, tile))
    plain = run_command("correct plain")
    moved = run_command("correct stack --reference {top}-{bottom},{left}-{right}")
    expect (plain.exit_code, moved.exit_code) == (0, 0)
    expect moved.stdout.lines().filter(line => not line.contains("reference"))
      == plain.stdout.lines()
    expect moved.stdout.count("no value in the reference") == offsets.count(each => each is none)
    for cell in ["", "--row {rows - 1} --column {columns - 1}"] {
      expect run_command("history stack {cell}") == run_command("history plain {cell}")
    }
  })
}

const rates_text = """
  grid 2022-01-08 2022-01-20
  1.000 -3.000 -4.000 2.000
  nan nan nan -2.000
  grid 2022-01-08 2022-02-01
  2.000 -6.000 -9.500 2.000
  nan nan -7.000 24.000
  grid 2022-01-08 2022-02-13
  3.000 -9.000 15.600 0.000
  nan nan -8.000 nan
  grid 2022-01-20 2022-02-01
  1.000 -3.000 -5.000 0.000
  nan -2.500 nan -2.000
  grid 2022-01-20 2022-02-13
  2.000 -6.000 -8.000 -2.000
  nan nan nan nan
  grid 2022-02-01 2022-02-13
  1.000 -3.000 -3.000 -2.000
  nan nan -1.000 nan
  grid 2022-02-13 2022-03-09
  2.000 nan nan nan
  nan nan -12.000 nan

  """

const rate_grids = Input { text: rates_text, options: "--step 28 --tile 2" }

const uncorrected_rates = """
  row,column,first,last,dates,mm_per_year,checked
  0,0,2022-01-08,2022-03-09,5,30.438,no
  0,1,2022-01-08,2022-02-13,4,-91.313,yes
  0,2,2022-01-08,2022-02-13,4,-126.316,yes
  0,3,2022-01-08,2022-02-13,4,0.000,yes
  1,0,,,,,
  1,1,2022-01-20,2022-02-01,2,-76.094,no
  1,2,2022-01-08,2022-03-09,4,-118.238,no
  1,3,,,,,

  """

test "--rates gives each cell a line, and stores nothing" with scenarios {
  with_stack(rate_grids, () => {
    before = bytes_of("stack")
    remark = "sinkstack: this stack hasn't been corrected, so wrong patches were left out\n"
    expect run_command("history stack --rates")
      == CommandResult { stdout: uncorrected_rates, stderr: remark }
    expect run_command("history stack --rates --out csv") == CommandResult { stderr: remark }
    expect read_file("csv") == uncorrected_rates and bytes_of("stack") == before
  })
}

const referred_rates = """
  row,column,first,last,dates,mm_per_year,checked
  0,0,2022-01-08,2022-03-09,5,0.000,no
  0,1,2022-01-08,2022-02-13,4,-121.750,yes
  0,2,2022-01-08,2022-02-13,4,-160.406,yes
  0,3,2022-01-08,2022-02-13,4,-30.438,yes
  1,0,,,,,
  1,1,2022-01-20,2022-02-01,2,-106.531,no
  1,2,2022-01-08,2022-03-09,4,-148.675,no
  1,3,,,,,

  """

test "a rate follows the stored corrections and area" with scenarios {
  with_stack(rate_grids, () => {
    expect run_command("correct stack").exit_code == 0
    expect run_command("history stack --rates --row 0 --column 2")
      == CommandResult { stdout: "{Form.rates.heading}0,2,2022-01-08,2022-02-13,4,-129.968,yes\n" }

    expect run_command("correct stack --reference 0,0").exit_code == 0
    expect run_command("history stack --rates") == CommandResult { stdout: referred_rates }
  })
}

// This cell sinks steadily. A line through all five of its heights would give -17.197.
test "a rate doesn't reach across a gap that no grid crosses" with scenarios {
  with_stack(example, () => {
    expect run_command("history stack --rates --row 3 --column 0").stdout
      == "{Form.rates.heading}3,0,2026-04-11,2026-07-16,3,-43.373,yes\n"
  })
}

// One cell's line of rates, worked out the slow way from its lines of heights.
fn rate_from(lines: [Str]) -> Text {
  rows = lines.map(line => line.split(',').list())
  var used = List<List<Str>>()
  for start in rows {
    part = rows.filter(row => row[3] == start[2])
    if part.size > used.size { used = part }
  }

  cell = "{rows[0][0]},{rows[0][1]}"
  if used.size < 2 { return "{cell},,,,,\n" }
  points = used.map(row => {
    date = Date.parse(row[2]) else panic("that's a date")
    height = Millimeters.read(row[4]) else panic("that's a height")
    (date.day_number(), height.units)
  })

  var rise = 0, run = 0
  for (day, height) in points {
    for (other_day, other_height) in points {
      rise += (other_day - day) * (other_height - height) * 36_525
      run += (other_day - day) * (other_day - day) * 100
    }
  }

  rounded = length_text(rise.sign() * ((2 * rise.abs() + run) / (2 * run)))
  checked = if used.any(row => row[5] == "no") { "no" } else { "yes" }
  "{cell},{used[0][2]},{used[used.size - 1][2]},{used.size},{rounded},{checked}\n"
}

test "each rate is the slope of heights that history writes for that cell" (seed: u32)
    with scenarios {
  var rng = random.new(seed)
  (rows, columns, tile) = (1 + rng.below(4), 1 + rng.below(4), 1 + rng.below(3))
  pairs = realistic_pairs(edit rng, 12)
  cells = List.filled_by(rows * columns, _ => plant_errors(edit rng, pairs).cell)
  before = ["check stack", "correct stack", "correct stack --reference 0,0"][rng.below(3)]
  with_stack(generated(cells, columns, tile), () => {
    _ = run_command(before)
    for cell in ["", "--row {rows - 1} --column {columns - 1}"] {
      heights = run_command("history stack {cell}")
      lines = heights.stdout.lines()
      rates = lines[1..].chunks(cells[0].network.date_count()).map(part => rate_from(part))
      expect run_command("history stack --rates {cell}")
        == CommandResult { stdout: Form.rates.heading + rates.join(""), stderr: heights.stderr }
    }
  })
}

// The ground sinks 0.048 mm every 12 days, which is 1.461 mm a year.
test "steady ground gets its true rate or none, whichever grids are missing" (
  is_missing: [Bool; 15],
) with scenarios {
  var cell = sample_over(run_pairs(9, 2), (from, to) => -48 * (to - from))
  for grid, edit value in cell.values {
    if is_missing[grid] { value = none }
  }

  with_stack(Input { text: grids_text([cell], 1), options: "--step 28" }, () => {
    expect run_command("history stack --rates").stdout.lines()[1].split(',').get(5)
      == if is_missing.has(false) { "-1.461" } else { "" }
  })
}

test "history refuses the same things with --rates" with scenarios {
  arguments = each(
    "stack --out stack",
    "stack --out torn",
    "stack --row 2 --column 0",
    "stack --row 0",
    "text",
    "absent",
    "torn --out csv",
    "torn --row 1 --column 3",
    "unfinished",
    "forged --out csv",
    "both",
  )
  with_stack(rate_grids, () => {
    measured = bytes_of("stack")
    var torn = copy measured
    torn[torn.size - 5] ^= 1
    write_file("torn", torn)
    write_file("unfinished", concat([measured, "CORR"]))
    guess = Map.of_pairs([((1, 3), List.filled(1, corrections.Correction { grid: 1, steps: -1 }))])
    write_file("forged", measured + encoding.encode_corrections(guess))
    write_file("both", measured + measured)
    outcome = run_command("history --rates {arguments}")
    expect outcome.exit_code == 2 and outcome == run_command("history {arguments}")
    expect read_file("csv") is none and bytes_of("stack") == measured and bytes_of("torn") == torn
  })
}

// 2 by 2 cells, in a tile each, that all sink by `speed` millimeters from one date to the next.
fn sinking(dates: Int, speed: Int) -> Input {
  cell = sample_over(run_pairs(dates, 2), (from, to) => -1000 * speed * (to - from))
  Input { text: grids_text(List.filled(4, cell), 2), options: "--step 28 --tile 1" }
}

// Runs a command, and copies these bytes over `stack` just before one of its file operations.
// Returns none if it doesn't make that many.
fn run_with_copy(command: Str, operation: Int, bytes: [u8]) -> CommandResult? {
  (outcome, copied) = sim.pause_at_file_operation(
    operation,
    1m,
    () => run_command(command),
    _ => {
      scenarios.wait(1s)
      write_file("stack", bytes)
    },
  )

  copied.map(_ => outcome)
}

// The number of the file operation that's a command's `nth` read of a stack, once it's open.
// Opening it takes nine operations, and each read is followed by a look for a change.
fn at_read(nth: Int) -> Int { 9 + 2 * nth - 1 }

const changed = "the stack changed while it was being read"

test "correct leaves a stack that's copied over its own as it was copied" with scenarios {
  (dates, option) = each((5, ""), (4, "--reference 0,0"))
  with_stack(sinking(4, 1), () => {
    newer = pack_as("newer", sinking(dates, 2))

    // It has read the stored area, or made one pass over the given one, and is about to read a
    // tile.
    outcome = run_with_copy("correct stack {option}", at_read(2), newer)
    expect bytes_of("stack") == newer and outcome == refused(changed)
  })
}

// Either stack alone gives 0.000 everywhere.
test "history doesn't mix its stack with one that's copied over it" with scenarios {
  // It reads what follows the tiles twice, then the area's tile four times, and then the cells.
  (after_first_read_of_area, before_first_cell) = (at_read(3) + 1, at_read(7))
  moment = each(after_first_read_of_area, before_first_cell)
  with_stack(sinking(4, 1), () => {
    _ = pack_as("newer", sinking(4, 2))
    for name in ["stack", "newer"] {
      expect run_command("correct {name} --reference 0,0").exit_code == 0
    }

    outcome =
      run_with_copy("history stack --rates", moment, bytes_of("newer")) else panic("it ended")
    expect not outcome.stdout.contains("-30.438")
    expect CommandResult { ..outcome, stdout: "" } == refused(changed)
  })
}

// What's written over a corrected stack.
type Arrival = same_size | larger | smaller | other_area | half_copied

fn arrival_bytes(arrival: Arrival) -> List<u8> {
  (dates, speed, area) = match arrival {
    :same_size | :half_copied => (4, 2, "0,0")
    :larger => (5, 2, "0,0")
    :smaller => (3, 2, "0,0")
    :other_area => (4, 1, "1,1")
  }

  _ = pack_as("newer", sinking(dates, speed))
  expect run_command("correct newer --reference {area}").exit_code == 0
  bytes = bytes_of("newer")
  if arrival == :half_copied { copy bytes[..bytes.size / 2] } else { bytes }
}

// What a command said, and the files that it left.
data Ending { outcome: CommandResult, stack: List<u8>, csv: Text? }

fn ending(outcome: CommandResult) -> Ending {
  Ending { outcome, stack: bytes_of("stack"), csv: read_file("csv") }
}

fn start_with(stack: [u8]) {
  write_file("stack", stack)
  write_file("csv", "as it was")
}

test "whenever a stack is copied in, a command acts on one whole stack or says that it changed"
    with scenarios {
  command = each(
    "check stack",
    "check stack --reference 0,1",
    "correct stack",
    "correct stack --reference 0,1",
    "correct stack --reference none",
    "history stack",
    "history stack --rates --out csv",
    "history stack --row 1 --column 1 --out csv",
  )
  arrival = each(Arrival.all)
  with_stack(sinking(4, 1), () => {
    expect run_command("correct stack --reference 0,0").exit_code == 0
    (older, newer) = (bytes_of("stack"), arrival_bytes(arrival))
    start_with(newer)
    copied_first = ending(run_command(command))
    start_with(older)
    copied_last = Ending { ..ending(run_command(command)), stack: newer }

    var endings = List<Ending>()
    loop {
      start_with(older)
      outcome = run_with_copy(command, endings.size + 1, newer) else break
      endings.push(ending(outcome))
    }

    // It ends with a cut, a write and a sync, and can't see a copy just before the first two.
    if command.starts_with("correct") { endings.remove_range(endings.size - 3, endings.size - 1) }
    for found in endings {
      if found == copied_first or found == copied_last { continue }
      expect CommandResult { ..found.outcome, stdout: "" } == refused(changed)
      expect found.stack == newer and found.csv == "as it was"
      expect copied_last.outcome.stdout.starts_with(found.outcome.stdout)
    }
  })
}

// Five years of dates, each joined to the next two. Column 0 has two wrong values in its first
// seven weeks, column 1 has one bad date, and column 2 is sound. Column 3 is column 0, but no grid
// joins its first 30 dates to the rest.
fn five_years_text() -> Text {
  early = Map.of_pairs([((1, 3), 28), ((3, 4), 28)])
  bad_date = Map.of_pairs([((73, 75), -28), ((75, 76), -28), ((75, 77), 56)])
  columns = [(early, false), (bad_date, false), (Map<(Int, Int), Int>(), false), (early, true)]
  cells = columns.map(((errors, is_cut)) => sample_over(run_pairs(150, 2), (from, to) => {
    if is_cut and from < 30 <= to { return none }
    1000 * (from - to + (errors.get((from, to)) else 0))
  }))

  grids_text(cells, 4)
}

test "trouble in one place leaves a cell its rate" with scenarios {
  before = each("check", "correct")
  with_stack(Input { text: five_years_text(), options: "--step 28" }, () => {
    _ = run_command("{before} stack")
    rates = run_command("history stack --rates").stdout.lines()[1..].map(line => copy line)
    expect rates.map(line => line.ends_with(",-30.438,yes")) == [true; 4]
    expect rates[3] == "0,3,2020-12-26,2024-11-23,120,-30.438,yes"
  })
}
