// Stacks that are damaged, or whose corrections were forged.
import server/scenarios { read_file, run_command, write_file }
import ../corrections
import ../encoding { Damage }
import ../main { bytes_of, refused, with_stack }
import ../samples
import ./inputs { Input, example, grids_text, offset_grids }

// Damages a corrected stack, by flipping a bit or else cutting it off, and tries every command.
fn expect_damage_refused(position: fn(Int, Int) -> Int, flipped_bit: u8?) {
  uncorrected = bytes_of("stack")
  _ = run_command("correct stack")
  corrected = bytes_of("stack")
  var bytes = copy corrected
  at = position(uncorrected.size, corrected.size)
  if flipped_bit is some(bit) { bytes[at] ^= u8(1) << (bit % 8) } else { bytes.truncate(at) }
  if bytes == uncorrected { return }  // Without its corrections, it's a sound stack.
  write_file("stack", bytes)
  expect run_command("history stack --out csv").exit_code == 2
  expect read_file("csv") is none
  expect run_command("check stack").exit_code == 2

  // Only the corrections can be worked out again. Any other damage leaves the file as it was.
  outcome = run_command("correct stack")
  if at < uncorrected.size {
    expect outcome.exit_code == 2 and outcome.stdout == "" and bytes_of("stack") == bytes
  } else {
    expect outcome.exit_code == 0 and bytes_of("stack") == corrected
  }
}

test "a stack with a changed byte or a lost end is refused" (position: u16, flipped_bit: u8?)
    with scenarios {
  with_stack(example, () => expect_damage_refused((_, size) => Int(position) % size, flipped_bit))
}

test "a stack that's damaged on either side of the last tile's end is refused" with scenarios {
  offset = each(-5, -1, 0, 4, 12, 135)
  flipped_bit: u8? = each(none, 0, 7)
  with_stack(example, () => expect_damage_refused((end, _) => end + offset, flipped_bit))
}

test "one cell's history is refused if its own tile is damaged" with scenarios {
  with_stack(example, () => {
    var bytes = bytes_of("stack")
    bytes[bytes.size - 5] ^= 1
    write_file("stack", bytes)
    expect run_command("history stack --row 3 --column 5") == refused("tile 3 is damaged")
  })
}

test "one cell's history needs no tile of the area" with scenarios {
  with_stack(offset_grids, () => {
    size = bytes_of("stack").size
    _ = run_command("correct stack --reference 1,2")
    before = run_command("history stack --row 0 --column 1")
    var bytes = bytes_of("stack")
    bytes[size - 5] ^= 1
    write_file("stack", bytes)
    expect before.exit_code == 0 and run_command("history stack --row 0 --column 1") == before
    for command in ["check", "correct", "history"] {
      expect run_command("{command} stack") == refused("tile 5 is damaged")
    }

    expect bytes_of("stack") == bytes
  })
}

test "correct replaces whatever follows the tiles, even if that's longer" with scenarios {
  with_stack(example, () => {
    _ = run_command("correct stack")
    corrected = bytes_of("stack")
    write_file("stack", concat([corrected, "more"]))
    expect run_command("history stack") == refused("{Damage.stored}")
    expect run_command("correct stack").exit_code == 0 and bytes_of("stack") == corrected
  })
}

test "a damaged area is refused and replaced, and a sound one outlives damaged corrections"
    with scenarios {
  at = each(0, 4, 12, 20, 47, 48, 60, 92, 150, 191)  // The area's section has 48 bytes, of 192.
  flipped_bit: u8? = each(none, 0)
  with_stack(offset_grids, () => {
    measured = bytes_of("stack")
    _ = run_command("correct stack")
    without_area = bytes_of("stack")
    _ = run_command("correct stack --reference 0,0-1")
    with_area = bytes_of("stack")
    expect with_area.size == measured.size + 192
    var bytes = copy with_area
    if flipped_bit is none {
      bytes.truncate(measured.size + at)
    } else {
      bytes[measured.size + at] ^= 1
    }

    if bytes == measured { return }
    write_file("stack", bytes)
    for options in ["check", "check --reference 1,2", "history", "history --row 0 --column 0"] {
      expect run_command("{options} stack") == refused("{Damage.stored}")
    }

    expect run_command("correct stack").exit_code == 0
    expect bytes_of("stack") == if at < 48 { without_area } else { with_area }
    write_file("stack", bytes)
    expect run_command("correct stack --reference 0,0-1").exit_code == 0
    expect bytes_of("stack") == with_area
  })
}

test "a stored correction of a value that wasn't measured is refused" with scenarios {
  with_stack(example, () => {
    forged = Map.of_pairs([((3, 0), List.filled(1, corrections.Correction { grid: 1, steps: 1 }))])
    write_file("stack", bytes_of("stack") + encoding.encode_corrections(forged))
    expect run_command("history stack --out csv") == refused("{Damage.out_of_date}")
  })
}

// An earlier version of `correct` stored this one, though a repair that's as simple leaves it out.
test "a stored correction that the loops don't single out is refused" with scenarios {
  cell = samples.read_planted("1-2=-1 1-3 1-4 2-3 2-4 3-4 3-5=1 3-6 4-5 4-6=-1").cell
  guess = Map.of_pairs([((0, 0), List.filled(1, corrections.Correction { grid: 0, steps: 1 }))])
  with_stack(Input { text: grids_text([cell], 1), options: "--step 0.1" }, () => {
    write_file("stack", bytes_of("stack") + encoding.encode_corrections(guess))
    for options in ["--out csv", "--row 0 --column 0"] {
      expect run_command("history stack {options}") == refused("{Damage.out_of_date}")
    }

    expect run_command("correct stack").exit_code == 0
    expect run_command("history stack").exit_code == 0
  })
}
