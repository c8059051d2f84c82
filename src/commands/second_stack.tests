// Files that hold more than one stack, as `cat` would make.
import server/scenarios { read_file, run_command, write_file }
import ../main { bytes_of, pack_as, refused, with_stack }
import ./inputs { Input, example, length_text, offset_grids }

fn expect_second_stack_refused(bytes: [u8]) {
  write_file("both", bytes)
  for command in [
    "correct both",
    "check both",
    "history both",
    "history both --row 0 --column 0 --out csv",
  ] {
    expect run_command(command) == refused("this file holds more than one stack")
    expect bytes_of("both") == bytes and read_file("csv") is none
  }
}

// A stack with one value, in micrometers.
fn tiny_stack(value: Int) -> List<u8> {
  text = "grid 2026-01-27 2026-02-08\n{length_text(value)}"
  pack_as("tiny{value}", Input { text, options: "--step 27.733 --tile 22" })
}

test "two stacks in one file are refused" with scenarios {
  with_stack(example, () => {
    one = tiny_stack(70)
    expect_second_stack_refused(one + one)
  })
}

test "a second stack is refused after any part of the corrections, and whatever else" (
  written: u8,
  between: List<u8>,
  after: List<u8>,
) with scenarios {
  with_stack(example, () => {
    measured = bytes_of("stack")
    _ = run_command("correct stack")
    corrected = bytes_of("stack")
    unfinished = corrected[..measured.size + Int(written) % (corrected.size - measured.size)]
    for first in [measured[..], unfinished, corrected[..]] {
      expect_second_stack_refused(concat([first, between, "SINKSTK1", after]))
    }
  })
}

// The lost byte is the one that a stack begins with, so the last tile still seems sound.
test "a second stack is refused even if it begins inside the first one's checksum" with scenarios {
  with_stack(example, () => {
    one = tiny_stack(110)
    expect one.ends_with("S")
    expect_second_stack_refused(concat([one[..one.size - 1], one]))
  })
}

test "correct replaces what only looks like a second stack" with scenarios {
  tail = each("SINKSTK", "INKSTK1", "SINKSTK2", "SINK STK1")
  with_stack(example, () => {
    measured = bytes_of("stack")
    _ = run_command("correct stack")
    corrected = bytes_of("stack")
    write_file("stack", concat([measured, tail]))
    expect run_command("correct stack").exit_code == 0 and bytes_of("stack") == corrected
  })
}

test "measured values that spell SINKSTK1 aren't a second stack" with scenarios {
  with_stack(example, () => {
    text = "grid 2026-01-05 2026-01-17\n1263421.779 827020.371"
    _ = run_command("pack - other --step 5", input: text)
    expect bytes_of("other")[8..].contains("SINKSTK1")
    expect run_command("correct other").exit_code == 0
  })
}

test "offsets that spell SINKSTK1 aren't a second stack" with scenarios {
  with_stack(offset_grids, () => {
    text = "grid 2026-01-05 2026-01-17\n1263421.779\ngrid 2026-01-17 2026-01-29\n827020.371"
    _ = run_command("pack - other --step 5", input: text)
    expect run_command("correct other --reference 0,0").exit_code == 0
    expect run_command("check other").exit_code == 0
  })
}
