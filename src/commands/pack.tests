// Making a stack from TEXT.
import server/scenarios { CommandResult, check_all_or_nothing, read_file_bytes, run_command }
import ../main { bytes_of, refused, with_stack }
import ./inputs { example }

test "pack reads standard input, and its tolerance is a quarter of a step" with scenarios {
  with_stack(example, () => {
    command = "pack - other --step 27.733 --tolerance 6.933 --tile 3"
    expect run_command(command, input: example.text) == CommandResult {}
    expect bytes_of("other") == bytes_of("stack")
  })
}

test "pack never replaces a file, and makes none from bad input" with scenarios {
  with_stack(example, () => {
    before = bytes_of("stack")
    expect run_command("pack text stack --step 5") == refused(`"stack": it already exists`)
    expect bytes_of("stack") == before
    expect run_command("pack - other --step 5", input: "grid 2026-01-05 2026-01-17")
      == refused("line 1: this grid has no rows")
    for options in ["--step 0", "--step 3000000", "--step 4 --tolerance 2"] {
      expect run_command("pack text other {options}").stderr.contains("the step has to be")
    }

    expect read_file_bytes("other") is none
  })
}

test "whatever fails, pack makes the whole stack or none of it" with scenarios {
  with_stack(example, () => check_all_or_nothing("pack text other --step 5"))
}
