// These tests run the real main on a simulated machine.
import server/scenarios { CommandResult, check_all_or_nothing, read_file_bytes, run_command }

const example: Str = embed "../example/pluit.txt"

// Runs a test's commands with the example packed as `stack`, in tiles that cut through its patch.
fn with_stack(scene: fn()) {
  scenarios.run(main, autostart: false, files: [("text", example)], () => {
    expect run_command("pack text stack --step 27.733 --tile 3") == CommandResult {}
    scene()
  })
}

fn bytes_of(path: Str) -> List<u8> { read_file_bytes(path) else panic("there's no {path}") }

fn refused(message: Str) -> CommandResult {
  CommandResult { exit_code: 2, stderr: "sinkstack: {message}\n" }
}

test "pack reads standard input, and its tolerance is a quarter of a step" with scenarios {
  with_stack(() => {
    command = "pack - other --step 27.733 --tolerance 6.933 --tile 3"
    expect run_command(command, input: example) == CommandResult {}
    expect bytes_of("other") == bytes_of("stack")
  })
}

test "pack never replaces a file, and makes none from bad input" with scenarios {
  with_stack(() => {
    before = bytes_of("stack")
    expect run_command("pack text stack --step 5") == refused(`"stack": it already exists`)
    expect bytes_of("stack") == before
    expect run_command("pack - other --step 5", input: "grid 2026-01-05 2026-01-17")
      == refused("line 1: this grid has no rows")
    for options in ["--step 0", "--step 3000000", "--step 4 --tolerance 2"] {
      expect run_command("pack text other {options}").stderr.contains("the step has to be")
    }

    expect read_file_bytes("other") is none
  })
}

test "whatever fails, pack makes the whole stack or none of it" with scenarios {
  with_stack(() => check_all_or_nothing("pack text other --step 5"))
}
