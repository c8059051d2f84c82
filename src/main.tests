// Runs the real main on a simulated machine, for the tests in commands/.
import server/scenarios { CommandResult, read_file_bytes, run_command }
import ./commands/inputs { Input }

// Runs a test's commands with the input saved as `text`, and packed as `stack`.
pub fn with_stack(input: Input, scene: fn()) {
  scenarios.run(main, autostart: false, files: [("text", input.text)], () => {
    expect run_command("pack text stack {input.options}") == CommandResult {}
    scene()
  })
}

// Packs another stack from standard input, and returns its bytes.
pub fn pack_as(name: Str, input: Input) -> List<u8> {
  expect run_command("pack - {name} {input.options}", input: input.text) == CommandResult {}
  bytes_of(name)
}

pub fn bytes_of(path: Str) -> List<u8> { read_file_bytes(path) else panic("there's no {path}") }

pub fn refused(message: Str) -> CommandResult {
  CommandResult { exit_code: 2, stderr: "sinkstack: {message}\n" }
}
