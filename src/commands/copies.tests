// A stack that's copied over another while a command reads it.
import sim
import server/scenarios { CommandResult, read_file, run_command, write_file }
import ../main { bytes_of, pack_as, refused, with_stack }
import ../samples { run_pairs, sample_over }
import ./inputs { Input, grids_text }

const changed = "the stack changed while it was being read"

// 2 by 2 cells, in a tile each, that all sink by `speed` millimeters from one date to the next.
fn sinking(dates: Int, speed: Int) -> Input {
  cell = sample_over(run_pairs(dates, 2), (from, to) => -1000 * speed * (to - from))
  Input { text: grids_text(List.filled(4, cell), 2), options: "--step 28 --tile 1" }
}

// Runs a command, and copies these bytes over `stack` just before one of its file operations.
// Returns none if it doesn't make that many.
fn run_with_copy(command: Str, operation: Int, bytes: [u8]) -> CommandResult? {
  (outcome, copied) = sim.pause_at_file_operation(
    operation,
    1m,
    () => run_command(command),
    _ => {
      scenarios.wait(1s)
      write_file("stack", bytes)
    },
  )

  copied.map(_ => outcome)
}

// The number of the file operation that's a command's `nth` read of a stack, once it's open.
// Opening it takes nine operations, and each read is followed by a look for a change.
fn at_read(nth: Int) -> Int { 9 + 2 * nth - 1 }

// What's written over a corrected stack.
type Arrival = same_size | larger | smaller | other_area | half_copied

fn arrival_bytes(arrival: Arrival) -> List<u8> {
  (dates, speed, area) = match arrival {
    :same_size | :half_copied => (4, 2, "0,0")
    :larger => (5, 2, "0,0")
    :smaller => (3, 2, "0,0")
    :other_area => (4, 1, "1,1")
  }

  _ = pack_as("newer", sinking(dates, speed))
  expect run_command("correct newer --reference {area}").exit_code == 0
  bytes = bytes_of("newer")
  if arrival == :half_copied { copy bytes[..bytes.size / 2] } else { bytes }
}

// What a command said, and the files that it left.
data Ending { outcome: CommandResult, stack: List<u8>, csv: Text? }

fn ending(outcome: CommandResult) -> Ending {
  Ending { outcome, stack: bytes_of("stack"), csv: read_file("csv") }
}

fn start_with(stack: [u8]) {
  write_file("stack", stack)
  write_file("csv", "as it was")
}

test "correct leaves a stack that's copied over its own as it was copied" with scenarios {
  (dates, option) = each((5, ""), (4, "--reference 0,0"))
  with_stack(sinking(4, 1), () => {
    newer = pack_as("newer", sinking(dates, 2))

    // It has read the stored area, or made one pass over the given one, and is about to read a
    // tile.
    outcome = run_with_copy("correct stack {option}", at_read(2), newer)
    expect bytes_of("stack") == newer and outcome == refused(changed)
  })
}

// Either stack alone gives 0.000 everywhere.
test "history doesn't mix its stack with one that's copied over it" with scenarios {
  // It reads what follows the tiles twice, then the area's tile four times, and then the cells.
  (after_first_read_of_area, before_first_cell) = (at_read(3) + 1, at_read(7))
  moment = each(after_first_read_of_area, before_first_cell)
  with_stack(sinking(4, 1), () => {
    _ = pack_as("newer", sinking(4, 2))
    for name in ["stack", "newer"] {
      expect run_command("correct {name} --reference 0,0").exit_code == 0
    }

    outcome =
      run_with_copy("history stack --rates", moment, bytes_of("newer")) else panic("it ended")
    expect not outcome.stdout.contains("-30.438")
    expect CommandResult { ..outcome, stdout: "" } == refused(changed)
  })
}

test "whenever a stack is copied in, a command acts on one whole stack or says that it changed"
    with scenarios {
  command = each(
    "check stack",
    "check stack --reference 0,1",
    "correct stack",
    "correct stack --reference 0,1",
    "correct stack --reference none",
    "history stack",
    "history stack --rates --out csv",
    "history stack --row 1 --column 1 --out csv",
  )
  arrival = each(Arrival.all)
  with_stack(sinking(4, 1), () => {
    expect run_command("correct stack --reference 0,0").exit_code == 0
    (older, newer) = (bytes_of("stack"), arrival_bytes(arrival))
    start_with(newer)
    copied_first = ending(run_command(command))
    start_with(older)
    copied_last = Ending { ..ending(run_command(command)), stack: newer }

    var endings = List<Ending>()
    loop {
      start_with(older)
      outcome = run_with_copy(command, endings.size + 1, newer) else break
      endings.push(ending(outcome))
    }

    // It ends with a cut, a write and a sync, and can't see a copy just before the first two.
    if command.starts_with("correct") { endings.remove_range(endings.size - 3, endings.size - 1) }
    for found in endings {
      if found == copied_first or found == copied_last { continue }
      expect CommandResult { ..found.outcome, stdout: "" } == refused(changed)
      expect found.stack == newer and found.csv == "as it was"
      expect copied_last.outcome.stdout.starts_with(found.outcome.stdout)
    }
  })
}
