// What has to survive any order of commands, two at once, or one that's interrupted.
import server/scenarios { check_concurrent, run_command, write_file }
import ../encoding { Damage }
import ../main { bytes_of, refused, with_stack }
import ./inputs { example, offset_grids }

type FileName = stack | other | spare

// Something that a user might do, with any file in any place.
type Act =
  | pack(FileName)
  | check(FileName)
  | correct(FileName)
  | refer(FileName)
  | history(FileName, out: FileName, is_one_cell: Bool)
  | damage(FileName, position: u16)
  | append(FileName, to: FileName)

table Concurrent | arguments: Str {
  check          | "check stack"
  correct        | "correct stack"
  refer          | "correct stack --reference 2-3,4-5"
  history        | "history stack"
}

// Stops `correct` in every way, on a stack that has this area stored.
fn expect_correct_resumes(stored: Str, option: Str) {
  with_stack(offset_grids, () => {
    (measured, uncorrected) = (bytes_of("stack"), run_command("history stack"))
    _ = run_command("correct stack --reference {stored}")
    write_file("spare", bytes_of("stack"))
    _ = run_command("correct spare {option}")
    sound = [run_command("history stack"), run_command("history spare")]
    simulate(() => { _ = run_command("correct stack {option}") })

    // In the meantime, no corrections are used with an area that isn't theirs.
    expect bytes_of("stack").starts_with(measured)
    outcome = run_command("history stack")
    expect outcome == refused("{Damage.stored}")
      or sound.has(outcome)
      or (option != "" and outcome == uncorrected)

    expect run_command("correct stack {option}").exit_code == 0
    scenarios.power_loss()
    expect bytes_of("stack") == bytes_of("spare")
  })
}

test "no command changes the measured values of any stack" (acts: [Act; 8]) with scenarios {
  with_stack(example, () => {
    _ = run_command("pack text other --step 5")

    // Each file that has measured values, up to where the last of them ends.
    var measured = Map.of(["stack", "other"], name => (copy name, bytes_of(name)))
    for act in acts {
      match act {
        :pack(file) => if run_command("pack text {file.name} --step 5").exit_code == 0 {
          _ = measured.get_or_insert(file.name, bytes_of(file.name))
        }
        :check(file) => _ = run_command("check {file.name}")
        :correct(file) => _ = run_command("correct {file.name}")
        :refer(file) => _ = run_command("correct {file.name} --reference 2-3,4-5")
        :history(file, out, is_one_cell) => {
          cell = if is_one_cell { "--row 0 --column 0" } else { "" }
          _ = run_command("history {file.name} --out {out.name} {cell}")
        }
        :damage(file, position) => if edit measured.get(file.name) is some(kept) {
          var bytes = bytes_of(file.name)
          bytes[8 + Int(position) % (bytes.size - 8)] ^= 1  // Without those 8, it's not a stack.
          write_file(file.name, bytes)
          kept = copy bytes[..kept.size]
        }
        :append(file, to) => if measured.has(file.name) and measured.has(to.name) {
          before = bytes_of(to.name)
          write_file(to.name, before + bytes_of(file.name))
          measured[to.name] = before + measured[file.name]
        }
      }

      for name, kept in measured { expect bytes_of(name).starts_with(kept) }
    }
  })
}

test "two commands at once act as if one ran after the other" (
  first: Concurrent,
  second: Concurrent,
) with scenarios {
  with_stack(example, () => check_concurrent(first.arguments, second.arguments))
}

test "whatever stops correct, the measured values survive and a second run finishes"
    with scenarios {
  with_stack(example, () => {
    measured = bytes_of("stack")
    write_file("spare", measured)
    _ = run_command("correct spare")
    simulate(() => { _ = run_command("correct stack") })
    expect bytes_of("stack").starts_with(measured)
    expect run_command("correct stack").exit_code == 0
    scenarios.power_loss()
    expect bytes_of("stack") == bytes_of("spare")
  })
}

test "whatever stops correct, the stored area that it was using survives" with scenarios {
  expect_correct_resumes("0,0-1", "")
}

test "whatever stops correct, a second run stores the area that it's given" with scenarios {
  (stored, given) = each(("none", "0,0-1"), ("0,0-1", "1,2"), ("0,0-1", "0,0-1"), ("0,0-1", "none"))
  expect_correct_resumes(stored, "--reference {given}")
}
