// Where `history` will and won't write.
import file_details
import io
import server/scenarios { CommandResult, main_host, read_file, run_command, write_file }
import ../main { bytes_of, refused, with_stack }
import ./inputs { example }

test "history refuses to write over its stack, or to look outside it" with scenarios {
  with_stack(example, () => {
    expect run_command("history stack --out ./stack") == refused("--out is the stack itself")
    expect run_command("history stack --row 0 --column 6")
      == refused("the last cell is row 3, column 5")
    expect run_command("history stack --row 0").exit_code == 2
    expect run_command("history text") == refused("this isn't a stack file")
  })
}

test "history refuses to write over another stack" with scenarios {
  with_stack(example, () => {
    _ = run_command("pack - other --step 28", input: "grid 2026-01-05 2026-01-17\n-4.5\n")
    expect run_command("history stack --out other") == refused("--out is a stack")
    expect run_command("history other").stdout == """
      row,column,date,since,height_mm,checked
      0,0,2026-01-05,2026-01-05,0.000,yes
      0,0,2026-01-17,2026-01-05,-4.500,no

      """
  })
}

test "--out is refused just when it leads to a file that begins as a stack does" with scenarios {
  (kept, is_corrected, is_stack) = each(
    (0, false, false),
    (7, false, false),
    (8, false, true),
    (999, false, true),
    (999, true, true),
  )
  out = each("other", "link")
  cell = each("", "--row 0 --column 0")
  with_stack(example, () => {
    _ = run_command("pack text other --step 27.733")
    if is_corrected { _ = run_command("correct other") }
    before = copy bytes_of("other").first_items(kept)
    write_file("other", before)
    main_host().run_function(() => file_details.make_symlink("other", "link"))
    outcome = run_command("history stack --out {out} {cell}")
    if is_stack {
      expect outcome == refused("--out is a stack") and bytes_of("other") == before
    } else {
      expect outcome.exit_code == 0
      expect read_file("other") == run_command("history stack {cell}").stdout
    }
  })
}

test "an --out that can't be read may be a stack, so it's refused" with scenarios {
  with_stack(example, () => {
    write_file("other", bytes_of("stack"))
    main_host()
      .run_function(() => file_details.set_metadata(io.open_to_write("other"), mode: 0o200))
    expect run_command("history stack --out other") == refused(`"other": access is denied`)
  })
}

test "history doesn't replace a stack that's packed while it works" with scenarios {
  cell = each("", "--row 0 --column 0")
  with_stack(example, () => {
    expect main_host().edit_disk(disk => disk.stall("stack"))
    slow = scenarios.start_command("history stack --out other {cell}")
    scenarios.wait(1s)
    expect run_command("pack text other --step 5") == CommandResult {}
    packed = bytes_of("other")
    _ = main_host().edit_disk(disk => disk.stall(none))
    expect slow.wait_for_exit(10s) == 2 and slow.stderr() == "sinkstack: --out is a stack\n"
    expect bytes_of("other") == packed
  })
}
