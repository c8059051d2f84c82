import file_details
import system { FakeDisk }
import tasks
import time { Date }
import ./header { Grid }
import ./samples { scale }

with Fs, Disk, FileInfo, FileControl = FakeDisk.new()

fn one_value(value: Change = 70) -> List<u8> {
  grid = Grid { from: Date.from_day_number(0), to: Date.from_day_number(12) }
  header = Header { rows: 1, columns: 1, tile_side: 1, scale, grids: [grid] }
  encoding.encode_stack(header, (_, _, _) => value)
}

test "a second stack is found on either side of a piece's end, and across it" {
  gap = each(1, 2) * piece_size - each(0..=9)
  Fs.files["both"] = concat([one_value(), List.filled(gap, u8(0)), encoding.magic])
  expect Stack.open("both") fails Damage.second_stack
}

test "a stack that's appended while the corrections are worked out isn't cut off" {
  Fs.files["both"] = one_value()
  stack = Stack.open_to_correct("both")
  io.open_to_write("both").add(one_value())
  expect stack.store(none, Map(), keeps_area: false) fails Damage.changed
  expect io.read("both") == one_value() + one_value()
}

test "a copy is noticed even if it keeps the size and the time, as cp -p can" {
  Fs.files["stack"] = one_value()
  (stack, before) = (Stack.open("stack"), file_details.metadata_of(io.open("stack")))
  _ = tasks.sleep(1s)
  io.open_to_write("stack").write_at(0, one_value(71))
  file_details.set_times("stack", before.modified, before.accessed)
  expect stack.cell(none, 0, 0) fails Damage.changed
}

// No time passes here, so the write leaves the stamp as it was.
test "a second stack that the stamp misses isn't cut off" {
  Fs.files["both"] = one_value() + List.filled(one_value().size, u8(0))
  stack = Stack.open_to_correct("both")
  io.open_to_write("both").write_at(one_value().size, one_value())
  expect stack.store(none, Map(), keeps_area: false) fails Damage.second_stack
  expect io.read("both") == one_value() + one_value()
}
