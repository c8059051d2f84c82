import system { FakeDisk }
import time { Date }
import ./header { Grid }
import ./samples { scale }

with Fs, Disk, FileInfo, FileControl = FakeDisk.new()

fn one_value() -> List<u8> {
  grid = Grid { from: Date.from_day_number(0), to: Date.from_day_number(12) }
  header = Header { rows: 1, columns: 1, tile_side: 1, scale, grids: [grid] }
  encoding.encode_stack(header, (_, _, _) => 70)
}

test "a second stack is found on either side of a piece's end, and across it" {
  gap = each(1, 2) * piece_size - each(0..=9)
  Fs.files["both"] = concat([one_value(), List.filled(gap, u8(0)), encoding.magic])
  expect Stack.open("both") fails Damage.second_stack
}

test "a stack that's appended while the corrections are worked out isn't cut off" {
  Fs.files["both"] = one_value()
  stack = Stack.open_to_correct("both")
  io.open_to_write("both").add(one_value())
  expect stack.store(none, Map(), keeps_area: false) fails Damage.second_stack
  expect io.read("both") == one_value() + one_value()
}
