import codec
import ./samples { scale }

fn grid_between(from: time.DayNumber, to: time.DayNumber) -> Grid {
  Grid { from: Date.from_day_number(from), to: Date.from_day_number(to) }
}

fn header_of(rows: Extent, columns: Extent, tile_side: Extent) -> Header {
  Header { rows, columns, tile_side, scale, grids: [grid_between(-1, 12), grid_between(12, 24)] }
}

fn read_header(file: [u8]) -> Header {
  decode_header(file[magic.size..magic.size + header_size(file, file.size)], file.size)
}

test "a stack's bytes are those that were worked out by hand" {
  header = Header { ..header_of(1, 2, 2), grids: [grid_between(-1, 12)] }
  file = encode_stack(header, (_, column, _) => if column == 0 { -2 } else { none })
  expected = """
    53494e4b53544b31
    48454144 1c00000000000000
    01000000 02000000 02000000 64000000 0a000000 ffffffff 0c000000 8b4259f0
    54494c45 1000000000000000
    0000000000000000 feffffff 00000080 8b32f264
    """
  expect codec.hex(file) == expected.words().list().join("")
}

test "every value reads back, however the tiles are cut" {
  header = header_of(each(1, 4, 5), each(1, 4, 7), each(1, 2, 3, 32))
  file = encode_stack(header, (row, column, grid) => Change.of(100 * row - 10 * column + grid))
  expect read_header(file) == header and file.size == measured_size(header)
  for row in 0..header.rows {
    for column in 0..header.columns {
      tile = header.tile_at(row, column)
      box = header.tile_box(tile)
      (start, size) = tile_place(header, tile)
      cell = (row - box.top) * box.columns + column - box.left
      values = decode_tile(tile, file[start..start + size])
      expect values[2 * cell + 1] == Change.of(100 * row - 10 * column + 1)
    }
  }
}

test "a tile in the wrong place is refused" {
  expect decode_tile(1, encode_tile(2, [5])) fails :tile(1)
}

// A header's section with one number replaced, and a checksum to match.
fn forged_header(at: Int, number: Int) -> List<u8> {
  sound = encode_header(header_of(u32.max_value(), 1, 1))
  var body = copy sound[prefix_size..sound.size - 4]
  body.store_le32(at, u32.wrap(number))
  section("HEAD", body)
}

test "an impossible header is refused, even with the right checksum" {
  (at, number) = each(
    (0, 0),    // no rows
    (8, 0),    // empty tiles
    (12, 0),   // no step
    (16, 50),  // a tolerance of half a step
    (16, -1),
    (24, -1),       // a grid from a date to itself
    (28, -2),       // grids out of order
    (32, 1 << 30),  // not a date
  )
  expect decode_header(forged_header(at, number), 1 << 50) fails :header
}

test "a header can't promise more than its file holds" {
  expect decode_header(forged_header(4, each(1, 0xffff_ffff)), 1000) fails :cut_short
}

test "no number in a header makes the reader panic" (field: u8, number: u32) {
  header = decode_header(forged_header(4 * (field % 9), number), 1 << 40) catch _ { return }
  expect measured_size(header) <= 1 << 40
}

test "corrections read back" (steps: Int) {
  if steps == 0 { return }
  by_cell: ByCell = Map.of_pairs([
    ((0, 2), [Correction { grid: 0, steps }, Correction { grid: 1, steps: 1 }]),
    ((1, 2), [Correction { grid: 0, steps: -2 }]),
  ])

  bytes = encode_corrections(by_cell)
  expect codec.hex(bytes[52..72]) == "010000000200000000000000feffffffffffffff"
  expect decode_corrections(header_of(2, 3, 1), bytes) == by_cell
}

test "a correction that's outside the stack, empty or repeated is refused" {
  (row, column, grid, steps, copies) =
    each((2, 0, 0, 1, 1), (0, 3, 0, 1, 1), (0, 0, 2, 1, 1), (0, 0, 0, 0, 1), (0, 0, 0, 1, 2))
  by_cell: ByCell = Map.of_pairs([((row, column), List.filled(copies, Correction { grid, steps }))])
  expect decode_corrections(header_of(2, 3, 1), encode_corrections(by_cell)) fails :stored
}

fn reference_at(top: Int, left: Int, take offsets: List<Change?>) -> Reference {
  Reference { area: Area { top, left, rows: 1, columns: 2 }, offsets }
}

fn one_correction() -> ByCell {
  Map.of_pairs([((0, 2), List.filled(1, Correction { grid: 0, steps: -1 }))])
}

test "a stored reference's bytes are those that were worked out by hand" {
  expected = """
    41524541 2000000000000000
    0300000000000000 0300000000000000 0100000000000000 0200000000000000 c06ca0d1
    52434f52 4400000000000000
    0300000000000000 0300000000000000 0100000000000000 0200000000000000
    feffffffffffffff 00000080ffffffff
    00000000 02000000 00000000 ffffffffffffffff 54f9e67f
    """
  expect codec.hex(encode_stored(reference_at(3, 1, [-2, none]), one_correction()))
    == expected.words().list().join("")
}

test "what's stored reads back" (first: Change?, second: Change, has_area: Bool) {
  reference = if has_area { some(reference_at(1, 1, [first, second])) } else { none }
  bytes = encode_stored(reference, one_correction())
  expect decode_stored(header_of(2, 3, 1), bytes)
    == Stored { reference, corrections: one_correction() }
}

test "corrections aren't read with another area, or without their own" {
  mine = encode_stored(reference_at(0, 0, [5, 5]), one_correction())
  other = encode_stored(reference_at(0, 1, [5, 5]), one_correction())
  for bytes in [
    concat([other[..area_size], mine[area_size..]]),
    concat([mine[..area_size], encode_corrections(one_correction())]),
    copy mine[area_size..],
    copy mine[..area_size],
  ] {
    expect decode_stored(header_of(2, 3, 1), bytes) fails :stored
  }
}

test "an impossible area or offset is refused, even with the right checksums" {
  (at, number) = each((0, 1), (8, 2), (16, 2), (24, 3), (0, -1), (24, 1 << 32), (32, 1 << 31))
  sound = encode_stored(reference_at(0, 0, [5, 5]), Map())
  var body = copy sound[area_size + prefix_size..sound.size - 4]
  body.store_le64(at, u64.wrap(number))
  bytes = section("AREA", body[..bounds_size]) + section("RCOR", body)
  expect decode_stored(header_of(2, 3, 1), bytes) fails :stored
}

test "stored corrections with too few offsets are refused" {
  bytes = encode_stored(reference_at(0, 0, [5]), Map())
  expect decode_stored(header_of(2, 3, 1), bytes) fails :stored
}
