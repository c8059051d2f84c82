// The bytes of a stack file, as FORMAT.md describes them.
import crc
import time { Date }
import ./closure { Scale }
import ./corrections { ByCell, Correction }
import ./header { Area, Extent, Grid, Header }
import ./network { Change }
import ./reference { Reference }

pub const magic = "SINKSTK1"
pub const prefix_size = 12  // A section begins with its name and the size of its body.
const frame_size = prefix_size + 4
const fixed_header_size = 20
const correction_size = 20
const bounds_size = 32
pub const area_size = frame_size + bounds_size
const not_measured = i32.min_value()

pub type Damage =
  | not_a_stack
  | cut_short
  | header
  | tile(Int)
  | stored       // The area or the corrections can't be read, or don't belong together.
  | out_of_date  // They can be read, but hold offsets or corrections that the tiles don't give.
  | second_stack
  | changed

pub Damage is Shown {
  fn text(self) -> Text {
    match self {
      :not_a_stack => "this isn't a stack file"
      :cut_short => "the stack is cut short"
      :header => "the stack's header is damaged"
      :tile(number) => "tile {number} is damaged"
      :stored | :out_of_date =>
        "the corrections are damaged, unfinished or out of date, so run correct again"
      :second_stack => "this file holds more than one stack"
      :changed => "the stack changed while it was being read"
    }
  }
}

fn section(name: Str, body: [u8]) -> List<u8> {
  var bytes = concat([name, u64(body.size).le_bytes(), body])
  bytes.put_le32(crc.crc32(0, bytes))
  bytes
}

// Returns none unless the bytes are exactly one sound section with this name.
fn body_of(name: Str, bytes: [u8]) -> [u8]? {
  from bytes
  claim (result is not none) == is_section(name, bytes)
  claim if result is some(found) { found == bytes[12..bytes.size - 4] }

  end = bytes.size - 4
  body = try bytes.slice(prefix_size, end)
  is_sound = bytes.starts_with(name)
    and bytes.le64(4) == u64(body.size)
    and bytes.le32(end) == crc.crc32(0, bytes[..end])
  if is_sound { body } else { none }
}

spec fn is_section(name: [u8], bytes: [u8]) -> Bool {
  end = bytes.size - 4
  16 <= bytes.size <= Size.max_items()
    and name.is_prefix_of(bytes)
    and little_endian(bytes[4..12]) == bytes.size - 16
    and little_endian(bytes[end..]) == crc.crc32(0, bytes[..end])
}

fn signed_at(bytes: [u8], at: Int) -> i32 { i32.wrap(bytes.load_le32(at)) }

fn encode_header(header: Header) -> List<u8> {
  claim result.size == frame_size + fixed_header_size + 8 * header.grids.size

  var body = List<u8>()
  for extent in [header.rows, header.columns, header.tile_side] { body.put_le32(u32(extent)) }
  body.put_le32(u32(header.scale.step))
  body.put_le32(u32(header.scale.tolerance))
  for grid in header.grids {
    body.put_le32(u32.wrap(grid.from.day_number()))
    body.put_le32(u32.wrap(grid.to.day_number()))
  }

  section("HEAD", body)
}

// The size of the header's section, given the first bytes of a file of this size.
pub fn header_size(start: [u8], file_size: Size) -> Int {
  if not start.starts_with(magic) { fail Damage.not_a_stack }
  body_size = start.le64(magic.size + 4) else fail Damage.cut_short
  if i128(body_size) > file_size - magic.size - frame_size { fail Damage.cut_short }
  Int(body_size) + frame_size
}

// Also checks that a file of this size has room for the tiles that the header promises.
pub fn decode_header(bytes: [u8], file_size: Size) -> Header {
  claim if succeeds {
    is_section("HEAD", bytes) and measured_size(result) <= file_size
  }

  header = parse_header(bytes) else fail Damage.header
  value_count = i128(header.rows) * header.columns * header.grids.size
  if value_count > file_size or measured_size(header) > file_size { fail Damage.cut_short }
  header
}

fn parse_header(bytes: [u8]) -> Header? {
  body = try body_of("HEAD", bytes)
  if body.size <= fixed_header_size or (body.size - fixed_header_size) % 8 != 0 { return none }
  var grids = List<Grid>()
  for record in body[fixed_header_size..].chunks(8) {
    (from, to) = (try date_at(record, 0), try date_at(record, 4))
    if from >= to { return none }
    grid = Grid { from, to }
    if grids.last() is some(previous) and previous >= grid { return none }
    grids.push(grid)
  }

  Header {
    rows: try Extent.of(body.load_le32(0)),
    columns: try Extent.of(body.load_le32(4)),
    tile_side: try Extent.of(body.load_le32(8)),
    scale: try Scale.of(signed_at(body, 12), signed_at(body, 16)),
    grids,
  }
}

fn date_at(bytes: [u8], at: Int) -> Date? {
  Date.from_day_number(try time.DayNumber.of(signed_at(bytes, at)))
}

// The size of the file up to a point where this many tiles, with this many cells, have gone by.
fn size_with(header: Header, tiles: Int, cells: Int) -> Int {
  header_end = magic.size + frame_size + fixed_header_size + 8 * header.grids.size
  header_end + tiles * (frame_size + 8) + cells * header.grids.size * 4
}

// Where the last tile ends.
pub fn measured_size(header: Header) -> Int {
  size_with(header, header.tile_count(), header.rows * header.columns)
}

// Where a tile's section starts, and its size.
pub fn tile_place(header: Header, tile: Int) -> (Int, Int) {
  box = header.tile_box(tile)
  cells_before = box.top * header.columns + box.rows * box.left
  start = size_with(header, tile, cells_before)
  (start, size_with(header, tile + 1, cells_before + box.rows * box.columns) - start)
}

// Every byte that's read as part of a tile comes before the place where the corrections are
// written.
pub proof fn tiles_lie_within_measured_size(header: Header, tile: Int) {
  claim if 0 <= tile < header.tile_count() {
    tile_place(header, tile).0 + tile_place(header, tile).1 <= measured_size(header)
  }

  if not (0 <= tile < header.tile_count()) { return }
  header.tiles_follow_on(tile)
  end = header.cells_before(tile) + header.tile_rows(tile) * header.tile_columns(tile)
  mul_monotonic(end, header.rows * header.columns, header.grids.size)
}

fn to_number(value: Change?) -> i32 {
  if value is some(change) { change } else { not_measured }
}

fn encode_tile(tile: Int, values: [Change?]) -> List<u8> {
  claim result.size == frame_size + 8 + 4 * values.size

  var body = List<u8>()
  body.put_le64(u64(tile))
  for value in values { body.put_le32(u32.wrap(to_number(value))) }
  section("TILE", body)
}

pub fn decode_tile(tile: Int, bytes: [u8]) -> List<Change?> {
  claim succeeds
    == (is_section("TILE", bytes) and bytes.size >= 24 and little_endian(bytes[12..20]) == tile)

  body = body_of("TILE", bytes) else fail Damage.tile(tile)
  if body.le64(0) != u64(tile) { fail Damage.tile(tile) }
  List.filled_by((body.size - 8) / 4, i => Change.of(signed_at(body, 8 + 4 * i)))
}

// Encodes a whole stack. `value_at` is given a row, a column and a grid.
pub fn encode_stack(header: Header, value_at: fn(Int, Int, Int) -> Change?) -> List<u8> {
  // So all that `pack` writes comes before the place where the corrections are written.
  claim result.size == measured_size(header)

  var bytes = concat([magic, encode_header(header)])
  spec header_end = bytes.size
  spec var cells = 0
  bytes.reserve(measured_size(header))
  for tile in 0..header.tile_count() {
    invariant bytes.size == header_end + tile * (frame_size + 8) + 4 * header.grids.size * cells
    invariant if tile < header.tile_count() {
      cells == header.cells_before(tile)
    } else {
      cells == header.rows * header.columns
    }

    proof header.tiles_follow_on(tile)
    box = header.tile_box(tile)
    var values = List<Change?>()
    for row in box.top..box.top + box.rows {
      invariant values.size == (row - box.top) * box.columns * header.grids.size

      for column in box.left..box.left + box.columns {
        invariant values.size
          == ((row - box.top) * box.columns + column - box.left) * header.grids.size

        for grid in 0..header.grids.size { values.push(value_at(row, column, grid)) }
      }
    }

    spec cells += box.rows * box.columns

    // The proof is much slower without this step.
    prove tile + 1 < header.tile_count() or cells == header.rows * header.columns
    bytes.append(encode_tile(tile, values))
  }

  bytes
}

// What follows the tiles: the corrections, and the reference that they were worked out for.
pub data Stored { reference: Reference? = none, corrections: ByCell = Map() }

// The area has a section to itself, so that it can stay while the corrections are replaced. They
// repeat it, since a power loss could leave a new area in front of the old corrections.
pub fn encode_stored(reference: Reference?, by_cell: ByCell) -> List<u8> {
  some(Reference { area, offsets }) = reference else return encode_corrections(by_cell)

  // With 8 bytes for each, no bounds or offsets can spell the start of a second stack.
  var body = List<u8>()
  for bound in [area.top, area.bottom(), area.left, area.right()] { body.put_le64(u64(bound)) }
  area_section = section("AREA", body)
  for offset in offsets { body.put_le64(u64.wrap(Int(to_number(offset)))) }
  area_section + section("RCOR", body + encode_records(by_cell))
}

// Returns none unless what follows the tiles begins with a sound area.
pub fn decode_area(header: Header, bytes: [u8]) -> Area? {
  claim if result is some(area) {
    bytes.size >= area_size and is_section("AREA", bytes[..area_size]) and header.covers(area)
  }

  body = try body_of("AREA", try bytes.slice(0, area_size))
  (top, bottom) = (try bound_at(body, 0), try bound_at(body, 8))
  (left, right) = (try bound_at(body, 16), try bound_at(body, 24))
  area = Area { top, left, rows: bottom - top + 1, columns: right - left + 1 }
  if header.covers(area) { area } else { none }
}

fn bound_at(bytes: [u8], at: Int) -> Int? { Int(try u32.of(bytes.load_le64(at))) }

pub fn decode_stored(header: Header, bytes: [u8]) -> Stored {
  claim if succeeds and result.reference is none { is_section("CORR", bytes) }
  claim if succeeds and result.reference is some(reference) {
    decode_area(header, bytes) == reference.area
      and is_section("RCOR", bytes[48..])
      and bytes[60..92] == bytes[12..44]  // The corrections name the same area.
  }

  area = decode_area(header, bytes)
    else return Stored { corrections: decode_corrections(header, bytes) }
  body = body_of("RCOR", bytes[area_size..]) else fail Damage.stored
  records_start = bounds_size + 8 * header.grids.size
  if body.size < records_start or body[..bounds_size] != bytes[prefix_size..area_size - 4] {
    fail Damage.stored
  }

  var offsets = List<Change?>()
  for record in body[bounds_size..records_start].chunks(8) {
    number = i32.of(Int.wrap(record.load_le64(0))) else fail Damage.stored
    offsets.push(Change.of(number))
  }

  corrections = decode_records(header, body[records_start..])
  Stored { reference: Reference { area, offsets }, corrections }
}

pub fn encode_corrections(by_cell: ByCell) -> List<u8> { section("CORR", encode_records(by_cell)) }

fn encode_records(by_cell: ByCell) -> List<u8> {
  var body = List<u8>()
  for (row, column), list in by_cell {
    for correction in list {
      for number in [row, column, correction.grid] { body.put_le32(u32(number)) }
      body.put_le64(u64.wrap(correction.steps))
    }
  }

  body
}

pub fn decode_corrections(header: Header, bytes: [u8]) -> ByCell {
  claim if succeeds { is_section("CORR", bytes) }

  body = body_of("CORR", bytes) else fail Damage.stored
  decode_records(header, body)
}

fn decode_records(header: Header, body: [u8]) -> ByCell {
  if body.size % correction_size != 0 { fail Damage.stored }
  var by_cell: ByCell = Map(), previous = (-1, 0, 0)
  for record in body.chunks(correction_size) {
    place = (Int(record.load_le32(0)), Int(record.load_le32(4)), Int(record.load_le32(8)))
    (row, column, grid) = place
    steps = Int.wrap(record.load_le64(12))
    is_inside = row < header.rows and column < header.columns and grid < header.grids.size
    if not is_inside or place <= previous or steps == 0 { fail Damage.stored }
    by_cell.get_or_insert((row, column), []).push(Correction { grid, steps })
    previous = place
  }

  by_cell
}
