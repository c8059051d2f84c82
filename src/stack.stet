// An open stack file. It's read a row of tiles at a time, so it needn't fit in memory.
import io
import parallel
import ./corrections { ByCell }
import ./encoding { Damage, Stored }
import ./header { Area, Header }
import ./median
import ./network { Change }
import ./reference { Reference, values_from }
import ./watched_file { WatchedFile }

const piece_size = 1 << 16  // How much of a file is searched at a time.

pub type Stack { watched: WatchedFile, pub readonly header: Header }

// `values` has what was measured in each grid, less that grid's offset if there's a reference.
pub data Cell { row: Int, column: Int, values: List<Change?> }

// Whether the path leads to a regular file that begins as a stack does, however damaged the rest
// is.
pub fn is_stack(path: Path) -> Bool {
  claim never uses files except [files.read]
  claim if succeeds { io.stat(path) returned _ }
  claim every contents: List<u8> {
    if succeeds and io.holds(path.display(), contents) {
      every io.stat(_) returned found {
        result
          == (found is some(stat)
            and stat.kind == :file
            and stat.size >= 8
            and encoding.magic.bytes.is_prefix_of(contents))
      }
    }
  }

  // Nothing else is opened, since reading a pipe would wait, or take what's meant for its reader.
  stat = io.stat(path) else return false
  if stat.kind != :file or stat.size < encoding.magic.size { return false }
  io.open(path).read_exact(0, encoding.magic.size) is some(start) and start == encoding.magic.bytes
}

pub fn Stack.open(path: Path) -> Stack {
  file = io.open(path)
  file.lock(shared: true)
  Stack.of(file)
}

// Other runs wait until this stack is closed, so none of them sees half of the corrections.
pub fn Stack.open_to_correct(path: Path) -> Stack {
  claim never uses files except [files.read, io.open_to_write, io.File.lock]

  file = io.open_to_write(path, create: false)
  file.lock()
  Stack.of(file)
}

// The file has to be locked first, or the `correct` that it waits for would count as a change.
fn Stack.of(take file: io.File) -> Stack {
  watched = WatchedFile(file)
  size = watched.file.size()
  start = watched.read(0, min(size, encoding.magic.size + encoding.prefix_size))
  bytes = watched.read(encoding.magic.size, encoding.header_size(start, size))
  header = encoding.decode_header(bytes, size)
  refuse_second_stack(watched, encoding.measured_size(header))
  Stack { watched, header }
}

// `end` is where the first stack's tiles end. What follows may be too large to hold in memory.
fn refuse_second_stack(watched: WatchedFile, end: Int) {
  claim every contents: List<u8> {
    if succeeds and io.holds(watched.file.name, contents) { starts_no_stack_past(contents, end) }
  }

  // Each piece reaches back, to see the first bytes of a stack even if they lie across its start.
  size = watched.file.size()
  var done = end
  while done < size {
    invariant every contents: List<u8> {
      if io.holds(watched.file.name, contents) {
        contents.size == size and every at: Int {
          if appears_at(contents, encoding.magic, at) { at + 8 <= end or at + 8 > done }
        }
      }
    }

    start = done - (encoding.magic.size - 1)
    done = min(done + piece_size, size)
    if watched.read(start, done - start).contains(encoding.magic) { fail Damage.second_stack }
  }
}

fn Stack.tile(self, number: Int, reference: Reference?) -> List<Cell> {
  // No tile reaches the part of the file that `store` writes.
  claim before io.File.read_exact(_, at, count) {
    if 0 <= number < @header.tile_count() { at + count <= encoding.measured_size(@header) }
  }

  claim if succeeds { encoding.decode_tile(number, _) returned _ }
  claim before values_from(used, _) { used == reference }

  proof encoding.tiles_lie_within_measured_size(@header, number)
  (start, size) = encoding.tile_place(@header, number)
  measured = encoding.decode_tile(number, @watched.read(start, size))
  box = @header.tile_box(number)
  grid_count = @header.grids.size
  List.filled_by(box.rows * box.columns, i => Cell {
    row: box.top + i / box.columns,
    column: box.left + i % box.columns,
    values: values_from(reference, measured[i * grid_count..(i + 1) * grid_count]),
  })
}

// Reads just the tile that the cell is in. Returns none if it's outside the grids.
pub fn Stack.cell(self, reference: Reference?, row: Int, column: Int) -> Cell? {
  claim before Stack.tile(_, _, used) { used == reference }

  if not (0 <= row < @header.rows and 0 <= column < @header.columns) { return none }
  @tile(@header.tile_at(row, column), reference)
    .first_where(cell => cell.row == row and cell.column == column)
}

// Does `work` on each row of cells, on all cores, and passes the results to `emit` in order.
pub fn Stack.each_row<T: Owned, E>(
  self,
  reference: Reference?,
  work: pure fn([Cell]) -> T fails Damage,
  emit: fn(T) fails E,
) {
  claim if succeeds { encoding.decode_tile never failed }
  claim before Stack.tile(_, _, used) { used == reference }

  across = @header.tiles_across()
  for band in 0..@header.tile_count() / across {
    first = band * across
    box = @header.tile_box(first)
    var rows = List.filled(box.rows, List<Cell>())
    for number in first..first + across {
      for cell in take @tile(number, reference) { rows[cell.row - box.top].push(cell) }
    }

    for outcome in parallel.map(rows, cells => work(cells)) { emit(outcome) }
  }
}

// Works out each grid's offset. The area may be the whole stack, so it's read in rows of tiles too.
pub fn Stack.measure(self, area: Area) -> Reference {
  require @header.covers(area)
  claim if succeeds { encoding.decode_tile never failed }
  claim if succeeds { result.area == area }

  side = @header.tile_side
  offsets = median.of_grids(@header.grids.size, @header.scale.step, visit => {
    for band in area.top / side..=area.bottom() / side {
      var cells = List<List<Change?>>()
      for place in area.left / side..=area.right() / side {
        for cell in take @tile(band * @header.tiles_across() + place, none) {
          if area.has(cell.row, cell.column) { cells.push(cell.values) }
        }
      }

      visit(cells)
    }
  }) catch median.Unsteady(_) {
    // A copy of the same size gets past the stamp if it comes within one tick of the disk's clock.
    // It may still show here, as values that differ from one pass to the next.
    fail Damage.changed
  }

  Reference { area, offsets }
}

// Returns none if the stack hasn't been corrected.
pub fn Stack.stored(self) -> Stored? {
  start = encoding.measured_size(@header)
  size = @watched.opened.size - start
  if size == 0 { none } else { encoding.decode_stored(@header, @watched.read(start, size)) }
}

// Returns none if there's no area or it's damaged, whatever state the corrections are in.
pub fn Stack.stored_area(self) -> Area? {
  start = encoding.measured_size(@header)
  size = min(@watched.opened.size - start, encoding.area_size)
  encoding.decode_area(@header, @watched.read(start, size))
}

// Whether cutting the file off here would take no byte of the 8 that a stack begins with.
spec fn starts_no_stack_past(contents: [u8], end: Int) -> Bool {
  every at: Int {
    if appears_at(contents, encoding.magic, at) { at + 8 <= end }
  }
}

// Writes in place, and only past the measured values, which may be gigabytes. If that's cut short,
// the section's checksum shows it, and the corrections can be worked out again. An area can't be,
// so `keeps_area` says that this one is stored already, and has to be left where it is.
pub fn Stack.store(self, reference: Reference?, by_cell: ByCell, keeps_area: Bool) {
  spec kept_end = encoding.measured_size(@header) + if keeps_area { encoding.area_size } else { 0 }
  claim before io.File.resize(_, size) { size == kept_end }
  claim before io.File.resize(_, size) {
    every contents: List<u8> {
      if io.holds(@watched.file.name, contents) { starts_no_stack_past(contents, size) }
    }
  }

  claim before io.File.resize(_, _) { WatchedFile.refuse_change(@watched) returned _ }
  claim before io.File.write_at(_, at, _) { at == kept_end }
  claim before io.File.write_at(_, at, written) {
    written == encoding.encode_stored(reference, by_cell)[at - encoding.measured_size(@header)..]
  }

  claim before io.File.sync(_) { io.File.write_at returned _ }
  claim if succeeds { io.File.sync returned _ }
  claim never uses files except [files.read, io.File.resize, io.File.write_at, io.File.sync]

  start = encoding.measured_size(@header)
  kept = if keeps_area { encoding.area_size } else { 0 }
  bytes = encoding.encode_stored(reference, by_cell)

  // The stamp can miss a write that keeps the size, so the bytes that are about to be cut off are
  // searched again. Only this shows that no other stack begins there.
  refuse_second_stack(@watched, start)

  // That search reads nothing if the file ends with its tiles, and a stack that's been copied in
  // needn't show there at all. Only the stamp notices that, so it's looked at last.
  @watched.refuse_change()

  // The old section is cut off first, since writing over one whose sync failed may not last.
  @watched.file.resize(start + kept)
  @watched.file.write_at(start + kept, bytes[kept..])
  @watched.file.sync()
}
