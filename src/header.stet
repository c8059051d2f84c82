// The shape of a stack: its grids, their size, and how they're cut into tiles.
import time { Date }
import ./closure { Scale }
import ./network { Network, Pair }

// A number of rows or columns.
pub type Extent = Int where 1 <= it <= u32.max_value()

pub data Grid { from: Date, to: Date } where from < to
pub Grid is Ordered

pub data Header {
  rows: Extent,
  columns: Extent,
  tile_side: Extent,
  scale: Scale,
  grids: List<Grid>,
}

// The cells that a tile covers.
pub data Area { top: Int, left: Int, rows: Int, columns: Int }

pub fn Header.dates(self) -> List<Date> {
  claim result.is_sorted()
  claim every grid in @grids { result.has(grid.from) and result.has(grid.to) }

  var dates = (@grids.map(grid => grid.from) + @grids.map(grid => grid.to)).sorted()
  dates.dedup()
  dates
}

pub fn Header.network(self) -> Network {
  // Each grid joins its own two dates.
  claim result.pairs.size == @grids.size and result.date_count() == @dates().size
  claim every grid, pair in result.pairs {
    @dates()[pair.from] == @grids[grid].from and @dates()[pair.to] == @grids[grid].to
  }

  dates = @dates()
  pairs =
    @grids.map(grid => Pair { from: position(dates, grid.from), to: position(dates, grid.to) })
  Network(dates.size, pairs)
}

fn position(dates: [Date], date: Date) -> u32 {
  claim if dates.is_sorted() and dates.has(date) { dates.get(result) == date }

  u32(dates.partition_point(each => each < date))
}

pub fn Header.tiles_across(self) -> Int { @columns.ceil_div(@tile_side) }

pub fn Header.tile_count(self) -> Int { @rows.ceil_div(@tile_side) * @tiles_across() }

// The number of the tile that covers a cell.
pub fn Header.tile_at(self, row: Int, column: Int) -> Int {
  row / @tile_side * @tiles_across() + column / @tile_side
}

pub fn Header.area(self, tile: Int) -> Area {
  top = tile / @tiles_across() * @tile_side
  left = tile % @tiles_across() * @tile_side
  Area { top, left, rows: min(@tile_side, @rows - top), columns: min(@tile_side, @columns - left) }
}
