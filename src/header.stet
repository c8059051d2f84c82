// The shape of a stack: its grids, their size, and how they're cut into tiles.
import time { Date }
import ./closure { Scale }
import ./network { Network, Pair }

// A number of rows or columns.
pub type Extent = Int where 1 <= it <= u32.max_value()

pub data Grid { from: Date, to: Date } where from < to
pub Grid is Ordered

pub data Header {
  rows: Extent,
  columns: Extent,
  tile_side: Extent,
  scale: Scale,
  grids: List<Grid>,
}

// The cells that a reference covers.
pub data Area { top: Int, left: Int, rows: Int, columns: Int }

pub fn Area.bottom(self) -> Int { @top + (@rows - 1) }

pub fn Area.right(self) -> Int { @left + (@columns - 1) }

pub fn Area.has(self, row: Int, column: Int) -> Bool {
  @top <= row <= @bottom() and @left <= column <= @right()
}

// Whether the area has cells, and they're all inside the grids.
pub fn Header.covers(self, area: Area) -> Bool {
  area.top >= 0
    and area.left >= 0
    and 1 <= area.rows <= @rows - area.top
    and 1 <= area.columns <= @columns - area.left
}

pub fn Header.dates(self) -> List<Date> {
  claim result.is_sorted()
  claim every grid in @grids { result.has(grid.from) and result.has(grid.to) }

  var dates = (@grids.map(grid => grid.from) + @grids.map(grid => grid.to)).sorted()
  dates.dedup()
  dates
}

pub fn Header.network(self) -> Network {
  // Each grid joins its own two dates.
  claim result.pairs.size == @grids.size and result.date_count() == @dates().size
  claim every grid, pair in result.pairs {
    @dates()[pair.from] == @grids[grid].from and @dates()[pair.to] == @grids[grid].to
  }

  dates = @dates()
  pairs =
    @grids.map(grid => Pair { from: position(dates, grid.from), to: position(dates, grid.to) })
  Network(dates.size, pairs)
}

fn position(dates: [Date], date: Date) -> u32 {
  claim if dates.is_sorted() and dates.has(date) { dates.get(result) == date }

  u32(dates.partition_point(each => each < date))
}

pub fn Header.tiles_across(self) -> Int { @columns.ceil_div(@tile_side) }

pub fn Header.tile_count(self) -> Int { @rows.ceil_div(@tile_side) * @tiles_across() }

// The number of the tile that covers a cell.
pub fn Header.tile_at(self, row: Int, column: Int) -> Int {
  row / @tile_side * @tiles_across() + column / @tile_side
}

// The cells that a tile covers.
pub data TileBox { top: Int, left: Int, rows: Int, columns: Int }

pub fn Header.tile_box(self, tile: Int) -> TileBox {
  claim if tile >= 0 {
    result.top * @columns + result.rows * result.left == @cells_before(tile)
      and result.rows == @tile_rows(tile)
      and result.columns == @tile_columns(tile)
  }

  top = tile / @tiles_across() * @tile_side
  left = tile % @tiles_across() * @tile_side
  TileBox {
    top,
    left,
    rows: min(@tile_side, @rows - top),
    columns: min(@tile_side, @columns - left),
  }
}

pub spec fn Header.tile_rows(self, tile: Int) -> Int {
  min(@tile_side, @rows - tile / @tiles_across() * @tile_side)
}

pub spec fn Header.tile_columns(self, tile: Int) -> Int {
  min(@tile_side, @columns - tile % @tiles_across() * @tile_side)
}

// The number of cells in the tiles that come before this one.
pub spec fn Header.cells_before(self, tile: Int) -> Int {
  tile / @tiles_across() * @tile_side * @columns
    + @tile_rows(tile) * (tile % @tiles_across() * @tile_side)
}

// Each tile takes up where the one before left off, and the last one ends at the last cell.
pub proof fn Header.tiles_follow_on(self, tile: Int) {
  require 0 <= tile < @rows.ceil_div(@tile_side) * @tiles_across()

  spec end = @cells_before(tile) + @tile_rows(tile) * @tile_columns(tile)
  claim @tile_rows(tile) > 0 and @tile_columns(tile) > 0 and end <= @rows * @columns
  claim end
    == if tile + 1 < @rows.ceil_div(@tile_side) * @tiles_across() {
      @cells_before(tile + 1)
    } else {
      @rows * @columns
    }

  (across, down) = (@tiles_across(), @rows.ceil_div(@tile_side))
  (band, place) = (tile / across, tile % across)
  mul_monotonic(band, down - 1, @tile_side)
  mul_monotonic(place, across - 1, @tile_side)
  mul_monotonic(place * @tile_side + @tile_columns(tile), @columns, @tile_rows(tile))
  mul_monotonic(band * @tile_side + @tile_rows(tile), @rows, @columns)
  if place + 1 < across {
    prove (tile + 1) / across == band and (tile + 1) % across == place + 1
  } else {
    prove (tile + 1) / across == band + 1 and (tile + 1) % across == 0
  }
}
