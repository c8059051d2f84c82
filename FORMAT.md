# The stack file
Numbers are little-endian, lengths are in micrometers, and everything is counted from 0.

A stack is the 8 bytes `SINKSTK1`, a `HEAD` section, a `TILE` section for each tile and, once it has been corrected, either a `CORR` section or, if it has a reference area, an `AREA` and then an `RCOR` section. Every section has the same frame:

| Bytes | Holds |
|-|-|
| 4 | the section's name |
| 8 | the size of its body, as a u64 |
| that size | the body |
| 4 | the CRC-32 (as in gzip) of all of the above |

## HEAD
| Type | Holds |
|-|-|
| u32, u32 | the rows and columns of a grid, each at least 1 |
| u32 | the side of a tile, in cells, at least 1 |
| i32, i32 | the step and the tolerance, where 0 ≤ tolerance < step / 2 |
| i32, i32 for each grid | its earlier and its later date, in days from 1970-01-01 |

There's at least one grid. They're sorted by their dates, and no two have the same pair.

## TILE
Tiles go left to right and then top to bottom, and so do the cells in one. The tiles at the right and bottom edges are cut to fit. A cell's values lie together, since they're checked together.

| Type | Holds |
|-|-|
| u64 | the tile's number |
| i32 for each cell, for each grid | the height at the later date minus the height at the earlier one, or -2³¹ if it wasn't measured |

## CORR
It has a record for each corrected value, sorted by row, column and grid. It may have none.

| Type | Holds |
|-|-|
| u32, u32, u32 | the row, the column and the grid |
| i64 | the number of steps to add to the measured value, which isn't 0 |

## AREA
| Type | Holds |
|-|-|
| u64, u64 | the reference area's first and last rows, which are in order and inside the grids |
| u64, u64 | its first and last columns, likewise |

## RCOR
The corrections that were worked out from that area.

| Type | Holds |
|-|-|
| 32 bytes | the body of `AREA` again. If the two differ, the corrections count as damaged |
| i64 for each grid | its offset, at most 2³¹ - 1 either way, or -2³¹ if it has no value in the area |
| records as in `CORR` | the steps to add to each value, after its offset has been subtracted |

## Replacing them
Everything after the last tile counts as these sections, and `correct` replaces it, unless it has the bytes `SINKSTK1` anywhere. Then the file holds more than one stack, and `check`, `correct` and `history` refuse it and leave it as it was. They do so too if those bytes begin in the last tile and end after it.

Without `--reference`, `correct` leaves a sound `AREA` where it is and replaces only what follows, so an interruption can't lose the area. An `AREA` with no sound `RCOR` after it is an unfinished `correct`.
