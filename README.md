# sinkstack
Checks a stack of ground movement grids around loops of dates, corrects the patches that are off by whole steps, and chains the trustworthy values into a height history for each cell.

## Try it
`stet build` makes tmp/main.

    $ tmp/main pack example/pluit.txt tmp/pluit.stack --step 27.733
    $ tmp/main correct tmp/pluit.stack
    8 grids over 5 dates, 4 rows by 6 columns
    2026-01-05 to 2026-04-11: 6 cells in rows 1-2, columns 1-3: 1 step too high
    2026-04-11 to 2026-05-29: 2 cells in row 0, columns 4-5: doubtful
    2026-04-11 to 2026-07-16: 2 cells in row 0, columns 4-5: doubtful
    2026-05-29 to 2026-07-16: 2 cells in row 0, columns 4-5: doubtful
    values after 6 corrections: 4 missing, 1 unchecked, 181 confirmed, 6 doubtful
    the corrections are stored
    $ tmp/main history tmp/pluit.stack --row 3 --column 0
    row,column,date,since,height_mm,checked
    3,0,2026-01-05,2026-01-05,0.000,yes
    3,0,2026-02-22,2026-01-05,-5.700,no
    3,0,2026-04-11,2026-04-11,0.000,yes
    3,0,2026-05-29,2026-04-11,-5.500,yes
    3,0,2026-07-16,2026-04-11,-11.400,yes

| Command | What it does |
|-|-|
| `pack TEXT STACK --step MM` | Makes a new stack file ([FORMAT.md](FORMAT.md)). `--tolerance MM` says how near to zero a loop has to total, and is a quarter of a step by default. `--tile CELLS` sets the side of a tile. |
| `check STACK` | Lists the patches that are wrong or in doubt. Exits with 1 if any is in doubt, or corrections are yet to be stored. |
| `correct STACK` | Lists them, and stores the corrections in a section at the end of the file. If it's interrupted, run it again. |
| `history STACK` | Writes every cell's heights as CSV, using the stored corrections. It takes `--out FILE`, and `--row N --column N` for one cell. |

Any failure exits with 2. Rows and columns count from 0.

In TEXT, each grid is a line `grid FROM TO` and then a line for each row. A value is the change in millimeters, negative where the ground sank, with up to three decimals, or `nan`.

In a history, a height is relative to the date under `since`, which is the earliest that trusted grids chain it to. **Heights with different `since` dates can't be compared.** A date with no trusted grid is left blank. `checked` is `no` if the chain crosses a grid that lies on no loop.

## How it decides
Each cell is judged alone, from the grids that have a value there. For each grid, it finds other routes between the same two dates, shortest first, which share no grid with each other. Each makes a loop with the grid, which is *open* if it doesn't total zero within the tolerance.

A value is **corrected** only if all of these hold:
- More than half of the routes, counting the grid itself, call for the same number of steps. So one loop is never enough.
- Blaming the open loops on other grids would take more of them.
- The correction opens no loop that was closed.

After that, a value is **doubtful**, and is left out of the history, if any of these holds:
- More than half of its loops are open.
- It lies on a loop that's off by a step or more, with no grid plainly the cause.
- Each of its closed loops runs through a doubtful grid.

Loops can't show errors that cancel. If two of a date's three grids are off by the same step, the third takes the blame, and if all are, nothing shows. More grids for each date make that rarer.

## What's proved
These hold of the rules for one cell, and of the calls that write a stack.
- A correction moves a value by a whole number of steps, and moves no other value.
- Each correction has a majority of the routes that were found behind it, and those are real routes that share no grid with each other.
- If one grid is wrong by any amount and the rest are exact, no other grid is corrected.
- Two dates are joined only by a chain of trusted grids, and a grid with no value is never trusted.
- If the trusted grids are exact, so are the heights, whatever the other grids hold.
- `correct` writes only past the end that it computes for the tiles, `check` writes to no file, and `pack` only makes a new one.

## What's only tested
- That wrong patches are found, that joinable dates are joined, the other two conditions on a correction, and which values are doubted. With two wrong grids among six dates, the answers are compared with a search for every simplest repair.
- The file format, including where the tiles end, the reports and the CSV, and the code that carries cells between those and the rules.
- That the measured values survive a kill, a power loss or a failing disk, that two commands can run at once, and that `history --out` refuses to replace its own stack.

Each section's checksum is checked whenever it's read.

## Size
A stack is read one row of tiles at a time. On four cores, `correct` and `history` each take about 15 s for 400 by 400 cells in 444 grids (290 MB) with scattered gaps. `pack` holds all of its input in memory.
