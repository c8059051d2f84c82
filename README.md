# sinkstack
Checks a stack of ground movement grids around loops of dates, corrects the patches that are off by whole steps, and chains the trustworthy values into a height history, or a rate, for each cell.

## Try it
`stet build` makes tmp/main.

    $ tmp/main pack example/pluit.txt tmp/pluit.stack --step 27.733
    $ tmp/main correct tmp/pluit.stack
    8 grids over 5 dates, 4 rows by 6 columns
    2026-01-05 to 2026-04-11: 6 cells in rows 1-2, columns 1-3: 1 step too high
    2026-04-11 to 2026-05-29: 2 cells in row 0, columns 4-5: doubtful
    2026-04-11 to 2026-07-16: 2 cells in row 0, columns 4-5: doubtful
    2026-05-29 to 2026-07-16: 2 cells in row 0, columns 4-5: doubtful
    values after 6 corrections: 4 missing, 1 unchecked, 181 confirmed, 6 doubtful
    the corrections are stored
    $ tmp/main history tmp/pluit.stack --row 3 --column 0
    row,column,date,since,height_mm,checked
    3,0,2026-01-05,2026-01-05,0.000,yes
    3,0,2026-02-22,2026-01-05,-5.700,no
    3,0,2026-04-11,2026-04-11,0.000,yes
    3,0,2026-05-29,2026-04-11,-5.500,yes
    3,0,2026-07-16,2026-04-11,-11.400,yes

| Command | What it does |
|-|-|
| `pack TEXT STACK --step MM` | Makes a new stack file ([FORMAT.md](FORMAT.md)). `--tolerance MM` says how near to zero a loop has to total, and is a quarter of a step by default. `--tile CELLS` sets the side of a tile. |
| `check STACK` | Lists the patches that are wrong or in doubt. Exits with 1 if any is in doubt, or corrections or an area are yet to be stored. `--reference ROWS,COLUMNS` tries out an area to measure from. |
| `correct STACK` | Lists them, and stores the corrections at the end of the file, with the area if it's given `--reference`. If it's interrupted, run it again with the same arguments. |
| `history STACK` | Writes every cell's heights as CSV, using the stored corrections and area. If the loops don't single out one of them, it says to run `correct` again. It takes `--rates` for a rate in place of the heights, `--row N --column N` for one cell, and `--out FILE`, which it refuses if FILE begins as a stack does, even a damaged one. |

Any failure exits with 2. `check`, `correct` and `history` refuse a file that holds more than one stack, as `cat` would make. They also fail if the stack changes while they read it, as when another is copied over it. Then the new stack and `--out` are left as they were, though rows of the old one may already be on standard output. Rows and columns count from 0.

In TEXT, each grid is a line `grid FROM TO` and then a line for each row. A value is the change in millimeters, negative where the ground sank, with up to three decimals, or `nan`. A comment begins at a `#` that stands alone, with white space or the line's edge on both sides. Any other `#` is part of its word, so `pack` refuses `#N/A`, `-1.#IND` and `#note`.

In a history, a height is relative to the date under `since`, which is the earliest that trusted grids chain it to. **Heights with different `since` dates can't be compared.** A date with no trusted grid is left blank. `checked` is `no` if the chain crosses a grid that lies on no loop.

## Rates
For a map, `--rates` gives each cell one line:

    $ tmp/main history tmp/pluit.stack --rates
    row,column,first,last,dates,mm_per_year,checked
    0,0,2026-01-05,2026-07-16,5,-78.833,yes
    0,1,2026-01-05,2026-07-16,5,-85.834,yes
    ...
    3,0,2026-04-11,2026-07-16,3,-43.373,yes
    ...

`mm_per_year` is the slope of the least-squares line through the heights that `history` gives, with 365.25 days to a year. It's negative where the ground sinks, and is rounded once to 0.001, with halves going away from zero. `first`, `last` and `dates` say which dates it rests on, and `checked` is `no` if any of their heights is unchecked. Two dates are enough. A cell whose dates are all blank has the last five fields empty, as in `1,0,,,,,`.

**Where a cell's heights have different `since` dates, its rate rests on just one part of them:** the part with the most dates, or the earliest of those that tie. Row 3, column 0 is such a cell. So look at `first`, `last` and `dates` before you compare two cells, whose rates may cover different times.

## Measuring from stable ground
Real grids each arrive with an offset of their own, so no loop closes. Name some stable ground, and every grid is measured from it:

    $ tmp/main correct tmp/pluit.stack --reference 3,4-5
    8 grids over 5 dates, 4 rows by 6 columns
    reference: row 3, columns 4-5
    2026-01-05 to 2026-04-11: 6 cells in rows 1-2, columns 1-3: 1 step too high
    ...
    the corrections are stored
    $ tmp/main history tmp/pluit.stack --row 0 --column 2
    row,column,date,since,height_mm,checked
    0,2,2026-01-05,2026-01-05,0.000,yes
    0,2,2026-02-22,2026-01-05,-6.850,yes
    0,2,2026-04-11,2026-01-05,-12.850,yes
    0,2,2026-05-29,2026-01-05,-19.550,yes
    0,2,2026-07-16,2026-01-05,-26.050,yes

The rows and the columns are each a number, or a range with both ends included. `correct` stores the area, and later commands use it, so heights are relative to that ground. `--reference none` means no area.

A grid's *offset* is the median of its values in the area. With an even count that's halfway between the middle two, rounded down to 0.001 mm, or the lower one if they're over half a step apart. The offset is subtracted from all of the grid's values before they're judged, and the measured values stay as they are. A grid with no value in the area is listed in the report, and counts as missing everywhere.

**Choose an area that's small, stable and clear of wrong patches.** If it moves, every height has that movement taken off. If a wrong patch covers it, the rest of that grid looks wrong.

**Damage can lose the stored area, so keep a note of it.** `check` and `history` refuse a damaged one, and `correct` replaces it with the area that it's given, or with none. A stack that's cut off after its last tile just looks uncorrected. The report's second line shows whether there's an area.

## How it decides
Each cell is judged alone, from the grids that have a value there. For each grid, it finds other routes between the same two dates, shortest first, which share no grid with each other. Each makes a loop with the grid, which is *open* if it doesn't total zero within the tolerance.

A value is **corrected** only if all of these hold:
- More than half of the routes, counting the grid itself, call for the same number of steps. So one loop is never enough.
- Blaming the open loops on other grids would take more of them.
- No repair of the whole cell that's as simple could do without it.
- The correction opens no loop that was closed.

After that, a value is **doubtful**, and is left out of the history, if any of these holds:
- More than half of its loops are open.
- It lies on a loop that's off by a step or more, with no grid plainly the cause.
- The trial repair changes it, or one of the simplest repairs might.
- Each of its closed loops runs through a doubtful grid.

A *repair* changes some grids so that every loop closes, and the fewer it changes, the simpler it is. The program works out one trial repair, which it never stores: it fits a height to each date, and changes each grid that's over half a step from those. So it also sees a step around a long loop that isn't any grid's other route. It then counts the grids that any rival would have to change. That count is cautious and takes in the whole cell, so one bad date can stop corrections everywhere in it.

Doubt stays near its cause, though. Take a *stretch* of dates at which the trial repair changes nothing, and that no grid passes over. If the grids at its ends are well enough joined, any repair that changes one further in can be made simpler, so those aren't doubted for trouble elsewhere. Where each date is joined to the next two or more, a date keeps its height if it's further from the wrong grids than three times the longest grid's span. It may have a later `since`, and then the rate rests on just one part.

## Limits
- **Loops can't show errors that cancel.** If two of a date's three grids are off by the same step, the third takes the blame, and if all are, nothing shows. More grids for each date make that rarer.
- **Noise that adds up to half a step around a loop** can be taken for a wrong grid, or hide one. And junk that's under half a step can pass for noise, and get into the heights.
- **The rules err toward doubt, so some corrections are missed.** Of those that every simplest repair agrees on, they make over 99.9% in generated cells with one wrong grid, a third to two thirds with two, and under half with three. The rest are doubtful.
- **A whole history can still be lost** where no stretch is found:
  - The wrong grids are spread through it, with only a few spans between them, as over water or in a stack with offsets and no reference.
  - Long grids pass over the sound dates. If all of a cell's year-long grids may have lost a step, the loops can't tell that from a step in a few short grids, and the short ones aren't preferred.
  - The grids skip dates, as when each date is joined to the next two and the tenth, or only to the next and the third, or most values are missing. Then a stretch's ends may be too thinly joined, and a few bad dates can blank the cell.
- **A grid that lies on no loop can't be checked.** It's chained, and each height that depends on it is marked as unchecked.
- **A stack has one tolerance,** for loops of any length, so noise opens a long loop sooner than a short one.
- **A change to a stack is seen by the file's size and times.** So renaming it, linking to it or changing its permissions stops a running command too. A copy of the same size can be missed if it comes within one tick of the disk's clock after the change before it, which is 2 s on FAT. One that comes in the moment between `correct`'s last look and its write can still be damaged.
- **TEXT needn't end with a newline.** If it's cut off inside its last number, `pack` stores the digits that are left.

## What's proved
These hold for any dates and any number of grids, in every run that doesn't panic. A *loop* here is one that the program found, unless it says otherwise. A *trusted* value is one that heights may be built on: it's either *confirmed* by its loops, or on no loop at all.

The rules that compare other repairs with the trial one say nothing if no repair is that small, as can happen when noise has opened a loop.

**Loops**
- A grid's other routes are real, and share no grid with it or with each other. If none is found, it lies on no loop at all. Where gaps call for new routes, a quicker search offers the short ones, and that they're real and separate is checked on every call.

**Corrections**
- A correction moves its value by exactly its whole number of steps, and moves no other value. No value gets two.
- Each has a majority of the routes behind it, and together they open no loop that was closed.
- Every repair that changes no more grids than the trial one makes each of them too, to within twice the tolerance.
- Where the only errors are whole steps and the loops that were found close, the trial repair really leaves every loop closed, found or not. In other cells that's only tested.
- The trial repair changes nothing where every loop closes and the values are exact. With noise, that's only tested.
- If one grid is wrong by any amount, no other is corrected, as long as the noise in the rest can't add up to a step less the tolerance around a loop.
- If one correction would close every loop and leave the trial repair nothing to change, and two other routes were found for its grid, then it's made, and no other is.

**Doubt**
- A confirmed value has at most half of its loops open, and a closed loop with no doubtful grid. Either no repair that's as simple as the trial one moves it by a step, or no simplest repair changes it. The second takes the grids that the trial repair leaves alone as exact, and the others as off by any amount.
- Where the only errors are whole steps and the loops that were found close, so does every other loop of trusted grids.
- Whatever the noise and whichever loops are open, some set of heights fits every trusted value to within half a step. They needn't be the heights that `history` writes. Unless a loop is off by over half a step, they're exact totals along chains of grids, so they can't hide a step by spreading it over several.
- A loop that's off by a step always has a doubtful grid. Where every loop closes and the trial repair changes nothing, nothing is doubted.
- Only confirmed values, and those that lie on no loop at all, are trusted. A grid with no value never is.

**Heights**
- Each height is the total along a chain of trusted grids from its `since` date, and is checked just when they're all confirmed. If those grids are exact, so is the height.
- Two dates have the same `since` just when trusted grids chain them, and a date is blank just when it has no trusted grid.

**Rates**
- A rate rests on all of a cell's heights that have one `since`, and on no others. No other `since` has more dates, and no earlier one has as many. There's no rate just when no two heights share a `since`.
- Its first date, last date and count are those of these heights, and it's checked just when they all are.
- It's their exact slope, rounded as described above. No straight line is nearer to them, by squared distances, than one with that slope, and heights that lie on a line give that line's slope.

**The reference**
- An offset is the median, as described above, of the values that were counted for its grid, and there's none just when none were counted. That those are the area's values, and that the search for it ends with an answer, is only tested.
- Each value has exactly its grid's offset subtracted. It's missing just when it wasn't measured, there's no offset, or the result is too large. With no area, it's unchanged.
- Adding one amount to all of a grid's values adds just that to their median, so the results of subtracting it are the same.
- `correct` stores corrections with the reference that they were worked out for, whose area is the one that was given, or else the stored one. Stored corrections are accepted only after the area that they name, and `history` reads its cells with the reference that was stored with them.
- Without `--reference`, `correct` leaves a stored area untouched once it has found one. That it finds every undamaged one is only tested.

**From a cell to the output**
- Each cell in a row is judged by these rules, on its own values and gaps. The corrections that are kept for it are the ones that were found.
- The heights that go to the CSV, or to a rate, are the cell's own, after its stored corrections. That the CSV shows the right numbers, dates and `checked` for them is only tested.
- `correct` writes the corrections that were kept, and syncs them before it succeeds. `history` uses the ones that it read, and only if the rules above give each of them too.

**The file**

Apart from the first, these don't cover a file that another program changes while a command runs.
- Bytes that are read from the stack are used only if its size and times are then still those that it was opened with. That this notices a copy, and that `correct` looks once more just before it writes, is only tested.
- `correct` changes only what follows the last tile of the stack that it opened. What it cuts off there has no `SINKSTK1`, so it isn't the start of another stack.
- `check` writes to no file, `pack` only makes a new one, and `history` writes to `--out` only after finding that it isn't a stack: neither the one being read, nor any regular file that begins with `SINKSTK1`.
- A section is accepted only with the right name, size and checksum, and a tile only with its own number. A command fails if it meets a damaged section, except that `correct` replaces a damaged area or damaged corrections. If it meets a damaged tile, `correct` writes nothing.

## What's only tested
- That the trial repair is small, and leaves no loop off by a step in a cell with noise or an open loop. So the corrections and the trusted values are also compared with a search for every simplest repair. Those cells have up to 30 dates, each joined to the next few, with year-long grids, gaps, noise and up to six wrong grids.
- That no loop of trusted grids is off by a step where there's noise or an open loop, on runs of up to 90 dates with year-long grids. In some of these cells, and of those above, a few grids have enough noise to open a loop, but under half a step in all.
- That `history` accepts the corrections that `correct` stored.
- That a cell with several wrong grids gets corrections, and how much of a cell with an open loop stays trusted. That dates over three spans from the wrong grids keep their heights is tested with each date joined to the next 2 to 10, up to nine bad dates, slight noise and no gaps.
- That the routes and the chains are the shortest, and that the loops which are reused from cell to cell are those that a fresh search finds, as are those from the quicker search.
- Reading TEXT, how numbers are laid out in a section, cutting the tiles into rows of cells and passing on each row's results, gathering patches, and writing out the reports and the CSV. Generated stacks are followed from `pack` to the stored bytes and the CSV.
- That the sums behind a rate can't overflow, and that `--rates` changes none of `history`'s refusals. Rates are compared with a slow fit of the CSV of heights, and with the true speed of generated ground.
- Reading `--reference`, refusing a bad area, and picking out its cells. Generated stacks with any amount added to each grid give the same report and CSV as if their offsets had been taken off before `pack`.
- That a flipped bit or a lost end is noticed by `check`, `correct` and `history`. `history` for one cell reads only that cell's tile.
- That `check` and `history` refuse a second stack, and that `correct` still replaces anything else after the tiles. Commands are also drawn at random, with any file in any place, and no stack's measured values may change.
- That a command acts on one whole stack, or says that it changed, whichever of its file operations a copy comes before.
- That the measured values survive a kill, a power loss or a failing disk, that running `correct` again then gives the same bytes as an uninterrupted run, area included, and that two commands can run at once.

## Size
A stack is read one row of tiles at a time. On four cores, `correct` and `history` each take about 13 s for 400 by 400 cells in 444 grids (290 MB) with scattered gaps. With `--rates`, `history` takes as long, in half the memory. A cell of pure noise, as over water, takes some 20 times as long, and that time grows with the square of the number of grids, so give such cells `nan`. A small reference area adds no time to speak of. Its tiles are read four more times and never held together, so an area of the whole stack adds about 3 s and no memory. The offsets are stored, so one cell's history is as quick with any area. `pack` holds all of its input in memory, which is 620 MB for that stack.

Gaps still cost time, since a grid's routes are searched for again in each cell where one of them crosses a gap. The more grids each date has, the more that is. With 100 by 100 cells over 150 dates, each joined to the next ten, `correct` and `history` each take about 1 s with no gaps, and 8 s with 2% of the values missing. The worst is about 10 s, with 5% to 10% missing. Noise of 1 mm adds little, and neighboring cells with the same gaps share one search.
