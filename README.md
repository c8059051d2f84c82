# sinkstack
sinkstack is a command that works out how fast the ground is sinking, from measurements that have some errors in them.

Its input is a *stack* of *grids*. A grid is a map of how far the ground moved between two dates, with a value for each *cell*. A patch of a grid can be wrong by a whole multiple of one known length, the *step*. That shows in a *loop*, which is a chain of grids that returns to its first date: the changes from January to February and from February to April should add up to the change from January to April. sinkstack corrects a patch if the loops single it out, leaves out the values that stay in doubt, and chains the rest, the *trusted* values, into heights and a yearly rate for each cell.

## An example
Run `stet build`, which makes tmp/main, and then these commands. The grids are in millimeters, and have two rows of three cells. Like real ones, each has an unknown *offset* added to all of its values, so `--reference 0,0` names an *area* of stable ground to measure from. Rows and columns count from 0.

    $ cat example/coast.txt
    grid 2026-01-05 2026-02-22
       5.0   1.1  -3.0
       3.1  -1.0  -7.2
    grid 2026-01-05 2026-04-11
     -12.0   8.1   0.2
     -16.1 -23.9 -36.0
    grid 2026-01-05 2026-05-29
       9.0  -3.1 -14.9
       3.0  -9.2 -27.1
    grid 2026-02-22 2026-04-11
      -3.0  -6.9 -11.1
      -5.0  -9.1   nan
    grid 2026-02-22 2026-05-29
      20.0  11.9   4.1
      16.1   8.0  -4.0
    grid 2026-04-11 2026-05-29
      -7.0 -11.0 -15.2
      -8.9 -13.1 -19.0
    $ tmp/main pack example/coast.txt tmp/coast.stack --step 28
    $ tmp/main correct tmp/coast.stack --reference 0,0
    6 grids over 4 dates, 2 rows by 3 columns
    reference: row 0, column 0
    2026-01-05 to 2026-04-11: 2 cells in row 0, columns 1-2: 1 step too high
    values after 2 corrections: 1 missing, 0 unchecked, 35 confirmed, 0 doubtful
    the corrections are stored
    $ tmp/main history tmp/coast.stack --rates
    row,column,first,last,dates,mm_per_year,checked
    0,0,2026-01-05,2026-05-29,4,0.000,yes
    0,1,2026-01-05,2026-05-29,4,-30.666,yes
    0,2,2026-01-05,2026-05-29,4,-60.495,yes
    1,0,2026-01-05,2026-05-29,4,-15.371,yes
    1,1,2026-01-05,2026-05-29,4,-46.037,yes
    1,2,2026-01-05,2026-05-29,4,-91.389,yes

Two values were a step too high, and have been corrected. Row 1, column 2 is sinking fastest, by about 91 mm a year against the reference.

## Commands
| Command | What it does |
|-|-|
| `pack TEXT STACK --step MM` | It makes a new stack file ([FORMAT.md](FORMAT.md)). `--tolerance MM` says how near to zero a loop has to total, and is a quarter of a step by default. `--tile CELLS` sets the side of the square *tiles* that the file is cut into. |
| `check STACK` | It lists the patches that are wrong or in doubt. It exits with 1 if any is in doubt, or if corrections or an area are yet to be stored. `--reference` tries out an area. |
| `correct STACK` | It lists them too, and stores the corrections and any `--reference` at the end of the file. If it's interrupted, run it again with the same arguments. |
| `history STACK` | It writes every cell's heights as CSV, using what `correct` stored, or its rate with `--rates`. `--row N --column N` picks one cell, and `--out FILE` names a file to write. |

Any failure exits with 2. [NOTES.md](NOTES.md) has the finer rules.

**TEXT** has a line `grid FROM TO` for each grid, and then a line for each row. A value has up to three decimals and is negative where the ground sank, or is `nan` for a gap. A `#` that stands alone begins a comment.

**The reference** is an area, such as `35-39,0-4` for rows 35 to 39 and columns 0 to 4, or `none`. A grid's median there is taken as its offset, and is subtracted before its values are judged. Later commands use the area that `correct` stored. Choose an area that's small, stable and clear of wrong patches. If it moves, every height has that movement taken off, and if a wrong patch covers it, the rest of that grid looks wrong.

**Heights** have the columns `row,column,date,since,height_mm,checked`. Each is relative to its `since` date, the earliest that trusted grids chain it to, so heights with different `since` dates can't be compared. A date with no trusted grid is blank. `checked` is `no` if the chain crosses a grid that lies on no loop, since nothing can check that one.

**A rate** is the least-squares slope of a cell's heights, and is `checked` if they all are. Where they have different `since` dates, it rests only on the part with the most dates, or the earliest of those that tie. So look at `first`, `last` and `dates` before you compare two cells.

## What you can rely on
The compiler has proved these rules, under [exact conditions](#exactly-whats-proved) that are given below:
- A correction is a whole number of steps, most of its grid's loops call for it, and it breaks no loop that added up.
- Every loop that's found to be still off by a step has a grid in doubt, and no height is built on such a grid.
- Dates that no trusted grids chain are never joined, and a rate is the rounded slope of joined heights.
- `correct` changes only the part of the file that follows the measured values, and a section with a wrong checksum is never used.

Other things are only tested: that no simpler explanation of the errors has been missed, how many errors get corrected, reading TEXT and writing the CSV, and surviving a power loss or a stack that's copied in. And no proof can say that the corrections are the true ones, as the first two limits show.

## How it decides
Each cell is judged alone. For each grid, the program finds other *routes* between the same two dates, which share no grid with each other. Each makes a loop with the grid, which is *open* if it doesn't total zero within the tolerance. The routes then vote on the grid's value.

A *repair* changes some grids so that every loop closes, and the fewer it changes, the simpler it is. The program guesses at one, the *trial repair*, by fitting a height to each date. It's never stored, but a value is corrected only if no repair that's as simple could do without that, and is *doubtful* if one of the simplest might change it. The other values are trusted, and are either *confirmed* by their loops or on no loop at all.

That test is cautious, so one bad date can stop corrections everywhere in a cell. Doubt stays nearer its cause, since a *stretch* of dates that the trial repair leaves alone can usually be cleared. Where each date is joined to the next two or more and there are no gaps, a date keeps its height if it's further from the wrong grids than three times the longest grid's span. It may have a later `since`.

## Limits
- **Loops can't show errors that cancel.** If two of a date's three grids are off by the same step, the third takes the blame, and if all are, nothing shows. More grids for each date make that rarer.
- **Noise that adds up to half a step around a loop** can be taken for a wrong grid, or hide one. Junk that's under half a step can pass for noise, and get into the heights. There's one tolerance for all loops, so noise opens long ones sooner.
- **Some errors are left doubtful, and not corrected.** With little noise, over 99.9% of the corrections that every simplest repair agrees on are made in generated cells with one wrong grid, a third to two thirds with two, and under half with three. Noise costs many more. With 40 dates, each joined to the next three, a step of 28 mm and one wrong grid, 37% were corrected at 2 mm of noise (one standard deviation).
- **The three-span rule can fail with gaps.** With each date joined to the next three, one bad date and 20% missing, 4 of 2,000 cells lost a further date.
- **A whole history can be lost** where no stretch can be cleared:
  - The wrong grids are only a few spans apart throughout, as over water, or with offsets and no reference.
  - Long grids pass over the sound dates. A step in all of the year-long grids can't be told from one in a few short grids, and the short ones aren't preferred.
  - The grids skip dates, as when each date is joined to the next two and the tenth, or to the next and the third, or most values are missing.
- **Damage can lose the stored area, so keep a note of it.** `correct` replaces a damaged one with the area that it's given, or with none, and a stack that's cut off after its last tile just looks uncorrected. The report's second line shows whether there's an area.
- **A command fails if its stack's size or times change,** so renaming it, linking to it or changing its permissions stops it too. A copy of the same size can be missed within one tick of the disk's clock after the change before it, which is 2 s on FAT. One that comes between `correct`'s last look and its write can still be damaged.
- **TEXT needn't end with a newline.** If it's cut off inside its last number, `pack` stores the digits that are left.

## Speed
On four cores, `correct` and `history` each take about 13 s for 400 by 400 cells in 444 grids (290 MB) with scattered gaps. They read a row of tiles at a time, and `--rates` halves the memory. `pack` holds all of its input, which takes 620 MB. A reference adds at most about 3 s and no memory, and nothing to one cell's history.

- **A stack with offsets is very slow without `--reference`.** On 50 by 50 cells in 1,445 grids, `check` took 58 s, against 0.2 s with it.
- **Pure noise, as over water, takes some 20 times as long,** and that grows with the square of the number of grids. Give such cells `nan`.
- **Gaps cost time,** the more so the more grids each date has. 100 by 100 cells over 150 dates, each joined to the next ten, take about 1 s with no gaps, 8 s with 2% missing, and at worst 10 s, with 5% to 10%.

## Exactly what's proved
These hold for any dates and any number of grids, in every run that doesn't panic. A loop here is one that the program found, unless it says otherwise. The rules that compare repairs with the trial one say nothing if no repair is that small, as can happen when noise has opened a loop.

**Loops and corrections**
- A grid's other routes are real, and share no grid with it or each other. If none is found, it lies on no loop at all. For those from the quicker search around gaps, the first part is checked on every call.
- A correction moves just its own value, by exactly its steps, and no value gets two. Each has a majority of the routes behind it, and together they open no closed loop.
- Every repair that's no larger than the trial one makes each correction too, to within twice the tolerance.
- Where every loop closes and the values are exact, the trial repair changes nothing. Where every loop closes and the only errors are whole steps, it leaves even the loops that weren't found closed.
- If just one grid is wrong, by any amount, no other is corrected, unless noise can add up to a step less the tolerance around a loop.
- If two other routes were found for a grid, and its correction would close every loop and leave the trial repair nothing to change, then that one is made, and no other.

**Doubt**
- Only confirmed values, and those on no loop at all, are trusted. A gap never is.
- A confirmed value has at most half of its loops open, and a closed loop with no doubtful grid. Either no repair that's as simple as the trial one moves it by a step, or no simplest repair changes it. The second takes the grids that the trial repair leaves alone as exact, and the others as off by any amount.
- A loop that's off by a step has a doubtful grid. Where every loop closes and the trial repair changes nothing, nothing is doubted.
- Where the only errors are whole steps and every loop closes, so do the loops of trusted grids that weren't found.
- Whatever the noise, some set of heights fits every trusted value to within half a step, though they needn't be those that `history` writes. Unless a loop is off by over half a step, they're exact totals along chains, so they can't spread a step over several grids.

**Heights and rates**
- A height is the total along a chain of trusted grids from its `since` date, and is checked just when they're all confirmed. If they're exact, so is it.
- Two dates have the same `since` just when trusted grids chain them, and a date is blank just when it has no trusted grid.
- A rate rests on just the part of the heights that's described above, and has that part's first date, last date, count and `checked`. There's none just when no two heights share a `since`.
- It's their exact slope, rounded as NOTES.md says. No line is nearer to them, by squared distances, than one with that slope, and heights on a line give that line's slope.

**The reference**
- An offset is the median, as NOTES.md defines it, of the values that were counted for its grid, and there's none just when none were. Adding one amount to them all adds just that to the median, so the results of subtracting it are the same.
- Each value has exactly its grid's offset subtracted, or is unchanged if there's no area. It's missing just when it wasn't measured, there's no offset, or the result is too large.
- `correct` stores corrections with the reference that they were worked out for, whose area is the given one, or else the stored one that it found and leaves untouched. They're accepted only after that area, and `history` reads its cells with that reference.

**From a cell to the output**
- Each cell in a row is judged by these rules, on its own values and gaps. `correct` keeps the corrections that were found, and writes and syncs them before it succeeds.
- `history` uses the corrections that it read, and only if the rules give each of them too. The heights that go to the CSV or to a rate are the cell's own, after those corrections.

**The file.** Only the first of these covers a file that another program changes meanwhile.
- Bytes from the stack are used only if its size and times are still those that it was opened with.
- `correct` changes only what follows the last tile. What it cuts off has no `SINKSTK1`, the bytes that begin a stack.
- `check` writes to no file, and `pack` only makes a new one. `history` writes to `--out` only after finding that it's neither its own stack nor a regular file that begins as one does.
- A section is accepted only with the right name, size and checksum, and a tile only with its own number. A command fails if it meets a damaged section, except that `correct` replaces a damaged area or corrections. At a damaged tile, it writes nothing.

## Exactly what's only tested
- Tests check that the trial repair is small, and leaves no loop off by a step in cells with noise or an open loop. They compare the verdicts with a search for every simplest repair, on up to 30 dates with year-long grids, gaps, noise and up to six wrong grids. On up to 90 dates, they look for a loop of trusted grids that's off by a step. Where noise opens a loop in these cells, it's under half a step in all.
- They cover how much is corrected and stays trusted where there's noise or several wrong grids, and that `history` accepts what `correct` stored. The three-span rule is tested with each date joined to the next 2 to 10, up to nine bad dates, slight noise and no gaps.
- They check that routes and chains are the shortest, and that reused or quickly found loops match a fresh search.
- They follow generated stacks from TEXT to the stored bytes and the CSV. Nothing else covers reading TEXT, the layout of a section, cutting tiles into rows and passing on their results, gathering patches, or the words and numbers in the report and the CSV.
- They compare rates with a slow fit and with the true speed, and check that the sums can't overflow and that `--rates` changes no refusal.
- They cover reading `--reference`, refusing a bad area, counting just its cells, that the search for a median ends with one, and finding an undamaged stored area. Adding any amount to each grid changes no result.
- They check that a flipped bit, a lost end or a second stack is refused, and that `correct` replaces anything else after the tiles. One cell's history reads only its own tile.
- They copy a stack in before each file operation, to see that it's noticed. They also run random commands and two at once, and stop `correct` by a kill, a power loss or a failing disk. The measured values have to survive, and a second run has to give the same bytes as an uninterrupted one.
