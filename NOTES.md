# Notes

## Rules that must always hold
1. A correction is a whole number of steps, and is made only where the loops single out its grid: the other routes between its dates outvote it, no other grids anywhere in the cell could account for the open loops as simply, and correcting it opens no loop that was closed.
2. No height is built on a measurement that the loops leave in doubt, with or without noise.
3. Dates with no chain of measurements between them are never joined. So a rate rests only on heights that `history` would write for that same cell, and they all have the same `since`.
4. No command erases or changes the measured values of any stack, even if the power fails.
5. A damaged file is refused, and never read as ground movement.
6. No command succeeds with an answer that's mixed from two stacks.
7. An interrupted `correct`, run again with the same arguments, leaves the stack as an uninterrupted one would, stored area included.
8. With a reference, adding one amount to every value of a grid changes no correction, verdict or height.
9. Corrections are only ever used with the area that they were worked out for.

## Other rules
**TEXT and values**
- `pack` reads standard input if TEXT is `-`, and ignores blank lines. A comment's `#` has white space or the line's edge on both sides. Any other is part of its word, so `#N/A`, `-1.#IND` and `#note` are refused.
- A value is at most 2147483.647 mm either way. One that's beyond that once its offset is subtracted counts as missing, and a correction that would take one beyond it isn't made.

**Verdicts**
- A grid's routes are taken shortest first. A correction needs more than half of them, counting the grid itself, to call for the same steps, so one loop is never enough.
- Corrections are always worked out from the measured values, less any offsets, so a second `correct` stores the same ones.
- After them, a value is doubtful if more than half of its loops are open, if it lies on a loop that's off by a step or more with no grid plainly the cause, if it's over half a step from the trial repair's heights, if one of the simplest repairs might change it, or if each of its closed loops runs through a doubtful grid. That goes for a corrected value too, whose correction is still stored.
- A stretch is cleared, apart from the grids near its ends, if no grid passes over it and those ends are well enough joined.
- A patch is the cells of one grid that share a side and a verdict. Its rows and columns are those of the box around it.

**Heights and rates**
- A height follows the chain with the fewest grids. Other chains aren't averaged in.
- `history` works on a stack that hasn't been corrected. It leaves the wrong patches out, and says so on standard error.
- A rate has 365.25 days to a year, and is rounded once to 0.001 mm, with halves going away from zero. A cell with no rate has its last five fields empty, as in `1,0,,,,,`.

**The reference**
- With an even count, a median is halfway between the middle two values, rounded down to 0.001 mm, or the lower one if they're over half a step apart. A grid with no value in the area is listed in the report.
- An area that's malformed, backward, outside the grids or without a value in any grid is refused. Two ways of writing one area, such as `3,0` and `3-3,0-0`, are the same area.
- `correct --reference` writes the area afresh, even if it's the one that's stored. So if that's interrupted, the stack may have no area until it's run again with the option.
- The offsets are stored too. `history` for one cell takes them as they are. For the whole stack it works them out again. If they differ, or a stored correction is one that it wouldn't make itself, it says to run `correct` again.

**Damaged and changing files**
- Unfinished corrections count as damaged. If only they are damaged, `correct` still uses the stored area. `check` refuses a damaged area even if it's given another.
- A command that refuses a stack, whether it's damaged, out of date, changed or followed by another, leaves it and `--out` as they were. Earlier rows may already be on standard output.
- A stack that's appended while a command runs counts as a change. If one is replaced after `check` or `history` has read all that it needs, the answer is the old stack's.
- `history` refuses an `--out` file of 8 bytes or more that it can't read, since that may be a stack. `--out /dev/stdout` counts as the file that standard output leads to. It looks at `--out` again once the CSV is ready, but a stack that arrives in the moment between that look and the write is still lost.
