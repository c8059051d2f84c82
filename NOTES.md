# Notes

## Rules that must always hold
1. A correction is a whole number of steps, and is made only where the loops single out its grid: the other routes between its dates outvote it, no other grids anywhere in the cell could account for the open loops as simply, and correcting it opens no loop that was closed.
2. No height is built on a measurement that the loops leave in doubt, with or without noise.
3. Dates with no chain of measurements between them are never joined. So a rate rests only on heights that `history` would write for that same cell, and they all have the same `since`.
4. No command erases or changes the measured values of any stack, even if the power fails.
5. A damaged file is refused, and never read as ground movement.
6. No command succeeds with an answer that's mixed from two stacks.
7. An interrupted `correct`, run again with the same arguments, leaves the stack as an uninterrupted one would, stored area included.
8. With a reference, adding one amount to every value of a grid changes no correction, verdict or height.
9. Corrections are only ever used with the area that they were worked out for.

## Other rules
**Values and heights**
- A value is at most 2147483.647 mm either way. One that's beyond that once its offset is subtracted counts as missing, and a correction that would take one beyond it isn't made.
- A patch is the cells of one grid that share a side and a verdict. Its rows and columns are those of the box around it.
- Corrections are always worked out from the measured values, less any offsets, so a second `correct` stores the same ones.
- A corrected value may still be doubtful, as when it lies on a loop that stays open. Its correction is stored, and it's left out of the history.
- A height follows the chain with the fewest grids. Other chains aren't averaged in.
- `history` works on a stack that hasn't been corrected. It leaves the wrong patches out, and says so on standard error.
- `pack` reads standard input if TEXT is `-`, and ignores blank lines.

**The reference**
- An area that's malformed, backward, outside the grids or without a value in any grid is refused. Two ways of writing one area, such as `3,0` and `3-3,0-0`, are the same area.
- `correct --reference` writes the area afresh, even if it's the one that's stored. So if that's interrupted, the stack may have no area until it's run again with the option.
- The offsets are stored too. `history` for one cell takes them as they are. For the whole stack it works them out again, and refuses the stack if they differ.

**Damaged and changing files**
- Unfinished corrections count as damaged. If only they are damaged, `correct` still uses the stored area. `check` refuses a damaged area even if it's given another. `correct` leaves a stack whose header or tiles are damaged as it was.
- When `history` stops at a damaged tile, or at a stored correction that it wouldn't make itself, earlier rows may already be on standard output, but `--out` is left as it was.
- `history` refuses an `--out` file of 8 bytes or more that it can't read, since that may be a stack. `--out /dev/stdout` counts as the file that standard output leads to. It looks at `--out` again once the CSV is ready, but a stack that arrives in the moment between that look and the write is still lost.
- A stack that's appended while a command runs counts as a change. If one is replaced after `check` or `history` has read all that it needs, the answer is the old stack's.
