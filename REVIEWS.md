# Reviews

## 2027-01-08, at 05aee63
Two bugs. Both use this script, `make.py`, whose ground sinks steadily, with no noise and no wrong patch:

    import datetime, random, sys
    side, dates, near, gaps, seed = map(int, sys.argv[1:])
    random.seed(seed)
    day = lambda i: datetime.date(2020, 1, 1) + datetime.timedelta(12 * i)
    for a in range(dates):
        for b in range(a + 1, min(a + near + 1, dates)):
            print("grid", day(a), day(b))
            for _ in range(side):
                print(*("nan" if random.random() < gaps / 100 else seed * (a - b) for _ in range(side)))

### Bug 1: `correct` cuts off the measured values of a stack that's copied over its own while it works
**Input.** A newer stack, with one more date, arrives under the same name. `correct` takes about 8 s here, so the copy ends seconds before it writes.

    python3 make.py 32 150 10 2 1 | tmp/main pack - a.stack --step 28
    python3 make.py 32 151 10 2 1 | tmp/main pack - new.stack --step 28
    tmp/main correct a.stack & sleep 2; cp new.stack a.stack; wait

**Right answer.** `correct` exits with 2, and a.stack is still the same as new.stack, as happens if the copy comes before the last tiles are read. SPEC.md says that the measured values remain untouched, and rule 4 in NOTES.md says so of any stack. NOTES.md excepts only a stack that arrives in the moment before the write.

**What it did.** It printed `the corrections are stored` and exited with 0. a.stack went from 5,971,388 bytes to 5,930,364, and `check`, `correct` and `history` now all say `the stack is cut short`. If that was the only copy, as after a download, its values are lost.

**It can give a wrong rate too.** Start again, make new.stack with `32 150 10 2 2`, which has the same size, and give `correct` the option `--reference 0-4,0-4`. It succeeds, and the new stack is left with the old one's offsets. `history a.stack --rates --row 2 --column 2` then gives `-30.438,yes` and exits with 0. The right rate is `0.000`, since that cell moves just as the area does. `history` for the whole stack refuses the file.

### Bug 2: a few gaps turn seconds into minutes where each date has many grids
**Input.** 100 by 100 cells over 150 dates, each joined to the next ten, with 2% of the values missing (58 MB). README.md recommends more grids for each date.

    python3 make.py 100 150 10 2 1 | tmp/main pack - a.stack --step 28
    tmp/main correct a.stack
    tmp/main history a.stack --rates

**Right answer.** A few seconds each, since every loop totals exactly zero. With no gaps (`100 150 10 0 1`) they take under 2 s each, and give the same CSV. README.md gives 20 s for a stack five times this size "with scattered gaps", and warns only of pure noise.

**What it did.** The answers were right, but `correct` took 78 s and `history` 76 s, on four cores. At that pace, a city of 400 by 400 cells would take 20 minutes for each. With 60 dates that are all joined to each other, just 20 by 20 cells take 10 s.

### Known gaps, for the owner to decide
README.md or NOTES.md names each of these. The step is 28 mm unless it's the example's.
1. **A rate can rest on a few weeks and leave out years, with `checked` as `yes`.** Take a closed loop over 2020-01-01, 01-13 and 01-25 that rises 2 mm, and one grid of -400 mm from 2020-02-06 to 2024-02-06. The rate is `30.438,yes`, for ground that sinks 100 mm a year. This is the open question in NOTES.md. It isn't rare: in generated stacks with 2 mm of noise (one standard deviation), over a third of the rates rested on under 90% of the dates. With 3 mm they all did. Should the line say that heights were left out?
2. **`correct` drops a damaged area without saying so.** Correct the example with `--reference 3,4-5`, and change a byte of `AREA`. `history` says to run `correct` again, and doing just that succeeds with no area. Row 0, column 0 goes from -36.601 to -78.833 mm a year, and the only sign is a line that the report lacks. Should it ask for `--reference`?
3. **Errors that cancel give a wrong correction that counts as checked.** Join four dates, 12 days apart, by all six grids, on still ground, and put 28 in the first two. The sound third one is corrected, and the rate is `255.675,yes`. Noise can hide a wrong grid too, as it did in 1 of 10,000 cells with 1 mm of noise, where that grid lay only on year-long loops.
4. **Ordinary noise costs most of the corrections.** With 40 dates each joined to the next three, 2 mm of noise and one wrong grid, 36% were corrected and the rest were doubtful. README.md's "over 99.9%" doesn't prepare a user for that.
5. **TEXT that's cut off inside its last number is packed without a warning,** so `-12.5` can be stored as `-1`.

### What else I tried, and found right
- 3,000 generated stacks with gaps, wrong grids, areas, odd tile sizes and dates from year 1 on. Offsets and 40,000 rates matched an exact model in Python, and one cell's lines matched the whole stack's.
- 90,000 noisy cells with one wrong grid. None got a false correction.
- A flipped bit in each byte of a corrected stack, and a cut at each byte. Odd numbers, dates, areas and options, CR LF, a full disk, closed outputs, and the program's output piped or appended to its input.
- 120 commands at once on one stack, and a stack replaced by `mv` during `correct`, which fails and leaves the new one whole.
- 400 by 400 cells in 444 grids. `--rates` takes less memory than the heights do, and one cell is instant.
