# Reviews
Bugs 1 to 4 and gap 7 have since been fixed, and the owner has kept the rule behind gap 1.

## 2027-01-08, at 05aee63
Two bugs. Both use this script, `make.py`, whose ground sinks steadily, with no noise and no wrong patch:

    import datetime, random, sys
    side, dates, near, gaps, seed = map(int, sys.argv[1:])
    random.seed(seed)
    day = lambda i: datetime.date(2020, 1, 1) + datetime.timedelta(12 * i)
    for a in range(dates):
        for b in range(a + 1, min(a + near + 1, dates)):
            print("grid", day(a), day(b))
            for _ in range(side):
                print(*("nan" if random.random() < gaps / 100 else seed * (a - b) for _ in range(side)))

### Bug 1: `correct` cuts off the measured values of a stack that's copied over its own while it works
**Input.** A newer stack, with one more date, arrives under the same name. `correct` takes about 8 s here, so the copy ends seconds before it writes.

    python3 make.py 32 150 10 2 1 | tmp/main pack - a.stack --step 28
    python3 make.py 32 151 10 2 1 | tmp/main pack - new.stack --step 28
    tmp/main correct a.stack & sleep 2; cp new.stack a.stack; wait

**Right answer.** `correct` exits with 2, and a.stack is still the same as new.stack, as happens if the copy comes before the last tiles are read. SPEC.md says that the measured values remain untouched, and rule 4 in NOTES.md says so of any stack. NOTES.md excepts only a stack that arrives in the moment before the write.

**What it did.** It printed `the corrections are stored` and exited with 0. a.stack went from 5,971,388 bytes to 5,930,364, and `check`, `correct` and `history` now all say `the stack is cut short`. If that was the only copy, as after a download, its values are lost.

**It can give a wrong rate too.** Start again, make new.stack with `32 150 10 2 2`, which has the same size, and give `correct` the option `--reference 0-4,0-4`. It succeeds, and the new stack is left with the old one's offsets. `history a.stack --rates --row 2 --column 2` then gives `-30.438,yes` and exits with 0. The right rate is `0.000`, since that cell moves just as the area does. `history` for the whole stack refuses the file.

### Bug 2: a few gaps turn seconds into minutes where each date has many grids
**Input.** 100 by 100 cells over 150 dates, each joined to the next ten, with 2% of the values missing (58 MB). README.md recommends more grids for each date.

    python3 make.py 100 150 10 2 1 | tmp/main pack - a.stack --step 28
    tmp/main correct a.stack
    tmp/main history a.stack --rates

**Right answer.** A few seconds each, since every loop totals exactly zero. With no gaps (`100 150 10 0 1`) they take under 2 s each, and give the same CSV. README.md gives 20 s for a stack five times this size "with scattered gaps", and warns only of pure noise.

**What it did.** The answers were right, but `correct` took 78 s and `history` 76 s, on four cores. At that pace, a city of 400 by 400 cells would take 20 minutes for each. With 60 dates that are all joined to each other, just 20 by 20 cells take 10 s.

### Known gaps, for the owner to decide
README.md or NOTES.md names each of these. The step is 28 mm unless it's the example's.
1. **A rate can rest on a few weeks and leave out years, with `checked` as `yes`.** Take a closed loop over 2020-01-01, 01-13 and 01-25 that rises 2 mm, and one grid of -400 mm from 2020-02-06 to 2024-02-06. The rate is `30.438,yes`, for ground that sinks 100 mm a year. This is the open question in NOTES.md. It isn't rare: in generated stacks with 2 mm of noise (one standard deviation), over a third of the rates rested on under 90% of the dates. With 3 mm they all did. Should the line say that heights were left out?
2. **`correct` drops a damaged area without saying so.** Correct the example with `--reference 3,4-5`, and change a byte of `AREA`. `history` says to run `correct` again, and doing just that succeeds with no area. Row 0, column 0 goes from -36.601 to -78.833 mm a year, and the only sign is a line that the report lacks. Should it ask for `--reference`?
3. **Errors that cancel give a wrong correction that counts as checked.** Join four dates, 12 days apart, by all six grids, on still ground, and put 28 in the first two. The sound third one is corrected, and the rate is `255.675,yes`. Noise can hide a wrong grid too, as it did in 1 of 10,000 cells with 1 mm of noise, where that grid lay only on year-long loops.
4. **Ordinary noise costs most of the corrections.** With 40 dates each joined to the next three, 2 mm of noise and one wrong grid, 36% were corrected and the rest were doubtful. README.md's "over 99.9%" doesn't prepare a user for that.
5. **TEXT that's cut off inside its last number is packed without a warning,** so `-12.5` can be stored as `-1`.

### What else I tried, and found right
- 3,000 generated stacks with gaps, wrong grids, areas, odd tile sizes and dates from year 1 on. Offsets and 40,000 rates matched an exact model in Python, and one cell's lines matched the whole stack's.
- 90,000 noisy cells with one wrong grid. None got a false correction.
- A flipped bit in each byte of a corrected stack, and a cut at each byte. Odd numbers, dates, areas and options, CR LF, a full disk, closed outputs, and the program's output piped or appended to its input.
- 120 commands at once on one stack, and a stack replaced by `mv` during `correct`, which fails and leaves the new one whole.
- 400 by 400 cells in 444 grids. `--rates` takes less memory than the heights do, and one cell is instant.

## 2027-01-08, at 193cbaa
Two more bugs, looking where the review above didn't. The code is unchanged since then, so its bugs still stand.

### Bug 3: `history` mixes two stacks, and gives wrong rates, if one is copied over the other while it reads
**Input.** A reprocessed stack of the same size arrives under the same name. `make.py` is above, and the `sleep` stands for a slow reader.

    python3 make.py 100 20 3 0 1 | tmp/main pack - a.stack --step 28
    python3 make.py 100 20 3 0 2 | tmp/main pack - new.stack --step 28
    tmp/main correct a.stack --reference 0-4,0-4
    tmp/main correct new.stack --reference 0-4,0-4
    tmp/main history a.stack --rates | { sleep 2; cp new.stack a.stack; cat > rates.csv; }

**Right answer.** Either every rate is `0.000`, or `history` exits with 2. In each stack all cells move just as the area does, and each alone gives `0.000,yes` for all 10,000. TICKET.md says that a rate rests only on heights that `history` would write for that cell.

**What it did.** It exited with 0 and no warning. The first 3,200 cells have `0.000,yes`, and the other 6,800 have `-30.438,yes`, which neither stack gives. It happens with `--out` and no pipe too, if the copy comes during the run. Unlike bug 1, no `correct` is running and both stacks are sound afterward, so nothing later shows that the CSV is wrong. README.md says that its proofs don't cover a file that's changed meanwhile, but warns only about `correct`.

### Bug 4: two wrong values can blank all five years of a cell's history
**Input.** 150 dates, each joined to the next two, on ground that sinks steadily, with no noise and no gaps. Column 0 has two values that are a step too high, in the first seven weeks. Column 1 has one bad date, 2022-06-19, with three of its four grids off by whole steps. Column 2 is sound. This is `cells.py`:

    import datetime
    cells = [{(1, 3): 28, (3, 4): 28}, {(73, 75): -28, (75, 76): -28, (75, 77): 56}, {}]
    day = lambda i: datetime.date(2020, 1, 1) + datetime.timedelta(12 * i)
    for a in range(149):
        for b in range(a + 1, min(a + 3, 150)):
            print("grid", day(a), day(b))
            print(*(a - b + wrong.get((a, b), 0) for wrong in cells))

Then:

    python3 cells.py | tmp/main pack - c.stack --step 28
    tmp/main correct c.stack
    tmp/main history c.stack --rates

**Right answer.** All three rates are `-30.438`, with at most the dates near the wrong values left out. SPEC.md says that the trustworthy grids are chained into a history. Years away from the fault, every short loop totals exactly zero. A search of column 0 finds just one simplest repair, which changes the two wrong grids. In column 1 a search of the 25 dates around the fault finds eight, all within 24 days of the bad date.

**What it did.** It reported all 297 grids as doubtful in both columns, left all 150 of their dates blank, and gave the rates `0,0,,,,,` and `0,1,,,,,`. README.md allows missed corrections, and "more doubt everywhere" in a cell with *many* unresolved places, but each of these has one. It foresees a blank history only from year-long grids.

**How often.** Column 0's case is rare: 4 of 4,788 pairs of errors over 30 dates. Column 1's isn't, and one bad acquisition is an ordinary thing to have:
- With a date's four grids each off by -2 to 2 steps, 60 of the 625 cases were wholly blank.
- With up to 100 mm of junk in one date's grids, 96 of 400 cells were. None is if that date has `nan`.
- More grids for each date saved the cell from one such date, but not from two. With each date joined to the next ten, and junk on two dates over two years apart, 271 of 400 cells were wholly blank.

### More known gaps, for the owner to decide
6. **A stack with offsets is very slow until it's given `--reference`.** Take 50 by 50 cells over 150 dates, each joined to the next ten, with no noise and up to 100 mm added to each grid (14 MB). `check` prints nothing for 130 s, calls every value doubtful and ends with `nothing is left to store`. With `--reference 0-4,0-4` it takes 0.4 s and confirms them all. At that pace a city takes over two hours. README.md warns of the time only for pure noise, though it says that real grids all have offsets. Should it stop early and suggest an area?
7. **A `#` inside a row of TEXT can change the data without a warning.** A row that begins with a spreadsheet's `#N/A` is dropped as a comment. If that's so in every grid, as for a corner at sea, `pack` succeeds and the later rows all move up. In the last column, `-1.#IND`, which older Windows programs write for `nan`, is stored as -1 mm. Should a comment need a space on each side of its `#`?

### What else I tried, and found right
- 15,000 cells on networks of any shape, with up to 10 dates, gaps and one to four wrong grids, half of them with slight noise. All 4,403 stored corrections and all heights agreed with every simplest repair, found by a full search.
- The report's patches, their boxes and their order matched a flood fill on 300 ragged stacks with small tiles.
- Symbolic, hard and dangling links as STACK or `--out`, pipes and folders as STACK, and `--out` as `/dev/fd/N` or a closed stream. No stack was harmed. An interrupt or a kill leaves `--out` as it was, with one hidden file beside it.
- Up to 3,000 dates, 10,000 columns in one row, 40% gaps, and year-long grids with noise. Each took seconds at most. One cell took 4 s with 300 dates each joined to the next 30.
