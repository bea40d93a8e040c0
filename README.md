# hall-echo

This command predicts when the early, low-pitched echoes of a stage sound reach each seat of a concert
hall. You describe the hall in a short text file. The program sends a pulse through a 3D grid of it,
and reports what each seat hears. The results are the same, bit for bit, however the work is divided.

## Running it
Build the program, and run it on the sample hall, which has a million cells:

    stet build -o tmp/hall-echo
    tmp/hall-echo halls/shoebox.hall tmp/results --arrivals 3

It prints each seat's strongest *arrivals*. An arrival is a peak of pressure, of either sign, with nothing
larger within half a period of the pulse. Its time is counted from when the pulse left the stage, and its
level is against the direct sound at 1 m.

    front-row        27.5 ms -18.5 dB    57.8 ms -21.7 dB    75.5 ms -25.1 dB
    mid-stalls       56.6 ms -26.3 dB    85.2 ms -26.6 dB   112.9 ms -28.8 dB
    side-stalls      60.8 ms -27.2 dB    70.4 ms -28.0 dB   131.0 ms -27.3 dB
    under-balcony   126.8 ms -33.1 dB   143.2 ms -32.5 dB   155.0 ms -32.1 dB
    rear-balcony     90.2 ms -31.8 dB   125.1 ms -29.4 dB   139.0 ms -26.2 dB
    side-balcony    109.6 ms -31.3 dB   180.2 ms -26.5 dB   207.2 ms -29.4 dB

It also saves four files in the folder. Once all are written, they replace any of the same names.

| File | What it holds |
|-|-|
| pressure.csv | It has a row for each step and a column for each seat, in pascals. Times start below 0, as the pulse rises. |
| arrivals.csv | It lists each seat's strongest arrivals, in time order. |
| measures.csv | It gives each seat's [figures](#finding-the-worst-seats), in the description's order. |
| field.npy | It has every cell's pressure after the last step, as a NumPy array of 32-bit floats indexed `[z, y, x]`. |

## Describing a hall
This describes a small hall with a balcony, and runs it:

    cat > tmp/small.hall <<'END'
    size 24 10 7
    cell 0.25
    wall back 0.3
    wall floor 0.2
    block 19 0 3.5 24 10 4 0.3  # the balcony
    source 3 4 2
    seat front 7 5 1
    seat under 21 6 1
    END
    tmp/hall-echo tmp/small.hall tmp/small

Lines may come in any order, and `#` starts a comment. Lengths are in meters, to the millimeter. x runs
from the front wall to the back, y from left to right, and z up from the floor. You need `size`, `cell`,
`source` and at least one `seat`.

| Line | Meaning |
|-|-|
| `size LENGTH WIDTH HEIGHT` | This is the hall's size, which is rounded to whole cells. |
| `cell METERS` | This is the side of a cell. Halving it doubles the pitch that the grid can carry. |
| `source X Y Z` | The pulse starts here. |
| `seat NAME X Y Z` | A name has letters, digits, `_`, `.` and `-`. It can't start with `-`, or be `step` or `time_ms`. |
| `wall SIDE ABSORPTION` | SIDE is `front`, `back`, `left`, `right`, `floor` or `ceiling`. A wall with no line is rigid. |
| `block X1 Y1 Z1 X2 Y2 Z2 ABSORPTION` | A solid box between two corners fills the cells whose centers it covers. A later block wins. |
| `speed METERS_PER_SECOND` | The speed of sound is 343 by default. |
| `rate STEPS_PER_SECOND` | The default is the lowest that's stable, √3 × speed ÷ cell, which is also the most accurate. |
| `pulse HERTZ` | This is the pulse's strongest pitch. By default its wavelength is 16 cells, which is 86 Hz for 25 cm. |

Absorption is the share of a head-on wave's energy that a surface takes, from 0 to 1, at every pitch.
Published tables usually average over all angles, which gives a higher number for the same surface.

## Finding the worst seats
`--worst echo`, `--worst gap` or `--worst clarity` prints every seat's figures in place of its arrivals,
with the highest `echo_db`, the longest gap or the lowest clarity first. It changes no saved file.

    tmp/hall-echo halls/shoebox.hall tmp/results --steps 3000 --worst echo

That prints:

    seat           first_ms  first_db  gap_ms  echo_ms  echo_db  c80_db
    side-balcony       57.4     -31.7    21.5    122.8      5.2    -3.1
    under-balcony      92.3     -33.3    16.0     62.7      0.9     2.4
    side-stalls        60.8     -27.2     9.7     70.3     -0.1     3.7
    mid-stalls         56.6     -26.3    28.6     56.4     -2.5     4.0
    rear-balcony       90.2     -31.8    17.2     70.3     -6.5     3.2
    front-row          27.5     -18.5    30.3     63.5     -7.3     5.3

The figures use all of a seat's arrivals within 60 dB of its strongest, whatever `--arrivals` says. An
arrival is *strong* if its pressure is at least a tenth of the strongest's.

- The **first sound** (`first_ms`, `first_db`) is the earliest strong arrival.
- The **gap** (`gap_ms`) is the delay from the first sound to the next strong arrival.
- The **echo** is the strongest arrival more than 50 ms after the first sound, strong or not. `echo_ms` is
  its delay from the first sound. `echo_db` is its level against the strongest arrival up to and including
  that 50 ms mark, so above 0 it's louder than any early arrival.
- **Clarity** (`c80_db`) is 10 × log10(early ÷ late). Early is the sum of the squared samples up to and
  including 80 ms after the first sound, and late is the sum for the rest. A short run flatters a seat, so
  clarity is given only if late is above 0, and the last tenth of the steps, rounded up, holds at most a
  hundredth as much as late.

A figure that doesn't exist is `-` here, and an empty field in measures.csv. Seats that lack the figure
come last, and a line on standard error counts them. More `--steps` may show that one of them is the worst.

## Options and exit codes
| Option | What it does |
|-|-|
| `-n`, `--steps N` | It simulates N steps. The default is 1000, which is 0.42 s with 25 cm cells. |
| `--arrivals N` | It lists up to N arrivals for each seat. The default is 5. |
| `--worst NAME` | It ranks the seats, as above. |
| `--no-pressure` | It skips pressure.csv, which is huge with many seats, and **removes an earlier run's**. |
| `-j`, `--threads N` | It uses up to N threads. The default is one for each core. |
| `--tile XxYxZ` | It sets the cells in a tile, without its halo. The default suits the hall, and is usually much faster. |
| `--depth N` | It advances a tile N steps at a time. The default suits the hall. |
| `--plain` | It sweeps the whole grid at each step, on one thread. |

The last four only change how the work is divided, so this `diff` prints nothing:

    tmp/hall-echo halls/shoebox.hall tmp/plain --plain
    tmp/hall-echo halls/shoebox.hall tmp/tiled --tile 53x29x11 --depth 5 --threads 3
    diff -r tmp/plain tmp/tiled

The program exits with 1 if the hall is refused or the run is too large, with 2 for a wrong command line
or a path that can't be used, and with 3 if writing the results fails, as on a full disk.

## Limits
### Halls that are refused
- A rate below √3 × speed ÷ cell, a rate above 5 × speed ÷ cell, and a negative absorption are unstable.
- A pulse's wavelength, speed ÷ pulse, can't be under 8 cells. Nor can it be over 128 cells, or over twice
  the hall's longest side in whole cells, but 16 cells or less is never too long.
- A block must fill at least one cell, and a seat or the source can't be in a cell that a block fills.
- Every seat needs a path to the source through air cells that share a face.
- The run must fit in the available memory. That estimate counts every seat's samples, to catch a
  mistyped `--steps`.

### The grid moves your geometry
- The source and the seats move to the centers of their cells, and a block's faces move to the nearest
  edge of a cell. So a seat that's just inside a block may end up in the air. A gap that's narrower than a
  cell may close, and you're only told if that seals off a seat.
- A block's face that's exactly on a cell's center moves toward 0, so a symmetric hall can be lopsided.
  With `size 6 5 4` and `cell 0.2`, `block 0 0 0 6 0.1 4 0.5` is refused as too thin, and its mirror image,
  `block 0 4.9 0 6 5 4 0.5`, is accepted.

### Times and levels are approximate
- Higher pitches travel a little slowly. With the default pulse and 25 cm cells, an arrival from 40 m away
  can be a millisecond or two late and 1.5 dB low. With the highest pulse it can be 6 ms late and 7 dB low,
  and one echo can be listed as several.
- The default pulse rises as the cells shrink, so hold `pulse` fixed to gain accuracy from a finer grid.
- Near the lowest pulse, a small, hard room can get a faint false echo, or figures that are a few decibels out.
- A surface with an absorption above 0.9 reflects more than that, so it can't stand for an open side, and
  it gets a warning. With 25 cm cells and the default pulse, a head-on echo that should be -13 dB at 0.95
  is -11.3 dB. At 1 there should be none, and it's -19.7 dB, or -32.8 dB with that pulse and 5 cm cells.

### Some arrivals are missed
- A seat in plain view of the source can lose its direct sound to a louder echo about 13 ms later. With
  `size 56 28 18`, `cell 0.25`, `source 8 14 9` and `seat a 43 14 9`, the first sound is at 115.4 ms, not 102.
- A shaded seat's first sound may be a reflection, if the direct sound isn't strong there.
- An arrival that's more than 60 dB below the seat's strongest is left out, even if it's real, to hide the
  grid's own ripple. The highest pulses' ripple can be only 40 dB down, so it can still be listed.
- Sound that comes after the last step can change any figure, even where clarity is given.
- The figures are for the pulse's low pitches only, so they can't be compared with a hall's usual C80.

### Running
- Small tiles are very slow. The sample hall took 0.14 s by default, and 7.5 s with `--tile 8x8x8`.
- If only standard output fails, the run exits with 3 and calls the results incomplete, though the files
  were saved.
- A run that's killed can leave hidden files in the folder, which the next run there removes.

## What's proved, and what's only tested
`stet prove` checks the proofs, and `stet test --scripts` runs the tests. The proofs are about runs that
finish. A slip in an index or in integer arithmetic stops the run.

**These are proved:**
- **However the work is divided, the final field and every recording match the plain sweep bit for bit,
  with one sample for each seat and step** (src/same_results.stet). That's for any hall whose pressures
  stay below 10³⁰ Pa. It covers any `--tile`, depth and thread count. It also covers any slabs that the
  program can choose, in any order, with one loop standing in for their threads.
- Each cell belongs to exactly one tile or slab at a time. There are never more slabs than threads or
  cores, they use any `--depth` that was given, and each stays thick enough to fill its neighbors' halos.
- No hall is accepted with a rate outside the limits above. After rounding to 32 bits, the grid's shortest
  wave still meets its stability condition, and no cell's gain is above 1.
- A pulse that's given as a valid number is refused exactly when it's too low or too high for the grid.
- The check for sealed seats refuses a hall exactly when a seat has no path of air cells to the source,
  and it finds the first such seat. No such hall is simulated.
- Given a seat's samples, its listed arrivals are its strongest peaks within 60 dB of the very strongest,
  in time order, up to the number asked for. Its figures, counted in steps, are what the rules above give,
  and each is missing exactly when they say so. That doesn't show that each peak is a real echo.
- A ranking has every seat exactly once, and never a better seat above a worse. Seats without the figure
  come last, and ties keep the description's order.
- Apart from making the folder, a run only saves its four results, and removes pressure.csv and killed
  runs' leftovers. It removes a leftover only once it has taken a lock. It removes pressure.csv only when
  it skips that file, and then starts no draft of it, and removes it before the new results get their names.

**These are checked at run time:** The source and the seats are inside the hall, and the source isn't in a
block. Each report from a slab's thread is its first for the current round, and is for its own cells.

**These are only tested:**
- Accepted halls never blow up, a negative absorption is refused, and a hall within the limits is accepted.
- Arrival times and levels agree with mirror-image geometry, and walls absorb the share that's given,
  within the limits above. All three solvers share the pulse and the formula for a cell's weights, so the
  proof that they agree doesn't show that those are right.
- The slabs' real threads do just what the proof's loop does, and all finish.
- The description is read correctly and turned into the right grid. Refusals come in the right order, with
  the right words and lines, and so does the warning about absorption.
- Every sample is handed to the code that finds arrivals, a peak is judged over half a period of the
  pulse, and times and levels are converted correctly to milliseconds and decibels.
- The files and what's printed have the right contents. measures.csv is the same for any options but
  `--steps`, and `--no-pressure` skips pressure.csv and changes nothing else.
- A folder that can't be used is refused before the simulation. A full disk, a signal or a second run
  doesn't leave a mix of two runs' results, and a signal leaves no temporary file if the run can stop
  within 5 seconds. Stet's library does each save, and no proof here covers it.
- A leftover is told from your own files by its name, and its lock shows whether it's still in use.

## How it works
The scheme is the 7-point leapfrog in 32-bit floats, with locally reacting walls, and the pulse is a Ricker
wavelet. In each round, a thread takes a tile with a private halo `depth` cells wide, and advances it
`depth` steps while it's in the cache, losing a cell of halo with each. There are three solvers:

- **Slabs** are the default (src/slab.stet and src/slab_threads.stet). A slab is a tile with the hall's full
  width and height. It stays with one thread and is advanced in place, at 10 or 11 bytes a cell.
- **Tiles of any size** (src/tiled.stet) are copied in and out, at about 16 bytes a cell. They're used for
  `--tile`, for a hall that's very short, narrow or wide, and for a `--depth` that's too deep for slabs.
- **The plain sweep** (src/sweep.stet) defines the right answer.

halls/concert.sh describes a hall with 125 blocks and 1,800 seats. These runs of it were timed on four
cores of a shared Xeon:

| Cells | Steps | Defaults | `--threads 1` | `--plain` |
|-|-|-|-|-|
| 1.5 million (`cell 0.25`) | 4,800 | 1.4 s, 34 MB | 3.6 s, 25 MB | 10 s, 69 MB |
| 23 million (`cell 0.1`) | 3,000 | 11 s, 261 MB | 31 s, 228 MB | 119 s, 220 MB |

To read the code, start at src/main.stet, which lists a run's steps. src/wave.stet has the formula that
every solver is proved to follow, and src/proofs/ has the lemmas. `stet doc src/tiled.stet --code` prints a
file without its proofs. src/end_to_end/ tests the command one subject at a time, test/ tries the built
program, and slow/ has two longer checks to run by hand. NOTES.md has the rules for rarer cases.
