# hall-echo

Predicts when the early, low-pitched echoes of a stage sound reach each seat of a concert hall. It
turns a hall description into a 3D grid, sends a pulse through it by finite differences, and saves
each seat's pressure over time with its strongest arrivals, and figures that rank the seats. The
results are the same, bit for bit, however the work is divided.

    stet build -o tmp/hall-echo
    tmp/hall-echo halls/shoebox.hall tmp/results --arrivals 3

For each seat it prints the time since the pulse left the stage, and the level against the direct
sound at 1 m:

    front-row        27.5 ms -18.5 dB    57.8 ms -21.7 dB    75.5 ms -25.1 dB
    mid-stalls       56.6 ms -26.3 dB    85.2 ms -26.6 dB   112.9 ms -28.8 dB
    ...

It saves four files in the folder, or three with `--no-pressure`. Once all are written, they replace
any of the same names:

| File | Holds |
|-|-|
| pressure.csv | A row for each step and a column for each seat, in pascals. Times start below 0, as the pulse rises. |
| arrivals.csv | Each seat's strongest arrivals, in time order. |
| measures.csv | Each seat's figures, in the description's order. They're explained below. |
| field.npy | Every cell's pressure after the last step, as a NumPy array of 32-bit floats indexed `[z, y, x]`. |

| Option | Default | |
|-|-|-|
| `-n`, `--steps N` | 1000 | How many steps to simulate. With 25 cm cells, 1000 are 0.42 s. |
| `--arrivals N` | 5 | The most arrivals to list for each seat. |
| `--worst NAME` | | Print every seat's figures, with the worst `echo`, `gap` or `clarity` first. |
| `--tile XxYxZ` | to suit the hall | The cells in a tile, without its halo. Giving a size is usually several times slower. |
| `--depth N` | to suit the hall | How many steps a tile takes at a time. |
| `-j`, `--threads N` | one for each core | How many threads share the tiles. No more run at once than there are cores, and a small hall may use fewer. |
| `--plain` | | Sweep the whole grid at each step, on one thread. |
| `--no-pressure` | | Don't save pressure.csv, and remove an earlier run's. |

With many seats, pressure.csv is most of what's saved: 122 of the 129 MB for the concert hall below,
with 25 cm cells. `--no-pressure` doesn't write it, even as a temporary file, and is a little quicker.
The other three files and what's printed are the same, byte for byte, and the same halls and `--steps`
are refused. **If the folder has a pressure.csv, it's removed** once the new files are written, so
that all the results there come from one run. If it's read-only, or isn't a plain file, the run is
refused with 2, as it is without the option.

A run that's killed can leave hidden files, with names like `.field.npy.616f4264a64f674c.saving~`. The
next run in that folder removes them, even with `--no-pressure`, and touches no other file but its
results. It leaves one that's in use, or that it may not remove. If it can't tell whether one is in use,
as on a disk with no locks, it leaves that for a later run that can.

To see that the division makes no difference:

    tmp/hall-echo halls/shoebox.hall tmp/plain --plain
    tmp/hall-echo halls/shoebox.hall tmp/tiled --tile 53x29x11 --depth 5 --threads 3
    diff -r tmp/plain tmp/tiled

It exits with 1 if the hall is refused or the run can't fit in memory, with 2 for a wrong command
line or a path that can't be used, and with 3 if writing the results fails, as on a full disk. The
folder is tried before the simulation starts, and you have to be able to list it as well as write in it.

To catch a mistyped `--steps`, the memory estimate counts every seat's samples, though most runs don't
hold them. If only they take it past the available memory, the run is refused with 1, and the message
says that `--steps` is too large for this many seats.

## What each seat hears
The figures in measures.csv use all of a seat's arrivals within 60 dB of its strongest, whatever
`--arrivals` says. An arrival is *strong* if its pressure is at least a tenth of the strongest's.
Signs are ignored, delays are counted in whole steps, and nothing is rounded until it's written.

| Columns | Figure |
|-|-|
| `first_ms`, `first_db` | **First sound:** the earliest strong arrival's time and level, as arrivals.csv would give them. |
| `gap_ms` | **Gap:** the delay from the first sound to the next strong arrival. |
| `echo_ms`, `echo_db` | **Echo:** the strongest arrival more than 50 ms after the first sound, strong or not, and the earlier on a tie. These are its delay from the first sound, and its level against the strongest arrival up to and including that 50 ms mark. Above 0 dB, it's louder than any early arrival. |
| `c80_db` | **Clarity:** 10 × log10(early ÷ late). Early is the sum of the squared samples from the run's start up to and including 80 ms after the first sound, and late is the sum for the rest. |

A short run flatters a seat. So clarity is given only if late is above 0, and the last tenth of the
steps, rounded up, holds at most a hundredth as much as late. Times have four decimals and levels two.
A figure that doesn't exist is an empty field, so a seat with no arrivals has six.

The figures have limits:
- They're for the pulse's low pitches only, so they can't be compared with a hall's usual C80.
- A shaded seat's first sound may be a reflection, if the direct sound isn't strong there.
- Sound that comes after the last step can change any of them, even where clarity is given.

`--worst echo`, `--worst gap` or `--worst clarity` prints every seat in place of the summary, with the
highest `echo_db`, the longest gap or the lowest clarity first. It changes no saved file.

    seat    first_ms  first_db  gap_ms  echo_ms  echo_db  c80_db
    front       13.7     -10.8    18.5     92.5    -22.6    22.8
    middle      30.5     -19.1    18.5     64.8    -12.3       -

Seats without that figure come last. They keep the description's order, and so do ties. A line on
standard error says how many lack it, if any do. More `--steps` may give it, and may show that such a
seat is the worst.

## Describing a hall
Lines may come in any order, and `#` starts a comment. Lengths are in meters, to the millimeter. x
runs from the front wall to the back, y from left to right, and z up from the floor.

| Line | Meaning |
|-|-|
| `size LENGTH WIDTH HEIGHT` | Required. It's rounded to whole cells. |
| `cell METERS` | Required. The side of a cell. Halving it doubles the pitch that the grid can carry. |
| `source X Y Z` | Required. Where the pulse starts. |
| `seat NAME X Y Z` | One or more. A name has letters, digits, `_`, `.` and `-`. It can't start with `-`, or be `step` or `time_ms`. |
| `wall SIDE ABSORPTION` | SIDE is `front`, `back`, `left`, `right`, `floor` or `ceiling`. A wall with no line is rigid. |
| `block X1 Y1 Z1 X2 Y2 Z2 ABSORPTION` | A solid box between two corners. It fills the cells whose centers it covers, and a later block wins. |
| `speed METERS_PER_SECOND` | The speed of sound, 343 by default. |
| `rate STEPS_PER_SECOND` | By default the lowest that's stable, √3 × speed ÷ cell, which is also the most accurate. |
| `pulse HERTZ` | The pulse's strongest pitch. By default its wavelength is 16 cells, which is 86 Hz for 25 cm. Its limits are below. |

A pulse's wavelength, speed ÷ pulse, can't be under 8 cells. Nor can it be over 128 cells, or over twice
the hall's longest side in whole cells, but 16 cells or less is never too long. A pulse that's exactly at
a limit is accepted, and one that's too low is refused with the lowest that would do. Near that limit, a
small, hard room can still get a faint false echo, or figures that are a few decibels out.

Absorption is the share of a head-on wave's energy that a surface takes, from 0 to 1, at every pitch.
Published tables usually average over all angles, which gives a higher number for the same surface.

**A surface above 0.9 reflects more than its absorption says,** so it can't stand for an open side. These
are its head-on echoes against the direct sound, with 25 cm cells and the default pulse:

| Absorption | 0.9 | 0.95 | 0.99 | 1 |
|-|-|-|-|-|
| The right echo | -10 dB | -13 dB | -20 dB | none |
| The program's | -8.7 dB | -11.3 dB | -16.3 dB | -19.7 dB |

Smaller cells with the same `pulse` reduce the error. With `pulse 85.75`, that last echo is -24.9 dB with
12.5 cm cells, and -32.8 dB with 5 cm. If any `wall` or `block` line is above 0.9, one warning on standard
error names the first. It comes once every check has passed, and then the hall is simulated as usual.

A rate that's too low, a rate above 5 × speed ÷ cell, and a negative absorption are refused as
unstable. So that nothing is lost, a block too thin to fill a cell is refused too, and so is a seat or
a source in a cell that a block fills.

A block's faces move to the nearest edge of a cell. So a gap between solids that's narrower than a
cell may close, and a seat that's just inside a block may end up in the air.

A hall is refused if a seat is sealed off, whether a gap closed or there was none. That means that its
cell can't be reached from the source's through air cells that share a face. Touching at an edge or a
corner doesn't count. The message gives the first such seat's line, and the results folder isn't
touched. A sealed space with no seat is accepted, and so is a closed gap that seals off no seat, with
no warning.

## How it works
The scheme is the 7-point leapfrog in 32-bit floats, with locally reacting walls. The pulse is a
Ricker wavelet. The source and the seats sit at the centers of their cells. As on any such grid,
higher pitches travel a little slowly. With the default pulse and 25 cm cells, an arrival from 40 m
away can be a millisecond or two late and 1.5 dB low. With the highest pulse it can be 6 ms late and
7 dB low, and one echo can be listed as several.

The grid has a ripple of its own, which is about 120 dB below the direct sound with the default pulse.
So an arrival is left out if it's more than 60 dB below the same seat's strongest, which means that
its pressure, of either sign, is under a thousandth of that one's. That has two limits. Real echoes
that are that faint go too. And the highest pulses' ripple, which can be only about 40 dB below the
direct sound, can still be listed.

To look for sealed seats, src/air.stet cuts the hall along the blocks' faces, and floods the boxes that
this leaves. That takes milliseconds for the concert hall below. With a face on every plane
of the grid, it takes about 2 seconds for each 100 million cells.

The figures are worked out without keeping the recordings. Each seat keeps its arrivals, and an early
and a late sum for each peak that could turn out to be its first sound (src/clarity.stet). For the
concert hall below, that adds 3 or 4 MB, and under a tenth to the time. In a hall that hardly absorbs,
the arrivals go on, and take up to about a byte for each seat and step. If it's also tiny, with
dozens of seats or more, the figures can take over half of the run's time.

In each round, a thread takes a tile with a private halo `depth` cells wide, and advances it `depth`
steps, losing a cell of halo with each. The tile passes through the cache a plane at a time, with
each step one plane behind the last, so only `depth + 2` planes need to be there. Only a seat's owner
records it. src/sweep.stet is the plain solver, and there are two tiled ones:

- **Slabs** are the default (src/slab.stet). A slab is a tile with the hall's full width and height,
  which is taken in cache-sized strips. It stays with one thread and is advanced in place, so only
  its halos are copied. The cuts between slabs move to keep the threads equally busy, planes that
  sound hasn't reached are skipped, and the pressures are saved as they come. A run takes 10 or 11
  bytes a cell if the hall is large, and a little more for each extra thread.
- **Tiles of any size** (src/tiled.stet) are each copied into a window, and their cores are copied
  back. They're used for `--tile`, and for a hall that's very short, narrow or wide, or a `--depth`
  that's too deep for slabs. A run takes about 16 bytes a cell.

halls/concert.sh describes a hall with 125 blocks and 1,800 seats. These are its runs, before the
cost of the figures, on four cores of a Xeon that other work was slowing down:

| Cells | Steps | Defaults | `--threads 1` | `--plain` |
|-|-|-|-|-|
| 1.5 million (`cell 0.25`) | 4,800 | 1.3 s, 28 MB | 3.9 s, 19 MB | 16 s, 64 MB |
| 23 million (`cell 0.1`) | 3,000 | 12.6 s, 247 MB | 44 s, 213 MB | 131 s, 211 MB |

On that machine, 1000 steps of the sample hall take 0.16 s.

## What's proved, and what's tested
The proofs are about runs that finish. Indexes and integer arithmetic are checked at run time, so a
slip there stops the run.

**Proved:**
- **However the work is divided, the final field and every recording match the plain sweep bit for
  bit, with one sample for each seat and step.** That's for any hall whose pressures stay below
  10³⁰ Pa, and that they do is only tested. The two claims are in src/same_results.stet.
  - With `--tile`, it holds for any tile size, depth and thread count.
  - With slabs, it holds for any that the program can choose, whichever takes its turn first and
    however long each takes. The proof runs the real slabs from one loop, which stands in for the
    threads.
- Each cell belongs to exactly one tile or slab at a time.
- There are never more slabs than threads or cores, and they use any `--depth` that was given. As the
  cuts between them move, each slab stays thick enough to fill its neighbors' halos.
- No hall is accepted if its rate is below √3 × speed ÷ cell, or above 5 × speed ÷ cell. Both limits
  are worked out exactly. After rounding to 32 bits, the grid's shortest wave still meets its stability
  condition, and no cell's gain is above 1. That an accepted hall never blows up is only tested.
- A pulse that's given as a valid number is refused exactly when it's too low or too high for the
  hall's grid. The lower limit is worked out exactly. Working out the grid, which of the two a refusal
  names, and the lowest pulse that it gives, are only tested.
- A seat's listed arrivals are its strongest peaks within 60 dB of the very strongest, up to the number
  asked for. They're in time order, and the earlier is preferred on a tie.
- A seat's first sound, gap, echo and clarity are what the rules above give for its samples, and each
  is missing exactly when the rules say so.
- A ranking has every seat exactly once, and never a better seat above a worse. Seats without the
  figure come last, and ties keep the description's order.
- The check for sealed seats refuses a hall exactly when a seat has no path to the source through the
  grid's air cells, and it finds the first such seat. No such hall is simulated.
- When pressure.csv is skipped, no temporary file is started for it, and any old one is removed before
  the new results get their names. A save of all four files doesn't remove it first. That
  `--no-pressure` chooses between the two is only tested.
- Apart from making the folder, a run only saves its four results, and removes pressure.csv and
  leftovers. It removes a leftover only once it has opened it and taken a lock. Telling a leftover by
  its name, and that the lock keeps it from one that's in use, are only tested. So is what Stet's library
  does for each save.

The proofs about arrivals and figures share these limits:
- A *peak* is a sample with nothing larger within a set number of steps. That this number is half a
  period of the pulse, rounded up, is only tested. A sample that's nearer than that to the last step
  is never a peak, however loud it is.
- They don't show that each peak is a real echo. Near either limit of the pulse, or from a surface
  above 0.9, some aren't.
- They start from the samples that are handed in, and end with times in steps. Handing in the samples,
  and working out the milliseconds and an arrival's level, are only tested.

**Checked at run time:**
- A hall's source and seats are inside it, and the source isn't in a block.
- Each report that a slab's thread hands in is its first for the round that's under way, and is for
  its own core.

**Only tested:**
- The slabs' threads (src/slab_threads.stet) pass orders and reports just as the proof's loop does, and all
  finish. That's tried in simulated orders, and on the built program with real threads.
  slow/concert.sh tries the whole concert hall.
- Accepted halls stay bounded despite rounding, a negative absorption is refused, and a hall within
  the limits is accepted.
- Arrival times and levels agree with mirror-image geometry, and walls absorb the share that's given,
  but for the error above. All three solvers share the pulse and the formula for a cell's weights, so
  the proof that they agree doesn't show that those are right.
- The warning about absorption names the first line above 0.9, after the checks and before simulating.
- The order of the refusals and their wording, with a sealed seat's line, and that they leave the
  results folder alone.
- Reading the description, writing the files, and printing the summary and the ranking.
  slow/every_float.stet checks the digits of every pressure between -1 and 1.
- measures.csv has the same bytes for any `--arrivals`, `--worst` and division of the work.
- `--no-pressure` changes nothing in the other three files, in what's printed or in a hall's refusal.
  It keeps a pressure.csv that a full run wouldn't replace.
- Any run clears what killed runs left, and leaves the drafts of those that are still running.
- A folder whose mode won't do is refused with 2 before the simulation, and is left as it was.
- A full disk, a signal or a second run doesn't leave a folder with a mix of two runs' results.
- A signal leaves no temporary file, with any of the solvers, if the run can stop within 5 seconds.

src/wave.stet has the formula that every solver is proved to follow, and src/proofs/ has the lemmas.
To read a solver without its proofs, run `stet doc src/tiled.stet --code`.
