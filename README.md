# hall-echo

Predicts when the early, low-pitched echoes of a stage sound reach each seat of a concert hall. It
turns a hall description into a 3D grid, sends a pulse through it by finite differences, and saves
each seat's pressure over time with its strongest arrivals. The results are the same, bit for bit,
however the work is divided.

    stet build -o tmp/hall-echo
    tmp/hall-echo halls/shoebox.hall tmp/results --arrivals 3

For each seat it prints the time since the pulse left the stage, and the level against the direct
sound at 1 m:

    front-row        27.5 ms -18.5 dB    57.8 ms -21.7 dB    75.5 ms -25.1 dB
    mid-stalls       56.6 ms -26.3 dB    85.2 ms -26.6 dB   112.9 ms -28.8 dB
    ...

It saves three files in the folder, replacing any of the same names:

| File | Holds |
|-|-|
| pressure.csv | A row for each step and a column for each seat, in pascals. Times start below 0, as the pulse rises. |
| arrivals.csv | Each seat's strongest arrivals, in time order. |
| field.npy | Every cell's pressure after the last step, as a NumPy array of 32-bit floats indexed `[z, y, x]`. |

| Option | Default | |
|-|-|-|
| `-n`, `--steps N` | 1000 | How many steps to simulate. With 25 cm cells, 1000 are 0.42 s. |
| `--arrivals N` | 5 | How many arrivals to list for each seat. |
| `--tile XxYxZ` | to suit the hall | The cells in a tile, without its halo. Giving a size is usually several times slower. |
| `--depth N` | to suit the hall | How many steps a tile takes at a time. |
| `-j`, `--threads N` | one for each core | How many threads share the tiles. No more run at once than there are cores, and a small hall may use fewer. |
| `--plain` | | Sweep the whole grid at each step, on one thread. |

To see that the division makes no difference:

    tmp/hall-echo halls/shoebox.hall tmp/plain --plain
    tmp/hall-echo halls/shoebox.hall tmp/tiled --tile 53x29x11 --depth 5 --threads 3
    diff -r tmp/plain tmp/tiled

It exits with 1 if the hall is refused or the run can't fit in memory, with 2 for a wrong command
line or path, and with 3 if some results couldn't be written.

## Describing a hall
Lines may come in any order, and `#` starts a comment. Lengths are in meters, to the millimeter. x
runs from the front wall to the back, y from left to right, and z up from the floor.

| Line | Meaning |
|-|-|
| `size LENGTH WIDTH HEIGHT` | Required. It's rounded to whole cells. |
| `cell METERS` | Required. The side of a cell. Halving it doubles the pitch that the grid can carry. |
| `source X Y Z` | Required. Where the pulse starts. |
| `seat NAME X Y Z` | One or more. A name has letters, digits, `_`, `.` and `-`. |
| `wall SIDE ABSORPTION` | SIDE is `front`, `back`, `left`, `right`, `floor` or `ceiling`. A wall with no line is rigid. |
| `block X1 Y1 Z1 X2 Y2 Z2 ABSORPTION` | A solid box between two corners. It fills the cells whose centers it covers, and a later block wins. |
| `speed METERS_PER_SECOND` | The speed of sound, 343 by default. |
| `rate STEPS_PER_SECOND` | By default the lowest that's stable, √3 × speed ÷ cell, which is also the most accurate. |
| `pulse HERTZ` | The pulse's strongest pitch. By default its wavelength is 16 cells, which is 86 Hz for 25 cm, and it can't be under 8. |

Absorption is the share of a head-on wave's energy that a surface takes, from 0 to 1, at every pitch.
Published tables usually average over all angles, which gives a higher number for the same surface.

A rate that's too low, a rate above 5 × speed ÷ cell, and a negative absorption are refused as
unstable. Anything that the grid would lose is refused too, such as a block too thin to fill a cell,
or a seat inside a block.

## How it works
The scheme is the 7-point leapfrog in 32-bit floats, with locally reacting walls. The pulse is a
Ricker wavelet. The source and the seats sit at the centers of their cells. As on any such grid,
higher pitches travel a little slowly, so a distant arrival can be a millisecond or two late.

In each round, a thread takes a tile with a private halo `depth` cells wide, and advances it `depth`
steps, losing a cell of halo with each. The tile passes through the cache a plane at a time, with
each step one plane behind the last, so only `depth + 2` planes need to be there. Only a seat's owner
records it. src/sweep.stet is the plain solver, and there are two tiled ones:

- **Slabs** are the default (src/slab.stet). A slab is a tile with the hall's full width and height,
  which is taken in cache-sized strips. It stays with one thread and is advanced in place, so only
  its halos are copied. The cuts between slabs move to keep the threads equally busy, planes that
  sound hasn't reached are skipped, and the pressures are saved as they come. A run takes 10 or 11
  bytes a cell if the hall is large, and a little more for each extra thread.
- **Tiles of any size** (src/tiled.stet) are each copied into a window, and their cores are copied
  back. They're used for `--tile`, and for a hall that's very short, narrow or wide, or a `--depth`
  that's too deep for slabs. A run takes about 16 bytes a cell.

halls/concert.sh describes a hall with 125 blocks and 1,800 seats. These are its runs with all the
results saved, on four cores of a Xeon that other work was slowing down:

| Cells | Steps | Defaults | `--threads 1` | `--plain` |
|-|-|-|-|-|
| 1.5 million (`cell 0.25`) | 4,800 | 1.3 s, 28 MB | 3.9 s, 19 MB | 16 s, 64 MB |
| 23 million (`cell 0.1`) | 3,000 | 12.6 s, 247 MB | 44 s, 213 MB | 131 s, 211 MB |

On that machine, 1000 steps of the sample hall take 0.16 s.

## What's proved, and what's tested
**Proved:**
- No cell size, speed and rate that break the Courant stability limit can be simulated. That check
  refuses nothing else, and the default rate is the lowest that passes it.
- For any `--tile` size, each cell belongs to exactly one tile.
- When the cuts between slabs are moved, the hall's ends stay put, no cut moves further than it's
  allowed to, and no slab gets thinner than it's allowed to. That those allowances are the right
  ones, and that the planes then go to the right slabs, is only tested.
- The region that a tile works on shrinks slowly enough: each neighbor of a cell in it was in it a
  step earlier, and it ends as the tile's core. That the solvers keep to those regions is only tested.

**Only tested:**
- The field and the recordings match the plain sweep bit for bit, with one sample for each seat and
  step. That's tried on generated halls and divisions, and on the built program with real threads.
  slow/concert.sh tries the whole concert hall.
- Accepted halls stay bounded despite rounding, and the other unstable settings are refused.
- Arrival times and levels agree with mirror-image geometry, and walls absorb the share that's given.
- Reading the description, picking arrivals and writing the files. slow/every_float.stet checks the
  digits of every pressure between -1 and 1.

Indexes and integer arithmetic are checked at run time.
