# Reviews

## 2027-01-07, of a5b7f48
This second review looked where the one below didn't, and found two bugs. No code has changed, so that
review's bug is still open.

### Bug 1: a surface that absorbs everything gives an echo, which can count as strong
This duct is one cell across, so the wave meets both ends head on. Run it with the defaults:

    size 20 0.25 0.25
    cell 0.25
    source 0 0 0
    seat a 5 0 0
    wall front 1
    wall back 1

**The right answer** is the direct sound alone, with no gap, echo or clarity. README.md says that
absorption is the share of a head-on wave's energy that a surface takes, "at every pitch", and NOTES.md's
rule 4 says that echoes are as loud as the surfaces allow. The program gives that answer when the duct
is 200 m long, so that the back wall is out of reach.

**The program** exits with 0 and no warning, and lists three echoes. The first is strong, so it sets the gap:

    a    17.4 ms  35.1 dB   102.0 ms  15.4 dB   134.0 ms  -3.6 dB   223.6 ms -22.1 dB

| `wall back` | The right `echo_db` | `echo_db` | `gap_ms` | `c80_db` |
|-|-|-|-|-|
| 1 | none | -19.7 | 84.6 | 21.6 |
| 0.99 | -20.0 | -16.3 | 88.3 | 17.5 |
| 0.95 | -13.0 | -11.3 | 87.9 | 12.5 |

At 0.9 and below, the error was 1.3 dB or less. A block of absorption 1 does the same as the wall. Smaller
cells hardly help with the default pulse: 5 cm gives -22.7 dB. With the pulse held at 85.75 Hz, the echo
falls with the cell's size, to -24.9 dB at 12.5 cm and -32.8 dB at 5 cm.

It happens in a room too. Take `size 30 30 30`, `cell 0.25`, `source 15 15 15`, `seat c 26 15 15` and
every wall at 1. The back wall's head-on echo is listed at 57.0 ms and -43.7 dB, which is just 18 dB
below a rigid wall's. The seat gets a gap of 58.9 ms, and has none with 12.5 cm cells and the same pulse.

It matters to someone who models an open side, or tries a very good absorber to cure an echo. Neither
README.md nor NOTES.md gives this limit.

### Bug 2: a folder that can be written but not listed fails only after the simulation
This one is minor. As a user whom file modes bind:

    mkdir -m 333 drop
    halls/concert.sh 0.25 > concert.hall
    tmp/main concert.hall drop --steps 4800 --plain

**The right answer** is to save the results, or to exit with 2 at once, as it does in 0.1 s for a folder
of mode 555. README.md says that the folder is tried before the simulation starts, and that a path that
can't be used gives 2.

**The program** simulates for 7.7 s, saves nothing, and exits with 3:
`the results are incomplete: "drop": access is denied`. It fails the same way without `--plain`, and with
`--no-pressure`. Earlier results in the folder are kept.

### Known gaps, for the owner to decide
- **A seat in plain view of the source can lose its direct sound.** Take `size 56 28 18`, `cell 0.25`,
  `source 8 14 9` and `seat a 43 14 9`. The direct sound is due at 102.0 ms, and the next, 5 dB louder, at
  114.6 ms. Only the second is listed, so the first sound is 115.4 ms and the gap is 25.2 ms, not 12.6. A seat
  1 m nearer gets 99.9 and 13.0. That follows the settled rule for an arrival: the dip between the two
  pulses is larger than the direct sound's peak, and is within half a period of it. Even the exact
  pressures lose the direct sound that way from x = 48 on. But NOTES.md only says that echoes under 5.8 ms
  apart merge, and README.md only warns about shaded seats. It didn't happen at any of the concert hall's
  1,567 seats with a clear view. Should the rule change, or the warning?
- **A finer grid makes far arrivals' levels worse, unless `pulse` is given,** since the default pulse
  rises with it. README.md gives the error for 25 cm cells only, as 1.5 dB at 40 m. With 10 cm it was 2.4 dB
  low and 3 ms late. With 5 cm it was 3.3 dB low, and one seat got a faint arrival that no path explains.
  With 5 cm and `pulse 86`, the arrivals were within 0.1 ms and 0.2 dB. Should README.md say so?
- **Very small tiles are far slower than README.md's "several times".** The sample hall takes 0.2 s by
  default, 9 s with `--tile 8x8x8` and 51 s with `4x4x4`. With `1x1x1`, just 12 steps took 127 s. The default
  depth doesn't shrink with the tile, and `--depth 1` made those last two 3 and 20 times quicker.

### What was tried, and was right
- Rigid halls of up to 70 m against the exact sum of their mirror images, with cells from 5 to 25 cm and
  higher rates. With the default pulse and rate, a lone direct sound stayed one arrival over 1,200 cells.
- 504 random halls with blocks. The recording was the same, to about a ten-thousandth of its peak, with the
  source and the seat swapped, with the hall turned and mirrored, and with its lengths and the speed doubled
  (which halves the pressure). A shorter run gave exactly the start of a longer one.
- File modes, as root without its power to override them: read-only folders and results, an unreadable
  description, strict umasks, and results that are private or have a hard link.
- Options before the paths and given twice, the largest `--tile` and `--arrivals`, folder names with odd
  characters and bytes, closed standard streams, and limits of 4 to 16 open files.
- Waits of 130 s: for the description, for a reader of the summary, for a lock on the folder, and with the
  run suspended. Each run then finished, and the suspended one matched `--plain`.
- 199,680 seats, which took 13 to 20 s, and 5 million steps with every arrival listed.

Two oddities:
- If standard output is full or closed, the message says that "the results are incomplete", though all
  four files were saved whole.
- A block's face that's exactly on a cell's center always moves toward 0, so a symmetric hall can be
  lopsided. With `size 6 5 4` and `cell 0.2`, `block 0 0 0 6 0.1 4 0.5` is refused as too thin, and its
  mirror image on the right wall is accepted.

## 2027-01-07, of d9dff9d
One bug was found.

### Bug: a low pulse on a fine grid gets echoes that the room doesn't have
Run this with `--steps 20000`:

    size 6 5 4
    cell 0.05
    pulse 10
    source 1 1 1
    seat a 4 3 1.5
    wall front 0.05
    wall back 0.05
    wall left 0.05
    wall right 0.05
    wall floor 0.05
    wall ceiling 0.05

**The right answer** is one arrival, near -1.7 ms and 15.4 dB, with no gap, no echo and a clarity of
about 9.2 dB. The room's lowest resonance is 28.6 Hz, so it has nothing slower to ring at, and the
pulse's pressure just rises and dies away. A separate 64-bit model of the closed room, with the same
walls, air and pulse, gives that answer with 5, 10 and 25 cm cells, to within 0.3 ms and 0.1 dB.
NOTES.md's rule 4 says that echoes come when the hall's shape says that they should.

**The program** exits with 0 and no warning, and lists a train of echoes, one every 240 ms or so:

    a    -3.2 ms  14.8 dB    74.4 ms  11.3 dB   315.5 ms   5.6 dB   551.6 ms  -0.2 dB   789.6 ms  -5.9 dB

The echo's time follows the cell size, and a finer grid makes it louder:

| `cell` | `gap_ms` | `echo_ms` | `echo_db` | `c80_db` |
|-|-|-|-|-|
| The right answer | none | none | none | 9.2 or 9.3 |
| 0.25 | none | 1097.2 | -42.3 | 7.7 |
| 0.1 | none | 570.3 | -21.3 | 3.8 |
| 0.05 | 77.6 | 77.6 | -3.5 | 0.0 |

It happens at audible pitches too, though less. With `size 4 3 2.5`, `cell 0.05`, `source 1 1 1` and
`seat a 3 2 1.25`:
- `pulse 20`, with every wall at 0.2, gets an echo of -38.0 dB at 195.9 ms. The model has none.
- `pulse 31.5`, with every wall at 0.4, gets one of -53.2 dB at 108.1 ms, and a clarity of 46.2 dB. The
  model has no echo, and 51.2 dB.

It matters little in a large hall. At 24 x 16 x 10 m, with `pulse 20` and cells down to 12.5 cm, the
figures' levels were within 0.2 dB of the model's.

NOTES.md does say that "the hall leaks very slightly", but only so that it dies away. README.md warns
of false arrivals only for the highest pulses, and gives no lowest pulse.

### Known gaps, for the owner to decide
README.md or NOTES.md names each of these. They were tried, and could hurt a user.
- **A short run can miss a loud echo, and doesn't say so.** Take `size 100 .25 .25`, `cell .25`,
  `source 0 0 0`, `seat a 5 0 0`, `wall front 1` and `block 99 0 0 100 .25 .25 0.2`. The default 1000
  steps give no echo, and 3000 give one of -1.0 dB. `--worst echo` ranks a seat with no echo last, among
  the best, and only `--worst clarity` suggests more steps. Should the other two?
- **`--no-pressure` deletes an earlier pressure.csv without a word,** however long it took to make. That's
  NOTES.md's open question. It also deleted a file named like another Stet program's abandoned draft,
  `.other.txt.0123456789abcdef.saving~`, which a full run left alone.
- **`--no-pressure` refuses a long run for samples that it wouldn't save,** such as the concert hall's
  with `--steps 2000000`. The ticket asks for that. Without the option, `--steps 1000000` is accepted,
  though its pressure.csv would have 1.8 billion samples.
- **A gap that the grid closes gives no warning if the seat has another path.** With a 20 cm slot in
  a partition that's also open at one end, the first sound came at 38.9 ms with 10 cm cells. With 25 cm
  cells it came at 30.3 ms, and the figures were those of a partition with no slot. The owner has
  accepted this, and the highest pulse's ripple, which was listed at -62 dB.

### What was tried, and was right
- 3,630 random halls, with blocks, seats on the walls, sides of one cell and the extremes of rate and
  pulse. 389 were refused as sealed, and a separate flood agreed about those that were small enough to
  try. The rest gave the same bytes with `--plain`, the defaults, and a random `--depth`, `--threads` and
  `--tile`, with and without `--no-pressure`. Their pressures matched the model, when it was given the
  program's leak. Their arrivals, figures and rankings matched README.md's rules, worked out separately
  from pressure.csv.
- Odd numbers, bytes and line ends in a description, and one that came through a pipe.
- Folders reached through links, and a description that's in the folder as pressure.csv.
- A limit on file size, signals, `nohup`, a run after a kill, and 700 races for one folder.
- A folder that's moved or removed during a run. Making a folder named field.npy during a run gave 3
  and a mix of two runs' files, which was taken as rule 10's error while renaming.
- 3 million steps in 30 small halls, half of them rigid. All died away.
- 500 million cells, 20,000 blocks with 20,000 seats, depths up to 10¹², and 20 runs at once. A million
  cells took under 7 s for 1000 steps, except as a single column, which took 19 s.

One oddity: a folder such as `new/../out`, where `new` doesn't exist, is refused with 2 and a line
about package.stet's limits.
