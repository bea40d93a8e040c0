# Reviews

## 2027-01-07, of d9dff9d
One bug was found.

### Bug: a low pulse on a fine grid gets echoes that the room doesn't have
Run this with `--steps 20000`:

    size 6 5 4
    cell 0.05
    pulse 10
    source 1 1 1
    seat a 4 3 1.5
    wall front 0.05
    wall back 0.05
    wall left 0.05
    wall right 0.05
    wall floor 0.05
    wall ceiling 0.05

**The right answer** is one arrival, near -1.7 ms and 15.4 dB, with no gap, no echo and a clarity of
about 9.2 dB. The room's lowest resonance is 28.6 Hz, so it has nothing slower to ring at, and the
pulse's pressure just rises and dies away. A separate 64-bit model of the closed room, with the same
walls, air and pulse, gives that answer with 5, 10 and 25 cm cells, to within 0.3 ms and 0.1 dB.
NOTES.md's rule 4 says that echoes come when the hall's shape says that they should.

**The program** exits with 0 and no warning, and lists a train of echoes, one every 240 ms or so:

    a    -3.2 ms  14.8 dB    74.4 ms  11.3 dB   315.5 ms   5.6 dB   551.6 ms  -0.2 dB   789.6 ms  -5.9 dB

The echo's time follows the cell size, and a finer grid makes it louder:

| `cell` | `gap_ms` | `echo_ms` | `echo_db` | `c80_db` |
|-|-|-|-|-|
| The right answer | none | none | none | 9.2 or 9.3 |
| 0.25 | none | 1097.2 | -42.3 | 7.7 |
| 0.1 | none | 570.3 | -21.3 | 3.8 |
| 0.05 | 77.6 | 77.6 | -3.5 | 0.0 |

It happens at audible pitches too, though less. With `size 4 3 2.5`, `cell 0.05`, `source 1 1 1` and
`seat a 3 2 1.25`:
- `pulse 20`, with every wall at 0.2, gets an echo of -38.0 dB at 195.9 ms. The model has none.
- `pulse 31.5`, with every wall at 0.4, gets one of -53.2 dB at 108.1 ms, and a clarity of 46.2 dB. The
  model has no echo, and 51.2 dB.

It matters little in a large hall. At 24 x 16 x 10 m, with `pulse 20` and cells down to 12.5 cm, the
figures' levels were within 0.2 dB of the model's.

NOTES.md does say that "the hall leaks very slightly", but only so that it dies away. README.md warns
of false arrivals only for the highest pulses, and gives no lowest pulse.

### Known gaps, for the owner to decide
README.md or NOTES.md names each of these. They were tried, and could hurt a user.
- **A short run can miss a loud echo, and doesn't say so.** Take `size 100 .25 .25`, `cell .25`,
  `source 0 0 0`, `seat a 5 0 0`, `wall front 1` and `block 99 0 0 100 .25 .25 0.2`. The default 1000
  steps give no echo, and 3000 give one of -1.0 dB. `--worst echo` ranks a seat with no echo last, among
  the best, and only `--worst clarity` suggests more steps. Should the other two?
- **`--no-pressure` deletes an earlier pressure.csv without a word,** however long it took to make. That's
  NOTES.md's open question. It also deleted a file named like another Stet program's abandoned draft,
  `.other.txt.0123456789abcdef.saving~`, which a full run left alone.
- **`--no-pressure` refuses a long run for samples that it wouldn't save,** such as the concert hall's
  with `--steps 2000000`. The ticket asks for that. Without the option, `--steps 1000000` is accepted,
  though its pressure.csv would have 1.8 billion samples.
- **A gap that the grid closes gives no warning if the seat has another path.** With a 20 cm slot in
  a partition that's also open at one end, the first sound came at 38.9 ms with 10 cm cells. With 25 cm
  cells it came at 30.3 ms, and the figures were those of a partition with no slot. The owner has
  accepted this, and the highest pulse's ripple, which was listed at -62 dB.

### What was tried, and was right
- 3,630 random halls, with blocks, seats on the walls, sides of one cell and the extremes of rate and
  pulse. 389 were refused as sealed, and a separate flood agreed about those that were small enough to
  try. The rest gave the same bytes with `--plain`, the defaults, and a random `--depth`, `--threads` and
  `--tile`, with and without `--no-pressure`. Their pressures matched the model, when it was given the
  program's leak. Their arrivals, figures and rankings matched README.md's rules, worked out separately
  from pressure.csv.
- Odd numbers, bytes and line ends in a description, and one that came through a pipe.
- Folders reached through links, and a description that's in the folder as pressure.csv.
- A limit on file size, signals, `nohup`, a run after a kill, and 700 races for one folder.
- A folder that's moved or removed during a run. Making a folder named field.npy during a run gave 3
  and a mix of two runs' files, which was taken as rule 10's error while renaming.
- 3 million steps in 30 small halls, half of them rigid. All died away.
- 500 million cells, 20,000 blocks with 20,000 seats, depths up to 10¹², and 20 runs at once. A million
  cells took under 7 s for 1000 steps, except as a single column, which took 19 s.

One oddity: a folder such as `new/../out`, where `new` doesn't exist, is refused with 2 and a line
about package.stet's limits.
