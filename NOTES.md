# Notes

## Open questions about the spec
None.

## Rules that must always hold
1. My results never depend on how the work was divided. The final field and every seat's recording
   match a plain sweep of the whole grid bit for bit, for any tile size, tile depth and thread count.
   The other files, and what's printed, are the same byte for byte.
2. Each of my seats gets exactly one sample per step, even where halos overlap.
3. Settings that would make the simulation unstable are refused, and a hall that's accepted never
   blows up.
4. Echoes come when the hall's shape says that they should, and as loud as its surfaces allow. A surface
   with an absorption above 0.9 reflects more than that, so I'm warned of it before the simulation.
   The owner accepts the highest pulse's error, as README.md gives it.
5. Nothing in my hall description is silently dropped. A line that can't be honored is refused.
6. A seat's listed arrivals are its strongest peaks within 60 dB of its strongest one, up to the number
   that I asked for.
7. A hall is refused as sealed off only if a seat has no path of air to the source, and no such hall
   is simulated.
8. A seat's figures are what the rules give for its whole recording, whatever `--arrivals` says.
9. A ranking lists every seat exactly once, and never a better seat above a worse.
10. All the result files in my folder come from the same run. Only a kill, a power cut or a disk error
    while they're renamed can leave a mix. So can two runs that finish at once on a disk with no locks.
11. With `--no-pressure`, arrivals.csv, measures.csv, field.npy and what's printed are the same, byte for
    byte, as without it.
12. A pulse is refused as too low exactly when its wavelength is over 16 cells, and is also over 128
    cells or over twice the hall's longest side in whole cells.
13. A run never removes or changes a file that isn't one of its four results or their leftovers, nor
    a leftover that's in use.

## Other rules
### The description
- A description is UTF-8, and its lines may end in LF, CR LF or CR.
- Lengths and the speed go up to 1,000,000, and the rate up to 2,000,000,000.
- A pulse that's too low, or is 0 or less, is refused with the lowest that would do.
- One warning names the first `wall` or `block` line above 0.9, even if blocks hide all of its surface.
  It comes once every check has passed, and then the hall is simulated as usual.
- The first sealed seat is reported, with its line, after every other refusal that exits with 1. That's
  before the results folder is tried, since trying it would touch it.

### The simulation
- The air absorbs 0.001% of a wave's pressure in each cell, and the hall leaks very slightly, so even
  a rigid hall dies away in the end. A pressure under 10⁻²⁰ Pa is stored as 0.
- A slab counts as a cache-sized tile, since it passes through the cache in strips. It keeps its
  private copy between rounds, and only its halo is copied again.
- No more threads run at once than there are cores, and a small hall may use fewer.
- The memory estimate counts 8 bytes for each seat and step, even with `--no-pressure`. So it refuses some
  long runs that would fit, and it doesn't stop all that would fill the disk. If the grid would fit
  without them, the message says that `--steps` is too large, and otherwise it gives the whole estimate.
  That leaves out the kept arrivals and the tables for a hall's surfaces. With thousands of blocks that
  are each only a few cells wide, a run can take 40% more than it says. The owner accepts that.

### Arrivals and figures
- Half a period is rounded up to whole steps. A peak that's nearer than that to the last step isn't an
  arrival, and doesn't count as the seat's strongest, since a larger one could follow it.
- Of two equally strong arrivals, the earlier is preferred, in a seat's list and as its echo.
- A seat with no arrivals has no rows in arrivals.csv, and the summary says "no arrivals".
- Delays are counted in whole steps, and nothing is rounded until it's written. So seats that show the
  same figure may not be tied in a ranking.
- Clarity counts every sample, even those too near the last step to be arrivals. Its sums are taken in
  time order, in 64-bit floats.
- In the files, times have four decimals and levels two. A level that's just under 0 is written -0.00.

### The results folder
- A run's result files replace the old ones together, so the disk needs room for the old and the new.
  `--no-pressure` removes an earlier pressure.csv just before that, so a run that fails or is stopped
  sooner keeps it. Of two runs that share a folder, the last to finish wins.
- A run won't replace or remove a result that's a read-only file, a symbolic link, a folder, a pipe or
  the hall description. It's refused with 2, before it simulates. The folder itself can be a link.
- A folder that can't be both written and listed is refused with 2 and left as it was, even on a disk
  with no locks.
- A run that's stopped by Ctrl-C, SIGTERM or SIGHUP can leave hidden files if it takes over 5 seconds to
  stop. Slabs only stop between rounds, which can take that long in a huge hall with a large `--depth`.
  The owner accepts that.
- A leftover is known by its name: a dot, a result's name, a dot, 16 hex digits, perhaps a dash and a
  number, and `.saving~`. A link or a folder with such a name isn't one. Any run removes leftovers, with
  or without `--no-pressure`. It leaves one that it may not remove, or that may be in use for all it can
  tell, as on a disk with no locks.
