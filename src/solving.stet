// Chooses one of the three solvers, and runs it until its results are saved and printed.
import cores
import ./air
import ./command_line { Options }
import ./exchange { Exchange }
import ./hall { Hall }
import ./planning { Division, SlabPlan }
import ./printing
import ./recording
import ./signals
import ./simulation { Problem }
import ./slab { Setup }
import ./slab_threads { Meeting }
import ./solver { Replay, Solver }
import ./sweep
import ./tiled

pub fn choose_division(options: Options, room: Hall) -> Division {
  if options.plain { return :plain }
  threads = options.threads else cores.count()
  planning.divide(room.region, options.tile, options.depth, threads, cores.count())
}

fn save_and_print<S: Solver>(options: Options, room: Hall, edit solver: S) {
  seats = recording.save_results(options, room, edit solver)
  printing.print_results(room, seats, options.worst)
}

// Huge pages make a hall of 23 million cells 5% faster, and do nothing for one of 1.5 million.
const cells_for_huge_pages = 8_000_000

// The results' drafts are open for the whole run.
fn simulate_in_slabs(options: Options, room: Hall, plan: SlabPlan) {
  proved require plan.fits(room.region)

  if room.region.volume() >= cells_for_huge_pages { cores.use_huge_pages() }
  setup = Setup(room, options.steps, plan)
  with Meeting = Exchange(setup) {
    signals.stop_cleanly(() => {
      slab_threads.solve(setup, (take solver) => save_and_print(options, room, edit solver))
    })
  }
}

pub fn simulate_hall(options: Options, room: Hall, division: Division) {
  proved require air.reaches_every_seat(room)
  proved require if division is :slabs(plan) { plan.fits(room.region) }

  // The other two solvers write nothing, so a signal may end them at once.
  solution = match division {
    :slabs(plan) => return simulate_in_slabs(options, room, plan)
    :tiles(plan) => tiled.solve(Problem(room, options.steps), plan)
    :plain => sweep.solve(Problem(room, options.steps))
  }

  var replay = Replay { region: room.region, solution }
  signals.stop_cleanly(() => save_and_print(options, room, edit replay))
}
