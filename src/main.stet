// hall-echo HALL OUT
//
// Reads a hall description, simulates a pulse from its stage, and saves what each seat hears.
import cli
import cores
import io
import sockets
import tasks
import unix { Machine }
import ./air
import ./command_line { Count, Options }
import ./exchange { Exchange }
import ./footprint
import ./hall { Hall }
import ./hall_file { Parsed }
import ./leftovers
import ./messages { Failure }
import ./planning { Division, SlabPlan }
import ./printing
import ./recording
import ./report { SeatResult }
import ./results
import ./simulation { Problem }
import ./slab { Setup }
import ./slabs { Meeting }
import ./solver { Replay, Solver }
import ./sweep
import ./tiled

// Nothing else in the program changes a file. The two modules have claims about what these may do.
claim never uses files except [
  files.read,
  io.make_folders,
  leftovers.remove_all,
  results.check_writable,
  results.replace_all,
  results.Draft.add,
]

fn read_hall(file: cli.File) -> Parsed {
  text = io.read_text(file.path()) catch e { fail Failure.unusable_path("{e}") }
  hall_file.parse(text) catch refusal {
    fail Failure.refused(messages.about(file, refusal.line, refusal.reason))
  }
}

// If the machine can't say how much memory it has, the run goes ahead.
fn check_size(room: Hall, steps: Count, division: Division) {
  :ok(memory) = Machine.memory() else return
  grid_bytes = footprint.bytes_of_grid(room.region, steps, division)
  all_bytes = grid_bytes + footprint.bytes_of_samples(room, steps)
  if grid_bytes > F64(memory.available) {
    (needed, available) = (all_bytes / 1e9, F64(memory.available) / 1e9)
    fail Failure.refused(
      "this run needs {needed.to_fixed(1)} GB of memory, and {available.to_fixed(1)} GB is available"
    )
  }

  if all_bytes > F64(memory.available) {
    fail Failure.refused("--steps is too large for this many seats ({room.seats.size})")
  }
}

fn check_air_paths(file: cli.File, room: Hall) {
  claim succeeds == air.reaches_every_seat(room)

  if air.find_sealed_seat(room) is some(at) {
    seat = room.seats[at]
    reason = "seat {seat.name} is sealed off from the source: "
      + "a gap narrower than a cell may have closed"
    fail Failure.refused(messages.about(file, seat.line, reason))
  }
}

// This comes before the simulation, so that a long run isn't lost to a folder that can't be used.
fn prepare_folder(options: Options) {
  out = options.out.path()
  io.make_folders(out)
  for name in results.names {
    if io.is_same_file("{out}/{name}", options.hall.path()) {
      fail Failure.unusable_path("the results would overwrite the hall description")
    }
  }

  stop_cleanly_at_signal(() => results.check_writable(options.destination()))
  leftovers.remove_all(out)
}

fn choose_division(options: Options, room: Hall) -> Division {
  if options.plain { return :plain }
  threads = options.threads else cores.count()
  planning.divide(room.region, options.tile, options.depth, threads, cores.count())
}

// Runs the solver, saving the pressures as they come unless they're skipped.
fn save_results<S: Solver>(options: Options, room: Hall, edit solver: S) -> List<SeatResult> {
  var seats = List<SeatResult>()
  results.replace_all(options.destination(), (edit drafts) => {
    meter = recording.record_samples(room, options.steps, edit solver, edit drafts.pressure)
    seats = recording.seat_results(room, meter, options.arrivals)
    drafts.arrivals.add(report.arrivals_csv(room, seats))
    drafts.measures.add(report.measures_csv(room, seats))
    report.write_field(room.region, solver, edit drafts.field)
  })

  seats
}

fn save_and_print<S: Solver>(options: Options, room: Hall, edit solver: S) {
  seats = save_results(options, room, edit solver)
  printing.print_results(room, seats, options.worst)
}

// A signal cancels `work` before it ends the program, or a half-written file would be left behind.
fn stop_cleanly_at_signal<E>(work: fn() fails E) {
  (_, received) = sockets.until_signal([:int, :term, :hup], 5s, () => {
    work() catch e {
      if not tasks.is_canceled() { fail e }
    }
  })

  if received is some(signal) { Signals.exit_with_signal(signal) }
}

// Huge pages make a hall of 23 million cells 5% faster, and do nothing for one of 1.5 million.
const cells_for_huge_pages = 8_000_000

// The results' drafts are open for the whole run.
fn simulate_in_slabs(options: Options, room: Hall, plan: SlabPlan) {
  proved require plan.fits(room.region)

  if room.region.volume() >= cells_for_huge_pages { cores.use_huge_pages() }
  setup = Setup(room, options.steps, plan)
  with Meeting = Exchange(setup) {
    stop_cleanly_at_signal(() => {
      slabs.solve(setup, (take solver) => save_and_print(options, room, edit solver))
    })
  }
}

fn simulate_hall(options: Options, room: Hall, division: Division) {
  proved require air.reaches_every_seat(room)
  proved require if division is :slabs(plan) { plan.fits(room.region) }

  // The other two solvers write nothing, so a signal may end them at once.
  solution = match division {
    :slabs(plan) => return simulate_in_slabs(options, room, plan)
    :tiles(plan) => tiled.solve(Problem(room, options.steps), plan)
    :plain => sweep.solve(Problem(room, options.steps))
  }

  var replay = Replay { region: room.region, solution }
  stop_cleanly_at_signal(() => save_and_print(options, room, edit replay))
}

fn run(options: Options) {
  Parsed { hall: room, absorption_warning } = read_hall(options.hall)
  division = choose_division(options, room)
  check_size(room, options.steps, division)
  check_air_paths(options.hall, room)
  prepare_folder(options) catch io.Error(e) { fail Failure.unusable_path("{e}") }
  if absorption_warning is some(warning) {
    messages.print(messages.about(options.hall, warning.line, warning.reason))
  }

  simulate_hall(options, room, division) catch e {
    fail Failure.write_failed("the results are incomplete: {e}")
  }
}

pub fn main() -> u8 {
  options = cli.read<Options>("hall-echo") catch e { return cli.report(e) }
  run(options) catch failure { return messages.report(failure) }
  0
}
