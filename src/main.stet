// hall-echo HALL OUT
//
// Reads a hall description, simulates a pulse from its stage, and saves what each seat hears.
import cli
import cores
import io
import sockets
import system
import tasks
import unix { Machine }
import ./air
import ./exchange { Exchange }
import ./footprint
import ./hall { Hall }
import ./hall_file { Parsed }
import ./leftovers
import ./planning { Depth, Division, SlabPlan, Threads }
import ./ranking { Measure }
import ./recording
import ./report { SeatResult }
import ./results { Destination }
import ./simulation { Problem }
import ./slab { Setup }
import ./slabs { Meeting }
import ./solver { Replay, Solver }
import ./sweep
import ./tiled
import ./tiling { TileSize }

// Nothing else in the program changes a file. The two modules have claims about what these may do.
claim never uses files except [
  files.read,
  io.make_folders,
  leftovers.remove_all,
  results.check_writable,
  results.replace_all,
  results.Draft.add,
]

// Predicts when the early, low-pitched echoes of a stage sound reach each seat of a hall.
data Options {
  hall: cli.File,       // the hall description
  out: cli.File,        // the folder for pressure.csv, arrivals.csv, measures.csv and field.npy
  steps: Count = 1000,  // how many time steps to simulate
  arrivals: Count = 5,  // how many arrivals to list for each seat
  worst: Measure?,      // print every seat's figures, with the worst first
  tile: TileSize?,      // the cells in a tile, as in 160x48x32
  depth: Depth?,        // how many steps a tile takes at a time
  threads: Threads?,    // how many threads share the tiles
  plain: Bool,          // sweep the whole grid at each step, on one thread
  no_pressure: Bool,    // don't save pressure.csv, and remove an earlier run's
}
  where not plain or (tile is none and depth is none and threads is none),
    "--plain can't be used with --tile, --depth or --threads"

Options is cli.Cli {
  hall as "HALL",
  out as "OUT",
  steps as "-n --steps",
  worst as "--worst",
  tile as "--tile XxYxZ",
  threads as "-j --threads"
}

type Count = Int where 1 <= it <= 1_000_000_000_000

fn Options.destination(self) -> Destination {
  Destination { folder: @out.path(), skips_pressure: @no_pressure }
}

// The ways that a run can fail. Each one holds the message for the user.
type Failure = refused(Text) | unusable_path(Text) | write_failed(Text)

fn read_hall(file: cli.File) -> Parsed {
  text = io.read_text(file.path()) catch e { fail Failure.unusable_path("{e}") }
  hall_file.parse(text) catch refusal {
    place = if refusal.line is some(line) { "{file}:{line}" } else { "{file}" }
    fail Failure.refused("{place}: {refusal.reason}")
  }
}

// If the machine can't say how much memory it has, the run goes ahead.
fn check_size(room: Hall, steps: Count, division: Division) {
  :ok(memory) = Machine.memory() else return
  grid_bytes = footprint.bytes_of_grid(room.region, steps, division)
  all_bytes = grid_bytes + footprint.bytes_of_samples(room, steps)
  if grid_bytes > F64(memory.available) {
    (needed, available) = (all_bytes / 1e9, F64(memory.available) / 1e9)
    fail Failure.refused(
      "this run needs {needed.to_fixed(1)} GB of memory, and {available.to_fixed(1)} GB is available"
    )
  }

  if all_bytes > F64(memory.available) {
    fail Failure.refused("--steps is too large for this many seats ({room.seats.size})")
  }
}

fn check_air_paths(file: cli.File, room: Hall) {
  claim succeeds == air.reaches_every_seat(room)

  if air.find_sealed_seat(room) is some(at) {
    seat = room.seats[at]
    fail Failure.refused(
      "{file}:{seat.line}: seat {seat.name} is sealed off from the source: "
        + "a gap narrower than a cell may have closed"
    )
  }
}

// This comes before the simulation, so that a long run isn't lost to a folder that can't be used.
fn prepare_folder(options: Options) {
  out = options.out.path()
  io.make_folders(out)
  for name in results.names {
    if io.is_same_file("{out}/{name}", options.hall.path()) {
      fail Failure.unusable_path("the results would overwrite the hall description")
    }
  }

  stop_cleanly_at_signal(() => results.check_writable(options.destination()))
  leftovers.remove_all(out)
}

fn choose_division(options: Options, room: Hall) -> Division {
  if options.plain { return :plain }
  threads = options.threads else cores.count()
  planning.divide(room.region, options.tile, options.depth, threads, cores.count())
}

fn print_ranking(room: Hall, seats: [SeatResult], measure: Measure) {
  figures = seats.map(seat => seat.figures)
  order = ranking.worst_first(figures, measure)
  io.with_stdout(add => add(report.measures_table(room, seats, order)))

  lacking = figures.count(seat => measure.is_lacking(seat))
  if lacking > 0 {
    subject = if lacking == 1 { "1 seat has" } else { "{lacking} seats have" }
    io.print_error("hall-echo: {subject} no {measure.name} figure, and more --steps may give it")
  }
}

// Runs the solver, saving the pressures as they come unless they're skipped.
fn write_results<S: Solver>(options: Options, room: Hall, edit solver: S) {
  var seats = List<SeatResult>()
  results.replace_all(options.destination(), (edit drafts) => {
    meter = recording.record_samples(room, options.steps, edit solver, edit drafts.pressure)
    seats = recording.seat_results(room, meter, options.arrivals)
    drafts.arrivals.add(report.arrivals_csv(room, seats))
    drafts.measures.add(report.measures_csv(room, seats))
    report.write_field(room.region, solver, edit drafts.field)
  })

  if options.worst is some(measure) { return print_ranking(room, seats, measure) }
  io.with_stdout(add => add(report.summary(room, seats)))
}

// A signal cancels `work` before it ends the program, or a half-written file would be left behind.
fn stop_cleanly_at_signal<E>(work: fn() fails E) {
  (_, received) = sockets.until_signal([:int, :term, :hup], 5s, () => {
    work() catch e {
      if not tasks.is_canceled() { fail e }
    }
  })

  if received is some(signal) { Signals.exit_with_signal(signal) }
}

// Huge pages make a hall of 23 million cells 5% faster, and do nothing for one of 1.5 million.
const cells_for_huge_pages = 8_000_000

// The results' drafts are open for the whole run.
fn simulate_in_slabs(options: Options, room: Hall, plan: SlabPlan) {
  proved require plan.fits(room.region)

  if room.region.volume() >= cells_for_huge_pages { cores.use_huge_pages() }
  setup = Setup(room, options.steps, plan)
  with Meeting = Exchange(setup) {
    stop_cleanly_at_signal(() => {
      slabs.solve(setup, (take solver) => write_results(options, room, edit solver))
    })
  }
}

fn simulate_hall(options: Options, room: Hall, division: Division) {
  proved require air.reaches_every_seat(room)
  proved require if division is :slabs(plan) { plan.fits(room.region) }

  // The other two solvers write nothing, so a signal may end them at once.
  solution = match division {
    :slabs(plan) => return simulate_in_slabs(options, room, plan)
    :tiles(plan) => tiled.solve(Problem(room, options.steps), plan)
    :plain => sweep.solve(Problem(room, options.steps))
  }

  var replay = Replay { region: room.region, solution }
  stop_cleanly_at_signal(() => write_results(options, room, edit replay))
}

fn run(options: Options) {
  Parsed { hall: room, absorption_warning } = read_hall(options.hall)
  division = choose_division(options, room)
  check_size(room, options.steps, division)
  check_air_paths(options.hall, room)
  prepare_folder(options) catch io.Error(e) { fail Failure.unusable_path("{e}") }
  if absorption_warning is some(warning) {
    print_message("{options.hall}:{warning.line}: {warning.reason}")
  }

  simulate_hall(options, room, division) catch e {
    fail Failure.write_failed("the results are incomplete: {e}")
  }
}

// Prints one line on standard error, with any control characters escaped.
fn print_message(message: Str) { Log.line("hall-echo: {system.unquoted_line(message)}") }

fn report_error(exit_code: u8, message: Str) -> u8 {
  print_message(message)
  exit_code
}

pub fn main() -> u8 {
  options = cli.read<Options>("hall-echo") catch e { return cli.report(e) }
  run(options) catch failure {
    return match failure {
      :refused(message) => report_error(1, message)
      :unusable_path(message) => report_error(2, message)
      :write_failed(message) => report_error(3, message)
    }
  }

  0
}
