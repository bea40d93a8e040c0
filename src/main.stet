// hall-echo HALL OUT
//
// Reads a hall description, simulates a pulse from its stage, and saves what each seat hears.
import cli
import io
import system
import ./hall { Hall }
import ./hall_file
import ./report
import ./simulation { Problem, Solution }
import ./sweep

// Predicts when the early, low-pitched echoes of a stage sound reach each seat of a hall.
data Options {
  hall: cli.File,       // the hall description
  out: cli.File,        // the folder for pressure.csv, arrivals.csv and field.npy
  steps: Count = 1000,  // how many time steps to simulate
  arrivals: Count = 5,  // how many arrivals to list for each seat
}

Options is cli.Cli { hall as "HALL", out as "OUT", steps as "-n --steps" }

type Count = Int where 1 <= it <= 1_000_000_000_000

// The ways that a run can fail. Each one holds the message for the user.
type Failure = refused(Text) | unusable_path(Text) | write_failed(Text)

fn read_hall(file: cli.File) -> Hall {
  text = io.read_text(file.path()) catch e { fail Failure.unusable_path("{e}") }
  hall_file.parse(text) catch refusal {
    place = if refusal.line is some(line) { "{file}:{line}" } else { "{file}" }
    fail Failure.refused("{place}: {refusal.reason}")
  }
}

type ResultPaths { pressure: Path, arrivals: Path, field: Path }

// This comes before the simulation, so that a long run isn't lost to a mistyped folder.
fn prepare_folder(out: Path, hall_path: Path) -> ResultPaths {
  paths = ResultPaths {
    pressure: "{out}/pressure.csv",
    arrivals: "{out}/arrivals.csv",
    field: "{out}/field.npy",
  }

  io.make_folders(out)
  for path in [paths.pressure, paths.arrivals, paths.field] {
    if io.is_same_file(path, hall_path) {
      fail Failure.unusable_path("the results would overwrite the hall description")
    }
  }

  paths
}

fn write_results(options: Options, room: Hall, solution: Solution, paths: ResultPaths) {
  heard = report.find_arrivals(room, solution, options.arrivals)
  io.save_with(paths.pressure, add => report.write_pressures(room, solution, options.steps, add))
  io.save(paths.arrivals, report.arrivals_csv(heard))
  io.save_with(paths.field, add => report.write_field(room.region, solution.field, add))
  io.with_stdout(add => add(report.summary(heard)))
}

fn run(options: Options) {
  room = read_hall(options.hall)
  paths = prepare_folder(options.out.path(), options.hall.path()) catch io.Error(e) {
    fail Failure.unusable_path("{e}")
  }

  solution = sweep.solve(Problem(room, options.steps))
  write_results(options, room, solution, paths) catch e {
    fail Failure.write_failed("the results are incomplete: {e}")
  }
}

// Prints the message on standard error, with any control characters escaped, and returns the code.
fn report_error(exit_code: u8, message: Str) -> u8 {
  io.report(exit_code, "hall-echo: {system.unquoted_line(message)}")
}

fn main() -> u8 {
  options = cli.read<Options>("hall-echo") catch e { return cli.report(e) }
  run(options) catch failure {
    return match failure {
      :refused(message) => report_error(1, message)
      :unusable_path(message) => report_error(2, message)
      :write_failed(message) => report_error(3, message)
    }
  }

  0
}
