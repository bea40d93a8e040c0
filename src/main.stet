// hall-echo HALL OUT
//
// Reads a hall description, simulates a pulse from its stage, and saves what each seat hears.
import cli
import io
import ./checks
import ./command_line { Options }
import ./hall_file { Parsed }
import ./leftovers
import ./messages { Failure }
import ./results
import ./solving

// Nothing else in the program changes a file. results.stet and leftovers.stet have claims about
// what these may do.
claim never uses files except [
  files.read,
  io.make_folders,
  leftovers.remove_all,
  results.check_writable,
  results.replace_all,
  results.Draft.add,
]

fn read_hall(file: cli.File) -> Parsed {
  text = io.read_text(file.path()) catch e { fail Failure.unusable_path("{e}") }
  hall_file.parse(text) catch refusal {
    fail Failure.refused(messages.about(file, refusal.line, refusal.reason))
  }
}

fn run(options: Options) {
  Parsed { hall: room, absorption_warning } = read_hall(options.hall)
  division = solving.choose_division(options, room)
  checks.check_memory(room, options.steps, division)
  checks.check_air_paths(options.hall, room)
  checks.prepare_folder(options.destination(), options.hall) catch io.Error(e) {
    fail Failure.unusable_path("{e}")
  }

  if absorption_warning is some(warning) {
    messages.print(messages.about(options.hall, warning.line, warning.reason))
  }

  solving.simulate_hall(options, room, division) catch e {
    fail Failure.write_failed("the results are incomplete: {e}")
  }
}

pub fn main() -> u8 {
  options = cli.read<Options>("hall-echo") catch e { return cli.report(e) }
  run(options) catch failure { return messages.report(failure) }
  0
}
