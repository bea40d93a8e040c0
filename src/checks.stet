// What's checked between reading a hall and simulating it, so that a run that can't succeed fails
// at once.
import cli
import io
import unix { Machine }
import ./air
import ./command_line { Count }
import ./footprint
import ./hall { Hall }
import ./leftovers
import ./messages { Failure }
import ./planning { Division }
import ./results { Destination }
import ./signals

// If the machine can't say how much memory it has, the run goes ahead.
pub fn check_memory(room: Hall, steps: Count, division: Division) {
  :ok(memory) = Machine.memory() else return
  grid_bytes = footprint.bytes_of_grid(room.region, steps, division)
  all_bytes = grid_bytes + footprint.bytes_of_samples(room, steps)
  if grid_bytes > F64(memory.available) {
    (needed, available) = (all_bytes / 1e9, F64(memory.available) / 1e9)
    fail Failure.refused(
      "this run needs {needed.to_fixed(1)} GB of memory, and {available.to_fixed(1)} GB is available"
    )
  }

  if all_bytes > F64(memory.available) {
    fail Failure.refused("--steps is too large for this many seats ({room.seats.size})")
  }
}

pub fn check_air_paths(file: cli.File, room: Hall) {
  claim succeeds == air.reaches_every_seat(room)

  if air.find_sealed_seat(room) is some(at) {
    seat = room.seats[at]
    reason = "seat {seat.name} is sealed off from the source: "
      + "a gap narrower than a cell may have closed"
    fail Failure.refused(messages.about(file, seat.line, reason))
  }
}

// Makes the folder, tries it and clears its leftovers, so that a long run isn't lost to a folder
// that can't be used.
pub fn prepare_folder(out: Destination, description: cli.File) {
  io.make_folders(out.folder)
  for name in results.names {
    if io.is_same_file("{out.folder}/{name}", description.path()) {
      fail Failure.unusable_path("the results would overwrite the hall description")
    }
  }

  signals.stop_cleanly(() => results.check_writable(out))
  leftovers.remove_all(out.folder)
}
