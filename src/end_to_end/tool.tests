// The helpers that the end-to-end tests share. Those tests run the real main on a simulated
// machine, with a description in the file `hall`, and mostly save its results in the folder `out`.
import file_details
import io
import server/scenarios {
  CommandResult, main_host, read_file, read_file_bytes, run_command, start_command,
}
import /src/main
import ./halls { small_hall }

pub fn with_hall(description: Str, scene: fn()) {
  scenarios.run(main.main, autostart: false, files: [("hall", description)], scene)
}

// The small hall's run with 3 steps is saved in `last` and `out`, and the one with 5 in `next`.
pub fn with_earlier_results(scene: fn()) {
  with_hall(small_hall, () => {
    for command in ["hall last -n 3", "hall out -n 3", "hall next -n 5"] {
      expect run_command(command).exit_code == 0
    }

    scene()
  })
}

pub fn check_run(description: Str, options: Str, expected: CommandResult) {
  with_hall(description, () => { expect run_command("hall out {options}") == expected })
}

pub fn check_refused(description: Str, options: Str, reason: Str) {
  with_hall(description, () => {
    ran = run_command("hall out {options}")
    expect ran.exit_code == 1 and ran.stdout == "" and ran.stderr.contains(reason)
  })
}

pub fn absorption_warning(place: Str) -> Text {
  "hall-echo: {place}: a surface with an absorption above 0.9 reflects more than its absorption says\n"
}

pub fn saved(path: Str) -> Text { read_file(path) else panic("{path} wasn't saved") }

// The cells of a CSV file. Row 0 is its header.
pub fn saved_rows(path: Str) -> List<List<Text>> {
  saved(path).lines().map(row => row.split(',').map(cell => "{cell}"))
}

pub fn names_in(folder: Path) -> List<Text> {
  main_host().run_function(() => io.list_names(folder))
}

pub const result_names: List<Text> = ["arrivals.csv", "field.npy", "measures.csv", "pressure.csv"]

// The results that a run saves with this option, which is "--no-pressure" or nothing.
pub fn names_saved_with(option: Str) -> List<Text> {
  result_names.filter(name => name != "pressure.csv" or option != "--no-pressure")
}

pub fn results_in(folder: Str) -> List<List<u8>?> {
  result_names.map(name => read_file_bytes("{folder}/{name}"))
}

// `out` must hold the results that `option` saves and nothing else, each as it is in the folder
// `full_run`.
pub fn check_out_matches(full_run: Str, option: Str = "") {
  expect names_in("out") == names_saved_with(option)
  for name in names_saved_with(option) {
    expect read_file_bytes("out/{name}") == read_file_bytes("{full_run}/{name}")
  }
}

pub fn set_free_bytes(bytes: Size) {
  main_host().edit_disk(disk => { disk.free_bytes = bytes })
}

pub fn set_has_locks(has_locks: Bool) {
  main_host().edit_disk(disk => { disk.has_flock = has_locks })
}

pub fn set_mode(path: Path, mode: Int) {
  main_host().run_function(() => file_details.chmod(path, mode))
}

// How far a run has got with its draft of pressure.csv. One that's only made may be the empty one
// that tries the folder.
pub type Stage = made | written

pub fn count_pressure_drafts(stage: Stage) -> Int {
  main_host().edit_disk(disk => {
    disk.files.count((path, bytes) => {
      path.contains("out/.pressure.csv.") and (stage is :made or not bytes.is_empty())
    })
  })
}

// Starts another full run in `out`, and suspends it once its draft has reached this stage.
pub fn start_suspended_run(stage: Stage) -> scenarios.HostProcess {
  earlier = count_pressure_drafts(stage)
  main_host().set_disk_fault(:slow(1s))
  running = start_command("hall out -n 5")
  while count_pressure_drafts(stage) == earlier {
    expect running.exit_code() is none
    scenarios.wait(100ms)
  }

  running.signal(:stop)
  main_host().set_disk_fault(:ok)
  running
}

pub fn kill(running: scenarios.HostProcess) {
  running.signal(:kill)
  _ = running.wait_for_exit(10s)
}
