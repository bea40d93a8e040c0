// The warning about a surface whose absorption is above 0.9.
import sim
import server/scenarios { CommandResult, run_command, write_file }
import /src/hall { Wall }
import ./halls { small_hall }
import ./tool { absorption_warning, check_run, with_hall }

const absorbing_hall = small_hall + "wall left 1\n"

test "a wall that absorbs everything gets a warning, and the same numbers" with scenarios {
  text = "size 20 0.25 0.25\ncell 0.25\nsource 0 0 0\nseat a 5 0 0\nwall front 1\nwall back 1\n"
  stdout = "a    17.4 ms  35.1 dB   102.0 ms  15.4 dB   134.0 ms  -3.6 dB   223.6 ms -22.1 dB\n"
  check_run(text, "", CommandResult { stdout, stderr: absorption_warning("hall:5") })
}

test "one warning names the first wall or block line that's above 0.9, if any is" (_run: u32)
    with scenarios {
  // The blocks fill the same cells, so all but the last are hidden.
  var surfaces = Wall.all.map(wall => "wall {wall.name}") + List.filled(3, "block 3 0 0 4 1 1")
  var text = "size 4 2 2\ncell 1\n# A comment\nsource 0 0 0\nseat a 1 1 1\n", stderr = ""
  for line in 6..6 + Sim.below(10) {
    surface = surfaces.remove(Sim.below(surfaces.size))
    is_above = Sim.below(4) == 0
    shares = if is_above { ["0.9001", "0.95", "1"] } else { ["0", "0.9", "0.900"] }
    text.add("{surface} {sim.one_of(shares)}\n")
    if is_above and stderr.is_empty() { stderr = absorption_warning("hall:{line}") }
  }

  options = sim.one_of(["", "--plain", "--tile 2x2x2", "--no-pressure"])
  check_run(text, "-n 1 {options}", CommandResult { stdout: "a  no arrivals\n", stderr })
}

test "a run that's refused gets no warning" with scenarios {
  (text, arguments, exit_code) = each(
    (absorbing_hall + "pulse 1", "hall out", 1),
    (absorbing_hall, "hall out -n 1000000000000", 1),
    (absorbing_hall + "block 3 0 0 3.5 2 1.5 1", "hall out", 1),
    (absorbing_hall, "hall hall", 2),
    (absorbing_hall, "hall taken", 2),
  )

  with_hall(text, () => {
    write_file("taken/field.npy/notes", "")
    ran = run_command(arguments)
    expect ran.exit_code == exit_code and not ran.stderr.contains("absorption")
  })
}
