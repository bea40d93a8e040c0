// The lowest pulse that a hall accepts.
import server/scenarios { CommandResult, run_command }
import ./halls { walls_that_absorb }
import ./tool { check_run, saved_rows, with_hall }

test "a pulse that's too low for the cells is refused" with scenarios {
  text = "size 6 5 4\ncell 0.05\npulse 10\nsource 1 1 1\nseat a 4 3 1.5\n"
  stderr = "hall-echo: hall:3: with this hall and cell size, the pulse must be at least 53.594 Hz\n"
  with_hall(text + walls_that_absorb("0.05"), () => {
    // The folder is a file, so a run that's accepted stops with 2 and doesn't take minutes.
    expect run_command("hall hall --steps 20000") == CommandResult { exit_code: 1, stderr }
  })
}

test "a pulse that's just too low is refused" with scenarios {
  (text, lowest) = each(
    ("size 2 40 1\ncell 0.25\nspeed 320\npulse 9.999\nsource 1 1 0.5\nseat a 1 12 0.5\n", 10),
    ("size 4 5 6\ncell 0.25\nspeed 360\npulse 29.999\nsource 1 1 1\nseat a 3 3 1.5\n", 30),
  )

  stderr =
    "hall-echo: hall:4: with this hall and cell size, the pulse must be at least {lowest} Hz\n"
  check_run(text, "--steps 10", CommandResult { exit_code: 1, stderr })
}

test "a pulse that's exactly at both limits is accepted" with scenarios {
  text = "size 2 16 1\ncell 0.25\nspeed 320\npulse 10\nsource 1 1 0.5\nseat a 1 12 0.5\n"
    + "wall left 0.5\nwall right 0.5\n"
  check_run(text, "--steps 1200 --arrivals 1", CommandResult { stdout: "a    20.0 ms  29.7 dB\n" })
}

// Its lowest resonance is at 343 Hz, so it has nothing to ring at but the grid's leak.
test "no pulse that's accepted gives a rigid box more than a faint false echo" with scenarios {
  pulse = each("", "pulse 2", "pulse 10", "pulse 20", "pulse 40", "pulse 85.75")
  with_hall("size 0.5 0.5 0.5\ncell 0.25\nsource 0 0 0\nseat a 0.5 0.5 0\n{pulse}", () => {
    ran = run_command("hall out -n 6000 --no-pressure")
    if ran.exit_code == 1 and ran.stderr.contains("hall:5: ") { return }

    echo_db = saved_rows("out/measures.csv")[1][5]
    expect echo_db.is_empty() or (echo_db.to_float() is some(level) and level < -30.0)
  })
}
