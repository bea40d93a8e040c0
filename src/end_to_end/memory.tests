// Runs that are refused because they wouldn't fit in memory, or have too many steps.
import server/scenarios { CommandResult, run_command }
import ./halls { open_hall, seats_at, small_hall }
import ./tool { check_refused, check_run, with_hall }

// A run that's accepted stops before it simulates, with 2, since the folder that it's given is a
// file.
fn try_size(options: Str) -> CommandResult { run_command("hall hall {options}") }

test "a run that can't fit in memory is refused" with scenarios {
  fine = small_hall.replace("cell 0.25", "cell 0.001")
  (text, options, reason) = each(
    (fine, "", "GB of memory"),
    (fine, "--plain", "GB of memory"),
    (small_hall, "--steps 1000000000000", "--steps is too large"),
    (open_hall + "seat a 8 3 2\n", "--steps 1000000000000", "--steps is too large"),
  )

  check_refused(text, options, reason)
}

test "too many steps for the seats isn't called a lack of memory" with scenarios {
  stderr = "hall-echo: --steps is too large for this many seats (1812)\n"
  crowded = small_hall + seats_at("1 1 1", 1810)
  check_run(crowded, "--steps 2000000", CommandResult { exit_code: 1, stderr })
}

test "a refusal blames --steps just if fewer would do, and memory otherwise" with scenarios {
  (cell, extra_seats) = (each("0.25", "0.003", "0.001"), each(0, 50))
  division = each("", "--plain", "--tile 256x64x64")
  seats = seats_at("1 1 1", extra_seats)
  with_hall(small_hall.replace("cell 0.25", "cell {cell}") + seats, () => {
    would_fewer_do = try_size("-n 1 {division}").exit_code == 2

    // With two seats and 3 mm cells, 400 million steps and the grid are only too much together.
    for steps in [1000, 30_000_000, 400_000_000, 1_000_000_000_000] {
      ran = try_size("-n {steps} {division}")
      if ran.exit_code == 2 { continue }
      expect ran.exit_code == 1
      expect ran.stderr.contains("--steps is too large") == would_fewer_do
      expect ran.stderr.contains("memory") == not would_fewer_do
    }
  })
}

// The simulated machine has 8 GiB available. The grid counts for 11,712 bytes, and a step for 16.
test "the samples count toward the estimate, on top of the grid" with scenarios {
  most = ((8 << 30) - 11_712) / 16
  with_hall(small_hall, () => {
    for option in ["", "--no-pressure"] {
      expect try_size("--plain -n {most} {option}").exit_code == 2
      expect try_size("--plain -n {most + 1} {option}").exit_code == 1
    }
  })
}
