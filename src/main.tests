// The command line, and the order of a run's checks. Each of the other subjects that are tested
// through the real main has a file in end_to_end/.
import server/scenarios { CommandResult, read_file, run_command }
import ./end_to_end/halls { open_hall, small_hall }
import ./end_to_end/tool { check_refused, with_hall }

test "a wrong command line exits with 2" with scenarios {
  with_hall(small_hall, () => {
    expect run_command("x out")
      == CommandResult { exit_code: 2, stderr: "hall-echo: \"x\": no such file or folder\n" }
    for arguments in ["hall", "hall hall", "hall out --steps 0", "hall out --arrivals -1"] {
      expect run_command(arguments).exit_code == 2
    }
  })
}

test "a division that makes no sense exits with 2" with scenarios {
  division = each("--tile 0x1x1", "--tile 4x4", "--depth 0", "-j 0", "--plain --depth 2")
  with_hall(small_hall, () => { expect run_command("hall out {division}").exit_code == 2 })
}

test "any other word after --worst exits with 2" with scenarios {
  word = each("", "loudness", "Echo", "clar")
  with_hall(small_hall, () => {
    ran = run_command("hall out --worst {word}")
    expect ran.exit_code == 2 and ran.stdout == "" and read_file("out/measures.csv") is none
  })
}

test "an unstable hall is refused before anything is written" with scenarios {
  with_hall(small_hall + "rate 2000", () => {
    stderr = "hall-echo: hall:7: unstable: this cell size and speed need a rate of at least 2377\n"
    expect run_command("hall out") == CommandResult { exit_code: 1, stderr }
    expect read_file("out/pressure.csv") is none
  })
}

test "the other refusals come before the one for a sealed seat" with scenarios {
  sealed = open_hall + "seat behind 8 3 2\nblock 5 0 0 5.5 6 4 0.1\n"
  (text, steps, reason) = each(
    (sealed + "seat buried 5.2 1 1", 1, "hall:6: the seat is in a cell that a block fills"),
    (sealed + "rate 2000", 1, "hall:6: unstable"),
    (sealed.replace("cell 0.25", "cell 0.001"), 1, "GB of memory"),
    (sealed, 1_000_000_000_000, "--steps is too large"),
  )

  check_refused(text, "-n {steps}", reason)
}
