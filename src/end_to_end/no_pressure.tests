// --no-pressure skips one file and changes nothing else. The tests of the folder, of saving and of
// leftovers try it too.
import server/scenarios { CommandResult, run_command, write_file }
import ./halls { one_seat_hall, open_hall, short_balcony_hall }
import ./tool {
  check_out_matches, names_in, names_saved_with, saved, with_earlier_results, with_hall,
}

fn check_run_without_pressure(options: Str, expected: CommandResult) {
  with_hall(short_balcony_hall, () => {
    expect run_command("hall out {options} --no-pressure") == expected
    expect run_command("hall full {options}") == expected
    check_out_matches("full", "--no-pressure")
  })
}

test "--no-pressure prints the same summary, and saves the other three files" with scenarios {
  stdout = """
    front      11.2 ms -10.2 dB    28.0 ms -10.5 dB    81.8 ms -24.2 dB
    middle     24.6 ms -17.2 dB    41.4 ms -25.3 dB    75.9 ms -26.6 dB
    under      33.0 ms -25.6 dB    49.9 ms -25.4 dB    59.1 ms -26.5 dB
    balcony    33.9 ms -26.9 dB    49.0 ms -25.4 dB    71.7 ms -30.7 dB

    """
  check_run_without_pressure("--steps 600 --arrivals 3", CommandResult { stdout })
}

test "--no-pressure prints the same ranking" with scenarios {
  stdout = """
    seat     first_ms  first_db  gap_ms  echo_ms  echo_db  c80_db
    middle       24.6     -17.2    16.8     51.3     -9.4    14.6
    under        33.0     -25.6    16.8    113.5    -13.3    13.1
    front        11.2     -10.2    16.8     70.6    -14.0    20.8
    balcony      33.9     -26.9    15.1    100.1    -14.1    13.0

    """
  check_run_without_pressure("--steps 900 --worst echo --plain", CommandResult { stdout })
}

test "--no-pressure prints the same note about seats that lack clarity" with scenarios {
  stderr = "hall-echo: 1 seat has no clarity figure, and more --steps may give it\n"
  stdout = """
    seat     first_ms  first_db  gap_ms  echo_ms  echo_db  c80_db
    balcony      33.9     -26.9    15.1    100.1    -14.1    13.0
    middle       24.6     -17.2    16.8     51.3     -9.4    14.7
    front        11.2     -10.2    16.8     70.6    -14.0    20.8
    under        33.0     -25.6    16.8    113.5    -13.3       -

    """
  options = "--steps 300 --worst clarity --tile 11x7x5 --depth 3 --threads 3"
  check_run_without_pressure(options, CommandResult { stdout, stderr })
}

test "--no-pressure takes no value, and --help lists it" with scenarios {
  stdout =
    "front    no arrivals\nmiddle   no arrivals\nunder    no arrivals\nbalcony  no arrivals\n"
  with_hall(short_balcony_hall, () => {
    expect run_command("--no-pressure hall runs/first --steps 1") == CommandResult { stdout }
    expect names_in("runs/first") == names_saved_with("--no-pressure")
    expect run_command("hall out --no-pressure=yes").exit_code == 2
    expect run_command("--help").stdout.contains("--no-pressure")
  })
}

test "a run that's refused is refused in the same words with --no-pressure" with scenarios {
  seated = open_hall + "seat a 8 3 2\n"
  (text, steps, reason) = each(
    (seated, 1_000_000_000_000, "--steps is too large"),
    (seated + "block 5 0 0 5.5 6 4 0.1\n", 200, "sealed"),
    (seated + "rate 2000", 1, "unstable"),
    (seated + "seat time_ms 1 1 1", 1, "hall:5: "),
    (seated.replace("cell 0.25", "cell 0.001"), 1, "GB of memory"),
  )

  with_earlier_results(() => {
    write_file("hall", text)
    ran = run_command("hall out --steps {steps} --no-pressure")
    expect ran.exit_code == 1 and ran.stdout == "" and ran.stderr.contains(reason)
    expect ran == run_command("hall out --steps {steps}")
    check_out_matches("last")
  })
}

test "--no-pressure removes an earlier run's pressures, and none of my files" with scenarios {
  division = each("", "--plain", "--tile 5x3x2")
  with_earlier_results(() => {
    write_file("out/pressure.csv.old", "mine")
    expect run_command("hall out -n 5 --no-pressure {division}").exit_code == 0
    expect saved("out/pressure.csv.old") == "mine"
    scenarios.remove_file("out/pressure.csv.old")
    check_out_matches("next", "--no-pressure")

    expect run_command("hall out -n 3 {division}").exit_code == 0
    check_out_matches("last")
  })
}

test "--no-pressure removes a pressure.csv whatever it holds" with scenarios {
  with_hall(one_seat_hall, () => {
    write_file("out/pressure.csv", one_seat_hall)
    expect run_command("hall out --steps 200 --arrivals 2 --no-pressure")
      == CommandResult { stdout: "a    15.3 ms  -4.7 dB    46.5 ms  -4.8 dB\n" }

    ran = run_command("out/pressure.csv second")
    expect ran.exit_code == 2 and ran.stdout == "" and ran.stderr.contains("no such file")
  })
}

test "--no-pressure keeps a folder that's named pressure.csv" with scenarios {
  with_hall(one_seat_hall, () => {
    write_file("out/pressure.csv/notes", "mine\n")
    ran = run_command("hall out --no-pressure")
    expect ran.exit_code == 2 and ran.stdout == "" and ran.stderr.contains("out/pressure.csv")
    expect saved("out/pressure.csv/notes") == "mine\n"
  })
}
