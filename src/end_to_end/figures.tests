// Each seat's figures, as they're saved in measures.csv and shown in a ranking.
import server/scenarios { CommandResult, run_command }
import ./halls { balcony_hall }
import ./tool { absorption_warning, check_run, saved, with_hall }

const measures_header = "seat,first_ms,first_db,gap_ms,echo_ms,echo_db,c80_db\n"

// These figures were worked out from pressure.csv by a separate program.
test "the figures are saved, whatever --arrivals says and however the work is divided"
    with scenarios {
  options = each("--arrivals 1", "--plain --arrivals 999", "--tile 13x7x5 --depth 3 -j 3")
  rows = """
    front,13.6880,-10.84,18.5029,92.5147,-22.61,22.77
    middle,30.5088,-19.06,18.5029,64.7603,-12.33,
    under,54.0580,-29.60,20.1850,59.7140,-15.94,
    balcony,48.1707,-29.93,20.1850,66.4424,-12.73,

    """
  with_hall(balcony_hall, () => {
    expect run_command("hall out -n 330 {options}").exit_code == 0
    expect saved("out/measures.csv") == measures_header + rows
  })
}

test "a first sound is as arrivals.csv gives it, and a seat with none has six empty fields"
    with scenarios {
  with_hall(balcony_hall, () => {
    expect run_command("hall out -n 60").exit_code == 0
    first = "{saved("out/arrivals.csv").lines()[1].cut_last(',').0}"
    expect saved("out/measures.csv")
      == measures_header + "{first},,,,\nmiddle,,,,,,\nunder,,,,,,\nbalcony,,,,,,\n"
  })
}

test "an arrival exactly 50 ms after the first sound isn't an echo" with scenarios {
  text = "size 20 0.25 0.25\ncell 0.25\nspeed 340\nrate 2460\nsource 0 0 0\n"
    + "wall front 1\nwall back 0.5\nseat exactly 11.5 0 0\nseat over 11.25 0 0\n"
  stdout = """
    seat     first_ms  first_db  gap_ms  echo_ms  echo_db  c80_db
    over         36.0      35.3    51.2     51.2     -2.4    24.2
    exactly      36.8      35.4    50.0    115.9    -23.6    24.2

    """
  stderr = absorption_warning("hall:6")
  check_run(text, "-n 900 --worst echo", CommandResult { stdout, stderr })
}

test "a shaded seat's first sound is its first strong arrival" with scenarios {
  text = "size 24 16 1\ncell 0.25\nsource 3 2 0.5\nwall front 1\nwall back 1\nwall left 1\n"
    + "block 6 0 0 7 12 1 1\nseat shade 8 1 0.5\nseat deep 12 2 0.5\nseat open 3 8 0.5\n"
  stdout = """
    seat   first_ms  first_db  gap_ms  echo_ms  echo_db  c80_db
    shade      65.0     -50.3    22.3     79.1    -17.6       -
    open       19.1      -0.7    49.2     62.7    -22.8    23.7
    deep       86.4     -21.5    14.7     54.7    -25.3       -

    """
  stderr = absorption_warning("hall:4")
  check_run(text, "-n 600 --worst echo --plain", CommandResult { stdout, stderr })
}
