// The order that --worst puts the seats in, and its count of those that lack the figure.
import server/scenarios { CommandResult, run_command }
import /src/ranking { Measure }
import ./halls { balcony_hall, short_balcony_hall }
import ./tool { absorption_warning, check_out_matches, check_run, saved_rows, with_hall }

test "--worst echo puts the loudest echo first, of all the arrivals" with scenarios {
  stdout = """
    seat     first_ms  first_db  gap_ms  echo_ms  echo_db  c80_db
    middle       30.5     -19.1    18.5     64.8    -12.3    19.0
    balcony      48.2     -29.9    20.2     66.4    -12.7    18.3
    under        54.1     -29.6    20.2     59.7    -15.9    13.5
    front        13.7     -10.8    18.5     92.5    -22.6    22.7

    """
  check_run(balcony_hall, "-n 1200 --worst echo --arrivals 1", CommandResult { stdout })
}

test "--worst clarity puts the lowest first" with scenarios {
  stdout = """
    seat     first_ms  first_db  gap_ms  echo_ms  echo_db  c80_db
    under        54.1     -29.6    20.2     59.7    -15.9    13.5
    balcony      48.2     -29.9    20.2     66.4    -12.7    18.3
    middle       30.5     -19.1    18.5     64.8    -12.3    19.0
    front        13.7     -10.8    18.5     92.5    -22.6    22.7

    """
  check_run(balcony_hall, "-n 1200 --worst clarity --tile 13x7x5 --depth 3 -j 3", CommandResult {
    stdout,
  })
}

test "equal gaps keep the description's order" with scenarios {
  text = "size 20 0.25 0.25\ncell 0.25\nsource 2 0 0\n"
    + "wall front 0.5\nwall back 0.5\nseat d 9 0 0\nseat b 12 0 0\nseat e 5.5 0 0\nseat a 7 0 0\n"
  stdout = """
    seat  first_ms  first_db  gap_ms  echo_ms  echo_db  c80_db
    e         12.8      35.1    12.6     84.6     -2.2     0.9
    d         23.3      35.2    12.2     63.9     -2.4     4.6
    b         32.1      35.3    12.2     58.5     -5.2     4.6
    a         17.4      35.1    12.2     75.7     -2.3     2.8

    """
  check_run(text, "-n 2000 --worst gap", CommandResult { stdout })
}

test "seats that lack clarity come last, and are counted" with scenarios {
  front = "seat front 7 5 1\n"
  text = balcony_hall.replace(front, "") + front
  stderr = "hall-echo: 3 seats have no clarity figure, and more --steps may give it\n"
  stdout = """
    seat     first_ms  first_db  gap_ms  echo_ms  echo_db  c80_db
    front        13.7     -10.8    18.5     92.5    -22.6    22.8
    middle       30.5     -19.1    18.5     64.8    -12.3       -
    under        54.1     -29.6    20.2     59.7    -15.9       -
    balcony      48.2     -29.9    20.2     66.4    -12.7       -

    """
  check_run(text, "-n 330 --worst clarity", CommandResult { stdout, stderr })
}

test "seats with no arrivals are ranked too" with scenarios {
  stdout = """
    seat     first_ms  first_db  gap_ms  echo_ms  echo_db  c80_db
    front        13.7     -10.8       -        -        -       -
    middle          -         -       -        -        -       -
    under           -         -       -        -        -       -
    balcony         -         -       -        -        -       -

    """
  stderr = "hall-echo: 4 seats have no gap figure, and more --steps may give it\n"
  check_run(balcony_hall, "-n 60 --worst gap", CommandResult { stdout, stderr })
}

test "--worst echo says that a seat whose echo hasn't come yet needs more steps" with scenarios {
  text = "size 100 0.25 0.25\ncell 0.25\nsource 0 0 0\nseat a 5 0 0\nseat b 70 0 0\n"
    + "wall front 1\nblock 99 0 0 100 0.25 0.25 0.2\n"
  stderr = absorption_warning("hall:6")
    + "hall-echo: 1 seat has no echo figure, and more --steps may give it\n"
  stdout = """
    seat  first_ms  first_db  gap_ms  echo_ms  echo_db  c80_db
    b        208.4      36.0   169.5    169.5     -1.3       -
    a         17.4      35.1       -        -        -       -

    """
  check_run(text, "--worst echo", CommandResult { stdout, stderr })
}

// From 5 steps to 900, the seats get their gaps, then their echoes and then their clarity.
test "any ranking counts the seats that lack its own figure" with scenarios {
  (measure, steps) = (each(Measure.all), each(5, 60, 100, 130, 160, 200, 300, 900))
  column = match measure {
    :gap => 3
    :echo => 5
    :clarity => 6
  }

  with_hall(short_balcony_hall, () => {
    ran = run_command("hall out -n {steps} --worst {measure.name} --no-pressure")
    rows = saved_rows("out/measures.csv")[1..]
    advice = "no {measure.name} figure, and more --steps may give it\n"
    expect ran.exit_code == 0
    expect ran.stderr == match rows.count(row => row[column].is_empty()) {
      0 => ""
      1 => "hall-echo: 1 seat has {advice}"
      lacking => "hall-echo: {lacking} seats have {advice}"
    }
  })
}

test "--worst changes no saved file" with scenarios {
  word = each("echo", "gap", "clarity")
  with_hall(balcony_hall, () => {
    expect run_command("hall unranked -n 400").exit_code == 0
    expect run_command("hall out -n 400 --worst {word}").exit_code == 0
    check_out_matches("unranked")
  })
}
