// How a description is read, as the command shows it. hall_file.tests tries each kind of line.
import server/scenarios { CommandResult }
import ./halls { one_seat_hall }
import ./tool { absorption_warning, check_refused, check_run }

test "a block's face on a cell's center moves toward 0, so mirror images can differ"
    with scenarios {
  text = "size 6 5 4\ncell 0.2\nsource 1.1 2.5 1.5\nseat left 4.5 1.1 1.1\nseat right 4.5 3.9 1.1\n"
  stdout = "left      7.9 ms -15.9 dB    23.4 ms  -8.1 dB\nright    26.4 ms  -8.1 dB\n"
  check_refused(text + "block 0 0 0 6 0.1 4 0.5\n", "-n 150", "hall:6: the block is too thin")
  check_run(text + "block 0 4.9 0 6 5 4 0.5\n", "-n 150 --arrivals 2", CommandResult { stdout })
}

test "a block's bad absorption is refused before a wall's, wherever their lines are"
    with scenarios {
  check_refused(one_seat_hall + "wall left 1.5\nblock 2 0 0 2.5 1 1 -0.1\n", "", "hall:8: unstable")
}

test "a rate that's too high is refused" with scenarios {
  check_refused(one_seat_hall + "rate 6861\n", "", "a rate above 6860")
}

test "lines may come in any order, blocks may overlap and seats may share a cell" with scenarios {
  text = "seat twin 5.2 2.3 1.4  # Two seats share a cell.\r\nblock 3 0 0 4 3 1 1\r\n"
    + "block 4 3 1 3 0 0 0.2\r\n\r\nwall back 0.95\r\nrate 1500\r\nspeed 340\r\nseat a 5 2 1\r\n"
    + "seat stage 1 1 1\r\nsource 1 1 1\r\ncell 0.5\r\nsize 7 3 2.5\r\n"
  stdout = """
    seat   first_ms  first_db  gap_ms  echo_ms  echo_db  c80_db
    twin        9.4       0.5    25.3     75.3    -11.4       -
    a           9.4       0.5    25.3     75.3    -11.4       -
    stage       0.0      13.1       -     73.3    -23.4       -

    """
  options = "-n 400 --worst echo --tile 1x1x1 --depth 2"
  check_run(text, options, CommandResult { stdout, stderr: absorption_warning("hall:2") })
}
