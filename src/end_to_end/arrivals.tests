// Which arrivals are listed, in arrivals.csv and in the summary.
import server/scenarios { CommandResult, run_command }
import ./halls { small_hall }
import ./tool { check_run, saved, saved_rows, with_hall }

const dead_hall = """
  size 6 5 4
  cell 0.25
  source 2 2 2
  seat close 2.5 2 2
  seat far 5 4 3
  wall front 0.7
  wall back 0.7
  wall left 0.7
  wall right 0.7
  wall floor 0.7
  wall ceiling 0.7
  """

test "arrivals are saved and printed, and a seat with none says so" with scenarios {
  text = "size 9 9 9\ncell 0.25\nsource 4 4 4\nseat A1 5 4 4\nseat corner 9 9 9"
  with_hall(text, () => {
    expect run_command("hall out -n 64 --arrivals 1")
      == CommandResult { stdout: "A1         2.7 ms   0.0 dB\ncorner  no arrivals\n" }

    // Sound takes 2.9 ms to go 1 meter, and step 48 is the nearest to that.
    pressure = saved_rows("out/pressure.csv")[48][2]
    expect saved("out/arrivals.csv")
      == "seat,time_ms,level_db,pressure_pa\nA1,2.7008,0.05,{pressure}\n"
  })
}

// The listener is proved. This checks that it's given each sample, and the right reach.
test "the saved arrivals are the strongest peaks of the saved pressures" with scenarios {
  division = each("--plain", "--tile 5x3x2 --depth 4", "--depth 7")
  reach = 14  // Half a period is 2377 / 85.75 / 2 steps.
  with_hall(small_hall.replace("size 4 2 1.5", "size 4 4 2"), () => {
    expect run_command("hall out -n 240 --arrivals 3 {division}").exit_code == 0

    rows = saved_rows("out/pressure.csv")[1..]
    var expected = List<Text>()
    for seat, name in ["near", "far"] {
      heights = rows.map(row => (row[2 + seat].to_f32() else panic("it's a number")).abs())
      var peaks = List.filled_by(heights.size - reach, at => at).filter(at => {
        heights[max(at - reach, 0)..at].all(earlier => earlier < heights[at])
          and heights[at..=at + reach].all(later => later <= heights[at])
      })

      expect peaks.size > 4  // That's enough for the listener to drop some.
      peaks.sort_by(at => -heights[at])
      for at in peaks[..3].sorted() { expected.push("{name} {rows[at][1]} {rows[at][2 + seat]}") }
    }

    listed = saved_rows("out/arrivals.csv")[1..]
    expect listed.map(row => "{row[0]} {row[1]} {row[3]}") == expected
  })
}

test "real echoes are listed until they're 60 dB down" with scenarios {
  duct = "size 20 0.25 0.25\ncell 0.25\nsource 2 0 0\nseat a 7 0 0\npulse 40\n"
    + "wall front 0.9\nwall back 0.9\n"
  stdout = "a     9.2 ms  41.5 dB    84.5 ms  31.5 dB   126.6 ms  21.5 dB   201.9 ms  11.5 dB"
    + "   243.9 ms   1.5 dB   319.3 ms  -8.4 dB   361.3 ms -18.2 dB\n"
  check_run(duct, "-n 1500 --arrivals 50", CommandResult { stdout })
}

test "each seat has its own floor, printed and saved, however the work is divided" with scenarios {
  division = each("", "--plain", "--tile 16x7x9 --depth 2 -j 3")
  stdout = "close     1.4 ms   6.6 dB    36.8 ms -30.7 dB    47.7 ms -37.2 dB\n"
    + "far      11.5 ms -16.2 dB    50.2 ms -48.1 dB    74.6 ms -60.3 dB    88.9 ms -69.2 dB\n"
  with_hall(dead_hall, () => {
    expect run_command("hall out -n 500 --arrivals 50 {division}") == CommandResult { stdout }
    expect saved_rows("out/arrivals.csv")[1..].map(row => row[0])
      == ["close", "close", "close", "far", "far", "far", "far"]
  })
}
