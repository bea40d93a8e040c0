// Halls that are refused because a seat has no path of air to the source.
import io
import server/scenarios { CommandResult, main_host, run_command, write_file }
import /src/any_maze
import /src/hall_file
import ./halls { open_hall }
import ./tool { check_out_matches, check_run, with_earlier_results, with_hall }

// Its slot is 20 cm wide, and covers no cell's center.
const closed_partition = "block 5 0 0 5.5 2.9 4 0.1\nblock 5 3.1 0 5.5 6 4 0.1\n"

test "a seat behind a slot that the grid closes is refused, and no folder is made" with scenarios {
  division = each("", "--plain", "--tile 16x7x9 --depth 2")
  stderr = "hall-echo: hall:4: seat behind is sealed off from the source: "
    + "a gap narrower than a cell may have closed\n"
  with_hall(open_hall + "seat behind 8 3 2\n" + closed_partition, () => {
    expect run_command("hall out -n 200 {division}") == CommandResult { exit_code: 1, stderr }
    expect not main_host().run_function(() => io.exists("out"))
  })
}

test "air that only meets at an edge is sealed, and the first seat in it is named" with scenarios {
  seats = "seat before 4 3 2\nseat behind 8 3 2\nseat also 7 1 1\n"
  blocks = "block 5 0 0 5.25 3 4 0.1\nblock 5.25 3 0 5.5 6 4 0.1\n"
  with_earlier_results(() => {
    write_file("hall", open_hall + seats + blocks)
    ran = run_command("hall out -n 200")
    expect ran.exit_code == 1 and ran.stdout == ""
    expect ran.stderr.starts_with("hall-echo: hall:5: seat behind is sealed off")
    check_out_matches("last")
  })
}

test "a seat that sound hasn't had time to reach, through an open slot, is accepted"
    with scenarios {
  blocks = "block 5 0 0 5.5 3 4 0.1\nblock 5 3.2 0 5.5 6 4 0.1\n"
  text = open_hall + "seat behind 8 3 2\n" + blocks
  check_run(text, "-n 10", CommandResult { stdout: "behind  no arrivals\n" })
}

test "a sealed space with no seat in it is accepted" with scenarios {
  text = open_hall + "seat before 4 3 2\n" + closed_partition
  check_run(text, "-n 200 --arrivals 1", CommandResult { stdout: "before    47.3 ms  -1.1 dB\n" })
}

test "a hall is simulated just if air leads to every seat" (_run: u32) with scenarios {
  text = any_maze.describe()
  room = hall_file.parse(text).hall
  reachable = any_maze.reachable_cells(room)
  with_hall(text, () => {
    ran = run_command("hall out -n 1 --plain")
    if room.seats.find_where(seat => not reachable.has(seat.cell)) is some(at) {
      expect ran.exit_code == 1 and not main_host().run_function(() => io.exists("out"))
      expect ran.stderr.starts_with("hall-echo: hall:{at + 1}: seat s{at + 1} is sealed off")
    } else {
      expect ran.exit_code == 0
    }
  })
}
