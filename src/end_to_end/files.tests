// What pressure.csv and field.npy hold.
import server/scenarios { read_file_bytes, run_command, write_file }
import /src/hall_file
import /src/simulation { Problem }
import /src/sweep
import ./halls { small_hall }
import ./tool { saved, saved_rows, with_hall }

test "the files hold the solution, bit for bit, with a row for each step" with scenarios {
  solution = sweep.solve(Problem(hall_file.parse(small_hall).hall, 70))
  with_hall(small_hall, () => {
    expect run_command("hall out --steps 70").exit_code == 0

    rows = saved_rows("out/pressure.csv")
    expect rows.size == 71
    expect rows[0] == ["step", "time_ms", "near", "far"]
    expect rows[1] == ["1", "-17.0720", "0", "0"]
    for sample, row in rows[1..] {
      expect row[0] == "{sample + 1}"
      for seat in 0..2 {
        expect row[2 + seat].to_f32()?.bits() == solution.recordings[seat][sample].bits()
      }
    }

    field = read_file_bytes("out/field.npy") else panic("the field wasn't saved")
    header = "\{'descr': '<f4', 'fortran_order': False, 'shape': (6, 8, 16)}"
    expect field[..10] == [0x93, 'N', 'U', 'M', 'P', 'Y', 1, 0, 118, 0]
    expect field[10..128].trim_end() == header.bytes and field[127] == '\n'
    expect field.size == 128 + 4 * solution.field.size
    for at, pressure in solution.field { expect field.le32(128 + 4 * at) == pressure.bits() }
  })
}

test "many seats' rows stay in order from one batch to the next" with scenarios {
  crowded = small_hall + List.filled_by(1500, n => "seat s{n} {n % 4} {n % 3} 1\n").join("")
  recordings = sweep.solve(Problem(hall_file.parse(crowded).hall, 50)).recordings
  with_hall(crowded, () => {
    expect run_command("hall out --steps 50").exit_code == 0

    table = saved("out/pressure.csv")
    expect table.lines().size == 51
    for sample, row in table.lines()[1..] {
      expect row.starts_with("{sample + 1},")
      expect row.ends_with(recordings.map(recording => ",{recording[sample]}").join(""))
    }
  })
}

test "a field that's saved in several bands is in order" with scenarios {
  broad = "size 400 330 2\ncell 1\npulse 40\nsource 200 328 0\nseat A 0 0 0"
  expected = sweep.solve(Problem(hall_file.parse(broad).hall, 4)).field
  with_hall(broad, () => {
    expect run_command("hall out -n 4 -j 1").exit_code == 0

    field = read_file_bytes("out/field.npy") else panic("the field wasn't saved")
    expect field[128..].load_le32s(bits => bits) == expected.map(pressure => pressure.bits())
  })
}

test "no seat's column can be mistaken for another" with scenarios {
  with_hall(small_hall, () => {
    expect run_command("hall out -n 1").exit_code == 0
    for column in saved_rows("out/pressure.csv")[0] {
      write_file("clash", small_hall + "seat {column} 1 1 1")
      ran = run_command("clash out -n 1")
      expect ran.exit_code == 1 and ran.stderr.starts_with("hall-echo: clash:7: ")
    }
  })
}
