// However the work is divided, a run saves and prints what --plain does.
import server/scenarios { run_command, write_file }
import /src/main
import ./halls { seats_at, small_hall }
import ./tool { check_out_matches, set_free_bytes, with_hall }

// It has enough cells for three slabs, and the source is near a cut.
const slab_hall = """
  size 48 32 32
  cell 1
  pulse 40
  wall floor 0.4
  block 20 0 0 23 32 3 0.2
  source 17 3 2
  seat a 14 3 2
  seat b 16 4 2
  seat c 24 2 4

  """

fn with_three_cores(scene: fn()) {
  settings = ["STET_CORES=3"]
  scenarios.run(main.main, autostart: false, settings, files: [("hall", slab_hall)], scene)
}

test "every way to divide the work saves what --plain does" with scenarios {
  division = each("", "--tile 5x3x2 --depth 4 -j 3", "--depth 999999999999", "--threads 256")
  with_hall(small_hall, () => {
    expect run_command("hall out -n 70 {division}") == run_command("hall plain -n 70 --plain")
    check_out_matches("plain")
  })
}

test "slabs that run at the same time save what --plain does, in any order" with scenarios {
  option = each("", "--no-pressure")
  with_three_cores(() => {
    expected = run_command("hall plain -n 14 --plain")
    simulate(only: [], () => {
      expect run_command("hall out -n 14 --depth 3 {option}") == expected
    })

    check_out_matches("plain", option)
  })
}

test "the other slabs stop if the pressures can't be saved" with scenarios {
  with_three_cores(() => {
    // With this many seats, the first write comes early in the run.
    write_file("crowded", slab_hall + seats_at("17 3 2", 2000))
    set_free_bytes(0)
    ran = run_command("crowded out -n 100 --depth 3")
    expect ran.exit_code == 3 and ran.stderr.contains("the results are incomplete")
  })
}
