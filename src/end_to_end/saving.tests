// All of a folder's results are replaced or none, despite a full disk, a signal or a second run.
import server/scenarios { main_host, read_file_bytes, run_command, start_command }
import ./halls { small_hall }
import ./tool {
  check_out_matches, names_saved_with, results_in, set_free_bytes, set_has_locks,
  with_earlier_results, with_hall,
}

test "results that can't be saved exit with 3" with scenarios {
  with_hall(small_hall, () => {
    set_free_bytes(0)
    ran = run_command("hall out -n 1")
    expect ran.exit_code == 3 and ran.stderr.contains("the results are incomplete")
  })
}

test "a disk that fills up while the field is saved leaves the last run's results" with scenarios {
  with_hall(small_hall, () => {
    expect run_command("hall out -n 3").exit_code == 0
    last = results_in("out")

    // That's room for the tables, and not for the field.
    set_free_bytes(2000)
    ran = run_command("hall out -n 5")
    expect ran.exit_code == 3 and ran.stderr.contains("field.npy")
    expect results_in("out") == last
  })
}

test "however little room there is, all the results are replaced or none" with scenarios {
  room = 150 * each(0..30)
  with_earlier_results(() => {
    set_free_bytes(room)
    ran = run_command("hall out -n 5")
    needed = results_in("next").sum(file => file?.size else 0)
    check_out_matches(if room < needed { "last" } else { "next" })
    expect ran.exit_code == if room < needed { 3 } else { 0 }
  })
}

test "--no-pressure needs room for just three files, and keeps the last results without it"
    with scenarios {
  (spare, division) = (each(-1, 0), each("", "--plain"))
  with_earlier_results(() => {
    needed =
      names_saved_with("--no-pressure").sum(name => read_file_bytes("next/{name}")?.size else 0)
    set_free_bytes(needed + spare)
    ran = run_command("hall out -n 5 --no-pressure {division}")
    expect ran.exit_code == if spare < 0 { 3 } else { 0 }
    if spare < 0 { check_out_matches("last") } else { check_out_matches("next", "--no-pressure") }
  })
}

test "whenever a signal comes, all the results are replaced or none" with scenarios {
  (delay, division, option) = (50ms * each(1..30), each("", "--plain"), each("", "--no-pressure"))
  with_earlier_results(() => {
    main_host().set_disk_fault(:slow(100ms))
    running = start_command("hall out -n 5 {division} {option}")
    scenarios.wait(delay)
    running.signal(:term)
    exit_code = running.wait_for_exit(10s)
    expect exit_code == 0 or exit_code == 143
    if exit_code == 143 and results_in("out") == results_in("last") {
      check_out_matches("last")
    } else {
      check_out_matches("next", option)
    }
  })
}

test "two runs that save to one folder don't mix their results" with scenarios {
  (first, second) = (each("", "--no-pressure"), each("", "--no-pressure"))
  has_earlier_results = each(true, false)
  with_hall(small_hall, () => {
    if has_earlier_results { expect run_command("hall out -n 1").exit_code == 0 }
    scenarios.check_concurrent("hall out -n 3 {first}", "hall out -n 5 {second}")
  })
}

test "results are saved on a disk that has no locks" with scenarios {
  with_earlier_results(() => {
    set_has_locks(false)
    expect run_command("hall out -n 5").exit_code == 0
    check_out_matches("next")
  })
}
