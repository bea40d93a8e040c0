// A folder that can't take the results is refused with 2, before the simulation.
import file_details
import io
import server/scenarios { CommandResult, main_host, run_command, write_file }
import ./halls { small_hall }
import ./tool {
  kill, names_in, result_names, saved, set_has_locks, set_mode, start_suspended_run,
  with_earlier_results, with_hall,
}

type Obstacle = folder | read_only_file | link | dangling_link

// The names and the bytes of all the files in `out`, whatever its mode.
fn files_in_out() -> Map<Text, List<u8>> {
  var files = main_host().edit_disk(disk => copy disk.files)
  files.retain((path, _) => path.contains("out/"))
  files
}

test "the results never overwrite the hall description" with scenarios {
  (name, option) = (each(result_names), each("", "--no-pressure"))
  with_hall(small_hall, () => {
    write_file(name, small_hall)
    ran = run_command("{name} . {option}")
    expect ran.exit_code == 2 and ran.stdout == "" and ran.stderr.contains("overwrite")
    expect saved(name) == small_hall
  })
}

// These runs would take minutes, so they only pass if they're refused at the start.
test "whatever is in a result's way is found before the simulation" with scenarios {
  (obstacle, name) = (each(Obstacle.all), each(result_names))
  division = each("", "--plain", "--tile 5x3x2")
  with_hall(small_hall, () => {
    write_file("out/notes", "mine")
    path: Path = "out/{name}"
    main_host().run_function(() => match obstacle {
      :folder => io.make_folders(path)
      :read_only_file => {
        io.save(path, "")
        file_details.chmod(path, 0o444)
      }
      :link => file_details.make_symlink("notes", path)
      :dangling_link => file_details.make_symlink("other", path)
    })

    ran = run_command("hall out -n 20000000 {division}")
    expect ran.exit_code == 2 and ran.stderr.contains("out/{name}")
    skipping = run_command("hall out -n 20000000 {division} --no-pressure")
    expect skipping.exit_code == 2 and skipping.stderr.lines().last() == ran.stderr.lines().last()
    expect names_in("out") == [name, "notes"].sorted()
    expect saved("out/notes") == "mine"
  })
}

test "a folder that can't be written is a wrong path" with scenarios {
  with_hall(small_hall, () => {
    write_file("out/notes", "")
    set_mode("out", 0o555)
    stderr = "hall-echo: \"out/pressure.csv\": access is denied\n"
    expect run_command("hall out -n 3 --plain") == CommandResult { exit_code: 2, stderr }
  })
}

test "a folder that can be written but not listed is a wrong path" with scenarios {
  stderr = "hall-echo: \"out\": access is denied\n"
  with_hall(small_hall, () => {
    write_file("out/notes", "")
    set_mode("out", 0o333)
    expect run_command("hall out -n 3 --plain") == CommandResult { exit_code: 2, stderr }
  })
}

test "whatever a folder's mode, a run is saved in it, or is refused at once and changes nothing"
    with scenarios {
  (mode, has_locks) = (0o111 * each(0..8), each(true, false))
  options =
    each("", "--plain", "--tile 5x3x2", "--no-pressure", "--worst gap --no-pressure --plain")
  with_earlier_results(() => {
    kill(start_suspended_run(:written))
    set_mode("out", mode)
    set_has_locks(has_locks)

    earlier = files_in_out()
    if mode == 0o777 {
      expect run_command("hall out -n 5 {options}").exit_code == 0
    } else {
      // This would take minutes, so it only passes if it's refused at the start.
      ran = run_command("hall out -n 20000000 {options}")
      expect ran.exit_code == 2 and ran.stdout == "" and ran.stderr.contains("access is denied")
      expect files_in_out() == earlier
    }
  })
}
