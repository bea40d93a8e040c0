// A run removes the drafts that killed runs left behind, and no other file.
import file_details
import io
import sim
import server/scenarios { CommandResult, main_host, read_file, run_command, write_file }
import ./halls { small_hall, walls_that_absorb }
import ./tool {
  absorption_warning, check_out_matches, count_pressure_drafts, kill, names_in, result_names,
  results_in, saved, set_has_locks, start_suspended_run, with_earlier_results, with_hall,
}

// Each name is like a leftover's in some of its parts, but never in all.
fn any_other_name() -> Text {
  parts: List<(List<Text>, List<Text>)> = [
    (["."], ["", "..", "a."]),
    (result_names, ["other.txt", "pressure", "pressure.csv.old", "old.field.npy", "Field.npy"]),
    (
      [".0123456789abcdef"],
      ["", ".old", ".0123456789abcd", ".0123456789abcdeg", "0123456789abcdef"],
    ),
    (["", "-2"], ["-", "-old", "-2-2", ".2", "0"]),
    ([".saving~"], ["", ".saving", ".saving~.txt", ".tmp"]),
  ]

  odd_part = Sim.below(parts.size)
  var name = ""
  for at, (alike, unlike) in parts {
    name.add(sim.one_of(if at == odd_part or Sim.below(8) == 0 { unlike } else { alike }))
  }

  name
}

test "--no-pressure removes the draft of pressure.csv that a killed run left" with scenarios {
  with_earlier_results(() => {
    kill(start_suspended_run(:written))

    expect run_command("hall out -n 3 --no-pressure").exit_code == 0
    check_out_matches("last", "--no-pressure")
  })
}

test "a full run clears the leftovers of two killed runs that overlapped" with scenarios {
  with_earlier_results(() => {
    for running in List.filled_by(2, _ => start_suspended_run(:made)) { kill(running) }
    expect run_command("hall out -n 3").exit_code == 0
    check_out_matches("last")
  })
}

test "any run clears the drafts of just the runs that were killed" with scenarios {
  option = each("", "--no-pressure")
  is_killed = [each(true, false), each(true, false), each(true, false)]
  with_earlier_results(() => {
    runs = List.filled_by(3, _ => start_suspended_run(:made))
    for at, running in runs {
      if is_killed[at] { kill(running) }
    }

    expect run_command("hall out -n 3 {option}").exit_code == 0
    expect count_pressure_drafts(:made) == is_killed.count(killed => not killed)

    for at, running in runs {
      if is_killed[at] { continue }
      running.signal(:cont)
      expect running.wait_for_exit(60s) == 0
      expect results_in("out") == results_in("next")
    }

    expect names_in("out").all(name => result_names.has(name))
  })
}

test "--no-pressure leaves a running run's drafts, even on a disk with no locks" with scenarios {
  has_locks = each(true, false)
  with_earlier_results(() => {
    set_has_locks(has_locks)
    running = start_suspended_run(:written)
    expect run_command("hall out -n 3 --no-pressure").exit_code == 0

    running.signal(:cont)
    expect running.wait_for_exit(60s) == 0
    check_out_matches("next")
  })
}

test "--no-pressure leaves a file that looks like another program's leftover" with scenarios {
  box = "size 1.5 1 1\ncell 0.25\nsource 0.25 0.25 0.25\nseat a 1.25 0.75 0.5\n"
  duct = "size 10 0.25 0.25\ncell 0.25\nsource 2 0 0\nseat a 5 0 0\n"
    + "wall left 0\nwall back 0.9\nblock 9 0 0 10 0.25 0.25 0.901\nwall front 0.95\n"
  other = "out/.other.txt.0123456789abcdef.saving~"
  stderr = "hall-echo: 1 seat has no gap figure, and more --steps may give it\n"
  stdout = """
    seat  first_ms  first_db  gap_ms  echo_ms  echo_db  c80_db
    a          6.1      14.4       -        -        -       -

    """
  with_hall(box + walls_that_absorb("0.5"), () => {
    write_file(other, duct)
    expect run_command("hall out --steps 80 --worst gap --no-pressure")
      == CommandResult { stdout, stderr }
    expect run_command("{other} second --steps 300 --arrivals 2") == CommandResult {
      stdout: "a    11.5 ms  35.1 dB    34.3 ms  25.9 dB\n",
      stderr: absorption_warning("{other}:7"),
    }
  })
}

test "no run removes or changes any other file, whatever it's called" (_run: u32) with scenarios {
  others = List.filled_by(30, _ => any_other_name()).filter(name => not result_names.has(name))
  options = sim.one_of(["--no-pressure", "--no-pressure --plain", "", "--plain"])
  with_hall(small_hall, () => {
    for name in others { write_file("out/{name}", name) }
    expect run_command("hall out -n 1 {options}").exit_code == 0
    for name in others { expect read_file("out/{name}") == name }
  })
}

test "no run removes a folder or a link that's named like a leftover" with scenarios {
  option = each("", "--no-pressure")
  (folder, link) = (".field.npy.0123456789abcdef.saving~", ".pressure.csv.0123456789abcdef.saving~")
  with_hall(small_hall, () => {
    write_file("out/notes", "mine")
    main_host().run_function(() => {
      io.make_folders("out/{folder}")
      file_details.make_symlink("notes", "out/{link}")
    })

    expect run_command("hall out -n 1 {option}").exit_code == 0
    names = names_in("out")
    expect names.has(folder) and names.has(link) and saved("out/notes") == "mine"
  })
}
