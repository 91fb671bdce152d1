// What the whole command leaves in the results' folder, and says of it: when there are old maps,
// when the disk or the printing fails, and when something else uses the folder meanwhile.
import io
import sim
import server/scenarios { CommandResult, remove_file, run_command, write_file }
import ./main { with_tool }
import ./runs { plain, pylons_csv, result_names, saved, saved_results, saved_rows }

test "a withdrawn route's maps are kept, and pointed out" with scenarios {
  with_tool(() => {
    expect run_command("in out").stderr == ""
    expect run_command("in out").stderr == ""
    write_file("in/pylons.csv", plain.pylons.cut_text("Hill").0)
    names = ["1-vale-vs-2-hill", "2-hill-count", "2-hill-each-summer", "2-hill-each-winter"]
    expect run_command("in out").stderr
      == names
        .map(name => "pylons: {name}.svg is left from before, and isn't part of these results\n")
        .join("")
    expect saved("2-hill-count.svg").contains("Hill: how many")
  })
}

test "the saved ranking disowns a route's old maps, once that route has a new number"
    with scenarios {
  with_tool(() => {
    expect run_command("in out").exit_code == 0
    write_file("in/pylons.csv", pylons_csv(["Hill,H1,1300,500,90"]))
    expect run_command("in out").exit_code == 0
    expect saved("ranking.txt").contains("2-hill-count.svg")
  })
}

type RouteName = vale | hill | moor

// Returns the name of every map that a survey of one or two of those routes could have.
fn possible_maps() -> List<Text> {
  var names = List<Text>()
  for route in RouteName.all {
    for kind in ["count", "each-summer", "each-winter"] {
      names.extend(["1-{route.name}-{kind}.svg", "2-{route.name}-{kind}.svg"])
    }

    for other in RouteName.all { names.push("1-{route.name}-vs-2-{other.name}.svg") }
  }

  names
}

test "however the routes change, the saved ranking names just the maps that aren't its own" (
  surveys: [[RouteName; 2]; 3],
) with scenarios {
  with_tool(() => {
    for turn, [first, second] in surveys {
      pylons = pylons_csv(["{first.name},P1,900,{turn},50", "{second.name},P2,1900,{turn},50"])
      write_file("in/pylons.csv", pylons)
      printed = run_command("in out").stdout
      expect run_command("in fresh{turn}").stdout == printed
      expect saved("ranking.txt").starts_with(printed)
      for name in possible_maps() {
        is_stale = scenarios.read_file("out/{name}") != scenarios.read_file("fresh{turn}/{name}")
        expect saved("ranking.txt").contains(name) == is_stale
      }
    }
  })
}

test "results that can't be saved exit with 3" with scenarios {
  with_tool(() => {
    write_file("taken", "")
    expect run_command("in taken") == CommandResult {
      exit_code: 3,
      stderr: "pylons: the results are incomplete: taken: it isn't a folder\n",
    }
  })
}

test "a run that fails before its ranking is in place calls its results incomplete" with scenarios {
  with_tool(() => {
    scenarios.set_disk_fault(:error_after(21))
    expect run_command("in out") == CommandResult {
      exit_code: 3,
      stderr: "pylons: the results are incomplete: out/ranking.txt: the system reported an error\n",
    }

    scenarios.set_disk_fault(:ok)
    expect saved("ranking.txt")
      == "These results are incomplete, and may be mixed with earlier ones. Run pylons again.\n"
    expect saved_rows("counts.csv").size == 9
  })
}

// The folder takes one sync, and each of the 11 saves takes two. The very last comes after the
// ranking is in place.
test "a run whose last sync fails doesn't call its results incomplete, nor saved" with scenarios {
  with_tool(() => {
    scenarios.set_disk_fault(:error_after(22))
    expect run_command("in out") == CommandResult {
      exit_code: 3,
      stderr: "pylons: the disk didn't confirm that the ranking was saved: out/ranking.txt: the system reported an error\n",
    }

    scenarios.set_disk_fault(:ok)
    expect saved("ranking.txt").contains("Place")
  })
}

// Runs the command with nowhere to print to.
fn run_unprinted(arguments: Str) -> CommandResult {
  process = scenarios.start_command(arguments)
  process.close_output()
  exit_code = process.wait_for_exit(1h) else panic("it didn't end")
  CommandResult { exit_code, stderr: process.stderr() }
}

test "a run that can't print its ranking exits with 3, and says that its results are saved"
    with scenarios {
  with_tool(() => {
    result = run_unprinted("in out")
    expect result == CommandResult {
      exit_code: 3,
      stderr: "pylons: the results are saved, but the ranking couldn't be printed: standard output: it's closed\n",
    }

    expect saved("ranking.txt") == run_command("in elsewhere").stdout
  })
}

test "a run that's cut short never leaves a ranking beside another run's maps or lists"
    with scenarios {
  with_tool(() => {
    expect run_command("in out --eye 40").exit_code == 0
    new_results = saved_results()
    expect run_command("in out").exit_code == 0
    old_results = saved_results()
    exit_code = simulate(() => run_command("in out --eye 40").exit_code)
    left = saved_results()
    if exit_code == 0 { expect left == new_results }
    if saved("ranking.txt").contains("Place") {
      expect left == new_results or left == old_results
    } else {
      expect saved("ranking.txt").starts_with("These results are incomplete")
    }
  })
}

test "whatever fails, what's said of the results is true of the folder" with scenarios {
  with_tool(() => {
    expect run_command("in out --eye 40").exit_code == 0
    wanted = saved_results()
    expect run_command("in out").exit_code == 0
    result = simulate(() => run_command("in out --eye 40"))
    is_all_saved = saved_results() == wanted
    if result.stderr.contains("incomplete") { expect not is_all_saved }
    if result.exit_code == 0 or result.stderr.contains("are saved") { expect is_all_saved }
    if not result.stderr.is_empty() {
      is_unread = result.stderr.starts_with("pylons: in/")
      expect result.exit_code == if is_unread { 1 } else { 3 }
    }

    if result.exit_code == 0 { expect result.stdout == saved("ranking.txt") }
  })
}

test "two runs into one folder don't mix their results" with scenarios {
  with_tool(() => { scenarios.check_concurrent("in out", "in out --eye 40") })
}

// Returns the name and the text of each file in a folder, or none if there's no such folder.
fn files_in(folder: Path) -> List<(Text, Text)>? {
  scenarios.main_host().run_function(() => {
    if not io.exists(folder) { return none }
    io.list_names(folder).map(name => (name, io.read_text("{folder}/{name}")))
  })
}

type Successor = nothing | empty_folder | other_results

// Returns what the results' folder had, and then what's in its place.
fn replace_folder(
  is_kept: Bool,
  successor: Successor,
) -> (List<(Text, Text)>?, List<(Text, Text)>?) {
  before = files_in("out")
  scenarios.main_host().run_function(() => {
    if is_kept { io.rename("out", "old") } else { io.remove_tree("out") }
    if successor is not :nothing { io.make_folders("out") }
  })

  if successor is :other_results {
    for name in result_names { write_file("out/{name}", "another run's") }
  }

  (before, files_in("out"))
}

test "whenever its folder is replaced, a run keeps to one folder, and says what's true"
    with scenarios {
  last = 200
  operation = each(1..=last)
  (is_kept, successor) = (each(false, true), each(Successor.all))
  with_tool(() => {
    scenarios.main_host().run_function(() => io.make_folders("out"))
    (result, replaced) = sim.pause_at_file_operation(
      operation,
      1m,
      () => run_command("in out"),
      _ => replace_folder(is_kept, successor),
    )

    if operation == last { expect replaced is none }  // So no operation was left out.
    (before, after) = replaced else return
    (ours, moved) = (run_command("in alone"), files_in("old"))
    if result.exit_code == 0 {
      // It hadn't begun to save.
      expect result == ours
      expect files_in("out") == files_in("alone") and (moved?.size else 0) == 0
    } else if result.stderr.contains("no such file or folder") {
      // The folder went before it could be opened.
      expect result.exit_code == 3 and before?.size == 0 and files_in("out") is none
    } else {
      expect files_in("out") == after
      expect result == CommandResult {
        exit_code: 3,
        stderr: "pylons: out was moved, removed or replaced during the run, so the results aren't there\n",
      }
    }
  })
}

test "a run whose folder is emptied while it draws doesn't succeed" with scenarios {
  with_tool(() => {
    (result, _) = sim.pause_at_file_operation(
      60,
      1m,
      () => run_command("in out"),
      _ => {
        expect scenarios.read_file("out/1-vale-count.svg") is not none
        expect scenarios.read_file("out/1-vale-vs-2-hill.svg") is none
        for name in result_names { remove_file("out/{name}") }
      },
    )

    expect result == CommandResult {
      exit_code: 3,
      stderr: "pylons: the results are incomplete: out/1-vale-count.svg: no such file or folder\n",
    }
  })
}
