// These tests run the real main on a simulated machine. Here are those of the command line, and of
// surveys that are refused. The rest are in main_results.tests, main_works.tests,
// main_warnings.tests and main_saving.tests.
import server/scenarios { CommandResult, remove_file, run_command, write_file }
import ./printouts { Printout }
import ./runs { Entries, plain, pylons_csv, saved_rows, strip, woods_csv, works_csv }

// The machine starts with the plain's survey in the folder "in".
pub fn with_tool(scene: fn()) {
  scenarios.run(main, autostart: false, () => {
    plain.write()
    scene()
  })
}

test "the options change how far one sees through bare trees, and from how high" with scenarios {
  with_tool(() => {
    expect run_command("in out --see-through 8 --eye 40").exit_code == 0
    expect saved_rows("counts.csv").has("Farm,Vale,winter,1,V2")
    expect saved_rows("counts.csv").has("Lodge,Hill,summer,1,H1")
  })
}

test "--eye is only for a home that doesn't give its own" with scenarios {
  entries = Entries {
    ..strip,
    woods: woods_csv(["Hollies,evergreen,6,200 -20; 210 -20; 210 320; 200 320"]),
    homes: "home,east,north,eye\nFarm,100,150,\nBungalow,100,150,1.6\n",
    pylons: pylons_csv(["East,E1,900,150,50"]),
  }

  with_tool(() => {
    expect printouts.read(entries.run("--eye 4"))
      == Printout { ranking: ["1 East 1 65.760 2 2 2 2"] }
  })
}

test "one sees through exactly as much bare wood as --see-through says" with scenarios {
  entries = Entries {
    ..strip,
    woods: woods_csv([
      "Thirty,deciduous,15,270 -20; 300 -20; 300 320; 270 320",
      "Thirty-one,deciduous,15,700 -20; 731 -20; 731 320; 700 320",
    ]),
    homes: "home,east,north,eye\nFarm,500,150,\n",
    pylons: pylons_csv(["West,W1,100,150,50", "East,E1,900,150,50"]),
  }

  with_tool(() => {
    expect printouts.read(entries.run("--see-through 30"))
      == Printout { ranking: ["1 East 1 71.188 1 1 1 1", "2 West 1 109.175 1 1 1 1"] }
  })
}

test "each option may be at either end of its range" with scenarios {
  with_tool(() => {
    options = each("--eye 0.01 --see-through 0", "--eye 1000 --see-through 10000")
    expect run_command("in out {options}").exit_code == 0
  })
}

test "a wrong command line exits with 2" with scenarios {
  with_tool(() => {
    expect run_command(each("in", "in out --eye 0", "in out --see-through -1")).exit_code == 2
  })
}

test "the year is a whole number from 0 to 100" with scenarios {
  with_tool(() => {
    result = run_command("in out --year {each("-1", "101", "2.5", "soon", "")}")
    expect result.exit_code == 2 and result.stdout == "" and result.stderr.contains("--year")
  })
}

test "a faulty survey exits with 1, and saves nothing" with scenarios {
  with_tool(() => {
    write_file("in/homes.csv", "home,east,north\nFarm,,5\n")
    expect run_command("in out")
      == CommandResult { exit_code: 1, stderr: "pylons: homes.csv: line 2: east is blank\n" }
    remove_file("in/woods.csv")
    expect run_command("in out")
      == CommandResult { exit_code: 1, stderr: "pylons: in/woods.csv: no such file or folder\n" }
    expect scenarios.read_file("out/ranking.txt") is none
  })
}

test "an unknown height in the grid, or a height with its unit, exits with 1" with scenarios {
  (entries, message) = each(
    (
      Entries { ..strip, ground: strip.ground.replace("100\n0 0", "100\nNODATA_value -99\n0 -99") },
      "ground.asc: line 7: a height is marked as unknown, and every cell needs one",
    ),
    (
      Entries { ..strip, woods: woods_csv(["Hedge,evergreen,4m,200 0; 200 150; 200 300"]) },
      `woods.csv: line 2: height must be a number of meters from 0.01 to 1000, not "4m"`,
    ),
  )
  with_tool(() => {
    entries.write()
    expect run_command("in out") == CommandResult { exit_code: 1, stderr: "pylons: {message}\n" }
  })
}

test "a works.csv that's faulty or unreadable exits with 1, and saves nothing" with scenarios {
  (path, contents, message) = each(
    (
      "works.csv",
      works_csv(["Est,Swathe,felling,,,,190 -20; 350 -20; 350 320; 190 320"]).into_bytes(),
      "works.csv: line 2: pylons.csv has no route called Est",
    ),
    ("works.csv", List<u8>(), `works.csv: line 1: there's no column headed "route"`),
    ("works.csv", List.filled(1, u8(255)), "in/works.csv: it isn't UTF-8 text"),
    ("works.csv/inner", List<u8>(), "in/works.csv: it's a folder"),
  )
  with_tool(() => {
    write_file("in/{path}", contents)
    expect run_command("in out") == CommandResult { exit_code: 1, stderr: "pylons: {message}\n" }
    expect scenarios.read_file("out/ranking.txt") is none
  })
}

test "a felling with a height, or with growth alone, exits with 1" with scenarios {
  (numbers, message) = each(
    (",0.5,", "a felling must give both growth and mature, or neither"),
    ("1,0.5,10", "height must be blank for a felling"),
  )
  row = "Vale,Coppice,felling,{numbers},300 -20; 330 -20; 330 320; 300 320"
  with_tool(() => {
    write_file("in/works.csv", works_csv([row]))
    expect run_command("in out")
      == CommandResult { exit_code: 1, stderr: "pylons: works.csv: line 2: {message}\n" }
  })
}

table SurveyFile | path: Str       | text: Str {
  ground         | "in/ground.asc" | plain.ground
  woods          | "in/woods.csv"  | plain.woods
  homes          | "in/homes.csv"  | plain.homes
  pylons         | "in/pylons.csv" | plain.pylons
}

test "a damaged file is either still a survey, or refused before anything is saved" (
  file: SurveyFile,
  position: u16,
  new_byte: u8?,
) with scenarios {
  var damaged = copy file.text.bytes
  index = Int(position) % damaged.size
  if new_byte is some(byte) { damaged[index] = byte } else { damaged.truncate(index) }
  with_tool(() => {
    write_file(file.path, damaged)
    result = run_command("in out")
    expect result.exit_code == if scenarios.read_file("out/ranking.txt") is none { 1 } else { 0 }
    expect result.stderr.lines().size == result.exit_code
  })
}
