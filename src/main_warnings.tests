// The warnings that the whole command gives: their order and form, and then each kind, as README.md
// lists them.
import server/scenarios { CommandResult, run_command, write_file }
import ./main { with_tool }
import ./printouts { Printout, closing_words }
import ./runs {
  Entries, hill, plain, pylons_csv, pylons_headings, saved, strip, woods_csv, woods_headings,
  works_csv, works_headings,
}

test "warnings come by file, and then by line" with scenarios {
  entries = Entries {
    ..hill,
    woods: woods_csv(["Bow,evergreen,15,750 300; 950 400; 950 300; 750 400"]),
    homes: "home,east,north,floor\n,,,\nFarm,100,400,1\nLodge,800,350,2\n",
    pylons: pylons_csv(["Spur,X1,500,400,20", "North,N1,200,700,40", "North,N2,200,700,40"]),
  }

  with_tool(() => {
    expect printouts.read(entries.run()) == Printout {
      ranking: ["1 Spur 1 61.000 1 1 1 1", "2 North 2 308.640 1 1 2 2"],
      warnings: [
        "woods.csv line 2: the outline of Bow crosses itself",
        `homes.csv line 1: the column "floor" is ignored`,
        "homes.csv line 4: Lodge is inside Bow",
        "pylons.csv line 2: Spur has few pylons (1 against 2)",
        "pylons.csv line 4: N2 is at the same spot as N1",
      ],
    }
  })
}

test "a warning keeps to one line, and is saved before the list of old maps" with scenarios {
  with_tool(() => {
    write_file("out/old.svg", "")
    write_file("in/pylons.csv", plain.pylons.replace("Hill", "\"Hill\n\u{1b}Top\""))
    printed = run_command("in out").stdout
    expect printed.ends_with("\n  pylons.csv line 4: Hill��Top has few pylons (1 against 2)\n")
    expect saved("ranking.txt")
      == printed
        + "\nThese maps are left from before, and aren't part of these results:\n  old.svg\n"
  })
}

test "outlines that cross themselves or stray far off the grid are pointed out" with scenarios {
  woods = """
    wood,kind,height,outline
    Bow,deciduous,15,310 520; 490 630; 490 520; 310 630
    Just Within,evergreen,10,900 500; 11000 500; 900 600
    Stray,evergreen,10,300 200; 400 260; 400 -10001; 300 260
    """
  with_tool(() => {
    expect printouts.read(Entries { ..hill, woods }.run()) == Printout {
      ranking: ["1 North 2 338.663 2 2 4 4", "2 South 2 421.376 2 2 4 4"],
      warnings: [
        "woods.csv line 2: the outline of Bow crosses itself",
        "woods.csv line 4: the outline of Stray crosses itself",
        "woods.csv line 4: Stray has a corner far off the grid",
      ],
    }
  })
}

test "with no eye column, the unknown columns of homes.csv are pointed out" with scenarios {
  homes = "home,Eye height ,east,north,,notes\nFarm,,100,400,,\nLodge,4.5,800,350,,thatched\n"
  with_tool(() => {
    expect printouts.read(Entries { ..hill, homes }.run()) == Printout {
      ranking: ["1 North 2 426.428 2 2 4 4", "2 South 2 482.966 2 2 4 4"],
      warnings: [
        `homes.csv line 1: the column "Eye height" is ignored`,
        `homes.csv line 1: the column "notes" is ignored`,
      ],
    }
  })
}

test "a home inside a wood is pointed out, but not one in a clearing" with scenarios {
  woods = """
    wood,kind,height,outline
    Ring Wood,deciduous,15,700 250; 900 250; 900 450; 700 450; 700 250; 760 310; 760 390; 840 390; 840 310; 760 310
    Scrub,deciduous,1,50 350; 150 350; 150 450; 50 450
    Firs,evergreen,12,80 380; 200 380; 200 420; 80 420
    """
  with_tool(() => {
    expect printouts.read(Entries { ..hill, woods }.run()) == Printout {
      ranking: ["1 North 2 0.000 0 0 0 0", "2 South 2 12.053 0 1 0 1"],
      warnings: ["homes.csv line 2: Farm is inside Scrub"],
    }
  })
}

test "a misspelled route still ranks, and is pointed out with any other short one" with scenarios {
  pylons = """
    route,pylon,east,north,height
    North,N1,200,700,40
    North,N2,400,700,40
    North,N3,600,700,40
    North,N4,800,700,40
    South,S1,200,100,40
    Suoth,S2,400,100,40
    South,S3,600,100,40
    South,S4,800,100,40
    Cable,C1,50,50,30
    Cable,C2,950,50,30
    """
  with_tool(() => {
    expect printouts.read(Entries { ..hill, pylons }.run()) == Printout {
      ranking: [
        "1 Suoth 1 218.480 2 2 2 2",
        "2 Cable 2 296.708 2 2 4 4",
        "3 South 3 723.638 2 2 6 6",
        "4 North 4 836.134 2 2 8 8",
      ],
      warnings: [
        "pylons.csv line 7: Suoth has few pylons (1 against 4)",
        "pylons.csv line 10: Cable has few pylons (2 against 4)",
      ],
    }
  })
}

test "pylons of one route on the same spot all count, and are pointed out" with scenarios {
  pylons = """
    route,pylon,east,north,height
    North,N1,200,700,40
    South,S1,200,700,40
    North,N2,700,700,40
    North,N1a,200,700,30
    South,S2,700,100,40
    North,N1b,200.0,700.0,40
    South,S3,700,100.5,40
    """
  with_tool(() => {
    expect printouts.read(Entries { ..hill, pylons }.run()) == Printout {
      ranking: ["1 South 3 732.054 2 2 6 6", "2 North 4 822.668 2 2 8 8"],
      warnings: [
        "pylons.csv line 5: N1a is at the same spot as N1",
        "pylons.csv line 7: N1b is at the same spot as N1",
      ],
    }
  })
}

test "works get their own warnings, and change none of the others" with scenarios {
  entries = Entries {
    ..strip,
    woods: woods_csv(["Copse,evergreen,10,50 20; 130 20; 130 60; 50 60"]),
    homes: "home,east,north,eye\nLodge,90,40,\nFarm,100,150,\nHall,110,170,4.5\n",
    works: works_csv([
      "East,Cut,felling,,,,40 10; 140 10; 140 70; 40 70",
      "West,Garden,evergreen,1,0.25,6,80 130; 140 130; 140 190; 80 190",
      "West,Bow,felling,,,,500 10; 600 60; 600 10; 500 60",
    ]),
  }

  with_tool(() => {
    printed = entries.run()
    expect printed == """
                                     Homes in  Homes in  Sightings  Sightings
      Place  Route  Pylons   Impact    summer    winter  in summer  in winter
          1  West        1  153.442         2         2          2          2
          2  East        1  228.066         3         3          3          3

      {closing_words(homes: 3)}

      The ranking, lists and maps are for year 0. Impact as the years pass:
      Route  No works   Year 0   Year 5  Year 15  Year 30
      West    153.442  153.442   77.192    0.000    0.000
      East    153.442  228.066  228.066  228.066  228.066

      Please check:
        homes.csv line 2: Lodge is inside Copse
        works.csv line 3: Garden covers Farm
        works.csv line 4: the outline of Bow crosses itself

      """
  })
}

const hazels = "Hazels,deciduous,15,300 -20; 330 -20; 330 320; 300 320"

test "a felling that leaves a strip of its wood is pointed out, and the strip still counts"
    with scenarios {
  (offered, name): (List<Str>, Str) = each(
    (
      [
        "East,Traced,felling,,,,301 -20; 330 -20; 330 320; 301 320",
        "West,Exact,felling,,,,300 -20; 330 -20; 330 320; 300 320",
      ],
      "Traced",
    ),
    (
      [
        "East,Five Short,felling,,,,305 -30; 340 -30; 340 330; 305 330",
        "East,Six Short,felling,,,,306 -30; 340 -30; 340 330; 306 330",
        "West,Just Past,felling,,,,299 -21; 331 -21; 331 321; 299 321",
        "East,Underplanting,evergreen,1,0,1,301 -20; 330 -20; 330 320; 301 320",
      ],
      "Five Short",
    ),
  )
  entries = Entries { ..strip, woods: woods_csv([hazels]), works: works_csv(offered) }
  with_tool(() => {
    expect printouts.read(entries.run()) == Printout {
      ranking: ["1 East 1 38.125 0 1 0 1", "2 West 1 76.250 1 1 1 1"],
      years: ["East 38.125 38.125 38.125 38.125 38.125", "West 38.125 76.250 76.250 76.250 76.250"],
      warnings: ["works.csv line 2: {name} just misses part of Hazels"],
    }
  })
}

test "each felling that stops just short is judged alone, and names the first wood that it misses"
    with scenarios {
  entries = Entries {
    ..strip,
    woods: woods_csv([
      "Far Copse,evergreen,10,600 200; 700 200; 700 280; 600 280",
      hazels,
      "Hollies,evergreen,4,320 0; 331 0; 331 300; 320 300",
    ]),
    works: works_csv([
      "East,Swathe,felling,,0.5,10,280 120; 328 120; 328 180; 280 180",
      "West,First Half,felling,,,,280 120; 328 120; 328 180; 280 180",
      "West,Second Half,felling,,,,310 120; 350 120; 350 180; 310 180",
    ]),
  }

  with_tool(() => {
    expect printouts.read(entries.run()) == Printout {
      ranking: ["1 East 1 31.492 1 1 1 1", "2 West 1 76.250 1 1 1 1"],
      years: ["East 30.226 31.492 31.492 31.256 31.256", "West 30.226 76.250 76.250 76.250 76.250"],
      warnings: [
        "works.csv line 2: Swathe just misses part of Hazels",
        "works.csv line 3: First Half just misses part of Hazels",
      ],
    }
  })
}

test "ditto marks that swallow a home are pointed out, after that line's other warnings"
    with scenarios {
  entries = Entries {
    ..strip,
    woods: woods_csv([
      "Orchard,deciduous,1,115 140; 125 140; 125 160; 115 160",
      "Garden,deciduous,1,155 140; 165 140; 165 160; 155 160",
    ]),
    homes: """
      home,east,north,eye,notes
      Farm,100,150,,listed
      Barn,120,150,,"
      Mill,140,150,,"
      Lodge,160,150,,
      """,
  }

  with_tool(() => {
    expect printouts.read(entries.run()) == Printout {
      ranking: ["1 East 1 236.890 3 3 3 3", "1 West 1 236.890 3 3 3 3"],
      warnings: [
        "homes.csv line 3: Barn is inside Orchard",
        "homes.csv line 3: a quoted cell may have swallowed a row",
        "homes.csv line 5: Lodge is inside Garden",
      ],
    }
  })
}

test "a comma in one cell and a line break in another get no warning" with scenarios {
  homes = """
    home,east,north,eye,notes
    "1, Mill Lane",100,150,,"listed
    thatched"
    Barn,120,150,,"let, for now"
    """
  entries = Entries { ..strip, homes }
  with_tool(() => {
    expect printouts.read(entries.run())
      == Printout { ranking: ["1 East 1 154.456 2 2 2 2", "1 West 1 154.456 2 2 2 2"] }
  })
}

test "ditto marks that swallow a wood, a pylon or a work are pointed out" with scenarios {
  entries = Entries {
    ..strip,
    woods: """
      wood,kind,height,outline,notes
      Hazels,deciduous,15,300 -20; 330 -20; 330 320; 300 320,"
      Firs,evergreen,20,500 -20; 530 -20; 530 320; 500 320,"
      """,
    pylons: """
      route,pylon,notes,east,north,height
      West,W1,lattice,900,150,50
      East,E1,",800,150,50
      East,E2,",900,150,50
      """,
    works: """
      route,work,kind,height,growth,mature,outline,notes
      East,Traced,felling,,,,301 -20; 330 -20; 330 320; 301 320,"
      West,Exact,felling,,,,300 -20; 330 -20; 330 320; 300 320,"
      """,
  }

  with_tool(() => {
    printout = printouts.read(entries.run())
    expect printout.ranking == ["1 West 1 38.125 0 1 0 1", "1 East 1 38.125 0 1 0 1"]
    expect printout.warnings == [
      "woods.csv line 2: a quoted cell may have swallowed a row",
      "pylons.csv line 3: a quoted cell may have swallowed a row",
      "works.csv line 2: Traced just misses part of Hazels",
      "works.csv line 2: a quoted cell may have swallowed a row",
    ]
  })
}

table Keystroke | typed: Str {
  letter        | "a"
  space         | " "
  quote         | `""`
  comma         | ","
  lf            | "\n"
  cr            | "\r"
}

// A row with notes in two columns that have no headings. With no second note, the first is all that
// the row has, and it's read as an empty one.
data NotedRow { first: [Keystroke; 3], second: [Keystroke; 3]? }

test "in any sheet, just the rows that have a comma and a line break in one cell are pointed out" (
  rows: [NotedRow; 4],
) with scenarios {
  (file, headings, entry) = each(
    ("woods.csv", woods_headings, "W#,evergreen,9,0 0; 9 0; 0 9"),
    ("homes.csv", "home,east,north", "H#,#,0"),
    ("pylons.csv", pylons_headings, "Vale,P#,#,0,50"),
    ("works.csv", works_headings, "Vale,C#,felling,,,,0 0; 9 0; 0 9"),
  )
  var text = "{headings},,\r\n{entry.replace("#", "9")},,\n", expected = List<Text>()
  for index, row in rows {
    notes =
      [some(row.first), row.second].map(note => note?.map(key => "{key.typed}").join("") else "")
    if notes.any(note => note.has(',') and (note.has('\n') or note.has('\r'))) {
      expected.push("{file} line {text.count("\n") + 1}: a quoted cell may have swallowed a row")
    }

    cells = if row.second is none {
      ",".repeat(entry.count(","))
    } else {
      entry.replace("#", "{index}")
    }

    text.add("{cells},\"{notes[0]}\",\"{notes[1]}\"\n")
  }

  with_tool(() => {
    write_file("in/pylons.csv", "route,pylon,east,north,height,\"notes,\nif any\"\nVale,V,0,0,50,")
    write_file("in/{file}", text)
    result = run_command("in out")
    expect result == CommandResult { stdout: saved("ranking.txt") }
    expect printouts.read(result.stdout).warnings == expected
  })
}
