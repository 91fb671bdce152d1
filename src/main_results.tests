// The whole command's ranking, lists and maps: on surveys that were worked by hand, then on
// generated parishes, and last how the lists spell names.
import server/scenarios { CommandResult, run_command }
import ./main { with_tool }
import ./parishes
import ./pictures
import ./printouts { Printout, closing_words }
import ./runs { Entries, hill, plain, pylons_csv, saved, saved_cells, saved_rows, strip, woods_csv }
import ./survey { Route }
import ./views { Season }

test "the ranking is printed, and saved with the lists that it comes from" with scenarios {
  with_tool(() => {
    ranking = """
                                     Homes in  Homes in  Sightings  Sightings
      Place  Route  Pylons   Impact    summer    winter  in summer  in winter
          1  Hill        1    5.612         1         1          1          1
          2  Vale        2  273.262         2         2          3          4

      {closing_words(homes: 2)}

      Please check:
        pylons.csv line 3: V2 is at the same spot as V1
        pylons.csv line 4: Hill has few pylons (1 against 2)

      """
    expect run_command("in out") == CommandResult { stdout: ranking }
    expect saved("ranking.txt") == ranking
    expect saved_rows("counts.csv") == [
      "home,route,season,count,pylons",
      "Farm,Vale,summer,1,V2",
      "Farm,Vale,winter,2,V1; V2",
      "Farm,Hill,summer,1,H1",
      "Farm,Hill,winter,1,H1",
      "Lodge,Vale,summer,2,V1; V2",
      "Lodge,Vale,winter,2,V1; V2",
      "Lodge,Hill,summer,0,",
      "Lodge,Hill,winter,0,",
    ]
    expect saved_rows("sightings.csv")[..4] == [
      "home,route,season,pylon,distance_m,height_m,showing_m,impact_mm",
      "Farm,Vale,summer,V2,1000.00,50.00,27.97,17.062",
      "Farm,Vale,winter,V1,1000.00,20.00,20.00,12.200",
      "Farm,Vale,winter,V2,1000.00,50.00,50.00,30.500",
    ]
  })
}

test "the earth's curve hides more of a pylon the farther away it is" with scenarios {
  entries = Entries {
    ground: "ncols 4\nnrows 1\nxllcorner 0\nyllcorner 0\ncellsize 10000\n0 0 0 0\n",
    woods: woods_csv([]),
    homes: "home,east,north,eye\nFarm,1000,5000,\n",
    pylons: pylons_csv([
      "Ten,A1,11000,5000,40", "Twenty,B1,21000,5000,40", "Thirty,C1,31000,5000,40",
    ]),
  }

  with_tool(() => {
    expect printouts.read(entries.run()) == Printout {
      ranking: ["1 Thirty 1 0.000 0 0 0 0", "2 Twenty 1 1.484 1 1 1 1", "3 Ten 1 4.658 1 1 1 1"],
    }
  })
}

test "a pylon's very tip counts, and one in the garden counts as 610 mm a season" with scenarios {
  entries = Entries {
    ground: "ncols 5\nnrows 1\nxllcenter 1050\nyllcenter 2050\nNODATA_value -9999\ncellsize 100\n"
      + "0 0 20 0 0\n",
    woods: woods_csv([]),
    homes: "home,east,north,eye\nFarm,1050,2050,\n",
    pylons: pylons_csv([
      "Garden,G1,1080,2050,50",
      "Tall,T1,1450,2050,50",
      "Tip,P1,1450,2050,38.42",
      "Short,S1,1450,2050,38",
    ]),
  }

  with_tool(() => {
    expect printouts.read(entries.run()) == Printout {
      ranking: [
        "1 Short 1 0.000 0 0 0 0",
        "2 Tip 1 0.032 1 1 1 1",
        "3 Tall 1 35.350 1 1 1 1",
        "4 Garden 1 1220.000 1 1 1 1",
      ],
    }
  })
}

test "a thin hedge in front of a home hides a pylon, wherever it stands" with scenarios {
  (west, east) = each((9.2, 10.7), (10.2, 11.7))
  hedge = "Hedge,evergreen,4,{west} 400; {east} 400; {east} 600; {west} 600"
  with_tool(() => {
    _ = Entries { ..plain, woods: woods_csv([hedge]) }.run()
    expect saved_rows("counts.csv").has("Farm,Vale,winter,0,")
  })
}

test "an upstairs window counts, though its heading has an invisible character" with scenarios {
  entries = Entries {
    ..hill,
    woods: woods_csv(["Belt,evergreen,6,600 420; 900 420; 900 430; 600 430"]),
    homes: "home,east,north,eye\u{200b},notes\nFarm,100,400,,\nLodge,800,350,4.5,thatched\n",
  }

  with_tool(() => {
    expect printouts.read(entries.run())
      == Printout { ranking: ["1 North 2 357.478 2 2 4 4", "2 South 2 482.966 2 2 4 4"] }
  })
}

test "one cell will do, with a home and a pylon on the same spot" with scenarios {
  entries = Entries {
    ground: "ncols 1\nnrows 1\nxllcorner 0\nyllcorner 0\ncellsize 0.1\n-1000\n",
    woods: woods_csv(["W,evergreen,1000,-1e8 -1e8;1e8 -1e8;0 1e8"]),
    homes: "home,east,north\nH,0.05,0.05\n",
    pylons: pylons_csv(["R,P,0.05,0.05,1000"]),
  }

  with_tool(() => {
    _ = entries.run()
    expect saved_rows("sightings.csv")[1] == "H,R,summer,P,0.00,1000.00,1000.00,610.000"
    expect not saved("1-r-count.svg").contains(each("NaN", "inf"))
  })
}

// Returns a figure such as "12.50" as a number of its last place, which is 1250.
fn units(figure: Str) -> Int {
  figure.replace(".", "").to_int() else panic("it isn't a number")
}

fn hundredths(number: Int) -> Text { "{number / 100}.{(number % 100).zero_pad(2)}" }
fn thousandths(number: Int) -> Text { "{number / 1000}.{(number % 1000).zero_pad(3)}" }

test "the saved lists have just what each home sees, and each count is its list's length" (
  seed: u64,
) with scenarios {
  parish = each(parishes.made_up(seed), parishes.with_works(seed))
  var counts = List<Text>(), sightings = List<Text>()
  for home in parish.homes {
    for route in parish.routes {
      for season in Season.all {
        whose = "{home.name},{route.name},{season.name}"
        var names = List<Text>()
        for pylon in route.pylons {
          view = parishes.as_offered(parish, route).view(home.observer, pylon)
          shown = if season.name == "summer" { view.summer } else { view.winter }
          if shown == 0 { continue }
          from = home.observer.spot
          meters = (pylon.spot.east - from.east).hypot(pylon.spot.north - from.north)
          distance = (meters * 100.0).round().to_int_clamped()
          looks = (610_000 * shown).ceil_div(max(distance, shown))
          lengths = [distance, pylon.height, shown].map(length => hundredths(length)).join(",")
          sightings.push("{whose},{pylon.name},{lengths},{thousandths(looks)}")
          names.push(pylon.name)
        }

        counts.push("{whose},{names.size},{names.join("; ")}")
      }
    }
  }

  with_tool(() => {
    _ = parishes.run(parish)
    expect saved_rows("counts.csv")[1..] == counts
    expect saved_rows("sightings.csv")[1..] == sightings
  })
}

test "every figure of the ranking can be worked out from the saved sightings" (seed: u64)
    with scenarios {
  // A fourth route is a copy of the first, so there's always a tie.
  var parish = each(parishes.made_up(seed), parishes.with_works(seed))
  parish.routes.push(Route { ..parish.routes[0], name: "Twin" })
  with_tool(() => {
    printed = parishes.run(parish)
    lists =
      parish.routes.map(route => saved_cells("sightings.csv").filter(row => row[1] == route.name))
    impacts = lists.map(list => list.sum(row => units(row[7])))
    var expected = List<(Int, Text)>()
    for at, route in parish.routes {
      place = 1 + impacts.count(other => other < impacts[at])
      summer = lists[at].filter(row => row[2] == "summer").map(row => row[0])
      winter = lists[at].filter(row => row[2] == "winter").map(row => row[0])
      totals = "{Set.of(summer).size} {Set.of(winter).size} {summer.size} {winter.size}"
      expected.push(
        (place, "{place} {route.name} {route.pylons.size} {thousandths(impacts[at])} {totals}")
      )
    }

    expect printouts.read(printed).ranking == expected.sorted_by(row => row.0).map(row => row.1)
    expect printed.contains("out of 13.") and saved("ranking.txt") == printed
  })
}

// Returns each saved count of a route, for the homes that are at the centers of the cells.
fn cell_counts(route: Str, season: Season) -> List<Int> {
  saved_cells("counts.csv")
    .filter(row => row[0].starts_with("Cell") and row[1] == route and row[2] == season.name)
    .map(row => units(row[3]))
}

// Returns the legend's words for how much of a pylon the saved list of a cell's home shows.
fn listed_share(sightings: [List<Text>], cell: Int, pylon: Str, season: Season) -> Text {
  row = sightings.first_where(
    row => row[0] == "Cell {cell}" and row[2] == season.name and row[3] == pylon
  ) else return "Hidden"
  share = F64(units(row[6])) / F64(units(row[5]))
  if share <= 0.25 { return "Top ¼ or less" }
  if share <= 0.5 { return "Up to ½" }
  if share <= 0.75 { "Up to ¾" } else { "More than ¾" }
}

fn listed_change(chosen: Int, other: Int) -> Text {
  if chosen < other { return "{other - chosen} fewer" }
  if chosen > other { return "{chosen - other} more" }
  if chosen == 0 { "None of either" } else { "As many" }
}

test "every cell of every saved map agrees with the saved list of a home at its center" (seed: u64)
    with scenarios {
  parish = each(parishes.made_up(seed), parishes.with_works(seed))
  stems = ["1-vale", "2-hill", "3-moor"]
  with_tool(() => {
    _ = parishes.run(parish)
    sightings = saved_cells("sightings.csv")
    for at, route in parish.routes {
      page = pictures.read(saved("{stems[at]}-count.svg"))
      expect page.subtitle.contains("Eyes are {parish.eye_height} m above the ground")
      expect page.subtitle.contains("through up to {parish.land.see_through} m of bare wood")
      expect page.maps.map(map => map.labels) == Season.all.map(season => {
        cell_counts(route.name, season).map(count => if count == 0 { "None" } else { "{count}" })
      })

      for season in Season.all {
        small_maps = pictures.read(saved("{stems[at]}-each-{season.name}.svg")).maps
        expect small_maps.map(map => map.labels) == route.pylons.map(pylon => {
          List.filled_by(12, cell => listed_share(sightings, cell, pylon.name, season))
        })
      }

      for earlier, chosen in parish.routes[..at] {
        differences = pictures.read(saved("{stems[earlier]}-vs-{stems[at]}.svg")).maps
        expect differences.map(map => map.labels) == Season.all.map(season => {
          (first, second) = (cell_counts(chosen.name, season), cell_counts(route.name, season))
          List.filled_by(12, cell => listed_change(first[cell], second[cell]))
        })
      }
    }
  })
}

test "a pylon called E1 is saved as that, and one that a spreadsheet would run or change is marked"
    with scenarios {
  pylons = """
    route,pylon,east,north,height
    E2,E1,300,250,50
    E2,E12,600,150,50
    E2,e5,900,150,50
    Diversion,=1+1,300,20,50
    Diversion,007,600,150,50
    Diversion,1E5,900,150,50
    """
  entries = Entries { ..strip, homes: "home,east,north,eye\nE3,100,150,\n", pylons }
  with_tool(() => {
    expect printouts.read(entries.run()).ranking
      == ["1 Diversion 3 453.974 1 1 3 3", "2 E2 3 471.048 1 1 3 3"]
    expect saved_cells("sightings.csv").filter(row => row[2] == "winter").map(row => row[3])
      == ["E1", "E12", "e5", "'=1+1", "'007", "'1E5"]
    expect saved_rows("counts.csv")[2..4]
      == ["E3,E2,winter,3,E1; E12; e5", "E3,Diversion,summer,3,'=1+1; 007; 1E5"]
  })
}

// Gives one name to a home, a route and a pylon, and returns each way that the lists spell it.
fn saved_spellings(name: Str) -> List<Text> {
  entries = Entries {
    ..strip,
    homes: "home,east,north\n{name},100,150",
    pylons: pylons_csv(["{name},{name},900,150,50"]),
  }

  _ = entries.run()
  counted = saved_cells("counts.csv").flat_map(row => [row[0], row[1], row[4]])
  sighted = saved_cells("sightings.csv").flat_map(row => [row[0], row[1], row[3]])
  Set.of(counted + sighted).keys()
}

test "any name that's a letter and then digits is saved as it was typed" with scenarios {
  letter = each("ABCDEFGHIJKLMNOPQRSTUVWXYZabcdefghijklmnopqrstuvwxyzÉΕ北".char_list())
  name = "{letter}{each("1", "007", "12345678901234567890")}"
  with_tool(() => { expect saved_spellings(name) == [name] })
}

test "a name that a spreadsheet would run or change is marked wherever it's saved" with scenarios {
  name = each("=1+1", "=E1", "+E1+1", "-E1+1", "@E1", "007", "1E5", "1e5", "3-4", "true")
  with_tool(() => { expect saved_spellings(name) == ["'{name}"] })
}
