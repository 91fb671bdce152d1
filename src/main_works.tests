// What works.csv does to the whole command's results: with no works, then with felling, planting
// and regrowth, and last on generated parishes.
import server/scenarios { run_command, write_file }
import ./main { with_tool }
import ./parishes
import ./printouts { Printout, closing_words }
import ./runs { Entries, pylons_csv, saved, saved_results, saved_rows, strip, woods_csv, works_csv }
import ./survey { Survey }
import ./works { Job, Regrowth }

test "with no works, the year changes nothing that's printed or saved" with scenarios {
  with_tool(() => {
    printed = run_command("in out")
    before = saved_results()
    expect not before.any(text => text.lower_ascii().contains("year"))
    if each(false, true) {
      write_file("in/works.csv", works_csv([each("", ",,,,,,\n")]))
    }

    expect run_command("in out --year {each(0, 100)}") == printed
    expect saved_results() == before
  })
}

test "a works.csv with no rows adds no table" with scenarios {
  entries = Entries {
    ..strip,
    woods: woods_csv(["Firs,evergreen,15,200 -20; 400 -20; 400 320; 200 320"]),
  }

  with_tool(() => {
    printed = entries.run("--year 100")
    expect printed == """
                                    Homes in  Homes in  Sightings  Sightings
      Place  Route  Pylons  Impact    summer    winter  in summer  in winter
          1  East        1   0.000         0         0          0          0
          1  West        1   0.000         0         0          0          0

      {closing_words(homes: 1)}

      """
  })
}

test "a swathe through a wood opens a view of its own route only" with scenarios {
  entries = Entries {
    ..strip,
    woods: woods_csv(["Firs,evergreen,15,200 -20; 400 -20; 400 320; 200 320"]),
    works: works_csv(["East,Swathe,felling,,,,190 100; 350 100; 350 200; 190 200"]),
  }

  with_tool(() => {
    printed = entries.run()
    expect printed == """
                                    Homes in  Homes in  Sightings  Sightings
      Place  Route  Pylons  Impact    summer    winter  in summer  in winter
          1  West        1   0.000         0         0          0          0
          2  East        1   8.374         1         1          1          1

      {closing_words(homes: 1)}

      The ranking, lists and maps are for year 0. Impact as the years pass:
      Route  No works  Year 0  Year 5  Year 15  Year 30
      West      0.000   0.000   0.000    0.000    0.000
      East      0.000   8.374   8.374    8.374    8.374

      """
  })
}

test "the ranking is for year 0 unless another is asked for" with scenarios {
  entries = Entries {
    ..strip,
    pylons: pylons_csv(["Near,N1,700,150,50", "Far,F1,900,150,50"]),
    works: works_csv(["Near,Belt,evergreen,1,0.4,9,200 -20; 220 -20; 220 320; 200 320"]),
  }

  with_tool(() => {
    printed = entries.run()
    expect printed == """
                                     Homes in  Homes in  Sightings  Sightings
      Place  Route  Pylons   Impact    summer    winter  in summer  in winter
          1  Far         1   76.250         1         1          1          1
          2  Near        1  101.668         1         1          1          1

      {closing_words(homes: 1)}

      The ranking, lists and maps are for year 0. Impact as the years pass:
      Route  No works   Year 0  Year 5  Year 15  Year 30
      Far      76.250   76.250  76.250   76.250   76.250
      Near    101.668  101.668  81.294   32.494    8.094

      """
  })
}

test "a route can come first once its screen has grown" with scenarios {
  entries = Entries {
    ..strip,
    pylons: pylons_csv(["Near,N1,700,150,50", "Far,F1,900,150,50"]),
    works: works_csv(["Near,Belt,evergreen,1,0.4,9,200 -20; 220 -20; 220 320; 200 320"]),
  }

  with_tool(() => {
    printed = entries.run("--year 12")
    expect printed == """
                                    Homes in  Homes in  Sightings  Sightings
      Place  Route  Pylons  Impact    summer    winter  in summer  in winter
          1  Near        1  47.134         1         1          1          1
          2  Far         1  76.250         1         1          1          1

      {closing_words(homes: 1)}

      The ranking, lists and maps are for year 12. Impact as the years pass:
      Route  No works   Year 0  Year 5  Year 15  Year 30
      Near    101.668  101.668  81.294   32.494    8.094
      Far      76.250   76.250  76.250   76.250   76.250

      """
  })
}

test "bare planting adds its depth to what overlapping fellings leave" with scenarios {
  entries = Entries {
    ..strip,
    woods: woods_csv(["Oaks,deciduous,20,300 -20; 400 -20; 400 320; 300 320"]),
    works: works_csv([
      "East,Cut,felling,,,,290 -20; 340 -20; 340 320; 290 320",
      "East,Second cut,felling,,,,320 -20; 370 -20; 370 320; 320 320",
      "East,Birches,deciduous,2,1,20,450 -20; 480 -20; 480 320; 450 320",
    ]),
  }

  with_tool(() => {
    printed = entries.run("--year 30")
    expect printed == """
                                    Homes in  Homes in  Sightings  Sightings
      Place  Route  Pylons  Impact    summer    winter  in summer  in winter
          1  West        1   0.000         0         0          0          0
          2  East        1   6.550         0         1          0          1

      {closing_words(homes: 1)}

      The ranking, lists and maps are for year 30. Impact as the years pass:
      Route  No works  Year 0  Year 5  Year 15  Year 30
      West      0.000   0.000   0.000    0.000    0.000
      East      0.000  36.227  27.984   11.499    6.550

      """
  })
}

test "a wood can be felled whole and replanted" with scenarios {
  entries = Entries {
    ..strip,
    woods: woods_csv(["Firs,evergreen,15,210 40; 330 10; 305 290; 190 260"]),
    works: works_csv([
      "WEST,Saplings,evergreen,0.5,0.5,15,210 40; 330 10; 305 290; 190 260",
      "West,Clear fell,felling,,,,210 40; 330 10; 305 290; 190 260",
      "east,Clear fell,felling,,,,210 40; 330 10; 305 290; 190 260",
    ]),
  }

  with_tool(() => {
    printed = entries.run("--year 5")
    expect printed == """
                                    Homes in  Homes in  Sightings  Sightings
      Place  Route  Pylons  Impact    summer    winter  in summer  in winter
          1  West        1  56.670         1         1          1          1
          2  East        1  76.250         1         1          1          1

      {closing_words(homes: 1)}

      The ranking, lists and maps are for year 5. Impact as the years pass:
      Route  No works  Year 0  Year 5  Year 15  Year 30
      West      0.000  76.250  56.670    0.000    0.000
      East      0.000  76.250  76.250   76.250   76.250

      """
  })
}

test "a felling that grows back starts as one that doesn't, and then counts for less"
    with scenarios {
  entries = Entries {
    ..strip,
    woods: woods_csv(["Hazels,deciduous,15,300 -20; 330 -20; 330 320; 300 320"]),
    works: works_csv([
      "East,Coppice,felling,,0.5,10,300 -20; 330 -20; 330 320; 300 320",
      "West,Grubbed,felling,,,,300 -20; 330 -20; 330 320; 300 320",
    ]),
  }

  with_tool(() => {
    expect printouts.read(entries.run()) == Printout {
      ranking: ["1 East 1 76.250 1 1 1 1", "1 West 1 76.250 1 1 1 1"],
      years: ["East 38.125 76.250 72.263 57.013 49.388", "West 38.125 76.250 76.250 76.250 76.250"],
    }
  })
}

test "a swathe grows back only where its woods stood, each as its own kind" with scenarios {
  entries = Entries {
    ..strip,
    woods: woods_csv([
      "Oaks,deciduous,20,300 -20; 330 -20; 330 320; 300 320",
      "Hollies,evergreen,12,500 -20; 520 -20; 520 320; 500 320",
    ]),
    works: works_csv(["East,Swathe,felling,,0.5,9,50 100; 700 100; 700 200; 50 200"]),
  }

  with_tool(() => {
    expect printouts.read(entries.run("--year 12")) == Printout {
      ranking: ["1 West 1 21.030 0 1 0 1", "2 East 1 53.643 1 1 1 1"],
      years: ["West 21.030 21.030 21.030 21.030 21.030", "East 21.030 76.250 69.656 46.781 39.918"],
    }
  })
}

test "of overlapping fellings, the one that's lowest in each year counts" with scenarios {
  entries = Entries {
    ..strip,
    woods: woods_csv(["Yews,evergreen,15,300 -20; 340 -20; 340 320; 300 320"]),
    works: works_csv([
      "East,Quick,felling,,1,4,280 -20; 360 -20; 360 320; 280 320",
      "East,Slow,felling,,0.4,12,290 -20; 350 -20; 350 320; 290 320",
      "West,Coppice,felling,,1,10,280 -20; 360 -20; 360 320; 280 320",
      "West,Track,felling,,,,290 -20; 320 -20; 320 320; 290 320",
    ]),
  }

  with_tool(() => {
    expect printouts.read(entries.run("--year 15")) == Printout {
      ranking: ["1 West 1 27.176 1 1 1 1", "2 East 1 59.126 1 1 1 1"],
      years: ["West 0.000 76.250 54.900 27.176 27.176", "East 0.000 76.250 71.326 59.126 59.126"],
    }
  })
}

test "bare regrowth adds its depth to the rest of its wood, unless its growth is 0" with scenarios {
  entries = Entries {
    ..strip,
    woods: woods_csv(["Oaks,deciduous,20,300 -20; 380 -20; 380 320; 300 320"]),
    works: works_csv([
      "East,Coppice,felling,,1,8,340 -20; 400 -20; 400 320; 340 320",
      "West,Grubbed,felling,,0,8,340 -20; 400 -20; 400 320; 340 320",
    ]),
  }

  with_tool(() => {
    expect printouts.read(entries.run("--year 30")) == Printout {
      ranking: ["1 East 1 21.267 0 1 0 1", "2 West 1 38.125 0 1 0 1"],
      years: ["East 0.000 38.125 28.587 21.267 21.267", "West 0.000 38.125 38.125 38.125 38.125"],
    }
  })
}

test "planting grows among the trees that come back" with scenarios {
  entries = Entries {
    ..strip,
    woods: woods_csv(["Hazels,deciduous,15,300 -20; 330 -20; 330 320; 300 320"]),
    works: works_csv([
      "East,Coppice,felling,,1,10,290 -20; 340 -20; 340 320; 290 320",
      "East,Hollies,evergreen,1,0.2,6,300 -20; 330 -20; 330 320; 300 320",
      "West,Coppice,felling,,1,10,290 -20; 340 -20; 340 320; 290 320",
      "West,Birches,deciduous,1,0.5,12,300 -20; 330 -20; 330 320; 300 320",
    ]),
  }

  with_tool(() => {
    expect printouts.read(entries.run("--year 5")) == Printout {
      ranking: ["1 East 1 62.176 1 1 1 1", "2 West 1 64.638 1 1 1 1"],
      years: ["East 38.125 76.250 62.176 40.826 34.726", "West 38.125 76.250 64.638 49.388 43.288"],
    }
  })
}

test "a felling whose mature is above its wood's height never beats no works" with scenarios {
  entries = Entries {
    ..strip,
    woods: woods_csv(["Hazels,deciduous,10,300 -20; 330 -20; 330 320; 300 320"]),
    works: works_csv(["East,Coppice,felling,,10,40,300 -20; 330 -20; 330 320; 300 320"]),
  }

  with_tool(() => {
    expect printouts.read(entries.run()).years.last() == "East 49.388 76.250 49.388 49.388 49.388"
  })
}

// Returns the Hill route's figures, lists and own maps. Its place is left out.
fn all_about_hill(parish: Survey) -> List<Text> {
  Printout { ranking, years, .. } = printouts.read(parishes.run(parish))
  figures = (ranking + years).filter_map(row => { "{try row.cut_text("Hill ").1}" })
  lists =
    (saved_rows("counts.csv") + saved_rows("sightings.csv")).filter(row => row.contains(",Hill,"))
  figures + lists + ["count", "each-summer", "each-winter"].map(kind => saved("2-hill-{kind}.svg"))
}

test "other routes' works never change a route's figures, lists or own maps" (seed: u64)
    with scenarios {
  parish = parishes.with_works(seed)
  var other = parishes.with_works(seed +% 1), changed = copy parish
  for route in [0, 2] { changed.routes[route].works = other.routes[route].works }
  with_tool(() => { expect all_about_hill(changed) == all_about_hill(parish) })
}

fn split_rows(rows: [Text]) -> List<List<Text>> {
  rows.map(row => row.words().map(word => "{word}"))
}

test "each figure in the table of years is the impact that a run for it gives" (seed: u64)
    with scenarios {
  parish = parishes.with_works(seed)
  variants = [parishes.made_up(seed)] + [0, 5, 15, 30].map(year => Survey { ..parish, year })
  with_tool(() => {
    printout = printouts.read(parishes.run(parish))
    years = split_rows(printout.years)
    expect years.map(row => row[0]) == split_rows(printout.ranking).map(row => row[1])
    expect years.size == parish.routes.size
    for column, one in variants {
      ranking = split_rows(printouts.read(parishes.run(one)).ranking)
      expect Map.of(years, row => (row[0], row[column + 1]))
        == Map.of(ranking, row => (row[1], row[3]))
    }
  })
}

test "in year 0, regrowth changes nothing in the ranking or the lists" (seed: u64) with scenarios {
  var parish = Survey { ..parishes.with_works(seed), year: 0 }
  var results = List<List<Text>>()
  with_tool(() => {
    for job in [Job.felling(none), :felling(Regrowth { growth: 10.0, mature: 30.0 })] {
      for edit work in parish.routes[0].works { work.job = job }
      ranking = parishes.run(parish).cut_text("Impact as the years pass").0
      results.push([ranking, saved("counts.csv"), saved("sightings.csv")])
    }

    expect results[0] == results[1]
  })
}
