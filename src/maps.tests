import ./samples { grid, land, pylon }
import ./survey { Route }

// A row of four cells, with a route of two pylons for each name.
fn survey_of(names: [Str]) -> Survey {
  routes = names.map(name => Route {
    name,
    pylons: [pylon("P1", 5.0, 5.0, 40), pylon("P2", 35.0, 5.0, 20)],
  })

  Survey { land: land(grid(4, 10.0, [0.0, 0.0, 0.0, 0.0])), homes: [], routes, eye_height: 2.0 }
}

// Returns what the legend says of each cell's color, for each map of a picture.
fn read_back(picture: Picture) -> List<List<Text>> {
  var labels = Map<Text, Text>()
  for swatch in picture.svg.split_text(`height="14" fill="`).list()[1..] {
    labels[swatch.cut('"').0] = (swatch.cut_text(`"middle">`).1 else "").cut('<').0
  }

  picture.svg.split_text(`"crispEdges">`).list()[1..].map(panel => {
    var cells: List<Text> = List.filled(4, "unpainted")
    for path in panel.cut_text("</g>").0.split_text("<path fill='").list()[1..] {
      for run in path.split('M').list()[1..] {
        start = Int(run[0] - '0')
        end = Int(run[4] - '0')
        for cell in start..end { cells[cell] = labels[path.cut('\'').0] }
      }
    }

    cells
  })
}

fn stem(name: Str) -> Text { file_stem(survey_of([name]), 0) }

test stem {
  "North"             => "1-north"
  "../Route B (Vale)" => "1-route-b-vale"
  "北"                => "1"
}

expect stem("a".repeat(300)).size == 42

test percent {
  0, 1000    => "0%"
  1, 1000    => "under 1%"
  15, 1000   => "2%"
  999, 1000  => "over 99%"
  1000, 1000 => "100%"
}

test "every count falls in the band whose label covers it" {
  most = each(1..40)
  scale = Scale(most, count_colors.size)
  expect scale.band(0) == 0
  for count in 1..=most {
    ends = scale.label(scale.band(count)).split_text(" to ").filter_map(end => end.to_int())
    expect ends[0] <= count <= ends[ends.size - 1]
  }

  colors = List.filled_by(scale.band(most), band => scale.color(band + 1, count_colors))
  expect Set.of(colors).size == colors.size
}

test "a count map colors each cell by its count, in summer and then in winter" {
  picture = count_map(survey_of(["Hill", "Vale"]), 1, [[0, 0, 1, 2], [0, 2, 2, 2]])
  expect picture.file_name == "2-vale-count.svg"
  expect read_back(picture) == [["None", "None", "1", "2"], ["None", "2", "2", "2"]]
  expect picture.svg.contains(each("from 50% of the area", "from 75% of the area"))
}

test "each pylon's map colors a cell by the share of that pylon that shows" {
  seen: List<Viewshed> = [
    [0, 1, 1000, 1001].map(winter => views.View { summer: 0, winter }),
    [1000, 1500, 1501, 2000].map(winter => views.View { summer: 500, winter }),
  ]
  winter = each_pylon_map(survey_of(["Hill"]), 0, seen, :winter)
  expect winter.file_name == "1-hill-each-winter.svg"
  expect read_back(winter) == [
    ["Hidden", "Top ¼ or less", "Top ¼ or less", "Up to ½"],
    ["Up to ½", "Up to ¾", "More than ¾", "More than ¾"],
  ]
  summer = each_pylon_map(survey_of(["Hill"]), 0, seen, :summer)
  expect read_back(summer) == [["Hidden"; 4], ["Top ¼ or less"; 4]]
}

test "a difference map tells fewer from more, and a tie from seeing nothing" {
  counts: List<Counts> = [[[0, 1, 2, 0], [2, 2, 1, 0]], [[0, 1, 0, 1], [1, 2, 2, 2]]]
  picture = difference_map(survey_of(["Hill", "Vale"]), 0, 1, counts)
  expect picture.file_name == "1-hill-vs-2-vale.svg"
  expect read_back(picture) == [
    ["None of either", "As many", "2 more", "1 fewer"],
    ["1 more", "As many", "1 fewer", "2 fewer"],
  ]
  expect picture.svg.contains("Fewer are seen from 50% of the area, and more from 25%")
}

test "every map is of its own route, and every two routes are compared" {
  // A wall in the third cell hides the low pylons on each side of it from the other side.
  sample = Survey {
    ..survey_of([]),
    land: land(grid(4, 10.0, [0.0, 0.0, 50.0, 0.0])),
    routes: [
      Route { name: "A", pylons: [pylon("P", 5.0, 5.0, 9)] },
      Route { name: "B", pylons: [pylon("P", 35.0, 5.0, 9)] },
      Route { name: "C", pylons: [pylon("P", 25.0, 5.0, 9)] },
    ],
  }

  var drawn = Map<Text, List<Text>>()
  draw_all(sample, picture => { drawn[picture.file_name] = read_back(picture)[0] })
  expect drawn.size == 12
  expect drawn["1-a-count.svg"] == ["1", "1", "1", "None"]
  expect drawn["2-b-count.svg"] == ["None", "None", "1", "1"]
  expect drawn["2-b-each-winter.svg"] == ["Hidden", "Hidden", "More than ¾", "More than ¾"]
  expect drawn["1-a-vs-2-b.svg"] == ["1 more", "1 more", "As many", "1 fewer"]
  expect drawn["1-a-vs-3-c.svg"] == ["As many", "As many", "As many", "1 fewer"]
  expect drawn["2-b-vs-3-c.svg"] == ["1 fewer", "1 fewer", "As many", "As many"]
}
