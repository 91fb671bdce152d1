import ./pictures { Mark }
import ./plots { Outline }
import ./samples { Place, felling, grid, land, planting, pylon, wood_of }
import ./survey { Home, Route }
import ./works { Regrowth }

// A row of four cells, with a route of two pylons for each name.
fn survey_of(names: [Str]) -> Survey {
  routes = names.map(name => Route {
    name,
    pylons: [pylon("P1", 5.0, 5.0, 40), pylon("P2", 35.0, 5.0, 20)],
  })

  Survey { land: land(grid(4, 10.0, [0.0, 0.0, 0.0, 0.0])), homes: [], routes, eye_height: 2.0 }
}

// Returns what the legend says of each cell's color, for each map of a picture.
fn read_back(picture: Picture) -> List<List<Text>> {
  pictures.read(picture.svg).maps.map(map => map.labels)
}

// Returns the title of each map of a picture, with the note that's under it.
fn captions(picture: Picture) -> List<Text> {
  pictures.read(picture.svg).maps.map(map => "{map.title}: {map.note}")
}

fn stem(name: Str) -> Text { file_stem(survey_of([name]), 0) }

test stem {
  "North"             => "1-north"
  "../Route B (Vale)" => "1-route-b-vale"
  "北"                => "1"
}

expect stem("a".repeat(300)).size == 42

test percent {
  0, 1000    => "0%"
  1, 1000    => "under 1%"
  10, 1000   => "1%"
  15, 1000   => "2%"
  990, 1000  => "99%"
  999, 1000  => "over 99%"
  1000, 1000 => "100%"
}

test "every count falls in the band whose label covers it" {
  most = each(1..40)
  scale = Scale(most, count_colors.size)
  expect scale.band(0) == 0
  for count in 1..=most {
    ends = scale.label(scale.band(count)).split_text(" to ").filter_map(end => end.to_int())
    expect ends[0] <= count <= ends[ends.size - 1]
  }

  colors = List.filled_by(scale.band(most), band => scale.color(band + 1, count_colors))
  expect Set.of(colors).size == colors.size
}

test "a count map colors each cell by its count, in summer and then in winter" {
  picture = count_map(survey_of(["Hill", "Vale"]), 1, [[0, 0, 1, 2], [0, 2, 2, 2]])
  expect picture.file_name == "2-vale-count.svg"
  expect read_back(picture) == [["None", "None", "1", "2"], ["None", "2", "2", "2"]]
  expect captions(picture) == [
    "Summer, with trees in leaf: Some of the route is seen from 50% of the area",
    "Winter, with bare trees: Some of the route is seen from 75% of the area",
  ]
  page = pictures.read(picture.svg)
  expect page.title == "Vale: how many pylons can be seen"
  expect page.subtitle
    == "The route has 2 pylons. Eyes are 2 m above the ground, and see through up to 50 m of bare wood."
}

test "each pylon's map colors a cell by the share of that pylon that shows" {
  seen: List<Viewshed> = [
    [0, 1, 1000, 1001].map(winter => views.View { summer: 0, winter }),
    [1000, 1500, 1501, 2000].map(winter => views.View { summer: 500, winter }),
  ]
  winter = each_pylon_map(survey_of(["Hill"]), 0, seen, :winter)
  expect winter.file_name == "1-hill-each-winter.svg"
  expect read_back(winter) == [
    ["Hidden", "Top ¼ or less", "Top ¼ or less", "Up to ½"],
    ["Up to ½", "Up to ¾", "More than ¾", "More than ¾"],
  ]
  summer = each_pylon_map(survey_of(["Hill"]), 0, seen, :summer)
  expect read_back(summer) == [["Hidden"; 4], ["Top ¼ or less"; 4]]
  expect captions(summer)
    == ["P1, 40 m tall: Seen from 0% of the area", "P2, 20 m tall: Seen from 100% of the area"]
  expect pictures.read(summer.svg).title == "Hill: how much of each pylon can be seen"
  expect pictures.read(summer.svg).subtitle.starts_with("Summer, with trees in leaf. Eyes are 2 m")
  expect pictures.read(winter.svg).subtitle.starts_with("Winter, with bare trees. Eyes are 2 m")
}

test "a difference map tells fewer from more, and a tie from seeing nothing" {
  counts: List<Counts> = [[[0, 1, 2, 0], [2, 2, 1, 0]], [[0, 1, 0, 1], [1, 2, 2, 2]]]
  picture = difference_map(survey_of(["Hill", "Vale"]), 0, 1, counts)
  expect picture.file_name == "1-hill-vs-2-vale.svg"
  expect read_back(picture) == [
    ["None of either", "As many", "2 more", "1 fewer"],
    ["1 more", "As many", "1 fewer", "2 fewer"],
  ]
  expect captions(picture) == [
    "Summer, with trees in leaf: Fewer are seen from 25% of the area, and more from 25%",
    "Winter, with bare trees: Fewer are seen from 50% of the area, and more from 25%",
  ]
}

// Returns the red, green and blue of a color such as "#2f74b5".
fn channels(color: Str) -> List<Int> {
  [1, 3, 5].map(at => color[at..at + 2].parse_digits(16) else panic("it isn't a color"))
}

fn hue(color: Str) -> Text {
  [red, green, blue] = channels(color) else panic("a color has three channels")
  if blue > green > red + 20 { "blue" } else if red > green > blue + 20 { "orange" } else { "gray" }
}

// The Hill route has seven pylons in the west, and the Vale route has two in the east.
fn unequal_routes() -> Survey {
  Survey {
    ..survey_of([]),
    routes: [
      Route { name: "Hill", pylons: List.filled_by(7, at => pylon("H{at}", F64(at), 5.0, 40)) },
      Route { name: "Vale", pylons: [pylon("V0", 30.0, 2.0, 40), pylon("V1", 35.0, 10.0, 40)] },
    ],
  }
}

test "a difference map's words give each color to the route that shows fewer pylons there" {
  counts: List<Counts> = [[[0, 1, 7, 2]; 2], [[2, 2, 0, 2]; 2]]
  page = pictures.read(difference_map(unequal_routes(), 0, 1, counts).svg)
  expect page.title == "Hill in place of Vale: the change in how many pylons can be seen"
  expect page.subtitle.starts_with("Blue ground is better off with Hill, and orange with Vale. ")
  expect page.maps[0].colors.map(color => hue(color)) == ["blue", "blue", "orange", "gray"]
  expect page.legend.map((color, label) => "{hue(color)}: {label}") == [
    "blue: 7 fewer",
    "blue: 4 to 6 fewer",
    "blue: 1 to 3 fewer",
    "gray: As many",
    "orange: 1 to 3 more",
    "orange: 4 to 6 more",
    "orange: 7 more",
    "gray: None of either",
  ]
}

fn pages_of(sample: Survey) -> Map<Text, pictures.ReadPage> {
  var drawn = Map<Text, pictures.ReadPage>()
  draw_all(sample, picture => { drawn[picture.file_name] = pictures.read(picture.svg) })
  drawn
}

test "darker means more, and a color means the same on every route's map" {
  drawn = pages_of(unequal_routes())
  expect drawn["2-vale-count.svg"].legend == drawn["1-hill-count.svg"].legend
  expect drawn["2-vale-count.svg"].legend.values() == ["None", "1 to 2", "3 to 4", "5 to 6", "7"]
  differences = drawn["1-hill-vs-2-vale.svg"].legend.keys()
  colors = each(
    drawn["1-hill-count.svg"].legend.keys(),
    drawn["1-hill-each-summer.svg"].legend.keys(),
    differences[..3].reversed(),
    copy differences[4..7],
  )
  expect colors.map(color => -channels(color).sum()).is_sorted()
}

test "each map marks the pylons that it's about, where they stand" {
  drawn = pages_of(unequal_routes())

  // The countryside is 40 m wide, on 432 pixels for a small map and 660 for a large one.
  expect drawn["2-vale-each-{each(Season.all).name}.svg"].maps.map(map => map.pylons)
    == [[Mark { name: "V0", x: 324.0, y: 86.4 }], [Mark { name: "V1", x: 378.0, y: 0.0 }]]
  vale: List<Mark> = [
    Mark { name: "V0", x: 495.0, y: 132.0 },
    Mark { name: "V1", x: 577.5, y: 0.0 },
  ]
  hill = List.filled_by(7, at => Mark { name: "H{at}", x: F64(at) * 16.5, y: 82.5 })
  expect drawn["2-vale-count.svg"].maps.map(map => map.pylons) == [vale, vale]
  expect drawn["1-hill-vs-2-vale.svg"].maps.map(map => map.pylons) == [hill + vale, hill + vale]

  // These routes are far apart, so each name points at the middle of its own.
  expect drawn["1-hill-vs-2-vale.svg"].maps[0].routes
    == [Mark { name: "Hill", x: 49.5, y: 82.5 }, Mark { name: "Vale", x: 536.3, y: 66.0 }]
}

test "every map is of its own route, and every two routes are compared" {
  // A wall in the third cell hides the low pylons on each side of it from the other side.
  sample = Survey {
    ..survey_of([]),
    land: land(grid(4, 10.0, [0.0, 0.0, 50.0, 0.0])),
    routes: [
      Route { name: "A", pylons: [pylon("P", 5.0, 5.0, 9)] },
      Route { name: "B", pylons: [pylon("P", 35.0, 5.0, 9)] },
      Route { name: "C", pylons: [pylon("P", 25.0, 5.0, 9)] },
    ],
  }

  var drawn = Map<Text, List<Text>>()
  draw_all(sample, picture => { drawn[picture.file_name] = read_back(picture)[0] })
  expect drawn.size == 12
  expect drawn["1-a-count.svg"] == ["1", "1", "1", "None"]
  expect drawn["2-b-count.svg"] == ["None", "None", "1", "1"]
  expect drawn["2-b-each-winter.svg"] == ["Hidden", "Hidden", "More than ¾", "More than ¾"]
  expect drawn["1-a-vs-2-b.svg"] == ["1 more", "1 more", "As many", "1 fewer"]
  expect drawn["1-a-vs-3-c.svg"] == ["As many", "As many", "As many", "1 fewer"]
  expect drawn["2-b-vs-3-c.svg"] == ["1 fewer", "1 fewer", "As many", "As many"]
}

fn wedge(west: F64) -> Outline {
  [samples.at(west, 0.0), samples.at(west + 10.0, 0.0), samples.at(west, 10.0)]
}

// The Hill route fells the one wood and replants it, the Vale route plants, and the Moor route has
// no works.
fn offers() -> Survey {
  var sample = Survey { ..survey_of(["Hill", "Vale", "Moor"]), year: 12 }
  sample.land.woods = [wood_of(:deciduous, 9.0, wedge(0.0))]
  sample.routes[0].works = [felling(wedge(0.0)), planting(:deciduous, wedge(0.0))]
  sample.routes[1].works = [planting(:evergreen, wedge(20.0))]
  sample
}

test "once there are works, every map states the year" {
  for _, page in pages_of(offers()) { expect page.subtitle.starts_with("This is year 12. ") }
}

test "a map draws the works of its own routes and no other's, as its key shows them" {
  for name, page in pages_of(offers()) {
    cell = if name.contains("each") { 108 } else { 165 }  // in pixels
    var expected: List<Text> = ["Deciduous wood: 0,{cell} {cell},{cell} 0,0"]
    if name.contains("hill") {
      expected.push("Felled ground: 0,{cell} {cell},{cell} 0,0")
      expected.push("Deciduous planting: 0,{cell} {cell},{cell} 0,0")
    }

    if name.contains("vale") {
      expected.push("Evergreen planting: {2 * cell},{cell} {3 * cell},{cell} {2 * cell},0")
    }

    expect page.outlines.sorted() == expected.sorted()
  }
}

test "the key says that trees grow back if one of its map's fellings has any growth" {
  growth = each(0.0, 0.01)
  var sample = Survey { ..offers(), year: each(0, 100) }
  sample.routes[1].works.push(felling(wedge(0.0)))
  for_good = pages_of(sample)
  sample.routes[1].works[1].job = :felling(Regrowth { growth, mature: 9.0 })
  words = "Some felled trees grow back."
  for name, page in pages_of(sample) {
    expect page.key.any(tag => tag.text == words) == (growth > 0.0 and name.contains("vale"))
    expect not for_good[name].key.any(tag => tag.text == words)
    expect page.outlines == for_good[name].outlines
  }
}

test "another route's first works add only the year to a route's maps" {
  plain = Survey { ..survey_of(["Hill", "Vale", "Moor"]), land: offers().land }
  var before = Map<Text, Text>()
  draw_all(plain, picture => { before[picture.file_name] = picture.svg })
  draw_all(offers(), picture => {
    is_same = picture.svg.replace("This is year 12. ", "") == before[picture.file_name]
    expect is_same == picture.file_name.starts_with("3-moor")
  })
}

test "a difference map labels each work with its route, and a route's own maps don't" {
  for name, page in pages_of(offers()) {
    var expected = List<Mark>()
    if name.starts_with("1-hill-vs") {
      expected.push(Mark { name: "Hill: felling", x: 41.3, y: 82.5 })
      expected.push(Mark { name: "Hill: planting", x: 41.3, y: 82.5 })
    }

    if name.contains("vale") and name.contains("-vs-") {
      expected.push(Mark { name: "Vale: planting", x: 371.3, y: 82.5 })
    }

    for map in page.maps { expect map.owners == expected }
  }
}

test "a label points at a part of its work that's on the map, and outside the other route's" {
  var sample = survey_of(["Hill", "Vale"])
  sample.routes[0].works = [felling(samples.belt(:evergreen, 1.0, -500.0, 20.0).plot.outline)]
  sample.routes[1].works = [felling(samples.belt(:evergreen, 1.0, 2.0, 18.0).plot.outline)]
  expect pages_of(sample)["1-hill-vs-2-vale.svg"].maps[0].owners == [
    Mark { name: "Hill: felling", x: 16.5, y: 82.5 },
    Mark { name: "Vale: felling", x: 165.0, y: 82.5 },
  ]
}

fn layer_of(tag: pictures.Tag) -> Text? {
  if tag.name == "polygon" { return "outlines" }
  if tag.name == "circle" or (tag.name == "polyline" and tag.get("fill") == "") {
    return "pointers"
  }

  if tag.name == "polyline" { return "routes" }
  if tag.get("href") == "#home" { return "homes" }
  if tag.get("href").starts_with("#pylon") { return "pylons" }
  if tag.get("textLength") != "" { return "labels" }
  none
}

test "works are over the routes, and the labels' lines over them but beneath homes and pylons" {
  var sample = offers(), svg = ""
  sample.homes = [Home { name: "Farm", observer: samples.standing_at(3.0, 5.0) }]
  draw_all(sample, picture => {
    if picture.file_name == "1-hill-vs-2-vale.svg" { svg = picture.svg }
  })

  var layers = pictures.painted(svg).filter_map(tag => layer_of(tag))
  layers.dedup()

  // The last two labels are the routes' names, and each has a sample of its line.
  map = "routes outlines pointers homes pylons" + " labels routes pylons".repeat(2)
  key = "homes outlines routes outlines"
  expect layers.join(" ") == "outlines {map} outlines {map} {key}"
}

// Draws a difference map of ground that's 6 km wide, as the example's is.
fn compared(first: Route, second: Route, rows: Size = 45) -> Text {
  cells = 60 * rows
  ground = grid(60, 100.0, List.filled(cells, 0.0))
  sample = Survey { ..survey_of([]), land: land(ground), routes: [first, second] }
  difference_map(sample, 0, 1, List.filled(2, List.filled(2, List.filled(cells, 0)))).svg
}

fn route_through(name: Str, spots: [(F64, F64)]) -> Route {
  Route { name, pylons: spots.map(((east, north)) => pylon("of {name}", east, north, 50)) }
}

fn diverted() -> (Route, Route) {
  valley = List.filled_by(16, at => (150.0 + 380.0 * F64(at), 2000.0))
  diversion = valley[..4].map(((east, north)) => (east, north - 600.0)) + valley[4..]
  (route_through("Valley", valley), route_through("Diversion", diversion))
}

fn side_by_side() -> (Route, Route) {
  norths = [500.0, 1500.0, 4000.0]
  (
    route_through("Western Route", norths.map(north => (2700.0, north))),
    route_through("Eastern Route", norths.map(north => (3300.0, north))),
  )
}

test "routes that share a stretch, or run side by side, have their names apart" {
  (first, second) = each(diverted(), side_by_side())
  for map in pictures.read(compared(first, second)).maps {
    expect map.names.map(name => name.text) == [first.name, second.name]
    expect map.names[0].extent.is_clear_of(map.names[1].extent)
  }
}

// Returns where each route's name points, and where it's written. A pixel is 100/11 m.
fn named(routes: (Route, Route)) -> (List<Mark>, List<pictures.Extent>) {
  map = pictures.read(compared(routes.0, routes.1)).maps[0]
  (map.routes, map.names.map(name => name.extent))
}

test "each name points at its own branch, and not at a shared stretch" {
  (spots, _) = named(diverted())
  expect spots.map(spot => spot.y) == [275.0, 341.0] and spots.all(spot => spot.x < 150.0)
}

test "a name lies across neither line, and is on its own route's side of the other" {
  gap = each(30.0, 100.0, 600.0)
  western = side_by_side().0
  eastern =
    route_through("Eastern Route", western.pylons.map(one => (2700.0 + gap, one.spot.north)))
  (spots, extents) = named((western, eastern))
  expect spots[0].x == 297.0 and spots[1].x.is_near(297.0 + 0.11 * gap, 0.01)
  expect extents[0].right < spots[0].x and spots[1].x < extents[1].left
}

test "a route's label can't become markup" {
  svg = compared(Route { ..diverted().0, name: "<b>R & D" }, diverted().1)
  expect pictures.read(svg).maps[0].names[0].text == "&lt;b&gt;R &amp; D"
}

table Title          | letters: Str | copies: Size {
  short              | "W"          | 1
  usual              | "Route "     | 2
  long               | "Option A: Northern Corridor via Beacon Hill " | 1
  wide               | "北"         | 30
  wider_than_the_map | "Long "      | 30
}

// Where the second route has a pylon, for one of the first's.
type Counterpart = same | close | elsewhere(Place)

fn spread_over(place: Place, rows: Size) -> (F64, F64) {
  (F64(place.east) * 300.0, F64(place.north * rows) * 5.0)
}

test "whatever the routes, names and works, each name is readable and goes with its own line" (
  start: (Place, Counterpart),
  rest: [(Place?, Counterpart); 5],
  titles: [Title; 2],
  work_count: samples.Step,
) {
  rows = each(1, 60)
  var spots = List.filled(2, List<(F64, F64)>())
  for (place, counterpart) in [(some(start.0), start.1)][..] + rest {
    if counterpart is :elsewhere(other) { spots[1].push(spread_over(other, rows)) }
    (east, north) = place.map(one => spread_over(one, rows)) else continue
    spots[0].push((east, north))
    if counterpart is :same { spots[1].push((east, north)) }
    if counterpart is :close { spots[1].push(((east - 50.0).abs(), north)) }
  }

  (east, north) = spots[0][0]
  cut = felling([
    samples.at(east - 50.0, north - 50.0),
    samples.at(east + 50.0, north - 50.0),
    samples.at(east, north + 50.0),
  ])
  routes = List.filled_by(2, at => Route {
    ..route_through("{titles[at].letters.repeat(titles[at].copies)}{at}", spots[at]),
    works: List.filled(work_count / 4, cut),
  })

  map = pictures.read(compared(routes[0], routes[1], rows)).maps[0]
  expect map.names.map(name => name.text) == routes.map(route => route.name)
  expect map.names[0].extent.is_clear_of(map.names[1].extent)
  for at, name in map.names {
    // Past these it could meet the other season's names.
    expect 0.0 <= name.extent.left and name.extent.right <= map.width
    own = map.pylons.filter(mark => mark.name == "of {name.text}")
    expect name.pylons == own and own.size == spots[at].size
    expect name.lines == List.filled(2, own.flat_map(mark => [mark.x, mark.y]))
  }
}
