import ./samples { Place, Step, at, plain, pylon }

test "woods are read with their kinds and outlines" {
  [wood] = read_woods(
    "wood,kind,height,outline\nElm,Deciduous,18,-5 0; 90 0;0 40;\n",
    plain(100.0),
  ).entries else panic("expected one wood")
  expect (wood.kind, wood.height) == (Kind.deciduous, 18.0)
  expect wood.plot.outline == [at(-5.0, 0.0), at(90.0, 0.0), at(0.0, 40.0)]
  expect read_woods("wood,kind,height,outline\n", plain(100.0)).entries.is_empty()
}

test "homes are read as a spreadsheet saves them, with or without their own eye heights" {
  text = "\u{feff}North, Home ,East,Notes,Eye\r\n2,\"1, Mill Lane\",1,let,\r\n,,,,\r\n4,Loft, 3 ,,4.5\r\n"
  expect read_homes(text, plain(100.0), 1.6).entries == [
    Home {
      name: "1, Mill Lane",
      observer: Observer { spot: at(1.0, 2.0), eye_height: 1.6 },
      line: 2,
    },
    Home { name: "Loft", observer: Observer { spot: at(3.0, 4.0), eye_height: 4.5 }, line: 4 },
  ]
}

test "pylons are gathered into routes, however a route's name is capitalized" {
  text = "route,pylon,east,north,height\nVale,1,0,0,50\nHill,1,5,5,40\nVALE,2,9,9,46.3\n"
  expect read_routes(text, plain(100.0)).entries == [
    Route {
      name: "Vale",
      pylons: [
        Pylon { ..pylon("1", 0.0, 0.0, 50), line: 2 },
        Pylon { name: "2", spot: at(9.0, 9.0), height: 4630, line: 4 },
      ],
    },
    Route { name: "Hill", pylons: [Pylon { ..pylon("1", 5.0, 5.0, 40), line: 3 }] },
  ]
}

fn wood_mistake(row: Str) -> Text {
  _ = read_woods("wood,kind,height,outline\n{row}", plain(100.0)) catch e { return "{e}" }
  "none"
}

test wood_mistake {
  "A,oak,9,0 0;9 0;0 9"             => "line 2: kind must be deciduous or evergreen"
  "A,evergreen,9,0 0;9 0"           => "line 2: an outline needs at least three corners"
  "A,evergreen,9,0 0 9 0;0 9"       => `line 2: each corner is an east and a north, as in "0 0; 90 0; 0 40"`
  "A,evergreen,,0 0;9 0;0 9"        => "line 2: height is blank"
  "A,evergreen,9,0 200;9 200;0 209" => "line 2: A is off the ground's grid, which covers east 0 to 100 and north 0 to 100"
}

test "a wood's height is checked after its corners, and before the ground inside them" {
  expect wood_mistake("A,evergreen,,0 0;9 0") == "line 2: an outline needs at least three corners"
  expect wood_mistake("A,evergreen,,0 200;9 200;0 209").starts_with("line 2: A is off the ground")
  expect wood_mistake("A,evergreen,,10 0;10 45;10 90") == "line 2: height is blank"
}

test "a hedge that's entered as a line is refused, since it would hide nothing" {
  expect wood_mistake("A,evergreen,4,{each("10 0; 10 90; 10 0", "10 0; 10 45; 10 90")}")
    == "line 2: the outline has no ground inside it. Go around the trees once, even for a hedge"
}

// Whether a wood is accepted, on a grid that's far from the origin and with corners that binary
// fractions can't hold exactly.
fn is_accepted(corners: [Place]) -> Bool {
  ground = Ground { ..plain(100.0), southwest: at(412_000.0, 5_263_000.0) }
  outline = corners.map(corner => {
    east = 412_000.1 + F64(corner.east) * 4.3
    north = 5_263_000.7 + F64(corner.north) * 0.3
    "{east.to_fixed(1)} {north.to_fixed(1)}"
  })

  _ = read_woods("wood,kind,height,outline\nA,evergreen,9,{outline.join("; ")}", ground) catch _ {
    return false
  }

  true
}

test "a wood is accepted if its outline has any ground inside it, and not otherwise" (
  corners: [Place; 5],
  steps: [Step; 4],
) {
  path = copy corners[..]
  expect not is_accepted(path + path.reversed())
  expect not is_accepted(path + path)
  expect not is_accepted(steps.map(step => Place { east: step, north: 20 - step }))

  // This is twice the area that's gone around one way, less what's gone around the other.
  area = List
    .filled_by(5, index => {
      (a, b) = (corners[index], corners[(index + 1) % 5])
      Int(a.east) * b.north - Int(b.east) * a.north
    })
    .sum()
  expect area == 0 or is_accepted(corners)
}

test "an outline that crosses itself still has ground inside it" {
  corners = [(0, 0), (8, 8), (0, 8), (8, 0)]
  expect is_accepted(corners.map(((east, north)) => Place { east, north }))
}

fn home_mistake(text: Str) -> Text {
  _ = read_homes(text, plain(100.0), 1.6) catch e { return "{e}" }
  "none"
}

test home_mistake {
  ""                              => `line 1: there's no column headed "home"`
  "home,east\nA,1"                => `line 1: there's no column headed "north"`
  "home,east,north\n\"A,1,1"      => "line 2: a quote isn't closed"
  "home,east,north\nA,1,1\na,2,2" => "line 3: a is listed twice"
  "home,east,north\nA,101,1"      => "line 2: A is off the ground's grid, which covers east 0 to 100 and north 0 to 100"
  "home,east,north,eye\nA,1,1,0"  => `line 2: eye must be a number of meters from 0.01 to 1000, not "0"`
}

fn pylon_mistake(pylons: Str) -> Text {
  _ = read_routes("route,pylon,east,north,height\n{pylons}", plain(100.0)) catch e { return "{e}" }
  "none"
}

test pylon_mistake {
  ""                           => "there are no pylons"
  "A,1,0,0,0.01\nA,2,0,0,1000" => "none"
  "A,1,0,0,50\nA,1,9,9,50"     => "line 3: A has two pylons called 1"
  "A,1;2,0,0,50"               => "line 2: a pylon's name can't have a semicolon"
  "A,1,0,0,50m"                => `line 2: height must be a number of meters from 0.01 to 1000, not "50m"`
  "A,P1,0,-1,50"               => "line 2: P1 is off the ground's grid, which covers east 0 to 100 and north 0 to 100"
}

// Returns what's said of a wood on a grid that covers east 500 to 600 and north -300 to -250.
fn placing(outline: Str) -> Text {
  ground = Ground { ..samples.grid(2, 50.0, [0.0, 0.0]), southwest: at(500.0, -300.0) }
  _ = read_woods("wood,kind,height,outline\nA,evergreen,9,{outline}", ground) catch e {
    return "{e}"
  }

  "accepted"
}

test "a wood is refused if it's wholly to any one side of the grid, but not if it touches it" {
  (beside, touching) = each(
    ("490 -290; 499 -280; 490 -270", "490 -290; 500 -280; 490 -270"),
    ("610 -290; 601 -280; 610 -270", "610 -290; 600 -280; 610 -270"),
    ("510 -310; 520 -301; 530 -310", "510 -310; 520 -300; 530 -310"),
    ("510 -240; 520 -249; 530 -240", "510 -240; 520 -250; 530 -240"),
  )
  expect placing(beside)
    == "line 2: A is off the ground's grid, which covers east 500 to 600 and north -300 to -250"
  expect placing(touching) == "accepted"
}

test "a pylon's height is rounded to the nearest centimeter" {
  text = "route,pylon,east,north,height\nA,1,0,0,46.304\nA,2,0,0,46.306\n"
  expect read_routes(text, plain(100.0)).entries[0].pylons.map(one => one.height) == [4630, 4631]
}

test "a heading that's given twice is refused, however it's capitalized" {
  expect home_mistake("home,east,north,East\nA,1,1,2").starts_with("line 1: ")
}

test "a space too many doesn't split a route in two" {
  text = "route,pylon,east,north,height\nRoute A,1,0,0,50\nRoute  A,2,9,9,50\n"
  expect read_routes(text, plain(100.0)).entries.map(route => route.pylons.size) == [2]
}

// Ways to type or paste "Low Road" that nobody would take for another name.
table Gap    | text: Str {
  space      | " "
  two_spaces | "  "
  no_break   | "\u{a0}"
  thin       | "\u{2009}"
  tab        | "\t"
  line_break | "\n"
}

table Unseen  | text: Str {
  nothing     | ""
  zero_width  | "\u{200b}"
  soft_hyphen | "\u{ad}"
  direction   | "\u{200e}"
  byte_order  | "\u{feff}"
}

data Spelling { gap: Gap, unseen: [Unseen; 4], is_padded: Bool, is_upper: Bool }

fn Spelling.cell(self) -> Text {
  marks = @unseen.map(mark => mark.text)
  pad = if @is_padded { @gap.text } else { "" }
  name = "{marks[0]}{pad}Low{@gap.text}{marks[1]}Ro{marks[2]}ad{pad}{marks[3]}"
  "\"{if @is_upper { name.upper_ascii() } else { name }}\""
}

test "names that read the same are one name, for a route, a pylon or a home" (
  first: Spelling,
  second: Spelling,
) {
  (a, b) = (first.cell(), second.cell())
  other = each("LowRoad", "Low-Road", "Low Road 2", "Lów Road")
  text = "route,pylon,east,north,height\n{a},1,0,0,50\n{other},1,0,0,50\n{b},2,9,9,50\n"
  expect read_routes(text, plain(100.0)).entries.map(route => route.pylons.size) == [2, 1]
  expect pylon_mistake("A,{a},0,0,50\nA,{b},9,9,50").contains("has two pylons called")
  expect home_mistake("home,east,north\n{a},1,1\n{b},2,2").ends_with("is listed twice")
  expect home_mistake("home,east,north\n{a},1,1\n{other},2,2") == "none"
}

test "a heading is found wherever it has invisible characters" (unseen: [Unseen; 3]) {
  (a, b, c) = (unseen[0].text, unseen[1].text, unseen[2].text)
  text = "Ho{a}me,{b}east,north{c},{a}E{b}ye{c}\nLoft,3,4,4.5\n"
  expect read_homes(text, plain(100.0), 1.6).entries.map(home => home.observer)
    == [Observer { spot: at(3.0, 4.0), eye_height: 4.5 }]
}

const works_headings = "route,work,kind,height,growth,mature,outline"

fn with_works(text: Str) -> List<Route> {
  read_works(
    text,
    plain(100.0),
    ["A", "Low Road", "C"].map(name => Route { name, pylons: [] }),
  ).entries
}

test "works are read as a spreadsheet saves them, and each goes to the route that it names" {
  text = """
    \u{feff}Outline,Notes,MATURE,growth,height, Kind ,work,route
    0 0;9 0;0 9,oak,12,0.5,1,Deciduous,Belt,low  ro\u{200b}ad
    ,,,,,,,
    0 0;9 0;0 8,, ,,,FELLING,Cut,A
    0 0;9 0;0 7,,,,,felling,Belt,Low Road
    """
  plot_to = [9.0, 8.0, 7.0].map(north => Plot([at(0.0, 0.0), at(9.0, 0.0), at(0.0, north)]))
  oaks = Planting { kind: :deciduous, height: 1.0, growth: 0.5, mature: 12.0 }
  expect with_works(text).map(route => route.name) == ["A", "Low Road", "C"]
  expect with_works(text).map(route => route.works) == [
    [Work { name: "Cut", plot: plot_to[1], job: :felling(none), line: 4 }],
    [
      Work { name: "Belt", plot: plot_to[0], job: :planting(oaks), line: 2 },
      Work { name: "Belt", plot: plot_to[2], job: :felling(none), line: 5 },
    ],
    [],
  ]
}

fn work_mistake(row: Str, outline: Str = "0 0;9 0;0 9") -> Text {
  _ = with_works("{works_headings}\n{row},{outline}") catch e { return "{e}" }
  "none"
}

test work_mistake {
  "A,W,evergreen,0.01,0,0.01"  => "none"
  "A,W,evergreen,1000,10,1000" => "none"
  "B,W,felling,,,"             => "line 2: pylons.csv has no route called B"
  ",W,felling,,,"              => "line 2: route is blank"
  "A,,felling,,,"              => "line 2: work is blank"
  "A,W,pruning,,,"             => "line 2: kind must be felling, deciduous or evergreen"
  "A,W,felling,9,,"            => "line 2: height must be blank for a felling"
  "A,W,felling,,0,"            => "line 2: a felling must give both growth and mature, or neither"
  "A,W,felling,,,9"            => "line 2: a felling must give both growth and mature, or neither"
  "A,W,felling,,0,0.01"        => "none"
  "A,W,felling,,10,1000"       => "none"
  "A,W,felling,0,1,9"          => "line 2: height must be blank for a felling"
  "A,W,felling,,-0.1,9"        => `line 2: growth must be a number of meters from 0 to 10, not "-0.1"`
  "A,W,felling,,10.1,9"        => `line 2: growth must be a number of meters from 0 to 10, not "10.1"`
  "A,W,felling,,1,0"           => `line 2: mature must be a number of meters from 0.01 to 1000, not "0"`
  "A,W,felling,,1,1001"        => `line 2: mature must be a number of meters from 0.01 to 1000, not "1001"`
  "A,W,evergreen,,1,9"         => "line 2: height is blank"
  "A,W,evergreen,1,,9"         => "line 2: growth is blank"
  "A,W,evergreen,1,1,"         => "line 2: mature is blank"
  "A,W,evergreen,9,1,8.99"     => "line 2: mature can't be less than height"
  "A,W,evergreen,0,1,9"        => `line 2: height must be a number of meters from 0.01 to 1000, not "0"`
  "A,W,evergreen,1,1,1001"     => `line 2: mature must be a number of meters from 0.01 to 1000, not "1001"`
  "A,W,evergreen,1,-0.1,9"     => `line 2: growth must be a number of meters from 0 to 10, not "-0.1"`
  "A,W,evergreen,1,10.1,9"     => `line 2: growth must be a number of meters from 0 to 10, not "10.1"`
  "A,W,evergreen,1,NaN,9"      => `line 2: growth must be a number of meters from 0 to 10, not "NaN"`
}

test "a work's outline is refused just as a wood's is" {
  outline = each("", "0 0;9 0", "0 0 9 0;0 9", "0 200;9 200;0 209", "1 0;1 4;1 9", "0 0;1e9 0;0 9")
  refusal = work_mistake(each("A,W,felling,,,", "A,W,deciduous,1,1,9"), outline)
  expect refusal != "none" and refusal == wood_mistake("W,evergreen,9,{outline}")
}

test "works need every column, even with no rows" {
  heading = each(works_headings.split(',').list())
  expect with_works(works_headings.replace(heading, "notes")) fails Mistake { line: 1, .. }
}
