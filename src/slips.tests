import ./samples { Copse, Place, at, land, plain, wood_of }

// Reads the sheets' rows as a survey, and returns its warnings.
fn check(
  woods: Str = "",
  homes: Str = "home,east,north",
  pylons: Str? = none,
  ground: Ground = plain(100.0),
  offered: Str = "",
) -> List<Text> {
  trees = survey.read_woods("wood,kind,height,outline\n{woods}", ground)
  listed = survey.read_homes(homes, ground, 1.6)
  rows = pylons else "A,1,{ground.southwest.east},{ground.southwest.north},50"
  routes = survey.read_routes("route,pylon,east,north,height\n{rows}", ground)
  works = "route,work,kind,height,growth,mature,outline\n{offered}"
  warnings(Survey {
    land: land(ground, trees.entries),
    homes: listed.entries,
    doubts: listed.doubts,
    routes: survey.read_works(works, ground, routes.entries).entries,
    eye_height: 1.6,
  })
}

test "a pylon's warning has its line in the file, and its route's name as it was first typed" {
  rows = "A,1,0,0,50\n\n,,,,\n low  Road ,\"L\n1\",1,1,50\nLOW ROAD,L2,2,2,50\n"
  expect check(pylons: rows + "A,2,-0,0.0,50\nA,3,3,3,50\nA,4,4,4,50") == [
    "pylons.csv line 5: low  Road has few pylons (2 against 4)",
    "pylons.csv line 8: 2 is at the same spot as 1",
  ]
}

type Digit = Int where 0 <= it <= 2
data PylonRow { route: Digit, east: Digit, north: Digit }

test "each row of pylons.csv gets just the warnings that are due to it" (
  first: PylonRow,
  rest: List<PylonRow>,
) {
  rows = [first] + rest
  sizes = List.filled_by(3, route => rows.count(row => row.route == route))
  most = max(sizes[0], max(sizes[1], sizes[2]))
  var text = "", expected = List<Text>()
  for index, row in rows {
    text.add("R{row.route},P{index},{row.east},{row.north},{index % 3 + 1}\n")
    size = sizes[row.route]
    if rows.find_where(other => other.route == row.route) == index and size <= most / 2 {
      expected.push(
        "pylons.csv line {index + 2}: R{row.route} has few pylons ({size} against {most})"
      )
    }

    if rows[..index].find(row) is some(earlier) {
      expected.push("pylons.csv line {index + 2}: P{index} is at the same spot as P{earlier}")
    }
  }

  expect check(pylons: text) == expected
}

fn crosses(outline: Str) -> Bool { not check(woods: "W,evergreen,9,{outline}").is_empty() }

test crosses {
  "0 0; 9 9; 9 0; 0 9"                               => true
  "0 0; 9 0; 0 9; 9 9"                               => true  // The side that closes it crosses.
  "0 0; 9 0; 9 9; 9 9; 0 9; 0 0"                     => false
  "0 0; 9 0; 9 9; 4 0; 0 9"                          => false  // A corner touches a side.
  "0 0; 9 0; 9 9; 4 -0.001; 0 9"                     => true
  "0 0; 9 0; 9 9; 0 9; 0 0; 3 3; 3 6; 6 6; 6 3; 3 3" => false  // It goes in to a clearing and back.
}

// This grid is 100 m each way. It's far from the origin, and binary fractions can't hold its edges.
fn far_ground() -> Ground {
  Ground { ..plain(100.0), southwest: at(524_200.3, 4_194_300.1) }
}

// Whether two sides meet at one point that's strictly between the ends of each, in whole numbers.
fn meet_between_ends(a: Place, b: Place, c: Place, d: Place) -> Bool {
  (x1, y1) = (Int(b.east) - a.east, Int(b.north) - a.north)
  (x2, y2) = (Int(d.east) - c.east, Int(d.north) - c.north)
  (x, y) = (Int(c.east) - a.east, Int(c.north) - a.north)
  whole = x1 * y2 - y1 * x2
  [x * y2 - y * x2, x * y1 - y * x1].all(part => 0 < part * whole.sign() < whole.abs())
}

test "an outline is said to cross itself just when two sides do, wherever it is" (
  drawn: [Place; 6],
  step: Digit,
) {
  // On a coarse lattice, many sides touch or run along each other.
  size = 4 + 8 * step
  corners = drawn.map(place => Place { east: place.east % size, north: place.north % size })
  spots = corners.map(corner => {
    at(524_200.4 + F64(corner.east) * 4.3, 4_194_300.7 + F64(corner.north) * 0.3)
  })

  var expected = false
  for i in 0..6 {
    for j in 0..i {
      if meet_between_ends(corners[i], corners[(i + 1) % 6], corners[j], corners[j + 1]) {
        expected = true
      }
    }
  }

  expect crosses_itself(spots) == expected
}

test "a corner is far off once it's more than 10,000 m past any edge" {
  (within, beyond) = each(
    ("514200.3 4194350", "514200.299 4194350"),
    ("534300.3 4194350", "534300.301 4194350"),
    ("524250 4184300.1", "524250 4184300.099"),
    ("524250 4204400.1", "524250 4204400.101"),
    ("534300.3 4184300.1", "534300.301 4184300.099"),
  )
  row = " Elm ,deciduous,9,524210 4194310; 524290 4194390"
  expect check(woods: "{row}; {within}", ground: far_ground()).is_empty()
  expect check(woods: "{row}; {beyond}; {beyond}", ground: far_ground())
    == ["woods.csv line 2: Elm has a corner far off the grid"]
}

// Counts the sides that are due north of a spot, where the program looks east.
fn is_within(outline: [Spot], spot: Spot) -> Bool {
  var sides = 0
  for index, a in outline {
    b = outline[(index + 1) % outline.size]
    if (a.east < spot.east) == (b.east < spot.east) { continue }
    north = a.north + (b.north - a.north) * (spot.east - a.east) / (b.east - a.east)
    if north > spot.north { sides += 1 }
  }

  sides % 2 == 1
}

test "a home is said to be in the first wood that covers it, of any shape, kind or height" (
  copses: [Copse; 3],
  places: [Place; 4],
) {
  woods = List.filled_by(3, index => {
    wood = copses[index].wood()
    wood_of(wood.kind, wood.height, wood.plot.outline, "W{index}")
  })

  var homes = List<Home>(), expected = List<Warning>()
  for line, place in places {
    // It's moved east off any outline, where it may go either way, but is often level with a
    // corner.
    spot = at(place.spot().east + 0.0137, place.spot().north)
    if woods.any(wood => is_on_level_side(wood.plot.outline, spot)) { continue }
    homes.push(Home { name: "H", observer: samples.standing_at(spot.east, spot.north), line })
    if woods.find_where(wood => is_within(wood.plot.outline, spot)) is some(first) {
      expected.push(Warning { line, message: "H is inside W{first}" })
    }
  }

  expect of_homes(homes, woods) == expected
}

fn is_on_level_side(outline: [Spot], spot: Spot) -> Bool {
  for index, a in outline {
    b = outline[(index + 1) % outline.size]
    is_between = (a.east < spot.east) != (b.east < spot.east)
    if is_between and a.north == spot.north and b.north == spot.north { return true }
  }

  false
}

test "unknown headings are pointed out even with no homes, unless they're blank or there's an eye" {
  headings = "\u{feff}Zone, NORTH ,\u{200b}, ,Home,\u{a0}Eye  (m) ,ea\u{ad}st"
  expect check(homes: headings) == [
    `homes.csv line 1: the column "Zone" is ignored`,
    `homes.csv line 1: the column "Eye  (m)" is ignored`,
  ]
  expect check(homes: "{headings},{each("eye", " EYE ", "e\u{200b}ye")}").is_empty()
}

test "the warnings of works come last, by line, and with the outline's first" {
  offered = """
    B,Stray,evergreen,1,1,9,0 0; 10101 90; 90 0; 0 90
    A,Bow,felling,,,,0 0; 90 90; 90 0; 0 90
    B,Long,felling,,,,0 0; 10101 0; 0 90
    """
  pylons = "A,1,0,0,50\nA,2,1,1,50\n\n\nB,1,0,0,50"
  expect check(homes: "home,east,north\nFarm,5,50", pylons: pylons, offered: offered) == [
    "pylons.csv line 6: B has few pylons (1 against 2)",
    "works.csv line 2: the outline of Stray crosses itself",
    "works.csv line 2: Stray has a corner far off the grid",
    "works.csv line 2: Stray covers Farm",
    "works.csv line 3: the outline of Bow crosses itself",
    "works.csv line 4: Long has a corner far off the grid",
  ]
}

test "planting is said to cover the first home that's inside it, and none in its clearing" {
  homes = "home,east,north\nOutside,20,20\nGlade,5,4\nYew,8,4\nAsh,1,4"
  ring = "A,Ring,deciduous,1,1,9,0 0; 9 0; 9 9; 0 9; 0 0; 3 3; 3 6; 6 6; 6 3; 3 3"
  expect check(homes: homes, offered: ring) == ["works.csv line 2: Ring covers Yew"]
}

// Returns the square of the distance from a place to each side of an outline, as an exact fraction.
fn squared_gaps(place: Place, outline: [Place]) -> List<(Int, Int)> {
  List.filled_by(outline.size, index => {
    (a, b) = (outline[index], outline[(index + 1) % outline.size])
    (x1, y1) = (Int(a.east) - place.east, Int(a.north) - place.north)
    (x2, y2) = (Int(b.east) - place.east, Int(b.north) - place.north)
    (to_a, to_b) = (x1 * x1 + y1 * y1, x2 * x2 + y2 * y2)
    side = (x2 - x1).pow(2) + (y2 - y1).pow(2)

    // Unless the triangle that they make is sharp at both a and b, one of those is nearest.
    if (to_a - to_b).abs() >= side {
      (min(to_a, to_b), 1)
    } else {
      ((x1 * y2 - x2 * y1).pow(2), side)
    }
  })
}

// `step` is the meters from one place to the next.
fn has_close_corner(corners: [Place], other: [Place], step: Int, is_inside: Bool) -> Bool {
  corners.any(corner => {
    gaps = squared_gaps(corner, other)
    gaps.all(gap => gap.0 > 0)
      and gaps.any(gap => gap.0 * step * step <= 25 * gap.1)
      and is_within(other.map(place => place.spot()), corner.spot()) == is_inside
  })
}

fn far_outline(corners: [Place], step: Int) -> Outline {
  corners.map(
    place => at(524_200.4 + F64(place.east * step), 4_194_300.7 + F64(place.north * step))
  )
}

test "a felling of any shape names the first wood that it just misses, and planting names none" (
  stands: [[Place; 4]; 3],
  cuts: [[Place; 4]; 2],
) {
  // On a coarse lattice, many corners are on the other outline, or exactly 5 m from it.
  (size, step) = each((3, 5), (5, 5), (21, 1), (21, 5), (21, 20))
  shapes = (stands[..] + cuts).map(shape => {
    shape.map(place => Place { east: place.east % size, north: place.north % size })
  })

  woods = List.filled_by(3, index => {
    wood_of(:deciduous, 9.0, far_outline(shapes[index], step), "W{index}")
  })

  var offered = List<Work>(), expected = List<Text>()
  for line, cut in shapes[3..] {
    offered.push(Work { ..samples.felling(far_outline(cut, step)), line })
    offered.push(samples.planting(:evergreen, far_outline(cut, step)))
    first = shapes[..3].find_where(wood => {
      has_close_corner(wood, cut, step, false) or has_close_corner(cut, wood, step, true)
    }) else continue

    expected.push("works.csv line {line}: Cut just misses part of W{first}")
  }

  found = warnings(Survey {
    land: land(far_ground(), woods),
    homes: [],
    routes: [Route { name: "A", pylons: [], works: offered }],
    eye_height: 1.6,
  })

  expect found.filter(warning => not warning.ends_with("crosses itself")) == expected
}

// Fells a square wood from that far east.
fn misses_from(east: Str) -> Bool {
  offered = "A,Cut,felling,,,,{east} 10; 90 10; 90 90; {east} 90"
  not check(woods: "W,evergreen,9,20 20; 80 20; 80 80; 20 80", offered: offered).is_empty()
}

test misses_from {
  "19"         => false
  "20"         => false
  "20.0000009" => false
  "20.0000011" => true
  "25"         => true
  "25.00001"   => false
}
