import ./samples { land, plain }

// Reads the sheets' rows as a survey of a plain that's 100 m each way, and returns its warnings.
fn check(pylons: Str = "A,1,0,0,50") -> List<Text> {
  ground = plain(100.0)
  routes = survey.read_routes("route,pylon,east,north,height\n{pylons}", ground)
  warnings(Survey { land: land(ground), homes: [], routes, eye_height: 1.6 })
}

test "a pylon's warning has its line in the file, and its route's name as it was first typed" {
  rows = "A,1,0,0,50\n\n,,,,\n low  Road ,\"L\n1\",1,1,50\nLOW ROAD,L2,2,2,50\n"
  expect check(pylons: rows + "A,2,-0,0.0,50\nA,3,3,3,50\nA,4,4,4,50") == [
    "pylons.csv line 5: low  Road has few pylons (2 against 4)",
    "pylons.csv line 8: 2 is at the same spot as 1",
  ]
}

type Digit = Int where 0 <= it <= 2
data PylonRow { route: Digit, east: Digit, north: Digit }

test "each row of pylons.csv gets just the warnings that are due to it" (
  first: PylonRow,
  rest: List<PylonRow>,
) {
  rows = [first] + rest
  sizes = List.filled_by(3, route => rows.count(row => row.route == route))
  most = max(sizes[0], max(sizes[1], sizes[2]))
  var text = "", expected = List<Text>()
  for at, row in rows {
    text.add("R{row.route},P{at},{row.east},{row.north},{at % 3 + 1}\n")
    size = sizes[row.route]
    if rows.find_where(other => other.route == row.route) == at and size <= most / 2 {
      expected.push("pylons.csv line {at + 2}: R{row.route} has few pylons ({size} against {most})")
    }

    if rows[..at].find(row) is some(earlier) {
      expected.push("pylons.csv line {at + 2}: P{at} is at the same spot as P{earlier}")
    }
  }

  expect check(pylons: text) == expected
}
