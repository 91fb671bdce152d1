import ./samples { Hills, Place, at, grid, hilly, plain, standing_at }

fn hidden(ground: Ground, observer: Observer, to: Spot) -> Int {
  SightLine(ground, observer, to).hidden_by_ground(ground)
}

test "nothing is hidden on a plain, or from the spot itself" {
  expect hidden(plain(1000.0), standing_at(0.0, 0.0), at(1000.0, 700.0)) == 0
  expect hidden(plain(1000.0), standing_at(30.0, 30.0), at(30.0, 30.0)) == 0
}

// An eye 2 m up has its horizon at √(2 R h) = 5,412 m, where R = 6,371 km / 0.87. What's d beyond
// that is hidden up to d² / 2 R.
test "the earth's curve hides what's beyond the horizon" {
  (distance, expected) = each((5000.0, 0), (10_000.0, 144), (20_000.0, 1453), (30_000.0, 4128))
  expect hidden(plain(40_000.0), standing_at(0.0, 0.0), at(distance, 0.0)) == expected
  expect hidden(plain(40_000.0), standing_at(0.0, 0.0), at(distance * 0.6, distance * 0.8))
    == expected
}

test "a ridge hides more the nearer it is to the eye" {
  ridge = grid(5, 10.0, [0.0, 12.0, 0.0, 0.0, 0.0])
  expect hidden(ridge, standing_at(5.0, 5.0), at(45.0, 5.0)) == 4200
  expect hidden(ridge, standing_at(45.0, 5.0), at(5.0, 5.0)) == 1533
}

test "a line can't slip between the cells of a diagonal ridge" {
  ridge = grid(2, 10.0, [0.0, 20.0, 20.0, 0.0])
  expect hidden(ridge, standing_at(5.0, 15.0), at(15.0, 5.0)) > 1800
}

test "ground behind the eye or beyond the far end hides nothing" {
  valley = grid(5, 10.0, [90.0, 0.0, 0.0, 0.0, 90.0])
  expect hidden(valley, standing_at(15.0, 5.0), at(35.0, 5.0)) == 0
}

// Whether a straight line from the eye to a point above the far end stays above the ground, tried
// at many points. The earth bulges up between the two ends.
fn is_clear(ground: Ground, observer: Observer, to: Spot, height: F64) -> Bool {
  from = observer.spot
  eye = ground.height_at(from) + observer.eye_height
  target = ground.height_at(to) + height
  length = from.distance_to(to)
  for step in 1..=4000 {
    t = F64(step) / 4000.0
    below = at(from.east + t * (to.east - from.east), from.north + t * (to.north - from.north))
    bulge = t * (1.0 - t) * length * length * 0.87 / 12_742_000.0
    if ground.height_at(below) + bulge > eye + t * (target - eye) { return false }
  }

  true
}

test "the line is clear just above the hidden height, and blocked just below" (
  hills: Hills,
  from: Place,
  to: Place,
) {
  ground = hilly(hills)
  meters = F64(hidden(ground, from.observer(), to.spot())) / 100.0
  expect is_clear(ground, from.observer(), to.spot(), meters + 0.01)

  // The points are up to 4 cm apart, so they can miss the very top of a ridge.
  expect not is_clear(ground, from.observer(), to.spot(), meters - 0.1 - meters / 100.0)
}

// Downs are 20 km from west to east and 12 km from south to north, far from the grid's origin.
// That's wide enough for the hills and the curve to matter at once.
type Downs = [u8; 15]

// Returns the height at a number of kilometers from the southwest corner, by weighing every cell.
fn level_on(downs: Downs, east: F64, north: F64) -> F64 {
  var level = 0.0
  for cell, height in downs {
    across = (east.clamp(2.0, 18.0) - F64(cell % 5 * 4 + 2)).abs() / 4.0
    along = (north.clamp(2.0, 10.0) - F64(10 - cell / 5 * 4)).abs() / 4.0
    level += F64(height % 64) * max(1.0 - across, 0.0) * max(1.0 - along, 0.0)
  }

  level
}

// Returns the meters that are hidden, from the angles of a ray over a true sphere. The air's
// bending of light makes the earth seem larger. Both ends are in whole kilometers.
fn hidden_on_sphere(downs: Downs, from: (Int, Int), to: (Int, Int), eye_height: F64) -> F64 {
  if from == to { return 0.0 }
  radius = 6_371_000.0 / 0.87
  (east, north) = (to.0 - from.0, to.1 - from.1)
  arc = F64(east).hypot(F64(north)) * 1000.0 / radius
  eye = radius + level_on(downs, F64(from.0), F64(from.1)) + eye_height

  // The steps land on every whole kilometer each way, so they can't miss the crest of a ridge.
  crossings = max(east.abs(), 1) * max(north.abs(), 1)
  steps = 2000.round_up(crossings)
  var steepest = -2.0
  for step in 1..=steps {
    t = F64(step) / F64(steps)
    point = radius + level_on(downs, F64(from.0) + t * F64(east), F64(from.1) + t * F64(north))
    steepest = max(steepest, (point * (t * arc).cos() - eye).atan2(point * (t * arc).sin()))
  }

  eye * steepest.cos() / (steepest + arc).cos() - radius - level_on(downs, F64(to.0), F64(to.1))
}

test "hills and the curve together hide what they would on a true sphere" (
  downs: Downs,
  from: Place,
  to: Place,
) {
  ground = Ground {
    ..grid(5, 4000.0, downs.map(height => F64(height % 64))),
    southwest: at(4e5, -9e4),
  }

  start = (Int(from.east), from.north % 13)
  end = (Int(to.east), to.north % 13)
  observer = Observer {
    spot: at(4e5 + F64(start.0) * 1000.0, -9e4 + F64(start.1) * 1000.0),
    eye_height: each(1.6, 30.0),
  }

  found = hidden(ground, observer, at(4e5 + F64(end.0) * 1000.0, -9e4 + F64(end.1) * 1000.0))
  expect (F64(found) / 100.0).is_near(
    hidden_on_sphere(downs, start, end, observer.eye_height),
    0.03,
  )
}
