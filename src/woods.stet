// What trees hide. A wood keeps its own outline and isn't fitted to the grid, so a belt that's much
// narrower than a cell still counts. Its trees are solid from the ground to their tops.
import ./ground { Ground, Spot }
import ./sight_line { Centimeters, SightLine }

// A sight line is cut into paces of this many meters, and trees are looked for in the middle of
// each.
const pace = 2.0

pub type Kind = deciduous | evergreen
pub type Outline = List<Spot> where it.size >= 3

// The circle around the outline lets most sight lines pass the wood by with one test.
pub type Wood {
  pub readonly kind: Kind,
  pub readonly height: F64,
  pub readonly outline: Outline,
  center: Spot,
  radius: F64,
}

pub fn Wood.new(kind: Kind, height: F64, take outline: Outline) -> Wood {
  center = Spot {
    east: outline.sum(corner => corner.east) / F64(outline.size),
    north: outline.sum(corner => corner.north) / F64(outline.size),
  }

  var radius = 0.0
  for corner in outline { radius = max(radius, center.distance_to(corner)) }
  Wood { kind, height, outline, center, radius: radius + pace }
}

// Returns how far along the line a spot is, and how far to its left.
fn offsets(line: SightLine, spot: Spot) -> (F64, F64) {
  east = spot.east - line.from.east
  north = spot.north - line.from.north
  (
    east * line.east_per_meter + north * line.north_per_meter,
    north * line.east_per_meter - east * line.north_per_meter,
  )
}

fn Wood.is_near(self, line: SightLine) -> Bool {
  (along, left) = offsets(line, @center)
  left.abs() <= @radius and -@radius <= along <= line.length + @radius
}

// Returns the distances at which the line, extended both ways, goes in and out of the wood by
// turns.
fn Wood.crossings(self, line: SightLine) -> List<F64> {
  var distances = List<F64>(), previous = offsets(line, @outline[@outline.size - 1])
  for corner in @outline {
    (along, left) = offsets(line, corner)
    if (left > 0.0) != (previous.1 > 0.0) {
      distances.push(along + (previous.0 - along) * left / (left - previous.1))
    }

    previous = (along, left)
  }

  distances.sort_by(distance => distance)
  distances
}

// The paces `start..end` of a line are in one wood.
data Stretch { start: Int, end: Int, kind: Kind, height: F64 }

// Returns how many paces of the line have their middles before `distance`.
fn paces_before(line: SightLine, distance: F64) -> Int {
  (distance.clamp(0.0, line.length) / pace - 0.5).ceil().to_int()
    else panic("coordinates are checked as they're read")
}

fn stretches_along(line: SightLine, woods: [Wood]) -> List<Stretch> {
  var stretches = List<Stretch>()
  for wood in woods {
    if not wood.is_near(line) { continue }
    for pair in wood.crossings(line).chunks(2) {
      start = paces_before(line, pair[0])
      end = paces_before(line, pair[1])
      if start < end {
        stretches.push(Stretch { start, end, kind: wood.kind, height: wood.height })
      }
    }
  }

  stretches
}

fn tallest(stretches: [Stretch], kind: Kind, at: Int) -> F64? {
  var height: F64? = none
  for stretch in stretches {
    if stretch.kind == kind and stretch.start <= at < stretch.end {
      height = max(height else 0.0, stretch.height)
    }
  }

  height
}

// Calls `visit` with the slope to the treetops at each pace that has trees of that kind. Where
// woods overlap, a pace still counts once.
fn each_treetop(line: SightLine, ground: Ground, stretches: [Stretch], kind: Kind, visit: fn(F64)) {
  var ends = List<Int>()
  for stretch in stretches {
    if stretch.kind == kind { ends.extend([stretch.start, stretch.end]) }
  }

  ends.sort()
  for index in 1..ends.size {
    height = tallest(stretches, kind, ends[index - 1]) else continue
    for at in ends[index - 1]..ends[index] {
      distance = (F64(at) + 0.5) * pace
      visit(line.slope_to(distance, ground.height_at(line.spot_at(distance)) + height))
    }
  }
}

// How far up from the ground the far end of a line is hidden, by each sort of tree.
pub data Screens { evergreen: Centimeters, in_leaf: Centimeters, bare: Centimeters }

// One tree in leaf blocks a line. Bare trees only do so once it has passed below the tops of more
// than `see_through` meters of them, in one wood or in several.
pub fn screens(line: SightLine, ground: Ground, woods: [Wood], see_through: F64) -> Screens {
  // Trees that aren't there hide nothing.
  claim if woods.is_empty() { result == Screens { evergreen: 0, in_leaf: 0, bare: 0 } }

  stretches = stretches_along(line, woods)
  if stretches.is_empty() { return Screens { evergreen: 0, in_leaf: 0, bare: 0 } }

  var evergreen = -F64.infinity(), in_leaf = -F64.infinity()
  each_treetop(line, ground, stretches, :evergreen, slope => { evergreen = max(evergreen, slope) })

  // This keeps the fewest treetops that could block a line, and the steepest. A line has to pass
  // below all of them to be blocked, so the least of them decides.
  var blockers = Heap<F64>()
  needed = ((see_through / pace).to_int() else panic("the depth is checked as it's read")) + 1
  each_treetop(line, ground, stretches, :deciduous, slope => {
    in_leaf = max(in_leaf, slope)
    if blockers.size < needed {
      blockers.push(slope, is_lower)
    } else if blockers.peek() is some(least) and slope > least {
      _ = blockers.replace_first(slope, is_lower)
    }
  })

  Screens {
    evergreen: line.hidden_by(evergreen),
    in_leaf: line.hidden_by(in_leaf),
    bare: if blockers.size == needed and blockers.peek() is some(least) {
      line.hidden_by(least)
    } else {
      0
    },
  }
}

fn is_lower(a: F64, b: F64) -> Bool { a < b }
