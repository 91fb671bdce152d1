// What trees hide. A wood keeps its own outline and isn't fitted to the grid, so a belt that's much
// narrower than a cell still counts. Its trees are solid from the ground to their tops.
import ./ground { Ground, Spot }
import ./sight_line { Centimeters, SightLine, Span }

// Less than this many meters is only an error of rounding. Without it, a home that's exactly on an
// outline could have a sliver of the wood in front of its eyes when it looks the other way.
pub const hair = 1e-6

pub type Kind = deciduous | evergreen
pub type Outline = List<Spot> where it.size >= 3

// The circle around the outline lets most sight lines pass the wood by with one test. `line` is
// the wood's line in woods.csv.
pub type Wood {
  pub readonly name: Text,
  pub readonly line: Int,
  pub readonly kind: Kind,
  pub readonly height: F64,
  pub readonly outline: Outline,
  center: Spot,
  radius: F64,
}

pub fn Wood.new(
  kind: Kind,
  height: F64,
  take outline: Outline,
  name: Str = "",
  line: Int = 0,
) -> Wood {
  center = Spot {
    east: outline.sum(corner => corner.east) / F64(outline.size),
    north: outline.sum(corner => corner.north) / F64(outline.size),
  }

  var radius = 0.0
  for corner in outline { radius = max(radius, center.distance_to(corner)) }
  Wood { name, line, kind, height, outline, center, radius: radius + hair }
}

// Returns how far along the line a spot is, and how far to its left.
fn offsets(line: SightLine, spot: Spot) -> (F64, F64) {
  east = spot.east - line.from.east
  north = spot.north - line.from.north
  (
    east * line.east_per_meter + north * line.north_per_meter,
    north * line.east_per_meter - east * line.north_per_meter,
  )
}

fn Wood.is_near(self, line: SightLine) -> Bool {
  (along, left) = offsets(line, @center)
  left.abs() <= @radius and -@radius <= along <= line.length + @radius
}

// Returns the distances at which the line, extended both ways, goes in and out of the wood by
// turns.
fn Wood.crossings(self, line: SightLine) -> List<F64> {
  var distances = List<F64>(), previous = offsets(line, @outline[@outline.size - 1])
  for corner in @outline {
    (along, left) = offsets(line, corner)
    if (left > 0.0) != (previous.1 > 0.0) {
      distances.push(along + (previous.0 - along) * left / (left - previous.1))
    }

    previous = (along, left)
  }

  distances.sort_by(distance => distance)
  distances
}

// Only the direction of this line means anything.
fn due_east(from: Spot) -> SightLine {
  SightLine {
    from,
    length: 0.0,
    east_per_meter: 1.0,
    north_per_meter: 0.0,
    eye_level: 0.0,
    foot_level: 0.0,
  }
}

// Whether a spot is among the trees, and not outside them or in a clearing.
pub fn Wood.covers(self, spot: Spot) -> Bool {
  line = due_east(spot)
  @is_near(line) and @crossings(line).count(distance => distance > 0.0) % 2 == 1
}

// Whether the outline is anywhere a millimeter wide. Its area wouldn't tell, since the halves of a
// figure of eight cancel out. So this looks east between every two corners, at two places in case
// the sides cross at one.
pub fn Wood.has_trees(self) -> Bool {
  norths = @outline.map(corner => corner.north).sorted_by(north => north)
  for index in 1..norths.size {
    gap = norths[index] - norths[index - 1]
    for share in [0.3, 0.7] {
      from = Spot { east: @center.east, north: norths[index - 1] + share * gap }
      if @crossings(due_east(from)).chunks(2).any(pair => pair[1] - pair[0] > 0.001) { return true }
    }
  }

  false
}

// From `start` to `end` meters along a line, it's in one wood.
data Stretch { start: F64, end: F64, kind: Kind, height: F64 }

fn stretches_along(line: SightLine, woods: [Wood]) -> List<Stretch> {
  var stretches = List<Stretch>()
  for wood in woods {
    if not wood.is_near(line) { continue }
    for pair in wood.crossings(line).chunks(2) {
      (start, end) = (max(pair[0], hair), min(pair[1], line.length))
      if end - start > hair {
        stretches.push(Stretch { start, end, kind: wood.kind, height: wood.height })
      }
    }
  }

  stretches
}

fn tallest(stretches: [Stretch], kind: Kind, distance: F64) -> F64? {
  var height: F64? = none
  for stretch in stretches {
    if stretch.kind == kind and stretch.start <= distance < stretch.end {
      height = max(height else 0.0, stretch.height)
    }
  }

  height
}

// Returns the tops of the trees of that kind along a line. Where woods overlap, the tallest counts.
fn canopy(line: SightLine, ground: Ground, stretches: [Stretch], kind: Kind) -> List<Span> {
  var ends = List<F64>(), spans = List<Span>()
  for stretch in stretches {
    if stretch.kind == kind { ends.extend([stretch.start, stretch.end]) }
  }

  ends.sort_by(distance => distance)
  for index in 1..ends.size {
    height = tallest(stretches, kind, ends[index - 1]) else continue
    line.each_span(ground, ends[index - 1], ends[index], height, span => spans.push(span))
  }

  spans
}

fn hidden_by_leaves(line: SightLine, tops: [Span]) -> Centimeters {
  var steepest = -F64.infinity()
  for span in tops { steepest = max(steepest, span.steepest()) }
  line.hidden_by(steepest)
}

// Whether a line with that slope passes below the treetops for more than `see_through` meters.
fn is_blocked(tops: [Span], slope: F64, see_through: F64) -> Bool {
  var depth = 0.0
  for span in tops {
    depth += span.meters_above(slope)
    if depth > see_through + hair { return true }
  }

  false
}

// A higher line never passes through more wood, so this halves its way to the first centimeter of
// the far end whose middle can be seen. That's no higher than what the same trees hide in leaf.
fn hidden_by_branches(
  line: SightLine,
  tops: [Span],
  see_through: F64,
  in_leaf: Centimeters,
) -> Centimeters {
  var low: Centimeters = 0, high = in_leaf
  while low < high {
    middle = (low + high) / 2
    slope = line.slope_to(line.length, line.foot_level + (F64(middle) + 0.5) / 100.0)
    if is_blocked(tops, slope, see_through) { low = middle + 1 } else { high = middle }
  }

  low
}

// How far up from the ground the far end of a line is hidden, by each sort of tree.
pub data Screens { evergreen: Centimeters, in_leaf: Centimeters, bare: Centimeters }

// One tree in leaf blocks a line. Bare trees only do so once it has passed below the tops of more
// than `see_through` meters of them, in one wood or in several.
pub fn screens(line: SightLine, ground: Ground, woods: [Wood], see_through: F64) -> Screens {
  // Trees that aren't there hide nothing.
  claim if woods.is_empty() { result == Screens { evergreen: 0, in_leaf: 0, bare: 0 } }

  stretches = stretches_along(line, woods)
  if stretches.is_empty() { return Screens { evergreen: 0, in_leaf: 0, bare: 0 } }

  evergreen = hidden_by_leaves(line, canopy(line, ground, stretches, :evergreen))
  deciduous = canopy(line, ground, stretches, :deciduous)
  in_leaf = hidden_by_leaves(line, deciduous)
  Screens { evergreen, in_leaf, bare: hidden_by_branches(line, deciduous, see_through, in_leaf) }
}
