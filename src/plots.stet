// The ground inside an outline, and where a line goes in and out of it.
import ./ground { Spot }
import ./sight_line { SightLine }

// Less than this many meters is only an error of rounding. Without it, a home that's exactly on an
// outline could have a sliver of the wood in front of its eyes when it looks the other way.
pub const hair = 1e-6

pub type Outline = List<Spot> where it.size >= 3

// The circle around the outline lets most sight lines pass the plot by with one test.
pub type Plot { pub readonly outline: Outline, center: Spot, radius: F64 }

pub fn Plot.new(take outline: Outline) -> Plot {
  center = Spot {
    east: outline.sum(corner => corner.east) / F64(outline.size),
    north: outline.sum(corner => corner.north) / F64(outline.size),
  }

  var radius = 0.0
  for corner in outline { radius = max(radius, center.distance_to(corner)) }
  Plot { outline, center, radius: radius + hair }
}

// Returns how far along the line a spot is, and how far to its left.
fn offsets(line: SightLine, spot: Spot) -> (F64, F64) {
  east = spot.east - line.from.east
  north = spot.north - line.from.north
  (
    east * line.east_per_meter + north * line.north_per_meter,
    north * line.east_per_meter - east * line.north_per_meter,
  )
}

pub fn Plot.is_near(self, line: SightLine) -> Bool {
  (along, left) = offsets(line, @center)
  left.abs() <= @radius and -@radius <= along <= line.length + @radius
}

// Returns the distances at which the line, extended both ways, goes in and out of the plot by
// turns.
pub fn Plot.crossings(self, line: SightLine) -> List<F64> {
  var distances = List<F64>(), previous = offsets(line, @outline[@outline.size - 1])
  for corner in @outline {
    (along, left) = offsets(line, corner)
    if (left > 0.0) != (previous.1 > 0.0) {
      distances.push(along + (previous.0 - along) * left / (left - previous.1))
    }

    previous = (along, left)
  }

  distances.sort_by(distance => distance)
  distances
}

// Only the direction of this line means anything.
fn due_east(from: Spot) -> SightLine {
  SightLine {
    from,
    length: 0.0,
    east_per_meter: 1.0,
    north_per_meter: 0.0,
    eye_level: 0.0,
    foot_level: 0.0,
  }
}

// Whether a spot is inside the outline, and not in a clearing.
pub fn Plot.covers(self, spot: Spot) -> Bool {
  line = due_east(spot)
  @is_near(line) and @crossings(line).count(distance => distance > 0.0) % 2 == 1
}

// A quick test, which is only false if the two are farther apart than that.
pub fn Plot.may_come_within(self, meters: F64, other: Plot) -> Bool {
  @center.distance_to(other.center) <= @radius + other.radius + meters
}

data Probe { spot: Spot, gap: F64 = F64.infinity(), is_inside: Bool = false }

// Whether any spot that's on the given side of the outline is at most that far from it, without
// being on it. Outlines may have thousands of corners, so the spots are sorted from the south, and
// each side is only tried against those that are about level with it.
pub fn Plot.passes_close_to(self, spots: [Spot], meters: F64, is_inside: Bool) -> Bool {
  var probes = spots.sorted_by(spot => spot.north).map(spot => Probe { spot })
  var from = @outline[@outline.size - 1]
  for to in @outline {
    (south, north) = (min(from.north, to.north), max(from.north, to.north))
    first = probes.partition_point(probe => probe.spot.north < south - meters)
    for edit probe in probes[first..] {
      spot = probe.spot
      if spot.north > north + meters { break }
      probe.gap = min(probe.gap, spot.distance_to_segment(from, to))
      if south <= spot.north < north {
        share = (spot.north - from.north) / (to.north - from.north)
        if spot.east < from.east + share * (to.east - from.east) {
          probe.is_inside = not probe.is_inside
        }
      }
    }

    from = to
  }

  probes.any(probe => probe.is_inside == is_inside and hair < probe.gap <= meters)
}

// Whether the outline is anywhere a millimeter wide. Its area wouldn't tell, since the halves of a
// figure of eight cancel out. So this looks east between every two corners, at two places in case
// the sides cross at one.
pub fn Plot.has_ground(self) -> Bool {
  norths = @outline.map(corner => corner.north).sorted_by(north => north)
  for index in 1..norths.size {
    gap = norths[index] - norths[index - 1]
    for share in [0.3, 0.7] {
      from = Spot { east: @center.east, north: norths[index - 1] + share * gap }
      if @crossings(due_east(from)).chunks(2).any(pair => pair[1] - pair[0] > 0.001) { return true }
    }
  }

  false
}

// Returns a few spots that are both in the plot and in a rectangle, with the most central first,
// or none if the two don't overlap. It cuts the rectangle into strips wherever the outline turns or
// leaves it, and looks east along them, from the widest.
pub fn Plot.spots_between(self, southwest: Spot, northeast: Spot) -> List<Spot> {
  var norths = @outline.map(corner => corner.north)
  for east in [southwest.east, northeast.east] {
    edge = SightLine {
      ..due_east(Spot { east, north: 0.0 }),
      east_per_meter: 0.0,
      north_per_meter: 1.0,
    }

    norths.append(@crossings(edge))
  }

  norths =
    norths.map(north => north.clamp(southwest.north, northeast.north)).sorted_by(north => north)
  strips = List.filled_by(norths.size - 1, at => (norths[at], norths[at + 1] - norths[at]))
  for (south, width) in strips.sorted_by(strip => -strip.1) {
    if width <= hair { break }
    for share in [0.5, 0.3] {
      north = south + share * width
      for pair in @crossings(due_east(Spot { east: 0.0, north })).chunks(2) {
        (west, east) = (max(pair[0], southwest.east), min(pair[1], northeast.east))
        if east - west > hair {
          return [0.5, 0.25, 0.75, 0.05, 0.95].map(part => Spot {
            east: west + part * (east - west),
            north,
          })
        }
      }
    }
  }

  []
}
