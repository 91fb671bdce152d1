// The ground inside an outline, and where a line goes in and out of it.
import ./ground { Spot }
import ./sight_line { SightLine }

// Less than this many meters is only an error of rounding. Without it, a home that's exactly on an
// outline could have a sliver of the wood in front of its eyes when it looks the other way.
pub const hair = 1e-6

pub type Outline = List<Spot> where it.size >= 3

// The circle around the outline lets most sight lines pass the plot by with one test.
pub type Plot { pub readonly outline: Outline, center: Spot, radius: F64 }

pub fn Plot.new(take outline: Outline) -> Plot {
  center = Spot {
    east: outline.sum(corner => corner.east) / F64(outline.size),
    north: outline.sum(corner => corner.north) / F64(outline.size),
  }

  var radius = 0.0
  for corner in outline { radius = max(radius, center.distance_to(corner)) }
  Plot { outline, center, radius: radius + hair }
}

// A straight line on the map that runs on both ways. Distances along it are measured from `origin`.
data Axis { origin: Spot, east_per_meter: F64, north_per_meter: F64 }

fn eastward(origin: Spot) -> Axis { Axis { origin, east_per_meter: 1.0, north_per_meter: 0.0 } }
fn northward(origin: Spot) -> Axis { Axis { origin, east_per_meter: 0.0, north_per_meter: 1.0 } }

fn axis_of(line: SightLine) -> Axis {
  SightLine { from, east_per_meter, north_per_meter, .. } = line
  Axis { origin: from, east_per_meter, north_per_meter }
}

// How far along an axis a spot is, and how far to its left.
data Offset { along: F64, left: F64 }

fn Axis.offset_of(self, spot: Spot) -> Offset {
  east = spot.east - @origin.east
  north = spot.north - @origin.north
  Offset {
    along: east * @east_per_meter + north * @north_per_meter,
    left: north * @east_per_meter - east * @north_per_meter,
  }
}

// Returns how far along an axis it's crossed by the side between two corners, if it is.
fn crossing(from: Offset, to: Offset) -> F64? {
  if (to.left > 0.0) == (from.left > 0.0) { return none }
  to.along + (from.along - to.along) * to.left / (to.left - from.left)
}

// Returns the distances at which the axis goes in and out of the plot by turns.
fn Plot.crossings_along(self, axis: Axis) -> List<F64> {
  var distances = List<F64>(), from = axis.offset_of(@outline[@outline.size - 1])
  for corner in @outline {
    to = axis.offset_of(corner)
    if crossing(from, to) is some(distance) { distances.push(distance) }
    from = to
  }

  distances.sort_by(distance => distance)
  distances
}

// These include any that are behind the eye, or past the far end.
pub fn Plot.crossings(self, line: SightLine) -> List<F64> { @crossings_along(axis_of(line)) }

pub fn Plot.is_near(self, line: SightLine) -> Bool {
  Offset { along, left } = axis_of(line).offset_of(@center)
  left.abs() <= @radius and -@radius <= along <= line.length + @radius
}

// Whether the side between two corners passes due east of a spot. A spot is inside an outline if an
// odd number of its sides do.
fn passes_east_of(spot: Spot, from: Spot, to: Spot) -> Bool {
  start = Offset { along: from.east - spot.east, left: from.north - spot.north }
  end = Offset { along: to.east - spot.east, left: to.north - spot.north }
  crossing(start, end) is some(distance) and distance > 0.0
}

// Whether a spot is inside the outline, and not in a clearing.
pub fn Plot.covers(self, spot: Spot) -> Bool {
  Offset { along, left } = eastward(spot).offset_of(@center)
  if left.abs() > @radius or along.abs() > @radius { return false }
  var is_inside = false, from = @outline[@outline.size - 1]
  for to in @outline {
    if passes_east_of(spot, from, to) { is_inside = not is_inside }
    from = to
  }

  is_inside
}

// A quick test, which is only false if the two are farther apart than that.
pub fn Plot.may_come_within(self, meters: F64, other: Plot) -> Bool {
  @center.distance_to(other.center) <= @radius + other.radius + meters
}

// `gap` is how far a spot is from an outline.
pub data Probe { spot: Spot, gap: F64 = F64.infinity(), is_inside: Bool = false }

// Returns the spots that are at most that far from the outline, without being on it. Asking
// `covers` about each would be slow, since outlines may have thousands of corners. So the spots are
// sorted from the south, and each side is only tried against those that are about level with it.
pub fn Plot.close_spots(self, spots: [Spot], meters: F64) -> List<Probe> {
  var probes = spots.sorted_by(spot => spot.north).map(spot => Probe { spot })
  var from = @outline[@outline.size - 1]
  for to in @outline {
    (south, north) = (min(from.north, to.north), max(from.north, to.north))
    first = probes.partition_point(probe => probe.spot.north < south - meters)
    for edit probe in probes[first..] {
      spot = probe.spot
      if spot.north > north + meters { break }
      probe.gap = min(probe.gap, spot.distance_to_segment(from, to))
      if south <= spot.north < north and passes_east_of(spot, from, to) {
        probe.is_inside = not probe.is_inside
      }
    }

    from = to
  }

  probes.filter(probe => hair < probe.gap <= meters)
}

// Whether the outline is anywhere a millimeter wide. Its area wouldn't tell, since the halves of a
// figure of eight cancel out. So this looks east between every two corners, at two places in case
// the sides cross at one.
pub fn Plot.has_ground(self) -> Bool {
  norths = @outline.map(corner => corner.north).sorted_by(north => north)
  for index in 1..norths.size {
    gap = norths[index] - norths[index - 1]
    for share in [0.3, 0.7] {
      from = Spot { east: @center.east, north: norths[index - 1] + share * gap }
      if @crossings_along(eastward(from)).chunks(2).any(pair => pair[1] - pair[0] > 0.001) {
        return true
      }
    }
  }

  false
}

// The middle, and then one other place, in case the sides cross there and leave no ground between.
const shares_up_a_strip = [0.5, 0.3]

// The middle, and then outward to just inside each edge, for a caller that can't use the middle.
const shares_across_a_plot = [0.5, 0.25, 0.75, 0.05, 0.95]

// Returns a few spots that are both in the plot and in a rectangle, with the most central first,
// or none if the two don't overlap. It cuts the rectangle into strips wherever the outline turns or
// leaves it, and looks east along them, from the widest.
pub fn Plot.spots_between(self, southwest: Spot, northeast: Spot) -> List<Spot> {
  var norths = @outline.map(corner => corner.north)
  for east in [southwest.east, northeast.east] {
    norths.append(@crossings_along(northward(Spot { east, north: 0.0 })))
  }

  norths =
    norths.map(north => north.clamp(southwest.north, northeast.north)).sorted_by(north => north)
  strips = List.filled_by(norths.size - 1, at => (norths[at], norths[at + 1] - norths[at]))
  for (south, width) in strips.sorted_by(strip => -strip.1) {
    if width <= hair { break }
    for share in shares_up_a_strip {
      north = south + share * width
      for pair in @crossings_along(eastward(Spot { east: 0.0, north })).chunks(2) {
        (west, east) = (max(pair[0], southwest.east), min(pair[1], northeast.east))
        if east - west > hair {
          return shares_across_a_plot.map(part => Spot { east: west + part * (east - west), north })
        }
      }
    }
  }

  []
}
