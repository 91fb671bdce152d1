// What trees hide. A wood keeps its own outline and isn't fitted to the grid, so a belt that's much
// narrower than a cell still counts. Its trees are solid from the ground to their tops.
import ./ground { Ground }
import ./plots { Outline, Plot, hair }
import ./sight_line { Centimeters, SightLine, Span }

pub type Kind = deciduous | evergreen

// `line` is the wood's line in its file.
pub data Wood { name: Text, line: Int, kind: Kind, height: F64, plot: Plot }

pub fn Wood.new(
  kind: Kind,
  height: F64,
  take outline: Outline,
  name: Str = "",
  line: Int = 0,
) -> Wood {
  Wood { name, line, kind, height, plot: Plot(outline) }
}

// From `start` to `end` meters along a line, it's in one wood.
data Stretch { start: F64, end: F64, kind: Kind, height: F64 }

fn stretches_along(line: SightLine, woods: [Wood]) -> List<Stretch> {
  var stretches = List<Stretch>()
  for wood in woods {
    if not wood.plot.is_near(line) { continue }
    for pair in wood.plot.crossings(line).chunks(2) {
      (start, end) = (max(pair[0], hair), min(pair[1], line.length))
      if end - start > hair {
        stretches.push(Stretch { start, end, kind: wood.kind, height: wood.height })
      }
    }
  }

  stretches
}

fn tallest(stretches: [Stretch], kind: Kind, distance: F64) -> F64? {
  var height: F64? = none
  for stretch in stretches {
    if stretch.kind == kind and stretch.start <= distance < stretch.end {
      height = max(height else 0.0, stretch.height)
    }
  }

  height
}

// Returns the tops of the trees of that kind along a line. Where woods overlap, the tallest counts.
fn canopy(line: SightLine, ground: Ground, stretches: [Stretch], kind: Kind) -> List<Span> {
  var ends = List<F64>(), spans = List<Span>()
  for stretch in stretches {
    if stretch.kind == kind { ends.extend([stretch.start, stretch.end]) }
  }

  ends.sort_by(distance => distance)
  for index in 1..ends.size {
    height = tallest(stretches, kind, ends[index - 1]) else continue
    line.each_span(ground, ends[index - 1], ends[index], height, span => spans.push(span))
  }

  spans
}

fn hidden_by_leaves(line: SightLine, tops: [Span]) -> Centimeters {
  var steepest = -F64.infinity()
  for span in tops { steepest = max(steepest, span.steepest()) }
  line.hidden_by(steepest)
}

// Whether a line with that slope passes below the treetops for more than `see_through` meters.
fn is_blocked(tops: [Span], slope: F64, see_through: F64) -> Bool {
  var depth = 0.0
  for span in tops {
    depth += span.meters_above(slope)
    if depth > see_through + hair { return true }
  }

  false
}

// A higher line never passes through more wood, so this halves its way to the first centimeter of
// the far end whose middle can be seen. That's no higher than what the same trees hide in leaf.
fn hidden_by_branches(
  line: SightLine,
  tops: [Span],
  see_through: F64,
  in_leaf: Centimeters,
) -> Centimeters {
  var low: Centimeters = 0, high = in_leaf
  while low < high {
    middle = (low + high) / 2
    slope = line.slope_to(line.length, line.foot_level + (F64(middle) + 0.5) / 100.0)
    if is_blocked(tops, slope, see_through) { low = middle + 1 } else { high = middle }
  }

  low
}

// How far up from the ground the far end of a line is hidden, by each sort of tree.
pub data Screens { evergreen: Centimeters, in_leaf: Centimeters, bare: Centimeters }

// One tree in leaf blocks a line. Bare trees only do so once it has passed below the tops of more
// than `see_through` meters of them, in one wood or in several.
pub fn screens(line: SightLine, ground: Ground, woods: [Wood], see_through: F64) -> Screens {
  // Trees that aren't there hide nothing.
  claim if woods.is_empty() { result == Screens { evergreen: 0, in_leaf: 0, bare: 0 } }

  stretches = stretches_along(line, woods)
  if stretches.is_empty() { return Screens { evergreen: 0, in_leaf: 0, bare: 0 } }

  evergreen = hidden_by_leaves(line, canopy(line, ground, stretches, :evergreen))
  deciduous = canopy(line, ground, stretches, :deciduous)
  in_leaf = hidden_by_leaves(line, deciduous)
  Screens { evergreen, in_leaf, bare: hidden_by_branches(line, deciduous, see_through, in_leaf) }
}
