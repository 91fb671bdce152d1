// What trees hide. A wood keeps its own outline and isn't fitted to the grid, so a belt that's much
// narrower than a cell still counts. Its trees are solid from the ground to their tops.
import ./ground { Ground }
import ./plots { Plot, hair }
import ./sight_line { Centimeters, SightLine, Span }

pub type Kind = deciduous | evergreen

// `line` is the wood's line in its file.
pub data Wood { name: Text, line: Int, kind: Kind, height: F64, plot: Plot }

// The trees that were felled on a plot are back up to `regrown` meters, which is 0 if they're gone.
pub data Cut { plot: Plot, regrown: F64 = 0.0 }

// Felling only clears the woods that were there before, and never what's planted.
pub data Changes { felled: List<Cut> = [], planted: List<Wood> = [] }

// From `start` to `end` meters along a line, it's in one wood.
data Stretch { start: F64, end: F64, kind: Kind, height: F64 }

fn stretches_along(line: SightLine, woods: [Wood]) -> List<Stretch> {
  claim if woods.is_empty() { result.is_empty() }

  var stretches = List<Stretch>()
  for wood in woods {
    if not wood.plot.is_near(line) { continue }
    for pair in wood.plot.crossings(line).chunks(2) {
      (start, end) = (max(pair[0], hair), min(pair[1], line.length))
      if end - start > hair {
        stretches.push(Stretch { start, end, kind: wood.kind, height: wood.height })
      }
    }
  }

  stretches
}

// From `start` to `end` meters along a line, it's in one felling.
data Gap { start: F64, end: F64, regrown: F64 }

// The gaps come in order along the line, and may overlap.
fn gaps_along(line: SightLine, felled: [Cut]) -> List<Gap> {
  var gaps = List<Gap>()
  for Cut { plot, regrown } in felled {
    if not plot.is_near(line) { continue }
    for pair in plot.crossings(line).chunks(2) {
      gaps.push(Gap { start: pair[0], end: pair[1], regrown })
    }
  }

  gaps.sort_by(gap => (gap.start, gap.end))
  gaps
}

// Returns the first part of the stretch whose trees are now all of one height, which is 0 if
// they're gone. The felling that leaves them lowest counts, and they never grow back taller than
// they were, or felling could hide what the wood didn't.
//
// Edges that are within a hair of each other are the same edge, or else rounding could leave a
// sliver of taller trees, which would hide as much as the whole.
fn Stretch.first_part(self, gaps: [Gap]) -> Stretch {
  // Felling never leaves trees taller than they were.
  claim if @height > 0.0 { result.height <= @height }

  var part = self
  for gap in gaps {
    if not (gap.regrown < part.height) { continue }
    if @start < gap.start - hair {
      part.end = min(part.end, gap.start)
      break
    }

    if @start < gap.end or @end <= gap.end + hair {
      part.height = gap.regrown
      part.end = gap.end
    }
  }

  Stretch { ..part, end: if part.end + hair < @end { part.end } else { @end } }
}

// Visits each part of the stretch that has trees now, with the height that they have.
fn Stretch.each_standing(self, gaps: [Gap], visit: fn(Stretch)) {
  var rest = self
  loop {
    part = rest.first_part(gaps)
    if part.height > 0.0 { visit(part) }
    if part.end >= @end { return }
    rest.start = part.end
  }
}

fn tallest(stretches: [Stretch], kind: Kind, distance: F64) -> F64? {
  var height: F64? = none
  for stretch in stretches {
    if stretch.kind == kind and stretch.start <= distance < stretch.end {
      height = max(height else 0.0, stretch.height)
    }
  }

  height
}

// Returns the tops of the trees of that kind along a line. Where woods overlap, the tallest counts.
fn canopy(
  line: SightLine,
  ground: Ground,
  stretches: [Stretch],
  kind: Kind,
  gaps: [Gap],
) -> List<Span> {
  var ends = List<F64>(), spans = List<Span>()
  for stretch in stretches {
    if stretch.kind == kind { ends.extend([stretch.start, stretch.end]) }
  }

  ends.sort_by(distance => distance)
  for index in 1..ends.size {
    height = tallest(stretches, kind, ends[index - 1]) else continue
    line.each_span(ground, ends[index - 1], ends[index], height, span => {
      stretch = Stretch { start: span.entry, end: span.exit, kind, height }
      stretch.each_standing(gaps, part => {
        lowered_by = height - part.height
        spans.push(Span { ..span, entry: part.start, exit: part.end, a: span.a - lowered_by })
      })
    })
  }

  spans
}

// What one line passes through.
data Trees { existing: List<Stretch>, gaps: List<Gap>, planted: List<Stretch> }

// Returns the tops of all the trees of that kind, where some may be under others. Each work only
// cuts, lowers or adds spans, and leaves the rest as they were. So not even rounding can make a
// felling hide more, or a planting less.
fn Trees.tops(self, line: SightLine, ground: Ground, kind: Kind) -> List<Span> {
  var spans = canopy(line, ground, @existing, kind, @gaps)
  for stretch in @planted {
    if stretch.kind != kind { continue }
    line.each_span(ground, stretch.start, stretch.end, stretch.height, span => spans.push(span))
  }

  spans
}

// Returns the tops of just the tallest trees of that kind, so that none is under another.
fn Trees.highest_tops(self, line: SightLine, ground: Ground, kind: Kind) -> List<Span> {
  var standing = copy @planted
  for stretch in @existing { stretch.each_standing(@gaps, part => standing.push(part)) }
  canopy(line, ground, standing, kind, [])
}

fn hidden_by_leaves(line: SightLine, tops: [Span]) -> Centimeters {
  var steepest = -F64.infinity()
  for span in tops { steepest = max(steepest, span.steepest()) }
  line.hidden_by(steepest)
}

// Whether a line with that slope passes below the treetops for more than `see_through` meters.
fn is_blocked(tops: [Span], slope: F64, see_through: F64) -> Bool {
  var depth = 0.0
  for span in tops {
    depth += span.meters_above(slope)
    if depth > see_through + hair { return true }
  }

  false
}

// A higher line never passes through more wood, so this halves its way to the first centimeter of
// the far end whose middle can be seen. That's no higher than what the same trees hide in leaf.
fn hidden_by_branches(
  line: SightLine,
  tops: [Span],
  see_through: F64,
  in_leaf: Centimeters,
) -> Centimeters {
  var low: Centimeters = 0, high = in_leaf
  while low < high {
    middle = (low + high) / 2
    slope = line.slope_to(line.length, line.foot_level + (F64(middle) + 0.5) / 100.0)
    if is_blocked(tops, slope, see_through) { low = middle + 1 } else { high = middle }
  }

  low
}

// How far up from the ground the far end of a line is hidden, by each sort of tree.
pub data Screens { evergreen: Centimeters, in_leaf: Centimeters, bare: Centimeters }

// One tree in leaf blocks a line. Bare trees only do so once it has passed below the tops of more
// than `see_through` meters of them, in one wood or in several.
pub fn screens(
  line: SightLine,
  ground: Ground,
  woods: [Wood],
  see_through: F64,
  changes: Changes = Changes {},
) -> Screens {
  // Trees that aren't there hide nothing, so nothing grows back along a line that meets no wood.
  claim if stretches_along(line, woods).is_empty()
      and stretches_along(line, changes.planted).is_empty() {
    result == Screens { evergreen: 0, in_leaf: 0, bare: 0 }
  }

  existing = stretches_along(line, woods)
  planted = stretches_along(line, changes.planted)
  if existing.is_empty() and planted.is_empty() {
    return Screens { evergreen: 0, in_leaf: 0, bare: 0 }
  }

  trees = Trees { existing, gaps: gaps_along(line, changes.felled), planted }
  evergreen = hidden_by_leaves(line, trees.tops(line, ground, :evergreen))
  deciduous = trees.tops(line, ground, :deciduous)
  in_leaf = hidden_by_leaves(line, deciduous)

  // Bare trees' depth counts once, so it needs tops that don't overlap. With no planting, none do.
  branches = if trees.planted.is_empty() {
    deciduous
  } else {
    trees.highest_tops(line, ground, :deciduous)
  }

  Screens { evergreen, in_leaf, bare: hidden_by_branches(line, branches, see_through, in_leaf) }
}
