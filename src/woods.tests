import ./ground { Spot }
import ./samples { Copse, Hills, Place, at, belt, hilly, plain, standing_at, wood_of }
import ./sight_line { Observer }

// Looks 1,000 m east across a plain, from 2 m up.
fn across(woods: [Wood], see_through: F64 = 50.0, changes: Changes = Changes {}) -> Screens {
  ground = plain(2000.0)
  screens(
    SightLine(ground, standing_at(0.0, 500.0), at(1000.0, 500.0)),
    ground,
    woods,
    see_through,
    changes,
  )
}

const nothing_hidden = Screens { evergreen: 0, in_leaf: 0, bare: 0 }

// The first trees are 500 m away and 10 m above the eye: 2 + 10 × 1000 / 500 m, and 3 cm of curve.
test "a narrow belt hides all year if it's evergreen, and otherwise only in leaf" {
  expect across([belt(:evergreen, 12.0, 500.0, 502.0)])
    == Screens { ..nothing_hidden, evergreen: 2203 }
  expect across([belt(:deciduous, 12.0, 500.0, 502.0)])
    == Screens { ..nothing_hidden, in_leaf: 2203 }
}

test "bare trees hide once they're deeper than one can see through" {
  expect across([belt(:deciduous, 12.0, 500.0, 550.0)]).bare == 0
  expect across([belt(:deciduous, 12.0, 500.0, 552.0)]).bare == 2021
  expect across([belt(:deciduous, 12.0, 500.0, 502.0)], see_through: 0.0).bare == 2203
}

test "the depths of bare woods add up, but not where they overlap" {
  first = belt(:deciduous, 12.0, 500.0, 530.0)
  expect across([first, belt(:deciduous, 12.0, 600.0, 630.0)]).bare == 1815
  expect across([first, first, belt(:deciduous, 12.0, 510.0, 540.0)]).bare == 0
}

// The top is 12.5 cm above the eye: 2 + 0.125 × 1000 / 3.125 m, and 7 cm of curve.
test "a hedge that's close to the eye hides from its near face" {
  expect across([belt(:evergreen, 2.125, 3.125, 20.0)]).evergreen == 4207
}

test "bare trees hide when they're only a little deeper than one can see through" {
  expect across([belt(:deciduous, 12.0, 501.05, 552.95)]).bare > 0
}

test "woods behind the eye or beyond the far end hide nothing" {
  expect across([belt(:evergreen, 30.0, -90.0, 0.0), belt(:deciduous, 30.0, 1000.0, 1200.0)])
    == nothing_hidden
}

test "a home that's on a slanting outline has trees on one side of it only" {
  ground = Ground { ..plain(2000.0), southwest: at(412_000.0, 263_000.0) }
  corners = [at(412_100.1, 263_100.3), at(412_400.1, 264_000.3), at(412_000.0, 264_000.0)]
  step = F64(each(1..30))
  home = standing_at(412_100.1 + step * 9.7, 263_100.3 + step * 29.1)
  woods = [wood_of(:evergreen, 20.0, corners)]
  away = SightLine(ground, home, at(413_900.0, 263_500.0))
  into = SightLine(ground, home, at(412_000.0, 264_100.0))
  expect screens(away, ground, woods, 50.0) == nothing_hidden
  expect screens(into, ground, woods, 50.0).evergreen == 100_000
}

test "bushes around the eye that are level with it hide only what's below that level" {
  expect across([belt(:evergreen, 2.0, -5.0, 5.0)]).evergreen == 207
}

test "a line from a spot to itself meets no trees" {
  line = SightLine(plain(100.0), standing_at(5.0, 5.0), at(5.0, 5.0))
  expect screens(line, plain(100.0), [belt(:evergreen, 9.0, 0.0, 50.0)], 0.0) == nothing_hidden
}

fn coppice(regrown: F64, west: F64, east: F64) -> Cut {
  Cut { plot: belt(:evergreen, 1.0, west, east).plot, regrown }
}

fn swathes(edges: [(F64, F64)]) -> Changes {
  Changes { felled: edges.map(((west, east)) => coppice(0.0, west, east)) }
}

test "fellings leave just the trees that are outside them all" {
  kind = each(Kind.all)
  changes = swathes([(520.0, 570.0), (700.0, 750.0), (490.0, 540.0), (525.0, 530.0)])
  expect across([belt(kind, 12.0, 500.0, 800.0)], 150.0, changes)
    == across([belt(kind, 12.0, 570.0, 700.0), belt(kind, 12.0, 750.0, 800.0)], 150.0)
}

test "a millimeter of a wood that's left between two fellings still hides" {
  firs = belt(:evergreen, 12.0, 400.0, 600.0)
  expect across([firs], changes: swathes([(400.0, 500.0), (500.001, 600.0)])).evergreen == 2203
  expect across([firs], changes: swathes([(400.0, 500.0), (500.0, 600.0)])) == nothing_hidden
}

test "planting is never felled, and its bare depth adds to that of the woods" {
  (oaks, birches) = (belt(:deciduous, 12.0, 500.0, 530.0), belt(:deciduous, 12.0, 600.0, 630.0))
  replanted = Changes { felled: [Cut { plot: birches.plot }], planted: [birches] }
  expect across([oaks, Wood { ..birches, height: 40.0 }], changes: replanted)
    == Screens { evergreen: 0, in_leaf: 2203, bare: 1815 }
  expect across([oaks], changes: Changes { planted: [oaks, oaks] }).bare == 0
}

test "a felling with a wood's own outline leaves nothing, from any corner and either way round" (
  copse: Copse,
  from: Place,
  to: Place,
) {
  wood = copse.wood()
  first = each(0..5)
  turned = wood.plot.outline[first..] + wood.plot.outline[..first]
  changes = Changes { felled: [Cut { plot: Plot(each(turned, turned.reversed())) }] }
  line = SightLine(plain(100.0), from.observer(), to.spot())
  expect screens(line, plain(100.0), [wood], 0.0, changes) == nothing_hidden
}

test "felled trees come back where they stood, each as its own kind" {
  changes = Changes { felled: [coppice(5.0, 100.0, 900.0)] }
  expect across(
    [belt(:deciduous, 12.0, 500.0, 600.0), belt(:evergreen, 9.0, 550.0, 700.0)],
    50.0,
    changes,
  ) == across([belt(:deciduous, 5.0, 500.0, 600.0), belt(:evergreen, 5.0, 550.0, 700.0)])
  expect across([], 50.0, changes) == nothing_hidden
}

test "each felled tree stops growing at the height that it had" {
  changes = Changes { felled: [coppice(10.0, 100.0, 900.0)] }
  kind = each(Kind.all)
  hedge = belt(kind, 3.0, 300.0, 320.0)
  expect across([hedge, belt(kind, 12.0, 500.0, 600.0)], 50.0, changes)
    == across([hedge, belt(kind, 10.0, 500.0, 600.0)])
}

test "where fellings overlap the lowest counts, and bare trees' depth counts once" {
  kind = each(Kind.all)
  felled: List<Cut> = [
    coppice(9.0, 400.0, 700.0),
    coppice(4.0, 450.0, 540.0),
    coppice(0.0, 500.0, 520.0),
  ]
  expect across([belt(kind, 12.0, 500.0, 600.0)], changes: Changes { felled: felled + felled })
    == across([belt(kind, 4.0, 520.0, 540.0), belt(kind, 9.0, 540.0, 600.0)])
}

test "no sliver of taller trees grows back along an edge that outlines share" (
  copse: Copse,
  from: Place,
  to: Place,
) {
  wood = Wood { ..copse.wood(), height: 30.0 }
  quick = each(Cut { plot: wood.plot, regrown: 20.0 }, coppice(20.0, -10.0, 110.0))
  slow = Cut { plot: Plot(wood.plot.outline.reversed()), regrown: each(0.0, 3.0) }
  left = [Wood { ..wood, height: slow.regrown }].filter(one => one.height > 0.0)
  line = SightLine(plain(100.0), from.observer(), to.spot())
  expect screens(line, plain(100.0), [wood], 0.0, Changes { felled: [quick, slow] })
    == screens(line, plain(100.0), left, 0.0)
}

fn is_inside(outline: [Spot], spot: Spot) -> Bool {
  var inside = false
  for index, a in outline {
    b = outline[(index + 1) % outline.size]
    if (a.north > spot.north) != (b.north > spot.north)
        and spot.east < a.east + (spot.north - a.north) / (b.north - a.north) * (b.east - a.east) {
      inside = not inside
    }
  }

  inside
}

// Returns the shares of the way along a line at which it crosses an outline, or passes between the
// centers of two cells of the hills. The treetops are smooth from each of them to the next.
fn breaks(outlined: [Plot], from: Spot, to: Spot) -> List<F64> {
  (east, north) = (to.east - from.east, to.north - from.north)
  var shares: List<F64> = [0.0, 1.0]
  for center in [10.0, 30.0, 50.0, 70.0, 90.0] {
    shares.extend([(center - from.east) / east, (center - from.north) / north])
  }

  for plot in outlined {
    for index, a in plot.outline {
      b = plot.outline[(index + 1) % plot.outline.size]
      (side_east, side_north) = (b.east - a.east, b.north - a.north)
      shares.push(
        ((a.east - from.east) * side_north - (a.north - from.north) * side_east)
          / (east * side_north - north * side_east)
      )
    }
  }

  shares.filter(share => 0.0 <= share <= 1.0).sorted_by(share => share)
}

// A treetop hides the far end up to `hides` meters, and stands for `depth` meters of the line.
data Treetop { hides: F64, depth: F64 }

// Returns the tallest trees of that kind at every centimeter or so, and at the very edges of each
// wood.
fn treetops(
  ground: Ground,
  woods: [Wood],
  changes: Changes,
  kind: Kind,
  from: Observer,
  to: Spot,
) -> List<Treetop> {
  length = from.spot.distance_to(to)
  eye = ground.height_at(from.spot) + from.eye_height
  outlined = (woods + changes.planted).map(wood => wood.plot) + changes.felled.map(cut => cut.plot)
  shares = breaks(outlined, from.spot, to)
  var tops = List<Treetop>()
  for index in 1..shares.size {
    (start, end) = (shares[index - 1], shares[index])
    meters = (end - start) * length
    if meters < 1e-9 { continue }  // Two sides lie along one another.
    middle = part_way(from.spot, to, (start + end) / 2.0)
    cuts = changes.felled.filter(cut => is_inside(cut.plot.outline, middle))
    limit = cuts.min_by(cut => cut.regrown)?.regrown else F64.infinity()
    left = woods.map(wood => Wood { ..wood, height: min(wood.height, limit) })
    standing = left.filter(wood => wood.height > 0.0) + changes.planted
    here = standing.filter(wood => wood.kind == kind and is_inside(wood.plot.outline, middle))
    wood = here.max_by(one => one.height) else continue
    steps = (meters * 100.0).ceil().to_int_clamped()
    for step in 0..=steps {
      t = start + (end - start) * F64(step) / F64(steps)
      bulge = t * (1.0 - t) * length * length * 0.87 / 12_742_000.0
      top = ground.height_at(part_way(from.spot, to, t)) + wood.height + bulge
      tops.push(Treetop {
        hides: (eye + (top - eye) / t - ground.height_at(to)).clamp(0.0, 1000.0),
        depth: meters / F64(steps) * if step == 0 or step == steps { 0.5 } else { 1.0 },
      })
    }
  }

  tops
}

fn part_way(from: Spot, to: Spot, share: F64) -> Spot {
  at(from.east + share * (to.east - from.east), from.north + share * (to.north - from.north))
}

fn most_hidden(tops: [Treetop]) -> F64 { tops.max_by(top => top.hides)?.hides else 0.0 }

// Returns the meters of trees on the way to a point that's `height` up the far end.
fn depth_toward(tops: [Treetop], height: F64) -> F64 {
  tops.sum(top => if top.hides > height { top.depth } else { 0.0 })
}

fn compare_with_treetops(
  hills: Hills,
  copses: [Copse],
  changes: Changes,
  from: Place,
  to: Place,
  depth: Int,
) {
  ground = hilly(hills)
  woods = copses.map(copse => copse.wood())

  // The ends are moved a little, since a tree that's exactly on an outline may go either way.
  observer = standing_at(from.spot().east + 0.0137, from.spot().north + 0.0291)
  end = at(to.spot().east + 0.0419, to.spot().north + 0.0073)
  found = screens(SightLine(ground, observer, end), ground, woods, F64(depth), changes)
  evergreen = treetops(ground, woods, changes, :evergreen, observer, end)
  deciduous = treetops(ground, woods, changes, :deciduous, observer, end)
  expect (F64(found.evergreen) / 100.0).is_near(most_hidden(evergreen), 0.0051)
  expect (F64(found.in_leaf) / 100.0).is_near(most_hidden(deciduous), 0.0051)

  // The model's depth is out by up to 5 mm each time that the line passes through the treetops.
  bare = F64(found.bare) / 100.0
  expect depth_toward(deciduous, bare + 0.0051) <= F64(depth) + 0.05
  expect found.bare == 0 or depth_toward(deciduous, bare - 0.0051) > F64(depth) - 0.05
  expect found.bare <= found.in_leaf
}

test "woods of any shape hide just what their treetops do" (
  hills: Hills,
  copses: [Copse; 3],
  from: Place,
  to: Place,
  depth: samples.Step,
) {
  compare_with_treetops(hills, copses, Changes {}, from, to, depth)
}

test "after felling and planting of any shape, the treetops that stand are all that hide" (
  hills: Hills,
  copses: [Copse; 3],
  scheme: samples.Scheme,
  from: Place,
  to: Place,
  depth: samples.Step,
) {
  compare_with_treetops(hills, copses, scheme.changes(), from, to, depth)
}

// With no planting on a line, its bare depth is worked out another way.
test "trees that grow back in any shape hide just what their treetops do" (
  hills: Hills,
  copses: [Copse; 3],
  felled: [Copse; 4],
  from: Place,
  to: Place,
  depth: samples.Step,
) {
  changes = Changes { felled: felled.map(copse => copse.coppice()) }
  compare_with_treetops(hills, copses, changes, from, to, depth)
}

type Length = Int where 1 <= it <= 10_000  // in centimeters

// Returns what a 12 m tree hides from `across`, if it's that many centimeters away.
fn hidden_by_tree(centimeters: Int) -> F64 {
  meters = F64(centimeters) / 100.0
  min(2.0 + 10_000.0 / meters + 1000.0 * (1000.0 - meters) * 0.87 / 12_742_000.0, 1000.0)
}

test "a belt hides from its near face, however thin it is, and bare from the depth that's given" (
  near: Length,
  thickness: Length,
  depth: Length,
  kind: Kind,
) {
  wood = belt(kind, 12.0, F64(near) / 100.0, F64(near + thickness) / 100.0)
  found = across([wood], F64(depth) / 100.0)
  expect (F64(found.evergreen + found.in_leaf) / 100.0).is_near(hidden_by_tree(near), 0.0051)
  bare = if kind == :deciduous and thickness > depth { hidden_by_tree(near + depth) } else { 0.0 }
  expect (F64(found.bare) / 100.0).is_near(bare, 0.0052)
}
