import ./samples { Copse, Hills, Place, at, belt, hilly, plain, standing_at }
import ./sight_line { Observer }

// Looks 1,000 m east across a plain, from 2 m up.
fn across(woods: [Wood], see_through: F64 = 50.0) -> Screens {
  ground = plain(2000.0)
  screens(SightLine(ground, standing_at(0.0, 500.0), at(1000.0, 500.0)), ground, woods, see_through)
}

const nothing_hidden = Screens { evergreen: 0, in_leaf: 0, bare: 0 }

// The first trees are 501 m away and 10 m above the eye: 2 + 10 × 1000 / 501 m, and 3 cm of curve.
test "a narrow belt hides all year if it's evergreen, and otherwise only in leaf" {
  expect across([belt(:evergreen, 12.0, 500.0, 502.0)])
    == Screens { ..nothing_hidden, evergreen: 2199 }
  expect across([belt(:deciduous, 12.0, 500.0, 502.0)])
    == Screens { ..nothing_hidden, in_leaf: 2199 }
}

test "bare trees hide once they're deeper than one can see through" {
  expect across([belt(:deciduous, 12.0, 500.0, 550.0)]).bare == 0
  expect across([belt(:deciduous, 12.0, 500.0, 552.0)]).bare == 2018
  expect across([belt(:deciduous, 12.0, 500.0, 502.0)], see_through: 0.0).bare == 2199
}

test "the depths of bare woods add up, but not where they overlap" {
  first = belt(:deciduous, 12.0, 500.0, 530.0)
  expect across([first, belt(:deciduous, 12.0, 600.0, 630.0)]).bare == 1813
  expect across([first, first, belt(:deciduous, 12.0, 510.0, 540.0)]).bare == 0
}

// The top is 12.5 cm above the eye: 2 + 0.125 × 1000 / 3.125 m, and 7 cm of curve.
test "a hedge that's close to the eye hides from its near face" {
  expect across([belt(:evergreen, 2.125, 3.125, 20.0)]).evergreen == 4207
}

test "bare trees hide when they're only a little deeper than one can see through" {
  expect across([belt(:deciduous, 12.0, 501.05, 552.95)]).bare > 0
}

test "woods behind the eye or beyond the far end hide nothing" {
  expect across([belt(:evergreen, 30.0, -90.0, 0.0), belt(:deciduous, 30.0, 1000.0, 1200.0)])
    == nothing_hidden
}

test "a line from a spot to itself meets no trees" {
  line = SightLine(plain(100.0), standing_at(5.0, 5.0), at(5.0, 5.0))
  expect screens(line, plain(100.0), [belt(:evergreen, 9.0, 0.0, 50.0)], 0.0) == nothing_hidden
}

fn is_inside(outline: [Spot], spot: Spot) -> Bool {
  var inside = false
  for index, a in outline {
    b = outline[(index + 1) % outline.size]
    if (a.north > spot.north) != (b.north > spot.north)
        and spot.east < a.east + (spot.north - a.north) / (b.north - a.north) * (b.east - a.east) {
      inside = not inside
    }
  }

  inside
}

// Returns what the tallest tree of that kind hides at each pace that has one, from most to least.
fn plain_hidden(ground: Ground, woods: [Wood], kind: Kind, from: Observer, to: Spot) -> List<F64> {
  length = from.spot.distance_to(to)
  eye = ground.height_at(from.spot) + from.eye_height
  var hidden = List<F64>(), distance = 1.0
  while distance < length {
    t = distance / length
    spot = at(
      from.spot.east + t * (to.east - from.spot.east),
      from.spot.north + t * (to.north - from.spot.north),
    )
    here = woods.filter(wood => wood.kind == kind and is_inside(wood.outline, spot))
    if here.max_by(wood => wood.height) is some(wood) {
      bulge = t * (1.0 - t) * length * length * 0.87 / 12_742_000.0
      top = ground.height_at(spot) + wood.height + bulge
      hidden.push((eye + (top - eye) / t - ground.height_at(to)).clamp(0.0, 1000.0))
    }

    distance += 2.0
  }

  hidden.sorted_by(meters => -meters)
}

test "screens agree with looking for trees at every pace" (
  hills: Hills,
  copses: [Copse; 3],
  from: Place,
  to: Place,
  depth: samples.Step,
) {
  ground = hilly(hills)
  woods = copses.map(copse => copse.wood())

  // The ends are moved a little, since a tree that's exactly on an outline may go either way.
  observer = standing_at(from.spot().east + 0.0137, from.spot().north + 0.0291)
  end = at(to.spot().east + 0.0419, to.spot().north + 0.0073)
  found = screens(SightLine(ground, observer, end), ground, woods, F64(depth))
  evergreen = plain_hidden(ground, woods, :evergreen, observer, end)
  deciduous = plain_hidden(ground, woods, :deciduous, observer, end)
  expect (F64(found.evergreen) / 100.0).is_near(evergreen.first() else 0.0, 0.0051)
  expect (F64(found.in_leaf) / 100.0).is_near(deciduous.first() else 0.0, 0.0051)
  expect (F64(found.bare) / 100.0).is_near(deciduous.get(depth / 2) else 0.0, 0.0051)
}
