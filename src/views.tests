import ./samples {
  Copse, Countryside, Hills, Place, Tower, belt, grid, land, plain, pylon, standing_at,
}
import ./woods { Cut }

// Looks at a 50 m pylon that's 1,000 m to the east across a plain, from 2 m up.
fn across(take woods: List<Wood>) -> View {
  land(plain(2000.0), woods).view(standing_at(0.0, 500.0), pylon("P", 1000.0, 500.0, 50))
}

test "each sort of wood hides the pylon's lower part in its own seasons" {
  expect across([]) == View { summer: 5000, winter: 5000 }
  expect across([belt(:evergreen, 12.0, 500.0, 510.0)]) == View { summer: 2797, winter: 2797 }
  expect across([belt(:deciduous, 12.0, 500.0, 510.0)]) == View { summer: 2797, winter: 5000 }
  expect across([belt(:deciduous, 12.0, 500.0, 600.0)]) == View { summer: 2797, winter: 2979 }
}

test "someone in a wood stands on its floor, and not on its trees" {
  expect across([belt(:evergreen, 20.0, -10.0, 10.0)]) == View { summer: 0, winter: 0 }
  expect across([belt(:deciduous, 20.0, -10.0, 10.0)]) == View { summer: 0, winter: 5000 }
  expect across([belt(:deciduous, 20.0, -10.0, 90.0)]) == View { summer: 0, winter: 0 }
}

test "bushes that are below the eye don't help anyone to see over a ridge" {
  ridge = grid(5, 10.0, [0.0, 12.0, 0.0, 0.0, 0.0])
  bushes = belt(:evergreen, 1.5, 0.0, 7.0)
  expect land(ridge, [bushes]).view(standing_at(5.0, 5.0), pylon("P", 45.0, 5.0, 50))
    == View { summer: 800, winter: 800 }
}

test "a pylon in a wood stands on its floor too" {
  view = across([belt(:evergreen, 20.0, 998.0, 1050.0)])
  expect view == View { summer: 2996, winter: 2996 }
}

test "planting a wood never shows anyone more" (
  countryside: Countryside,
  added: Copse,
  from: Place,
  tower: Tower,
) {
  before = countryside.land()
  after = Land { ..before, woods: before.woods + [added.wood()] }
  season = each(Season.all)
  expect after.view(from.observer(), tower.pylon()).shown_in(season)
    <= before.view(from.observer(), tower.pylon()).shown_in(season)
}

fn shows_no_more(less: Land, more: Land, observer: Observer, seen: Pylon) -> Bool {
  Season.all.all(season => {
    less.view(observer, seen).shown_in(season) <= more.view(observer, seen).shown_in(season)
  })
}

fn check_one_more_work(before: Land, work: Wood, observer: Observer, seen: Pylon) {
  var felled = copy before, regrown = copy before, planted = copy before
  felled.changes.felled.push(Cut { plot: work.plot })
  regrown.changes.felled.push(Cut { plot: work.plot, regrown: work.height })
  planted.changes.planted.push(work)
  expect shows_no_more(before, regrown, observer, seen)
  expect shows_no_more(regrown, felled, observer, seen)
  expect shows_no_more(planted, before, observer, seen)
}

test "one more felling never hides any of a pylon, and one more planting never shows more" (
  countryside: Countryside,
  scheme: samples.Scheme?,
  work: Copse,
  places: [Place; 8],
  tower: Tower,
) {
  before = Land { ..countryside.land(), changes: scheme?.changes() else Changes {} }
  for from in places {
    check_one_more_work(before, work.wood(), from.observer(), tower.pylon())
  }
}

// The pylon is at a cell's center, where four patches of ground meet, and its foot is hidden by an
// exact half of a centimeter. So the least difference in the arithmetic rounds it the other way.
test "works never round a pylon that stands among bushes the wrong way" (
  hills: Hills,
  work: Copse,
) {
  ground = grid(5, 20.0, hills.map(height => F64(height % 16) / 10.0))
  before = land(ground, [belt(work.kind, 0.375, -10.0, 110.0)])
  bushes = Wood { ..work.wood(), height: 0.25 }
  for cell in 0..25 {
    from = Observer { spot: ground.center_of(cell), eye_height: 12.0 }
    check_one_more_work(before, bushes, from, pylon("P", 50.0, 50.0, 50))
  }
}

test "nor one that stands among trees that have grown back as far" (
  hills: Hills,
  works: [Copse; 2],
) {
  ground = grid(5, 20.0, hills.map(height => F64(height % 16) / 10.0))
  var before = land(ground, [belt(works[0].kind, 9.1, -10.0, 110.0)])
  before.changes.felled.push(Cut { ..works[0].coppice(), regrown: 0.375 })
  bushes = Wood { ..works[1].wood(), height: each(0.25, 0.375, 0.5) }
  for cell in 0..25 {
    from = Observer { spot: ground.center_of(cell), eye_height: 12.0 }
    check_one_more_work(before, bushes, from, pylon("P", 50.0, 50.0, 50))
  }
}

test "once felled trees have grown right back, every view is as it was" (
  countryside: Countryside,
  felled: [Copse; 3],
  from: Place,
  tower: Tower,
) {
  before = countryside.land()
  changes = Changes { felled: felled.map(copse => Cut { ..copse.coppice(), regrown: 20.5 }) }
  expect Land { ..before, changes }.view(from.observer(), tower.pylon())
    == before.view(from.observer(), tower.pylon())
}

test "the order of the works changes no view" (
  countryside: Countryside,
  scheme: samples.Scheme,
  from: Place,
  tower: Tower,
) {
  forward = Land { ..countryside.land(), changes: scheme.changes() }
  var backward = copy forward
  backward.changes.felled.reverse()
  backward.changes.planted.reverse()
  expect backward.view(from.observer(), tower.pylon())
    == forward.view(from.observer(), tower.pylon())
}
