// Finds entries that are allowed, but are probably slips. It only reads the survey and returns
// words, so a warning can't change a result.
import ./ground { Ground, Spot }
import ./plots { Outline, Plot, hair }
import ./survey { Doubt, Home, Route, Sheet, Survey }
import ./woods { Wood }
import ./works { Work }

data Warning { line: Int, message: Text }

// A side of an outline, from its western end to its eastern one.
data Side { from: Spot, to: Spot }

// Whether the ends of `other` are on opposite sides of this one's line. An end that's within a hair
// of it only touches, since a corner that's typed on a slanting side is seldom exactly there.
fn Side.splits(self, other: Side) -> Bool {
  (east, north) = (@to.east - @from.east, @to.north - @from.north)
  a = (other.from.north - @from.north) * east - (other.from.east - @from.east) * north
  b = (other.to.north - @from.north) * east - (other.to.east - @from.east) * north
  margin = hair * @from.distance_to(@to)
  min(a, b) < -margin and max(a, b) > margin
}

// The sides are sorted from the west, so each is only tried against those that start before it
// ends.
fn crosses_itself(outline: Outline) -> Bool {
  var sides = List<Side>(), previous = outline[outline.size - 1]
  for corner in outline {
    sides.push(
      if previous.east <= corner.east {
        Side { from: previous, to: corner }
      } else {
        Side { from: corner, to: previous }
      }
    )
    previous = corner
  }

  sides.sort_by(side => side.from.east)
  for index, side in sides {
    for other in sides[index + 1..] {
      if other.from.east >= side.to.east { break }
      if side.splits(other) and other.splits(side) { return true }
    }
  }

  false
}

fn is_far_off(corner: Spot, ground: Ground) -> Bool {
  (low, high) = (ground.southwest, ground.northeast())
  beyond = max(
    max(low.east - corner.east, corner.east - high.east),
    max(low.north - corner.north, corner.north - high.north),
  )
  beyond > 10_000.0 + hair
}

fn of_outline(outline: Outline, name: Str, line: Int, ground: Ground) -> List<Warning> {
  var found = List<Warning>()
  if crosses_itself(outline) {
    found.push(Warning { line, message: "the outline of {name} crosses itself" })
  }

  if outline.any(corner => is_far_off(corner, ground)) {
    found.push(Warning { line, message: "{name} has a corner far off the grid" })
  }

  found
}

fn of_woods(woods: [Wood], ground: Ground) -> List<Warning> {
  woods.flat_map(wood => of_outline(wood.plot.outline, wood.name, wood.line, ground))
}

fn of_headings(doubts: [Doubt]) -> List<Warning> {
  doubts.filter_map(doubt => {
    :ignored_heading(heading) = doubt else return none
    Warning { line: 1, message: "the column \"{heading}\" is ignored" }
  })
}

fn of_homes(homes: [Home], woods: [Wood]) -> List<Warning> {
  homes.filter_map(home => {
    wood = try woods.first_where(one => one.plot.covers(home.observer.spot))
    Warning { line: home.line, message: "{home.name} is inside {wood.name}" }
  })
}

// Adding 0 turns -0 into 0, which is the same place but has other bits.
fn spot_key(spot: Spot) -> (u64, u64) { ((spot.east + 0.0).bits(), (spot.north + 0.0).bits()) }

fn of_routes(routes: [Route]) -> List<Warning> {
  longest = routes.max_by(route => route.pylons.size) else return []
  most = longest.pylons.size
  var found = List<Warning>()
  for Route { name, pylons, works: _ } in routes {
    if pylons.first() is some(first) and 2 * pylons.size <= most {
      message = "{name} has few pylons ({pylons.size} against {most})"
      found.push(Warning { line: first.line, message })
    }

    var taken = Map<(u64, u64), Text>()
    for pylon in pylons {
      if taken.get(spot_key(pylon.spot)) is some(other) {
        message = "{pylon.name} is at the same spot as {other}"
        found.push(Warning { line: pylon.line, message })
      } else {
        taken[spot_key(pylon.spot)] = pylon.name
      }
    }
  }

  found
}

// Whether a felling's corner or a wood's shows that only a thin strip of the trees is left.
fn just_misses(felled: Plot, wood: Plot) -> Bool {
  reach = 5.0 + hair
  if not felled.may_come_within(reach, wood) { return false }
  felled.close_spots(wood.outline, reach).any(corner => not corner.is_inside)
    or wood.close_spots(felled.outline, reach).any(corner => corner.is_inside)
}

fn of_works(routes: [Route], homes: [Home], woods: [Wood], ground: Ground) -> List<Warning> {
  var found = List<Warning>()
  for route in routes {
    for Work { name, plot, job, line } in route.works {
      found.append(of_outline(plot.outline, name, line, ground))
      if job is :felling(_) {
        if woods.first_where(one => just_misses(plot, one.plot)) is some(wood) {
          found.push(Warning { line, message: "{name} just misses part of {wood.name}" })
        }
      } else if homes.first_where(one => plot.covers(one.observer.spot)) is some(home) {
        found.push(Warning { line, message: "{name} covers {home.name}" })
      }
    }
  }

  found
}

fn of_rows(sheet: Sheet, doubts: [Doubt]) -> List<Warning> {
  var found = List<Warning>()
  for doubt in doubts {
    if doubt is :swallowing_row(its_sheet, line) and its_sheet == sheet {
      found.push(Warning { line, message: "a quoted cell may have swallowed a row" })
    }
  }

  found
}

// Adds the warning that any sheet can get. Those on one line stay in order, with that one last.
fn in_sheet(sheet: Sheet, found: [Warning], doubts: [Doubt]) -> List<Text> {
  all = (found + of_rows(sheet, doubts)).sorted_by(warning => warning.line)
  all.map(warning => "{sheet.name}.csv line {warning.line}: {warning.message}")
}

pub fn warnings(survey: Survey) -> List<Text> {
  // Looking for slips can't stop a run, which would change its exit code.
  claim never panics

  Survey { land, homes, routes, doubts, .. } = survey
  in_sheet(:woods, of_woods(land.woods, land.ground), doubts)
    + in_sheet(:homes, of_headings(doubts) + of_homes(homes, land.woods), doubts)
    + in_sheet(:pylons, of_routes(routes), doubts)
    + in_sheet(:works, of_works(routes, homes, land.woods, land.ground), doubts)
}
