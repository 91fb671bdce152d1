// Finds entries that are allowed, but are probably slips. It only reads the survey and returns
// words, so a warning can't change a result.
import ./ground { Spot }
import ./survey { Route, Survey }

data Warning { line: Int, message: Text }

// Adding 0 turns -0 into 0, which is the same place but has other bits.
fn spot_key(spot: Spot) -> (u64, u64) { ((spot.east + 0.0).bits(), (spot.north + 0.0).bits()) }

fn of_routes(routes: [Route]) -> List<Warning> {
  longest = routes.max_by(route => route.pylons.size) else return []
  most = longest.pylons.size
  var found = List<Warning>()
  for Route { name, pylons } in routes {
    if pylons.first() is some(first) and 2 * pylons.size <= most {
      message = "{name} has few pylons ({pylons.size} against {most})"
      found.push(Warning { line: first.line, message })
    }

    var taken = Map<(u64, u64), Text>()
    for pylon in pylons {
      if taken.get(spot_key(pylon.spot)) is some(other) {
        message = "{pylon.name} is at the same spot as {other}"
        found.push(Warning { line: pylon.line, message })
      } else {
        taken[spot_key(pylon.spot)] = pylon.name
      }
    }
  }

  // The routes' rows may be mixed together.
  found.sorted_by(warning => warning.line)
}

fn in_file(name: Str, found: [Warning]) -> List<Text> {
  found.map(warning => "{name} line {warning.line}: {warning.message}")
}

pub fn warnings(survey: Survey) -> List<Text> { in_file("pylons.csv", of_routes(survey.routes)) }
