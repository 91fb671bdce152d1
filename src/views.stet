// How much of a pylon someone can see. The maps and the homes' lists both ask `Land.view`.
import ./ground { Ground, Spot }
import ./sight_line { Centimeters, Observer, SightLine }
import ./woods { Changes, Wood }

pub table Season | title: Str {
  summer         | "Summer, with trees in leaf"
  winter         | "Winter, with bare trees"
}

// `see_through` is how many meters of bare wood one can see through. `changes` has what one route's
// works have done to the woods.
pub data Land { ground: Ground, woods: List<Wood>, see_through: F64, changes: Changes = Changes {} }

pub type PylonHeight = Centimeters where it > 0

// `line` is its line in pylons.csv.
pub data Pylon { name: Text, spot: Spot, height: PylonHeight, line: Int = 0 }

// How much of a pylon shows, measured down from its top.
pub data View { summer: Centimeters, winter: Centimeters }

pub fn View.shown_in(self, season: Season) -> Centimeters {
  match season {
    :summer => @summer
    :winter => @winter
  }
}

pub fn Land.view(self, observer: Observer, pylon: Pylon) -> View {
  // These go through `shown_in`, as the maps and the lists do, and share no other helper of this
  // module with the code.
  spec sight = SightLine(@ground, observer, pylon.spot)
  spec hills = sight.hidden_by_ground(@ground)

  // Trees and their leaves only ever take away from a view.
  claim result.shown_in(:summer) <= result.shown_in(:winter) <= max(pylon.height - hills, 0)
  claim result.winter <= pylon.height

  // Nothing else does. Whatever hides the most in a season decides how much is left.
  claim if @woods.is_empty() and @changes.planted.is_empty() {
    result.shown_in(:summer) == max(pylon.height - hills, 0)
  }

  claim if hills < pylon.height {
    trees = woods.screens(sight, @ground, @woods, @see_through, @changes)
    all_year = max(hills, max(trees.evergreen, trees.bare))
    result.shown_in(:winter) == max(pylon.height - all_year, 0)
      and result.shown_in(:summer) == max(pylon.height - max(all_year, trees.in_leaf), 0)
  }

  line = SightLine(@ground, observer, pylon.spot)
  above_ground = max(pylon.height - line.hidden_by_ground(@ground), 0)
  if above_ground == 0 { return View { summer: 0, winter: 0 } }  // Trees are slow to look for.

  screens = woods.screens(line, @ground, @woods, @see_through, @changes)
  winter = min(above_ground, max(pylon.height - max(screens.evergreen, screens.bare), 0))
  View { summer: min(winter, max(pylon.height - screens.in_leaf, 0)), winter }
}

// Whoever sees a pylon still sees it if it's made taller, and sees all that was added.
pub proof fn taller_shows_more(
  land: Land,
  observer: Observer,
  pylon: Pylon,
  taller: Pylon,
  season: Season,
) {
  require identical(taller.spot, pylon.spot), taller.height >= pylon.height

  claim if land.view(observer, pylon) returns before and land.view(observer, taller) returns after {
    before.shown_in(season) == 0
      or after.shown_in(season) == before.shown_in(season) + taller.height - pylon.height
  }
}
