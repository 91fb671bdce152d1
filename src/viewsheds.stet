// The numbers behind the maps: what can be seen from the center of every cell.
import parallel
import ./outlooks
import ./sight_line { Observer }
import ./survey { Home, Route, Survey }
import ./views { Land, Pylon, Season, View }
import ./works { Year }

// The view of one pylon from each cell.
pub type Viewshed = List<View>

fn observer_in(land: Land, cell: Int, eye_height: F64) -> Observer {
  Observer { spot: land.ground.center_of(cell), eye_height }
}

pub fn of_pylon(land: Land, eye_height: F64, pylon: Pylon) -> Viewshed {
  claim result.size == land.ground.heights.size
  claim every cell, view in result {
    view == land.view(observer_in(land, cell, eye_height), pylon)
  }

  parallel.filled_by(land.ground.heights.size, cell => {
    land.view(observer_in(land, cell, eye_height), pylon)
  })
}

// Returns a viewshed for each of a route's pylons.
pub fn of_route(survey: Survey, route: Route) -> List<Viewshed> {
  claim result.size == route.pylons.size
  claim every at, pylon in route.pylons {
    result[at] == of_pylon(route.land_in(survey.year, survey.land), survey.eye_height, pylon)
  }

  land = route.land_in(survey.year, survey.land)
  route.pylons.map(pylon => of_pylon(land, survey.eye_height, pylon))
}

// Whatever the other routes are, and whatever works they have, a route's lists and the numbers
// behind its maps stay the same.
pub proof fn other_routes_change_nothing(
  survey: Survey,
  others: List<Route>,
  route: Route,
  year: Year,
) {
  spec changed = Survey { ..survey, routes: others }
  claim of_route(changed, route) == of_route(survey, route)
  claim outlooks.of_route(changed, route, year) == outlooks.of_route(survey, route, year)
}

// Every cell that sees a pylon still sees it when it's made taller.
pub proof fn taller_never_shrinks_the_area(
  land: Land,
  eye_height: F64,
  pylon: Pylon,
  taller: Pylon,
  season: Season,
) {
  require identical(taller.spot, pylon.spot), taller.height >= pylon.height

  claim if of_pylon(land, eye_height, pylon) returns before
      and of_pylon(land, eye_height, taller) returns after {
    every cell in 0..before.size {
      before[cell].shown_in(season) <= after[cell].shown_in(season)
    }
  }
}

// Returns how many of the pylons show from each cell.
pub fn counts(viewsheds: [Viewshed], cells: Size, season: Season) -> List<Int> {
  require every viewshed in viewsheds { viewshed.size == cells }
  claim result.size == cells
  claim every cell, count in result {
    count == viewsheds.count(viewshed => viewshed[cell].shown_in(season) > 0)
  }

  List.filled_by(cells, cell => viewsheds.count(viewshed => viewshed[cell].shown_in(season) > 0))
}

// A home at a cell's center, with the maps' eye height, lists a pylon exactly when that pylon's map
// shows it from the cell, and by as much.
pub proof fn map_agrees_with_list(
  land: Land,
  eye_height: F64,
  homes: [Home],
  pylons: [Pylon],
  home: Size,
  pylon: Size,
  cell: Size,
  season: Season,
) {
  require home < homes.size, pylon < pylons.size, cell < land.ground.heights.size
  require identical(homes[home].observer, Observer {
    spot: land.ground.center_of(cell),
    eye_height,
  })

  claim if outlooks.of_homes(land, homes, pylons) returns lists
      and of_pylon(land, eye_height, pylons[pylon]) returns viewshed {
    (viewshed[cell].shown_in(season) > 0)
        == (any seen in lists[home].list(season) { seen.pylon == pylon })
      and every seen in lists[home].list(season) {
        seen.pylon != pylon or seen.shown == viewshed[cell].shown_in(season)
      }
  }
}

// The count that a map gives that cell is then the length of that home's list.
pub proof fn count_agrees_with_list(
  land: Land,
  eye_height: F64,
  homes: [Home],
  pylons: [Pylon],
  viewsheds: [Viewshed],
  home: Size,
  cell: Size,
  season: Season,
) {
  require home < homes.size, cell < land.ground.heights.size, viewsheds.size == pylons.size
  require identical(homes[home].observer, Observer {
    spot: land.ground.center_of(cell),
    eye_height,
  })

  require every pylon in pylons { of_pylon(land, eye_height, pylon) returns _ }
  require every at, pylon in pylons { viewsheds[at] == of_pylon(land, eye_height, pylon) }

  claim if outlooks.of_homes(land, homes, pylons) returns lists
      and counts(viewsheds, land.ground.heights.size, season) returns counted {
    counted[cell] == lists[home].list(season).size
  }

  same_views_count_alike(land, homes[home].observer, pylons, viewsheds, cell, season)
}

proof fn same_views_count_alike(
  land: Land,
  observer: Observer,
  pylons: [Pylon],
  viewsheds: [Viewshed],
  cell: Size,
  season: Season,
) {
  require viewsheds.size == pylons.size, every viewshed in viewsheds { cell < viewshed.size }
  require every pylon in pylons { land.view(observer, pylon) returns _ }
  require every at, pylon in pylons { viewsheds[at][cell] == land.view(observer, pylon) }

  claim viewsheds.count(viewshed => viewshed[cell].shown_in(season) > 0)
    == pylons.count(pylon => land.view(observer, pylon).shown_in(season) > 0)

  if pylons.size > 0 {
    same_views_count_alike(land, observer, pylons[1..], viewsheds[1..], cell, season)
  }
}
