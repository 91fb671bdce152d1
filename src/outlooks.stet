// What each home sees of a route.
import parallel
import ./ground { Spot }
import ./sight_line { Centimeters, Observer }
import ./survey { Home, Route, Survey }
import ./views { Land, Pylon, Season }
import ./works { Year }

// How large something looks is the length that it covers on a ruler held at arm's length, which is
// 61 cm. It's in millionths of a meter, so that it can be added up and compared exactly.
const arms_length = 610_000
pub type Apparent = Int where 0 <= it <= arms_length

// `pylon` is the pylon's position in its route, and `distance` is in centimeters.
pub data Sighting { pylon: Size, distance: Size, shown: Centimeters }

// A pylon that's nearer than it is tall already fills the view, and counts for no more than that.
pub fn Sighting.apparent_size(self) -> Apparent {
  claim (result > 0) == (@shown > 0)

  // By similar triangles, and rounded up.
  claim if @shown < @distance {
    (result - 1) * @distance < 610_000 * @shown <= result * @distance
  }

  claim if @shown > 0 and @shown >= @distance { result == 610_000 }

  if @shown == 0 { return 0 }
  if @distance <= @shown { return arms_length }
  (arms_length * @shown).ceil_div(@distance)
}

pub proof fn larger_or_nearer_never_looks_smaller(a: Sighting, b: Sighting) {
  require a.shown <= b.shown, a.distance >= b.distance

  claim a.apparent_size() <= b.apparent_size()
}

fn centimeters_between(from: Spot, to: Spot) -> Size {
  // Pythagoras, to the nearest centimeter, for any two coordinates that a survey may have.
  spec east = to.east - from.east
  spec north = to.north - from.north
  claim if east.abs() <= 2e8 and north.abs() <= 2e8 {
    (F64(result) - 100.0 * (east * east + north * north).sqrt()).abs() <= 0.51
  }

  (from.distance_to(to) * 100.0).round().to_int(0, 1 << 48)
    else panic("coordinates are checked as they're read")
}

fn sighting(
  land: Land,
  observer: Observer,
  pylons: [Pylon],
  index: Size,
  season: Season,
) -> Sighting {
  pylon = pylons[index]
  distance = centimeters_between(observer.spot, pylon.spot)
  Sighting { pylon: index, distance, shown: land.view(observer, pylon).shown_in(season) }
}

// Lists the pylons that can be seen. A count is never stored, but is always this list's size.
fn visible_pylons(
  land: Land,
  observer: Observer,
  pylons: [Pylon],
  season: Season,
) -> List<Sighting> {
  // Each entry is a pylon that shows, by as much as it says, and is as far away as it says.
  claim every seen in result {
    seen.pylon < pylons.size
      and seen.shown > 0
      and seen.shown == land.view(observer, pylons[seen.pylon]).shown_in(season)
      and seen.distance == centimeters_between(observer.spot, pylons[seen.pylon].spot)
  }

  // None is listed twice, and none is left out.
  claim every at in 1..result.size { result[at - 1].pylon < result[at].pylon }
  claim every index, pylon in pylons {
    land.view(observer, pylon).shown_in(season) == 0 or any seen in result { seen.pylon == index }
  }

  claim result.size == pylons.count(pylon => land.view(observer, pylon).shown_in(season) > 0)

  var list = List<Sighting>()
  for index in 0..pylons.size {
    // The list has one entry for each pylon so far that shows.
    invariant list.size
      == pylons[..index].count(pylon => land.view(observer, pylon).shown_in(season) > 0)

    seen = sighting(land, observer, pylons, index, season)
    if seen.shown > 0 { list.push(seen) }
  }

  list
}

// One home's lists for one route.
pub data Outlook { summer: List<Sighting>, winter: List<Sighting> }

pub fn Outlook.list(self, season: Season) -> [Sighting] {
  match season {
    :summer => @summer
    :winter => @winter
  }
}

// Returns each home's lists, in the homes' order.
pub fn of_homes(land: Land, homes: [Home], pylons: [Pylon]) -> List<Outlook> {
  claim result.size == homes.size
  claim every at, home in homes {
    result[at].summer == visible_pylons(land, home.observer, pylons, :summer)
      and result[at].winter == visible_pylons(land, home.observer, pylons, :winter)
  }

  parallel.map(homes, home => Outlook {
    summer: visible_pylons(land, home.observer, pylons, :summer),
    winter: visible_pylons(land, home.observer, pylons, :winter),
  })
}

pub fn of_route(survey: Survey, route: Route, year: Year) -> List<Outlook> {
  claim result == of_homes(route.land_in(year, survey.land), survey.homes, route.pylons)

  of_homes(route.land_in(year, survey.land), survey.homes, route.pylons)
}

// Whether `routes` has the homes' lists for each of the survey's routes, in its order.
pub spec fn are_lists_of(survey: Survey, routes: [List<Outlook>]) -> Bool {
  routes.size == survey.routes.size and every at, route in survey.routes {
    if of_route(survey, route, survey.year) returns lists { lists == routes[at] }
  }
}
