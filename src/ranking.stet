// Ranks the routes. It's given the homes' lists and nothing else, so they're all that it can go by.
import ./outlooks { Outlook, Sighting }
import ./views { Season }

fn total_size(list: [Sighting]) -> Int { list.sum(seen => Int(seen.apparent_size())) }

// Adds up how large the pylons look, over every list of a route. Less is better.
pub fn impact(homes: [Outlook]) -> Int {
  // Every sighting counts once, and the two seasons count alike.
  claim result
    == homes.sum(home => home.summer.sum(seen => Int(seen.apparent_size())))
      + homes.sum(home => home.winter.sum(seen => Int(seen.apparent_size())))

  homes.sum(home => total_size(home.summer) + total_size(home.winter))
}

// A route scores 0 exactly when no home can see any of it, so nobody's view is too small to count.
pub proof fn every_sighting_counts(homes: [Outlook]) {
  claim (impact(homes) == 0) == every home in homes {
    (every seen in home.summer { seen.shown == 0 })
      and every seen in home.winter { seen.shown == 0 }
  }
}

// Whether each sighting in `better` has its own in `worse`, that shows as much and is as near.
spec fn is_no_worse(better: [Sighting], worse: [Sighting]) -> Bool {
  better.size <= worse.size and every at, seen in better {
    seen.shown <= worse[at].shown and seen.distance >= worse[at].distance
  }
}

proof fn list_is_no_larger(better: [Sighting], worse: [Sighting]) {
  require is_no_worse(better, worse)

  claim total_size(better) <= total_size(worse)

  if better.size > 0 {
    outlooks.larger_or_nearer_never_looks_smaller(better[0], worse[0])
    list_is_no_larger(better[1..], worse[1..])
  }
}

// A route that's no worse for any home, in either season, never has the greater impact.
pub proof fn better_for_all_is_never_behind(better: [Outlook], worse: [Outlook]) {
  require better.size == worse.size
  require every at, home in better {
    is_no_worse(home.summer, worse[at].summer) and is_no_worse(home.winter, worse[at].winter)
  }

  claim impact(better) <= impact(worse)

  if better.size > 0 {
    list_is_no_larger(better[0].summer, worse[0].summer)
    list_is_no_larger(better[0].winter, worse[0].winter)
    better_for_all_is_never_behind(better[1..], worse[1..])
  }
}

pub fn homes_in_sight(homes: [Outlook], season: Season) -> Int {
  homes.count(home => not home.list(season).is_empty())
}

pub fn sightings(homes: [Outlook], season: Season) -> Int {
  homes.sum(home => home.list(season).size)
}

// `route` is the route's position in the survey. Routes that tie share a place.
pub data Standing { place: Int, route: Int, impact: Int }

// Takes each route's outlooks, and returns the routes from best to worst.
pub fn rank(routes: [List<Outlook>]) -> List<Standing> {
  // Every route is there once, with the impact of its own lists.
  claim result.size == routes.size
  claim every route in 0..routes.size {
    any standing in result { standing.route == route }
  }

  claim every standing in result {
    0 <= standing.route < routes.size and standing.impact == impact(routes[standing.route])
  }

  // One route is ahead of another exactly when it does less harm.
  claim every a in result {
    every b in result { (a.place < b.place) == (a.impact < b.impact) }
  }

  claim every at in 1..result.size { result[at - 1].impact <= result[at].impact }

  // A route's place is one more than the number ahead of it, and a tie keeps the clerk's order.
  claim every a in result { a.place == 1 + result.count(b => b.impact < a.impact) }
  claim every at in 1..result.size {
    result[at - 1].impact < result[at].impact or result[at - 1].route < result[at].route
  }

  impacts = routes.map(homes => impact(homes))
  standings = List.filled_by(routes.size, route => Standing {
    place: place_among(impacts, impacts[route]),
    route,
    impact: impacts[route],
  })

  standings.sorted_by(standing => standing.impact)
}

fn place_among(impacts: [Int], own: Int) -> Int { 1 + impacts.count(other => other < own) }
