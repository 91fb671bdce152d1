fn seen(meters_shown: Int, meters_away: Int) -> Sighting {
  Sighting { pylon: 0, distance: meters_away * 100, shown: meters_shown * 100 }
}

fn all_year(take list: List<Sighting>) -> Outlook { Outlook { summer: list, winter: list } }

fn places(routes: [List<Outlook>]) -> List<(Int, Int)> {
  rank(routes).map(standing => (standing.place, standing.route))
}

test "a route's totals are those of its lists" {
  homes = [
    Outlook { summer: [], winter: [seen(25, 1000)] },
    all_year([]),
    all_year([seen(50, 1000), seen(50, 2000)]),
  ]
  expect impact(homes) == 15_250 + 2 * (30_500 + 15_250)
  expect (homes_in_sight(homes, :summer), homes_in_sight(homes, :winter)) == (1, 2)
  expect (sightings(homes, :summer), sightings(homes, :winter)) == (2, 3)
}

test "towering over one home is worse than showing a tip to three" {
  towering: List<Outlook> = [all_year([seen(50, 100)]), all_year([]), all_year([])]
  distant = List.filled(3, all_year([seen(2, 4000)]))
  expect places([towering, distant]) == [(1, 1), (2, 0)]
}

test "routes that tie share a place, and keep the clerk's order" {
  small: List<Outlook> = [all_year([seen(10, 1000)])]
  large: List<Outlook> = [all_year([seen(20, 1000)])]
  expect places([large, small, small]) == [(1, 1), (1, 2), (3, 0)]
  expect places([[], []]) == [(1, 0), (1, 1)]
}
