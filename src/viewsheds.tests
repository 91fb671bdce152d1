import ./outlooks
import ./samples { Countryside, Tower, grid, land, pylon }
import ./survey { Home }

test "a taller pylon is seen farther behind a ridge" {
  // From the four cells behind it, the ridge hides 22, 17, 15.3 and 14.5 m.
  ridge = land(grid(6, 10.0, [0.0, 0.0, 0.0, 0.0, 12.0, 0.0]))
  (meters, expected) = each((14, [0, 0, 0, 0, 1, 1]), (16, [1, 1, 0, 0, 1, 1]), (23, [1; 6]))
  expect counts([of_pylon(ridge, 2.0, pylon("P", 55.0, 5.0, meters))], 6, :winter) == expected
}

test "a cell's count is the length of the list of a home at its center" (
  countryside: Countryside,
  towers: [Tower; 3],
) {
  here = countryside.land()
  pylons = towers.map(tower => tower.pylon())
  homes = List.filled_by(25, cell => Home {
    name: "{cell}",
    observer: samples.standing_at(F64(cell % 5 * 20 + 10), F64(90 - cell / 5 * 20)),
  })

  lists = outlooks.of_homes(here, homes, pylons)
  viewsheds = pylons.map(one => of_pylon(here, 2.0, one))
  for season in Season.all {
    expect counts(viewsheds, 25, season) == lists.map(outlook => outlook.list(season).size)
  }
}
