import ./samples { belt, land, plain, pylon, standing_at }

fn looks(meters_shown: Int, meters_away: Int) -> Int {
  Sighting { pylon: 0, distance: meters_away * 100, shown: meters_shown * 100 }.apparent_size()
}

test looks {
  50, 1000 => 30_500
  50, 2000 => 15_250
  25, 1000 => 15_250
  50, 50   => 610_000
  50, 0    => 610_000
  0, 0     => 0
}

test "each home lists the pylons that it sees in each season" {
  countryside = land(plain(2000.0), [belt(:deciduous, 12.0, 500.0, 510.0)])
  homes = [
    Home { name: "West", observer: standing_at(0.0, 500.0) },
    Home { name: "East", observer: standing_at(900.0, 500.0) },
  ]
  pylons = [pylon("Short", 1000.0, 500.0, 20), pylon("Tall", 1000.0, 500.0, 50)]
  near = [
    Sighting { pylon: 0, distance: 10_000, shown: 2000 },
    Sighting { pylon: 1, distance: 10_000, shown: 5000 },
  ]
  expect of_homes(countryside, homes, pylons) == [
    Outlook {
      summer: [Sighting { pylon: 1, distance: 100_000, shown: 2797 }],
      winter: [
        Sighting { pylon: 0, distance: 100_000, shown: 2000 },
        Sighting { pylon: 1, distance: 100_000, shown: 5000 },
      ],
    },
    Outlook { summer: near, winter: near },
  ]
}

test "a sighting's distance is across the map, in whichever direction the pylon is" {
  (east, north) = each((300.0, 400.0), (-400.0, 300.0), (0.0, -500.0), (-140.0, -480.0))
  home = Home { name: "Farm", observer: standing_at(600.0, 1100.0) }
  seen = [Sighting { pylon: 0, distance: 50_000, shown: 5000 }]
  expect of_homes(land(plain(2000.0)), [home], [pylon("P", 600.0 + east, 1100.0 + north, 50)])
    == [Outlook { summer: seen, winter: seen }]
}
