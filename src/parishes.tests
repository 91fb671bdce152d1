// Makes up whole surveys for the tests of the whole command, both as values and as the files that a
// clerk would enter.
import random
import ./ground { Ground, Spot }
import ./plots { Plot }
import ./runs { Entries }
import ./samples { wood_of }
import ./sight_line { Observer }
import ./survey { Home, Route, Survey }
import ./views { Land, Pylon }
import ./woods { Cut, Kind }
import ./works { Job, Planting, Regrowth, Work }

// The grid isn't square and is far from the origin, so that mixing up east and north will show.
const columns = 4
const rows = 3
const cell_size = 50
const southwest = Spot { east: 412_000.0, north: -3000.0 }

fn any_spot(edit rng: random.Rng) -> Spot {
  Spot {
    east: southwest.east + F64(rng.below(columns * cell_size + 1)),
    north: southwest.north + F64(rng.below(rows * cell_size + 1)),
  }
}

// The first homes are at the centers of the cells, in the cells' order, and have the maps' eye
// height. The last has its own.
pub fn made_up(seed: u64) -> Survey {
  var rng = random.new(seed)
  eye_height = F64(1 + rng.below(40)) / 4.0
  heights = List.filled_by(columns * rows, _ => F64(rng.below(120)) / 4.0 - 5.0)
  ground = Ground { columns, rows, southwest, cell_size: F64(cell_size), heights }
  woods = [Kind.deciduous, :evergreen, :deciduous].map(kind => {
    wood_of(kind, F64(5 + rng.below(20)), List.filled_by(4, _ => any_spot(edit rng)))
  })

  var homes = List.filled_by(columns * rows, cell => {
    spot = Spot {
      east: southwest.east + F64(cell % columns * cell_size + cell_size / 2),
      north: southwest.north + F64((rows - cell / columns) * cell_size - cell_size / 2),
    }

    Home { name: "Cell {cell}", observer: Observer { spot, eye_height } }
  })

  homes.push(Home {
    name: "Loft",
    observer: Observer { spot: any_spot(edit rng), eye_height: 12.5 },
  })

  routes = ["Vale", "Hill", "Moor"].map(name => Route {
    name,
    pylons: List.filled_by(1 + rng.below(3), at => {
      Pylon { name: "{name}{at}", spot: any_spot(edit rng), height: 100 + rng.below(5000) }
    }),
  })

  Survey {
    land: Land { ground, woods, see_through: F64(rng.below(40)) },
    homes,
    routes,
    eye_height,
  }
}

fn any_work(edit rng: random.Rng) -> Work {
  height = F64(1 + rng.below(8)) / 4.0
  trees = Planting {
    kind: Kind.all[rng.below(2)],
    height,
    growth: F64(rng.below(12)) / 10.0,
    mature: height + F64(rng.below(25)),
  }

  regrowth: Regrowth? = if rng.below(2) == 0 {
    none
  } else {
    Regrowth { growth: trees.growth, mature: trees.mature }
  }

  job: Job = if rng.below(2) == 0 { :felling(regrowth) } else { :planting(trees) }
  loop {
    plot = Plot(List.filled_by(4, _ => any_spot(edit rng)))
    if plot.has_ground() { return Work { name: "Work", plot, job } }
  }
}

// The first route always has works, and the others may.
pub fn with_works(seed: u64) -> Survey {
  var parish = made_up(seed), rng = random.new(~seed)
  parish.year = rng.below(41)
  parish.routes[0].works.push(any_work(edit rng))
  for _ in 0..4 {
    route = rng.below(3)
    parish.routes[route].works.push(any_work(edit rng))
  }

  parish
}

// Works out a route's land afresh, with none of the program's code.
pub fn as_offered(parish: Survey, route: Route) -> Land {
  var land = copy parish.land
  for work in route.works {
    match work.job {
      :felling(none) => land.changes.felled.push(Cut { plot: work.plot })
      :felling(some(Regrowth { growth, mature })) => {
        grown = F64(parish.year) * growth
        regrown = if grown > mature { mature } else { grown }
        land.changes.felled.push(Cut { plot: work.plot, regrown })
      }
      :planting(Planting { kind, height, growth, mature }) => {
        grown = height + F64(parish.year) * growth
        land.changes.planted.push(
          wood_of(kind, if grown > mature { mature } else { grown }, work.plot.outline)
        )
      }
    }
  }

  land
}

fn outline_cell(plot: Plot) -> Text {
  plot.outline.map(corner => "{corner.east} {corner.north}").join("; ")
}

fn works_sheet(parish: Survey) -> Text {
  var sheet = "route,work,kind,height,growth,mature,outline\n"
  for route in parish.routes {
    for work in route.works {
      job = match work.job {
        :felling(none) => "felling,,,"
        :felling(some(trees)) => "felling,,{trees.growth},{trees.mature}"
        :planting(trees) => "{trees.kind.name},{trees.height},{trees.growth},{trees.mature}"
      }

      sheet.add("{route.name},{work.name},{job},{outline_cell(work.plot)}\n")
    }
  }

  sheet
}

fn options(parish: Survey) -> Text {
  "--eye {parish.eye_height} --see-through {parish.land.see_through} --year {parish.year}"
}

fn entries(parish: Survey) -> Entries {
  var grid = "ncols {columns}\nnrows {rows}\ncellsize {cell_size}\n"
  grid.add("xllcorner {southwest.east}\nyllcorner {southwest.north}\n")
  for row in parish.land.ground.heights.chunks(columns) {
    grid.add(row.map(height => "{height}").join(" ") + "\n")
  }

  var woods = "wood,kind,height,outline\n"
  for wood in parish.land.woods {
    woods.add("Copse,{wood.kind.name},{wood.height},{outline_cell(wood.plot)}\n")
  }

  var homes = "home,east,north,eye\n"
  for home in parish.homes {
    Observer { spot, eye_height } = home.observer
    eye = if eye_height == parish.eye_height { "" } else { "{eye_height}" }
    homes.add("{home.name},{spot.east},{spot.north},{eye}\n")
  }

  var pylons = "route,pylon,east,north,height\n"
  for route in parish.routes {
    for Pylon { name, spot, height, .. } in route.pylons {
      pylons.add("{route.name},{name},{spot.east},{spot.north},{F64(height) / 100.0}\n")
    }
  }

  Entries { ground: grid, woods, homes, pylons, works: works_sheet(parish) }
}

// Runs the command on a parish, with its own options, and returns what it printed.
pub fn run(parish: Survey) -> Text { entries(parish).run(options(parish)) }
