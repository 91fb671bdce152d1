// Small countrysides for the tests of several modules.
import ./ground { Ground, Spot }
import ./plots { Outline, Plot }
import ./sight_line { Observer }
import ./views { Land, Pylon }
import ./woods { Changes, Cut, Kind, Wood }
import ./works { Job, Planting, Regrowth, Work }

pub fn at(east: F64, north: F64) -> Spot { Spot { east, north } }

pub fn standing_at(east: F64, north: F64) -> Observer {
  Observer { spot: at(east, north), eye_height: 2.0 }
}

pub fn grid(columns: Size, cell_size: F64, take heights: List<F64>) -> Ground {
  Ground { columns, rows: heights.size / columns, southwest: at(0.0, 0.0), cell_size, heights }
}

// Level ground at sea level, `size` meters each way.
pub fn plain(size: F64) -> Ground { grid(4, size / 4.0, List.filled(16, 0.0)) }

// Hills are 100 m each way, in five rows of five cells. A Place is anywhere on them, in steps of
// 5 m, so that generated lines often run along the edges of patches and through their corners.
pub type Hills = [u8; 25]
pub type Step = Int where 0 <= it <= 20
pub data Place { east: Step, north: Step }

pub fn hilly(hills: Hills) -> Ground { grid(5, 20.0, hills.map(height => F64(height % 16))) }
pub fn Place.spot(self) -> Spot { at(F64(@east) * 5.0, F64(@north) * 5.0) }
pub fn Place.observer(self) -> Observer { Observer { spot: @spot(), eye_height: 2.0 } }

pub fn wood_of(kind: Kind, height: F64, take outline: Outline, name: Str = "") -> Wood {
  Wood { name, line: 0, kind, height, plot: Plot(outline) }
}

// A wood that runs from north to south, right across any sample.
pub fn belt(kind: Kind, height: F64, west: F64, east: F64) -> Wood {
  wood_of(kind, height, [at(west, -1e5), at(east, -1e5), at(east, 1e5), at(west, 1e5)])
}

// A wood on the hills. Its outline may bend inward or cross itself.
pub data Copse { kind: Kind, height: Step, corners: [Place; 5] }

pub fn Copse.wood(self) -> Wood {
  wood_of(@kind, F64(@height) + 0.5, @corners.map(corner => corner.spot()))
}

// Felled ground whose trees have grown back to the copse's height.
pub fn Copse.coppice(self) -> Cut { Cut { plot: @wood().plot, regrown: @wood().height } }

pub data Scheme { felled: [Copse; 2], coppiced: [Copse?; 3], planted: [Copse; 2] }

pub fn Scheme.changes(self) -> Changes {
  Changes {
    felled: @felled.map(copse => Cut { plot: copse.wood().plot })
      + @coppiced.filter_map(copse => copse?.coppice()),
    planted: @planted.map(copse => copse.wood()),
  }
}

pub fn felling(take outline: Outline, regrowth: Regrowth? = none) -> Work {
  Work { name: "Cut", plot: Plot(outline), job: :felling(regrowth) }
}

pub fn planting(kind: Kind, take outline: Outline) -> Work {
  job: Job = :planting(Planting { kind, height: 1.0, growth: 0.5, mature: 9.0 })
  Work { name: "Screen", plot: Plot(outline), job }
}

pub fn land(take ground: Ground, take woods: List<Wood> = []) -> Land {
  Land { ground, woods, see_through: 50.0 }
}

pub fn pylon(name: Str, east: F64, north: F64, meters: Int) -> Pylon {
  Pylon { name, spot: at(east, north), height: meters * 100 }
}

pub data Countryside { hills: Hills, copses: [Copse; 2], see_through: Step }

pub fn Countryside.land(self) -> Land {
  Land {
    ground: hilly(@hills),
    woods: @copses.map(copse => copse.wood()),
    see_through: F64(@see_through),
  }
}

pub data Tower { place: Place, height: Step }

pub fn Tower.pylon(self, name: Str = "P") -> Pylon {
  Pylon { name, spot: @place.spot(), height: @height * 300 + 100 }
}
