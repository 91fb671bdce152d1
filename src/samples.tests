// Small countrysides for the tests of several modules.
import ./ground { Ground, Spot }
import ./sight_line { Observer }

pub fn at(east: F64, north: F64) -> Spot { Spot { east, north } }

pub fn standing_at(east: F64, north: F64) -> Observer {
  Observer { spot: at(east, north), eye_height: 2.0 }
}

pub fn grid(columns: Size, cell_size: F64, take heights: List<F64>) -> Ground {
  Ground { columns, rows: heights.size / columns, southwest: at(0.0, 0.0), cell_size, heights }
}

// Level ground at sea level, `size` meters each way.
pub fn plain(size: F64) -> Ground { grid(4, size / 4.0, List.filled(16, 0.0)) }

// Hills are 100 m each way, in five rows of five cells. A Place is anywhere on them, in steps of
// 5 m, so that generated lines often run along the edges of patches and through their corners.
pub type Hills = [u8; 25]
pub type Step = Int where 0 <= it <= 20
pub data Place { east: Step, north: Step }

pub fn hilly(hills: Hills) -> Ground { grid(5, 20.0, hills.map(height => F64(height % 16))) }
pub fn Place.spot(self) -> Spot { at(F64(@east) * 5.0, F64(@north) * 5.0) }
pub fn Place.observer(self) -> Observer { Observer { spot: @spot(), eye_height: 2.0 } }
