// Turns grids into SVG path data. A cell is one unit wide, and the grid's northwest corner is 0, 0.
import ./ground { Ground }

// Returns a path for each band, which covers the cells in that band with a rectangle for each run.
pub fn band_paths(bands: [Int], columns: Size, band_count: Size) -> List<Text> {
  require columns > 0

  var paths: List<Text> = List.filled(band_count, "")
  for y, row in bands.chunks(columns).list() {
    var start = 0
    for x, band in row {
      if row.get(x + 1) == band { continue }
      paths[band].add("M{start} {y}H{x + 1}v1H{start}z")
      start = x + 1
    }
  }

  paths
}

// Returns the least of 1, 2, 5, 10, 20 and so on that's at least `least`.
pub fn round_step(least: F64) -> F64 {
  require least > 0.0

  power = 10.0.pow(least.log10().floor())
  for multiple in [1.0, 2.0, 5.0] {
    if multiple * power >= least { return multiple * power }
  }

  10.0 * power
}

// Returns the meters between contours, so that there are no more than about 15 of them.
pub fn contour_interval(ground: Ground) -> F64 {
  var low = ground.heights[0], high = low
  for height in ground.heights { (low, high) = (min(low, height), max(high, height)) }
  round_step(max((high - low) / 15.0, 1.0))
}

data Corner { x: F64, y: F64, height: F64 }

fn corner(ground: Ground, column: Int, row: Int) -> Corner {
  Corner {
    x: F64(column) + 0.5,
    y: F64(row) + 0.5,
    height: ground.heights[row * ground.columns + column],
  }
}

// Joins up the points where one level crosses the sides of a square.
fn add_contour(edit path: Text, square: [Corner; 4], level: F64) {
  var is_open = false
  for index, a in square {
    b = square[(index + 1) % 4]
    if (a.height < level) == (b.height < level) { continue }
    share = (level - a.height) / (b.height - a.height)
    x = (a.x + share * (b.x - a.x)).round_to(2)
    y = (a.y + share * (b.y - a.y)).round_to(2)
    path.add(if is_open { " {x} {y}" } else { "M{x} {y}" })
    is_open = not is_open
  }
}

pub fn contours(ground: Ground, interval: F64) -> Text {
  var path = ""
  for row in 1..ground.rows {
    for column in 1..ground.columns {
      square = [
        corner(ground, column - 1, row - 1),
        corner(ground, column, row - 1),
        corner(ground, column, row),
        corner(ground, column - 1, row),
      ]
      var low = square[0].height, high = low
      for point in square {
        (low, high) = (min(low, point.height), max(high, point.height))
      }

      var level = (low / interval).ceil() * interval
      while level <= high {
        add_contour(edit path, square, level)
        level += interval
      }
    }
  }

  path
}
