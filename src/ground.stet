// The shape of the ground: a grid of square cells, each with the height at its center. Between four
// centers the surface is bilinear, and past the outermost ones it keeps their heights.

// A place, in meters east and north, as on a national grid.
pub data Spot { east: F64, north: F64 }

// This avoids `hypot`, which proofs can't follow. Coordinates are far too small to overflow.
pub fn Spot.distance_to(self, other: Spot) -> F64 {
  (east, north) = (other.east - @east, other.north - @north)
  (east * east + north * north).sqrt()
}

// Returns the distance to the nearest point of the straight line from `a` to `b`.
pub fn Spot.distance_to_segment(self, a: Spot, b: Spot) -> F64 {
  (east, north) = (b.east - a.east, b.north - a.north)
  along = (@east - a.east) * east + (@north - a.north) * north
  whole = east * east + north * north
  if along <= 0.0 { return @distance_to(a) }
  if along >= whole { return @distance_to(b) }
  ((@north - a.north) * east - (@east - a.east) * north).abs() / whole.sqrt()
}

// The heights run row by row from the northwest cell, and a cell's number is its place in them.
pub data Ground { columns: Size, rows: Size, southwest: Spot, cell_size: F64, heights: List<F64> }
  where columns > 0, rows > 0, heights.size == columns * rows

pub fn Ground.northeast(self) -> Spot {
  Spot {
    east: @southwest.east + F64(@columns) * @cell_size,
    north: @southwest.north + F64(@rows) * @cell_size,
  }
}

pub fn Ground.covers(self, spot: Spot) -> Bool {
  @southwest.east <= spot.east <= @northeast().east
    and @southwest.north <= spot.north <= @northeast().north
}

pub fn Ground.center_of(self, cell: Int) -> Spot {
  Spot {
    east: @southwest.east + (F64(cell % @columns) + 0.5) * @cell_size,
    north: @northeast().north - (F64(cell / @columns) + 0.5) * @cell_size,
  }
}

// Returns how many cells a spot is to the east and to the south of the first cell's center.
pub fn Ground.position_of(self, spot: Spot) -> (F64, F64) {
  (
    (spot.east - @southwest.east) / @cell_size - 0.5,
    (@northeast().north - spot.north) / @cell_size - 0.5,
  )
}

// The surface between four cells' centers, where x runs east and y south, both from 0 to 1.
pub data Patch { corner: F64, per_x: F64, per_y: F64, twist: F64 }

pub fn Patch.height_at(self, x: F64, y: F64) -> F64 {
  @corner + @per_x * x + @per_y * y + @twist * x * y
}

// Returns the patch whose northwest corner is the center of that cell, which may be off the grid.
pub inline fn Ground.patch(self, column: Int, row: Int) -> Patch {
  west = column.clamp(0, @columns - 1)
  east = (column + 1).clamp(0, @columns - 1)
  north = row.clamp(0, @rows - 1) * @columns
  south = (row + 1).clamp(0, @rows - 1) * @columns
  corner = @heights[north + west]
  per_x = @heights[north + east] - corner
  per_y = @heights[south + west] - corner
  Patch { corner, per_x, per_y, twist: @heights[south + east] - corner - per_x - per_y }
}

// Returns the column or row of the patch that a position is in.
pub fn patch_index(position: F64) -> Int {
  position.floor().to_int() else panic("coordinates are checked as they're read")
}

pub fn Ground.height_at(self, spot: Spot) -> F64 {
  (x, y) = @position_of(spot)
  column = patch_index(x)
  row = patch_index(y)
  @patch(column, row).height_at(x - F64(column), y - F64(row))
}
