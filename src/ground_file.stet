// Reads ground heights from an Esri ASCII grid, which is how mapping agencies publish them, and is
// simple enough to type. A few lines such as "ncols 3" come first, and then the rows from the
// north.
import ./ground { Ground, Spot }
import ./input { Mistake, meters }

table Key {
  ncols
  nrows
  cellsize
  xllcorner
  yllcorner
  xllcenter
  yllcenter
  nodata_value
}

data Setting { value: Text, line: Int }
data Header { settings: Map<Key, Setting> }

fn Header.add(edit self, text: Str, line: Int) {
  [name, value] = text.words().list()
    else fail Mistake { line, message: "expected a name and a number, such as \"ncols 100\"" }
  key = Key.from_name(name.lower_ascii())
    else fail Mistake { line, message: "\"{name}\" isn't a setting of a grid" }
  if @settings.has(key) { fail Mistake { line, message: "{key.name} is given twice" } }
  @settings[key] = Setting { value, line }
}

fn Header.get(self, key: Key) -> Setting {
  @settings.get(key) else fail Mistake { line: none, message: "{key.name} is missing" }
}

fn Header.count(self, key: Key) -> Size {
  setting = @get(key)
  if setting.value.to_int() is some(number) and Size.of(number) is some(count) and count > 0 {
    return count
  }

  fail Mistake { line: setting.line, message: "{key.name} must be a whole number, at least 1" }
}

fn Header.length(self, key: Key, quantity: input.Quantity) -> F64 {
  setting = @get(key)
  meters(setting.value, quantity, key.name, setting.line)
}

// A grid is placed by either the corner or the center of its southwest cell.
fn Header.edge(self, corner: Key, center: Key, cell_size: F64) -> F64 {
  setting = @settings.get(center) else return @length(corner, :coordinate)
  if @settings.has(corner) {
    fail Mistake { line: setting.line, message: "give {corner.name} or {center.name}, not both" }
  }

  @length(center, :coordinate) - cell_size / 2.0
}

pub fn read(text: Str) -> Ground {
  lines = text.trim_prefix("\u{feff}").lines()
  first_row =
    lines.find_where(line => line.trim().get(0) is some(c) and not c.is_letter()) else lines.size
  var header = Header { settings: Map() }
  for index, line in lines[..first_row] {
    if not line.is_blank() { header.add(line, index + 1) }
  }

  columns = header.count(:ncols)
  rows = header.count(:nrows)
  cell_size = header.length(:cellsize, :cell_size)
  southwest = Spot {
    east: header.edge(:xllcorner, :xllcenter, cell_size),
    north: header.edge(:yllcorner, :yllcenter, cell_size),
  }

  unknown = if header.settings.get(:nodata_value) is some(mark) {
    mark.value.to_float()
  } else {
    none
  }

  var heights = List<F64>()
  for index in first_row..lines.size {
    if not lines[index].is_blank() {
      heights.append(read_row(lines[index], index + 1, columns, unknown))
    }
  }

  found = heights.size / columns
  if found != rows {
    fail Mistake { line: none, message: "nrows is {rows}, but the grid has {found}" }
  }

  Ground { columns, rows, southwest, cell_size, heights }
}

fn read_row(text: Str, line: Int, columns: Int, unknown: F64?) -> List<F64> {
  words = text.words().list()
  if words.size != columns {
    fail Mistake { line, message: "ncols is {columns}, but this row has {words.size}" }
  }

  words.map(word => {
    // Any guess at a missing height could hide a pylon or show one.
    if unknown is some(mark) and word.to_float() == mark {
      fail Mistake { line, message: "a height is marked as unknown, and every cell needs one" }
    }

    meters(word, :ground_height, "a height", line)
  })
}
