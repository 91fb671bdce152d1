const sample = """
  ncols 3
  nrows 2
  xllcorner 1000
  yllcorner 2000
  cellsize 10
  NODATA_value -99
  1 2.5 -4

  8 16 32
  """

// Returns the message for the sample with one part of it replaced.
fn mistake(part: Str, replacement: Str) -> Text {
  _ = read(sample.replace(part, replacement)) catch e { return "{e}" }
  "none"
}

test "a grid is read" {
  expect read(sample) == Ground {
    columns: 3,
    rows: 2,
    southwest: Spot { east: 1000.0, north: 2000.0 },
    cell_size: 10.0,
    heights: [1.0, 2.5, -4.0, 8.0, 16.0, 32.0],
  }
}

test "other ways to write it give the same grid" {
  text = each(
    sample.replace("xllcorner 1000", "xllcenter 1005").replace("yllcorner 2000", "yllcenter 2005"),
    "\u{feff}" + sample.replace("\n", "\r\n"),
    sample.replace(" ", " \t").upper_ascii(),
  )
  expect read(text) == read(sample)
}

test mistake {
  "ncols 3", ""                    => "ncols is missing"
  "ncols 3", "ncols 0"             => "line 1: ncols must be a whole number, at least 1"
  "ncols 3", "ncols"               => `line 1: expected a name and a number, such as "ncols 100"`
  "ncols 3", "width 3"             => `line 1: "width" isn't a setting of a grid`
  "ncols 3", "nrows 2"             => "line 2: nrows is given twice"
  "nrows 2", "nrows 9999999999"    => "nrows is 9999999999, but the grid has 2"
  "nrows 2", "nrows 1"             => "nrows is 1, but the grid has 2"
  "NODATA_value", "xllcenter"      => "line 6: give xllcorner or xllcenter, not both"
  " 32", ""                        => "line 9: ncols is 3, but this row has 2"
  "16", "-99.0"                    => "line 9: a height is marked as unknown, and every cell needs one"
  "16", "nan"                      => `line 9: a height must be a number of meters from -1000 to 10000, not "nan"`
  "cellsize 10", "cellsize 0.0008" => `line 5: cellsize must be a number of meters from 0.1 to 10000, not "0.0008"`
}
