fn sample() -> Ground {
  Ground {
    columns: 3,
    rows: 2,
    southwest: Spot { east: 1000.0, north: 2000.0 },
    cell_size: 10.0,
    heights: [1.0, 2.0, 4.0, 8.0, 16.0, 32.0],
  }
}

fn height(east: F64, north: F64) -> F64 { sample().height_at(Spot { east, north }) }

test "a cell's center has the cell's height" {
  cell = each(0..6)
  expect sample().height_at(sample().center_of(cell)) == sample().heights[cell]
}

test "the first cell is in the northwest" {
  expect sample().center_of(0) == Spot { east: 1005.0, north: 2015.0 }
  expect sample().center_of(5) == Spot { east: 1025.0, north: 2005.0 }
}

test "heights are blended between centers, and level past the outermost" {
  expect height(1010.0, 2015.0) == 1.5
  expect height(1005.0, 2010.0) == 4.5
  expect height(1020.0, 2010.0) == 13.5
  expect height(1000.0, 2020.0) == 1.0
  expect height(1030.0, 2000.0) == 32.0
  expect height(1030.0, 2010.0) == 18.0
}

test "the ground covers its edges, and nothing beyond" {
  expect sample().covers(Spot { east: 1000.0, north: 2000.0 })
  expect sample().covers(Spot { east: 1030.0, north: 2020.0 })
  (east, north) = each((999.9, 2010.0), (1030.1, 2010.0), (1010.0, 1999.9), (1010.0, 2020.1))
  expect not sample().covers(Spot { east, north })
}
