import ./samples { Copse, at }

test "spots are found in a plot wherever it reaches into a rectangle" (copse: Copse) {
  plot = copse.wood().plot
  spots = plot.spots_between(at(60.0, 10.0), at(80.0, 40.0))
  for spot in spots {
    expect plot.covers(spot) and 60.0 <= spot.east <= 80.0 and 10.0 <= spot.north <= 40.0
  }

  for step in 0..600 {
    if plot.covers(at(60.0137 + F64(step % 20), 10.0291 + F64(step / 20))) {
      expect not spots.is_empty()
    }
  }
}

test "a plot may only just cut a corner of the rectangle, or only just miss it" {
  (reach, is_found) = each((1000.1, true), (999.9, false))
  plot = Plot([at(-1000.0, reach), at(reach, -1000.0), at(-1000.0, -1000.0)])
  expect plot.spots_between(at(0.0, 0.0), at(100.0, 100.0)).is_empty() != is_found
}
