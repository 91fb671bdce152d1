import ./ground { Spot }
import ./pictures
import ./samples { Hills, grid, hilly }

test "cells in a row that share a band become one rectangle" {
  expect band_paths([0, 0, 2, 2, 0, 0], 3, 3)
    == ["M0 0H2v1H0zM1 1H3v1H1z", "", "M2 0H3v1H2zM0 1H1v1H0z"]
}

test "steps are round numbers" {
  expect [0.3, 1.0, 1.1, 4.0, 7.0, 20.0, 1200.0].map(least => round_step(least))
    == [0.5, 1.0, 2.0, 5.0, 10.0, 20.0, 2000.0]
}

test "contours cross a slope at each multiple of the interval" {
  expect contours(grid(2, 10.0, [5.0, 25.0, 5.0, 25.0]), 10.0)
    == "M0.75 0.5 0.75 1.5M1.25 0.5 1.25 1.5"
}

test "level ground has no contours" {
  level = grid(2, 10.0, [10.0, 10.0, 10.0, 10.0])
  expect contours(level, contour_interval(level)) == ""
}

test "the interval goes by how far the ground rises, and not by how high it is" {
  expect contour_interval(grid(2, 10.0, [900.0, 1040.0])) == 10.0
  expect contour_interval(grid(2, 10.0, [900.0, 1060.0])) == 20.0
}

test "a contour runs along the top of a slope that just reaches its level" {
  expect contours(grid(2, 10.0, [10.0, 10.0, 5.0, 5.0]), 10.0) == "M1.5 0.5 0.5 0.5"
}

test "each piece of a contour joins two points that are at one level of the ground" (hills: Hills) {
  ground = hilly(hills)
  for piece in pictures.numbers(contours(ground, 5.0)).chunks(4) {
    levels = piece.chunks(2).map(point => {
      ground.height_at(Spot { east: point[0] * 20.0, north: 100.0 - point[1] * 20.0 })
    })

    // Points are rounded to a hundredth of a cell, and the hills rise by up to 15 m in one.
    level = (levels[0] / 5.0).round() * 5.0
    expect levels.size == 2 and levels.all(height => height.is_near(level, 0.076))
  }
}
