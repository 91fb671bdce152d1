import ./samples { grid }

test "cells in a row that share a band become one rectangle" {
  expect band_paths([0, 0, 2, 2, 0, 0], 3, 3)
    == ["M0 0H2v1H0zM1 1H3v1H1z", "", "M2 0H3v1H2zM0 1H1v1H0z"]
}

test "steps are round numbers" {
  expect [0.3, 1.0, 1.1, 4.0, 7.0, 20.0, 1200.0].map(least => round_step(least))
    == [0.5, 1.0, 2.0, 5.0, 10.0, 20.0, 2000.0]
}

test "contours cross a slope at each multiple of the interval" {
  expect contours(grid(2, 10.0, [5.0, 25.0, 5.0, 25.0]), 10.0)
    == "M0.75 0.5 0.75 1.5M1.25 0.5 1.25 1.5"
}

test "level ground has no contours" {
  level = grid(2, 10.0, [10.0, 10.0, 10.0, 10.0])
  expect contours(level, contour_interval(level)) == ""
}
