import ./samples { belt, grid, land, pylon, standing_at }
import ./survey { Home }

// Draws three maps, two to a row, of a countryside that's 400 m wide and 200 m deep.
fn drawn(name: Str) -> Text {
  sample = Survey {
    land: land(grid(2, 200.0, [0.0, 0.0]), [belt(:evergreen, 9.0, 10.0, 20.0)]),
    homes: [Home { name, observer: standing_at(100.0, 150.0) }],
    routes: [],
    eye_height: 2.0,
  }

  legend: List<Band> = [Band { label: name, color: "#111" }, Band { label: "B", color: "#222" }]
  pylons: List<Pylon> = [pylon(name, 300.0, 0.0, 50), pylon("Next", 400.0, 0.0, 50)]
  sheet = Sheet { title: name, subtitle: name, legend, per_row: 2, map_size: 800.0 }
  sheet.svg(sample, 3, _ => Panel {
    title: name,
    note: name,
    bands: [1, 0],
    lines: [Line { label: name, pylons, only: 0 }],
  })
}

test "cells, homes and pylons are drawn where they are, with north at the top" {
  svg = drawn("A")
  expect svg.count("<path fill='#222' d='M0 0H1v1H0z'/>") == 3
  expect svg.count("<use href='#home' x='200' y='100'>") == 1
  expect svg.count("<use href='#pylon' x='600' y='400'>") == 3
  expect not svg.contains("Next")
}

test "maps are laid out in rows" {
  expect drawn("A").contains(each("translate(24 132)", "translate(848 132)", "translate(24 600)"))
}

test "names can't become markup" {
  svg = drawn("<script>R & D\u{1}")
  expect not svg.contains("<script>") and not svg.contains("\u{1}")
  expect svg.contains("&lt;script&gt;R &amp; D")
}
