import ./ground { Spot }
import ./pictures { Mark }
import ./samples { at, belt, grid, land, pylon, standing_at, wood_of }
import ./survey { Home, Route }
import ./woods { Kind, Wood }
import ./works { Work }

// Draws three maps, two to a row, of a countryside that's 400 m wide and 200 m deep.
fn drawn(name: Str) -> Text {
  sample = Survey {
    land: land(grid(2, 200.0, [0.0, 0.0]), [belt(:evergreen, 9.0, 10.0, 20.0)]),
    homes: [Home { name, observer: standing_at(100.0, 150.0) }],
    routes: [],
    eye_height: 2.0,
  }

  legend: List<Band> = [Band { label: name, color: "#111" }, Band { label: "B", color: "#222" }]
  route = Route {
    name,
    pylons: [
      pylon(name, 300.0, 0.0, 50),
      pylon("Next", 400.0, 0.0, 50),
      pylon("Last", 0.0, 0.0, 50),
    ],
  }

  page = Page {
    title: name,
    subtitle: name,
    legend,
    per_row: 2,
    map_size: 800.0,
    subject: :each_pylon(route),
  }

  page.svg(sample, 3, _ => Panel { title: name, note: name, bands: [1, 0] })
}

test "cells, homes and pylons are drawn where they are, with north at the top" {
  svg = drawn("A")
  expect svg.count("<path fill='#222' d='M0 0H1v1H0z'/>") == 3
  expect svg.count("<use href='#home' x='200' y='100'>") == 1
  expect svg.count("<use href='#pylon' x='600' y='400'>") == 1
  expect pictures.read(svg).maps.map(map => map.pylons) == [
    [Mark { name: "A", x: 600.0, y: 400.0 }],
    [Mark { name: "Next", x: 800.0, y: 400.0 }],
    [Mark { name: "Last", x: 0.0, y: 400.0 }],
  ]
}

test "maps are laid out in rows" {
  expect drawn("A").contains(each("translate(24 132)", "translate(848 132)", "translate(24 600)"))
}

test "names can't become markup" {
  svg = drawn("<script>R & D\u{1}")
  expect not svg.contains("<script>") and not svg.contains("\u{1}")
  expect svg.contains("&lt;script&gt;R &amp; D")
}

// Draws one map of a countryside that's three cells wide and five deep, and is far from the grid's
// origin. It rises by 60 m from west to east, and has a home in each of two opposite corners.
fn far_off(cell_size: F64, map_size: F64, take woods: List<Wood> = []) -> Text {
  ground = Ground {
    ..grid(3, cell_size, List.filled_by(15, cell => F64(cell % 3) * 30.0 + 1.0)),
    southwest: at(4000.0, -700.0),
  }

  homes: List<Home> = [
    Home { name: "SW", observer: standing_at(4000.0, -700.0) },
    Home { name: "NE", observer: standing_at(4000.0 + 3.0 * cell_size, -700.0 + 5.0 * cell_size) },
  ]
  sample = Survey { land: land(ground, woods), homes, routes: [], eye_height: 2.0 }
  legend: List<Band> = [Band { label: "A", color: "#111" }]
  subject = Subject.whole_route(Route { name: "", pylons: [] })
  page = Page { title: "", subtitle: "", legend, per_row: 2, map_size, subject }
  page.svg(sample, 1, _ => Panel { title: "", note: "", bands: List.filled(15, 0) })
}

test "the scale bar is as long as its label says, on the map that's above it" {
  cell_size = each(0.1, 7.0, 50.0, 333.0, 10_000.0)
  page = pictures.read(far_off(cell_size, each(432.0, 660.0)))
  [.., bar, label] = page.key else panic("the key is empty")
  [left, _, _, pixels, _] = pictures.numbers(bar.get("d")) else panic("that isn't a bar")
  meters = (label.text.strip_suffix(" m") else "").to_float() else panic("that isn't in meters")

  // The two homes are five cells apart from north to south.
  expect (pixels / (page.homes[0].y - page.homes[1].y) * 5.0 * cell_size / meters).is_near(
    1.0,
    1e-9,
  )
  expect 60.0 <= pixels <= 150.0 and label.number("x") > left + pixels
}

test "homes, woods and contours line up with the cells, wherever the grid is" {
  outline: List<Spot> = [at(4010.0, -700.0), at(4030.0, -690.0), at(4000.0, -660.0)]
  kind = each(Kind.all)
  svg = far_off(10.0, 500.0, [wood_of(kind, 9.0, outline)])
  page = pictures.read(svg)
  expect (page.maps[0].width, page.maps[0].height) == (300.0, 500.0)
  expect page.homes
    == [Mark { name: "SW", x: 0.0, y: 500.0 }, Mark { name: "NE", x: 300.0, y: 0.0 }]
  expect svg.count(`<use href="#landmarks"/>`) == 1

  // The wood is hatched like the swatch that the key gives for its kind.
  all = pictures.tags(svg)
  first = all.find_where(tag => tag.get("id") == "landmarks") else panic("there are no landmarks")
  (contours, wood) = (all[first + 1], all[first + 2])
  expect wood.get("points") == "100,500 300,400 0,100"
  named = page.key.find_where(tag => tag.text.lower_ascii() == "{kind.name} wood")
    else panic("the key leaves it out")
  expect wood.get("fill") == "url(#{kind.name})"
    and page.key[named - 1].get("fill") == wood.get("fill")

  // Twelve contours cross each of the four gaps between rows. The first is at 5 m, which is 4/30 of
  // the way from the first cell's center to the second's.
  expect page.key.any(tag => tag.text == "Contours every 5 m")
  expect contours.get("transform") == "scale(100)"
  expect contours.get("d").count("M") == 12 * 4
    and contours.get("d").starts_with("M0.63 0.5 0.63 1.5")
}

test "the page has room for every map, with the key below them" {
  all = pictures.tags(drawn("A"))
  expect all[0].get("viewBox") == "0 0 1672 1108"
  expect (all[0].number("width"), all[0].number("height")) == (1672.0, 1108.0)
  expect all.any(tag => tag.get("transform") == "translate(24 1078)")
}

test "ground that an outline goes around twice is a clearing, to a sight line and on the map" {
  outer: List<Spot> = [
    at(4000.0, -700.0),
    at(4030.0, -700.0),
    at(4030.0, -650.0),
    at(4000.0, -650.0),
  ]
  inner: List<Spot> = [
    at(4005.0, -695.0),
    at(4025.0, -695.0),
    at(4025.0, -655.0),
    at(4005.0, -655.0),
  ]
  ring = wood_of(each(Kind.all), 30.0, outer + [outer[0]] + inner + [inner[0]])
  view = land(samples.plain(10.0), [ring])
    .view(standing_at(4010.0, -690.0), pylon("P", 4020.0, -660.0, 9))
  expect view.summer == 900

  // Left to itself, SVG would fill the clearing.
  shapes = pictures.tags(far_off(10.0, 500.0, [ring])).filter(tag => tag.name == "polygon")
  expect shapes[0].get("fill-rule") == "evenodd"
}

test "each felling is masked out of the woods, and out of nothing else" {
  (west, east) =
    ([at(0.0, 0.0), at(90.0, 0.0), at(0.0, 50.0)], [at(50.0, 0.0), at(100.0, 0.0), at(50.0, 50.0)])
  offered: List<Work> = [
    samples.felling(west),
    samples.planting(:evergreen, west),
    samples.felling(east),
  ]
  routes: List<Route> = [Route { name: "A", pylons: [], works: offered }]
  countryside = land(grid(1, 100.0, [0.0]), [wood_of(:deciduous, 9.0, west)])
  sample = Survey { land: countryside, homes: [], routes, eye_height: 2.0 }
  page = Page {
    title: "",
    subtitle: "",
    legend: [Band { label: "A", color: "#111" }],
    per_row: 1,
    map_size: 100.0,
    subject: :whole_route(routes[0]),
  }

  svg = page.svg(sample, 1, _ => Panel { title: "", note: "", bands: [0] })
  all = pictures.tags(svg)
  first = all.find_where(tag => tag.name == "mask") else panic("there's no mask")
  [mask, whole, one, other, masked, wood, ..] = all[first..] else panic("it ends too soon")
  expect (whole.get("d"), whole.get("fill")) == ("M0 0H100V100H0z", "#fff")
  expect [one, other].map(hole => "{hole.get("points")} {hole.get("fill")} {hole.get("fill-rule")}")
    == ["0,100 90,100 0,50 #000 evenodd", "50,100 100,100 50,50 #000 evenodd"]
  expect masked.get("mask") == "url(#{mask.get("id")})" and svg.count("mask=") == 1
  expect wood.get("fill") == "url(#deciduous)" and svg.contains("stroke='#4a8530'/></g>")

  // The page has grown by the key's second line.
  expect all[0].number("height") == 366.0 and svg.contains("translate(24 310)")
}
