// Decides what each map shows: its file's name, its words, and which color each cell gets.
import ./pages { Band, Page, Panel }
import ./sight_line { Centimeters }
import ./survey { Survey }
import ./views { PylonHeight, Season }
import ./viewsheds { Viewshed }

pub data Picture { file_name: Text, svg: Text }

const unseen_color = "#f7f5ee"
const count_colors: List<Text> = ["#fee8a0", "#fec965", "#fd9f44", "#f4692e", "#d52f27", "#96122f"]

// File systems limit the length of a name, and a difference map's has two routes in it.
const max_name_bytes = 40

// The route's number keeps apart names that differ only in what a file's name can't hold.
fn file_stem(survey: Survey, route: Int) -> Text {
  var plain = ""
  for byte in survey.routes[route].name.first_bytes(max_name_bytes).lower_ascii().bytes {
    plain.push(if byte is 'a'..='z' | '0'..='9' { byte } else { ' ' })
  }

  "{route + 1} {plain}".words().list().join("-")
}

// Returns a share of the map's area, without rounding a few cells to none or nearly all to all.
fn percent(cells: Int, total: Int) -> Text {
  if 0 < cells and cells * 100 < total { return "under 1%" }
  if cells < total and cells * 100 > total * 99 { return "over 99%" }
  "{(cells * 200 + total) / (total * 2)}%"
}

fn share_seeing(values: [Int]) -> Text { percent(values.count(value => value > 0), values.size) }

// This starts the subtitle, where a long name can't push it off the page.
fn year_shown(survey: Survey) -> Text {
  if survey.has_works() { "This is year {survey.year}. " } else { "" }
}

fn assumptions(survey: Survey) -> Text {
  "Eyes are {survey.eye_height} m above the ground, and see through up to {survey.land.see_through} m of bare wood."
}

// Splits the counts from 1 to `most` into bands of `step` counts each. Band 0 is for none.
data Scale { most: Int, step: Int }

fn Scale.new(most: Int, max_bands: Int) -> Scale { Scale { most, step: most.ceil_div(max_bands) } }
fn Scale.band(self, count: Int) -> Int { count.ceil_div(@step) }
fn Scale.band_count(self) -> Int { @band(@most) }

fn Scale.label(self, band: Int) -> Text {
  (low, high) = ((band - 1) * @step + 1, min(band * @step, @most))
  if low == high { "{low}" } else { "{low} to {high}" }
}

// If there are fewer bands than colors, they're spread out so that the last is still the darkest.
fn Scale.color(self, band: Int, colors: [Text]) -> Text {
  colors[band * colors.size / @band_count() - 1]
}

// All routes share one scale, so that a color means the same on each of their maps.
fn most_pylons(survey: Survey) -> Int {
  survey.routes.map(route => route.pylons.size).max() else panic("a survey has a route")
}

// For each of `Season.all`, how many of one route's pylons show from each cell.
type Counts = List<List<Int>>

// Shows how many of a route's pylons can be seen.
fn count_map(survey: Survey, route_index: Int, counts: Counts) -> Picture {
  route = survey.routes[route_index]
  scale = Scale(most_pylons(survey), count_colors.size)
  var legend: List<Band> = [Band { label: "None", color: unseen_color }]
  for band in 1..=scale.band_count() {
    legend.push(Band { label: scale.label(band), color: scale.color(band, count_colors) })
  }

  page = Page {
    title: "{route.name}: how many pylons can be seen",
    subtitle: "{year_shown(survey)}The route has {route.pylons.size.with_noun("pylon", "pylons")}. {assumptions(survey)}",
    legend,
    per_row: 2,
    map_size: 660.0,
    subject: :whole_route(route),
  }

  svg = page.svg(survey, Season.all.size, index => Panel {
    title: Season.all[index].title,
    note: "Some of the route is seen from {share_seeing(counts[index])} of the area",
    bands: counts[index].map(count => scale.band(count)),
  })

  Picture { file_name: "{file_stem(survey, route_index)}-count.svg", svg }
}

const share_legend: List<Band> = [
  Band { label: "Hidden", color: unseen_color },
  Band { label: "Top ¼ or less", color: "#dccbea" },
  Band { label: "Up to ½", color: "#b695d6" },
  Band { label: "Up to ¾", color: "#8a5bb8" },
  Band { label: "More than ¾", color: "#59288a" },
]

// Returns how many quarters of a pylon show, counting any part of one.
fn quarters(shown: Centimeters, height: PylonHeight) -> Int {
  claim (result == 0) == (shown == 0)
  claim (result - 1) * height < 4 * shown <= result * height

  (4 * shown).ceil_div(height)
}

// Shows how much of each pylon of a route can be seen, on a small map for each.
fn each_pylon_map(survey: Survey, route_index: Int, seen: [Viewshed], season: Season) -> Picture {
  route = survey.routes[route_index]
  page = Page {
    title: "{route.name}: how much of each pylon can be seen",
    subtitle: "{year_shown(survey)}{season.title}. {assumptions(survey)}",
    legend: share_legend,
    per_row: 3,
    map_size: 432.0,
    subject: :each_pylon(route),
  }

  svg = page.svg(survey, route.pylons.size, index => {
    pylon = route.pylons[index]
    bands = seen[index].map(view => quarters(view.shown_in(season), pylon.height))
    Panel {
      title: "{pylon.name}, {F64(pylon.height) / 100.0} m tall",
      note: "Seen from {share_seeing(bands)} of the area",
      bands,
    }
  })

  Picture { file_name: "{file_stem(survey, route_index)}-each-{season.name}.svg", svg }
}

const fewer_colors: List<Text> = ["#c3def0", "#79b4d9", "#2f74b5"]
const more_colors: List<Text> = ["#fdd5b1", "#f59b5c", "#cf5218"]

// Shows how many more or fewer pylons can be seen if one route is built in place of another.
// `counts` has those of every route.
fn difference_map(survey: Survey, first: Int, second: Int, counts: [Counts]) -> Picture {
  (chosen, other) = (survey.routes[first], survey.routes[second])
  scale = Scale(most_pylons(survey), more_colors.size)
  sides = scale.band_count()
  var legend = List<Band>()
  for band in reverse 1..sides + 1 {
    legend.push(Band { label: "{scale.label(band)} fewer", color: scale.color(band, fewer_colors) })
  }

  legend.push(Band { label: "As many", color: "#d4d2cc" })
  for band in 1..=sides {
    legend.push(Band { label: "{scale.label(band)} more", color: scale.color(band, more_colors) })
  }

  legend.push(Band { label: "None of either", color: unseen_color })
  page = Page {
    title: "{chosen.name} in place of {other.name}: the change in how many pylons can be seen",
    subtitle: "{year_shown(survey)}Blue ground is better off with {chosen.name}, and orange with {other.name}. {assumptions(survey)}",
    legend,
    per_row: 2,
    map_size: 660.0,
    subject: :two_routes(chosen, other),
  }

  svg = page.svg(survey, Season.all.size, index => {
    (with_chosen, with_other) = (counts[first][index], counts[second][index])
    changes = List.filled_by(with_chosen.size, cell => with_chosen[cell] - with_other[cell])
    fewer = percent(changes.count(change => change < 0), changes.size)
    more = percent(changes.count(change => change > 0), changes.size)
    Panel {
      title: Season.all[index].title,
      note: "Fewer are seen from {fewer} of the area, and more from {more}",
      bands: List.filled_by(changes.size, cell => {
        if with_chosen[cell] == 0 and with_other[cell] == 0 { return legend.size - 1 }
        sides + changes[cell].sign() * scale.band(changes[cell].abs())
      }),
    }
  })

  Picture { file_name: "{file_stem(survey, first)}-vs-{file_stem(survey, second)}.svg", svg }
}

// Makes every map, and hands each to `save` as soon as it's drawn.
pub fn draw_all<E>(survey: Survey, save: fn(Picture) fails E) {
  claim before viewsheds.of_pylon(land, eye_height, pylon) {
    identical(eye_height, survey.eye_height) and any route in survey.routes {
      (any own in route.pylons { identical(own, pylon) })
        and identical(land, route.land_in(survey.year, survey.land))
    }
  }

  cells = survey.land.ground.heights.size
  var counts = List<Counts>()
  for index, route in survey.routes {
    seen = viewsheds.of_route(survey, route)
    counts.push(Season.all.map(season => viewsheds.counts(seen, cells, season)))
    save(count_map(survey, index, counts[index]))
    for season in Season.all { save(each_pylon_map(survey, index, seen, season)) }
    for earlier in 0..index { save(difference_map(survey, earlier, index, counts)) }
  }
}
