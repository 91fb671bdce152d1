// Draws a page: maps of the same countryside side by side, under one title and one legend.
import markup
import unicode
import ./ground { Ground, Spot }
import ./labels { Area, Course, Request }
import ./landmarks { Frame, Landmarks, ink }
import ./survey { Route, Survey }
import ./tracing
import ./views { Pylon }

const margin = 24.0
const header_height = 132.0
const caption_height = 44.0

// One color of a legend.
pub data Band { label: Text, color: Text }

// Two routes on one map differ even on paper with no color. A solid one fits inside a hollow one,
// so if it's drawn second, both show where they run together.
pub table Look | symbol: Literal {
  plain        | "pylon"
  hollow       | "pylon-hollow"
  solid        | "pylon-solid"
}

// A route to draw on a map. If `only` is set, that pylon is marked alone.
pub data Line { label: Text, pylons: List<Pylon>, look: Look = :plain, only: Int? = none }

// `bands` has each cell's position in the legend.
pub data Panel { title: Text, note: Text, bands: List<Int>, lines: List<Line> }

// `map_size` is the longer side of each map, in pixels. Every map has the works of `routes`.
pub data Page {
  title: Text,
  subtitle: Text,
  legend: List<Band>,
  per_row: Int,
  map_size: F64,
  routes: List<Route> = [],
}

// A shallow map is given room beneath it, so that two names of any length fit one above the other.
fn labeled_height(frame: Frame) -> F64 { max(frame.height, 80.0) }

const route_symbols: Html = """
  <path id="pylon-hollow" d="M0-9.5 7.4 5.4h-14.8z" fill="#fff" stroke="#22252a" stroke-width="1.1" stroke-linejoin="round"/>
  <path id="pylon-solid" d="M0-5.4 4.3 3.4h-8.6z" fill="#22252a" stroke="#fff" stroke-width="1.6" stroke-linejoin="round" paint-order="stroke"/>
  """

fn Look.line(self, points: Str) -> Html {
  match self {
    :plain => "<polyline points='{points}' fill='none' stroke='#fff' stroke-width='3' stroke-opacity='0.7'/><polyline points='{points}' fill='none' stroke='{ink}'/>"
    :hollow => "<polyline points='{points}' fill='none' stroke='{ink}' stroke-width='7' stroke-linejoin='round'/><polyline points='{points}' fill='none' stroke='#fff' stroke-width='5.2' stroke-linejoin='round'/>"
    :solid => "<polyline points='{points}' fill='none' stroke='#fff' stroke-width='4' stroke-linejoin='round'/><polyline points='{points}' fill='none' stroke='{ink}' stroke-width='2.2' stroke-linejoin='round'/>"
  }
}

// A short piece of line, with a pylon in the middle.
fn Look.sample(self, x: F64, y: F64) -> Html {
  points = "{x - 14.0},{y} {x + 14.0},{y}"
  "{@line(points)}<use href='#{@symbol}' x='{x}' y='{y}'/>"
}

fn Line.drawing(self, frame: Frame) -> Html {
  @look.line(frame.points(@pylons.map(pylon => pylon.spot)))
}

fn Line.pylons_drawing(self, frame: Frame) -> Html {
  var marks = List<Html>()
  for index, pylon in @pylons {
    if @only is some(only) and index != only { continue }
    (x, y) = (frame.x(pylon.spot), frame.y(pylon.spot))
    marks.push("<use href='#{@look.symbol}' x='{x}' y='{y}'><title>{pylon.name}</title></use>")
  }

  "{marks}"
}

fn Line.course(self, frame: Frame) -> Course {
  @pylons.map(pylon => Area {
    x: frame.x(pylon.spot),
    y: frame.y(pylon.spot),
    width: 16.0,
    height: 20.0,
  })
}

// The labels that say whose each line and each work is, and the pointers that lead from them.
data Owners { pointers: List<Html>, boxes: List<Html> }

fn Panel.drawing(self, legend: [Band], ground: Ground, frame: Frame, owners: Owners?) -> Html {
  var colors = List<Html>()
  for index, path in tracing.band_paths(@bands, ground.columns, legend.size) {
    if not path.is_empty() {
      colors.push("<path fill='{legend[index].color}' d='{path}'/>")
    }
  }

  lines = @lines.map(line => line.drawing(frame))
  pylons = @lines.map(line => line.pylons_drawing(frame))

  // Two routes' lines are wide enough to hide a home or a swathe, so they go beneath those.
  marks: Html = match owners {
    none => "{lines}{pylons}"
    some(Owners { pointers, boxes }) => """
      {lines}<svg width='{frame.width}' height='{frame.height}'><use href='#outlines'/></svg>
      {pointers}<svg width='{frame.width}' height='{frame.height}'><use href='#homes'/></svg>{pylons}{boxes}
      """
  }

  """
    <text y="14" font-size="14" font-weight="bold">{@title}</text><text y="32" fill="#555">{@note}</text>
    <g transform="translate(0 {caption_height})">
    <svg width="{frame.width}" height="{frame.height}">
    <g transform="scale({frame.per_cell})" shape-rendering="crispEdges">{colors}</g><use href="#landmarks"/></svg>
    <rect width="{frame.width}" height="{frame.height}" fill="none" stroke="#888"/>{marks}</g>
    """
}

fn corners_and_middles(outline: [Spot]) -> List<Spot> {
  var spots = List<Spot>()
  for index, a in outline {
    b = outline[(index + 1) % outline.size]
    spots.extend([a, Spot { east: (a.east + b.east) / 2.0, north: (a.north + b.north) / 2.0 }])
  }

  spots
}

// Returns roughly where the homes, woods and works are drawn.
fn Page.marked_areas(self, survey: Survey, frame: Frame) -> List<Area> {
  var spots = survey.homes.map(home => home.observer.spot)
  for wood in survey.land.woods { spots.append(corners_and_middles(wood.plot.outline)) }
  for route in @routes {
    for work in route.works { spots.append(corners_and_middles(work.plot.outline)) }
  }

  spots.map(spot => Area { x: frame.x(spot), y: frame.y(spot), width: 10.0, height: 12.0 })
}

// A route's label is this much wider than its name, to hold a sample of its line.
const sample_room = 42.0

// Returns about how wide a name is in bold type. It's then drawn to fit, whatever the font.
fn name_width(name: Str) -> F64 {
  7.0 * F64(unicode.display_width(name)) + name.bytes.sum(byte => match byte {
    'M' | 'W' | 'm' | 'w' => 3.5
    'I' | 'f' | 'i' | 'j' | 'l' | 'r' | 't' | ' ' => -3.0
    'A'..='Z' => 1.5
    else => 0.0
  })
}

fn name_box(name: Str, look: Look, label: Area) -> Html {
  (left, middle) = ((label.x - label.width / 2.0).round_to(1), label.y.round_to(1))
  """
    <rect x="{left}" y="{middle - label.height / 2.0}" width="{label.width}" height="{label.height}" rx="4" fill="#fff" stroke="{ink}" stroke-width="0.6"/><text x="{left + 5.0}" y="{middle + 4.0}" font-weight="bold" textLength="{label.width - sample_room}" lengthAdjust="spacingAndGlyphs">{name}</text>{look.sample(left + label.width - 18.0, middle + 2.0)}
    """
}

fn work_box(text: Str, label: Area) -> Html {
  (left, middle) = ((label.x - label.width / 2.0).round_to(1), label.y.round_to(1))
  """
    <rect x="{left}" y="{middle - 7.5}" width="{label.width}" height="{label.height}" fill="#fff" stroke="{ink}" stroke-width="0.6"/><text x="{left + 3.0}" y="{middle + 3.5}" font-size="11" textLength="{label.width - 6.0}" lengthAdjust="spacingAndGlyphs">{text}</text>
    """
}

fn pointer(target: Area, label: Area) -> Html {
  (x, y) = (target.x.round_to(1), target.y.round_to(1))
  ends = "{x},{y} {label.x.round_to(1)},{label.y.round_to(1)}"
  """
    <polyline points="{ends}" stroke="#fff" stroke-width="2.4"/><polyline points="{ends}" stroke="{ink}" stroke-width="0.8"/><circle cx="{x}" cy="{y}" r="1.6"/>
    """
}

type Caption = name(Text, Look) | work(Text)
data Label { caption: Caption, request: Request }

fn name_label(name: Str, look: Look, own: Course, other: Course, max_width: F64) -> Label {
  width = min(name_width(name) + sample_room, max_width)
  area = Area { ..labels.telling_spot(own, other), width, height: 21.0 }
  Label { caption: :name(name, look), request: Request { area, course: own } }
}

// Says in words whose each work is, since two routes' works may have the very same outline, and a
// color or a tooltip wouldn't survive printing.
fn work_labels(routes: [Route], ground: Ground, frame: Frame) -> List<Label> {
  var found = List<Label>()
  for route in routes {
    for work in route.works {
      // If it can, the label points at ground that no other work shares.
      spots = work.plot.spots_between(ground.southwest, ground.northeast())
      spot = spots.min_by(
        one => routes.sum(either => either.works.count(other => other.plot.covers(one)))
      )
        else continue  // None of it is on the map.
      text = "{route.name}: {if work.job is :felling(_) { "felling" } else { "planting" }}"
      width = 5.1 * F64(unicode.display_width(text)) + 6.0
      area = Area { x: frame.x(spot), y: frame.y(spot), width, height: 15.0 }
      found.push(Label { caption: :work(text), request: Request { area } })
    }
  }

  found
}

// The names have the first choice of places, and go on top if there's no room for the rest.
fn Page.owners(self, survey: Survey, first: Line, second: Line, frame: Frame) -> Owners {
  (first_course, second_course) = (first.course(frame), second.course(frame))
  all = [
    name_label(first.label, first.look, first_course, second_course, @map_size),
    name_label(second.label, second.look, second_course, first_course, @map_size),
  ] + work_labels(@routes, survey.land.ground, frame)

  // One row of labels may hang below the map.
  bottom = labeled_height(frame) + 16.0
  marks = @marked_areas(survey, frame)
  placed = labels.spread(all.map(label => label.request), marks, @map_size, bottom)
  var pointers = List<Html>(), names = List<Html>(), works = List<Html>()
  for index, label in all {
    pointers.push(pointer(label.request.area, placed[index]))
    match label.caption {
      :name(name, look) => names.push(name_box(name, look, placed[index]))
      :work(text) => works.push(work_box(text, placed[index]))
    }
  }

  Owners { pointers, boxes: works + names }
}

fn legend_drawing(legend: [Band]) -> Html {
  var swatches = List<Html>()
  for index, band in legend {
    x = index * 100
    swatches.push("""
      <rect x="{x}" width="100" height="14" fill="{band.color}" stroke="#888" stroke-width="0.5"/><text x="{x + 50}" y="30" text-anchor="middle">{band.label}</text>
      """)
  }

  "{swatches}"
}

fn routes_key() -> Html {
  (hollow, solid) = (Look.hollow.line("970,-3 998,-3"), Look.solid.line("970,-3 998,-3"))
  "{hollow}{solid}<text x='1004'>Both routes, where they run together</text>"
}

const works_note: Html =
  "A work's label names the route that it comes with. The other route is judged without it."

// Returns the page as an SVG file. Panels are made one at a time, since each is as large as the
// grid.
pub fn Page.svg(self, survey: Survey, panel_count: Size, panel: fn(Int) -> Panel) -> Text {
  ground = survey.land.ground
  common = Landmarks(survey, @routes.flat_map(route => route.works), @map_size)
  frame = common.frame
  is_labeled = @routes.size > 1
  depth = if is_labeled { labeled_height(frame) } else { frame.height }
  (across, down) = (@map_size + margin, caption_height + depth + margin)
  var definitions = common.definitions(on_top: "{common.works}{common.homes}"), key = common.key()
  if is_labeled {
    definitions = "{common.definitions(more_symbols: route_symbols)}<g id='outlines'>{common.works}</g><g id='homes'>{common.homes}</g>"
    key = common.key(more_entries: routes_key(), works_note: works_note)
  }

  var panels = List<Html>()
  for index in 0..panel_count {
    x = margin + F64(index % @per_row) * across
    y = header_height + F64(index / @per_row) * down
    shown = panel(index)
    owners: Owners? = if shown.lines is [first, second] {
      @owners(survey, first, second, frame)
    } else {
      none
    }

    drawing = shown.drawing(@legend, ground, frame, owners)
    panels.push("<g transform='translate({x} {y})'>{drawing}</g>\n")
  }

  width = margin + F64(@per_row) * across
  footer = common.key_height()
  height = (header_height + F64(panel_count.ceil_div(@per_row)) * down + footer).ceil()
  page: Html = """
    <svg xmlns="http://www.w3.org/2000/svg" width="{width}" height="{height}" viewBox="0 0 {width} {height}" font-family="sans-serif" font-size="12" fill="{ink}">
    <title>{@title}</title>
    <defs>{definitions}</defs>
    <rect width="{width}" height="{height}" fill="#fff"/>
    <text x="{margin}" y="40" font-size="22" font-weight="bold">{@title}</text>
    <text x="{margin}" y="62" font-size="14" fill="#555">{@subtitle}</text>
    <g transform="translate({margin} 78)">{legend_drawing(@legend)}</g>
    {panels}<g transform="translate({margin} {height - footer + 10.0})">{key}</g>
    </svg>

    """
  page.xml()
}
