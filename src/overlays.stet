// Draws the routes on a page's maps, and layers them with the landmarks. One route has a thin line.
// Two that are compared have lines that differ, and labels.
import markup
import unicode
import ./ground { Ground, Spot }
import ./labels { Area, Course, Request }
import ./landmarks { Frame, MapKey, Landmarks, ink }
import ./survey { Route, Survey }
import ./views { Pylon }

// What a page's maps are about.
pub type Subject =
  | whole_route(Route)
  | each_pylon(Route)  // There's a map for each, which marks it alone.
  | two_routes(Route, Route)

// All that's drawn over the colors of a page's maps.
pub data Overlay {
  frame: Frame,
  depth: F64,         // how much of the page's height a map takes up
  definitions: Html,  // what's defined once, and used by each map
  marks: List<Html>,  // for each map, what goes over its #landmarks
  key: MapKey,
}

pub fn Subject.overlay(self, survey: Survey, map_size: F64, map_count: Size) -> Overlay {
  match self {
    :whole_route(route) =>
      of_one_route(survey, route, map_size, List.filled(map_count, route.pylons))
    :each_pylon(route) => of_one_route(survey, route, map_size, route.pylons.map(pylon => [pylon]))
    :two_routes(first, second) => of_two_routes(survey, first, second, map_size, map_count)
  }
}

// Two routes on one map differ even on paper with no color. A solid one fits inside a hollow one,
// so if it's drawn second, both show where they run together.
table Look | symbol: Literal {
  plain    | "pylon"
  hollow   | "pylon-hollow"
  solid    | "pylon-solid"
}

const route_symbols: Html = """
  <path id="pylon-hollow" d="M0-9.5 7.4 5.4h-14.8z" fill="#fff" stroke="#22252a" stroke-width="1.1" stroke-linejoin="round"/>
  <path id="pylon-solid" d="M0-5.4 4.3 3.4h-8.6z" fill="#22252a" stroke="#fff" stroke-width="1.6" stroke-linejoin="round" paint-order="stroke"/>
  """

fn Look.line(self, points: Str) -> Html {
  match self {
    :plain => "<polyline points='{points}' fill='none' stroke='#fff' stroke-width='3' stroke-opacity='0.7'/><polyline points='{points}' fill='none' stroke='{ink}'/>"
    :hollow => "<polyline points='{points}' fill='none' stroke='{ink}' stroke-width='7' stroke-linejoin='round'/><polyline points='{points}' fill='none' stroke='#fff' stroke-width='5.2' stroke-linejoin='round'/>"
    :solid => "<polyline points='{points}' fill='none' stroke='#fff' stroke-width='4' stroke-linejoin='round'/><polyline points='{points}' fill='none' stroke='{ink}' stroke-width='2.2' stroke-linejoin='round'/>"
  }
}

// A short piece of line, with a pylon in the middle.
fn Look.sample(self, x: F64, y: F64) -> Html {
  points = "{x - 14.0},{y} {x + 14.0},{y}"
  "{@line(points)}<use href='#{@symbol}' x='{x}' y='{y}'/>"
}

fn Look.route_line(self, route: Route, frame: Frame) -> Html {
  @line(frame.points(route.pylons.map(pylon => pylon.spot)))
}

fn Look.pylons(self, pylons: [Pylon], frame: Frame) -> Html {
  var marks = List<Html>()
  for pylon in pylons {
    (x, y) = (frame.x(pylon.spot), frame.y(pylon.spot))
    marks.push("<use href='#{@symbol}' x='{x}' y='{y}'><title>{pylon.name}</title></use>")
  }

  "{marks}"
}

// `marked` has the pylons to mark on each map.
fn of_one_route(survey: Survey, route: Route, map_size: F64, marked: [List<Pylon>]) -> Overlay {
  common = Landmarks(survey, route.works, map_size)
  frame = common.frame
  line = Look.plain.route_line(route, frame)
  Overlay {
    frame,
    depth: frame.height,
    definitions: common.definitions(on_top: "{common.works}{common.homes}"),
    marks: marked.map(pylons => "{line}{Look.plain.pylons(pylons, frame)}"),
    key: common.key(),
  }
}

// The rest of this file is for two routes.

fn course_of(route: Route, frame: Frame) -> Course {
  route.pylons.map(pylon => Area {
    x: frame.x(pylon.spot),
    y: frame.y(pylon.spot),
    width: 16.0,
    height: 20.0,
  })
}

fn corners_and_middles(outline: [Spot]) -> List<Spot> {
  var spots = List<Spot>()
  for index, a in outline {
    b = outline[(index + 1) % outline.size]
    spots.extend([a, Spot { east: (a.east + b.east) / 2.0, north: (a.north + b.north) / 2.0 }])
  }

  spots
}

// Returns roughly where the homes, woods and works are drawn.
fn marked_areas(survey: Survey, routes: [Route], frame: Frame) -> List<Area> {
  var spots = survey.homes.map(home => home.observer.spot)
  for wood in survey.land.woods { spots.append(corners_and_middles(wood.plot.outline)) }
  for route in routes {
    for work in route.works { spots.append(corners_and_middles(work.plot.outline)) }
  }

  spots.map(spot => Area { x: frame.x(spot), y: frame.y(spot), width: 10.0, height: 12.0 })
}

// A route's label is this much wider than its name, to hold a sample of its line.
const sample_room = 42.0

// Returns about how wide a name is in bold type. It's then drawn to fit, whatever the font.
fn name_width(name: Str) -> F64 {
  7.0 * F64(unicode.display_width(name)) + name.bytes.sum(byte => match byte {
    'M' | 'W' | 'm' | 'w' => 3.5
    'I' | 'f' | 'i' | 'j' | 'l' | 'r' | 't' | ' ' => -3.0
    'A'..='Z' => 1.5
    else => 0.0
  })
}

fn name_box(name: Str, look: Look, label: Area) -> Html {
  (left, middle) = ((label.x - label.width / 2.0).round_to(1), label.y.round_to(1))
  """
    <rect x="{left}" y="{middle - label.height / 2.0}" width="{label.width}" height="{label.height}" rx="4" fill="#fff" stroke="{ink}" stroke-width="0.6"/><text x="{left + 5.0}" y="{middle + 4.0}" font-weight="bold" textLength="{label.width - sample_room}" lengthAdjust="spacingAndGlyphs">{name}</text>{look.sample(left + label.width - 18.0, middle + 2.0)}
    """
}

fn work_box(text: Str, label: Area) -> Html {
  (left, middle) = ((label.x - label.width / 2.0).round_to(1), label.y.round_to(1))
  """
    <rect x="{left}" y="{middle - 7.5}" width="{label.width}" height="{label.height}" fill="#fff" stroke="{ink}" stroke-width="0.6"/><text x="{left + 3.0}" y="{middle + 3.5}" font-size="11" textLength="{label.width - 6.0}" lengthAdjust="spacingAndGlyphs">{text}</text>
    """
}

fn pointer(target: Area, label: Area) -> Html {
  (x, y) = (target.x.round_to(1), target.y.round_to(1))
  ends = "{x},{y} {label.x.round_to(1)},{label.y.round_to(1)}"
  """
    <polyline points="{ends}" stroke="#fff" stroke-width="2.4"/><polyline points="{ends}" stroke="{ink}" stroke-width="0.8"/><circle cx="{x}" cy="{y}" r="1.6"/>
    """
}

type Caption = name(Text, Look) | work(Text)
data Label { caption: Caption, request: Request }

fn name_label(name: Str, look: Look, own: Course, other: Course, max_width: F64) -> Label {
  width = min(name_width(name) + sample_room, max_width)
  area = Area { ..labels.telling_spot(own, other), width, height: 21.0 }
  Label { caption: :name(name, look), request: Request { area, course: own } }
}

// Says in words whose each work is, since two routes' works may have the very same outline, and a
// color or a tooltip wouldn't survive printing.
fn work_labels(routes: [Route], ground: Ground, frame: Frame) -> List<Label> {
  var found = List<Label>()
  for route in routes {
    for work in route.works {
      // If it can, the label points at ground that no other work shares.
      spots = work.plot.spots_between(ground.southwest, ground.northeast())
      spot = spots.min_by(
        one => routes.sum(either => either.works.count(other => other.plot.covers(one)))
      )
        else continue  // None of it is on the map.
      text = "{route.name}: {if work.job is :felling(_) { "felling" } else { "planting" }}"
      width = 5.1 * F64(unicode.display_width(text)) + 6.0
      area = Area { x: frame.x(spot), y: frame.y(spot), width, height: 15.0 }
      found.push(Label { caption: :work(text), request: Request { area } })
    }
  }

  found
}

data LabelsDrawing { pointers: List<Html>, boxes: List<Html> }

// `placed` has each label's place. The names go on top, in case there was no room for the rest.
fn labels_drawing(all: [Label], placed: [Area]) -> LabelsDrawing {
  var pointers = List<Html>(), names = List<Html>(), works = List<Html>()
  for index, label in all {
    pointers.push(pointer(label.request.area, placed[index]))
    match label.caption {
      :name(name, look) => names.push(name_box(name, look, placed[index]))
      :work(text) => works.push(work_box(text, placed[index]))
    }
  }

  LabelsDrawing { pointers, boxes: works + names }
}

fn routes_key() -> Html {
  (hollow, solid) = (Look.hollow.line("970,-3 998,-3"), Look.solid.line("970,-3 998,-3"))
  "{hollow}{solid}<text x='1004'>Both routes, where they run together</text>"
}

const works_note: Html =
  "A work's label names the route that it comes with. The other route is judged without it."

fn of_two_routes(
  survey: Survey,
  hollow: Route,
  solid: Route,
  map_size: F64,
  map_count: Size,
) -> Overlay {
  routes = [hollow, solid]
  common = Landmarks(survey, hollow.works + solid.works, map_size)
  frame = common.frame

  // A shallow map is given room beneath it, so that two names of any length fit one above the
  // other.
  depth = max(frame.height, 80.0)

  // The names have the first choice of places. One row of labels may hang below the map.
  (hollow_course, solid_course) = (course_of(hollow, frame), course_of(solid, frame))
  names = [
    name_label(hollow.name, :hollow, hollow_course, solid_course, map_size),
    name_label(solid.name, :solid, solid_course, hollow_course, map_size),
  ]
  all = names + work_labels(routes, survey.land.ground, frame)
  requests = all.map(label => label.request)
  placed = labels.spread(requests, marked_areas(survey, routes, frame), map_size, depth + 16.0)
  LabelsDrawing { pointers, boxes } = labels_drawing(all, placed)

  // These lines are wide enough to hide a home or a swathe. So the works and the homes are defined
  // apart from the terrain, and go over them.
  apart: Html = "<g id='outlines'>{common.works}</g><g id='homes'>{common.homes}</g>"
  lines: Html = "{Look.hollow.route_line(hollow, frame)}{Look.solid.route_line(solid, frame)}"
  pylons: Html =
    "{Look.hollow.pylons(hollow.pylons, frame)}{Look.solid.pylons(solid.pylons, frame)}"
  marks: Html = """
    {lines}<svg width='{frame.width}' height='{frame.height}'><use href='#outlines'/></svg>
    {pointers}<svg width='{frame.width}' height='{frame.height}'><use href='#homes'/></svg>{pylons}{boxes}
    """
  Overlay {
    frame,
    depth,
    definitions: "{common.definitions(more_symbols: route_symbols)}{apart}",
    marks: List.filled(map_count, marks),
    key: common.key(more_entries: routes_key(), works_note: works_note),
  }
}
