// Draws what every map has on top of its colors, whatever it's about: the contours, woods, works
// and homes, and the key to them.
import markup
import ./ground { Ground, Spot }
import ./survey { Home, Survey }
import ./tracing
import ./woods { Kind }
import ./works { Work }

pub const ink = "#22252a"
const contour_color = "#7a6a55"
const footer_height = 40.0
const key_row_height = 26.0

// Places the countryside in a map's pixels.
pub data Frame { northwest: Spot, per_meter: F64, per_cell: F64, width: F64, height: F64 }

fn Frame.new(ground: Ground, map_size: F64) -> Frame {
  per_cell = map_size / F64(max(ground.columns, ground.rows))
  Frame {
    northwest: Spot { east: ground.southwest.east, north: ground.northeast().north },
    per_meter: per_cell / ground.cell_size,
    per_cell,
    width: per_cell * F64(ground.columns),
    height: per_cell * F64(ground.rows),
  }
}

pub fn Frame.x(self, spot: Spot) -> F64 { ((spot.east - @northwest.east) * @per_meter).round_to(1) }

pub fn Frame.y(self, spot: Spot) -> F64 {
  ((@northwest.north - spot.north) * @per_meter).round_to(1)
}

pub fn Frame.points(self, spots: [Spot]) -> Text {
  spots.map(spot => "{@x(spot)},{@y(spot)}").join(" ")
}

// Woods are hatched and not filled, so that the color of the ground under them still shows.
const symbols: Html = """
  <pattern id="deciduous" width="6" height="6" patternUnits="userSpaceOnUse"><circle cx="3" cy="3" r="1.5" fill="#5a9a3c"/></pattern>
  <pattern id="evergreen" width="5" height="5" patternUnits="userSpaceOnUse"><path d="M0 5 2.5 0 5 5z" fill="#1d5c3f"/></pattern>
  <rect id="home" x="-2.5" y="-2.5" width="5" height="5" fill="#22252a" stroke="#fff" stroke-width="0.8"/>
  <path id="pylon" d="M0-6 4.5 4h-9z" fill="#fff" stroke="#22252a" stroke-width="1.4" stroke-linejoin="round"/>
  """

// A sight line goes in and out of a wood by turns, so the hatching has to as well.
fn wood_shape(kind: Kind, points: Str) -> Html {
  match kind {
    :deciduous =>
      "<polygon points='{points}' fill='url(#deciduous)' fill-rule='evenodd' stroke='#4a8530'/>"
    :evergreen =>
      "<polygon points='{points}' fill='url(#evergreen)' fill-rule='evenodd' stroke='#1d5c3f'/>"
  }
}

// Planting is ruled where woods are dotted, so that they differ on paper, even without color. A
// white line beside each shows it on dark ground.
const planting_symbols: Html = """
  <pattern id="planted-deciduous" width="4" height="4" patternUnits="userSpaceOnUse" patternTransform="rotate(45)"><path d="M1 0v4" stroke="#fff" stroke-width="0.7"/><path d="M2 0v4" stroke="#0b4f4a" stroke-width="0.9"/></pattern>
  <pattern id="planted-evergreen" width="4" height="4" patternUnits="userSpaceOnUse" patternTransform="rotate(45)"><path d="M1.3 0v4M0 1.3h4" stroke="#fff" stroke-width="0.5"/><path d="M2 0v4M0 2h4" stroke="#0b4f4a" stroke-width="0.7"/></pattern>
  """

// A belt may be too thin for its ruling to show, so its outline is heavier than a wood's. A
// felling's dashes are heavier still, and so show around ground that's replanted.
fn work_shape(planted: Kind?, points: Str) -> Html {
  match planted {
    none => "<polygon points='{points}' fill='none' stroke='{ink}' stroke-width='2.2' stroke-dasharray='5 3' stroke-linejoin='round'/>"
    some(:deciduous) => "<polygon points='{points}' fill='url(#planted-deciduous)' fill-rule='evenodd' stroke='#0b4f4a' stroke-width='1.3' stroke-linejoin='round'/>"
    some(:evergreen) => "<polygon points='{points}' fill='url(#planted-evergreen)' fill-rule='evenodd' stroke='#0b4f4a' stroke-width='1.3' stroke-linejoin='round'/>"
  }
}

// Returns the white edges that let the works show on the darkest ground, and then the works.
fn works_drawing(offered: [Work], frame: Frame) -> (Html, Html) {
  var edges = List<Html>(), planted = List<Html>(), felled = List<Html>()
  for work in offered {
    points = frame.points(work.plot.outline)
    edges.push(
      "<polygon points='{points}' fill='none' stroke='#fff' stroke-width='4.5' stroke-linejoin='round'/>"
    )
    match work.job {
      :felling(_) => felled.push(work_shape(none, points))
      :planting(trees) => planted.push(work_shape(trees.kind, points))
    }
  }

  ("{edges}", "{planted}{felled}")
}

// The felled trees are masked out, since painting over them would hide the color of the ground.
fn left_standing(woodland: [Html], offered: [Work], frame: Frame) -> Html {
  var holes = List<Html>()
  for work in offered {
    if work.job is :felling(_) {
      holes.push(
        "<polygon points='{frame.points(work.plot.outline)}' fill='#000' fill-rule='evenodd'/>"
      )
    }
  }

  if holes.is_empty() { return "{woodland}" }
  """
    <mask id="unfelled" maskUnits="userSpaceOnUse" x="0" y="0" width="{frame.width}" height="{frame.height}"><path d="M0 0H{frame.width}V{frame.height}H0z" fill="#fff"/>{holes}</mask>
    <g mask="url(#unfelled)">{woodland}</g>
    """
}

fn homes_drawing(homes: [Home], frame: Frame) -> Html {
  var marks = List<Html>()
  for home in homes {
    spot = home.observer.spot
    marks.push(
      "<use href='#home' x='{frame.x(spot)}' y='{frame.y(spot)}'><title>{home.name}</title></use>"
    )
  }

  "{marks}"
}

// `terrain`, `works` and `homes` are layers, from the bottom up.
pub data Landmarks {
  frame: Frame,
  contour_interval: F64,
  offered: List<Work>,
  terrain: Html,
  works: Html,
  homes: Html,
}

pub fn Landmarks.new(survey: Survey, take offered: List<Work>, map_size: F64) -> Landmarks {
  frame = Frame(survey.land.ground, map_size)
  contour_interval = tracing.contour_interval(survey.land.ground)
  contours = tracing.contours(survey.land.ground, contour_interval)
  woodland = survey.land.woods.map(wood => wood_shape(wood.kind, frame.points(wood.plot.outline)))
  (edges, works) = works_drawing(offered, frame)
  terrain: Html = """
    <path d="{contours}" transform="scale({frame.per_cell})" fill="none" stroke="{contour_color}" stroke-opacity="0.45" stroke-width="{0.6 / frame.per_cell}"/>
    {left_standing(woodland, offered, frame)}{edges}
    """
  homes = homes_drawing(survey.homes, frame)
  Landmarks { frame, contour_interval, offered, terrain, works, homes }
}

// Defines the symbols, and #landmarks, which each map of the page draws right on its colors. That
// has the terrain, and then `on_top`.
pub fn Landmarks.definitions(self, more_symbols: Html = "", on_top: Html = "") -> Html {
  for_works: Html = if @offered.is_empty() { "" } else { planting_symbols }
  """
    {symbols}{more_symbols}{for_works}<g id="landmarks">
    {@terrain}{on_top}</g>
    """
}

const swatch = "0,-11 20,-11 20,3 0,3"

// Explains the symbols, and gives the scale.
fn key_drawing(frame: Frame, contour_interval: F64) -> Html {
  meters = tracing.round_step(60.0 / frame.per_meter)
  bar = meters * frame.per_meter
  """
    <use href="#pylon" x="5" y="-3"/><text x="16">Pylon</text>
    <use href="#home" x="75" y="-4"/><text x="85">Home</text>
    <g transform="translate(145)">{wood_shape(:deciduous, swatch)}<text x="26">Deciduous wood</text></g>
    <g transform="translate(295)">{wood_shape(:evergreen, swatch)}<text x="26">Evergreen wood</text></g>
    <path d="M445-2q6-8 11-3t11-3" fill="none" stroke="{contour_color}"/><text x="473">Contours every {contour_interval} m</text>
    <text x="635">↑ North</text>
    <path d="M715-9v6h{bar}v-6" fill="none" stroke="{ink}" stroke-width="1.5"/><text x="{722.0 + bar}">{meters.round_to(3)} m</text>
    """
}

fn works_key(notes: [Html]) -> Html {
  var texts = List<Html>()
  for index, note in notes { texts.push("<text x='{445 + 190 * index}'>{note}</text>") }
  """
    <g transform="translate(0 {key_row_height})">{work_shape(none, swatch)}<text x="26">Felled ground</text>
    <g transform="translate(145)">{work_shape(Kind.deciduous, swatch)}<text x="26">Deciduous planting</text></g>
    <g transform="translate(295)">{work_shape(Kind.evergreen, swatch)}<text x="26">Evergreen planting</text></g>{texts}</g>
    """
}

// `height` is the room that it needs at the foot of the page.
pub data MapKey { drawing: Html, height: F64 }

// The key has a second row if there are works. `more_entries` ends the first, and `works_note` the
// second.
pub fn Landmarks.key(self, more_entries: Html = "", works_note: Html? = none) -> MapKey {
  first_row: Html = "{key_drawing(@frame, @contour_interval)}{more_entries}"
  if @offered.is_empty() { return MapKey { drawing: first_row, height: footer_height } }
  var notes = List<Html>()
  if @offered.any(work => work.grows_back()) { notes.push("Some felled trees grow back.") }
  if works_note is some(note) { notes.push(note) }
  MapKey { drawing: "{first_row}{works_key(notes)}", height: footer_height + key_row_height }
}
