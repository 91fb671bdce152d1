// Draws a page: maps of the same countryside side by side, under one title and one legend.
import markup
import ./ground { Ground }
import ./landmarks { Frame, ink }
import ./overlays { Subject }
import ./survey { Survey }
import ./tracing

const margin = 24.0
const header_height = 132.0
const caption_height = 44.0

// One color of a legend.
pub data Band { label: Text, color: Text }

// `bands` has each cell's position in the legend.
pub data Panel { title: Text, note: Text, bands: List<Int> }

// `map_size` is the longer side of each map, in pixels.
pub data Page {
  title: Text,
  subtitle: Text,
  legend: List<Band>,
  per_row: Int,
  map_size: F64,
  subject: Subject,
}

fn Panel.drawing(self, legend: [Band], ground: Ground, frame: Frame, marks: Html) -> Html {
  var colors = List<Html>()
  for index, path in tracing.band_paths(@bands, ground.columns, legend.size) {
    if not path.is_empty() {
      colors.push("<path fill='{legend[index].color}' d='{path}'/>")
    }
  }

  """
    <text y="14" font-size="14" font-weight="bold">{@title}</text><text y="32" fill="#555">{@note}</text>
    <g transform="translate(0 {caption_height})">
    <svg width="{frame.width}" height="{frame.height}">
    <g transform="scale({frame.per_cell})" shape-rendering="crispEdges">{colors}</g><use href="#landmarks"/></svg>
    <rect width="{frame.width}" height="{frame.height}" fill="none" stroke="#888"/>{marks}</g>
    """
}

fn legend_drawing(legend: [Band]) -> Html {
  var swatches = List<Html>()
  for index, band in legend {
    x = index * 100
    swatches.push("""
      <rect x="{x}" width="100" height="14" fill="{band.color}" stroke="#888" stroke-width="0.5"/><text x="{x + 50}" y="30" text-anchor="middle">{band.label}</text>
      """)
  }

  "{swatches}"
}

// Returns the page as an SVG file. Panels are made one at a time, since each is as large as the
// grid.
pub fn Page.svg(self, survey: Survey, panel_count: Size, panel: fn(Int) -> Panel) -> Text {
  overlay = @subject.overlay(survey, @map_size, panel_count)
  (across, down) = (@map_size + margin, caption_height + overlay.depth + margin)
  var panels = List<Html>()
  for index in 0..panel_count {
    x = margin + F64(index % @per_row) * across
    y = header_height + F64(index / @per_row) * down
    drawing = panel(index).drawing(@legend, survey.land.ground, overlay.frame, overlay.marks[index])
    panels.push("<g transform='translate({x} {y})'>{drawing}</g>\n")
  }

  width = margin + F64(@per_row) * across
  footer = overlay.key.height
  height = (header_height + F64(panel_count.ceil_div(@per_row)) * down + footer).ceil()
  page: Html = """
    <svg xmlns="http://www.w3.org/2000/svg" width="{width}" height="{height}" viewBox="0 0 {width} {height}" font-family="sans-serif" font-size="12" fill="{ink}">
    <title>{@title}</title>
    <defs>{overlay.definitions}</defs>
    <rect width="{width}" height="{height}" fill="#fff"/>
    <text x="{margin}" y="40" font-size="22" font-weight="bold">{@title}</text>
    <text x="{margin}" y="62" font-size="14" fill="#555">{@subtitle}</text>
    <g transform="translate({margin} 78)">{legend_drawing(@legend)}</g>
    {panels}<g transform="translate({margin} {height - footer + 10.0})">{overlay.key.drawing}</g>
    </svg>

    """
  page.xml()
}
