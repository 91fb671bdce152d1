// Finds room on a map for labels that point at things. Everything is in pixels.

// `x` and `y` are its center.
pub data Area { x: F64, y: F64, width: F64, height: F64 }

fn Area.overlaps(self, other: Area) -> Bool {
  2.0 * (@x - other.x).abs() < @width + other.width
    and 2.0 * (@y - other.y).abs() < @height + other.height
}

// Whether the line between the centers of two other areas passes through this one.
fn Area.is_between(self, a: Area, b: Area) -> Bool {
  (across, down) = (b.x - a.x, b.y - a.y)
  around = Area {
    x: a.x + across / 2.0,
    y: a.y + down / 2.0,
    width: across.abs(),
    height: down.abs(),
  }

  aside = (@x - a.x) * down - (@y - a.y) * across
  @overlaps(around) and 2.0 * aside.abs() < @width * around.height + @height * around.width
}

// The offsets that are tried, from the nearest. They're in a label's own widths and heights.
const offsets: List<(F64, F64)> = offsets_by_distance()

fn offsets_by_distance() -> List<(F64, F64)> {
  var all = List<(F64, F64)>()
  for column in -6..=6 {
    for row in -8..8 { all.push((F64(column) * 0.55, (F64(row) + 0.5) * 1.1)) }
  }

  // A label is about six times as wide as it's high.
  all.sorted_by(((across, down)) => 36.0 * across * across + down * down)
}

// Each label comes centered on what it points at. It's moved to the nearest place on the page that
// covers no other label, nothing that's pointed at and none of the `marks`, or else the fewest. A
// pointer shouldn't pass under another label either, or it would seem to be that one's.
pub fn spread(wanted: [Area], marks: [Area], page_width: F64, page_height: F64) -> List<Area> {
  targets = wanted.map(label => Area { ..label, width: 12.0, height: 12.0 })
  var placed = List<Area>(), pointers = List<(Area, Area)>()
  for label in wanted {
    (left, top) = (label.width / 2.0, label.height / 2.0)
    places = offsets.map(((across, down)) => Area {
      ..label,
      x: max(min(label.x + across * label.width, page_width - left), left),
      y: max(min(label.y + down * label.height, page_height - top), top),
    })

    best = places.min_by(
      place => (
        placed.count(other => other.overlaps(place)),
        targets.count(target => target.overlaps(place)),
        marks.any(mark => mark.overlaps(place)),
        pointers.count(((from, to)) => place.is_between(from, to) or from.is_between(place, label)),
      )
    ) else panic("there are offsets")
    placed.push(best)
    pointers.push((best, label))
  }

  placed
}
