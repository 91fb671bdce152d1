// Finds room on a map for labels that point at things. Everything is in pixels.
import ./ground { Spot }

// `x` and `y` are its center.
pub data Area { x: F64, y: F64, width: F64, height: F64 }

fn Area.overlaps(self, other: Area) -> Bool {
  2.0 * (@x - other.x).abs() < @width + other.width
    and 2.0 * (@y - other.y).abs() < @height + other.height
}

// Whether the line between the centers of two other areas passes through this one.
fn Area.is_between(self, a: Area, b: Area) -> Bool {
  (across, down) = (b.x - a.x, b.y - a.y)
  around = Area {
    x: a.x + across / 2.0,
    y: a.y + down / 2.0,
    width: across.abs(),
    height: down.abs(),
  }

  aside = (@x - a.x) * down - (@y - a.y) * across
  @overlaps(around) and 2.0 * aside.abs() < @width * around.height + @height * around.width
}

fn Area.center(self) -> Spot { Spot { east: @x, north: -@y } }

// A route's line, as the areas of its pylons in order.
pub type Course = List<Area>

fn Area.distance_to(self, course: [Area]) -> F64 {
  var least = F64.infinity()
  for index, to in course {
    from = course[max(index - 1, 0)]
    least = min(least, @center().distance_to_segment(from.center(), to.center()))
  }

  least
}

fn Area.is_over(self, course: Course) -> Bool {
  padded = Area { ..self, width: @width + 8.0, height: @height + 8.0 }
  for index, pylon in course {
    if @overlaps(pylon) or (index > 0 and padded.is_between(course[index - 1], pylon)) {
      return true
    }
  }

  false
}

const plainly_apart = 40.0

// Returns the pylon, or the middle of a span, for a route's name to point at. It's the most central
// of those that are plainly apart from the other route, or else of the farthest.
pub fn telling_spot(own: Course, other: Course) -> Area {
  var spots = List<Area>()
  for pylon in own {
    if spots.last() is some(before) {
      spots.push(Area { ..pylon, x: (before.x + pylon.x) / 2.0, y: (before.y + pylon.y) / 2.0 })
    }

    spots.push(pylon)
  }

  ranks = List.filled_by(spots.size, at => {
    (-min(spots[at].distance_to(other), plainly_apart).round(), (at - spots.size / 2).abs())
  })

  spots[ranks.find_min_by(rank => rank) else panic("a route has a pylon")]
}

// The offsets that are tried, from the nearest. They're in a label's own widths and heights.
const offsets: List<(F64, F64)> = offsets_by_distance()

fn offsets_by_distance() -> List<(F64, F64)> {
  var all = List<(F64, F64)>()
  for column in -6..=6 {
    for row in -8..8 { all.push((F64(column) * 0.55, (F64(row) + 0.5) * 1.1)) }
  }

  // A label is about six times as wide as it's high.
  all.sorted_by(((across, down)) => 36.0 * across * across + down * down)
}

// A label that needs a place. Its `area` is centered on what it points at. If it's a route's name,
// `course` is that route's line.
pub data Request { area: Area, course: Course? = none }

// What's wrong with a place for a label. Places are compared by these in turn, so the worst comes
// first.
data Drawbacks {
  labels_covered: Int,
  targets_covered: Int,
  covers_a_course: Bool,
  is_nearer_another_course: Bool,
  covers_a_mark: Bool,
  pointers_under_labels: Int,  // A pointer that passes under a label seems to be that one's.
}

Drawbacks is Ordered

// Returns a place on the page for each label, which is the nearest of those with the least
// drawbacks. Earlier labels choose first. `marks` has the other things that they shouldn't cover.
pub fn spread(requests: [Request], marks: [Area], page_width: F64, page_height: F64) -> List<Area> {
  targets = requests.map(request => Area { ..request.area, width: 12.0, height: 12.0 })
  courses = requests.filter_map(request => request.course)
  var placed = List<Area>(), pointers = List<(Area, Area)>()
  for request in requests {
    label = request.area
    (left, top) = (label.width / 2.0, label.height / 2.0)
    places = offsets.map(((across, down)) => Area {
      ..label,
      x: max(min(label.x + across * label.width, page_width - left), left),
      y: max(min(label.y + down * label.height, page_height - top), top),
    })

    best = places.min_by(place => Drawbacks {
      labels_covered: placed.count(other => other.overlaps(place)),
      targets_covered: targets.count(target => target.overlaps(place)),
      covers_a_course: courses.any(course => place.is_over(course)),
      is_nearer_another_course: request.course is some(own)
        and courses.any(course => place.distance_to(course) < place.distance_to(own)),
      covers_a_mark: marks.any(mark => mark.overlaps(place)),
      pointers_under_labels: pointers.count(((from, to)) => {
        place.is_between(from, to) or from.is_between(place, label)
      }),
    }) else panic("there are offsets")

    placed.push(best)
    pointers.push((best, label))
  }

  placed
}
