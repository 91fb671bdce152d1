// The geometry of looking from one spot toward another, over a curved earth.
//
// Whatever stands in the way is measured by its slope: how steeply the eye has to look up to clear
// it. The steepest slope then says how much of anything at the far end is hidden.
import ./ground { Ground, Spot, patch_index }

const earth_radius = 6_371_000.0

// The air bends light downward, which undoes this share of the earth's curve. It's the figure that
// surveyors use.
const refraction = 0.13

// The earth falls away from a level line by this many meters, times the square of the distance.
const curvature = (1.0 - refraction) / (2.0 * earth_radius)

pub const max_centimeters = 100_000
pub type Centimeters = Int where 0 <= it <= max_centimeters

// `eye_height` is in meters above the ground, and is more than 0.
pub data Observer { spot: Spot, eye_height: F64 }

pub data SightLine {
  from: Spot,
  length: F64,
  east_per_meter: F64,
  north_per_meter: F64,
  eye_level: F64,   // above sea level
  foot_level: F64,  // of the ground at the far end
}

pub fn SightLine.new(ground: Ground, observer: Observer, to: Spot) -> SightLine {
  // Only the ground holds up an observer or a pylon. Trees never do.
  claim identical(result.eye_level, ground.height_at(observer.spot) + observer.eye_height)
  claim identical(result.foot_level, ground.height_at(to))

  from = observer.spot
  length = from.distance_to(to)
  SightLine {
    from,
    length,
    east_per_meter: if length > 0.0 { (to.east - from.east) / length } else { 0.0 },
    north_per_meter: if length > 0.0 { (to.north - from.north) / length } else { 0.0 },
    eye_level: ground.height_at(from) + observer.eye_height,
    foot_level: ground.height_at(to),
  }
}

pub fn SightLine.spot_at(self, distance: F64) -> Spot {
  Spot {
    east: @from.east + distance * @east_per_meter,
    north: @from.north + distance * @north_per_meter,
  }
}

// Returns the slope to something that's `distance` along the line, and `level` above the sea.
pub fn SightLine.slope_to(self, distance: F64, level: F64) -> F64 {
  (level - @eye_level) / distance - curvature * distance
}

// Returns how far up from the ground the far end is hidden by something with that slope.
pub fn SightLine.hidden_by(self, slope: F64) -> Centimeters {
  meters = @eye_level + slope * @length + curvature * @length * @length - @foot_level

  // A line that reaches the foot hides nothing, and no pylon is taller than the limit.
  (meters * 100.0).round().to_int_clamped(0, max_centimeters)
}

// Follows a line across the columns of patches, or across their rows.
type Stepper { index: Int, step: Int, next_at: F64, spacing: F64 }

// The line leaves from `origin`, and is followed from `start` meters along it.
fn Stepper.new(origin: F64, cells_per_meter: F64, start: F64) -> Stepper {
  position = origin + start * cells_per_meter
  index = patch_index(position)
  if cells_per_meter == 0.0 {
    return Stepper { index, step: 0, next_at: F64.infinity(), spacing: 0.0 }
  }

  step = if cells_per_meter > 0.0 { 1 } else { -1 }
  boundary = F64(if step > 0 { index + 1 } else { index })
  next_at = start + (boundary - position).abs() / cells_per_meter.abs()
  Stepper { index, step, next_at, spacing: 1.0 / cells_per_meter.abs() }
}

fn Stepper.advance(edit self) {
  @index += @step
  @next_at += @spacing
}

// A surface under the part of a line that crosses one patch. At a distance d from `entry` to `exit`
// it's a + b d + c d² above the eye, so its slope is a / d + b + c d.
pub data Span { entry: F64, exit: F64, a: F64, b: F64, c: F64 }

fn Span.slope_at(self, distance: F64) -> F64 { @a / distance + @b + @c * distance }

// The slope peaks where c d² = a, or else at an end.
fn Span.steepest_past_entry(self) -> F64 {
  has_peak = @c * @exit * @exit < @a and @a < @c * @entry * @entry
  @slope_at(if has_peak { (@a / @c).sqrt() } else { @exit })
}

// The span mustn't start at the eye, where nothing has a slope.
pub fn Span.steepest(self) -> F64 { max(@slope_at(@entry), @steepest_past_entry()) }

// Returns for how many meters the surface is above a line from the eye that has that slope.
pub fn Span.meters_above(self, slope: F64) -> F64 {
  whole = @exit - @entry

  // The two meet where a + rise d + c d² is 0. If they never cross, a and c have the same sign.
  rise = @b - slope
  discriminant = rise * rise - 4.0 * @a * @c
  if discriminant <= 0.0 {
    return if @a + @c > 0.0 { whole } else { 0.0 }
  }

  // The usual formula would lose its digits, since c is tiny wherever the ground is even.
  q = -0.5 * if rise < 0.0 { rise - discriminant.sqrt() } else { rise + discriminant.sqrt() }
  between = ((q / @c).clamp(@entry, @exit) - (@a / q).clamp(@entry, @exit)).abs()
  if @c < 0.0 { between } else { whole - between }
}

// Visits a surface that's `height` above the ground, over every patch from `start` to `end` meters
// along the line. Sampling it at intervals would let a line slip through a narrow ridge.
pub fn SightLine.each_span(
  self,
  ground: Ground,
  start: F64,
  end: F64,
  height: F64,
  visit: fn(Span),
) {
  (eye_x, eye_y) = ground.position_of(@from)
  dx = @east_per_meter / ground.cell_size
  dy = -@north_per_meter / ground.cell_size
  var column = Stepper(eye_x, dx, start), row = Stepper(eye_y, dy, start), entry = start
  while entry < end {
    exit = min(min(column.next_at, row.next_at), end)
    patch = ground.patch(column.index, row.index)
    x = eye_x - F64(column.index)
    y = eye_y - F64(row.index)
    visit(Span {
      entry,
      exit,
      a: patch.height_at(x, y) + height - @eye_level,
      b: (patch.per_x + patch.twist * y) * dx + (patch.per_y + patch.twist * x) * dy,
      c: patch.twist * dx * dy - curvature,
    })

    if column.next_at < row.next_at { column.advance() } else { row.advance() }
    entry = exit
  }
}

pub fn SightLine.hidden_by_ground(self, ground: Ground) -> Centimeters {
  if @length == 0.0 { return 0 }
  var steepest = -F64.infinity()
  @each_span(ground, 0.0, @length, 0.0, span => {
    // The ground has no steps, so the span before this one covered the entry.
    slope = span.steepest_past_entry()
    if slope > steepest { steepest = slope }
  })

  @hidden_by(steepest)
}
