// The outline of a slab of mochi: an ellipse with lumps. A place on its rim is named by an angle,
// which runs counterclockwise.
import math { tau }
import ./point { Point }

// A wave that goes `count` times around the rim. The depths of a slab's waves add up to less
// than 1.
pub data Wave { count: Int, depth: F64, phase: F64 }

pub fn Wave.new(count: Int, depth: F64, phase: F64) -> Wave { Wave { count, depth, phase } }

fn Wave.turn_at(self, angle: F64) -> F64 { F64(@count) * angle + @phase }

fn Wave.is_same_as(self, other: Wave) -> Bool {
  claim result == identical(self, other)

  @count == other.count
    and @depth.bits() == other.depth.bits()
    and @phase.bits() == other.phase.bits()
}

pub data Slab { half_width: F64, half_height: F64, waves: List<Wave> = [] }

// Floats are compared by their bits, since `==` isn't sameness: it can't tell 0.0 from -0.0.
pub fn Slab.is_same_as(self, other: Slab) -> Bool {
  claim result == identical(self, other)

  if @waves.size != other.waves.size { return false }
  for at, wave in @waves {
    if not wave.is_same_as(other.waves[at]) { return false }
  }

  @half_width.bits() == other.half_width.bits() and @half_height.bits() == other.half_height.bits()
}

// The waves are added to the square of the radius, which gives areas an exact formula.
fn Slab.radius_squared(self, angle: F64) -> F64 {
  1.0 + @waves.sum(wave => wave.depth * wave.turn_at(angle).cos())
}

pub fn Slab.rim_point(self, angle: F64) -> Point {
  round = Point.toward(angle) * @radius_squared(angle).sqrt()
  Point(round.x * @half_width, round.y * @half_height)
}

// The area that a line from the middle sweeps as it follows the rim from zero to this angle.
pub fn Slab.swept_area(self, angle: F64) -> F64 {
  lumps = @waves.sum(
    wave => wave.depth * (wave.turn_at(angle).sin() - wave.phase.sin()) / F64(wave.count)
  )
  @half_width * @half_height * (angle + lumps) / 2.0
}

pub fn Slab.area(self) -> F64 { @half_width * @half_height * tau / 2.0 }

fn Slab.unstretched(self, point: Point) -> Point {
  Point(point.x / @half_width, point.y / @half_height)
}

// The place on the rim that's in line with the middle and this point.
pub fn Slab.angle_toward(self, point: Point) -> F64 { @unstretched(point).angle() }

// How far inside the rim a point is, along the line from the middle.
pub fn Slab.depth(self, point: Point) -> F64 {
  @rim_point(@angle_toward(point)).length() - point.length()
}

pub fn Slab.contains(self, point: Point) -> Bool {
  round = @unstretched(point)
  round.dot(round) < @radius_squared(round.angle())
}

// Points along the rim, from the angle `start` to `start + turn`.
pub fn Slab.trace(self, start: F64 = 0.0, turn: F64 = tau) -> List<Point> {
  steps = (turn * 30.0).ceil().to_int_clamped(1, 200)
  List.filled_by(steps + 1, step => @rim_point(start + turn * F64(step) / F64(steps)))
}
