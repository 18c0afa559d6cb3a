// Arcs of circles, which is the shape that a soap film takes between two bubbles.
import ./point { Point }

// `bow` is the angle between the arc and its chord at either end, in radians. A straight line has
// none, and an arc with a positive bow bulges to its right.
pub data Arc { from: Point, to: Point, bow: F64 = 0.0 }

// The formulas for a circle divide by the bow, so below this they give way to their limits.
const nearly_straight = 1e-4

pub fn Arc.through(from: Point, via: Point, to: Point) -> Arc {
  (first, second) = (via - from, to - via)
  Arc { from, to, bow: first.cross(second).atan2(first.dot(second)) }
}

pub fn Arc.chord(self) -> Point { @to - @from }
pub fn Arc.middle(self) -> Point { @point_at(0.5) }

// The direction in which the arc leaves its start.
pub fn Arc.heading(self) -> F64 { @chord().angle() - @bow }

pub fn Arc.length(self) -> F64 {
  stretch = if @bow.abs() < nearly_straight { 1.0 + @bow * @bow / 6.0 } else { @bow / @bow.sin() }
  @chord().length() * stretch
}

// The point that's this share of the way along the arc.
pub fn Arc.point_at(self, share: F64) -> Point {
  reach = if @bow.abs() < nearly_straight { share } else { (@bow * share).sin() / @bow.sin() }
  turn = Point.toward(@bow * (share - 1.0))
  @from + (@chord() * turn.x + @chord().turned_left() * turn.y) * reach
}

// The area that a line from the origin sweeps as it follows the arc. Clockwise is negative.
pub fn Arc.swept_area(self) -> F64 {
  bulge = if @bow.abs() < nearly_straight {
    @bow / 6.0
  } else {
    sine = @bow.sin()
    (@bow - sine * @bow.cos()) / (4.0 * sine * sine)
  }

  @from.cross(@to) / 2.0 + bulge * @chord().dot(@chord())
}

// The bow that puts the arc's middle as far to the side as `point` is.
pub fn Arc.bow_toward(self, point: Point) -> F64 {
  rightward = (point - @from).cross(@chord().unit())
  2.0 * rightward.atan2(@chord().length() / 2.0)
}

// Points from one end to the other, close enough together to stand in for the arc.
pub fn Arc.trace(self) -> List<Point> {
  steps = max(@length() / 0.6, @bow.abs() * 12.0).ceil().to_int_clamped(2, 100)
  List.filled_by(steps + 1, step => @point_at(F64(step) / F64(steps)))
}
