import math { pi }

const half_circle = Arc { from: Point(2.0, 0.0), to: Point(-2.0, 0.0), bow: pi / 2.0 }
const straight = Arc { from: Point(3.0, 0.0), to: Point(0.0, 4.0) }

test "half a circle has the length and area of half a circle" {
  expect half_circle.length().is_near(2.0 * pi, 1e-9)
  expect half_circle.swept_area().is_near(2.0 * pi, 1e-9)
  expect half_circle.middle().distance_to(Point(0.0, 2.0)) < 1e-9
  expect half_circle.heading().is_near(pi / 2.0, 1e-9)
  expect half_circle.trace().all(point => point.length().is_near(2.0, 1e-9))
}

test "an arc with no bow is a straight line" {
  expect straight.length() == 5.0
  expect straight.swept_area() == 6.0
  expect straight.middle() == Point(1.5, 2.0)
}

type Hundredths = Int where -250 <= it <= 250

test "a point on an arc gives back its bow" (hundredths: Hundredths) {
  arc = Arc { ..straight, bow: F64(hundredths) / 100.0 }
  expect straight.bow_toward(arc.middle()).is_near(arc.bow, 1e-9)
  expect Arc.through(arc.from, arc.point_at(0.2), arc.to).bow.is_near(arc.bow, 1e-9)
}
