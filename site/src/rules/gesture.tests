import ./samples { halves, tee }
import ./ticket { Ticket }

const wanted = Ticket { orders: [200.0, 110.0, 90.0], margin: 4.0 }

fn held(network: Network, x: F64, y: F64) -> Hold {
  hold_at(Bench(wanted, network), Point(x, y), 0.6)
}

fn dragged(points: [Point]) -> Bench? {
  var gesture = Gesture(Bench(wanted, tee), points[0], 0.6)
  for point in points[1..] { gesture.move_to(point) }
  gesture.draft
}

test "a press takes a junction, a cut or a tag, and otherwise the knife" {
  expect held(tee, 0.5, 0.0) == :handle(:junction(0))
  expect held(tee, 2.0, 0.5) == :handle(:cut(0))
  expect held(tee, 0.0, -4.0) == :tag(2)
  expect held(tee, 2.0, 0.7) == :knife
}

test "there are no tags to take until every portion is cut" {
  expect held(halves, 0.0, -4.0) == :knife
}

test "a shaky click changes nothing" { expect dragged([Point(0.0, 0.0), Point(0.1, 0.0)]) is none }

test "a junction doesn't jump to a pointer that took it off center" {
  expect dragged([Point(0.5, 0.0), Point(2.5, 1.0)])?.network.position(0) == Point(2.0, 1.0)
}

test "a tag trades with the portion that it's dropped on, and no other that it passed over" {
  (bottom, right, left) = (Point(0.0, -4.0), Point(4.0, 4.0), Point(-4.0, 4.0))
  expect dragged([bottom, right, left])?.matching.order_of == [2, 0, 1]
  expect dragged([bottom, right, each(bottom, Point(14.0, 0.0))]) is none
}

test "the drag that follows a trade doesn't take the trade back" {
  filled = Bench(wanted, tee).pulled(:junction(2), Point(1.6, 10.0))
  traded = filled.traded(0, 2)
  var gesture = Gesture(traded, Point(0.0, 0.0), 0.6)
  for y in [-0.2, -1.0, -3.0] { gesture.move_to(Point(0.0, y)) }
  expect filled.is_filled() and gesture.draft?.matching == traded.matching
}
