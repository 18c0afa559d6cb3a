import ./samples { disc, halves, lumpy, stroke, tee }
import ./search { hacked }
import ./survey { agrees_with_survey }

const whole = Network { slab: disc }

test "a stroke that goes most of the way cuts from edge to edge" {
  sliced = slice(whole, stroke(-12.0, 5.0, 2.0, 5.0), 4)

  // A chord halfway to the rim is 17.32 long, and cuts off 19.55% of a disc.
  expect sliced.weights(400.0) == [78.2, 321.8]
  expect sliced.length().is_near(17.32, 0.01)
}

test "a level stroke through the very middle cuts in either direction" {
  start = each(-12.0, 12.0)
  expect slice(whole, stroke(start, 0.0, -start, 0.0), 4).weights(400.0) == [200.0, 200.0]
}

test "a tap, a nick or a miss cuts nothing" {
  tried =
    each(stroke(1.0, 1.0, 1.0, 1.0), stroke(-12.0, 0.0, -8.0, 0.0), stroke(-12.0, 11.0, 12.0, 11.0))
  expect slice(whole, tried, 4) == whole
}

test "a stroke that stops at a cut divides only its own side" {
  sliced = slice(halves, stroke(0.0, 12.0, 0.0, -1.0), 4)
  expect sliced.weights(400.0) == [100.0, 200.0, 100.0]
}

test "a stroke across a cut divides both sides, and always staggers the junctions the same way" {
  x = F64(each(0..20)) * 0.137
  sliced = slice(halves, stroke(x, 12.0, x, -12.0), 4)
  expect sliced.portion_count() == 4 and sliced.cuts.size == 5
  expect sliced.position(4).distance_to(Point(x + 1.0, 0.0)) < 1e-9
}

test "the knife stops once there are enough portions" {
  expect slice(halves, stroke(0.0, -12.0, 0.0, 12.0), 3).weights(400.0) == [200.0, 100.0, 100.0]
  expect slice(halves, stroke(0.0, -12.0, 0.0, 12.0), 2) == halves
}

test "halving takes the short way across the largest portion" {
  halved = halve_largest(tee) else panic("the bottom half can be halved")
  expect halved.weights(400.0)[..2] == [100.0, 100.0]
  expect halved.length().is_near(40.0, 0.3)
}

test "any run of strokes leaves a real division" (seed: u16) {
  expect agrees_with_survey(hacked(lumpy, 2 + Int(seed) % 8, seed))
}

test "a stroke exactly through a corner leaves each portion as often as it enters" (seed: u16) {
  network = hacked(lumpy, 1 + Int(seed) % 4, seed)
  reach = each(Point(30.0, 0.0), Point(-30.0, 0.0), Point(0.0, 30.0), Point(0.0, -30.0))
  for corner in network.positions() + [lumpy.rim_point(0.0)] {
    through = Stroke { from: corner - reach, to: corner + reach }
    for portion in 0..network.portion_count() {
      expect hits_on_edge(network, portion, through).size % 2 == 0
    }
  }
}
