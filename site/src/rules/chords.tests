import ./samples { lumpy }
import ./search { random_start }

test "a stroke exactly through a corner leaves each portion as often as it enters" (seed: u16) {
  network = random_start(lumpy, 1 + Int(seed) % 4, seed)
  reach = each(Point(30.0, 0.0), Point(-30.0, 0.0), Point(0.0, 30.0), Point(0.0, -30.0))
  for corner in network.positions() + [lumpy.rim_point(0.0)] {
    through = Stroke { from: corner - reach, to: corner + reach }
    for portion in 0..network.portion_count() {
      expect hits_on_edge(network, portion, through).size % 2 == 0
    }
  }
}
