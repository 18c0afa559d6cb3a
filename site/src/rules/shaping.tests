import random
import ./samples { halves, lumpy, tee }
import ./search { random_start }
import ./survey { agrees_with_survey }

test "a junction goes where it's pulled" {
  expect pull(tee, :junction(0), Point(2.0, -3.0)).position(0) == Point(2.0, -3.0)
}

test "the end of a cut slides along the rim" {
  pulled = pull(tee, :junction(2), Point(3.0, 4.0))
  expect pulled.position(2).distance_to(Point(6.0, 8.0)) < 1e-9
}

test "a cut bows until its middle is level with the pointer" {
  pulled = pull(halves, :cut(0), Point(5.0, 3.0))
  expect Handle.cut(0).position(pulled).distance_to(Point(0.0, 3.0)) < 1e-9
}

test "a junction that's pulled off the slab stops just short of the rim" {
  expect -10.0 < pull(tee, :junction(0), Point(0.0, -15.0)).position(0).y < -9.8
}

fn check_pulls(seed: u16) {
  start = random_start(lumpy, 2 + Int(seed) % 6, seed)
  var network = start, rng = random.new(seed)
  for _ in 0..12 {
    handle = rng.choice(handles(network)) else panic("there's a cut")
    network = pull(network, handle, Point(rng.float() - 0.5, rng.float() - 0.5) * 30.0)
  }

  expect network.neighbors() == start.neighbors()
  expect agrees_with_survey(network)
}

test "no run of pulls changes the neighbors, or tangles the cuts" (seed: u16) { check_pulls(seed) }

test "a cut can't slip off the slab between two points of its trace" { check_pulls(23) }
