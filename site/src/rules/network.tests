import ../geometry/path
import ./samples { bowed, disc, lumpy, tee }
import ./survey { surveyed_areas, surveyed_length }

test "an uncut slab is one portion" {
  whole = Network { slab: disc }
  expect whole.weights(400.0) == [400.0]
  expect whole.length() == 0.0
}

test "three radii make two quarters and a half" {
  expect tee.weights(400.0) == [100.0, 100.0, 200.0]
  expect tee.length().is_near(30.0, 1e-9)
  expect tee.neighbors() == [(0, 2), (1, 0), (2, 1)]
}

test "a bow gives weight to the portion on its left" {
  sagging = bowed(tau / 12.0)

  // A sixth of a circle of radius 20 has a segment of 36.23, which is 46.1 g of this slab.
  expect sagging.weights(400.0) == [246.1, 153.9]
  expect sagging.length().is_near(20.0 * tau / 6.0, 1e-9)
}

test "a junction that has gone all the way around the rim changes nothing" {
  var wound = tee
  wound.junctions[1] = :on_rim(each(-2.0 * tau, tau))
  expect wound.weights(400.0) == [100.0, 100.0, 200.0]
}

test "each outline encloses the area that the formula gives" {
  var network = Network { ..tee, slab: lumpy }
  network.cuts[1].bow = 0.4
  for portion, area in network.areas() {
    expect path.area(network.outline(portion)).is_near(area, 0.2)
  }
}

test "a length is rounded to the nearest hundredth, and a weight to the nearest tenth" {
  expect rounded(20.784) == 20.78 and rounded(20.786) == 20.79

  // A quarter of 400.3 is 100.075, and a quarter of 400.1 is 100.025.
  expect tee.weights(400.3)[0] == 100.1 and tee.weights(400.1)[0] == 100.0
}

test "the survey measures a bowed cut as it's worked out by hand" {
  sagging = bowed(tau / 12.0)
  some([top, bottom]) = surveyed_areas(sagging) else panic("there are two portions")

  // Half of the disc is 157.0796, and the segment is 36.2344.
  expect top.is_near(193.3140, 0.003) and bottom.is_near(120.8452, 0.003)
  expect surveyed_length(sagging).is_near(20.94395, 0.0001)
}
