import ./path

const lumpy = Slab {
  half_width: 12.0,
  half_height: 9.0,
  waves: [Wave(2, 0.3, 1.0), Wave(5, 0.2, 2.0)],
}

test "the formula for area agrees with a polygon of many sides" {
  expect lumpy.area().is_near(path.area(lumpy.trace()), 0.2)
  expect lumpy.swept_area(2.0).is_near(path.area(lumpy.trace(turn: 2.0) + [Point {}]), 0.1)
}

test "the slab ends at its rim" {
  for point in lumpy.trace() {
    expect lumpy.contains(point * 0.999) and not lumpy.contains(point * 1.001)
    expect lumpy.rim_point(lumpy.angle_toward(point * 3.0)).distance_to(point) < 1e-9
  }
}
