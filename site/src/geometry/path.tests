const bend = [Point(0.0, 0.0), Point(4.0, 0.0), Point(4.0, 3.0)]

expect area(bend) == 6.0
expect encloses(bend, Point(3.0, 1.0)) and not encloses(bend, Point(1.0, 2.0))
expect distance(bend, Point(2.0, -1.0)) == 1.0
expect distance(bend, Point(-3.0, 4.0)) == 5.0

test "a line crosses a path beyond the two points that name it" {
  found = crossings(bend, Point(0.0, 1.5), Point(2.0, 1.5))
  expect found == [Crossing { along_path: 0.75, along_line: 2.0 }]
}

test "paths cross in their middles, and not where their ends meet" {
  expect cross(bend, [Point(1.0, -1.0), Point(1.0, 1.0)])
  expect not cross(bend, [Point(0.0, 0.0), Point(1.0, 1.0)])
  expect not cross(bend, [Point(5.0, -1.0), Point(5.0, 1.0)])
}

test "the roomiest point of an L is inside it, though its centroid isn't" {
  turns = [(0.0, 0.0), (9.0, 0.0), (9.0, 1.0), (1.0, 1.0), (1.0, 9.0), (0.0, 9.0), (0.0, 0.0)]
  ell = turns.map(((x, y)) => Point(x, y))
  expect not encloses(ell, centroid(ell))
  expect room_at(ell, roomiest_point(ell)) > 0.49
}
