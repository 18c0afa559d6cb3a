import ../rules/menu

expect point_at(0.0, 0.0, 620.0) == Point(-15.5, 13.0)
expect point_at(330.0, 300.0, 620.0) == Point(1.0, -2.0)

test "every slab lies on the board, with room to start a stroke beside it" {
  for point in each(menu.jobs).slab.trace() {
    expect 3.0 < percent_across(point) < 97.0 and 3.0 < percent_down(point) < 95.0
  }
}
