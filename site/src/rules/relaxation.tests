import ../geometry/point { Point }
import ../geometry/slab { Slab, Wave }
import ./network { Cut }
import ./samples { disc, halves, tee }
import ./shaping { pull }

const wanted = Ticket { orders: [100.0, 100.0, 200.0], margin: 4.0 }

fn begun() -> Relaxation {
  Relaxation.begin(tee, wanted, Matching(3)) else panic("the tee fills the ticket")
}

// Raising the middle junction shortens the cuts, and gives the bottom half 12.7 g a centimeter.
fn raised(height: F64) -> Network { pull(tee, :junction(0), Point(0.0, height)) }

test "nothing relaxes until the count and the weights are right" {
  expect Relaxation.begin(each(halves, raised(1.0)), wanted, Matching(3)) is none
}

test "a shorter layout is accepted only while it's within the margin" {
  var relaxation = begun()
  expect relaxation.offer(raised(0.3))
  expect not relaxation.offer(raised(0.33))
  expect relaxation.steps == [tee, raised(0.3)]
}

// The bottom half is 4.036 g over, and then 3.998 g. The scale reads both as 4.0.
test "a shorter layout is refused if only rounding brings it within the margin" {
  var relaxation = begun()
  expect not relaxation.offer(raised(0.317))
  expect relaxation.offer(raised(0.314))
}

test "a layout that's no shorter is refused" {
  var relaxation = begun()
  expect not relaxation.offer(each(tee, raised(-0.1)))
}

test "a shorter layout is refused if its portions have changed places" {
  var traded = raised(0.3)
  for edit cut in traded.cuts {
    cut = Cut { ..cut, left: [1, 0, 2][cut.left], right: [1, 0, 2][cut.right] }
  }

  var relaxation = begun()
  expect fills(traded, wanted, Matching(3)) and not relaxation.offer(traded)
}

// Weights are shares of the slab, so on a smaller one they're all still right.
test "the same cuts on a smaller slab are refused" {
  slab = each(
    Slab { half_width: 5.0, half_height: 5.0 },
    Slab { ..disc, half_width: 9.9 },
    Slab { ..disc, half_height: 9.9 },
    Slab { ..disc, waves: [Wave(4, -0.1, 0.0)] },
  )
  shrunk = Network { ..tee, slab }
  var relaxation = begun()
  expect shrunk.length() < tee.length() and fills(shrunk, wanted, Matching(3))
  expect not relaxation.offer(shrunk)
}
