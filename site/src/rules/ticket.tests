const ticket = Ticket { orders: [100.0, 50.0, 150.0], margin: 4.0 }

fn fills(weights: [Grams]) -> Bool { ticket.is_filled_by(weights, Matching(3)) }

expect ticket.total() == 300.0

test "the margin includes its ends, and nothing past them" {
  expect fills([104.0, 46.0, 150.0])
  expect not fills([104.1, 48.0, 147.9])
  expect not fills([102.0, 45.9, 152.1])
}

test "there have to be just as many portions as orders" {
  expect not fills([])
  expect not fills([100.0, 50.0])
  expect not fills([100.0, 50.0, 149.0, 1.0])
}

test "two portions can't fill the same order" {
  weights: List<Grams> = [100.0, 100.0, 100.0]
  expect not ticket.is_filled_by(weights, ticket.match_by_size(weights))
}

test "portions are matched by size, in whatever order they were cut" {
  expect ticket.match_by_size([160.0, 90.0, 50.0]).order_of == [2, 0, 1]
}

type Offset = Int where -40 <= it <= 40

test "matching by size fills any ticket that can be filled" (portions: List<(u8, Offset)>) {
  wanted = Ticket { orders: portions.map(((size, _)) => Grams.units(size)), margin: 4.0 }
  weights = portions.map(((size, offset)) => Grams.units(Int(size) + offset)).reversed()
  expect wanted.is_filled_by(weights, wanted.match_by_size(weights))
}
