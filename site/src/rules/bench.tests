import random
import ./menu
import ./plain_knife
import ./samples { halves, stroke, tee }
import ./search { random_start }

const wanted = Ticket { orders: [200.0, 110.0, 90.0], margin: 4.0 }

// Each centimeter that the upright cut's end moves to the left gives the right quarter 6.4 g.
fn leaning(bench: Bench, x: F64) -> Bench { bench.pulled(:junction(2), Point(x, 10.0)) }

expect Bench(wanted, halves).count_right() == 0 and Bench(wanted, tee).count_right() == 1

test "the stroke that makes the last portion deals out the orders by size" {
  bench = Bench(wanted, halves)
  sliced = bench.sliced(stroke(3.0, 12.0, 3.0, 0.0)) else panic("the stroke crosses the top half")
  expect not bench.has_every_portion() and sliced.has_every_portion()
  expect sliced.matching.order_of == [2, 0, 1]
  expect sliced.sliced(stroke(3.0, -12.0, 3.0, 0.0)) is none
}

test "portions keep their orders as they're reshaped, until a trade would fill the ticket" {
  bench = Bench(wanted, tee)
  expect bench.matching.order_of == [2, 1, 0]
  expect leaning(bench, -5.0).matching.order_of == [2, 1, 0]
  expect leaning(bench, -1.6).matching.order_of == [1, 2, 0]
}

test "cuts relax once they fill the ticket, and any change drops the result" {
  expect Bench(wanted, tee).settled().relaxed is none
  settled = leaning(Bench(wanted, tee), 1.6).settled()
  expect settled.relaxed is not none and settled.network.length() < 29.5
  expect each(leaning(settled, 5.0), settled.traded(0, 1)).relaxed is none
}

test "a saved layout remembers which of two equal orders went where" {
  equal = Ticket { orders: [200.0, 100.0, 100.0], margin: 4.0 }
  bench = leaning(Bench(equal, tee), 0.4).traded(0, each(0, 1))
  restored = Bench.restored(equal, bench.numbered_by_order())
  expect restored.weights()[restored.matching.portion_for(1)]
    == bench.weights()[bench.matching.portion_for(1)]
}

test "a trade that the player makes stands, even if it leaves the ticket unfilled" {
  traded = leaning(Bench(wanted, tee), 1.6).traded(0, 1)
  expect traded.matching.order_of == [1, 2, 0] and traded.settled().relaxed is none
}

test "halving adds a portion at a time, and stops when there are enough" {
  two = Bench.uncut(wanted, tee.slab).halved() else panic("a whole slab can be halved")
  three = two.halved() else panic("a half can be halved")
  expect (two.weights().size, three.weights().size) == (2, 3)
  expect three.halved() is none
}

test "numbering the portions by order changes no measurement" (seed: u16) {
  job = each(menu.jobs)
  count = job.ticket.orders.size
  var rng = random.new(seed)
  bench = Bench(job.ticket, random_start(job.slab, count, seed))
    .traded(rng.below(count), rng.below(count))
  numbered = bench.numbered_by_order()
  expect is_sound(numbered) and numbered.length() == bench.network.length()
  expect bench.matching.order_of.map(order => numbered.areas()[order]) == bench.network.areas()
}

test "a portion can be halved, though a cut lies against the rim" {
  var rng = random.new(each(1720, 3803))
  bench = Bench(menu.jobs[7].ticket, knife.crowded(edit rng))
  expect plain_knife.halve_largest(bench.network) is none and bench.halved() is not none
}
