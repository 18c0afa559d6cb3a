import ../geometry/point { Point }
import ./samples { disc, tee }
import ./search { random_start }
import ./ticket { Grams, Ticket }

const quarters = Job {
  ..menu.jobs[0],
  slab: disc,
  ticket: Ticket { orders: [100.0, 100.0, 200.0], margin: 4.0 },
}

fn reloaded(bench: Bench, job: Job) -> Bench {
  saved = Unfinished.of(bench) else panic("the ticket isn't filled")
  json.decode<Unfinished>(json.encode(saved)).resumed(job) else panic("it was saved whole")
}

fn readings(bench: Bench) -> List<(Int, Int)> {
  List
    .filled_by(
      bench.weights().size,
      portion => (bench.order_of(portion) else -1, bench.weights()[portion].units),
    )
    .sorted()
}

test "unfinished cuts come back with the same weight for each order" (seed: u16) {
  job = each(menu.jobs)
  bench =
    Bench.restored(job.ticket, random_start(job.slab, 1 + Int(seed) % job.ticket.orders.size, seed))
  left = if bench.has_every_portion() { bench.traded(0, 1) } else { bench }
  if left.is_filled() { return }
  expect readings(reloaded(left, job)) == readings(left)
  expect reloaded(left, job).network.length() == left.network.length()
}

test "a trade outlasts a reload, though trading back would fill the ticket" {
  traded = Bench(quarters.ticket, tee).traded(0, 2)
  nudged = reloaded(traded, quarters).pulled(:junction(0), Point(0.0, 0.001))
  expect readings(nudged) == readings(traded)
}

test "a save is ignored if it's tangled, has too many portions, or isn't unfinished" {
  layout = each(Network { ..tee, junctions: [] }, random_start(disc, 4, 1), tee)
  saved = Unfinished { junctions: layout.junctions, cuts: layout.cuts, is_named_by_hand: false }
  expect saved.resumed(quarters) is none
}
