import ../geometry/slab { Slab }
import ./samples { disc, halves, tee }
import ./ticket { Ticket }

const even_halves = Job {
  ..menu.jobs[0],
  slab: disc,
  ticket: Ticket { orders: [200.0, 200.0], margin: 90.0 },
}

fn bowed(bow: F64) -> Network { Network { ..halves, cuts: [Cut { ..halves.cuts[0], bow }] } }

test "the six shortest layouts are kept, in order, and each only once" {
  var book = Notebook()
  for bow in [0.5, 0.1, 0.7, 0.1, 0.3, 0.8, 0.2, 0.6, 0.4] { book.keep(even_halves, bowed(bow)) }
  expect book.layouts(even_halves) == [0.1, 0.2, 0.3, 0.4, 0.5, 0.6].map(bowed)
  expect book.layouts(Job { ..even_halves, id: "another" }) == []
}

test "a saved layout is ignored if it doesn't fill the ticket" {
  broken = each(tee, bowed(1.2), Network { ..halves, junctions: [] })
  var book = Notebook()
  book.pages[even_halves.id] = [Sketch { junctions: broken.junctions, cuts: broken.cuts }]
  expect book.layouts(even_halves) == []
}

// Its halves really weigh 192.4 g and 207.6 g, but rounding makes the scale read within the margin.
test "a saved layout is ignored if an angle is too large to measure by" {
  job = menu.jobs[0]
  var book = Notebook()
  book.pages[job.id] = [
    Sketch { junctions: [:on_rim(1000000000000276.0), :on_rim(4.8)], cuts: halves.cuts },
  ]
  expect book.layouts(job) == []
}

test "a layout that doesn't count can't take the place of one that does" {
  tangled = Network { ..halves, cuts: [Cut { ..halves.cuts[0], right: 0 }] }
  elsewhere = Network { ..halves, slab: Slab { ..disc, half_height: 5.0 } }
  var book = Notebook()
  book.keep(even_halves, bowed(0.01))
  book.keep(even_halves, each(tangled, elsewhere))
  expect book.layouts(even_halves) == [bowed(0.01)]
}

// A cut that's bowed by b is 20 b / sin(b) long, so these are 21.73, 20.86, 20.03 and 21.25.
test "the stars go by the shortest layout so far" {
  job = Job { ..even_halves, record: 21.00, best_known: 20.03 }
  var book = Notebook(), stars: List<Int> = [book.stars(job)]
  for bow in [0.7, 0.5, 0.1, 0.6] {
    book.keep(job, bowed(bow))
    stars.push(book.stars(job))
  }

  expect stars == [0, 1, 2, 3, 3]
}
