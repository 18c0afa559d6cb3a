import math { pi }
import random
import ../geometry/slab { Slab }
import ./friends { FriendsCuts }
import ./network { Cut }
import ./samples { bowed, disc, halves, tee }
import ./ticket { Grams, Ticket }

const even_halves = Job {
  ..menu.jobs[0],
  slab: disc,
  ticket: Ticket { orders: [200.0, 200.0], margin: 90.0 },
}

test "the six shortest layouts are kept, in order, and each only once" {
  var book = Notebook()
  for bow in [0.5, 0.1, 0.7, 0.1, 0.3, 0.8, 0.2, 0.6, 0.4] { book.keep(even_halves, bowed(bow)) }
  expect book.all_that_count(even_halves) == [0.1, 0.2, 0.3, 0.4, 0.5, 0.6].map(bowed)
  expect book.all_that_count(Job { ..even_halves, id: "another" }) == []
}

test "a saved layout is ignored if it doesn't fill the ticket" {
  broken = each(tee, bowed(1.2), Network { ..halves, junctions: [] })
  var book = Notebook()
  book.pages[even_halves.id] = [Sketch { junctions: broken.junctions, cuts: broken.cuts }]
  expect book.all_that_count(even_halves) == []
}

// Its halves really weigh 192.4 g and 207.6 g, but rounding makes the scale read within the margin.
test "a saved layout is ignored if an angle is too large to measure by" {
  job = menu.jobs[0]
  var book = Notebook()
  book.pages[job.id] = [
    Sketch { junctions: [:on_rim(1000000000000276.0), :on_rim(4.8)], cuts: halves.cuts },
  ]
  expect book.all_that_count(job) == []
}

test "a layout that doesn't count can't take the place of one that does" {
  tangled = Network { ..halves, cuts: [Cut { ..halves.cuts[0], right: 0 }] }
  elsewhere = Network { ..halves, slab: Slab { ..disc, half_height: 5.0 } }
  var book = Notebook()
  book.keep(even_halves, bowed(0.01))
  book.keep(even_halves, each(tangled, elsewhere))
  expect book.all_that_count(even_halves) == [bowed(0.01)]
}

// A cut that's bowed by b is 20 b / sin(b) long, so these are 21.73, 20.86, 20.03 and 21.25.
test "the stars go by the shortest layout so far" {
  job = Job { ..even_halves, record: 21.00, best_known: 20.03 }
  var book = Notebook(), stars: List<Int> = [book.stars(job)]
  for bow in [0.7, 0.5, 0.1, 0.6] {
    book.keep(job, bowed(bow))
    stars.push(book.stars(job))
  }

  expect stars == [0, 1, 2, 3, 3]
}

// Each 0.01 of bow moves about 0.85 g from one half to the other.
fn with_margin(margin: Grams) -> Job {
  Job { ..even_halves, id: "written", ticket: Ticket { ..even_halves.ticket, margin } }
}

test "layouts that a narrower margin sets aside earn nothing, and outlast any number of saves" {
  (wide, narrow) = (with_margin(10.0), with_margin(2.0))
  var book = Notebook()
  for bow in [0.11, 0.05] { book.keep(wide, bowed(bow)) }
  expect book.all_that_count(narrow) == [] and book.stars(narrow) == 0
  for shift in 0..8 { book.keep(narrow, waved(shift)) }
  expect book.all_that_count(narrow) == [0, 1, 2, 3, 4, 5].map(waved)
  expect book.set_aside(narrow) == [0.05, 0.11].map(bowed)
  expect book.set_aside(with_margin(5.0)) == [bowed(0.11)] and book.set_aside(wide) == []
  expect book.all_that_count(wide).has(bowed(0.05)) and book.all_that_count(wide).has(bowed(0.11))
}

test "a layout that's kept for a narrower margin isn't listed as a seventh" {
  (wide, narrow) = (with_margin(10.0), with_margin(2.0))
  shorter = [0.03, 0.05, 0.065, 0.08, 0.09, 0.1].map(bowed)
  var book = Notebook()
  for layout in [waved(3), waved(2)] { book.keep(narrow, layout) }
  for layout in shorter { book.keep(wide, layout) }
  expect book.best(wide) == shorter and book.best(narrow) == [waved(2)]
}

// These are 20.003 and 20.006 cm long, and only the second is within 2 g.
test "a layout that's kept for a narrower margin isn't listed as a repeat" {
  (wide, narrow) = (with_margin(10.0), with_margin(2.0))
  (uneven, even) = (bowed(0.03), waved_by(0.05))
  var book = Notebook()
  book.keep(narrow, even)
  book.keep(wide, uneven)
  expect book.best(wide) == [uneven] and book.best(narrow) == [even]
}

// The ends are moved down by as much as the bow lifts the middle, so the halves stay nearly even.
fn waved(shift: Int) -> Network { waved_by(0.1 * F64(shift)) }

fn waved_by(bow: F64) -> Network {
  dip = bow / 3.0
  Network { ..bowed(bow), junctions: [:on_rim(pi - dip), :on_rim(dip)] }
}

test "nothing is set aside if no margin would fit it, or if the ticket is the shop's" {
  var book = Notebook()
  book.pages["written"] = [tee, bowed(0.13)].map(Sketch.of)
  book.pages["tea"] = [Sketch.of(bowed(0.05))]
  expect book.set_aside(with_margin(2.0)) == []
  expect book.set_aside(Job { ..with_margin(2.0), id: "tea" }) == []
}

fn shortest_of(layouts: [Network], job: Job) -> F64? {
  layouts.filter(it => counts(it, job)).map(it => it.length()).min()
}

// A bow that's less than the dip makes up for is both shorter and further from even, as the film's
// layouts are. Some of these differ by less than `sameness`, and need different margins.
test "each margin has the shortest of all that was ever saved or sent" (seed: u16) {
  set_time_limit(120s)
  var rng = random.new(seed), book = Notebook(), sent = FriendsCuts(), ever = List<Network>()
  for _ in 0..24 {
    job = with_margin(Grams.units(20 + 10 * rng.below(9)))
    even = waved(rng.below(3))
    layout = Network { ..even, cuts: bowed(even.cuts[0].bow - 0.1 * rng.float()).cuts }
    book.keep(job, layout)
    sent.keep(job, layout)
    if counts(layout, job) { ever.push(layout) }
  }

  for grams in 2..=10 {
    job = with_margin(Grams.units(10 * grams))
    expect book.all_that_count(job).first()?.length() == shortest_of(ever, job)
    expect sent.to_beat(job)?.length() == shortest_of(ever, job)
  }
}
