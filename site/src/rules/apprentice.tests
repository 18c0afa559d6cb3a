import ./judge { can_fill }
import ./menu
import ./samples { bowed, disc }
import ./slip { Slip }
import ./survey { agrees_with_survey, fills_by_survey }

fn expect_two_real_layouts(slab_number: Int, orders: List<Int>, margin: Int) {
  written = Slip { title: "Trial", slab_number, orders, margin }
  marks = try_out(written.slab(), written.ticket()) else panic("he found fewer than two")
  (best, record) =
    (marks.best_known.drawn_on(written.slab()), marks.record.drawn_on(written.slab()))
  expect best.centimeters() < record.centimeters()
  for layout in [best, record] {
    expect agrees_with_survey(layout) and fills_by_survey(layout, orders, margin)
    expect can_fill(layout, written.slab(), written.ticket())
  }
}

test "by the survey, he finds two layouts for tickets at the ends of the limits" {
  set_time_limit(5m)
  match each(0..5) {
    0 => expect_two_real_layouts(8, List.filled(8, 300), 2)
    1 => expect_two_real_layouts(5, [30, 300], 10)
    2 => expect_two_real_layouts(7, [30, 30], 10)
    3 => expect_two_real_layouts(3, [300, 30, 300], 2)
    else => expect_two_real_layouts(3, [300, 300, 300, 30, 300, 300, 300, 300], 10)
  }
}

test "a ticket whose cuts all relax to one place still gets a record" {
  expect_two_real_layouts(each(1, 6), [300, 300], 2)
}

test "he finds the shop's own two lengths for its first ticket" {
  job = menu.jobs[0]
  marks = try_out(job.slab, job.ticket) else panic("he found fewer than two")
  expect marks.best_known.drawn_on(job.slab).centimeters() == 17.09
  expect marks.record.drawn_on(job.slab).centimeters() == 20.79
}

test "the orders' sequence doesn't change what he finds" {
  set_time_limit(120s)
  slab = menu.jobs[1].slab
  found = try_out(slab, Ticket { orders: [220.0, 80.0, 150.0], margin: 3.0 })
  expect found is not none
  expect found == try_out(slab, Ticket { orders: [150.0, 220.0, 80.0], margin: 3.0 })
}

test "he finds nothing for an order that's only a crumb" {
  expect try_out(disc, Ticket { orders: [1.0, 999.0], margin: 0.5 }) is none
}

// A cut that's bowed by b is 20 b / sin(b) long, so these are 22.30, 20.03, 20.54 and 20.00.
test "the record is a few percent longer than the shortest, and never ties it" {
  expect Marks.among([0.8, 0.1, 0.4, 0.0].map(bowed))
    == Marks { best_known: Sketch.of(bowed(0.0)), record: Sketch.of(bowed(0.4)) }
  expect Marks.among([0.0, 0.01].map(bowed)) is none
}

// Going back to a margin has him set its lengths again. If they came out shorter than an earlier
// version's, the player would lose stars. So these numbers mustn't be brought up to date.
test "he starts from the same slices that he always has" {
  totals = menu.jobs.map(
    job => List.filled_by(80, seed => search.random_start(job.slab, 7, seed).length()).sum()
  )
  expect totals.map(it => it.to_fixed(3)) == [
    "5414.028", "5419.665", "5452.914", "5426.921", "5340.187", "5527.099", "5278.842", "5627.816",
  ]
}

test "he sets the same lengths that he always has" {
  set_time_limit(120s)
  (slab, ticket, best, record) = each(
    (menu.jobs[1].slab, menu.jobs[5].ticket, "51.39", "52.85"),
    (menu.jobs[3].slab, menu.jobs[3].ticket, "42.88", "44.07"),
    (menu.jobs[6].slab, menu.jobs[1].ticket, "25.19", "25.59"),
  )
  marks = try_out(slab, Ticket { ..ticket, margin: 5.0 }) else panic("he found fewer than two")
  expect "{marks.best_known.drawn_on(slab).centimeters()}" == best
  expect "{marks.record.drawn_on(slab).centimeters()}" == record
}
