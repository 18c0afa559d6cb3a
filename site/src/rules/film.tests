import random
import ../geometry/point { Point }
import ./menu
import ./samples { halves, lumpy, tee }
import ./search { random_start }
import ./shaping
import ./survey { surveyed_areas, surveyed_length }

fn relaxation_of(network: Network, wanted: Ticket) -> Relaxation {
  relax(network, wanted, Matching(wanted.orders.size)) else panic("the network fills the ticket")
}

// A ticket for just what has been cut.
fn ticket_for(network: Network) -> Ticket { Ticket { orders: network.weights(600.0), margin: 4.0 } }

test "a bowed cut between two halves relaxes to a diameter" {
  var bowed = Network { ..halves, junctions: [:on_rim(2.9), :on_rim(0.24)] }
  bowed.cuts[0].bow = 0.7
  relaxing = relaxation_of(bowed, Ticket { orders: [100.0, 100.0], margin: 1.0 })
  expect relaxing.first().length() > 21.0
  expect relaxing.last().length().is_near(20.0, 0.01)
}

test "relaxed cuts meet each other at 120 degrees, and the rim squarely" {
  network = relaxation_of(tee, ticket_for(tee)).last()
  pulls = network.cuts.map(cut => Point.toward(network.arc(cut).heading()))
  expect (pulls[0] + pulls[1] + pulls[2]).length() < 0.01
  for cut in network.cuts {
    inward = Point.toward(network.arc(cut.reversed()).heading())
    expect inward.cross(network.position(cut.to).unit()).abs() < 0.01
  }
}

test "a head start leads to the same length" {
  start = random_start(lumpy, 5, 1)
  settled = relaxation_of(start, ticket_for(start))
  again = relaxation_of(settled.steps[settled.steps.size / 4], ticket_for(start))
  expect again.last().length().is_near(settled.last().length(), 0.005)
}

test "the film runs until it's at rest, even when it has far to slide" {
  start = random_start(lumpy, each(4, 6), 6)
  settled = relaxation_of(start, ticket_for(start)).last()
  expect relaxation_of(settled, ticket_for(start)).last().length().is_near(settled.length(), 0.001)
}

// Random pulls found these two. In the first a cut runs into the rim, and in the second, another
// cut.
test "a cut that meets an obstacle doesn't stop the film" {
  seed = each(89, 221)
  var start = random_start(menu.jobs[1].slab, 5, seed), rng = random.new(seed)
  for _ in 0..6 {
    handle = rng.choice(shaping.handles(start)) else panic("there's a cut")
    start =
      shaping.pull(start, handle, handle.position(start) + Point(rng.normal(), rng.normal()) * 2.0)
  }

  last = relaxation_of(start, ticket_for(start)).last()
  for junction in 0..last.junctions.size {
    [a, b, c] =
      last.spokes(junction).map(cut => Point.toward(last.arc(cut).heading())) else continue
    expect (a + b + c).length() < 0.01 or pinched_cuts(last).any(cut => cut.touches(junction))
  }
}

// Random slices, with three handles pulled so hard that they often go as far as they can.
fn yanked(seed: Int) -> Network {
  var network = random_start(menu.jobs[seed % 8].slab, 2 + seed % 5, seed), rng = random.new(seed)
  for _ in 0..3 {
    handle = rng.choice(shaping.handles(network)) else panic("there's a cut")
    target = handle.position(network) + Point(rng.normal(), rng.normal()) * 5.0
    network = shaping.pull(network, handle, target)
  }

  network
}

test "cuts that were dragged as far as they would go still relax" {
  start = yanked(each(277, 663, 1973, 2050, 4274, 5063))
  expect relaxation_of(start, ticket_for(start)).last().length() < start.length() - 5.0
}

// Random slices, with one handle dragged on until it's stuck. It's none if that leaves a portion
// much smaller than the shop's least order, which is 40 g.
fn wedged(seed: Int) -> Network? {
  var network = random_start(menu.jobs[seed % 8].slab, 3 + seed % 2, seed), rng = random.new(seed)
  handle = rng.choice(shaping.handles(network)) else panic("there's a cut")
  toward = Point(rng.normal(), rng.normal()).unit()
  for reach in [20.0, 1.0, 0.05] {
    network = shaping.pull(network, handle, handle.position(network) + toward * reach)
  }

  if network.weights(600.0).all(weight => weight >= 30.0) { network } else { none }
}

test "wherever a drag stopped, the film leaves nothing that a nudge could shorten" (seed: u16) {
  set_time_limit(120s)
  start = wedged(seed) else return
  settled = relaxation_of(start, ticket_for(start))
  last = settled.last()
  for handle in shaping.handles(last) {
    for nudge in [Point(0.2, 0.0), Point(-0.2, 0.0), Point(0.0, 0.2), Point(0.0, -0.2)] {
      nudged = shaping.pull(last, handle, handle.position(last) + nudge)

      // A hand may go 0.07 cm closer to an obstacle than the film does, which can shorten two cuts.
      expect nudged.length() > last.length() - 0.14
        or not relaxation.fills(nudged, settled.ticket, settled.matching)
    }
  }
}

test "a cut that would vanish stops short, so its portions stay neighbors" {
  pinches = List.filled_by(12, seed => random_start(lumpy, 6, seed)).count(start => {
    last = relaxation_of(start, ticket_for(start)).last()
    last.cuts.any(cut => last.arc(cut).chord().length().is_near(pinched_spacing, 0.001))
  })

  expect pinches > 0
}

// The survey can be out by this many grams.
const unreadable = 0.01

fn survey_every_step(start: Network, wanted: Ticket, matching: Matching) {
  relaxing = relax(start, wanted, matching) else panic("the network fills the ticket")
  grams_per_area = in_grams(wanted.total()) / (surveyed_areas(start) else panic("it's sound")).sum()
  expect surveyed_length(relaxing.last()) < surveyed_length(start)
  for step in relaxing.steps {
    expect step.neighbors() == start.neighbors()
    expect step.length().is_near(surveyed_length(step), 0.001)
    areas = surveyed_areas(step) else panic("the portions that touch aren't the ones named")
    expect areas.size == wanted.orders.size
    for portion, area in areas {
      ordered = in_grams(wanted.orders[matching.order_of[portion]])
      expect (area * grams_per_area).is_near(ordered, in_grams(wanted.margin) + unreadable)
    }
  }
}

test "by the survey, a relaxed network keeps its neighbors and its margins" (seed: u16) {
  set_time_limit(120s)
  start = random_start(lumpy, 2 + Int(seed) % 7, seed)
  survey_every_step(start, ticket_for(start), Matching(start.portion_count()))
}

test "by the survey, each of the shop's tickets stays filled all through a relaxation" {
  set_time_limit(120s)
  (job, first_seed) = (each(menu.jobs), each(0..6) * 20)

  // Some random slices can't be evened out.
  for seed in first_seed..first_seed + 20 {
    sliced = random_start(job.slab, job.ticket.orders.size, seed)
    matching = job.ticket.match_by_size(sliced.weights(job.ticket.total()))
    evened = even_out(sliced, job.ticket, matching)?.last() else continue
    survey_every_step(evened, job.ticket, matching)
    return
  }

  panic("none of these slices could be evened out")
}

test "evening out brings each portion to its order, and keeps its neighbors" {
  wanted = Ticket { orders: [200.0, 120.0, 80.0], margin: 4.0 }
  evened = even_out(tee, wanted, Matching(3))?.last() else panic("there's room to even out")
  expect evened.weights(400.0) == [200.0, 120.0, 80.0]
  expect evened.neighbors() == tee.neighbors()
}

test "evening out doesn't give up at a tangle that comes undone" {
  job = menu.jobs[3]
  sliced = random_start(job.slab, 5, 112)
  matching = job.ticket.match_by_size(sliced.weights(job.ticket.total()))
  evened = even_out(sliced, job.ticket, matching)?.last() else panic("it gave up")
  expect relaxation.fills(evened, job.ticket, matching)
}
