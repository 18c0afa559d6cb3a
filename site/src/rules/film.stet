// Moves a network as soap film would: every cut pulls itself shorter, and each portion pushes back
// when its area reaches the edge of its margin.
//
// The apprentice evens out and relaxes with this too, and his lengths must never change (see
// apprentice.stet). Any change to a step or a constant here could change them.
import math
import ./contacts { Contact, pinched_spacing }
import ./limits { Limit }
import ./matching { Matching }
import ./network { Cut, Network }
import ./relaxation { Relaxation }
import ./slopes { Dial }
import ./soundness { is_sound }
import ./ticket { Ticket, in_grams }

// Each round ends in a layout that the page may show, so short rounds make a smooth animation.
const max_rounds = 1000
const steps_per_round = 2

// The tension starts low and builds, so that the film settles where the player left it, and doesn't
// leap to another part of the slab.
const first_tension = 0.0001
const max_tension = 0.15
const tension_growth = 1.06

// A film keeps this share of its speed from one step to the next.
const inertia = 0.97

// Slopes only hold for a short way, so no step is longer than this many centimeters.
const max_speed = 0.04
const resting_speed = 2e-4

// The cuts that the film would have shrunk to nothing.
pub fn pinched_cuts(network: Network) -> List<Cut> {
  network.cuts.filter(cut => network.arc(cut).chord().length() < pinched_spacing + 0.01)
}

// The areas that a portion may have.
data Allowance { low: F64, high: F64 }

type Film { network: Network, dials: List<Dial>, velocity: List<F64>, nearby: List<Contact> = [] }

fn Film.new(take network: Network) -> Film {
  dials = slopes.dials(network)
  Film { network, velocity: List.filled(dials.size, 0.0), dials }
}

fn Film.look_around(edit self) { @nearby = contacts.find(@network) }

fn Film.speed(self) -> F64 { math.dot(@velocity, @velocity).sqrt() }

fn Film.step(edit self, tension: F64, allowances: [Allowance]) {
  measured = slopes.measure(@network, @dials)
  for dial, pull in measured.length { @velocity[dial] = @velocity[dial] * inertia - pull * tension }

  var bounds = @nearby.map(contact => contact.limit(@network, @dials))
  for portion, area in @network.areas() {
    allowed = allowances[portion]
    bounds.push(Limit {
      slope: measured.areas[portion],
      low: allowed.low - area,
      high: allowed.high - area,
    })
  }

  limits.enforce(edit @velocity, bounds)
  brake = max_speed / max(@speed(), max_speed)
  for edit speed in @velocity { speed *= brake }
  for at, dial in @dials { slopes.turn(edit @network, dial, @velocity[at]) }
}

// The areas that are within `leeway` grams of each portion's order.
fn allowances(
  network: Network,
  ticket: Ticket,
  matching: Matching,
  leeway: F64,
) -> List<Allowance> {
  area_per_gram = network.slab.area() / in_grams(ticket.total())
  matching.order_of.map(order => {
    grams = in_grams(ticket.orders[order])
    Allowance { low: (grams - leeway) * area_per_gram, high: (grams + leeway) * area_per_gram }
  })
}

// This is none unless the network fills the ticket.
pub fn relax(network: Network, ticket: Ticket, matching: Matching) -> Relaxation? {
  claim (result is not none) == relaxation.fills(network, ticket, matching)
  claim if result is some(relaxed) {
    identical(relaxed.first(), network)
      and identical(relaxed.ticket, ticket)
      and identical(relaxed.matching, matching)
  }

  var judge = try Relaxation.begin(network, ticket, matching)

  // The film aims just inside the margin, since each step is a little off.
  allowed = allowances(network, ticket, matching, in_grams(ticket.margin) - 0.01)
  var film = Film(network), tension = first_tension, is_jammed = false
  for _ in 0..max_rounds {
    film.look_around()
    for _ in 0..steps_per_round { film.step(tension, allowed) }
    is_shorter = judge.offer(film.network)
    if is_shorter { is_jammed = false }
    if is_shorter or is_jammed or is_sound(film.network) {
      if tension == max_tension and film.speed() < resting_speed { break }
      tension = min(tension * tension_growth, max_tension)

      // A film that has overshot is stopped, or it would wobble for a long time.
      if not is_shorter { film = Film(film.network) }
    } else {
      // The film has run into something, so it goes back and tries more gently.
      (film, tension) = (Film(judge.last()), tension / 4.0)

      // If even the gentlest step tangles, it presses on unseen until it comes out the other side.
      is_jammed = tension < first_tension / 100.0
    }
  }

  judge
}

// Evening out moves this many square centimeters in a step, under a little tension to keep it tidy.
const evening_rate = 0.15
const evening_tension = 0.001

// The layouts on the way to one in which each portion weighs what its order says. It's none if the
// cuts get in each other's way.
pub fn even_out(network: Network, ticket: Ticket, matching: Matching) -> List<Network>? {
  require matching.order_of.size == network.portion_count()
  claim if result is some(evened) {
    evened.size > 0 and every layout in evened {
      (identical(layout, network) or is_sound(layout))
        and identical(layout.slab, network.slab)
        and layout.portion_count() == network.portion_count()
        and layout.neighbors() == network.neighbors()
    }
  }

  goals = allowances(network, ticket, matching, 0.0)
  var film = Film(network), layouts: List<Network> = [network]
  for _ in 0..max_rounds {
    var has_arrived = false
    film.look_around()
    for _ in 0..steps_per_round { has_arrived = film.step_toward(goals) }

    // A tangle on the way may come undone, so it's only left out.
    is_clear = is_sound(film.network)
    if is_clear { layouts.push(film.network) }
    if has_arrived {
      return if is_clear { layouts } else { none }
    }
  }

  none
}

// Returns whether the goals were within one step.
fn Film.step_toward(edit self, goals: [Allowance]) -> Bool {
  areas = @network.areas()
  lacking = List.filled_by(areas.size, portion => goals[portion].low - areas[portion])
  share = evening_rate / max(lacking.map(area => area.abs()).max() else 0.0, evening_rate)
  next = List.filled_by(areas.size, portion => areas[portion] + lacking[portion] * share)
  @step(evening_tension, next.map(area => Allowance { low: area, high: area }))
  share == 1.0
}
