// The apprentice tries a new ticket, to set its two lengths. He counts his tries and not the time,
// and always draws the same random numbers, so he finds the same layouts on every device.
//
// His lengths must never change. Going back to a margin has him set them again, and if they came
// out shorter than an earlier version's, the player would lose stars. They depend on search.stet
// and all that it calls, such as the plain knife, the film and the check for tangles.
// apprentice.tests pins some of them.
import json { Json }
import random { Rng }
import ../geometry/slab { Slab }
import ./contacts
import ./network { Network }
import ./relaxation { Relaxation }
import ./search { Attempt }
import ./sketch { Sketch }
import ./ticket { Ticket }

// After this many tries from an uncut slab, he works on his shortest layout.
const fresh_starts = 15

// Most of the shop's own records are about this much longer than the best known.
const usual_gap = 0.03

// The layouts whose lengths are there to be beaten.
pub data Marks { best_known: Sketch, record: Sketch }
pub Marks is Json

// This is none if he can't find two layouts of different lengths.
export fn try_out(slab: Slab, ticket: Ticket) -> Marks? { marks_for(slab, ticket.sorted()) }

pub proof fn the_same_ticket_gets_the_same_marks(slab: Slab, first: Ticket, second: Ticket) {
  claim if first.margin == second.margin
      and is_permutation(first.orders, second.orders)
      and try_out(slab, first) returns found
      and try_out(slab, second) returns found_again {
    identical(found, found_again)
  }
}

fn marks_for(slab: Slab, ticket: Ticket) -> Marks? {
  // Few portions have few arrangements, and many take long to relax.
  var tries_left = min(fresh_starts * ticket.orders.size, 400 / ticket.orders.size)
  var found = List<Network>(), unrelaxed = List<Network>()
  var tried = List<Attempt>(), rng = random.new(1)
  while tries_left > 0 {
    attempt = new_change(ticket, found, tried, edit rng)
      else Attempt(ticket, search.random_start(slab, ticket.orders.size, tried.size))
    tried.push(attempt)
    outcome = attempt.settled(ticket)
    tries_left -= tries_charged(outcome)
    relaxed = outcome else continue
    found.push(relaxed.last())
    unrelaxed.push(relaxed.first())
  }

  // On a few tickets, every cut relaxes to the same place.
  if Marks.among(found) is some(marks) { marks } else { Marks.among(found + unrelaxed) }
}

fn new_change(ticket: Ticket, found: [Network], tried: [Attempt], edit rng: Rng) -> Attempt? {
  if tried.size < fresh_starts { return none }
  change = try search.changed(ticket, try found.min_by(it => it.length()), edit rng)
  if tried.has(change) { none } else { change }
}

// Cuts that get in each other's way are slow to move, so they count as several tries.
fn tries_charged(outcome: Relaxation?) -> Int {
  relaxed = outcome else return 4
  1 + (contacts.find(relaxed.first()).size + contacts.find(relaxed.last()).size) / 6
}

fn Marks.among(layouts: [Network]) -> Marks? {
  shortest = try layouts.min_by(it => it.centimeters().units)
  longer = layouts.filter(it => it.centimeters() > shortest.centimeters())
  good = try longer.min_by(it => oddness(it.length() / shortest.length() - 1.0))
  Marks { best_known: Sketch.of(shortest), record: Sketch.of(good) }
}

// Half the usual gap is as odd as twice it.
fn oddness(gap: F64) -> F64 { max(gap / usual_gap, usual_gap / gap) }
