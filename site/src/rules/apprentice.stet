// The apprentice tries a new ticket, to set its two lengths. He counts his tries and not the time,
// and always draws the same random numbers, so he finds the same layouts on every device.
import json { Json }
import random { Rng }
import ../geometry/slab { Slab }
import ./network { Network }
import ./notebook { Sketch }
import ./search { Attempt }
import ./ticket { Ticket }

// After this many tries from an uncut slab, he works on his shortest layout.
const fresh_starts = 15

// Most of the shop's own records are about this much longer than the best known.
const usual_gap = 0.03

// The layouts whose lengths are there to be beaten.
pub data Marks { best_known: Sketch, record: Sketch }
pub Marks is Json

// This is none if he can't find two layouts of different lengths.
export fn try_out(slab: Slab, ticket: Ticket) -> Marks? { marks_for(slab, ticket.sorted()) }

pub proof fn the_same_ticket_gets_the_same_marks(slab: Slab, first: Ticket, second: Ticket) {
  claim if first.margin == second.margin
      and is_permutation(first.orders, second.orders)
      and try_out(slab, first) returns found
      and try_out(slab, second) returns found_again {
    identical(found, found_again)
  }
}

fn marks_for(slab: Slab, ticket: Ticket) -> Marks? {
  // Few portions have few arrangements, and many take long to relax.
  tries = min(fresh_starts * ticket.orders.size, 320 / ticket.orders.size)
  var found = List<Network>(), unrelaxed = List<Network>(), rng = random.new(1)
  for turn in 0..tries {
    change = if turn < fresh_starts { none } else { change_to_shortest(ticket, found, edit rng) }
    attempt = change else Attempt(ticket, search.hacked(slab, ticket.orders.size, turn))
    relaxed = attempt.settled(ticket) else continue
    found.push(relaxed.last())
    unrelaxed.push(relaxed.first())
  }

  // On a few tickets, every cut relaxes to the same place.
  if Marks.among(found) is some(marks) { marks } else { Marks.among(found + unrelaxed) }
}

fn change_to_shortest(ticket: Ticket, found: [Network], edit rng: Rng) -> Attempt? {
  search.changed(ticket, try found.min_by(it => it.length()), edit rng)
}

fn Marks.among(layouts: [Network]) -> Marks? {
  shortest = try layouts.min_by(it => it.centimeters().units)
  longer = layouts.filter(it => it.centimeters() > shortest.centimeters())
  good = try longer.min_by(it => oddness(it.length() / shortest.length() - 1.0))
  Marks { best_known: Sketch.of(shortest), record: Sketch.of(good) }
}

// Half the usual gap is as odd as twice it.
fn oddness(gap: F64) -> F64 { max(gap / usual_gap, usual_gap / gap) }
