// The moves of a search for short layouts. Each is a player's move, then Even out, then the film.
// The apprentice's lengths come from these, and must never change (see apprentice.stet). So each
// move has to stay as it is, down to the order in which it draws its random numbers.
import math { pi }
import random { Rng }
import ../geometry/point { Point }
import ../geometry/slab { Slab }
import ./chords { Stroke }
import ./film
import ./matching { Matching }
import ./network { Network }
import ./plain_knife
import ./rearranging
import ./relaxation { Relaxation }
import ./ticket { Ticket }

// A slab that has been sliced at random into this many portions. The apprentice starts from these.
pub fn random_start(slab: Slab, portions: Int, seed: Int) -> Network {
  var rng = random.new(seed), network = Network { slab }
  while network.portion_count() < portions {
    middle = Point(rng.float() - 0.5, rng.float() - 0.5) * 16.0
    reach = Point.toward(rng.float() * pi) * 4.0
    stroke = Stroke { from: middle - reach, to: middle + reach }
    network = plain_knife.slice(network, stroke, portions)
  }

  network
}

// Cuts to try, and the order that each portion is meant for.
pub data Attempt { network: Network, matching: Matching }

pub fn Attempt.new(ticket: Ticket, take network: Network) -> Attempt {
  Attempt { matching: ticket.match_by_size(network.weights(ticket.total())), network }
}

// Flips a cut, makes one somewhere else, or trades two orders. It's none if the move that was drawn
// can't be made.
pub fn changed(ticket: Ticket, network: Network, edit rng: Rng) -> Attempt? {
  var attempt = Attempt(ticket, network)
  cut = rng.below(network.cuts.size)
  match rng.below(3) {
    0 => attempt.network = try rearranging.flip(network, cut)
    1 => attempt =
      Attempt(ticket, try plain_knife.halve_largest(try rearranging.remove(network, cut)))
    else => {
      ordered = attempt.matching.order_of.map(order => ticket.orders[order])
      first = rng.below(ordered.size)
      unlike = List.filled_by(ordered.size, it => it).filter(it => ordered[it] != ordered[first])
      attempt.matching.trade(first, try rng.choice(unlike))
    }
  }

  attempt
}

pub fn Attempt.settled(self, ticket: Ticket) -> Relaxation? {
  evened = try film.even_out(@network, ticket, @matching)?.last()
  film.relax(evened, ticket, @matching)
}
