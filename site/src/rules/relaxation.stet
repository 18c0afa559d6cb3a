// The judge of a relaxation. The soap film only proposes layouts, and this decides which of them
// count, so the rules hold whatever the film's arithmetic does.
import ./matching { Matching }
import ./network { Network }
import ./soundness { is_sound }
import ./ticket { Ticket, in_grams }

pub fn fills(network: Network, ticket: Ticket, matching: Matching) -> Bool {
  claim result
    == (is_sound(network)
      and network.portion_count() == ticket.orders.size
      and matching.order_of.size == ticket.orders.size
      and every portion, weight in network.weights(ticket.total()) {
        (weight.units - ticket.orders[matching.order_of[portion]].units).abs()
          <= ticket.margin.units
      })

  is_sound(network) and ticket.is_filled_by(network.weights(ticket.total()), matching)
}

// The player goes by the scale, which rounds. The film is held to the areas themselves.
fn is_within_margin(network: Network, ticket: Ticket, matching: Matching) -> Bool {
  require network.portion_count() == ticket.orders.size,
    matching.order_of.size == ticket.orders.size
  spec density = in_grams(ticket.total()) / network.slab.area()
  claim result == every portion, area in network.areas() {
    (area * density - in_grams(ticket.orders[matching.order_of[portion]])).abs()
      <= in_grams(ticket.margin)
  }

  grams_per_area = in_grams(ticket.total()) / network.slab.area()
  for portion, area in network.areas() {
    excess = area * grams_per_area - in_grams(ticket.orders[matching.order_of[portion]])
    if not (excess.abs() <= in_grams(ticket.margin)) { return false }
  }

  true
}

// The player's layout, and then each shorter one that was accepted.
pub type Relaxation {
  pub readonly ticket: Ticket,
  pub readonly matching: Matching,
  pub readonly steps: List<Network>,
}
  claim @steps.size >= 1
  // Every portion is within the margin of its own order, all the way through.
  claim every step in @steps { fills(step, @ticket, @matching) }
  claim every at in 1..@steps.size { is_within_margin(@steps[at], @ticket, @matching) }
  // Weights are shares of the slab, so they only stand for the same areas if it stays the same.
  claim every step in @steps { identical(step.slab, @steps[0].slab) }
  claim every step in @steps { step.neighbors() == @steps[0].neighbors() }
  claim every at in 1..@steps.size { @steps[at].length() < @steps[at - 1].length() }
  // The player is never shown a layout that's worse than their own.
  claim every at in 1..@steps.size { @steps[at].length() < @steps[0].length() }

pub fn Relaxation.begin(network: Network, ticket: Ticket, matching: Matching) -> Relaxation? {
  claim (result is not none) == fills(network, ticket, matching)
  claim if result is some(begun) { begun.steps.size == 1 and identical(begun.steps[0], network) }

  if not fills(network, ticket, matching) { return none }
  Relaxation { ticket, matching, steps: [network] }
}

pub fn Relaxation.first(self) -> read Network { @steps[0] }
pub fn Relaxation.last(self) -> read Network { @steps[@steps.size - 1] }

// The film creeps on for a while after there's anything to see, and this leaves that out.
pub fn Relaxation.visible_steps(self) -> List<Network> {
  claim every shown in result {
    any step in @steps { identical(shown, step) }
  }

  claim result.size >= 1 and identical(result[result.size - 1], @last())
  claim if @first().length() > @last().length() + 0.001 { identical(result[0], @first()) }

  shortest = @last().length()
  @steps.filter(step => step.length() > shortest + 0.001) + [@last()]
}

// Returns whether the layout was accepted.
pub fn Relaxation.offer(edit self, layout: Network) -> Bool {
  claim result
    == (layout.length() < old @last().length()
      and identical(layout.slab, old @first().slab)
      and layout.neighbors() == old @first().neighbors()
      and fills(layout, @ticket, @matching)
      and is_within_margin(layout, @ticket, @matching))
  claim if result { identical(@last(), layout) } else { identical(self, old self) }
  claim identical(@first(), old @first())
  claim identical(@ticket, old @ticket) and identical(@matching, old @matching)

  is_acceptable = layout.length() < @last().length()
    and layout.slab.is_same_as(@last().slab)
    and layout.neighbors() == @last().neighbors()
    and fills(layout, @ticket, @matching)
    and is_within_margin(layout, @ticket, @matching)
  if is_acceptable { @steps.push(layout) }
  is_acceptable
}
