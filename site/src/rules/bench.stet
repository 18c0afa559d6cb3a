// The work on one job: the cuts so far, which portion is for which order, and how they relaxed.
import ../geometry/point { Point }
import ../geometry/slab { Slab }
import ./chords { Stroke }
import ./film
import ./knife
import ./matching { Matching }
import ./network { Cut, Network, rounding_keeps_order }
import ./rearranging
import ./relaxation { Relaxation, fills }
import ./shaping { Handle }
import ./soundness { is_sound }
import ./ticket { Grams, Ticket }

pub type Bench {
  pub readonly ticket: Ticket,
  pub readonly network: Network,
  pub readonly matching: Matching,
  // The player has traded orders since a portion was last added or removed.
  pub readonly is_named_by_hand: Bool = false,
  pub readonly relaxed: Frozen<Relaxation>? = none,
}
  claim is_sound(@network)
  // There are never more portions than were ordered.
  claim @network.portion_count() <= @ticket.orders.size
  claim @matching.order_of.size == @ticket.orders.size
  // A result is never left over from before the cuts were changed.
  claim if @relaxed is some(relaxed) {
    identical(relaxed.last(), @network)
      and identical(relaxed.ticket, @ticket)
      and identical(relaxed.matching, @matching)
  }

// If any way of dealing out the orders would fill the ticket, the bench's own does.
pub spec fn Bench.is_well_matched(self) -> Bool {
  @ticket.is_met(@weights(), @matching) == @ticket.can_be_met(@weights())
}

// Names that the player gave stay where they are, however many changes follow. Otherwise the bench
// finds a naming that fills the ticket, if there is one.
pub spec fn Bench.is_fairly_named_after(self, before: Bench) -> Bool {
  @is_named_by_hand == before.is_named_by_hand
    and if @is_named_by_hand { identical(@matching, before.matching) } else { @is_well_matched() }
}

// It's the same ticket, to be cut from the same slab.
pub spec fn Bench.has_job_of(self, other: Bench) -> Bool {
  identical(@ticket, other.ticket) and identical(@network.slab, other.network.slab)
}

pub fn Bench.new(take ticket: Ticket, take network: Network) -> Bench {
  require is_sound(network)
  proved require network.portion_count() <= ticket.orders.size
  claim identical(result.ticket, old ticket) and identical(result.network, old network)
  claim result.is_well_matched() and not result.is_named_by_hand and result.relaxed is none

  weights = network.weights(ticket.total())
  matching = if weights.size == ticket.orders.size {
    ticket.match_by_size(weights)
  } else {
    Matching(ticket.orders.size)
  }

  Bench { ticket, network, matching }
}

pub fn Bench.uncut(take ticket: Ticket, take slab: Slab) -> Bench {
  require not ticket.orders.is_empty()

  Bench(ticket, Network { slab })
}

// Portions are given their orders only once there are enough of them.
pub fn Bench.has_every_portion(self) -> Bool { @network.portion_count() == @ticket.orders.size }

pub fn Bench.order_of(self, portion: Int) -> Int? {
  if @has_every_portion() { @matching.order_of[portion] } else { none }
}

pub fn Bench.weights(self) -> List<Grams> { @network.weights(@ticket.total()) }

pub fn Bench.is_filled(self) -> Bool {
  claim result == fills(@network, @ticket, @matching)

  @ticket.is_filled_by(@weights(), @matching)
}

pub fn Bench.count_right(self) -> Int {
  var count = 0
  for portion, weight in @weights() {
    if @order_of(portion) is some(order) and @ticket.accepts(order, weight) { count += 1 }
  }

  count
}

// The same portions in another shape. They keep their orders, unless it takes only a trade of
// orders to fill the ticket, and the player hasn't named them.
pub fn Bench.reshaped(self, take network: Network) -> Bench {
  require network.slab.is_same_as(@network.slab), network.portion_count() <= @ticket.orders.size
  claim identical(result.ticket, @ticket) and identical(result.network, old network)
  claim result.is_fairly_named_after(self) and result.relaxed is none
  claim identical(result.matching, @matching)
    or (result.is_filled() and not @ticket.is_met(result.weights(), @matching))

  by_size = Bench(@ticket, network)
  kept = Bench { ..by_size, matching: @matching, is_named_by_hand: @is_named_by_hand }
  if not @is_named_by_hand and by_size.is_filled() and not kept.is_filled() {
    by_size
  } else {
    kept
  }
}

// The same cuts, weighed against another margin.
pub fn Bench.with_margin(self, margin: Grams) -> Bench {
  claim identical(result.ticket, Ticket { ..@ticket, margin })
  claim identical(result.network, @network)
  claim result.is_fairly_named_after(self) and result.relaxed is none

  Bench { ..self, ticket: Ticket { ..@ticket, margin }, relaxed: none }.reshaped(@network)
}

// The network with each portion numbered as its order is, so that it can be saved by itself.
pub fn Bench.numbered_by_order(self) -> Network {
  require @has_every_portion()
  claim identical(result.slab, @network.slab) and identical(result.junctions, @network.junctions)
  claim result.cuts.size == @network.cuts.size
  claim every index, cut in @network.cuts {
    identical(result.cuts[index], Cut {
      ..cut,
      left: @matching.order_of[cut.left],
      right: @matching.order_of[cut.right],
    })
  }

  orders = @matching.order_of
  cuts = @network.cuts.map(cut => Cut { ..cut, left: orders[cut.left], right: orders[cut.right] })
  Network { ..@network, cuts }
}

// Each portion gets the order that it's numbered as, unless only other orders would fill the
// ticket, and the player didn't name them.
pub fn Bench.restored(
  take ticket: Ticket,
  take saved: Network,
  is_named_by_hand: Bool = false,
) -> Bench {
  claim identical(result.ticket, old ticket) and identical(result.network, old saved)
  claim result.is_named_by_hand == is_named_by_hand
  claim is_named_by_hand or result.is_well_matched()
  claim if is_named_by_hand
      or result.ticket.is_met(result.weights(), Matching(result.ticket.orders.size)) {
    every portion, order in result.matching.order_of { order == portion }
  }

  Bench { ..Bench.uncut(ticket, saved.slab), is_named_by_hand }.reshaped(saved)
}

pub fn Bench.pulled(self, handle: Handle, target: Point) -> Bench {
  claim result.has_job_of(self) and result.is_fairly_named_after(self)
  claim result.network.portion_count() == @network.portion_count()
  claim result.network.neighbors() == @network.neighbors()

  @reshaped(shaping.pull(@network, handle, target))
}

pub fn Bench.traded(self, first: Int, second: Int) -> Bench {
  claim identical(result.ticket, @ticket) and identical(result.network, @network)
  claim result.matching.order_of[first] == @matching.order_of[second]
    and result.matching.order_of[second] == @matching.order_of[first]
  claim every other, order in @matching.order_of {
    other == first or other == second or result.matching.order_of[other] == order
  }

  claim result.is_named_by_hand

  var matching = @matching
  matching.trade(first, second)
  Bench { ..self, matching, is_named_by_hand: true, relaxed: none }
}

// These four are none if they'd change nothing.
pub fn Bench.sliced(self, stroke: Stroke) -> Bench? {
  claim if result is some(changed) { changed.has_job_of(self) and changed.is_well_matched() }

  sliced = knife.slice(@network, stroke, @ticket.orders.size)
  if sliced == @network { none } else { Bench(@ticket, sliced) }
}

pub fn Bench.halved(self) -> Bench? {
  claim if result is some(changed) {
    changed.has_job_of(self)
      and changed.is_well_matched()
      and changed.network.portion_count() == @network.portion_count() + 1
  }

  if @has_every_portion() { return none }
  Bench(@ticket, try knife.halve_largest(@network))
}

pub fn Bench.without(self, cut: Int) -> Bench? {
  claim if result is some(changed) {
    changed.has_job_of(self)
      and changed.is_well_matched()
      and changed.network.portion_count() == @network.portion_count() - 1
  }

  Bench(@ticket, try rearranging.remove(@network, cut))
}

pub fn Bench.flipped(self, cut: Int) -> Bench? {
  claim if result is some(changed) {
    changed.has_job_of(self)
      and changed.is_fairly_named_after(self)
      and changed.network.portion_count() == @network.portion_count()
  }

  @reshaped(try rearranging.flip(@network, cut))
}

// Relaxes the cuts if they fill the ticket.
pub fn Bench.settled(self) -> Bench {
  claim (result.relaxed is not none) == fills(@network, @ticket, @matching)
  claim identical(result.ticket, @ticket) and identical(result.matching, @matching)
  claim result.is_named_by_hand == @is_named_by_hand
  claim identical(result.network.slab, @network.slab)
  claim result.network.neighbors() == @network.neighbors()
  claim if result.relaxed is some(relaxed) {
    identical(relaxed.steps[0], @network)
      and identical(relaxed.steps[relaxed.steps.size - 1], result.network)
      and fills(result.network, @ticket, @matching)
  } else {
    identical(result, self)
  }

  // Letting go never costs the player anything.
  claim identical(result.network, @network) or result.network.length() < @network.length()
  claim if result.network.centimeters() returns score and @network.centimeters() returns own {
    score <= own
  }

  relaxed = film.relax(@network, @ticket, @matching) else return self
  proof rounding_keeps_order(relaxed.last().length(), @network.length())
  Bench { ..self, network: relaxed.last(), relaxed: Frozen.of(relaxed) }
}
