// What a customer has ordered, and what it takes to fill the order. The slab is evenly thick, so a
// portion's area is stated as its weight.
import ./matching { Matching }

// The shop's scale reads to a tenth of a gram.
pub type Grams = Decimal(1)

pub fn in_grams(weight: Grams) -> F64 { F64(weight.units) / 10.0 }

pub data Ticket { orders: List<Grams>, margin: Grams }

pub fn Ticket.total(self) -> Grams { Grams.units(@orders.sum(order => order.units)) }

// The same ticket, with its orders from the smallest to the largest.
pub fn Ticket.sorted(self) -> Ticket {
  Ticket { ..self, orders: @orders.sorted_by(order => order.units) }
}

pub fn Ticket.accepts(self, order: Int, weight: Grams) -> Bool {
  require 0 <= order < @orders.size

  @orders[order] - @margin <= weight <= @orders[order] + @margin
}

// There's a portion for each order, and each is within the margin of the one that it's matched to.
pub spec fn Ticket.is_met(self, weights: [Grams], matching: Matching) -> Bool {
  weights.size == @orders.size
    and matching.order_of.size == @orders.size
    and every portion, order in matching.order_of {
      (weights[portion].units - @orders[order].units).abs() <= @margin.units
    }
}

pub spec fn Ticket.can_be_met(self, weights: [Grams]) -> Bool {
  any matching: Matching { @is_met(weights, matching) }
}

pub fn Ticket.is_filled_by(self, weights: [Grams], matching: Matching) -> Bool {
  claim result == @is_met(weights, matching)

  // Nobody goes home with nothing, or with less than the margin allows.
  claim if result {
    every order in 0..@orders.size {
      weights[matching.portion_for(order)].units >= @orders[order].units - @margin.units
    }
  }

  if weights.size != @orders.size or matching.order_of.size != @orders.size { return false }
  for portion, order in matching.order_of {
    if not @accepts(order, weights[portion]) { return false }
  }

  true
}

// Gives the lightest portion to the smallest order, and so on up.
pub fn Ticket.match_by_size(self, weights: [Grams]) -> Matching {
  require weights.size == @orders.size
  claim result.order_of.size == @orders.size
  claim @is_met(weights, result) == @can_be_met(weights)

  var matching = Matching(weights.size)
  (portions, orders) = (lightest_first(weights), lightest_first(@orders))
  for rank, portion in portions {
    invariant every done in 0..rank { matching.order_of[portions[done]] == orders[done] }

    matching.trade(portion, matching.portion_for(orders[rank]))
  }

  prove every other: Matching {
    if @is_met(weights, other) { @is_met(weights, matching) }
  } by {
    prove every rank in 0..weights.size {
      (weights[portions[rank]].units - @orders[orders[rank]].units).abs() <= @margin.units
    } by {
      equal_ranks_fit(self, weights, other, portions, orders, rank)
    }
  }

  matching
}

// The list has each of the weights' numbers once, from the lightest to the heaviest.
spec fn is_ranking(ranked: [Int], weights: [Grams]) -> Bool {
  ranked.size == weights.size
    and (every index in ranked { 0 <= index < weights.size })
    and (every index in 0..weights.size { ranked.has(index) })
    and every later in 0..ranked.size {
      every earlier in 0..later {
        ranked[earlier] != ranked[later]
          and weights[ranked[earlier]].units <= weights[ranked[later]].units
      }
    }
}

fn lightest_first(weights: [Grams]) -> List<Int> {
  claim is_ranking(result, weights)

  List.filled_by(weights.size, index => index).sorted_by(index => weights[index].units)
}

// If some matching meets the ticket, the portion of each rank fits the order of that rank.
proof fn equal_ranks_fit(
  ticket: Ticket,
  weights: [Grams],
  met: Matching,
  portions: [Int],
  orders: [Int],
  rank: Int,
) {
  require ticket.is_met(weights, met), 0 <= rank < weights.size
  require is_ranking(portions, weights), is_ranking(orders, ticket.orders)

  spec excess = weights[portions[rank]].units - ticket.orders[orders[rank]].units
  claim excess.abs() <= ticket.margin.units

  // If it were too heavy, it and all the heavier ones would need larger orders, and there's one too
  // few.
  if excess > ticket.margin.units {
    prove every at in rank..portions.size {
      orders[rank + 1..].has(met.order_of[portions[at]])
    } by {
      prove orders.has(met.order_of[portions[at]])
      prove ticket.orders[met.order_of[portions[at]]].units > ticket.orders[orders[rank]].units
    }

    pigeonhole(portions[rank..], portion => met.order_of[portion], orders[rank + 1..])
  }

  // If it were too light, the same would go for the smaller orders.
  if excess < -ticket.margin.units {
    prove every at in 0..=rank { orders[..rank].has(met.order_of[portions[at]]) } by {
      prove orders.has(met.order_of[portions[at]])
      prove ticket.orders[met.order_of[portions[at]]].units < ticket.orders[orders[rank]].units
    }

    pigeonhole(portions[..rank + 1], portion => met.order_of[portion], orders[..rank])
  }
}
