// What a customer has ordered, and what it takes to fill the order. The slab is evenly thick, so a
// portion's area is stated as its weight.
import ./matching { Matching }

// The shop's scale reads to a tenth of a gram.
pub type Grams = Decimal(1)

pub fn in_grams(weight: Grams) -> F64 { F64(weight.units) / 10.0 }

pub data Ticket { orders: List<Grams>, margin: Grams }

pub fn Ticket.total(self) -> Grams { Grams.units(@orders.sum(order => order.units)) }

pub fn Ticket.accepts(self, order: Int, weight: Grams) -> Bool {
  require 0 <= order < @orders.size

  @orders[order] - @margin <= weight <= @orders[order] + @margin
}

pub fn Ticket.is_filled_by(self, weights: [Grams], matching: Matching) -> Bool {
  claim result
    == (weights.size == @orders.size
      and matching.order_of.size == @orders.size
      and every portion, order in matching.order_of {
        (weights[portion].units - @orders[order].units).abs() <= @margin.units
      })

  // Nobody goes home with nothing, or with less than the margin allows.
  claim if result {
    every order in 0..@orders.size {
      weights[matching.portion_for(order)].units >= @orders[order].units - @margin.units
    }
  }

  if weights.size != @orders.size or matching.order_of.size != @orders.size { return false }
  for portion, order in matching.order_of {
    if not @accepts(order, weights[portion]) { return false }
  }

  true
}

// Gives the lightest portion to the smallest order, and so on up. If any matching fills the ticket,
// this one does.
pub fn Ticket.match_by_size(self, weights: [Grams]) -> Matching {
  require weights.size == @orders.size

  var matching = Matching(weights.size)
  orders = lightest_first(@orders)
  for rank, portion in lightest_first(weights) {
    matching.trade(portion, matching.portion_for(orders[rank]))
  }

  matching
}

fn lightest_first(weights: [Grams]) -> List<Int> {
  List.filled_by(weights.size, index => index).sorted_by(index => weights[index].units)
}
