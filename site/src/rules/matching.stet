// Which portion is meant for which order. Both are numbered from zero.

pub type Matching { pub readonly order_of: List<Int> }
  // Every portion is meant for a real order, and no two are meant for the same one.
  claim every order in @order_of { 0 <= order < @order_of.size }
  claim every a in 0..@order_of.size {
    every b in 0..@order_of.size { a == b or @order_of[a] != @order_of[b] }
  }
  // No order is forgotten.
  claim every order in 0..@order_of.size { @order_of.has(order) }

pub fn Matching.new(size: Size) -> Matching {
  claim result.order_of.size == size
  claim every portion, order in result.order_of { order == portion }

  Matching { order_of: List.filled_by(size, portion => portion) }
}

// Has two portions trade orders.
pub fn Matching.trade(edit self, a: Int, b: Int) {
  require 0 <= a < @order_of.size, 0 <= b < @order_of.size
  claim @order_of.size == old @order_of.size
  claim @order_of[a] == old @order_of[b] and @order_of[b] == old @order_of[a]
  claim every other, order in old @order_of {
    other == a or other == b or @order_of[other] == order
  }

  @order_of.swap(a, b)
}

pub fn Matching.portion_for(self, order: Int) -> Int {
  require 0 <= order < @order_of.size
  claim @order_of.get(result) == order

  @order_of.find(order) else panic("every order has a portion")
}
