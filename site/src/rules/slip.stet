// A ticket as someone wrote it down, which may come from the form, a link or a save.
import json { Json }
import unicode
import ../geometry/slab { Slab }
import ./menu { Job }
import ./ticket { Grams, Ticket }

pub const min_orders = 2
pub const max_orders = 8
pub const min_margin = 2
pub const max_margin = 10

// A slab is numbered as the shop's ticket that has it, from 1. The weights are in whole grams.
pub data Slip { title: Text, slab_number: Int, orders: List<Int>, margin: Int }
pub Slip is Json

pub table Flaw | rule: Str {
  title        | "A title needs 1 to 30 characters, and can't be just spaces."
  order_count  | "A ticket needs two to eight orders."
  order        | "An order is 30 to 300 whole grams."
  margin       | "The margin is 2 to 10 whole grams."
  slab         | "The slab has to be one of the shop's eight."
}

// Characters are counted as a reader would. One can carry any number of accents, so a link could
// fill the browser's storage with it, if the bytes had no limit.
pub fn is_title(text: Str) -> Bool {
  text.size <= 2000 and unicode.grapheme_count(text) <= 30 and not is_invisible(text)
}

fn is_invisible(text: Str) -> Bool {
  unicode.trim_where(text, it => it.is_space() or unicode.is_default_ignorable(it)).is_empty()
}

pub fn is_order(grams: Int) -> Bool { 30 <= grams <= 300 }
pub fn is_margin(grams: Int) -> Bool { min_margin <= grams <= max_margin }

pub fn Slip.flaw(self) -> Flaw? {
  claim (result is none)
    == (is_title(@title)
      and 2 <= @orders.size <= 8
      and (every order in @orders { 30 <= order <= 300 })
      and 2 <= @margin <= 10
      and 1 <= @slab_number <= 8)

  if not is_title(@title) { return :title }
  if not (min_orders <= @orders.size <= max_orders) { return :order_count }
  if not @orders.all(is_order) { return :order }
  if not is_margin(@margin) { return :margin }
  if not (1 <= @slab_number <= menu.jobs.size) { return :slab }
  none
}

// An edit. A field that was left alone is none, so that it can't undo another tab's edit.
pub data Amendment { title: Text? = none, margin: Int? = none }
  where (title.map(is_title) else true) and (margin.map(is_margin) else true)

pub fn Slip.amended(self, amendment: Amendment) -> Slip {
  claim result.slab_number == @slab_number and result.orders == @orders
  claim result.title == (amendment.title else @title)
  claim result.margin == (amendment.margin else @margin)
  claim if @flaw() is none { result.flaw() is none }

  Slip { ..self, title: amendment.title else @title, margin: amendment.margin else @margin }
}

pub fn Slip.slab(self) -> Slab { menu.jobs[@slab_number - 1].slab }

pub fn Slip.ticket(self) -> Ticket {
  Ticket { orders: @orders.map(on_the_scale), margin: on_the_scale(@margin) }
}

pub fn on_the_scale(grams: Int) -> Grams { Grams.units(grams * 10) }

pub fn Slip.of(job: Job) -> Slip {
  place = menu.jobs.find_where(it => it.slab.is_same_as(job.slab)) else panic("it's a shop's slab")
  Slip {
    title: job.title,
    slab_number: place + 1,
    orders: job.ticket.orders.map(order => order.units / 10),
    margin: job.ticket.margin.units / 10,
  }
}

// Whether they're the same ticket, whatever their titles or the orders' sequence.
pub fn Slip.is_for(self, job: Job) -> Bool {
  claim result
    == (identical(@slab(), job.slab)
      and @ticket().margin == job.ticket.margin
      and is_permutation(@ticket().orders, job.ticket.orders))

  @slab().is_same_as(job.slab) and @ticket().sorted() == job.ticket.sorted()
}
