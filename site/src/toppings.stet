// Each order on a ticket has its own topping, which gives its portion a name and a color.
import ./rules/menu
import ./rules/slip

pub table Topping | label: Str | color: Literal {
  sakura          | "Sakura"   | "#f7c1cd"
  matcha          | "Matcha"   | "#bdd494"
  yuzu            | "Yuzu"     | "#f9e48e"
  ube             | "Ube"      | "#cdb8e8"
  ramune          | "Ramune"   | "#addde6"
  kinako          | "Kinako"   | "#ecc592"
  azuki           | "Azuki"    | "#d99d9a"
  sesame          | "Sesame"   | "#c2c1c0"
}

pub fn topping_of(order: Int) -> Topping { Topping.all[order] }

expect menu.jobs.all(job => job.ticket.orders.size <= Topping.all.size)
expect slip.max_orders <= Topping.all.size
