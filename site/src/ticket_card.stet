// The paper ticket, which lists the orders and shows how near each portion is to its own.
import icons { Icon }
import ./edit_ticket { EditTicket }
import ./rules/menu
import ./rules/ticket { Grams, in_grams }
import ./shop
import ./toppings { topping_of }

pub view TicketCard() {
  var is_editing = false

  <section class="ticket paper" aria-label="Ticket">
    <p class="eyebrow">"Ticket {shop.job_number + 1}"</p>
    <h2>{shop.job.title}</h2>
    <p class="story">{shop.job.story}</p>
    <ul>
      for order, wanted in shop.job.ticket.orders key order {
        <Order order={order} wanted={wanted}/>
      }
    </ul>
    <p class="margin">"Each may be up to {in_grams(shop.job.ticket.margin)} g over or under."</p>
    if not menu.has(shop.job.id) {
      <div class="own">
        <button class="ghost small" on.click={@is_editing = true}>
          <Icon name={icons.pencil}/>"Edit this ticket"
        </button>
        <button class="ghost small" on.click={await shop.ask_to_delete(shop.job)}>
          <Icon name={icons.trash}/>"Delete this ticket"
        </button>
      </div>
    }
  </section>
  if @is_editing {
    <EditTicket job={shop.job} on.close={@is_editing = false}/>
  }
}

view Order(order: Int, wanted: Grams) {
  reading = weight_for(order)

  <li class.right={reading is some(weight) and shop.job.ticket.accepts(order, weight)}>
    <span class="swatch" style.background-color={topping_of(order).color}></span>
    <span class="order">"{topping_of(order).label} " <b>"{in_grams(wanted)} g"</b></span>
    <span class="weight">
      if reading is some(weight) { "{weight} g" } else { "–" }
    </span>
    <span class="gauge">
      if reading is some(weight) {
        <i style.left="{needle_percent(weight - wanted).round_to(1)}%"></i>
      }
    </span>
  </li>
}

fn weight_for(order: Int) -> Grams? {
  if not shop.current.has_every_portion() { return none }
  shop.weights[shop.current.matching.portion_for(order)]
}

// The margin is the middle fifth of the gauge, which the style sheet colors.
fn needle_percent(excess: Grams) -> F64 {
  (50.0 + 10.0 * in_grams(excess) / in_grams(shop.job.ticket.margin)).clamp(0.0, 100.0)
}
