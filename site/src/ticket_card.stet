// The paper ticket, which lists the orders.
import ./rules/ticket { in_grams }
import ./shop
import ./toppings { topping_of }

pub view TicketCard() {
  <section class="ticket paper" aria-label="Ticket">
    <p class="eyebrow">"Ticket {shop.job_number + 1}"</p>
    <h2>{shop.job.title}</h2>
    <p class="story">{shop.job.story}</p>
    <ul>
      for order, grams in shop.job.ticket.orders key order {
        <li>
          <span class="swatch" style.background-color={topping_of(order).color}></span>
          <span class="order">"{topping_of(order).label} " <b>"{in_grams(grams)} g"</b></span>
        </li>
      }
    </ul>
    <p class="margin">"Each may be up to {in_grams(shop.job.ticket.margin)} g over or under."</p>
  </section>
}
