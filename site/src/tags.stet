// The label on each portion. They lie over the canvas, which hears the pointer through them.
import ./hands
import ./picture/frame
import ./rules/gesture { tag_position }
import ./rules/ticket { Grams }
import ./shop
import ./toppings { topping_of }

pub view Tags() {
  for portion, weight in shop.weights key portion {
    carried_to = if hands.drag is some(drag) and drag.is_drag and drag.hold == :tag(portion) {
      some(drag.stroke.to)
    } else {
      none
    }
    place = carried_to else tag_position(shop.shown, portion)
    <div
      class="tag"
      class.carried={carried_to is not none}
      class.chosen={hands.chosen == :tag(portion)}
      style.left="{frame.percent_across(place)}%"
      style.top="{frame.percent_down(place)}%"
    >
      if shop.current.order_of(portion) is some(order) {
        <Reading order={order} weight={weight}/>
      } else {
        <b>"{weight} g"</b>
      }
    </div>
  }
}

view Reading(order: Int, weight: Grams) {
  excess = weight - shop.job.ticket.orders[order]

  <span>{topping_of(order).label}</span>
  if shop.job.ticket.accepts(order, weight) {
    <b class="right">"✓ {weight} g"</b>
  } else if excess > 0.0 {
    <b class="wrong">"{excess} g over"</b>
  } else {
    <b class="wrong">"{excess.abs()} g short"</b>
  }
}
