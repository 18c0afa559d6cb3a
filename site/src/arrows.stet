// Playing without a pointer. Holding an arrow key is a drag, and letting it go is the release.
import ./geometry/point { Point }
import ./hands
import ./rules/gesture { Hold }
import ./rules/network { Cut }
import ./shop
import ./toppings { topping_of }

fn direction(key: Str) -> Point? {
  match key {
    "ArrowLeft" => Point(-1.0, 0.0)
    "ArrowRight" => Point(1.0, 0.0)
    "ArrowUp" => Point(0.0, 1.0)
    "ArrowDown" => Point(0.0, -1.0)
    else => none
  }
}

pub fn press(event: KeyEvent) {
  toward = direction(event.key) else return
  event.prevent_default()
  if hands.chosen is none {
    hands.choose_next(1)
  } else {
    hands.nudge(toward * (if event.shift { 1.0 } else { 0.2 }))
  }
}

pub fn release(event: KeyEvent) {
  if direction(event.key) is not none { hands.release(:keyboard) }
}

// What a screen reader says for the thing that's chosen.
pub fn describe(hold: Hold) -> Text {
  match hold {
    :knife => "The knife"
    :tag(portion) => "The name of {name_of(portion)}"
    :handle(:cut(index)) => "The cut {between(shop.shown.cuts[index])}"
    :handle(:junction(index)) => match shop.shown.spokes(index) {
      [cut] => "An end of the cut {between(cut)}"
      spokes => "The junction of {spokes.map(cut => name_of(cut.left)).join(", ")}"
    }
  }
}

fn between(cut: Cut) -> Text { "between {name_of(cut.left)} and {name_of(cut.right)}" }

fn name_of(portion: Int) -> Text {
  shop.current.order_of(portion).map(order => "{topping_of(order).label}")
    else "portion {portion + 1}"
}
