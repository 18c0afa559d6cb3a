// The cutting board. It's three canvases, so that the still one isn't painted for every move, and
// no tag can cover a handle.
import browser
import ./arrows
import ./geometry/path
import ./geometry/point { Point }
import ./hands
import ./picture/backdrop
import ./picture/frame
import ./picture/mochi
import ./picture/pen { Pen }
import ./picture/scene { Scene }
import ./rules/gesture { Hold }
import ./rules/shaping { Handle }
import ./shop
import ./stamp { Stamp }
import ./tags { Tags }
import ./toppings { topping_of }

// The board's width, in the page's pixels.
var width = 0.0

var hover: Point? = none

live hold: Hold? = if hands.drag is some(drag) {
  drag.hold
} else {
  @hover.map(at => gesture.hold_at(hands.bench_showing(), at, reach(false)))
}

// A handle that's offered is drawn near the pointer.
tested claim if hands.drag is none and @hover is some(at) and handle_of(@hold) is some(handle) {
  match handle {
    :junction(index) => shop.shown.position(index).distance_to(at) <= 1.5 * reach(false)
    :cut(index) =>
      path.distance(shop.shown.arc(shop.shown.cuts[index]).trace(), at) <= 1.5 * reach(false)
  }
}

live picture = Scene {
  network: shop.shown,
  colors: List.filled_by(shop.shown.portion_count(), color_of),
  before: shop.current.relaxed?.first(),
  has_guide: shop.job_number == 0
    and shop.shown.cuts.is_empty()
    and not shop.can_undo
    and hands.drag is none,
  highlighted: [hands.chosen, @hold].filter_map(handle_of),
  stroke: if hands.drag is some(drag) and drag.hold == :knife and drag.is_drag {
    drag.stroke
  } else {
    none
  },
}

fn handle_of(held: Hold?) -> Handle? {
  if held is some(:handle(handle)) { handle } else { none }
}

fn color_of(portion: Size) -> Text {
  order = shop.current.order_of(portion) else return mochi.plain
  "{topping_of(order).color}"
}

// How far a press may miss by, in centimeters.
fn reach(is_finger: Bool) -> F64 {
  (if is_finger { 20.0 } else { 12.0 }) * frame.width / max(@width, 1.0)
}

fn point_of(event: PointerEvent) -> Point { frame.point_at(event.x, event.y, event.width) }

fn press(event: PointerEvent) {
  if event.button == 0 {
    hands.press(:pointer(event.id), point_of(event), reach(event.touch))
  }
}

fn move(event: PointerEvent) {
  @hover = if event.touch { none } else { point_of(event) }
  hands.move(:pointer(event.id), point_of(event))
}

fn watch_width(element: HTMLElement) {
  ResizeObserver(_ => @width = element.get_bounding_client_rect().width).observe(element)
}

pub view Board() {
  task paint_backdrop {
    run while @width > 0.0
    restart on @width, shop.job.id

    canvas = document.element("canvas#backdrop")
    if Pen.start(canvas, @width) is some(ready) { backdrop.paint(ready, shop.job.slab) }
  }

  task paint_mochi {
    run while @width > 0.0
    restart on @width, @picture

    canvas = document.element("canvas#mochi")
    if Pen.start(canvas, @width) is some(ready) { @picture.paint(ready) }
    overlay = document.element("canvas#overlay")
    if Pen.start(overlay, @width) is some(ready) { @picture.paint_overlay(ready) }
  }

  <div class="board" on.mount={watch_width(element)}>
    <canvas id="backdrop" aria-hidden="true"></canvas>
    <canvas
      id="mochi"
      role="application"
      tabindex="0"
      aria-label="The slab of mochi. Press H to halve a portion, period to choose a handle, and the arrows to move it."
      class.can-grab={@hold is some(:handle(_) | :tag(_))}
      on.pointerdown={press(event)}
      on.pointermove={move(event)}
      on.pointerup={hands.release(:pointer(event.id))}
      on.pointercancel={hands.cancel(:pointer(event.id))}
      on.pointerleave={@hover = none}
      on.keydown={arrows.press(event)}
      on.keyup={arrows.release(event)}
      on.blur={hands.cancel(:keyboard)}
    ></canvas>
    <p class="sr-only" aria-live="polite">
      if hands.chosen is some(chosen) { {arrows.describe(chosen)} }
    </p>
    <Tags/>
    <Stamp/>
    <canvas id="overlay" aria-hidden="true"></canvas>
  </div>
}
