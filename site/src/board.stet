// The cutting board. It's two canvases, so that the still one isn't painted for every move.
import browser
import ./picture/backdrop
import ./picture/mochi
import ./picture/pen { Pen }
import ./shop

pub view Board() {
  var width = 0.0

  fn watch_width(element: HTMLElement) {
    ResizeObserver(_ => @width = element.get_bounding_client_rect().width).observe(element)
  }

  task paint_backdrop {
    run while @width > 0.0
    restart on @width, shop.job_number

    canvas = document.element("canvas#backdrop")
    if Pen.start(canvas, @width) is some(ready) { backdrop.paint(ready, shop.job.slab) }
  }

  task paint_mochi {
    run while @width > 0.0
    restart on @width, shop.job_number

    canvas = document.element("canvas#mochi")
    ready = Pen.start(canvas, @width) else return
    mochi.paint_portion(ready, shop.job.slab.trace(), mochi.plain)
    mochi.paint_dusting(ready, shop.job.slab)
  }

  <div class="board" on.mount={watch_width(element)}>
    <canvas id="backdrop" aria-hidden="true"></canvas>
    <canvas id="mochi" role="img" aria-label="The slab of mochi"></canvas>
  </div>
}
