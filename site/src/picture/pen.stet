// A canvas that's drawn on in the board's centimeters.
import browser
import math { tau }
import ../geometry/point { Point }
import ./frame

// `pixel` is the size of one of the page's pixels, for marks that don't grow with the board.
pub data Pen { context: CanvasRenderingContext2D, pixel: F64 }

// Wipes the canvas, and gives it as many pixels as it covers on the screen.
pub fn Pen.start(canvas: HTMLCanvasElement, width: F64) -> Pen? {
  scale = width * window.device_pixel_ratio / frame.width
  across = (frame.width * scale).round().to_int_clamped(1, 8192)
  if canvas.width != across {
    canvas.width = across
    canvas.height = (frame.height * scale).round().to_int_clamped(1, 8192)
  }

  context = try canvas.get_context("2d")
  context.set_transform(scale, 0, 0, -scale, frame.width * scale / 2.0, frame.height * scale / 2.0)
  context.clear_rect(-frame.width, -frame.height, 2.0 * frame.width, 2.0 * frame.height)
  context.line_cap = :round
  context.line_join = :round
  Pen { context, pixel: frame.width / width }
}

fn Pen.follow(self, points: [Point], offset: Point) {
  @context.begin_path()
  for point in points { @context.line_to(point.x + offset.x, point.y + offset.y) }
}

pub fn Pen.stroke(self, points: [Point], color: Str, width: F64, offset: Point = Point {}) {
  @follow(points, offset)
  @context.stroke_style = color
  @context.line_width = width
  @context.stroke()
}

pub fn Pen.dash(self, points: [Point], color: Str, width: F64) {
  @context.set_line_dash([width * 2.0, width * 3.0])
  @stroke(points, color, width)
  @context.set_line_dash([])
}

pub fn Pen.fill(self, polygon: [Point], color: Str, offset: Point = Point {}) {
  @follow(polygon, offset)
  @context.fill_style = color
  @context.fill()
}

pub fn Pen.dot(self, center: Point, radius: F64, color: Str) {
  @context.begin_path()
  @context.arc(center.x, center.y, radius, 0, tau)
  @context.fill_style = color
  @context.fill()
}

// Keeps whatever `draw` draws within the polygon.
pub fn Pen.inside(self, polygon: [Point], draw: fn()) {
  @context.save()
  @follow(polygon, Point {})
  @context.clip()
  draw()
  @context.restore()
}
