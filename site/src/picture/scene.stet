// Everything on the board that moves: the portions, the cuts, their handles and the knife.
import ../geometry/point { Point }
import ../rules/chords { Stroke }
import ../rules/film
import ../rules/network { Network }
import ../rules/shaping { Handle }
import ./mochi
import ./pen { Pen }

const indigo = "#24365e"
const vermilion = "#d2452c"

pub data Scene {
  network: Network,
  // There's one for each portion.
  colors: List<Text>,
  // Where the cuts were before they relaxed, if they have.
  before: Network?,
  highlighted: List<Handle>,
  stroke: Stroke?,
  has_guide: Bool,
}

pub fn Scene.paint(self, pen: Pen) {
  for portion, color in @colors { mochi.paint_portion(pen, @network.outline(portion), color) }
  mochi.paint_dusting(pen, @network.slab)
  if @before is some(before) { paint_ghost(pen, before) }
  @paint_pinches(pen)
  @paint_cuts(pen)
}

// These go over the tags, which can be wider than a small portion.
pub fn Scene.paint_overlay(self, pen: Pen) {
  @paint_handles(pen)
  if @has_guide { paint_guide(pen) }
  if @stroke is some(stroke) { paint_knife(pen, stroke) }
}

fn Scene.paint_cuts(self, pen: Pen) {
  for index, cut in @network.cuts {
    trace = @network.arc(cut).trace()
    pen.stroke(trace, "rgb(95 55 25 / 0.16)", 0.32)
    if @before is none { pen.stroke(trace, "#74492a", 0.12) } else { paint_film(pen, trace) }
    if @highlighted.has(:cut(index)) { pen.stroke(trace, vermilion, 4.0 * pen.pixel) }
  }
}

fn Scene.paint_pinches(self, pen: Pen) {
  for cut in film.pinched_cuts(@network) {
    for radius in [1.3, 1.0] {
      pen.dot(@network.arc(cut).middle(), radius, "rgb(220 55 30 / 0.35)")
    }
  }
}

fn paint_ghost(pen: Pen, before: Network) {
  for cut in before.cuts {
    pen.dash(before.arc(cut).trace(), "rgb(85 50 25 / 0.4)", 1.5 * pen.pixel)
  }
}

// The colors are fixed to the board, so they shimmer along a cut as it moves.
fn paint_film(pen: Pen, trace: [Point]) {
  pen.stroke(trace, indigo, 0.26)
  for at in 1..trace.size {
    hue = trace[at].x * 31.0 + trace[at].length() * 47.0 + trace[at].y * 19.0
    pen.stroke(trace[at - 1..at + 1], "hsl({hue} 90% 82%)", 0.15)
  }
}

// A junction is a solid dot, and the middle of a cut is a hollow one.
fn Scene.paint_handles(self, pen: Pen) {
  unit = min(pen.pixel, 0.065)
  for handle in shaping.handles(@network) {
    center = handle.position(@network)
    (color, size) = if @highlighted.has(handle) { (vermilion, unit * 1.3) } else { (indigo, unit) }
    if handle is :junction(_) {
      pen.dot(center, 8.0 * size, "white")
      pen.dot(center, 6.0 * size, color)
    } else {
      pen.dot(center, 5.5 * size, color)
      pen.dot(center, 3.7 * size, "white")
    }
  }
}

// An arrow that shows a new player how to make a first stroke.
fn paint_guide(pen: Pen) {
  (from, to) = (Point(-13.2, 4.6), Point(13.2, 2.4))
  (back, width) = ((from - to).unit() * 0.7, 2.5 * pen.pixel)
  pen.dash([from, to], indigo, width)
  pen.dot(from, 0.35, indigo)
  pen.stroke(
    [to + back + back.turned_left() * 0.7, to, to + back - back.turned_left() * 0.7],
    indigo,
    width * 1.4,
  )
}

// The blade is seen from above, as a sliver of steel whose handle is at the pointer.
fn paint_knife(pen: Pen, stroke: Stroke) {
  along = (stroke.to - stroke.from).unit()
  side = along.turned_left() * 0.28
  blade = [stroke.from, stroke.to + side, stroke.to - side]
  pen.fill(blade, "rgb(40 20 0 / 0.25)", offset: Point(0.15, -0.25))
  pen.fill(blade, "#8e99a8")
  pen.fill([stroke.from, stroke.to + side, stroke.to], "#eef3f8")
  pen.stroke([stroke.to + along * 0.3, stroke.to + along * 2.6], "#3a2418", 0.75)
}
