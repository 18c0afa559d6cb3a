// The top of the mochi, shaded so that each portion looks soft and plump.
import random
import ../geometry/point { Point }
import ../geometry/slab { Slab }
import ./frame
import ./pen { Pen }

pub const plain = "#faf4e8"

// The light comes from the upper left, so shifting an outline this way leaves it lying along the
// portion's shaded side.
const toward_light = Point(-0.22, 0.3)

pub fn paint_portion(pen: Pen, outline: [Point], color: Str) {
  pen.fill(outline, color)
  pen.inside(outline, () => {
    for layer in 1..=8 {
      width = F64(layer) * 0.19
      pen.stroke(outline, "rgb(255 255 255 / 0.06)", width, offset: -toward_light * width * 1.6)
      pen.stroke(outline, "rgb(105 60 35 / 0.028)", width, offset: toward_light * width)
    }
  })
}

pub fn paint_dusting(pen: Pen, slab: Slab) {
  var rng = random.new(3)
  for _ in 0..700 {
    place = Point((rng.float() - 0.5) * frame.width, (rng.float() - 0.5) * frame.height)
    radius = 0.02 + rng.float().powi(3) * 0.05
    if slab.contains(place) { pen.dot(place, radius, "rgb(255 255 255 / 0.55)") }
  }
}
