// What stays still during a job: the wooden board, its dusting of starch, and the side of the slab.
import math { tau }
import random { Rng }
import ../geometry/point { Point }
import ../geometry/slab { Slab }
import ./frame
import ./pen { Pen }

pub fn paint(pen: Pen, slab: Slab) {
  var rng = random.new(8)
  paint_grain(pen, edit rng)
  paint_starch(pen, slab, edit rng)
  paint_side(pen, slab.trace())
}

// The wood's own color comes from the style sheet.
fn paint_grain(pen: Pen, edit rng: Rng) {
  for _ in 0..150 {
    level = (rng.float() - 0.5) * (frame.height + 3.0)
    line = List.filled_by(41, step => {
      x = (F64(step) / 40.0 - 0.5) * frame.width
      Point(x, level + 0.6 * (x / 7.0 + level / 5.0).sin() + 0.12 * (x / 1.9 - level / 2.0).sin())
    })

    tone = if rng.chance(0.6) { "74 38 12" } else { "255 220 165" }
    pen.stroke(line, "rgb({tone} / {0.03 + rng.float() * 0.09})", 0.03 + rng.float().powi(4) * 0.6)
  }
}

fn paint_starch(pen: Pen, slab: Slab, edit rng: Rng) {
  rim = slab.trace()
  for layer in 1..=16 {
    pen.stroke(rim, "rgb(255 250 240 / 0.016)", F64(layer) * 0.3)
  }

  for _ in 0..1800 {
    place = slab.rim_point(rng.float() * tau) + Point(rng.normal(), rng.normal() - 0.4)
    pen.dot(place, 0.015 + rng.float().powi(5) * 0.06, "rgb(255 252 245 / {rng.float() * 0.7})")
  }
}

fn paint_side(pen: Pen, rim: [Point]) {
  for layer in 1..=12 {
    pen.stroke(rim, "rgb(50 22 5 / 0.055)", F64(layer) * 0.1, offset: Point(0.12, -0.7))
  }

  for layer in reverse 0..=10 {
    depth = F64(layer) / 10.0
    pen.fill(rim, "hsl(33 32% {81.0 - 12.0 * depth * depth}%)", offset: Point(0.0, -0.6 * depth))
  }
}
