// Networks on a round slab, whose measurements can be worked out by hand.
import math { pi }
import ../geometry/point { Point }
import ../geometry/slab { Slab, Wave }
import ./knife { Stroke }
import ./network { Cut, Network }

pub const disc = Slab { half_width: 10.0, half_height: 10.0 }

pub const lumpy = Slab {
  half_width: 12.0,
  half_height: 9.0,
  waves: [Wave(2, 0.25, 1.0), Wave(3, 0.3, 0.0), Wave(5, 0.15, 2.0)],
}

// Portion 0 is the top half.
pub const halves = Network {
  slab: disc,
  junctions: [:on_rim(pi), :on_rim(0.0)],
  cuts: [Cut { from: 0, to: 1, left: 0, right: 1 }],
}

// Portions 0 and 1 are the top right and top left quarters, and portion 2 is the bottom half.
pub const tee = Network {
  slab: disc,
  junctions: [:inside(Point {}), :on_rim(0.0), :on_rim(pi / 2.0), :on_rim(pi)],
  cuts: [
    Cut { from: 0, to: 1, left: 0, right: 2 },
    Cut { from: 0, to: 2, left: 1, right: 0 },
    Cut { from: 0, to: 3, left: 2, right: 1 },
  ],
}

pub fn stroke(x1: F64, y1: F64, x2: F64, y2: F64) -> Stroke {
  Stroke { from: Point(x1, y1), to: Point(x2, y2) }
}

// A saved notebook that has the best known layout for every job.
pub const best_cuts: Str = embed "best_cuts.json"
