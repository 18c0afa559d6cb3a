// Slabs, layouts and tickets that several test files use. The networks on the round slab have
// measurements that can be worked out by hand.
import json
import math { pi }
import ../geometry/point { Point }
import ../geometry/slab { Slab, Wave }
import ./apprentice { Marks }
import ./bench { Bench }
import ./chords { Stroke }
import ./knife
import ./menu { Job }
import ./network { Cut, Network }
import ./notebook { Notebook }
import ./rail { Rail }
import ./sketch { Sketch }
import ./slip { Slip }

pub const disc = Slab { half_width: 10.0, half_height: 10.0 }

pub const lumpy = Slab {
  half_width: 12.0,
  half_height: 9.0,
  waves: [Wave(2, 0.25, 1.0), Wave(3, 0.3, 0.0), Wave(5, 0.15, 2.0)],
}

// Portion 0 is the top half.
pub const halves = Network {
  slab: disc,
  junctions: [:on_rim(pi), :on_rim(0.0)],
  cuts: [Cut { from: 0, to: 1, left: 0, right: 1 }],
}

pub fn bowed(bow: F64) -> Network { Network { ..halves, cuts: [Cut { ..halves.cuts[0], bow }] } }

// Portions 0 and 1 are the top right and top left quarters, and portion 2 is the bottom half.
pub const tee = Network {
  slab: disc,
  junctions: [:inside(Point {}), :on_rim(0.0), :on_rim(pi / 2.0), :on_rim(pi)],
  cuts: [
    Cut { from: 0, to: 1, left: 0, right: 2 },
    Cut { from: 0, to: 2, left: 1, right: 0 },
    Cut { from: 0, to: 3, left: 2, right: 1 },
  ],
}

pub fn stroke(x1: F64, y1: F64, x2: F64, y2: F64) -> Stroke {
  Stroke { from: Point(x1, y1), to: Point(x2, y2) }
}

// A saved notebook that has the best known layout for every job.
pub const best_cuts: Str = embed "best_cuts.json"

pub fn best_layout(job: Job) -> Network {
  [layout] =
    json.decode<Notebook>(best_cuts).all_that_count(job) else panic("one layout fills the ticket")
  layout
}

pub fn big_tee_within(margin: Int) -> Slip {
  Slip { title: "Big tee", slab_number: 1, orders: [240, 240], margin }
}

// Three strokes across the first slab. Of 400 g, the upright one leaves 199.3 g on its left, and is
// 17.89 cm long. The level one halves it too, in 23.42 cm. The lopsided one leaves only 124.0 g on
// its left, and is 19.21 cm long.
pub const upright = stroke(-0.5, -12.0, -0.5, 12.0)
pub const level = stroke(-15.0, -0.2, 15.0, -0.2)
pub const lopsided = stroke(-4.0, -12.0, -4.0, 12.0)

pub fn upright_cut() -> Network { first_slab_cut_by(upright) }
pub fn level_cut() -> Network { first_slab_cut_by(level) }

fn first_slab_cut_by(made: Stroke) -> Network {
  knife.slice(Network { slab: menu.jobs[0].slab }, made, 2)
}

pub fn relaxed(slip: Slip, cuts: Network) -> Network {
  Bench(slip.ticket(), cuts).settled().network
}

pub fn straight_marks() -> Marks {
  Marks { best_known: Sketch.of(upright_cut()), record: Sketch.of(level_cut()) }
}

// "Pair 3" is for two portions of 203 g, from the first slab.
pub fn pair(number: Int) -> Slip {
  Slip { title: "Pair {number}", slab_number: 1, orders: List.filled(2, 200 + number), margin: 5 }
}

pub fn rail_of_pairs(count: Int) -> Rail {
  var pairs = Rail()
  for number in 1..=count {
    _ = pairs.hang("pair-{number}", pair(number), straight_marks())
  }

  pairs
}
