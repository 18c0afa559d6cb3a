// Where a straight stroke crosses the portions. Both knives go by this, so a change here could
// change the apprentice's lengths, which must never happen (see apprentice.stet).
import math { pi, tau }
import ../geometry/path
import ../geometry/point { Point }
import ./network { Network }

// A stroke has to go this share of the way across a portion to divide it.
const min_coverage = 0.4

// A new junction keeps this many centimeters from the old ones, so that four cuts never meet.
const clearance = 1.0

// A stroke enters a portion just where it left the last. So it's moved this many centimeters to its
// left each time, or rounding would decide which way the two junctions are staggered.
const stagger = 0.03

const halving_directions = 12

pub data Stroke { from: Point, to: Point }

// A stroke that's meant for just one portion.
pub data Pass { portion: Int, stroke: Stroke }

// A place on a portion's edge.
pub type Landing = on_cut(index: Int, share: F64) | on_rim(angle: F64)

// `along` is 0 at the stroke's start and 1 at its end.
pub data Hit { landing: Landing, along: F64 }

// A part of the stroke's line that lies within one portion.
pub data Chord { entry: Hit, exit: Hit }

fn Chord.covered(self) -> F64 { min(@exit.along, 1.0) - max(@entry.along, 0.0) }

pub fn Chord.has_ends_on_one_cut(self) -> Bool {
  (@entry.landing, @exit.landing) is (:on_cut(first, _), :on_cut(second, _)) and first == second
}

// A pass for each portion that a stroke goes well into, in the order that it reaches them.
pub fn passes_along(network: Network, stroke: Stroke) -> List<Pass> {
  var reached = List<(F64, Int)>()
  for portion in 0..network.portion_count() {
    if across(network, Pass { portion, stroke }) is some(chord) {
      reached.push((chord.entry.along, portion))
    }
  }

  reached.sort_by(it => it.0)
  List.filled_by(reached.size, turn => {
    aside = (stroke.to - stroke.from).unit().turned_left() * stagger * F64(turn)
    moved = Stroke { from: stroke.from + aside, to: stroke.to + aside }
    Pass { portion: reached[turn].1, stroke: moved }
  })
}

// Passes in several directions through the middle of the largest portion.
pub fn halving_passes(network: Network) -> List<Pass> {
  areas = network.areas()
  largest = areas.max() else return []
  portion = areas.find(largest) else return []
  middle = path.roomiest_point(network.outline(portion))
  List.filled_by(halving_directions, step => {
    reach = Point.toward(pi * F64(step) / F64(halving_directions)) * network.slab.half_width
    Pass { portion, stroke: Stroke { from: middle - reach, to: middle + reach } }
  })
}

// The chord that a pass would cut along. It's none if the stroke doesn't go well into the portion.
pub fn across(network: Network, pass: Pass) -> Chord? {
  hits = hits_on_edge(network, pass.portion, pass.stroke).sorted_by(hit => hit.along)
  List
    .filled_by(hits.size / 2, pair => Chord { entry: hits[2 * pair], exit: hits[2 * pair + 1] })
    .filter(chord => chord.covered() >= min_coverage * (chord.exit.along - chord.entry.along))
    .max_by(chord => chord.covered())
}

fn hits_on_edge(network: Network, portion: Int, stroke: Stroke) -> List<Hit> {
  if network.cuts.is_empty() {
    whole_rim = ending_at(network.slab.trace(), network.slab.rim_point(0.0))
    return hits_on_rim(whole_rim, 0.0, tau, stroke, 0.0)
  }

  var hits = List<Hit>()
  for index, cut in network.cuts {
    if not cut.borders(portion) { continue }
    side = ending_at(network.arc(cut).trace(), network.position(cut.to))
    for crossing in clear_crossings(side, stroke, clearance) {
      hits.push(Hit { landing: :on_cut(index, crossing.along_path), along: crossing.along_line })
    }

    if network.stretch_from(cut.with_on_left(portion).to) is some(rim) {
      stretch = network.slab.trace(start: rim.start, turn: rim.turn)
      rim_side = ending_at(stretch, network.position(rim.to))
      hits += hits_on_rim(rim_side, rim.start, rim.turn, stroke, clearance)
    }
  }

  hits
}

fn hits_on_rim(side: [Point], start: F64, turn: F64, stroke: Stroke, gap: F64) -> List<Hit> {
  clear_crossings(side, stroke, gap)
    .map(it => Hit { landing: :on_rim(start + turn * it.along_path), along: it.along_line })
}

// A trace misses its end by a rounding error, and a stroke could slip between it and the next side.
fn ending_at(take side: List<Point>, end: Point) -> List<Point> {
  side[side.size - 1] = end
  side
}

// Where the stroke's line crosses a side, moved if need be to `gap` from the side's ends.
fn clear_crossings(side: [Point], stroke: Stroke, gap: F64) -> List<path.Crossing> {
  margin = min(gap / path.length(side), 0.5)
  path.crossings(side, stroke.from, stroke.to)
    .map(it => path.Crossing { ..it, along_path: it.along_path.clamp(margin, 1.0 - margin) })
}
