// Straight strokes of the knife. A stroke divides each portion that it goes well into, and the cut
// carries on to that portion's edges.
import math { pi, tau }
import ../geometry/path
import ../geometry/point { Point }
import ./network { Cut, Network }
import ./soundness { has_room_when_split, is_sound }

// A stroke has to go this share of the way across a portion to divide it.
const min_coverage = 0.4

// A new junction keeps this many centimeters from the old ones, so that four cuts never meet.
const clearance = 1.0

pub data Stroke { from: Point, to: Point }

// The player's knife finds a way to cut wherever the new cut has room. The apprentice's gives up
// sooner, and has to stay as it is, since every written ticket's lengths depend on just what it
// cuts.
pub type Blade = forgiving | plain

// A place on a portion's edge.
type Landing = on_cut(index: Int, share: F64) | on_rim(angle: F64)

// `along` is 0 at the stroke's start and 1 at its end.
data Hit { landing: Landing, along: F64 }

// A part of the stroke's line that lies within one portion.
data Chord { entry: Hit, exit: Hit }

fn Chord.covered(self) -> F64 { min(@exit.along, 1.0) - max(@entry.along, 0.0) }

// Divides the portions in the order that the stroke reaches them, until there are `limit`.
pub fn slice(network: Network, stroke: Stroke, limit: Int, blade: Blade = :forgiving) -> Network {
  claim if is_sound(network) { is_sound(result) }
  claim identical(result.slab, network.slab)
  claim network.portion_count() <= result.portion_count() <= max(limit, network.portion_count())

  var sliced = network
  for turn, portion in portions_reached(network, stroke) {
    // The stroke enters this portion just where it left the last. It's moved a hair to its left, or
    // rounding would decide which way the two junctions are staggered.
    aside = (stroke.to - stroke.from).unit().turned_left() * 0.03 * F64(turn)
    moved = Stroke { from: stroke.from + aside, to: stroke.to + aside }
    divided = divide(sliced, portion, moved, blade) else continue
    if divided.portion_count() <= limit and is_sound(divided) { sliced = divided }
  }

  sliced
}

// Slices the largest portion by the shortest of several strokes through its middle.
pub fn halve_largest(network: Network, blade: Blade) -> Network? {
  claim if result is some(halved) {
    is_sound(halved)
      and identical(halved.slab, network.slab)
      and halved.portion_count() == network.portion_count() + 1
  }

  areas = network.areas()
  portion = try areas.find(try areas.max())
  middle = path.roomiest_point(network.outline(portion))
  var choices = List<Network>()
  for step in 0..12 {
    reach = Point.toward(pi * F64(step) / 12.0) * network.slab.half_width
    through = Stroke { from: middle - reach, to: middle + reach }
    halved = divide(network, portion, through, blade) else continue
    if is_sound(halved) { choices.push(halved) }
  }

  choices.min_by(choice => choice.length())
}

// Whether a stroke goes far enough across some portion to divide it, given the room.
pub fn reaches(network: Network, stroke: Stroke) -> Bool {
  not portions_reached(network, stroke).is_empty()
}

fn portions_reached(network: Network, stroke: Stroke) -> List<Int> {
  var reached = List<(F64, Int)>()
  for portion in 0..network.portion_count() {
    if chord_across(network, portion, stroke) is some(chord) {
      reached.push((chord.entry.along, portion))
    }
  }

  reached.sorted_by(it => it.0).map(it => it.1)
}

fn divide(network: Network, portion: Int, stroke: Stroke, blade: Blade) -> Network? {
  claim if result is some(divided) {
    identical(divided.slab, network.slab) and divided.portion_count() == network.portion_count() + 1
  }

  chord = try chord_across(network, portion, stroke)
  var divided = network, exit = chord.exit.landing

  // If both ends are on one cut, the first will have split it in two.
  if (chord.entry.landing, chord.exit.landing) is (:on_cut(a, first), :on_cut(b, second))
      and a == b {
    if blade == :plain { return none }
    exit = if second < first {
      :on_cut(a, second / first)
    } else {
      :on_cut(network.cuts.size, (second - first) / (1.0 - first))
    }
  }

  from = add_junction(edit divided, chord.entry.landing, blade)
  to = add_junction(edit divided, exit, blade)
  cut = Cut { from, to, left: portion, right: network.portion_count() }
  if not hand_over_edge(edit divided, cut) { return none }
  divided.cuts.push(cut)
  divided
}

fn chord_across(network: Network, portion: Int, stroke: Stroke) -> Chord? {
  hits = hits_on_edge(network, portion, stroke).sorted_by(hit => hit.along)
  List
    .filled_by(hits.size / 2, pair => Chord { entry: hits[2 * pair], exit: hits[2 * pair + 1] })
    .filter(chord => chord.covered() >= min_coverage * (chord.exit.along - chord.entry.along))
    .max_by(chord => chord.covered())
}

fn hits_on_edge(network: Network, portion: Int, stroke: Stroke) -> List<Hit> {
  if network.cuts.is_empty() {
    whole_rim = ending_at(network.slab.trace(), network.slab.rim_point(0.0))
    return hits_on_rim(whole_rim, 0.0, tau, stroke, 0.0)
  }

  var hits = List<Hit>()
  for index, cut in network.cuts {
    if not cut.borders(portion) { continue }
    side = ending_at(network.arc(cut).trace(), network.position(cut.to))
    for crossing in clear_crossings(side, stroke, clearance) {
      hits.push(Hit { landing: :on_cut(index, crossing.along_path), along: crossing.along_line })
    }

    if network.stretch_from(cut.with_on_left(portion).to) is some(rim) {
      stretch = network.slab.trace(start: rim.start, turn: rim.turn)
      rim_side = ending_at(stretch, network.position(rim.to))
      hits += hits_on_rim(rim_side, rim.start, rim.turn, stroke, clearance)
    }
  }

  hits
}

fn hits_on_rim(side: [Point], start: F64, turn: F64, stroke: Stroke, gap: F64) -> List<Hit> {
  clear_crossings(side, stroke, gap)
    .map(it => Hit { landing: :on_rim(start + turn * it.along_path), along: it.along_line })
}

// A trace misses its end by a rounding error, and a stroke could slip between it and the next side.
fn ending_at(take side: List<Point>, end: Point) -> List<Point> {
  side[side.size - 1] = end
  side
}

// Where the stroke's line crosses a side, moved if need be to `gap` from the side's ends.
fn clear_crossings(side: [Point], stroke: Stroke, gap: F64) -> List<path.Crossing> {
  margin = min(gap / path.length(side), 0.5)
  path.crossings(side, stroke.from, stroke.to)
    .map(it => path.Crossing { ..it, along_path: it.along_path.clamp(margin, 1.0 - margin) })
}

fn add_junction(edit network: Network, landing: Landing, blade: Blade) -> Int {
  junction = network.junctions.size
  match landing {
    :on_rim(angle) => network.junctions.push(:on_rim(angle))
    :on_cut(index, share) => match blade {
      :plain => split(edit network, index, share)
      :forgiving => split_clear(edit network, index, share)
    }
  }

  junction
}

// The cut keeps the part that's before the new junction, and the other part becomes the last cut.
fn split(edit network: Network, index: Int, share: F64) {
  (cut, junction) = (network.cuts[index], network.junctions.size)
  network.junctions.push(:inside(network.arc(cut).point_at(share)))
  network.cuts[index] = Cut { ..cut, to: junction, bow: cut.bow * share }
  network.cuts.push(Cut { ..cut, from: junction, bow: cut.bow * (1.0 - share) })
}

// A cut's room is measured at the points of its trace. Its two parts get new points, which may be a
// hair too close to the rim or to another cut, so the parts give way a little. If that isn't
// enough, the junction goes to a point of the old trace, where the parts keep the old points.
fn split_clear(edit network: Network, index: Int, share: F64) {
  steps = F64(network.arc(network.cuts[index]).trace().size - 1)
  for place in [share, (share * steps).floor() / steps, (share * steps).ceil() / steps] {
    for leftward in [0.0, 0.02, -0.02, 0.05, -0.05] {
      var tried = copy network
      split(edit tried, index, place)
      give_way(edit tried, index, leftward)
      if has_room_when_split(tried) {
        network = tried
        return
      }
    }
  }

  split(edit network, index, share)
}

// Moves a cut that has just been split this many centimeters to its left. The parts bow that way
// too, which lifts an end that lies along the rim.
fn give_way(edit network: Network, index: Int, leftward: F64) {
  last = network.cuts.size - 1
  onward = network.arc(network.cuts[last])
  step = Point.toward(onward.heading()).turned_left() * leftward
  network.junctions[network.cuts[last].from] = :inside(onward.from + step)
  for part in [index, last] { network.cuts[part].bow -= leftward * 0.2 }
}

// Walks around the part of a portion that a new cut has on its right, and renames it on each cut
// there. Returns false if the walk doesn't come back to the new cut.
fn hand_over_edge(edit network: Network, new_cut: Cut) -> Bool {
  var junction = new_cut.from
  loop {
    junction = network.stretch_from(junction)?.to else junction
    if junction == new_cut.to { return true }
    index = network.cut_leaving(junction, new_cut.left) else return false
    network.cuts[index] = Cut { ..network.cuts[index].leaving(junction), left: new_cut.right }
    junction = network.cuts[index].to
  }
}
