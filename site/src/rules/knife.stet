// The player's knife. A stroke divides each portion that it goes well into, and the cut carries on
// to that portion's edges. Unlike the plain knife, it finds a way wherever the new cut has room.
import ../geometry/point { Point }
import ./chords { Chord, Landing, Pass, Stroke }
import ./network { Network }
import ./plain_knife { cut_between_newest, split }
import ./soundness { has_room_when_split, is_sound }

// The ways for an old cut to give way, in centimeters to its left, from the least to the most.
const sidesteps = [0.0, 0.02, -0.02, 0.05, -0.05]

// For each centimeter that it moves, its parts bow this many radians the same way, which lifts an
// end that lies along the rim.
const bow_per_centimeter = 0.2

// Divides the portions in the order that the stroke reaches them, until there are `limit`.
pub fn slice(network: Network, stroke: Stroke, limit: Int) -> Network {
  claim if is_sound(network) { is_sound(result) }
  claim identical(result.slab, network.slab)
  claim network.portion_count() <= result.portion_count() <= max(limit, network.portion_count())

  var sliced = network
  for pass in chords.passes_along(network, stroke) {
    divided = divide(sliced, pass) else continue
    if divided.portion_count() <= limit and is_sound(divided) { sliced = divided }
  }

  sliced
}

// Slices the largest portion by the shortest of several strokes through its middle.
pub fn halve_largest(network: Network) -> Network? {
  claim if result is some(halved) {
    is_sound(halved)
      and identical(halved.slab, network.slab)
      and halved.portion_count() == network.portion_count() + 1
  }

  // The cuts that are there give way only if they have to.
  if plain_knife.halve_largest(network) is some(halved) { return halved }
  chords.halving_passes(network)
    .filter_map(pass => divide(network, pass))
    .filter(is_sound)
    .min_by(halved => halved.length())
}

// Whether a stroke goes far enough across some portion to divide it, given the room.
pub fn reaches(network: Network, stroke: Stroke) -> Bool {
  not chords.passes_along(network, stroke).is_empty()
}

fn divide(network: Network, pass: Pass) -> Network? {
  claim if result is some(divided) {
    identical(divided.slab, network.slab) and divided.portion_count() == network.portion_count() + 1
  }

  chord = try chords.across(network, pass)
  var marked = network
  add_junction(edit marked, chord.entry.landing)
  add_junction(edit marked, exit_after_entry(network, chord))
  cut_between_newest(marked, pass.portion)
}

// Where a chord ends, once its entry has been made a junction. If both ends were on one cut, that
// has been split in two, so the exit is on one of the parts.
fn exit_after_entry(network: Network, chord: Chord) -> Landing {
  match (chord.entry.landing, chord.exit.landing) {
    (:on_cut(index, entry), :on_cut(_, exit)) if chord.has_ends_on_one_cut() => if exit < entry {
      :on_cut(index, exit / entry)
    } else {
      :on_cut(network.cuts.size, (exit - entry) / (1.0 - entry))
    }
    else => chord.exit.landing
  }
}

fn add_junction(edit network: Network, landing: Landing) {
  match landing {
    :on_rim(angle) => network.junctions.push(:on_rim(angle))
    :on_cut(index, share) => split_clear(edit network, index, share)
  }
}

// A cut's room is measured at the points of its trace. Its two parts get new points, which may be a
// hair too close to the rim or to another cut, so the parts give way a little. If that isn't
// enough, the junction goes to a point of the old trace, where the parts keep the old points.
fn split_clear(edit network: Network, index: Int, share: F64) {
  steps = F64(network.arc(network.cuts[index]).trace().size - 1)
  for place in [share, (share * steps).floor() / steps, (share * steps).ceil() / steps] {
    for leftward in sidesteps {
      var tried = copy network
      split(edit tried, index, place)
      give_way(edit tried, index, leftward)
      if has_room_when_split(tried) {
        network = tried
        return
      }
    }
  }

  split(edit network, index, share)
}

// Moves a cut that has just been split this many centimeters to its left.
fn give_way(edit network: Network, index: Int, leftward: F64) {
  last = network.cuts.size - 1
  onward = network.arc(network.cuts[last])
  step = Point.toward(onward.heading()).turned_left() * leftward
  network.junctions[network.cuts[last].from] = :inside(onward.from + step)
  for part in [index, last] { network.cuts[part].bow -= leftward * bow_per_centimeter }
}
