// Decides whether a network is a real division of its slab: one in which nothing crosses, and the
// portions that each cut names are the ones that lie beside it. Areas and neighbors mean nothing
// otherwise, so every change to a network has to pass this.
import math { tau }
import ../geometry/path
import ../geometry/point { Point }
import ./network { Cut, Junction, Network }

// These are the least room for the knife, in centimeters and radians.
pub const min_spacing = 0.5
const min_wedge = 0.15
const max_bow = 2.2
const min_area = 3.0

// Cuts are compared by their traces, and this is more than an arc can stray from its trace.
const min_gap = 0.05

// A junction may go around the rim, but at angles far past this one, rounding spoils the areas.
const max_angle = 1e6

// Each test relies on the ones before it.
pub fn is_sound(network: Network) -> Bool {
  is_well_formed(network)
    and network.junctions.all(is_measurable)
    and are_junctions_apart(network)
    and do_sides_agree(network)
    and are_portions_whole(network)
    and are_cuts_clear(network)
}

// Whether the cuts still have room when some have been split, and wait for a new cut to join them.
pub fn has_room_when_split(network: Network) -> Bool {
  for junction in 0..network.junctions.size {
    if network.spokes(junction).size == 3 and not agree_around(network, junction) { return false }
  }

  areas = network.areas()
  network.cuts.all(cut => min(areas[cut.left], areas[cut.right]) >= min_area)
    and are_junctions_apart(network)
    and are_cuts_clear(network)
}

fn is_well_formed(network: Network) -> Bool {
  (junctions, portions) = (network.junctions.size, network.portion_count())
  network.cuts.all(
    cut => 0 <= cut.from < junctions
      and 0 <= cut.to < junctions
      and cut.from != cut.to
      and 0 <= cut.left < portions
      and 0 <= cut.right < portions
      and cut.left != cut.right
      and cut.bow.abs() <= max_bow
  )
}

fn is_measurable(junction: Junction) -> Bool {
  if junction is :on_rim(angle) { angle.abs() <= max_angle } else { true }
}

fn are_junctions_apart(network: Network) -> Bool {
  points = network.positions()
  for at, point in points {
    if not points[..at].all(other => point.distance_to(other) >= min_spacing) { return false }
  }

  true
}

// The portion on the left of each cut has to be on the right of the next one counterclockwise.
fn do_sides_agree(network: Network) -> Bool {
  for junction in 0..network.junctions.size {
    agrees = if network.stretch_from(junction) is some(rim) {
      agree_along_rim(network, junction, rim.to)
    } else {
      agree_around(network, junction)
    }

    if not agrees { return false }
  }

  true
}

fn agree_along_rim(network: Network, from: Int, to: Int) -> Bool {
  [first] = network.spokes(from) else return false
  [second] = network.spokes(to) else return false
  first.right == second.left
}

fn agree_around(network: Network, junction: Int) -> Bool {
  spokes = network.spokes(junction).sorted_by(cut => network.arc(cut).heading().floor_mod(tau))
  if spokes.size != 3 { return false }
  for at, spoke in spokes {
    next = spokes[(at + 1) % 3]
    wedge = (network.arc(next).heading() - network.arc(spoke).heading()).floor_mod(tau)
    if spoke.left != next.right or wedge < min_wedge { return false }
  }

  true
}

// Each portion is one piece with no hole in it, and is more than a crumb.
fn are_portions_whole(network: Network) -> Bool {
  for portion, area in network.areas() {
    has_one_edge = network.boundary(portion).size == network.cuts.count(cut => cut.borders(portion))
    if not (has_one_edge and area >= min_area) { return false }
  }

  true
}

// No cut leaves the slab or touches another, except at its ends.
fn are_cuts_clear(network: Network) -> Bool {
  traces = network.cuts.map(cut => network.arc(cut).trace())
  for at, trace in traces {
    if not stays_on_slab(network, network.cuts[at], trace) { return false }
    if traces[..at].any(other => are_touching(trace, other)) { return false }
  }

  true
}

fn stays_on_slab(network: Network, cut: Cut, trace: [Point]) -> Bool {
  first = if network.rim_angle(cut.from) is none { 0 } else { 1 }
  last = if network.rim_angle(cut.to) is none { trace.size } else { trace.size - 1 }
  heads_inward =
    [0.001, 0.999].all(share => network.slab.contains(network.arc(cut).point_at(share)))
  heads_inward
    and trace[first..last].all(point => network.slab.contains(point + point.unit() * min_gap))
}

fn are_touching(first: [Point], second: [Point]) -> Bool {
  path.are_boxes_within(first, second, min_gap)
    and (path.cross(first, second) or grazes(first, second) or grazes(second, first))
}

fn grazes(trace: [Point], other: [Point]) -> Bool {
  for point in trace {
    is_shared_end =
      min(point.distance_to(other[0]), point.distance_to(other[other.size - 1])) < 1e-6
    if not is_shared_end and path.distance(other, point) < min_gap { return true }
  }

  false
}
