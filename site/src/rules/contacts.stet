// The places where a moving network is about to run into itself or the rim. The film slides along
// these, so that one of them doesn't stop the rest from relaxing.
import ../geometry/path
import ../geometry/point { Point }
import ./limits { Limit }
import ./network { Network }
import ./slopes { Dial }
import ./soundness { min_spacing }

// Real film would pinch off and change neighbors. This stops with its junctions this far apart.
pub const pinched_spacing = min_spacing + 0.02

// A cut is kept this far from the rim and from other cuts.
const clearance = 0.12

// Anything with more room than this to spare is ignored for now.
const lookout = 0.12

// Something that's already too close is eased away by this much in a step.
const easing = 0.0005

// A point that's this share of the way along a cut.
pub data Spot { cut: Int, share: F64 }

pub type Contact = junctions(Int, Int) | with_rim(Spot) | with_cut(Spot, Int)

pub fn find(network: Network) -> List<Contact> { among_junctions(network) + along_cuts(network) }

fn among_junctions(network: Network) -> List<Contact> {
  points = network.positions()
  var found = List<Contact>()
  for second, point in points {
    for first in 0..second {
      if point.distance_to(points[first]) < pinched_spacing + lookout {
        found.push(:junctions(first, second))
      }
    }
  }

  found
}

fn along_cuts(network: Network) -> List<Contact> {
  near = clearance + lookout
  traces = network.cuts.map(cut => network.arc(cut).trace())
  var found = List<Contact>()
  for cut, trace in traces {
    others = List
      .filled_by(traces.size, other => other)
      .filter(other => other != cut and path.are_boxes_within(trace, traces[other], near))
    for at in 1..trace.size - 1 {
      spot = Spot { cut, share: F64(at) / F64(trace.size - 1) }
      if network.slab.depth(trace[at]) < near { found.push(:with_rim(spot)) }
      for other in others {
        if path.distance(traces[other], trace[at]) < near { found.push(:with_cut(spot, other)) }
      }
    }
  }

  found
}

pub fn Contact.limit(self, network: Network, dials: [Dial]) -> Limit {
  slope = slopes.of(network, dials, turned => @room_to_spare(turned))
  Limit { slope, low: min(-@room_to_spare(network), easing), high: F64.infinity() }
}

fn Contact.room_to_spare(self, network: Network) -> F64 {
  match self {
    :junctions(first, second) =>
      network.position(first).distance_to(network.position(second)) - pinched_spacing
    :with_rim(spot) => network.slab.depth(spot.position(network)) - clearance
    :with_cut(spot, other) =>
      path.distance(network.arc(network.cuts[other]).trace(), spot.position(network)) - clearance
  }
}

fn Spot.position(self, network: Network) -> Point {
  network.arc(network.cuts[@cut]).point_at(@share)
}
