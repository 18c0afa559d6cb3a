// A slow, plain way to measure a network, which shares none of its formulas for area or length. It
// follows the cuts and the rim in short straight edges. Then it reads the board in rows from west
// to east, and notes each edge that it passes.
import math { tau }
import ../geometry/point { Point }
import ./network { Network }

const outside = -1

// Edges that meet can disagree about where by rounding, so a row this thin isn't read.
const hairline = 1e-7

data Edge { low: Point, high: Point, west: Int, east: Int }
data Passing { x: F64, west: Int, east: Int }

fn edges_along(points: [Point], left: Int, right: Int) -> List<Edge> {
  List.filled_by(points.size - 1, at => {
    (from, to) = (points[at], points[at + 1])
    if to.y > from.y {
      Edge { low: from, high: to, west: left, east: right }
    } else {
      Edge { low: to, high: from, west: right, east: left }
    }
  })
}

fn cut_edges(network: Network) -> List<Edge> {
  network.cuts.flat_map(cut => {
    arc = network.arc(cut)
    steps = (cut.bow.abs().sqrt() * 200.0).to_int_clamped(10, 400)
    points = List.filled_by(steps + 1, step => arc.point_at(F64(step) / F64(steps)))
    edges_along(points, cut.left, cut.right)
  })
}

fn rim_edges(network: Network) -> List<Edge> {
  if network.cuts.is_empty() { return stretch_edges(network, 0.0, tau, 0) }
  var edges = List<Edge>()
  for junction in 0..network.junctions.size {
    rim = network.stretch_from(junction) else continue
    edges += stretch_edges(network, rim.start, rim.turn, network.spokes(junction)[0].right)
  }

  edges
}

fn stretch_edges(network: Network, start: F64, turn: F64, portion: Int) -> List<Edge> {
  steps = (turn * 200.0).to_int_clamped(10)
  points =
    List.filled_by(steps + 1, step => network.slab.rim_point(start + turn * F64(step) / F64(steps)))
  edges_along(points, portion, outside)
}

// The area of each portion. It's none if the edges on either side of some gap disagree about whose
// it is, which means that the portions that touch aren't the neighbors that the cuts name.
pub fn surveyed_areas(network: Network) -> List<F64>? {
  edges = cut_edges(network) + rim_edges(network)

  // A row ends wherever an edge does. So each gap in it is a trapezoid, which its middle measures
  // exactly.
  levels = (edges.map(edge => edge.low.y) + edges.map(edge => edge.high.y)).sorted()
  var rows = List.filled(levels.size - 1, List<Passing>())
  for edge in edges {
    for row in levels.partition_point(y => y < edge.low.y)..levels.partition_point(
      y => y < edge.high.y
    ) {
      if levels[row + 1] - levels[row] < hairline { continue }
      middle = (levels[row] + levels[row + 1]) / 2.0
      x = edge.low.mix(edge.high, (middle - edge.low.y) / (edge.high.y - edge.low.y)).x
      rows[row].push(Passing { x, west: edge.west, east: edge.east })
    }
  }

  var areas = List.filled(network.portion_count(), 0.0)
  for row, unsorted in rows {
    passings = unsorted.sorted_by(passing => passing.x)
    for at in 1..passings.size {
      portion = passings[at].west
      if portion != passings[at - 1].east { return none }
      if portion != outside {
        areas[portion] += (passings[at].x - passings[at - 1].x) * (levels[row + 1] - levels[row])
      }
    }
  }

  areas
}

pub fn surveyed_length(network: Network) -> F64 {
  cut_edges(network).sum(edge => edge.low.distance_to(edge.high))
}

pub fn agrees_with_survey(network: Network) -> Bool {
  surveyed = surveyed_areas(network) else return false
  for portion, area in network.areas() {
    if not area.is_near(surveyed[portion], 0.01) { return false }
  }

  network.length().is_near(surveyed_length(network), 0.001)
}

// Whether a layout really fills a ticket. The scale rounds by 0.05 g, and the survey by 0.01 g.
pub fn fills_by_survey(network: Network, orders: [Int], margin: Int) -> Bool {
  areas = surveyed_areas(network)?.sorted() else return false
  if areas.size != orders.size { return false }
  for at, order in orders.sorted() {
    weight = areas[at] / areas.sum() * F64(orders.sum())
    if not weight.is_near(F64(order), F64(margin) + 0.06) { return false }
  }

  true
}
