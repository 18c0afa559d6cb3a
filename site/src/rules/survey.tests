// A slow, plain way to measure a network, which shares none of its formulas for area. It reads the
// board in thin rows from west to east, and notes each edge that it passes.
import math { tau }
import ../geometry/point { Point }
import ./network { Network }

const row_height = 0.02
const outside = -1

data Passing { x: F64, west: Int, east: Int }

fn note_edge(edit rows: Map<Int, List<Passing>>, points: [Point], left: Int, right: Int) {
  for at in 1..points.size {
    (from, to) = (points[at - 1], points[at])
    (west, east) = if to.y > from.y { (left, right) } else { (right, left) }
    for row in first_row_above(min(from.y, to.y))..first_row_above(max(from.y, to.y)) {
      x = from.mix(to, ((F64(row) + 0.4321) * row_height - from.y) / (to.y - from.y)).x
      rows.get_or_insert(row, []).push(Passing { x, west, east })
    }
  }
}

// The rows are off the round numbers, so that none runs along a cut or through a junction.
fn first_row_above(y: F64) -> Int { (y / row_height - 0.4321).ceil().to_int_clamped() }

// The area of each portion. It's none if the edges on either side of some gap disagree about whose
// it is, which means that the portions that touch aren't the neighbors that the cuts name.
pub fn surveyed_areas(network: Network) -> List<F64>? {
  var rows = Map<Int, List<Passing>>()
  for cut in network.cuts {
    points = List.filled_by(201, step => network.arc(cut).point_at(F64(step) / 200.0))
    note_edge(edit rows, points, cut.left, cut.right)
  }

  if network.cuts.is_empty() { note_rim(edit rows, network, 0.0, tau, 0) }
  for junction in 0..network.junctions.size {
    rim = network.stretch_from(junction) else continue
    note_rim(edit rows, network, rim.start, rim.turn, network.spokes(junction)[0].right)
  }

  var areas = List.filled(network.portion_count(), 0.0)
  for _, row in rows {
    edges = row.sorted_by(edge => edge.x)
    for at in 1..edges.size {
      portion = edges[at].west
      if portion != edges[at - 1].east { return none }
      if portion != outside {
        areas[portion] += (edges[at].x - edges[at - 1].x) * row_height
      }
    }
  }

  areas
}

fn note_rim(
  edit rows: Map<Int, List<Passing>>,
  network: Network,
  start: F64,
  turn: F64,
  portion: Int,
) {
  points = List.filled_by(1001, step => network.slab.rim_point(start + turn * F64(step) / 1000.0))
  note_edge(edit rows, points, portion, outside)
}

pub fn agrees_with_survey(network: Network) -> Bool {
  surveyed = surveyed_areas(network) else return false
  for portion, area in network.areas() {
    if not area.is_near(surveyed[portion], 0.3) { return false }
  }

  true
}
