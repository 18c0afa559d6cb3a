// Paths of straight steps, and the polygons that they enclose.
import math { pi }
import ./point { Point }

// This is negative for a polygon that runs clockwise.
pub fn area(polygon: [Point]) -> F64 {
  var doubled = 0.0
  for at, point in polygon { doubled += point.cross(polygon[(at + 1) % polygon.size]) }
  doubled / 2.0
}

pub fn encloses(polygon: [Point], point: Point) -> Bool {
  var is_inside = false
  for at, from in polygon {
    to = polygon[(at + 1) % polygon.size]
    if (from.y > point.y) == (to.y > point.y) { continue }
    if from.mix(to, (point.y - from.y) / (to.y - from.y)).x > point.x { is_inside = not is_inside }
  }

  is_inside
}

pub fn distance(path: [Point], point: Point) -> F64 {
  var nearest = F64.infinity()
  for at in 1..path.size {
    (from, step) = (path[at - 1], path[at] - path[at - 1])
    along = (point - from).dot(step) / max(step.dot(step), 1e-12)
    nearest = min(nearest, point.distance_to(from + step * along.clamp(0.0, 1.0)))
  }

  nearest
}

// Where a line meets a path, as a share of the way along each. A path's share counts its steps.
pub data Crossing { along_path: F64, along_line: F64 }

// Every place where the path crosses the endless line through `from` and `to`.
pub fn crossings(path: [Point], from: Point, to: Point) -> List<Crossing> {
  line = to - from
  var found = List<Crossing>()
  for at in 1..path.size {
    (before, after) = (line.cross(path[at - 1] - from), line.cross(path[at] - from))
    if (before > 0.0) == (after > 0.0) { continue }
    share = before / (before - after)
    found.push(Crossing {
      along_path: (F64(at - 1) + share) / F64(path.size - 1),
      along_line: (path[at - 1].mix(path[at], share) - from).dot(line) / line.dot(line),
    })
  }

  found
}

// Paths that only meet at an end of the first one don't cross.
pub fn cross(first: [Point], second: [Point]) -> Bool {
  for at in 1..first.size {
    low = if at == 1 { 1e-6 } else { 0.0 }
    high = if at == first.size - 1 { 1.0 - 1e-6 } else { 1.0 }
    if crossings(second, first[at - 1], first[at]).any(it => low <= it.along_line <= high) {
      return true
    }
  }

  false
}

// Whether the boxes around two paths come within `gap` of each other. It's a quick way to rule out
// paths that are far apart.
pub fn are_boxes_within(first: [Point], second: [Point], gap: F64) -> Bool {
  ((low, high), (other_low, other_high)) = (corners(first), corners(second))
  low.x - gap <= other_high.x
    and other_low.x - gap <= high.x
    and low.y - gap <= other_high.y
    and other_low.y - gap <= high.y
}

fn corners(path: [Point]) -> (Point, Point) {
  var low = path[0], high = path[0]
  for point in path {
    low = Point(min(low.x, point.x), min(low.y, point.y))
    high = Point(max(high.x, point.x), max(high.y, point.y))
  }

  (low, high)
}

pub fn length(path: [Point]) -> F64 {
  var total = 0.0
  for at in 1..path.size { total += path[at - 1].distance_to(path[at]) }
  total
}

fn centroid(polygon: [Point]) -> Point {
  var moment = Point {}
  for at, from in polygon {
    to = polygon[(at + 1) % polygon.size]
    moment += (from + to) * from.cross(to)
  }

  moment / (6.0 * area(polygon))
}

// A point well inside a polygon. That's its centroid, unless it's shaped like a crescent.
pub fn roomiest_point(polygon: [Point]) -> Point {
  center = centroid(polygon)
  var best = center, most_room = room_at(polygon, center) * 1.4
  for step in 0..4 {
    direction = Point.toward(pi * F64(step) / 4.0)
    stops = crossings(polygon, center, center + direction).map(it => it.along_line).sorted()
    for at in 1..stops.size {
      point = center + direction * (stops[at - 1] + stops[at]) / 2.0
      room = room_at(polygon, point)
      if room > most_room { (best, most_room) = (point, room) }
    }
  }

  best
}

fn room_at(polygon: [Point], point: Point) -> F64 {
  if encloses(polygon, point) { distance(polygon, point) } else { 0.0 }
}
