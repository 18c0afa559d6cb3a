// A slab and the network of cuts that divides it into portions. Junctions, cuts and portions are
// all named by their numbers. soundness.stet says when a network describes a real division.
import json { Json }
import math { tau }
import ../geometry/arc { Arc }
import ../geometry/point { Point }
import ../geometry/slab { Slab }
import ./ticket { Grams }

// Lengths are shown and ranked to a hundredth of a centimeter.
pub type Centimeters = Decimal(2)

// Three cuts meet at a junction inside the slab, and one ends at a junction on its rim.
pub type Junction = inside(Point) | on_rim(angle: F64)
pub Junction is Json

// A cut runs between two junctions, and has a portion on each side.
pub data Cut { from: Int, to: Int, left: Int, right: Int, bow: F64 = 0.0 }
pub Cut is Json

pub fn Cut.reversed(self) -> Cut {
  Cut { from: @to, to: @from, left: @right, right: @left, bow: -@bow }
}

pub fn Cut.touches(self, junction: Int) -> Bool { @from == junction or @to == junction }
pub fn Cut.borders(self, portion: Int) -> Bool { @left == portion or @right == portion }

// These two give the same cut, facing whichever way is asked for.
pub fn Cut.leaving(self, junction: Int) -> Cut {
  if @from == junction { self } else { @reversed() }
}

pub fn Cut.with_on_left(self, portion: Int) -> Cut {
  if @left == portion { self } else { @reversed() }
}

pub data Network { slab: Slab, junctions: List<Junction> = [], cuts: List<Cut> = [] }

// Each portion after the first takes a cut with a junction at each end.
pub fn Network.portion_count(self) -> Size { @junctions.size / 2 + 1 }

// The two portions that each cut separates.
pub fn Network.neighbors(self) -> List<(Int, Int)> {
  claim result.size == @cuts.size
  claim every index, cut in @cuts { result[index] == (cut.left, cut.right) }

  @cuts.map(cut => (cut.left, cut.right))
}

pub fn Network.position(self, junction: Int) -> Point {
  match @junctions[junction] {
    :inside(point) => point
    :on_rim(angle) => @slab.rim_point(angle)
  }
}

pub fn Network.positions(self) -> List<Point> {
  List.filled_by(@junctions.size, junction => @position(junction))
}

pub fn Network.rim_angle(self, junction: Int) -> F64? {
  if @junctions[junction] is :on_rim(angle) { angle } else { none }
}

pub fn Network.arc(self, cut: Cut) -> Arc {
  Arc { from: @position(cut.from), to: @position(cut.to), bow: cut.bow }
}

pub fn Network.length(self) -> F64 { @cuts.sum(cut => @arc(cut).length()) }

pub fn Network.centimeters(self) -> Centimeters { rounded(@length()) }

fn rounded(length: F64) -> Centimeters {
  Centimeters.units((length * 100.0).round().to_int_clamped())
}

// Rounding never gives a shorter length a worse score.
pub proof fn rounding_keeps_order(shorter: F64, longer: F64) {
  claim if shorter <= longer { rounded(shorter) <= rounded(longer) }

  // The prover only follows `round` within a range, and anything outside this one is clamped.
  (low, high) = (shorter * 100.0, longer * 100.0)
  prove if shorter <= longer { low <= high }
  prove if -1e30 <= low <= high <= 1e30 { low.round() <= high.round() }
  prove if low < -1e30 { low.round() <= -1e30 }
  prove if high > 1e30 { high.round() >= 1e30 }
}

// What a cut adds to the area on its left, and takes from the area on its right. This is Green's
// theorem, with each stretch of the rim charged to the two cuts that end it.
pub fn Network.area_term(self, cut: Cut) -> F64 {
  @arc(cut).swept_area() + @rim_term(cut.from) - @rim_term(cut.to)
}

fn Network.rim_term(self, junction: Int) -> F64 {
  if @rim_angle(junction) is some(angle) { @slab.swept_area(angle) } else { 0.0 }
}

pub fn Network.areas(self) -> List<F64> {
  claim result.size == @portion_count()

  if @portion_count() == 1 { return [@slab.area()] }
  var sums = List.filled(@portion_count(), 0.0)
  for cut in @cuts {
    term = @area_term(cut)
    sums[cut.left] += term
    sums[cut.right] -= term
  }

  // An angle on the rim may be out by whole turns, and each turn sweeps the whole slab.
  sums.map(sum => sum.floor_mod(@slab.area()))
}

// What the scale reads for each portion, if the whole slab weighs `total`.
pub fn Network.weights(self, total: Grams) -> List<Grams> {
  claim result.size == @portion_count()

  @areas()
    .map(area => Grams.units((area / @slab.area() * F64(total.units)).round().to_int_clamped()))
}

// The rim from one junction, counterclockwise to the next one, which is `to`.
pub data Stretch { start: F64, turn: F64, to: Int }

pub fn Network.stretch_from(self, junction: Int) -> Stretch? {
  start = try @rim_angle(junction)
  var stretch = Stretch { start, turn: tau, to: junction }
  for to in 0..@junctions.size {
    angle = @rim_angle(to) else continue
    turn = (angle - start).floor_mod(tau)
    if to != junction and turn < stretch.turn { stretch = Stretch { start, turn, to } }
  }

  stretch
}

// The cuts that meet at a junction, each facing away from it.
pub fn Network.spokes(self, junction: Int) -> List<Cut> {
  @cuts.filter(cut => cut.touches(junction)).map(cut => cut.leaving(junction))
}

// The cut that leaves a junction with this portion on its left.
pub fn Network.cut_leaving(self, junction: Int, portion: Int) -> Int? {
  @cuts.find_where(cut => cut.touches(junction) and cut.leaving(junction).left == portion)
}

// The cuts around a portion, in counterclockwise order, each with the portion on its left.
pub fn Network.boundary(self, portion: Int) -> List<Cut> {
  first = @cuts.find_where(cut => cut.borders(portion)) else return []
  var boundary = List<Cut>(), index = first
  for _ in @cuts {
    cut = @cuts[index].with_on_left(portion)
    boundary.push(cut)
    resumes_at = @stretch_from(cut.to)?.to else cut.to
    index = @cut_leaving(resumes_at, portion) else panic("a portion's edge is closed")
    if index == first { break }
  }

  boundary
}

// The edge of a portion, as a polygon that runs counterclockwise.
pub fn Network.outline(self, portion: Int) -> List<Point> {
  if @cuts.is_empty() { return @slab.trace() }
  var points = List<Point>()
  for cut in @boundary(portion) {
    points += @arc(cut).trace()
    if @stretch_from(cut.to) is some(rim) {
      points += @slab.trace(start: rim.start, turn: rim.turn)
    }
  }

  points
}
