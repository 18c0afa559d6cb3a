// Removing and flipping cuts, which is how the player tries another arrangement of neighbors.
import ../geometry/arc { Arc }
import ../geometry/point { Point }
import ./network { Cut, Network }
import ./soundness { is_sound }

// Joins the portions on either side of a cut. It's none if what's left would be tangled.
pub fn remove(network: Network, index: Int) -> Network? {
  claim if result is some(joined) {
    is_sound(joined)
      and identical(joined.slab, network.slab)
      and joined.portion_count() == network.portion_count() - 1
  }

  // Where two cuts become one, it follows their corner as closely as it can.
  for bend in [1.0, 0.7, 0.35, 0.0] {
    joined = without_cut(network, index, bend)
    if is_sound(joined) { return joined }
  }

  none
}

fn without_cut(take network: Network, index: Int, bend: F64) -> Network {
  removed = network.cuts.remove(index)
  (kept, gone) = (min(removed.left, removed.right), max(removed.left, removed.right))
  for edit cut in network.cuts {
    cut.left = if cut.left == gone { kept } else { closing_gap(cut.left, gone) }
    cut.right = if cut.right == gone { kept } else { closing_gap(cut.right, gone) }
  }

  // The later junction goes first, so that the other keeps its number.
  dissolve(edit network, max(removed.from, removed.to), bend)
  dissolve(edit network, min(removed.from, removed.to), bend)
  network
}

fn closing_gap(number: Int, gone: Int) -> Int {
  if number > gone { number - 1 } else { number }
}

// Takes away a junction that has lost a cut, and joins the two that are left there, if any are.
fn dissolve(edit network: Network, junction: Int, bend: F64) {
  if network.spokes(junction) is [back, onward] {
    corner = Arc.through(
      network.position(back.to),
      network.position(junction),
      network.position(onward.to),
    )
    network.cuts.retain(cut => not cut.touches(junction))
    network.cuts.push(Cut { ..onward, from: back.to, bow: corner.bow * bend })
  }

  _ = network.junctions.remove(junction)
  for edit cut in network.cuts {
    cut.from = closing_gap(cut.from, junction)
    cut.to = closing_gap(cut.to, junction)
  }
}

// Turns a cut crosswise. The portions beside it are parted, and those at its ends meet. If one end
// is on the rim, the portion at the other end comes through to the rim. It's none if the cut goes
// from rim to rim, or there isn't room.
pub fn flip(network: Network, index: Int) -> Network? {
  claim if result is some(flipped) {
    is_sound(flipped)
      and identical(flipped.slab, network.slab)
      and flipped.portion_count() == network.portion_count()
  }

  for bend in [1.0, 0.5, 1.4, 0.0] {
    for reach in [1.2, 0.6, 0.3] {
      flipped = try flipped_by(copy network, index, reach, bend)
      if is_sound(flipped) { return flipped }
    }
  }

  none
}

// The cut's start moves `reach` into the portion on its left, and its end into the one on its
// right.
fn flipped_by(take network: Network, index: Int, reach: F64, bend: F64) -> Network? {
  var cut = network.cuts.remove(index)
  if network.rim_angle(cut.from) is not none { cut = cut.reversed() }
  if network.rim_angle(cut.from) is not none { return none }

  if network.rim_angle(cut.to) is some(angle) {
    corner = network.position(cut.from)
    turn = reach / network.position(cut.to).length()
    network.junctions[cut.from] = :on_rim(angle + turn)
    network.junctions[cut.to] = :on_rim(angle - turn)
    regroup(edit network, cut, bend)
    bow_around(edit network, cut, corner, bend * 0.6)
  } else {
    arc = network.arc(cut)
    leftward = arc.chord().unit().turned_left() * reach
    network.junctions[cut.from] = :inside(arc.middle() + leftward)
    network.junctions[cut.to] = :inside(arc.middle() - leftward)
    (left, right) = (portion_beyond(network, cut), portion_beyond(network, cut.reversed()))
    regroup(edit network, cut, bend)
    network.cuts.push(Cut { from: cut.from, to: cut.to, left, right })
  }

  network
}

// The third portion at the end of a cut that has been taken out of the network.
fn portion_beyond(network: Network, cut: Cut) -> Int {
  spoke = network.spokes(cut.to)[0]
  if cut.borders(spoke.left) { spoke.right } else { spoke.left }
}

// Gathers the left portion's two cuts at the flipped cut's start, and the right one's at its end.
fn regroup(edit network: Network, flipped: Cut, bend: F64) {
  for edit cut in network.cuts {
    if flipped.touches(cut.to) { cut = cut.reversed() }
    if not flipped.touches(cut.from) { continue }
    cut.from = if cut.borders(flipped.left) { flipped.from } else { flipped.to }
    cut.bow *= bend
  }
}

// The two cuts that now end on the rim bow toward where they used to meet. If they were straight,
// they'd leave the slab at any dent in it.
fn bow_around(edit network: Network, flipped: Cut, corner: Point, bend: F64) {
  for index in 0..network.cuts.size {
    if not flipped.touches(network.cuts[index].from) { continue }
    arc = network.arc(network.cuts[index])
    network.cuts[index].bow = Arc.through(arc.from, corner, arc.to).bow * bend
  }
}
