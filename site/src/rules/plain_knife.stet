// The apprentice's knife, which gives up if the cuts that are there are in its way. Every written
// ticket's lengths depend on just what it cuts, so it must never change (see apprentice.stet). To
// cut better for the player, change knife.stet.
import ./chords { Landing, Pass, Stroke }
import ./network { Cut, Network }
import ./soundness { is_sound }

// Divides the portions in the order that the stroke reaches them, until there are `limit`.
pub fn slice(network: Network, stroke: Stroke, limit: Int) -> Network {
  claim if is_sound(network) { is_sound(result) }
  claim identical(result.slab, network.slab)
  claim network.portion_count() <= result.portion_count() <= max(limit, network.portion_count())

  var sliced = copy network
  for pass in chords.passes_along(network, stroke) {
    divided = divide(sliced, pass) else continue
    if divided.portion_count() <= limit and is_sound(divided) { sliced = divided }
  }

  sliced
}

// Slices the largest portion by the shortest of several strokes through its middle.
pub fn halve_largest(network: Network) -> Network? {
  claim if result is some(halved) {
    is_sound(halved)
      and identical(halved.slab, network.slab)
      and halved.portion_count() == network.portion_count() + 1
  }

  chords.halving_passes(network)
    .filter_map(pass => divide(network, pass))
    .filter(is_sound)
    .min_by(halved => halved.length())
}

fn divide(network: Network, pass: Pass) -> Network? {
  claim if result is some(divided) {
    identical(divided.slab, network.slab) and divided.portion_count() == network.portion_count() + 1
  }

  chord = try chords.across(network, pass)
  if chord.has_ends_on_one_cut() { return none }
  var marked = network
  add_junction(edit marked, chord.entry.landing)
  add_junction(edit marked, chord.exit.landing)
  cut_between_newest(marked, pass.portion)
}

fn add_junction(edit network: Network, landing: Landing) {
  match landing {
    :on_rim(angle) => network.junctions.push(:on_rim(angle))
    :on_cut(index, share) => split(edit network, index, share)
  }
}

// The cut keeps the part that's before the new junction, and the other part becomes the last cut.
pub fn split(edit network: Network, index: Int, share: F64) {
  (cut, junction) = (network.cuts[index], network.junctions.size)
  network.junctions.push(:inside(network.arc(cut).point_at(share)))
  network.cuts[index] = Cut { ..cut, to: junction, bow: cut.bow * share }
  network.cuts.push(Cut { ..cut, from: junction, bow: cut.bow * (1.0 - share) })
}

// Divides a portion by a cut between the two junctions that have just been added to its edge. The
// part on the cut's right becomes the last portion.
pub fn cut_between_newest(take network: Network, portion: Int) -> Network? {
  to = network.junctions.size - 1
  cut = Cut { from: to - 1, to, left: portion, right: network.portion_count() - 1 }
  if not hand_over_edge(edit network, cut) { return none }
  network.cuts.push(cut)
  network
}

// Walks around the part of a portion that a new cut has on its right, and renames it on each cut
// there. Returns false if the walk doesn't come back to the new cut.
fn hand_over_edge(edit network: Network, new_cut: Cut) -> Bool {
  var junction = new_cut.from
  loop {
    junction = network.stretch_from(junction)?.to else junction
    if junction == new_cut.to { return true }
    index = network.cut_leaving(junction, new_cut.left) else return false
    network.cuts[index] = Cut { ..network.cuts[index].leaving(junction), left: new_cut.right }
    junction = network.cuts[index].to
  }
}
