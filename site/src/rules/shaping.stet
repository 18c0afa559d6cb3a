// Dragging junctions and bowing cuts, which changes the portions' shapes but not their neighbors.
import ../geometry/point { Point }
import ./network { Network }
import ./soundness { is_sound }

// Something that the player can take hold of.
pub type Handle = junction(Int) | cut(Int)

pub fn handles(network: Network) -> List<Handle> {
  List.filled_by(network.cuts.size, index => Handle.cut(index))
    + List.filled_by(network.junctions.size, index => Handle.junction(index))
}

pub fn Handle.position(self, network: Network) -> Point {
  match self {
    :junction(index) => network.position(index)
    :cut(index) => network.arc(network.cuts[index]).middle()
  }
}

// Pulls a handle as far toward `target` as it can go without tangling anything.
pub fn pull(network: Network, handle: Handle, target: Point) -> Network {
  claim if is_sound(network) { is_sound(result) }
  claim identical(result.slab, network.slab) and result.portion_count() == network.portion_count()
  claim result.neighbors() == network.neighbors()

  start = handle.position(network)
  var best = network, reached = 0.0, step = 1.0
  while reached < 1.0 and step > 0.004 {
    tried = placed(network, handle, start.mix(target, reached + step))
    if is_sound(tried) { (best, reached) = (tried, reached + step) }
    step /= 2.0
  }

  best
}

fn placed(take network: Network, handle: Handle, point: Point) -> Network {
  match handle {
    :cut(index) => network.cuts[index].bow = network.arc(network.cuts[index]).bow_toward(point)
    :junction(index) => network.junctions[index] = match network.junctions[index] {
      :inside(_) => :inside(point)
      :on_rim(_) => :on_rim(network.slab.angle_toward(point))
    }
  }

  network
}
