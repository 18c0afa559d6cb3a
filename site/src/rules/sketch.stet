// A layout in the form that it's saved in. It has no slab and no length, so whoever reads it has to
// draw it on a job's own slab, and measure it.
import json { Json }
import ../geometry/slab { Slab }
import ./network { Cut, Junction, Network }

pub data Sketch { junctions: List<Junction>, cuts: List<Cut> }
pub Sketch is Json

pub fn Sketch.of(layout: Network) -> Sketch {
  Sketch { junctions: layout.junctions, cuts: layout.cuts }
}

pub fn Sketch.drawn_on(self, slab: Slab) -> Network {
  Network { slab, junctions: @junctions, cuts: @cuts }
}
