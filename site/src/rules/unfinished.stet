// Cuts that don't fill their ticket yet, in the form that they're saved in. They're checked again
// as they're read, since a save may be damaged.
import json { Json }
import ./bench { Bench }
import ./menu { Job }
import ./network { Cut, Junction, Network }
import ./soundness { is_sound }

pub type Unfinished { junctions: List<Junction>, cuts: List<Cut>, is_named_by_hand: Bool }
pub Unfinished is Json

// Cuts that fill the ticket go in the notebook instead.
pub fn Unfinished.of(bench: Bench) -> Unfinished? {
  claim (result is none) == bench.is_filled()

  if bench.is_filled() { return none }
  layout = if bench.has_every_portion() { bench.numbered_by_order() } else { bench.network }
  Unfinished {
    junctions: layout.junctions,
    cuts: layout.cuts,
    is_named_by_hand: bench.is_named_by_hand,
  }
}

pub fn Unfinished.resumed(self, job: Job) -> Bench? {
  claim if result is some(resumed) {
    identical(resumed.ticket, job.ticket)
      and identical(resumed.network, Network { slab: job.slab, junctions: @junctions, cuts: @cuts })
      and not resumed.is_filled()
  }

  layout = Network { slab: job.slab, junctions: @junctions, cuts: @cuts }
  if layout.portion_count() > job.ticket.orders.size or not is_sound(layout) { return none }
  bench = Bench.restored(job.ticket, layout, is_named_by_hand: @is_named_by_hand)
  if bench.is_filled() { none } else { bench }
}
