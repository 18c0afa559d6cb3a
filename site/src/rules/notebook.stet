// The player's shortest layouts for each job. It saves the cuts and not their lengths, and checks
// them again as they're read, so a damaged or outdated entry can't hold a record.
import json { Json }
import ./bench { Bench }
import ./menu { Job }
import ./network { Cut, Junction, Network }
import ./soundness { is_sound }

const layouts_per_job = 6

// Two layouts whose lengths differ by less than this are taken to be the same one.
const sameness = 0.005

data Sketch { junctions: List<Junction>, cuts: List<Cut> }
Sketch is Json

pub type Notebook { pages: Map<Text, List<Sketch>> = Map() }
pub Notebook is Json

pub fn Notebook.new() -> Notebook { Notebook {} }

// The shortest comes first.
pub fn Notebook.layouts(self, job: Job) -> List<Network> {
  sketches = @pages.get(job.id) else return []
  sketches
    .map(sketch => Network { slab: job.slab, junctions: sketch.junctions, cuts: sketch.cuts })
    .filter(
      layout => layout.portion_count() == job.ticket.orders.size
        and is_sound(layout)
        and Bench(copy job.ticket, layout).is_filled()
    )
    .sorted_by(layout => layout.length())
}

pub fn Notebook.keep(edit self, job: Job, layout: Network) {
  var kept = List<Network>()
  for candidate in (@layouts(job) + [layout]).sorted_by(it => it.length()) {
    is_repeat = kept.any(other => other.length().is_near(candidate.length(), sameness))
    if not is_repeat and kept.size < layouts_per_job { kept.push(candidate) }
  }

  @pages[job.id] = kept.map(it => Sketch { junctions: it.junctions, cuts: it.cuts })
}
