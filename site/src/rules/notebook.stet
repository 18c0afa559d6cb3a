// The player's shortest layouts for each job. It saves the cuts and not their lengths, and checks
// them again as they're read, so a damaged or outdated entry can't hold a record.
import json { Json }
import ./judge { at_margin, counts, is_set_aside }
import ./keeping {
  is_always_equaled, is_among, is_equaled, is_shortest_first, ranked, thinned, those_set_aside,
  worth_keeping,
}
import ./menu { Job }
import ./network { Network, rounding_keeps_order }
import ./sketch { Sketch }

const layouts_per_job = 6

pub type Notebook { pages: Map<Text, List<Sketch>> = Map() }
pub Notebook is Json

pub fn Notebook.new() -> Notebook { Notebook {} }

// All that's written on a job's page, whether it counts or not.
fn Notebook.page(self, job: Job) -> List<Network> {
  sketches = @pages.get(job.id) else return []
  sketches.map(sketch => sketch.drawn_on(job.slab))
}

// Shortest first.
pub fn Notebook.all_that_count(self, job: Job) -> List<Network> {
  claim every layout in result { is_among(layout, @page(job)) and counts(layout, job) }
  claim every layout in @page(job) {
    if counts(layout, job) { is_among(layout, result) }
  }

  claim is_shortest_first(result)

  ranked(@page(job), job)
}

// The six that the page lists. Others may count too, but are only kept for the sake of another
// margin.
pub fn Notebook.best(self, job: Job) -> List<Network> {
  thinned(@all_that_count(job), layouts_per_job)
}

pub fn Notebook.set_aside(self, job: Job) -> List<Network> {
  claim every layout in result { is_among(layout, @page(job)) and is_set_aside(layout, job) }
  claim every layout in @page(job) {
    if is_set_aside(layout, job) { is_among(layout, result) }
  }

  those_set_aside(@page(job), job).sorted_by(layout => layout.length())
}

pub fn Notebook.stars(self, job: Job) -> Int {
  claim every layout in @page(job) {
    if counts(layout, job) { result >= job.rank(layout.centimeters()).stars }
  }

  claim result == 0 or any layout in @page(job) {
    counts(layout, job) and result == job.rank(layout.centimeters()).stars
  }

  layouts = @all_that_count(job)
  shortest = layouts.first() else return 0
  prove every layout in layouts { shortest.centimeters() <= layout.centimeters() } by {
    rounding_keeps_order(shortest.length(), layout.length())
  }

  job.rank(shortest.centimeters()).stars
}

pub fn Notebook.keep(edit self, job: Job, layout: Network) {
  claim if not counts(layout, job) { identical(self, old self) }
  claim every id: Text {
    id == job.id or identical(@pages.get(id), (old @pages).get(id))
  }

  claim every kept in @page(job) {
    identical(kept, layout) or is_among(kept, (old self).page(job))
  }

  claim if counts(layout, job) {
    @page(job).size >= 1
      and counts(@page(job)[0], job)
      and @page(job)[0].length() <= layout.length()
      and every earlier in (old self).page(job) {
        if counts(earlier, job) { @page(job)[0].length() <= earlier.length() }
      }
  }

  // Besides the best six and those that are set aside, it keeps at most one for each of the 9
  // margins.
  claim if counts(layout, job) {
    @page(job).size <= 6 + those_set_aside((old self).page(job), job).size + 9
  }

  claim if counts(layout, job) and menu.has(job.id) { @page(job).size <= 6 }

  // Playing with a narrow margin never costs a layout that needs a wider one.
  claim every earlier in (old self).page(job) {
    if is_set_aside(earlier, job) { is_among(earlier, @page(job)) }
  }

  // Whichever margin the player goes back to, the shortest layout that fills it is still there.
  claim every earlier in (old self).page(job) { is_always_equaled(earlier, @page(job), job) }
  claim if counts(layout, job) { is_always_equaled(layout, @page(job), job) }

  // Saving a layout never costs the player a star, and brings all that it has earned.
  claim if @stars(job) returns now and (old self).stars(job) returns before { now >= before }
  claim if counts(layout, job) and @stars(job) returns now and layout.centimeters() returns score {
    now >= job.rank(score).stars
  }

  if not counts(layout, job) { return }
  kept = worth_keeping(@page(job), layout, job, layouts_per_job)
  proof rounding_keeps_order(kept[0].length(), layout.length())
  @pages[job.id] = kept.map(Sketch.of)
  prove identical(@page(job), kept)
}

// This follows from what `keep` claims. `edited` has the lengths to beat of its own margin.
pub proof fn going_back_to_a_margin_costs_no_star(
  before: Notebook,
  after: Notebook,
  job: Job,
  edited: Job,
  grams: Int,
) {
  require every earlier in before.page(job) { is_always_equaled(earlier, after.page(job), job) }
  require not menu.has(job.id), edited.id == job.id, identical(edited.slab, job.slab)
  require 2 <= grams <= 10, identical(edited.ticket, at_margin(job, grams).ticket)
  claim if after.stars(edited) returns now and before.stars(edited) returns had { now >= had }

  prove identical(before.page(edited), before.page(job))
  prove identical(after.page(edited), after.page(job))
  prove every earlier in before.page(job) { is_equaled(earlier, after.page(job), edited) }
  prove every earlier in before.page(job) {
    every other in after.page(job) {
      if other.length() <= earlier.length() { other.centimeters() <= earlier.centimeters() }
    }
  } by {
    rounding_keeps_order(other.length(), earlier.length())
  }
}

pub fn Notebook.forget(edit self, job: Job) {
  claim not @pages.has(job.id)
  claim every id: Text {
    id == job.id or identical(@pages.get(id), (old @pages).get(id))
  }

  _ = @pages.swap_remove(job.id)
}
