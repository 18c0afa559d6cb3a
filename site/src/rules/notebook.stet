// The player's shortest layouts for each job. It saves the cuts and not their lengths, and checks
// them again as they're read, so a damaged or outdated entry can't hold a record.
import json { Json }
import ../geometry/slab { Slab }
import ./menu { Job }
import ./network { Cut, Junction, Network, rounding_keeps_order }
import ./slip
import ./soundness { is_sound }
import ./ticket { Ticket }

const layouts_per_job = 6

// Two layouts whose lengths differ by less than this are taken to be the same one.
const sameness = 0.005

pub data Sketch { junctions: List<Junction>, cuts: List<Cut> }
pub Sketch is Json

pub fn Sketch.of(layout: Network) -> Sketch {
  Sketch { junctions: layout.junctions, cuts: layout.cuts }
}

pub fn Sketch.drawn_on(self, slab: Slab) -> Network {
  Network { slab, junctions: @junctions, cuts: @cuts }
}

// A layout that's waiting to go in the notebook, and the margin that it was saved at.
pub data Leaf { margin: Int, sketch: Sketch } where slip.is_margin(margin)
pub Leaf is Json { is_saved = true }

pub type Notebook { pages: Map<Text, List<Sketch>> = Map() }
pub Notebook is Json

pub fn Notebook.new() -> Notebook { Notebook {} }

// Whether a layout fills the job's ticket, on the job's own slab.
pub fn counts(layout: Network, job: Job) -> Bool {
  claim result
    == (identical(layout.slab, job.slab)
      and is_sound(layout)
      and layout.length() >= 0.0
      and job.ticket.can_be_met(layout.weights(job.ticket.total())))

  can_fill(layout, job.slab, job.ticket)
}

// The same, of a ticket that has no lengths yet.
pub fn can_fill(layout: Network, slab: Slab, ticket: Ticket) -> Bool {
  // The count comes first, since a link can hold a layout that's too large to check for tangles.
  if layout.portion_count() != ticket.orders.size { return false }

  // A length that isn't a number would be rounded to the best score there is.
  if not (layout.slab.is_same_as(slab) and is_sound(layout) and layout.length() >= 0.0) {
    return false
  }

  weights = layout.weights(ticket.total())
  ticket.is_filled_by(weights, ticket.match_by_size(weights))
}

// Whether a layout is kept though it doesn't count, since an edit of the margin could make it
// count.
pub fn is_set_aside(layout: Network, job: Job) -> Bool {
  claim result
    == (not menu.has(job.id)
      and not counts(layout, job)
      and can_fill(layout, job.slab, Ticket { ..job.ticket, margin: 10.0 }))

  widest = Ticket { ..job.ticket, margin: slip.on_the_scale(slip.max_margin) }
  not menu.has(job.id) and not counts(layout, job) and can_fill(layout, job.slab, widest)
}

// All that's written on a job's page, whether it counts or not.
fn Notebook.page(self, job: Job) -> List<Network> {
  sketches = @pages.get(job.id) else return []
  sketches.map(sketch => sketch.drawn_on(job.slab))
}

pub spec fn is_among(layout: Network, layouts: [Network]) -> Bool {
  any other in layouts { identical(other, layout) }
}

// The job as its ticket would be after an edit of the margin. Its lengths to beat aren't renewed.
pub fn at_margin(job: Job, grams: Int) -> Job {
  Job { ..job, ticket: Ticket { ..job.ticket, margin: slip.on_the_scale(grams) } }
}

// If the layout counts, so does one of these that's at least as short.
pub spec fn is_equaled(layout: Network, layouts: [Network], job: Job) -> Bool {
  not counts(layout, job)
    or any other in layouts { counts(other, job) and other.length() <= layout.length() }
}

// That goes for every margin that the ticket can be given.
pub spec fn is_always_equaled(layout: Network, layouts: [Network], job: Job) -> Bool {
  menu.has(job.id) or every grams in 2..=10 { is_equaled(layout, layouts, at_margin(job, grams)) }
}

spec fn is_shortest_first(layouts: [Network]) -> Bool {
  every later in 0..layouts.size {
    every earlier in 0..later { layouts[earlier].length() <= layouts[later].length() }
  }
}

pub fn Notebook.layouts(self, job: Job) -> List<Network> {
  claim every layout in result { is_among(layout, @page(job)) and counts(layout, job) }
  claim every layout in @page(job) {
    if counts(layout, job) { is_among(layout, result) }
  }

  claim is_shortest_first(result)

  ranked(@page(job), job)
}

fn ranked(layouts: [Network], job: Job) -> List<Network> {
  claim every layout in result { is_among(layout, layouts) and counts(layout, job) }
  claim every layout in layouts {
    if counts(layout, job) { is_among(layout, result) }
  }

  claim is_shortest_first(result)

  layouts.filter(layout => counts(layout, job)).sorted_by(layout => layout.length())
}

// Others may count too, but are only kept for the sake of another margin.
pub fn Notebook.best(self, job: Job) -> List<Network> { thinned(@layouts(job), layouts_per_job) }

pub fn Notebook.set_aside(self, job: Job) -> List<Network> {
  claim every layout in result { is_among(layout, @page(job)) and is_set_aside(layout, job) }
  claim every layout in @page(job) {
    if is_set_aside(layout, job) { is_among(layout, result) }
  }

  those_set_aside(@page(job), job).sorted_by(layout => layout.length())
}

fn those_set_aside(layouts: [Network], job: Job) -> List<Network> {
  layouts.filter(layout => is_set_aside(layout, job))
}

pub fn Notebook.stars(self, job: Job) -> Int {
  claim every layout in @page(job) {
    if counts(layout, job) { result >= job.rank(layout.centimeters()).stars }
  }

  claim result == 0 or any layout in @page(job) {
    counts(layout, job) and result == job.rank(layout.centimeters()).stars
  }

  layouts = @layouts(job)
  shortest = layouts.first() else return 0
  prove every layout in layouts { shortest.centimeters() <= layout.centimeters() } by {
    rounding_keeps_order(shortest.length(), layout.length())
  }

  job.rank(shortest.centimeters()).stars
}

pub fn Notebook.keep(edit self, job: Job, layout: Network) {
  claim if not counts(layout, job) { identical(self, old self) }
  claim every id: Text {
    id == job.id or identical(@pages.get(id), (old @pages).get(id))
  }

  claim every kept in @page(job) {
    identical(kept, layout) or is_among(kept, (old self).page(job))
  }

  claim if counts(layout, job) {
    @page(job).size >= 1
      and counts(@page(job)[0], job)
      and @page(job)[0].length() <= layout.length()
      and every earlier in (old self).page(job) {
        if counts(earlier, job) { @page(job)[0].length() <= earlier.length() }
      }
  }

  // Besides the best six and those that are set aside, it keeps at most one for each margin.
  claim if counts(layout, job) {
    @page(job).size <= 6 + those_set_aside((old self).page(job), job).size + 9
  }

  claim if counts(layout, job) and menu.has(job.id) { @page(job).size <= 6 }

  // Playing with a narrow margin never costs a layout that needs a wider one.
  claim every earlier in (old self).page(job) {
    if is_set_aside(earlier, job) { is_among(earlier, @page(job)) }
  }

  // Whichever margin the player goes back to, the shortest layout that fills it is still there.
  claim every earlier in (old self).page(job) { is_always_equaled(earlier, @page(job), job) }
  claim if counts(layout, job) { is_always_equaled(layout, @page(job), job) }

  // Saving a layout never costs the player a star, and brings all that it has earned.
  claim if @stars(job) returns now and (old self).stars(job) returns before { now >= before }
  claim if counts(layout, job) and @stars(job) returns now and layout.centimeters() returns score {
    now >= job.rank(score).stars
  }

  if not counts(layout, job) { return }
  kept = worth_keeping(@page(job), layout, job, layouts_per_job)
  proof rounding_keeps_order(kept[0].length(), layout.length())
  @pages[job.id] = kept.map(Sketch.of)
  prove identical(@page(job), kept)
}

pub fn Notebook.take_in(edit self, job: Job, leaves: [Leaf]) {
  for leaf in leaves {
    @keep(at_margin(job, leaf.margin), leaf.sketch.drawn_on(job.slab))
  }
}

// This follows from what `keep` claims. `edited` has the lengths to beat of its own margin.
pub proof fn going_back_to_a_margin_costs_no_star(
  before: Notebook,
  after: Notebook,
  job: Job,
  edited: Job,
  grams: Int,
) {
  require every earlier in before.page(job) { is_always_equaled(earlier, after.page(job), job) }
  require not menu.has(job.id), edited.id == job.id, identical(edited.slab, job.slab)
  require 2 <= grams <= 10, identical(edited.ticket, at_margin(job, grams).ticket)
  claim if after.stars(edited) returns now and before.stars(edited) returns had { now >= had }

  prove identical(before.page(edited), before.page(job))
  prove identical(after.page(edited), after.page(job))
  prove every earlier in before.page(job) { is_equaled(earlier, after.page(job), edited) }
  prove every earlier in before.page(job) {
    every other in after.page(job) {
      if other.length() <= earlier.length() { other.centimeters() <= earlier.centimeters() }
    }
  } by {
    rounding_keeps_order(other.length(), earlier.length())
  }
}

pub fn Notebook.forget(edit self, job: Job) {
  claim not @pages.has(job.id)
  claim every id: Text {
    id == job.id or identical(@pages.get(id), (old @pages).get(id))
  }

  _ = @pages.swap_remove(job.id)
}

// The few shortest that count come first, and then those that another margin would call for.
pub fn worth_keeping(saved: [Network], added: Network, job: Job, few: Size) -> List<Network> {
  proved require few >= 1 and counts(added, job)
  claim every kept in result {
    identical(kept.slab, job.slab) and (identical(kept, added) or is_among(kept, saved))
  }

  claim 1 <= result.size <= few + those_set_aside(saved, job).size + 9
  claim if menu.has(job.id) { result.size <= few }
  claim counts(result[0], job) and result[0].length() <= added.length()
  claim every earlier in saved {
    if counts(earlier, job) { result[0].length() <= earlier.length() }
  }

  claim every earlier in saved {
    if is_set_aside(earlier, job) { is_among(earlier, result) }
  }

  claim is_always_equaled(added, result, job)
  claim every earlier in saved { is_always_equaled(earlier, result, job) }

  layouts = saved + [added]
  prove is_among(added, layouts) and every earlier in saved { is_among(earlier, layouts) }
  var kept = thinned(ranked(layouts, job), few)
  if menu.has(job.id) { return kept }
  kept += those_set_aside(saved, job)
  for grams in slip.min_margin..=slip.max_margin {
    invariant every done in 2..grams {
      every layout in layouts { is_equaled(layout, kept, at_margin(job, done)) }
    }

    if shortest_lacking(kept, layouts, at_margin(job, grams)) is some(shortest) {
      kept.push(shortest)
    }
  }

  kept
}

// The shortest of the layouts that count, unless one that's kept is as good.
fn shortest_lacking(kept: [Network], layouts: [Network], job: Job) -> Network? {
  claim if result is some(shortest) { is_among(shortest, layouts) and counts(shortest, job) }
  claim every layout in layouts {
    if result is some(shortest) {
      not counts(layout, job) or shortest.length() <= layout.length()
    } else {
      is_equaled(layout, kept, job)
    }
  }

  shortest = try ranked(layouts, job).first()
  if kept.any(it => it.length() <= shortest.length() and counts(it, job)) { none } else { shortest }
}

// The first few layouts that aren't repeats.
fn thinned(layouts: [Network], few: Size) -> List<Network> {
  require few >= 1
  claim result.size <= few
  claim every layout in result { is_among(layout, layouts) }
  claim if layouts.size > 0 { result.size > 0 and identical(result[0], layouts[0]) }

  var kept = List<Network>()
  for candidate in layouts {
    is_repeat = kept.any(other => other.length().is_near(candidate.length(), sameness))
    if not is_repeat and kept.size < few { kept.push(candidate) }
  }

  kept
}
