// Chooses which of a job's layouts to keep, both for the notebook and for friends' cuts.
import ./judge { at_margin, counts, is_set_aside }
import ./menu { Job }
import ./network { Network }
import ./slip

// Two layouts whose lengths differ by less than this are taken to be the same one.
const sameness = 0.005

pub spec fn is_among(layout: Network, layouts: [Network]) -> Bool {
  any other in layouts { identical(other, layout) }
}

// If the layout counts, so does one of these that's at least as short.
pub spec fn is_equaled(layout: Network, layouts: [Network], job: Job) -> Bool {
  not counts(layout, job)
    or any other in layouts { counts(other, job) and other.length() <= layout.length() }
}

// That goes for every margin that the ticket can be given.
pub spec fn is_always_equaled(layout: Network, layouts: [Network], job: Job) -> Bool {
  menu.has(job.id) or every grams in 2..=10 { is_equaled(layout, layouts, at_margin(job, grams)) }
}

pub spec fn is_shortest_first(layouts: [Network]) -> Bool {
  every later in 0..layouts.size {
    every earlier in 0..later { layouts[earlier].length() <= layouts[later].length() }
  }
}

// The few shortest that count come first, and then those that another margin would call for.
pub fn worth_keeping(saved: [Network], added: Network, job: Job, few: Size) -> List<Network> {
  proved require few >= 1 and counts(added, job)
  claim every kept in result {
    identical(kept.slab, job.slab) and (identical(kept, added) or is_among(kept, saved))
  }

  // At most one more is kept for each of the 9 margins, from 2 to 10.
  claim 1 <= result.size <= few + those_set_aside(saved, job).size + 9
  claim if menu.has(job.id) { result.size <= few }
  claim counts(result[0], job) and result[0].length() <= added.length()
  claim every earlier in saved {
    if counts(earlier, job) { result[0].length() <= earlier.length() }
  }

  claim every earlier in saved {
    if is_set_aside(earlier, job) { is_among(earlier, result) }
  }

  claim is_always_equaled(added, result, job)
  claim every earlier in saved { is_always_equaled(earlier, result, job) }

  layouts = saved + [added]
  prove is_among(added, layouts) and every earlier in saved { is_among(earlier, layouts) }
  var kept = thinned(ranked(layouts, job), few)
  if menu.has(job.id) { return kept }
  kept += those_set_aside(saved, job)
  for grams in slip.min_margin..=slip.max_margin {
    invariant every done in 2..grams {
      every layout in layouts { is_equaled(layout, kept, at_margin(job, done)) }
    }

    if shortest_lacking(kept, layouts, at_margin(job, grams)) is some(shortest) {
      kept.push(shortest)
    }
  }

  kept
}

// The shortest of the layouts that count, unless one that's kept is as good.
fn shortest_lacking(kept: [Network], layouts: [Network], job: Job) -> Network? {
  claim if result is some(shortest) { is_among(shortest, layouts) and counts(shortest, job) }
  claim every layout in layouts {
    if result is some(shortest) {
      not counts(layout, job) or shortest.length() <= layout.length()
    } else {
      is_equaled(layout, kept, job)
    }
  }

  shortest = try ranked(layouts, job).first()
  if kept.any(it => it.length() <= shortest.length() and counts(it, job)) { none } else { shortest }
}

// Those that count, shortest first.
pub fn ranked(layouts: [Network], job: Job) -> List<Network> {
  claim every layout in result { is_among(layout, layouts) and counts(layout, job) }
  claim every layout in layouts {
    if counts(layout, job) { is_among(layout, result) }
  }

  claim is_shortest_first(result)

  layouts.filter(layout => counts(layout, job)).sorted_by(layout => layout.length())
}

// The first few layouts that aren't repeats.
pub fn thinned(layouts: [Network], few: Size) -> List<Network> {
  require few >= 1
  claim result.size <= few
  claim every layout in result { is_among(layout, layouts) }
  claim if layouts.size > 0 { result.size > 0 and identical(result[0], layouts[0]) }

  var kept = List<Network>()
  for candidate in layouts {
    is_repeat = kept.any(other => other.length().is_near(candidate.length(), sameness))
    if not is_repeat and kept.size < few { kept.push(candidate) }
  }

  kept
}

pub fn those_set_aside(layouts: [Network], job: Job) -> List<Network> {
  layouts.filter(layout => is_set_aside(layout, job))
}
