// The shortest cut that a friend has sent for each job. They're kept apart from the notebook, which
// is all that stars go by, and are checked again as they're read.
import json { Json }
import ./judge { counts, is_set_aside }
import ./keeping { is_always_equaled, is_among, worth_keeping }
import ./menu { Job }
import ./network { Network }
import ./sketch { Sketch }

pub type FriendsCuts {
  shortest: Map<Text, Sketch> = Map(),
  // The cuts that are kept for other margins than the one that `shortest` was chosen by.
  earlier: Map<Text, List<Sketch>> = Map(),
}

pub FriendsCuts is Json

pub fn FriendsCuts.new() -> FriendsCuts { FriendsCuts {} }

// All that's kept for a job, whether it counts or not.
fn FriendsCuts.all(self, job: Job) -> List<Network> {
  latest = @shortest.get(job.id) else return []
  [latest.drawn_on(job.slab)] + (@earlier.get(job.id) else []).map(it => it.drawn_on(job.slab))
}

pub fn FriendsCuts.layout(self, job: Job) -> Network? {
  claim if result is some(layout) { counts(layout, job) and is_among(layout, @all(job)) }

  claim every other in @all(job) {
    if counts(other, job) { result is some(layout) and layout.length() <= other.length() }
  }

  @all(job).filter(layout => counts(layout, job)).min_by(layout => layout.length())
}

pub fn FriendsCuts.set_aside(self, job: Job) -> List<Network> {
  claim every layout in result { identical(layout.slab, job.slab) and not counts(layout, job) }
  claim every layout in @all(job) {
    if is_set_aside(layout, job) { is_among(layout, result) }
  }

  @all(job).filter(layout => is_set_aside(layout, job))
}

spec fn FriendsCuts.is_same_except(self, changed: Str, before: FriendsCuts) -> Bool {
  every id: Text {
    id == changed
      or (identical(@shortest.get(id), before.shortest.get(id))
        and identical(@earlier.get(id), before.earlier.get(id)))
  }
}

pub fn FriendsCuts.keep(edit self, job: Job, sent: Network) {
  claim if not counts(sent, job) { identical(self, old self) }
  claim @is_same_except(job.id, old self)

  // A cut that needs a wider margin isn't lost to one that fits this one.
  claim if @all(job) returns now {
    every waiting in (old self).all(job) {
      if is_set_aside(waiting, job) { is_among(waiting, now) }
    }
  }

  // Whichever margin the player goes back to, the shortest cut that fills it is still there.
  claim if @all(job) returns now {
    (every earlier in (old self).all(job) { is_always_equaled(earlier, now, job) })
      and if counts(sent, job) { is_always_equaled(sent, now, job) }
  }

  claim if counts(sent, job) and @all(job) returns _ and @layout(job) returns found {
    found is some(kept)
      and kept.length() <= sent.length()
      and (identical(kept, sent) or is_among(kept, (old self).all(job)))
      and if (old self).layout(job) is some(earlier) { kept.length() <= earlier.length() }
  }

  if not counts(sent, job) { return }
  kept = worth_keeping(@all(job), sent, job, 1)
  @shortest[job.id] = Sketch.of(kept[0])
  @earlier[job.id] = kept[1..].map(Sketch.of)
  prove if @all(job) returns now { identical(now, kept) }
}

pub fn FriendsCuts.forget(edit self, job: Job) {
  claim not @shortest.has(job.id) and not @earlier.has(job.id)
  claim @is_same_except(job.id, old self)

  _ = @shortest.swap_remove(job.id)
  _ = @earlier.swap_remove(job.id)
}
