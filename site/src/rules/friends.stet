// The cuts that friends have sent. Each job has a list of them, with the shortest for each margin.
// They're kept apart from the notebook, which is all that stars go by, and are checked again as
// they're read.
import json { Json }
import ./judge { counts, is_set_aside }
import ./keeping { is_always_equaled, is_among, worth_keeping }
import ./menu { Job }
import ./network { Network }
import ./sketch { Sketch }

// A job's list is stored as its first cut and the rest, under names from when it had only one. That
// has to stay. A tab that's still running an earlier version would read any other shape as empty,
// and erase it with its next save. Only `all`, `set_all`, `forget` and `is_same_except` know of it.
pub type FriendsCuts { heads: Map<Text, Sketch> = Map(), tails: Map<Text, List<Sketch>> = Map() }

pub FriendsCuts is Json {
  heads as "shortest"
  tails as "earlier"
}

pub fn FriendsCuts.new() -> FriendsCuts { FriendsCuts {} }

// All that's kept for a job, whether it counts or not.
fn FriendsCuts.all(self, job: Job) -> List<Network> {
  head = @heads.get(job.id) else return []
  [head.drawn_on(job.slab)] + (@tails.get(job.id) else []).map(it => it.drawn_on(job.slab))
}

fn FriendsCuts.set_all(edit self, job: Job, layouts: [Network]) {
  @heads[job.id] = Sketch.of(layouts[0])
  @tails[job.id] = layouts[1..].map(Sketch.of)
}

pub fn FriendsCuts.forget(edit self, job: Job) {
  claim not @heads.has(job.id) and not @tails.has(job.id)
  claim @is_same_except(job.id, old self)

  _ = @heads.swap_remove(job.id)
  _ = @tails.swap_remove(job.id)
}

spec fn FriendsCuts.is_same_except(self, changed: Str, before: FriendsCuts) -> Bool {
  every id: Text {
    id == changed
      or (identical(@heads.get(id), before.heads.get(id))
        and identical(@tails.get(id), before.tails.get(id)))
  }
}

// The shortest that counts.
pub fn FriendsCuts.to_beat(self, job: Job) -> Network? {
  claim if result is some(layout) { counts(layout, job) and is_among(layout, @all(job)) }

  claim every other in @all(job) {
    if counts(other, job) { result is some(layout) and layout.length() <= other.length() }
  }

  @all(job).filter(layout => counts(layout, job)).min_by(layout => layout.length())
}

pub fn FriendsCuts.set_aside(self, job: Job) -> List<Network> {
  claim every layout in result { identical(layout.slab, job.slab) and not counts(layout, job) }
  claim every layout in @all(job) {
    if is_set_aside(layout, job) { is_among(layout, result) }
  }

  @all(job).filter(layout => is_set_aside(layout, job))
}

pub fn FriendsCuts.keep(edit self, job: Job, sent: Network) {
  claim if not counts(sent, job) { identical(self, old self) }
  claim @is_same_except(job.id, old self)

  // A cut that needs a wider margin isn't lost to one that fits this one.
  claim if @all(job) returns now {
    every waiting in (old self).all(job) {
      if is_set_aside(waiting, job) { is_among(waiting, now) }
    }
  }

  // Whichever margin the player goes back to, the shortest cut that fills it is still there.
  claim if @all(job) returns now {
    (every earlier in (old self).all(job) { is_always_equaled(earlier, now, job) })
      and if counts(sent, job) { is_always_equaled(sent, now, job) }
  }

  claim if counts(sent, job) and @all(job) returns _ and @to_beat(job) returns found {
    found is some(kept)
      and kept.length() <= sent.length()
      and (identical(kept, sent) or is_among(kept, (old self).all(job)))
      and if (old self).to_beat(job) is some(earlier) { kept.length() <= earlier.length() }
  }

  if not counts(sent, job) { return }
  kept = worth_keeping(@all(job), sent, job, 1)
  @set_all(job, kept)
  prove if @all(job) returns now { identical(now, kept) }
}
