// The shortest cut that a friend has sent for each job. They're kept apart from the notebook, which
// is all that stars go by, and are checked again as they're read.
import json { Json }
import ./menu { Job }
import ./network { Network }
import ./notebook { Sketch, counts }

pub type FriendsCuts { shortest: Map<Text, Sketch> = Map() }
pub FriendsCuts is Json

pub fn FriendsCuts.new() -> FriendsCuts { FriendsCuts {} }

pub fn FriendsCuts.layout(self, job: Job) -> Network? {
  claim if result is some(layout) { counts(layout, job) }

  layout = (try @shortest.get(job.id)).drawn_on(job.slab)
  if counts(layout, job) { layout } else { none }
}

pub fn FriendsCuts.keep(edit self, job: Job, sent: Network) {
  claim if not counts(sent, job) { identical(self, old self) }
  claim every id: Text {
    id == job.id or identical(@shortest.get(id), (old @shortest).get(id))
  }

  claim if counts(sent, job) {
    @layout(job) is some(kept)
      and kept.length() <= sent.length()
      and (identical(kept, sent) or identical(self, old self))
      and if (old self).layout(job) is some(earlier) { kept.length() <= earlier.length() }
  }

  if not counts(sent, job) { return }
  if @layout(job) is some(earlier) and earlier.length() <= sent.length() { return }
  @shortest[job.id] = Sketch.of(sent)
}

pub fn FriendsCuts.forget(edit self, job: Job) {
  claim not @shortest.has(job.id)
  claim every id: Text {
    id == job.id or identical(@shortest.get(id), (old @shortest).get(id))
  }

  _ = @shortest.swap_remove(job.id)
}
