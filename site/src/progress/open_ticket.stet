// Which ticket is open. Each tab has its own, so that a reload doesn't jump to another tab's.
import storage
import ../rules/menu { Job }
import ./tickets

live slot = storage.slot("open", "", area: :session)

pub fn recall() -> Job {
  tickets.jobs.first_where(it => it.id == @slot.value) else menu.jobs[0]
}

pub fn remember(job: Job) { @slot.set(job.id) }
