// Each job's cuts that don't fill its ticket yet, as they were last left in any tab.
import storage
import ../rules/bench { Bench }
import ../rules/menu { Job }
import ../rules/unfinished { Unfinished }

live slot = storage.slot("unfinished", Map<Text, Unfinished>())

pub fn bench_left(job: Job) -> Bench? { @slot.value.get(job.id)?.resumed(job) }

pub fn leave(job: Job, bench: Bench) {
  left = Unfinished.of(bench)
  @slot.change(it => {
    if left is some(cuts) { it[job.id] = cuts } else { _ = it.swap_remove(job.id) }
  })
}

// Cuts that were left later, in another tab, stay as they are.
pub fn update(job: Job, before: Bench, after: Bench) {
  @slot.read_again()
  if @slot.value.get(job.id) == Unfinished.of(before) { leave(job, after) }
}

pub fn forget(job: Job) { @slot.change(it => _ = it.swap_remove(job.id)) }
