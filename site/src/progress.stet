// What the player has achieved, and what they were working on, which are kept in the browser.
import storage
import ./rules/bench { Bench }
import ./rules/menu { Job }
import ./rules/network { Network }
import ./rules/notebook { Notebook }
import ./rules/unfinished { Unfinished }

live saved = storage.slot("notebook", Notebook())

// The saved layouts of each job, shortest first.
pub live layouts = menu.jobs.map(job => @saved.value.layouts(job))

// A job has no stars until its ticket has been filled.
pub live stars = menu.jobs.map(job => @saved.value.stars(job))

pub fn keep(job: Job, layout: Network) { @saved.change(it => it.keep(job, layout)) }

live under_way = storage.slot("unfinished", Map<Text, Unfinished>())

pub fn bench_left(job: Job) -> Bench? { @under_way.value.get(job.id)?.resumed(job) }

pub fn leave_bench(job: Job, bench: Bench) {
  left = Unfinished.of(bench)
  @under_way.change(it => {
    if left is some(cuts) { it[job.id] = cuts } else { _ = it.swap_remove(job.id) }
  })
}

// Each tab has its own, so that a reload doesn't jump to another tab's ticket.
live open_id = storage.slot("open", "", area: :session)

pub fn job_left_open() -> Job {
  menu.jobs.first_where(it => it.id == @open_id.value) else menu.jobs[0]
}

pub fn leave_open(job: Job) { @open_id.set(job.id) }
