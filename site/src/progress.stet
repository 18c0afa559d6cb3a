// What the player has achieved, which is kept in the browser.
import storage
import ./rules/menu { Job, Rank }
import ./rules/network { Centimeters, Network }
import ./rules/notebook { Notebook }

live saved = storage.slot("notebook", Notebook())

// The saved layouts of each job, shortest first.
pub live layouts = menu.jobs.map(job => @saved.value.layouts(job))

pub fn best(job_number: Int) -> Centimeters? { @layouts[job_number].first()?.centimeters() }
pub fn rank(job_number: Int) -> Rank? { menu.jobs[job_number].rank(try best(job_number)) }

pub fn keep(job: Job, layout: Network) { @saved.change(it => it.keep(job, layout)) }
