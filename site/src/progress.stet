// What the player has achieved, which is kept in the browser.
import storage
import ./rules/menu { Job }
import ./rules/network { Network }
import ./rules/notebook { Notebook }

live saved = storage.slot("notebook", Notebook())

// The saved layouts of each job, shortest first.
pub live layouts = menu.jobs.map(job => @saved.value.layouts(job))

// A job has no stars until its ticket has been filled.
pub live stars = menu.jobs.map(job => @saved.value.stars(job))

pub fn keep(job: Job, layout: Network) { @saved.change(it => it.keep(job, layout)) }
