// The search that set each job's lengths. To run it for a job, write
// `stet eval site/src/rules/menu.stet 'search.climb(jobs[0], each(0..40), 100)?.length()'`.
import ./menu { Job }

// Slices the slab at random, and then tries random changes, keeping each one that helps.
pub fn climb(job: Job, seed: Int, changes: Int) -> Network? {
  start = Attempt(job.ticket, random_start(job.slab, job.ticket.orders.size, seed))
  var best: Network = try start.settled(job.ticket)?.last(), rng = random.new(seed)
  for _ in 0..changes {
    tried = changed(job.ticket, best, edit rng)?.settled(job.ticket) else continue
    if tried.last().length() < best.length() { best = tried.last() }
  }

  best
}
