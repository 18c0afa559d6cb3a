// The search that set each job's lengths. To run it for a job, write
// `stet eval site/src/rules/menu.stet 'search.climb(jobs[0], each(0..40), 100)?.length()'`.
import random { Rng }
import ./film
import ./knife
import ./matching { Matching }
import ./menu { Job }
import ./network { Network }
import ./rearranging
import ./samples { hacked }

// Slices the slab at random, and then tries random changes, keeping each one that helps.
pub fn climb(job: Job, seed: Int, changes: Int) -> Network? {
  start = hacked(job.slab, job.ticket.orders.size, seed)
  var best = try settled(job, start, by_size(job, start)), rng = random.new(seed)
  for _ in 0..changes {
    tried = changed(job, best, edit rng) else continue
    if tried.length() < best.length() { best = tried }
  }

  best
}

fn changed(job: Job, network: Network, edit rng: Rng) -> Network? {
  var matching = by_size(job, network)
  cut = rng.below(network.cuts.size)
  match rng.below(3) {
    0 => settled(job, try rearranging.flip(network, cut), matching)
    1 => {
      recut = try knife.halve_largest(try rearranging.remove(network, cut))
      settled(job, recut, by_size(job, recut))
    }
    else => {
      matching.trade(rng.below(network.portion_count()), rng.below(network.portion_count()))
      settled(job, network, matching)
    }
  }
}

fn by_size(job: Job, network: Network) -> Matching {
  job.ticket.match_by_size(network.weights(job.ticket.total()))
}

fn settled(job: Job, network: Network, matching: Matching) -> Network? {
  evened = try film.even_out(network, job.ticket, matching)?.last()
  (try film.relax(evened, job.ticket, matching)).last()
}
