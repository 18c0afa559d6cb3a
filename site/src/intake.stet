// Takes in a ticket that's been written or received.
import worker
import ./progress
import ./rules/apprentice
import ./rules/menu { Job }
import ./rules/rail { Refusal }
import ./rules/slip { Slip }

// The job that a slip is for. If it's new, nothing is saved until the apprentice has tried it.
pub fn job_for(slip: Slip) -> Job {
  if progress.look_up(slip) is some(job) { return job }
  (slab, ticket) = (slip.slab(), slip.ticket())
  marks = await worker.run(() => apprentice.try_out(slab, ticket)) else fail Refusal.no_apprentice
  progress.hang(slip, marks)
}

// It takes the focus, which brings it into sight at the end of a long form.
pub view Waiting() {
  <p class="row" role="status" tabindex="-1" autofocus>
    <span class="spinner"></span>"The apprentice is trying this ticket…"
  </p>
}
