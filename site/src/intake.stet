// Takes in a ticket that's been written or received, and has the apprentice try it.
import worker
import ./progress/tickets
import ./rules/apprentice { Marks }
import ./rules/menu { Job }
import ./rules/rail { Refusal }
import ./rules/slip { Slip }

// The job that a slip is for. If it's new, nothing is saved until the apprentice has tried it.
pub fn job_for(slip: Slip) -> Job {
  if tickets.look_up(slip) is some(job) { return job }
  marks = await try_out(slip)
  tickets.hang(slip, marks)
}

pub fn try_out(slip: Slip) -> Marks? {
  (slab, ticket) = (slip.slab(), slip.ticket())
  await worker.run(() => apprentice.try_out(slab, ticket)) else fail Refusal.no_apprentice
}

// It takes the focus, which brings it into sight at the end of a long form.
pub view Waiting() {
  <p class="row" role="status" tabindex="-1" autofocus>
    <span class="spinner"></span>"The apprentice is trying this ticket…"
  </p>
}
