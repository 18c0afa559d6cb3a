// Whether a layout counts for a job, or could with another margin. Every layout that's read from a
// save or a link is judged here before its length is believed.
import ../geometry/slab { Slab }
import ./menu { Job }
import ./network { Network }
import ./slip
import ./soundness { is_sound }
import ./ticket { Ticket }

// Whether a layout fills the job's ticket, on the job's own slab.
pub fn counts(layout: Network, job: Job) -> Bool {
  claim result
    == (identical(layout.slab, job.slab)
      and is_sound(layout)
      and layout.length() >= 0.0
      and job.ticket.can_be_met(layout.weights(job.ticket.total())))

  can_fill(layout, job.slab, job.ticket)
}

// The same, of a ticket that has no lengths yet.
pub fn can_fill(layout: Network, slab: Slab, ticket: Ticket) -> Bool {
  // The count comes first, since a link can hold a layout that's too large to check for tangles.
  if layout.portion_count() != ticket.orders.size { return false }

  // A length that isn't a number would be rounded to the best score there is.
  if not (layout.slab.is_same_as(slab) and is_sound(layout) and layout.length() >= 0.0) {
    return false
  }

  weights = layout.weights(ticket.total())
  ticket.is_filled_by(weights, ticket.match_by_size(weights))
}

// Whether a layout is kept though it doesn't count, since an edit of the margin could make it
// count.
pub fn is_set_aside(layout: Network, job: Job) -> Bool {
  claim result
    == (not menu.has(job.id)
      and not counts(layout, job)
      and can_fill(layout, job.slab, Ticket { ..job.ticket, margin: 10.0 }))

  widest = Ticket { ..job.ticket, margin: slip.on_the_scale(slip.max_margin) }
  not menu.has(job.id) and not counts(layout, job) and can_fill(layout, job.slab, widest)
}

// The job as its ticket would be after an edit of the margin. Its lengths to beat aren't renewed.
pub fn at_margin(job: Job, grams: Int) -> Job {
  Job { ..job, ticket: Ticket { ..job.ticket, margin: slip.on_the_scale(grams) } }
}
