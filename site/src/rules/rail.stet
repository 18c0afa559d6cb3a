// The rail where written and received tickets hang. It saves the apprentice's layouts and not their
// lengths, and checks them again as they're read, so a length to beat is always a measured one.
import json { Json }
import ./apprentice { Marks }
import ./judge { can_fill, counts }
import ./menu { Job }
import ./network { Centimeters, Network }
import ./slip { Amendment, Slip }

const capacity = 12

pub type Refusal = full | no_lengths | no_apprentice | deleted | same_as(number: Int, title: Text)

pub fn Refusal.reason(self) -> Text {
  match self {
    :full => "This browser keeps twelve tickets besides the shop's. Delete one to make room."
    :no_lengths => "The apprentice couldn't find two layouts for this ticket, so it would have no lengths to beat."
    :no_apprentice => "The apprentice couldn't be loaded. Check your connection, and try again."
    :deleted => "This ticket has been deleted."
    :same_as(number, title) =>
      "With that margin, this would be the same as ticket {number}, “{title}”."
  }
}

data Entry { slip: Slip, marks: Marks }
Entry is Json

spec fn is_real_length(length: Centimeters, job: Job) -> Bool {
  any layout: Network { counts(layout, job) and layout.centimeters() == length }
}

// This is none for an entry that's damaged.
fn Entry.job(self, id: Str) -> Job? {
  claim if result is some(job) {
    job.id == id
      and not menu.has(id)
      and @slip.flaw() is none
      and job.title == @slip.title
      and identical(job.slab, @slip.slab())
      and identical(job.ticket, @slip.ticket())
  }

  claim if result is some(job) {
    is_real_length(job.best_known, job) and is_real_length(job.record, job)
  }

  if menu.has(id) or @slip.flaw() is not none { return none }
  (slab, ticket) = (@slip.slab(), @slip.ticket())
  (shortest, good) = (@marks.best_known.drawn_on(slab), @marks.record.drawn_on(slab))
  if not (can_fill(shortest, slab, ticket) and can_fill(good, slab, ticket)) { return none }
  (best_known, record) = (shortest.centimeters(), good.centimeters())
  if record <= best_known { return none }
  story = "A special order. The apprentice has set the lengths to beat."
  Job { id, title: @slip.title, story, slab, ticket, record, best_known }
}

pub type Rail { entries: Map<Text, Entry> = Map() }
pub Rail is Json

pub fn Rail.new() -> Rail { Rail {} }

// From the oldest to the newest.
pub fn Rail.jobs(self) -> List<Job> {
  claim every job in result {
    is_real_length(job.best_known, job) and is_real_length(job.record, job)
  }

  // Cuts and stars are saved under a job's id, so no two jobs share any.
  claim every at, job in result {
    not menu.has(job.id) and every earlier in 0..at { result[earlier].id != job.id }
  }

  var jobs = List<Job>()
  for id, entry in @entries {
    invariant every at, job in jobs {
      not menu.has(job.id)
        and not _rest.has(job.id)
        and every earlier in 0..at { jobs[earlier].id != job.id }
    }

    if entry.job(id) is some(job) { jobs.push(job) }
  }

  jobs
}

// The job that a slip is for, here or on the menu. It's none if it's new, and there's room for it.
pub fn Rail.look_up(self, slip: Slip) -> Job? fails Refusal {
  require slip.flaw() is none
  spec is_new = every job in menu.jobs + @jobs() { not slip.is_for(job) }
  claim fails == (is_new and @jobs().size >= 12)
  claim if succeeds {
    if result is some(job) { not is_new and slip.is_for(job) } else { is_new }
  }

  own = @jobs()
  if (menu.jobs + own).first_where(job => slip.is_for(job)) is some(job) { return job }
  if own.size >= capacity { fail Refusal.full }
  none
}

// Returns the job that the slip is for, which is only added if it's new.
pub fn Rail.hang(edit self, id: Str, slip: Slip, marks: Marks?) -> Job fails Refusal {
  require slip.flaw() is none, not @entries.has(id)
  claim if succeeds { slip.is_for(result) }
  claim if succeeds and every job in menu.jobs + (old self).jobs() { not slip.is_for(job) } {
    @entries.get(id) is some(hung) and identical(hung.job(id), some(result))
  }

  claim every other: Text {
    other == id or identical(@entries.get(other), (old @entries).get(other))
  }

  claim identical(self, old self)
    or (succeeds
      and (old self).jobs().size < 12
      and every job in menu.jobs + (old self).jobs() { not slip.is_for(job) })

  if @look_up(slip) is some(job) { return job }
  entry = Entry { slip, marks: marks else fail Refusal.no_lengths }
  job = entry.job(id) else fail Refusal.no_lengths
  @entries[id] = entry
  job
}

// The slip that the apprentice has to try for an amendment. It's none if the margin stays the same.
pub fn Rail.slip_to_try(self, id: Str, amendment: Amendment) -> Slip? fails Refusal {
  entry = @entries.get(id) else fail Refusal.deleted
  amended = entry.slip.amended(amendment)
  if entry.job(id) is none { fail Refusal.deleted }
  if amended.margin == entry.slip.margin { return none }
  for at, job in menu.jobs + @jobs() {
    if amended.is_for(job) { fail Refusal.same_as(at + 1, job.title) }
  }

  amended
}

// `marks` are only used if the margin changes.
pub fn Rail.amend(edit self, id: Str, amendment: Amendment, marks: Marks?) fails Refusal {
  claim if fails { identical(self, old self) }
  claim @entries.keys() == (old @entries).keys()
  claim every other: Text {
    other == id or identical(@entries.get(other), (old @entries).get(other))
  }

  claim if succeeds {
    (old @entries).get(id) is some(before)
      and @entries.get(id) is some(after)
      and after.job(id) is not none
      and identical(after.slip, before.slip.amended(amendment))
      and if after.slip.margin == before.slip.margin {
        identical(after.marks, before.marks)
      } else {
        identical(some(after.marks), marks)
          and every job in menu.jobs + (old self).jobs() { not after.slip.is_for(job) }
      }
  }

  // However full the rail is, only a twin or a lack of lengths stops a ticket from being edited.
  claim if (old @entries).get(id) is some(before) and before.job(id) is not none {
    amended = before.slip.amended(amendment)
    succeeds
      == (amended.margin == before.slip.margin
        or (marks is some(found)
          and Entry { slip: amended, marks: found }.job(id) is not none
          and every job in menu.jobs + (old self).jobs() { not amended.is_for(job) }))
  }

  is_new_margin = @slip_to_try(id, amendment) is not none
  fitting = if is_new_margin { marks else fail Refusal.no_lengths } else { copy @entries[id].marks }
  entry = Entry { slip: @entries[id].slip.amended(amendment), marks: fitting }

  if entry.job(id) is none { fail Refusal.no_lengths }
  @entries[id] = entry
}

pub fn Rail.remove(edit self, id: Str) {
  claim not @entries.has(id)
  claim every other: Text {
    other == id or identical(@entries.get(other), (old @entries).get(other))
  }

  @entries.retain((other, _) => other != id)
}
