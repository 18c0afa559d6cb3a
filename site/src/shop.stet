// Which job is open, the cuts on each one, and their history.
import extra/undo { History }
import ./hands
import ./progress
import ./replay
import ./rules/bench { Bench }
import ./rules/menu { Job, Rank }
import ./rules/network { Network }
import ./rules/relaxation { fills }

pub var job_number = 0
pub live job = menu.jobs[@job_number]

// Each job keeps its cuts and its history while the player looks at another.
var benches = menu.jobs.map(it => progress.bench_left(it) else fresh_bench(it))
var histories = menu.jobs.map(_ => History<Bench>.new(max_steps: 100))

pub live can_undo = @histories[@job_number].can_undo()
pub live can_redo = @histories[@job_number].can_redo()

// Why the last thing that the player tried didn't work.
pub var refusal: Text? = none

pub live committed = @benches[@job_number]

// The bench as it looks now, with any drag that's under way.
pub live current = hands.drag?.draft else @committed
pub live shown = hands.drag?.draft?.network else replay.layout else @committed.network
pub live weights = @shown.weights(@job.ticket.total())

// This waits until the relaxed cuts are the ones that are showing.
pub live verdict: Rank? = if @current.relaxed is not none and replay.playhead is none {
  @job.rank(@shown.centimeters())
} else {
  none
}

// The rules are proved of a bench and a notebook. These say that the page hands them the right
// things.
tested claim every number, bench in @benches {
  bench.ticket == menu.jobs[number].ticket and bench.network.slab == menu.jobs[number].slab
}

tested claim (@committed.relaxed is not none) == @committed.is_filled()

tested claim if @verdict is some(rank) {
  fills(@shown, @job.ticket, @current.matching) and progress.stars[@job_number] >= rank.stars
}

fn fresh_bench(fresh: Job) -> Bench { Bench.uncut(fresh.ticket, fresh.slab) }

pub fn refuse(reason: Str) { @refusal = reason }
pub fn forget_refusal() { @refusal = none }

// Drops any drag or animation, and shows the bench as it stands.
pub fn come_to_rest() {
  hands.let_go()
  replay.finish()
  forget_refusal()
}

// Makes a change that can be undone, and relaxes the cuts if they now fill the ticket.
pub fn commit(changed: Bench, lead_in: List<Network> = []) {
  come_to_rest()
  @histories[@job_number].record(@benches[@job_number])
  @benches[@job_number] = changed.settled()
  if @current.relaxed is not none { progress.keep(@job, @current.numbered_by_order()) }
  progress.leave_bench(@job, @committed)
  if not Window.matches_media("(prefers-reduced-motion: reduce)") { replay.play(lead_in) }
}

pub fn choose_job(number: Int) {
  come_to_rest()
  @job_number = number
}

pub fn start_over() { commit(fresh_bench(@job)) }

pub fn put_back(layout: Network) { commit(Bench.restored(@job.ticket, layout)) }

pub fn step_back() {
  come_to_rest()
  @histories[@job_number].undo(edit @benches[@job_number])
  progress.leave_bench(@job, @committed)
}

pub fn step_forward() {
  come_to_rest()
  @histories[@job_number].redo(edit @benches[@job_number])
  progress.leave_bench(@job, @committed)
}
