// Which job is open, the cuts on each one, and their history.
import extra/undo { History }
import widgets/dialog
import ./hands
import ./progress/friends_cuts
import ./progress/open_ticket
import ./progress/own_layouts
import ./progress/tickets
import ./progress/unfinished_cuts
import ./replay
import ./rules/apprentice { Marks }
import ./rules/bench { Bench }
import ./rules/menu { Job, Rank }
import ./rules/network { Network }
import ./rules/relaxation { fills }
import ./rules/slip { Amendment }

pub var job = open_ticket.recall()
pub live job_number = tickets.jobs.find_where(it => it.id == @job.id) else panic("it's listed")
pub live best_layouts = own_layouts.best(@job)
pub live friends_cut = friends_cuts.to_beat(@job)

// Each job that's been opened keeps its cuts and its history, under its id, while the player looks
// at another.
var benches = Map.of([@job], it => (it.id, first_bench(it)))
var histories = Map.of([@job], it => (it.id, no_history()))

pub live can_undo = @histories[@job.id].can_undo()
pub live can_redo = @histories[@job.id].can_redo()

// Why the last thing that the player tried didn't work.
pub var refusal: Text? = none

pub live committed = @benches[@job.id]

// The bench as it looks now, with any drag that's under way.
pub live current = hands.drag?.draft else @committed
pub live shown = hands.drag?.draft?.network else replay.layout else @committed.network
pub live weights = @shown.weights(@job.ticket.total())

// This waits until the relaxed cuts are the ones that are showing.
pub live verdict: Rank? = if @current.relaxed is not none and replay.playhead is none {
  @job.rank(@shown.centimeters())
} else {
  none
}

// The rules are proved of a bench and a notebook. These say that the page hands them the right
// things.
tested claim every listed in tickets.jobs {
  if @benches.get(listed.id) is some(bench) {
    bench.ticket == listed.ticket and bench.network.slab == listed.slab
  }
}

tested claim @job == tickets.jobs[@job_number]

tested claim (@committed.relaxed is not none) == @committed.is_filled()

tested claim if @verdict is some(rank) {
  fills(@shown, @job.ticket, @current.matching) and own_layouts.stars[@job_number] >= rank.stars
}

fn fresh_bench(fresh: Job) -> Bench { Bench.uncut(fresh.ticket, fresh.slab) }
fn first_bench(opened: Job) -> Bench { unfinished_cuts.bench_left(opened) else fresh_bench(opened) }
fn no_history() -> History<Bench> { History<Bench>.new(max_steps: 100) }

pub fn refuse(reason: Str) { @refusal = reason }
pub fn forget_refusal() { @refusal = none }

// Drops any drag or animation, and shows the bench as it stands.
pub fn come_to_rest() {
  hands.let_go()
  replay.finish()
  forget_refusal()
}

// Makes a change that can be undone, and relaxes the cuts if they now fill the ticket.
pub fn commit(changed: Bench, lead_in: List<Network> = []) {
  come_to_rest()
  @histories[@job.id].record(@benches[@job.id])
  @benches[@job.id] = changed.settled()
  if @current.relaxed is not none { own_layouts.keep(@job, @current.numbered_by_order()) }
  unfinished_cuts.leave(@job, @committed)
  show_relaxing(lead_in)
}

fn show_relaxing(lead_in: List<Network> = []) {
  if not Window.matches_media("(prefers-reduced-motion: reduce)") { replay.play(lead_in) }
}

pub fn choose_job(chosen: Job) {
  come_to_rest()
  if not @benches.has(chosen.id) {
    @benches[chosen.id] = first_bench(chosen)
    @histories[chosen.id] = no_history()
  }

  @job = chosen
  open_ticket.remember(chosen)
}

pub fn ask_to_delete(take unwanted: Job) {
  is_sure = await dialog.confirm(
    "Delete “{unwanted.title}”?",
    detail: "Its cuts, layouts and stars go with it, and so does any friend's cut.",
    accept: "Delete",
    is_destructive: true,
  )
  if not is_sure { return }
  tickets.delete(unwanted)
  follow_rail()
}

pub fn amend(take before: Job, amendment: Amendment, marks: Marks?) {
  tickets.amend(before, amendment, marks)
  follow_rail()

  // Cuts that another tab left unfinished may fill the ticket now, and that tab may have closed.
  if @job.id == before.id
      and @job.ticket != before.ticket
      and unfinished_cuts.bench_left(before) is some(left) {
    _ = weigh_again(@job, left)
  }
}

// Tickets may have been deleted or edited, in this tab or in another.
pub fn follow_rail() {
  drop_deleted_jobs()
  has_new_margin = tickets.jobs[@job_number].ticket != @job.ticket
  if has_new_margin { come_to_rest() }
  @job = tickets.jobs[@job_number]
  for listed in tickets.jobs {
    bench = @benches.get(listed.id) else continue
    if bench.ticket == listed.ticket { continue }
    @benches[listed.id] = weigh_again(listed, bench)
    @histories[listed.id] = no_history()
  }

  if has_new_margin { show_relaxing() }
}

// Relaxes the cuts if they fill the edited ticket, and saves whatever has become of them.
fn weigh_again(edited: Job, before: Bench) -> Bench {
  after = before.with_margin(edited.ticket.margin).settled()
  if after.relaxed is not none {
    own_layouts.keep_on_a_leaf(edited, after.numbered_by_order())
  }

  unfinished_cuts.update(edited, before, after)
  after
}

fn drop_deleted_jobs() {
  ids = tickets.jobs.map(it => it.id)
  @benches.retain((id, _) => ids.has(id))
  @histories.retain((id, _) => ids.has(id))
  if ids.has(@job.id) { return }
  notice = "“{@job.title}” has been deleted."
  choose_job(menu.jobs[0])
  refuse(notice)
}

pub fn start_over() { commit(fresh_bench(@job)) }

pub fn put_back(layout: Network) { commit(Bench.restored(@job.ticket, layout)) }

pub fn step_back() {
  come_to_rest()
  @histories[@job.id].undo(edit @benches[@job.id])
  unfinished_cuts.leave(@job, @committed)
}

pub fn step_forward() {
  come_to_rest()
  @histories[@job.id].redo(edit @benches[@job.id])
  unfinished_cuts.leave(@job, @committed)
}
