// The player's own tickets, what they've achieved and what they were working on, which are all kept
// in the browser.
import page
import storage
import ./leaves
import ./rules/apprentice { Marks }
import ./rules/bench { Bench }
import ./rules/friends { FriendsCuts }
import ./rules/menu { Job }
import ./rules/network { Network }
import ./rules/notebook { Leaf, Notebook }
import ./rules/rail { Rail }
import ./rules/sketch { Sketch }
import ./rules/slip { Amendment, Slip }
import ./rules/unfinished { Unfinished }
import ./shop

live written = storage.slot("rail", Rail(), on.outside_change: shop.follow_rail())

pub live jobs = menu.jobs + @written.value.jobs()

pub fn look_up(slip: Slip) -> Job? {
  // A tab that was frozen may have missed another's changes.
  @written.read_again()
  @written.value.look_up(slip)
}

// An id is never used twice, so nothing from a deleted ticket can turn up on a later one.
pub fn hang(slip: Slip, marks: Marks?) -> Job {
  id = page.uuid()
  @written.change(it => it.hang(id, slip, marks))
}

pub fn slip_to_try(job: Job, amendment: Amendment) -> Slip? {
  @written.read_again()
  @written.value.slip_to_try(job.id, amendment)
}

pub fn amend(job: Job, amendment: Amendment, marks: Marks?) {
  @written.change(it => it.amend(job.id, amendment, marks))
  gather_leaves(job)
}

live saved = storage.slot("notebook", Notebook())
live book = with_leaves(@saved.value)

fn with_leaves(take book: Notebook) -> Notebook {
  for job in @jobs { book.take_in(job, leaves.of(job)) }
  book
}

// The job's best layouts, shortest first.
pub fn best_layouts(job: Job) -> List<Network> { @book.best(job) }
pub fn layouts_set_aside(job: Job) -> List<Network> { @book.set_aside(job) }

// A job has no stars until its ticket has been filled.
pub live stars = @jobs.map(job => @book.stars(job))

pub fn keep(job: Job, layout: Network) {
  gather_leaves(job)
  @saved.change(it => it.keep(job, layout))
}

// This is for a save that other tabs may be making too.
pub fn keep_on_a_leaf(job: Job, layout: Network) {
  leaf = Leaf { margin: Slip.of(job).margin, sketch: Sketch.of(layout) }

  // A notebook that can't be saved says so, and holds the layout until the tab is closed.
  if not leaves.add(job, leaf) { keep(job, layout) }
}

// Only the tab that the player is using does this, so that no other is writing the notebook.
fn gather_leaves(job: Job) {
  loose = leaves.of(job)
  if loose.is_empty() { return }
  @saved.change(it => it.take_in(job, loose))
  if not @saved.has_failed { leaves.remove(job) }
}

live under_way = storage.slot("unfinished", Map<Text, Unfinished>())

pub fn bench_left(job: Job) -> Bench? { @under_way.value.get(job.id)?.resumed(job) }

pub fn leave_bench(job: Job, bench: Bench) {
  left = Unfinished.of(bench)
  @under_way.change(it => {
    if left is some(cuts) { it[job.id] = cuts } else { _ = it.swap_remove(job.id) }
  })
}

// Cuts that were left later, in another tab, stay as they are.
pub fn replace_bench(job: Job, before: Bench, after: Bench) {
  @under_way.read_again()
  if @under_way.value.get(job.id) == Unfinished.of(before) { leave_bench(job, after) }
}

live received = storage.slot("friends", FriendsCuts())

pub fn friends_cut(job: Job) -> Network? { @received.value.layout(job) }
pub fn has_friends_cut_set_aside(job: Job) -> Bool { not @received.value.set_aside(job).is_empty() }
pub fn keep_friends_cut(job: Job, layout: Network) { @received.change(it => it.keep(job, layout)) }

pub fn delete(job: Job) {
  require not menu.has(job.id)

  @written.change(it => it.remove(job.id))
  @saved.change(it => it.forget(job))
  leaves.remove(job)
  @received.change(it => it.forget(job))
  @under_way.change(it => _ = it.swap_remove(job.id))
}

// Each tab has its own, so that a reload doesn't jump to another tab's ticket.
live open_id = storage.slot("open", "", area: :session)

pub fn job_left_open() -> Job {
  @jobs.first_where(it => it.id == @open_id.value) else menu.jobs[0]
}

pub fn leave_open(job: Job) { @open_id.set(job.id) }
