// Saves the player's layouts in the browser, and reads them back.
//
// A layout usually goes straight into the notebook, which is one stored value. But an edit of the
// margin makes every open tab relax its cuts at once, and a busy tab can't see the others' saves.
// If they each rewrote the notebook, only the last one's layout would be left. So each of those
// goes on a leaf, under a key of its own, until the ticket's next save or edit gathers it in.
import json { Json }
import page
import storage
import ../rules/judge { at_margin }
import ../rules/menu { Job }
import ../rules/network { Network }
import ../rules/notebook { Notebook }
import ../rules/sketch { Sketch }
import ../rules/slip { Slip }
import ./tickets

// A layout that's waiting to go in the notebook, and the margin that it was saved at.
data Leaf { margin: Int, sketch: Sketch } where slip.is_margin(margin)
Leaf is Json { is_saved = true }

const leaf_prefix = "leaf/"

var leaves = read_leaves()
live other_tabs = storage.watch(leaf_prefix, on.outside_change: @leaves = read_leaves())

// Change the first of these, and read the second, which has every layout.
live without_leaves = storage.slot("notebook", Notebook())
live with_leaves = with_every_leaf(@without_leaves.value)

// The job's best six, shortest first.
pub fn best(job: Job) -> List<Network> { @with_leaves.best(job) }
pub fn set_aside(job: Job) -> List<Network> { @with_leaves.set_aside(job) }

// A job has no stars until its ticket has been filled.
pub live stars = tickets.jobs.map(job => @with_leaves.stars(job))

pub fn keep(job: Job, layout: Network) {
  gather_leaves(job)
  @without_leaves.change(it => it.keep(job, layout))
}

// This is for a save that other tabs may be making too.
pub fn keep_on_a_leaf(job: Job, layout: Network) {
  leaf = Leaf { margin: Slip.of(job).margin, sketch: Sketch.of(layout) }
  is_saved = Storage.set(:local, "{leaf_prefix}{job.id}/{page.uuid()}", json.encode(leaf))
  @leaves = read_leaves()

  // A notebook that can't be saved says so, and holds the layout until the tab is closed.
  if not is_saved { keep(job, layout) }
}

// Only the tab that the player is using does this, so that no other is writing the notebook.
pub fn gather_leaves(job: Job) {
  loose = leaves_of(job)
  if loose.is_empty() { return }
  @without_leaves.change(it => take_in(edit it, job, loose))
  if not @without_leaves.has_failed { remove_leaves(job) }
}

pub fn forget(job: Job) {
  @without_leaves.change(it => it.forget(job))
  remove_leaves(job)
}

fn with_every_leaf(take book: Notebook) -> Notebook {
  for job in tickets.jobs { take_in(edit book, job, leaves_of(job)) }
  book
}

// A leaf is judged by its own margin, which the ticket may no longer have.
fn take_in(edit book: Notebook, job: Job, loose: [Leaf]) {
  for leaf in loose {
    book.keep(at_margin(job, leaf.margin), leaf.sketch.drawn_on(job.slab))
  }
}

fn read_leaves() -> Map<Text, Leaf> {
  var found = Map<Text, Leaf>()
  for key in Storage.keys(:local).filter(key => key.starts_with(leaf_prefix)) {
    text = Storage.get(:local, key) else continue
    found[key] = json.try_decode<Leaf>(text) else continue
  }

  found
}

fn leaf_keys(job: Job) -> List<Text> {
  @leaves.keys().filter(key => key.starts_with("{leaf_prefix}{job.id}/"))
}

fn leaves_of(job: Job) -> List<Leaf> { leaf_keys(job).map(key => @leaves[key]) }

// This removes just those that have been read, and not one that another tab is adding.
fn remove_leaves(job: Job) {
  for key in leaf_keys(job) { _ = Storage.set(:local, key, none) }
  @leaves = read_leaves()
}
