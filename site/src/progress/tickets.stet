// The tickets that the player has written or received, which are kept in the browser.
import page
import storage
import ../rules/apprentice { Marks }
import ../rules/menu { Job }
import ../rules/rail { Rail }
import ../rules/slip { Amendment, Slip }
import ../shop
import ./friends_cuts
import ./own_layouts
import ./unfinished_cuts

live slot = storage.slot("rail", Rail(), on.outside_change: shop.follow_rail())

// The shop's come first.
pub live jobs = menu.jobs + @slot.value.jobs()

pub fn look_up(slip: Slip) -> Job? {
  // A tab that was frozen may have missed another's changes.
  @slot.read_again()
  @slot.value.look_up(slip)
}

// An id is never used twice, so nothing from a deleted ticket can turn up on a later one.
pub fn hang(slip: Slip, marks: Marks?) -> Job {
  id = page.uuid()
  @slot.change(it => it.hang(id, slip, marks))
}

pub fn slip_to_try(job: Job, amendment: Amendment) -> Slip? {
  @slot.read_again()
  @slot.value.slip_to_try(job.id, amendment)
}

pub fn amend(job: Job, amendment: Amendment, marks: Marks?) {
  @slot.change(it => it.amend(job.id, amendment, marks))

  // Each edit can leave a leaf for every open tab. Those of earlier edits are gathered here, or
  // they'd pile up while the player tried one margin after another.
  own_layouts.gather_leaves(job)
}

// All that's saved for the ticket goes with it.
pub fn delete(job: Job) {
  require not menu.has(job.id)

  @slot.change(it => it.remove(job.id))
  own_layouts.forget(job)
  friends_cuts.forget(job)
  unfinished_cuts.forget(job)
}
