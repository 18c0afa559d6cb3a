// The cuts that came in friends' links, which are kept in the browser.
import storage
import ../rules/friends { FriendsCuts }
import ../rules/menu { Job }
import ../rules/network { Network }

live slot = storage.slot("friends", FriendsCuts())

pub fn to_beat(job: Job) -> Network? { @slot.value.to_beat(job) }
pub fn has_set_aside(job: Job) -> Bool { not @slot.value.set_aside(job).is_empty() }
pub fn keep(job: Job, layout: Network) { @slot.change(it => it.keep(job, layout)) }
pub fn forget(job: Job) { @slot.change(it => it.forget(job)) }
