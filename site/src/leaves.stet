// Layouts that are saved beside the notebook, each under a key of its own. One edit makes every
// open tab relax its cuts at once, and a busy tab can't see the others' saves. If they each rewrote
// the notebook, only the last one's layout would be left.
import json
import page
import storage
import ./rules/menu { Job }
import ./rules/notebook { Leaf }

const prefix = "leaf/"

var by_key = read_all()
live other_tabs = storage.watch(prefix, on.outside_change: read_again())

fn read_again() { @by_key = read_all() }

fn read_all() -> Map<Text, Leaf> {
  var found = Map<Text, Leaf>()
  for key in Storage.keys(:local).filter(key => key.starts_with(prefix)) {
    text = Storage.get(:local, key) else continue
    found[key] = json.try_decode<Leaf>(text) else continue
  }

  found
}

fn keys_of(job: Job) -> List<Text> {
  @by_key.keys().filter(key => key.starts_with("{prefix}{job.id}/"))
}

pub fn of(job: Job) -> List<Leaf> { keys_of(job).map(key => @by_key[key]) }

// Returns false if the storage is full, or refused.
pub fn add(job: Job, leaf: Leaf) -> Bool {
  is_saved = Storage.set(:local, "{prefix}{job.id}/{page.uuid()}", json.encode(leaf))
  read_again()
  is_saved
}

// This removes just those that `of` gives, and not one that another tab is adding.
pub fn remove(job: Job) {
  for key in keys_of(job) { _ = Storage.set(:local, key, none) }
  read_again()
}
