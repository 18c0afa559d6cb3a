// What lasts a reload, what two tabs share, and what a damaged save does.
import test_tabs { BrowserTab, css, open_tab, wait }
import ./player {
  choose, coaching, friends_length, hold_slice, layouts_saved, length_shown, open_job, open_page,
  press_all, set_aside, set_margin, slice, stars, stars_listed, store_best_cuts, swipe, tag_texts,
  title_shown, weights,
}
import ./rules/samples { level, lopsided, upright }

with test_tabs

test "cuts that don't fill the ticket yet are still there after a reload" {
  tab = open_job("Tea for two")
  slice(tab, lopsided)
  tab.reload()
  expect tag_texts(tab) == ["Sakura 76.0 g short", "Matcha 76.0 g over"]
}

test "a reload keeps each tab on its own open ticket" {
  (first, second) = (open_job("Moon viewing"), open_job("New Year's Eve"))
  for tab in [first, second] { tab.reload() }
  expect title_shown(first) == "Moon viewing" and tag_texts(first) == ["480.0 g"]
  expect title_shown(second) == "New Year's Eve" and tag_texts(second) == ["800.0 g"]
}

type Step = slice | halve | nudge | trade | flip | remove | undo | redo | fresh_slab

fn take_step(tab: BrowserTab, step: Step) {
  match step {
    :slice => {
      tab.press("n")
      slice(tab, lopsided)
    }
    :halve => press_all(tab, "n h")
    :nudge => press_all(tab, ". shift+down")
    :trade => swipe(tab, 0.0, -4.0, 3.0, 4.0)
    :flip => press_all(tab, ". . . f")
    :remove => press_all(tab, ". x")
    :undo => press_all(tab, "ctrl+z")
    :redo => press_all(tab, ". x ctrl+z ctrl+shift+z")
    :fresh_slab => press_all(tab, "n")
  }
}

test "whatever was done last to unfinished cuts, a reload brings them back as they were" {
  set_time_limit(120s)
  tab = open_job("Three generations")
  swipe(tab, -15.0, 0.0, 15.0, 0.0)
  swipe(tab, -2.0, 12.0, -2.0, 1.0)
  before = tag_texts(tab).sorted()
  take_step(tab, each(Step.all))
  left = (tag_texts(tab).sorted(), length_shown(tab))
  expect left.0 != before
  tab.reload()
  expect (tag_texts(tab).sorted(), length_shown(tab)) == left
}

test "a tie earns one star, the best known earns three, and both are kept after a reload" {
  set_time_limit(120s)
  tab = open_job("Tea for two")
  expect stars(tab) == 0
  slice(tab, level)
  wait(6s)
  expect coaching(tab).starts_with("That ties the shop's record.")
  expect tab.texts(css(".stamp b")) == ["Ticket filled"]
  expect tab.texts(css(".goals li"))
    == ["★ Fill the ticket", "☆ Beat the shop's record 20.79", "☆ Reach the best known 17.09"]
  tab.click("Fresh slab")
  slice(tab, upright)
  expect tab.count(css(".stamp")) == 0
  tab.reload()
  expect layouts_saved(tab) == ["17.09", "20.79"]
  expect stars_listed(tab)[..2] == ["★★★", "☆☆☆"]
  tab.click("Put back the 20.79 cm layout")
  wait(1s)
  expect length_shown(tab) == "20.79 cm" and stars(tab) == 3
  expect tab.texts(css(".stamp b")) == ["Ticket filled"]
  expect tab.is_visible("These rate your best so far. The stamp rates the layout on the board.")
}

test "two tabs add to the same notebook" {
  set_time_limit(120s)
  (first, second) = (open_job("Tea for two"), open_job("Tea for two"))
  hold_slice(first, level)
  slice(second, upright)
  first.pointer_up()
  expect layouts_saved(second) == ["17.09", "20.79"]
}

test "two tabs keep the unfinished cuts of different tickets, until one is filled" {
  set_time_limit(120s)
  (first, second) = (open_job("Tea for two"), open_job("Moon viewing"))
  hold_slice(first, lopsided)
  second.press("h")
  first.pointer_up()
  second.reload()
  choose(second, "Tea for two")
  expect weights(second) == ["124.0 g", "276.0 g"]
  swipe(second, -4.0, 3.0, 0.95, 3.0)
  first.reload()
  expect tag_texts(first) == ["400.0 g"] and layouts_saved(first) == ["17.09"]
  choose(first, "Moon viewing")
  expect tag_texts(first).size == 2
}

test "a notebook that can't be read doesn't stop the game" {
  tab = open_job("Tea for two")
  tab.store(:local, "notebook", `{"pages": 3}`)
  tab.reload()
  slice(tab, upright)
  expect layouts_saved(tab) == ["17.09"]
}

test "a saved layout that doesn't fill its ticket earns no stars, however short it is" {
  tab = open_job("Tea for two")
  ends = `"junctions": [{"on_rim": 0.0}, {"on_rim": 1.2}]`
  cuts = `"cuts": [{"from": 0, "to": 1, "left": 0, "right": 1}]`
  tab.store(:local, "notebook", `{"pages": {"tea": [{` + "{ends}, {cuts}" + `}]}}`)
  expect stars_listed(tab)[0] == "☆☆☆" and tab.count(css(".layouts button")) == 0
  store_best_cuts(tab)
  expect stars_listed(tab).count(it => it == "★★★") == 8
}

test "the sound stays off after a reload" {
  tab = open_tab("/")
  tab.click("Mute")
  tab.reload()
  expect tab.is_visible("Unmute")
}

// Each line has a key and its text, just as an earlier version saved them, so don't bring it up to
// date. It has "Big tee" at a margin of 6, with a friend's cut and one of the player's for margins
// of 2 and 6, the last on a leaf. Ticket 1 has the lopsided cut, with its names traded.
const earlier_storage: Str = embed "earlier_storage.txt"

test "all that an earlier version saved still loads and counts" {
  set_time_limit(120s)
  tab = open_page()
  for line in earlier_storage.trim().lines() {
    (key, text) = line.cut(' ')
    tab.store(:local, key, text else panic("it has a text"), is_heard: false)
  }

  tab.reload()
  expect tag_texts(tab).sorted() == ["Matcha 76.0 g short", "Sakura 76.0 g over"]
  choose(tab, "Big tee")
  expect layouts_saved(tab) == ["17.09", "17.21"] and stars(tab) == 3
  expect friends_length(tab) == ["Friend's cut 17.09"]
  set_margin(tab, 2)
  expect layouts_saved(tab) == ["17.21"] and stars(tab) == 3 and set_aside(tab) == ["17.09"]
  expect friends_length(tab) == ["Friend's cut 17.21"]
}
