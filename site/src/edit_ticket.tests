import json
import test_tabs { BrowserTab, css, role, wait }
import ./player {
  choose, coaching, copy_link, delete, everything_saved, halve_first_slab, hold_and_move,
  layouts_saved, length_shown, lengths_to_beat, open_page, tag_texts, title_shown, titles_listed,
  write,
}
import ./rules/samples { rail_of_pairs }

with test_tabs

const big_tee = Slip { title: "Big tee", slab_number: 1, orders: [240, 240], margin: 2 }

fn stars(tab: BrowserTab) -> Int { tab.count(css(".met")) }
fn number_shown(tab: BrowserTab) -> Text { tab.texts(css(".ticket .eyebrow"))[0] }

fn start_edit(tab: BrowserTab, label: Str, typed: Str) {
  tab.click("Edit this ticket")
  tab.type(label, typed)
  tab.click("Save")
}

fn open_pair(number: Int, of: Int) -> BrowserTab {
  tab = open_page()
  tab.store(:local, "rail", json.encode(rail_of_pairs(of)))
  choose(tab, "Pair {number}")
  tab
}

test "a new title changes nothing else, needs no wait, lasts a reload and goes into links" {
  set_time_limit(120s)
  tab = open_page()
  write(tab, big_tee)
  halve_first_slab(tab)
  wait(6s)
  start_edit(tab, "Title", " Big tea ")
  expect title_shown(tab) == "Big tea" and not tab.is_visible("Save")
  expect number_shown(tab) == "Ticket 9" and length_shown(tab) == "17.21 cm" and stars(tab) == 3
  expect layouts_saved(tab) == ["17.21"] and lengths_to_beat(tab) == ["17.75", "17.21"]
  tab.click("Undo")
  expect tag_texts(tab) == ["480.0 g"]
  tab.reload()
  expect title_shown(tab) == "Big tea"
  friend = open_page(address: copy_link(tab), browser: "friend")
  wait(1s)
  expect titles_listed(friend)[8..] == ["Big tea"]
}

test "a new title shows in another tab, without stopping its stroke" {
  (first, second) = (open_pair(1, 2), open_pair(1, 2))
  hold_and_move(second, -4.0, -12.0, -4.0, 12.0)
  start_edit(first, "Title", "Other")
  second.pointer_up()
  expect title_shown(second) == "Other" and length_shown(second) == "19.21 cm"
  expect titles_listed(second)[8..] == ["Other", "Pair 2"]
}

test "a ticket that's deleted in another tab takes its form with it, and doesn't come back" {
  tab = open_pair(2, 2)
  tab.click("Edit this ticket")
  tab.type("Title", "Other")
  is_heard = each(true, false)
  tab.store(:local, "rail", json.encode(rail_of_pairs(1)), is_heard: is_heard)
  if not is_heard { tab.click("Save") }
  wait(1s)
  expect coaching(tab) == "“Pair 2” has been deleted." and not tab.is_visible("Save")
  expect titles_listed(tab)[8..] == ["Pair 1"] and title_shown(tab) == "Tea for two"
}
