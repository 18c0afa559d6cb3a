import test_tabs { BrowserTab, css, role, wait }
import ./player {
  choose, coaching, delete, fill_in, hold_slice, layouts_saved, length_shown, lengths_to_beat,
  open_page, slice, stars, stars_listed, store_best_cuts, store_rail, tag_texts, title_shown,
  titles_listed, weights, write,
}
import ./rules/samples { big_tee_within, lopsided, pair, rail_of_pairs, upright }

with test_tabs

test "a written ticket opens uncut, plays as the shop's do, and lasts a reload" {
  set_time_limit(120s)
  tab = open_page()
  write(tab, big_tee_within(6))
  expect title_shown(tab) == "Big tee" and tag_texts(tab) == ["480.0 g"]
  expect stars(tab) == 0 and lengths_to_beat(tab) == ["20.79", "17.09"]
  hold_slice(tab, upright)
  expect weights(tab) == ["239.1 g", "240.9 g"] and length_shown(tab) == "17.89 cm"
  tab.pointer_up()
  wait(6s)
  expect length_shown(tab) == "17.09 cm"
  tab.reload()
  expect title_shown(tab) == "Big tee" and layouts_saved(tab) == ["17.09"]
  expect lengths_to_beat(tab) == ["20.79", "17.09"]
  expect stars_listed(tab)[0] == "☆☆☆" and stars_listed(tab)[8] == "★★★"
}

const uneven = Slip { title: "Uneven", slab_number: 1, orders: [276, 124], margin: 2 }

test "a written ticket keeps its orders' sequence, and has to be filled by hand first" {
  set_time_limit(120s)
  tab = open_page()
  write(tab, uneven)
  slice(tab, upright)
  tab.click("Even out")
  expect coaching(tab).starts_with("Fill this ticket once by hand.")
  tab.click("Fresh slab")
  hold_slice(tab, lopsided)
  expect tag_texts(tab).has("Matcha ✓ 124.0 g") and length_shown(tab) == "19.21 cm"
  tab.pointer_up()
  wait(9s)
  expect length_shown(tab) == "16.61 cm"
  tab.click("Fresh slab")
  slice(tab, upright)
  tab.click("Even out")
  expect coaching(tab).starts_with("The apprentice is evening out")
}

test "writing a ticket that's already there opens it, and anywhere else it gets the same lengths" {
  set_time_limit(120s)
  other = Slip { ..uneven, title: "Other", orders: [124, 276] }
  (tab, elsewhere) = (open_page(), open_page(browser: "another"))
  write(tab, uneven)
  write(tab, Slip { ..other, orders: [200, 200], margin: 5 })
  expect title_shown(tab) == "Tea for two"
  write(tab, other)
  expect title_shown(tab) == "Uneven" and titles_listed(tab)[8..] == ["Uneven"]
  write(elsewhere, other)
  expect title_shown(elsewhere) == "Other" and lengths_to_beat(elsewhere) == lengths_to_beat(tab)
}

fn entries(tab: BrowserTab) -> List<Text> {
  ["Title", "Order 1", "Order 2", "Margin"].map(label => tab.value(label))
}

test "a bad entry is explained beside its field, and the rest stays as it was typed" {
  set_time_limit(120s)
  tab = open_page()
  fill_in(tab, Slip { ..uneven, slab_number: 3 })
  for (label, typed, rule) in [
    ("Order 2", "29", "30 to 300 whole grams"),
    ("Order 2", "301", "30 to 300 whole grams"),
    ("Order 1", "70.5", "30 to 300 whole grams"),
    ("Order 1", "", "30 to 300 whole grams"),
    ("Margin", "1", "2 to 10 whole grams"),
    ("Margin", "11", "2 to 10 whole grams"),
    ("Title", "   ", "1 to 30 characters"),
    ("Title", "1234567890123456789012345678901", "1 to 30 characters"),
  ] {
    before = tab.value(label)
    tab.type(label, typed)
    tab.click("Write the ticket")
    wait(1s)
    beside = tab.attribute(label, "aria-describedby") else panic("it has an explanation")
    expect tab.has_text(css("#{beside}"), rule) and tab.count(css("[aria-invalid=true]")) == 1
    expect tab.value(label) == typed and tab.is_focused(label)
    tab.type(label, before)
    expect entries(tab) == ["Uneven", "276", "124", "2"] and tab.is_checked("Slab 3")
  }

  tab.press("escape")
  expect titles_listed(tab).size == 8
}

test "the form has two to eight orders, and any of them can be taken out" {
  tab = open_page()
  fill_in(tab, Slip { ..big_tee_within(6), orders: [31, 32, 33, 34, 35, 36, 37, 38] })
  expect tab.is_disabled("Add an order")
  for number in [8, 1, 2, 2, 2, 2] { tab.click("Remove order {number}") }
  expect entries(tab) == ["Big tee", "32", "37", "6"] and tab.is_disabled("Remove order 1")
}

// The lengths are those that the apprentice finds outside a browser.
test "tickets at the ends of the limits are accepted" {
  set_time_limit(5m)
  tab = open_page()
  write(tab, Slip { title: "Feast", slab_number: 8, orders: List.filled(8, 300), margin: 2 })
  expect tag_texts(tab) == ["2400.0 g"] and lengths_to_beat(tab) == ["72.34", "70.15"]
  write(tab, Slip { title: "Nibble", slab_number: 5, orders: [30, 300], margin: 10 })
  expect tag_texts(tab) == ["330.0 g"] and lengths_to_beat(tab) == ["8.18", "7.81"]
}

test "canceling while the apprentice works adds nothing, and loses nothing that was typed" {
  tab = open_page()
  fill_in(tab, big_tee_within(6))
  tab.click("Write the ticket")
  expect tab.is_visible("The apprentice is trying this ticket…")
  tab.click("Cancel")
  wait(1s)
  expect titles_listed(tab).size == 8
  tab.click("New ticket")
  expect entries(tab) == ["Big tee", "240", "240", "6"]
}

test "of two tabs that write at once, only one gets the last place, unless it's the same ticket" {
  set_time_limit(120s)
  (first, second) = (open_page(), open_page())
  store_rail(first, rail_of_pairs(11))
  is_same = each(true, false)
  fill_in(first, pair(12))
  fill_in(second, pair(if is_same { 12 } else { 13 }))
  for tab in [first, second] { tab.click("Write the ticket") }
  wait(1s)
  expect title_shown(first) == "Pair 12" and titles_listed(first).size == 20
  if is_same {
    expect title_shown(second) == "Pair 12"
  } else {
    expect second.has_text(role(:alert), "keeps twelve tickets")
    expect entries(second) == ["Pair 13", "213", "213", "5"]
  }
}

test "a thirteenth ticket needs one to be deleted, which leaves the others as they were" {
  set_time_limit(120s)
  tab = open_page()
  store_rail(tab, rail_of_pairs(12))
  store_best_cuts(tab)
  expect not tab.is_visible("Delete this ticket")
  for title in ["Pair 2", "Pair 3", "Pair 4"] {
    choose(tab, title)
    slice(tab, upright)
    tab.click("Fresh slab")
    slice(tab, lopsided)
  }

  write(tab, big_tee_within(6))
  expect tab.has_text(role(:alert), "keeps twelve tickets")
  tab.click("Cancel")
  tab.click("Delete this ticket")
  tab.click("Cancel")
  (titles, earned) = (titles_listed(tab), stars_listed(tab))
  expect titles.size == 20
  delete(tab, "Pair 3")
  for _ in 0..2 {
    expect titles_listed(tab) == titles[..10] + titles[11..]
    expect stars_listed(tab) == earned[..10] + earned[11..]
    for title in ["Pair 2", "Pair 4"] {
      choose(tab, title)
      expect length_shown(tab) == "19.21 cm" and layouts_saved(tab) == ["17.09"]
    }

    tab.reload()
  }

  expect tab.stored_keys(:local).all(key => tab.stored(:local, key)?.contains("pair-3") == false)
  write(tab, big_tee_within(6))
  expect title_shown(tab) == "Big tee"
}

test "a ticket that's deleted under a stroke in another tab takes the stroke with it" {
  set_time_limit(120s)
  (first, second) = (open_page(), open_page())
  write(first, big_tee_within(6))
  slice(first, upright)
  first.click("Fresh slab")
  hold_slice(first, upright)
  delete(second, "Big tee")
  first.pointer_up()
  expect coaching(first) == "“Big tee” has been deleted." and tag_texts(first) == ["400.0 g"]
  write(second, big_tee_within(6))
  choose(first, "Big tee")
  expect tag_texts(first) == ["480.0 g"] and first.is_disabled("Undo")
  expect stars_listed(first).all(it => it == "☆☆☆")
}

test "two tabs that both ask to delete a ticket delete only that one" {
  (first, second) = (open_page(), open_page())
  store_rail(first, rail_of_pairs(2))
  store_best_cuts(first)
  choose(first, "Pair 1")
  first.click("Delete this ticket")
  delete(second, "Pair 1")
  first.click("Delete")
  expect titles_listed(first)[8..] == ["Pair 2"] and layouts_saved(first) == ["17.09"]
}

test "a tab that missed a deletion doesn't bring the ticket back" {
  set_time_limit(120s)
  tab = open_page()
  store_rail(tab, rail_of_pairs(2))
  choose(tab, "Pair 2")
  fill_in(tab, big_tee_within(6))
  is_under_way = each(true, false)
  if is_under_way { tab.click("Write the ticket") }
  store_rail(tab, rail_of_pairs(1), is_heard: false)
  if not is_under_way { tab.click("Write the ticket") }
  wait(1s)
  expect titles_listed(tab)[8..] == ["Pair 1", "Big tee"] and title_shown(tab) == "Big tee"
}

test "when the browser's storage is full, a written ticket can still be played" {
  tab = open_page()
  tab.set_storage_full(true)
  write(tab, big_tee_within(6))
  slice(tab, upright)
  expect title_shown(tab) == "Big tee" and layouts_saved(tab) == ["17.09"]
  expect tab.screen().contains("save")
}
