import json
import test_tabs { BrowserTab, css, role, wait }
import ./player {
  choose, coaching, comparison, copy_link, delete, everything_saved, follow, friends_length,
  has_margin, hold_and_move, hold_slice, layouts_saved, length_shown, lengths_to_beat, link_to,
  open_page, press_all, set_aside, set_margin, slice, stars, start_edit, store_best_cuts,
  store_rail, stored_rail, tag_texts, title_shown, titles_listed, weights, write,
}
import ./rules/knife
import ./rules/network { Network }
import ./rules/notebook { Notebook }
import ./rules/samples {
  big_tee_within, level, lopsided, pair, rail_of_pairs, relaxed, straight_marks, stroke, upright,
  upright_cut,
}

with test_tabs

fn number_shown(tab: BrowserTab) -> Text { tab.texts(css(".ticket .eyebrow"))[0] }

fn open_written(written: Slip, browser: Str = "tab") -> BrowserTab {
  tab = open_page(browser: browser)
  write(tab, written)
  tab
}

fn open_pair(number: Int, of: Int) -> BrowserTab {
  tab = open_page()
  store_rail(tab, rail_of_pairs(of))
  choose(tab, "Pair {number}")
  tab
}

test "a new title changes nothing else, needs no wait, lasts a reload and goes into links" {
  set_time_limit(120s)
  tab = open_written(big_tee_within(2))
  slice(tab, upright)
  wait(6s)
  start_edit(tab, "Title", " Renamed ")
  expect title_shown(tab) == "Renamed" and not tab.is_visible("Save")
  expect number_shown(tab) == "Ticket 9" and length_shown(tab) == "17.21 cm" and stars(tab) == 3
  expect layouts_saved(tab) == ["17.21"] and lengths_to_beat(tab) == ["17.75", "17.21"]
  tab.click("Undo")
  expect tag_texts(tab) == ["480.0 g"]
  tab.reload()
  expect title_shown(tab) == "Renamed"
  friend = open_page(address: copy_link(tab), browser: "friend")
  wait(1s)
  expect titles_listed(friend)[8..] == ["Renamed"]
}

test "a new title shows in another tab, without stopping its stroke" {
  set_time_limit(120s)
  (first, second) = (open_pair(1, 2), open_pair(1, 2))
  hold_slice(second, lopsided)
  start_edit(first, "Title", "Other")
  second.pointer_up()
  expect title_shown(second) == "Other" and length_shown(second) == "19.21 cm"
  expect titles_listed(second)[8..] == ["Other", "Pair 2"]
}

test "a ticket that's deleted in another tab takes its form with it, and doesn't come back" {
  set_time_limit(120s)
  tab = open_pair(2, 2)
  tab.click("Edit this ticket")
  tab.type("Title", "Other")
  is_heard = each(true, false)
  store_rail(tab, rail_of_pairs(1), is_heard: is_heard)
  if not is_heard { tab.click("Save") }
  wait(1s)
  expect coaching(tab) == "“Pair 2” has been deleted." and not tab.is_visible("Save")
  expect titles_listed(tab)[8..] == ["Pair 1"] and title_shown(tab) == "Tea for two"
}

test "a wider margin brings new lengths, relaxes the cut further, and shows in another tab" {
  set_time_limit(120s)
  (tab, second) = (open_written(big_tee_within(2)), open_page())
  choose(second, "Big tee")
  slice(tab, upright)
  set_margin(tab, 6)
  expect lengths_to_beat(tab) == ["20.79", "17.09"] and length_shown(tab) == "17.09 cm"
  expect tab.texts(css(".saving")) == ["Relaxing took 0.12 cm off your 17.21, which is 0.7%."]
  expect weights(tab) == ["246.0 g", "234.0 g"] and layouts_saved(tab) == ["17.09", "17.21"]
  expect stars(tab) == 3 and tab.is_disabled("Undo") and tab.is_disabled("Redo")
  expect has_margin(second, 6) and lengths_to_beat(second) == ["20.79", "17.09"]
}

test "a saved layout isn't relaxed again, and is rated by the new lengths" {
  set_time_limit(120s)
  tab = open_written(big_tee_within(2))
  slice(tab, upright)
  tab.click("Fresh slab")
  set_margin(tab, 6)
  for _ in 0..2 {
    expect tag_texts(tab) == ["480.0 g"] and layouts_saved(tab) == ["17.21"] and stars(tab) == 2
    expect has_margin(tab, 6)
    tab.reload()
  }
}

test "cuts that fill the ticket only with the new margin relax at once" {
  set_time_limit(120s)
  tab = open_written(big_tee_within(2))
  slice(tab, level)
  expect weights(tab) == ["236.1 g", "243.9 g"] and stars(tab) == 0
  set_margin(tab, 6)
  expect tab.has_text(css(".saving"), "off your 23.42") and length_shown(tab) == "20.79 cm"
  expect coaching(tab).starts_with("That ties the shop's record.") and stars(tab) == 1
  expect tab.stored(:local, "unfinished") == "\{}"
}

test "a received ticket keeps its friend's cut, which still earns nothing" {
  set_time_limit(120s)
  sender = open_written(big_tee_within(2), browser: "friend")
  slice(sender, upright)
  tab = open_page(address: copy_link(sender))
  wait(1s)
  set_margin(tab, 10)
  expect lengths_to_beat(tab) == ["20.64", "16.95"] and stars(tab) == 0
  expect friends_length(tab) == ["Friend's cut 17.21"] and tab.count(css(".friend svg")) == 0
  slice(tab, upright)
  wait(6s)
  expect length_shown(tab) == "16.95 cm"
  expect comparison(tab) == "You beat your friend's cut by 0.26 cm!"

  // A link back carries the new margin, so it's for a ticket that the sender doesn't have.
  sender.visit(copy_link(tab))
  wait(1s)
  expect number_shown(sender) == "Ticket 10" and has_margin(sender, 10)
}

test "a refused edit gives its reason, keeps what was typed, and changes nothing" {
  set_time_limit(120s)
  tab = open_page()
  expect not tab.is_visible("Edit this ticket")
  write(tab, Slip { title: "Strict tea", slab_number: 1, orders: [200, 200], margin: 4 })
  before = (tab.screen(), everything_saved(tab))
  tab.click("Edit this ticket")
  for (label, typed, rule) in [
    ("Margin", "11", "2 to 10 whole grams"),
    ("Margin", "4.5", "2 to 10 whole grams"),
    ("Title", "   ", "1 to 30 characters"),
  ] {
    good = tab.value(label)
    tab.type(label, typed)
    tab.click("Save")
    wait(1s)
    beside = tab.attribute(label, "aria-describedby") else panic("it has an explanation")
    expect tab.has_text(css("#{beside}"), rule) and tab.count(css("[aria-invalid=true]")) == 1
    expect tab.value(label) == typed and tab.is_focused(label)
    tab.type(label, good)
  }

  tab.type("Title", "Easy tea")
  tab.type("Margin", "5")
  for _ in 0..2 {
    tab.click("Save")
    expect tab.has_text(role(:alert), "the same as ticket 1, “Tea for two”")
    expect tab.value("Title") == "Easy tea" and tab.value("Margin") == "5"
  }

  tab.click("Cancel")
  expect (tab.screen(), everything_saved(tab)) == before
  tab.click("Edit this ticket")
  expect tab.value("Title") == "Strict tea" and tab.value("Margin") == "4"
}

// Everything that's shown of each ticket but one.
fn other_tickets(tab: BrowserTab, left_out: Str) -> List<List<Text>> {
  titles_listed(tab).filter(title => title != left_out).map(title => {
    tab.click(css("[role=tab] [data-tip=\"{title}\"]"))
    tab.texts(css(".ticket, .length, .goals, .layouts"))
  })
}

test "one of twelve tickets can be edited, unless that's canceled, and the others don't change" {
  set_time_limit(5m)
  tab = open_pair(2, 2)
  store_best_cuts(tab)
  slice(tab, lopsided)
  write(tab, big_tee_within(2))
  var hung = stored_rail(tab)
  for number in 3..=11 {
    _ = hung.hang("pair-{number}", pair(number), straight_marks())
  }

  store_rail(tab, hung)
  others = other_tickets(tab, "Big tee")
  choose(tab, "Big tee")
  slice(tab, level)
  before = (tab.screen(), everything_saved(tab))
  start_edit(tab, "Margin", "6")
  expect tab.is_visible("The apprentice is trying this ticket…")

  // The board's keys don't reach it through the form.
  tab.press("n")
  tab.click("Cancel")
  wait(6s)
  expect (tab.screen(), everything_saved(tab)) == before and tab.is_enabled("Undo")
  set_margin(tab, 6)
  expect number_shown(tab) == "Ticket 11" and titles_listed(tab).size == 20
  expect others.size == 19 and other_tickets(tab, "Big tee") == others
}

test "a narrower margin keeps the cut, and sets aside what doesn't fit until it's widened again" {
  set_time_limit(120s)
  tab = open_written(big_tee_within(6))
  slice(tab, upright)
  tab.visit(copy_link(tab))
  wait(1s)
  expect friends_length(tab) == ["Friend's cut 17.09"] and set_aside(tab) == []
  set_margin(tab, 2)
  for _ in 0..2 {
    expect weights(tab) == ["246.0 g", "234.0 g"] and tab.count(css(".stamp")) == 0
    expect lengths_to_beat(tab) == ["17.75", "17.21"] and stars(tab) == 0
    expect layouts_saved(tab) == [] and set_aside(tab) == ["17.09"]
    expect friends_length(tab) == [] and tab.has_text(css(".friend"), "needs a wider margin")
    expect not tab.is_visible("Challenge a friend")
    tab.reload()
  }

  tab.click("Fresh slab")
  tab.click("Put back the 17.09 cm layout")
  expect length_shown(tab) == "17.09 cm" and stars(tab) == 0
  tab.click("Fresh slab")
  slice(tab, upright)
  tab.click("Fresh slab")
  expect layouts_saved(tab) == ["17.21"] and set_aside(tab) == ["17.09"]
  set_margin(tab, 6)
  expect layouts_saved(tab) == ["17.09", "17.21"] and set_aside(tab) == [] and stars(tab) == 3
  expect friends_length(tab) == ["Friend's cut 17.09"]
}

test "a wider margin lists only the best six" {
  set_time_limit(120s)
  tab = open_written(big_tee_within(2))
  var book = Notebook()
  for (margin, places) in [(10, [-0.85, -0.8, -0.75, -0.7]), (2, [-0.54, -0.49, -0.44])] {
    job = Job { ..stored_rail(tab).jobs()[0], ticket: big_tee_within(margin).ticket() }
    for x in places {
      book.keep(job, knife.slice(Network { slab: job.slab }, stroke(x, -12.0, x, 12.0), 2))
    }
  }

  tab.store(:local, "notebook", json.encode(book))
  saved = layouts_saved(tab) + set_aside(tab)
  expect layouts_saved(tab).size == 3 and saved.size == 7
  set_margin(tab, 10)
  expect layouts_saved(tab) == saved.sorted()[..6] and set_aside(tab) == []
}

test "trying every wider margin and coming back loses neither the layout nor its stars" {
  set_time_limit(120s)
  tab = open_written(big_tee_within(2))
  slice(tab, upright)
  for margin in 3..=8 { set_margin(tab, margin) }
  wider: List<Text> = ["17.02", "17.05", "17.09", "17.12", "17.15", "17.18"]
  expect layouts_saved(tab) == wider and set_aside(tab) == []
  set_margin(tab, 2)
  for _ in 0..2 {
    expect layouts_saved(tab) == ["17.21"] and set_aside(tab) == wider
    expect stars(tab) == 3 and tab.is_visible("Challenge a friend")
    tab.reload()
  }
}

test "a layout that's put back relaxes to the new margin, and is set aside by a narrower one" {
  set_time_limit(120s)
  tab = open_written(big_tee_within(2))
  slice(tab, upright)
  set_margin(tab, 10)
  expect layouts_saved(tab) == ["16.95", "17.21"]
  set_margin(tab, 9)
  expect lengths_to_beat(tab) == ["20.68", "16.99"]
  expect layouts_saved(tab) == ["17.21"] and stars(tab) == 2 and set_aside(tab) == ["16.95"]
  tab.click("Put back the 17.21 cm layout")
  wait(6s)
  expect length_shown(tab) == "16.99 cm" and stars(tab) == 3
  set_margin(tab, 2)
  expect layouts_saved(tab) == ["17.21"] and stars(tab) == 3
  expect set_aside(tab) == ["16.95", "16.99"]
}

test "a friend's cut comes back with its margin, though a shorter one came for a wider margin" {
  set_time_limit(120s)
  tab = open_page()
  follow(tab, link_to(big_tee_within(2), relaxed(big_tee_within(2), upright_cut())))
  set_margin(tab, 6)
  follow(tab, link_to(big_tee_within(6), relaxed(big_tee_within(6), upright_cut())))
  expect friends_length(tab) == ["Friend's cut 17.09"]

  // No cut was sent for a margin of 5 or 10.
  for (margin, length) in [(5, "17.21"), (10, "17.09"), (2, "17.21"), (6, "17.09")] {
    set_margin(tab, margin)
    expect friends_length(tab) == ["Friend's cut {length}"] and stars(tab) == 0
  }
}

// The first tab has the ticket open, and uncut.
fn two_tabs_on(written: Slip) -> (BrowserTab, BrowserTab) {
  (first, second) = (open_written(written), open_page())
  choose(second, written.title)
  (first, second)
}

test "another tab weighs its own cuts again and forgets its Undo, wherever it was" {
  set_time_limit(120s)
  (first, second) = two_tabs_on(big_tee_within(2))
  slice(second, level)
  choose(second, "Moon viewing")
  second.press("h")
  is_dragging = each(true, false)
  if is_dragging {
    choose(second, "Big tee")
    hold_and_move(second, 0.0, -0.2, 0.0, 3.0)
  }

  set_margin(first, 6)
  if is_dragging { second.pointer_up() } else { choose(second, "Big tee") }
  expect length_shown(second) == "20.79 cm" and second.is_disabled("Undo")
  expect tag_texts(first) == ["480.0 g"] and layouts_saved(first) == ["20.79"]
  choose(second, "Moon viewing")
  expect tag_texts(second).size == 2 and second.is_enabled("Undo")
}

test "cuts that a closed tab left unfinished outlast an edit, or relax if they now fill it" {
  set_time_limit(120s)
  (first, second) = two_tabs_on(big_tee_within(2))
  slice(second, level)
  second.close()
  set_margin(first, 3)
  third = open_page()
  choose(third, "Big tee")
  expect length_shown(third) == "23.42 cm" and layouts_saved(third) == []
  third.close()
  set_margin(first, 6)
  expect tag_texts(first) == ["480.0 g"] and layouts_saved(first) == ["20.79"]
}

test "a tab that follows an edit doesn't replace the cuts that were left last" {
  set_time_limit(120s)
  (first, second) = two_tabs_on(big_tee_within(6))
  slice(second, upright)
  slice(first, lopsided)
  set_margin(each(first, second), 2)
  expect weights(second) == ["246.0 g", "234.0 g"] and second.count(css(".stamp")) == 0
  first.reload()
  expect length_shown(first) == "19.21 cm" and set_aside(first) == ["17.09"]
}

fn storage_of(tab: BrowserTab) -> Map<Text, Text?> {
  Map.of(tab.stored_keys(:local), key => (key, tab.stored(:local, key)))
}

// Gives a tab of another browser each write that led from one storage to the other.
fn pass_on(before: Map<Text, Text?>, after: Map<Text, Text?>, to: BrowserTab) {
  for key in before.keys() + after.keys() {
    if before.get(key) != after.get(key) { to.store(:local, key, after.get(key) else none) }
  }
}

// A real tab sees none of the others' saves while it's busy. So here each is in a browser of its
// own, and hears only of the edit. Any tab's writes may then land after any other's.
test "all that one edit relaxes is saved, however the tabs' saves overlap" {
  set_time_limit(5m)
  tabs = [
    open_written(big_tee_within(2)),
    open_page(browser: "second"),
    open_page(browser: "third"),
  ]
  for tab in tabs[1..] {
    pass_on(Map(), storage_of(tabs[0]), tab)
    choose(tab, "Big tee")
  }

  for at in each([0, 1], [1, 0]) {
    before = storage_of(tabs[at])
    if at == 0 { slice(tabs[at], upright) } else { slice(tabs[at], level) }
    for other in tabs.filter(it => it != tabs[at]) { pass_on(before, storage_of(tabs[at]), other) }
  }

  (editor, start) = (tabs[each(0..3)], storage_of(tabs[0]))
  set_margin(editor, 6)
  for tab in tabs { tab.store(:local, "rail", editor.stored(:local, "rail")) }
  expect tabs.all(it => has_margin(it, 6))
  (written, later) = (tabs.map(storage_of), tabs[2])
  for landing in [written, written.reversed()] {
    pass_on(storage_of(later), start, later)
    for storage in landing { pass_on(start, storage, later) }
    later.reload()
    expect layouts_saved(later) == ["17.09", "17.21", "20.79"] and stars(later) == 3
  }
}

fn loose_leaves(tab: BrowserTab) -> List<Text> {
  tab.stored_keys(:local).filter(key => key.starts_with("leaf/"))
}

test "what an edit relaxed shows in both tabs, and outlasts the next save, whatever that is" {
  set_time_limit(120s)
  (first, second) = two_tabs_on(big_tee_within(2))
  slice(first, upright)
  slice(second, level)
  set_margin(first, 6)
  all: List<Text> = ["17.09", "17.21", "20.79"]
  expect layouts_saved(first) == all and layouts_saved(second) == all
  expect not loose_leaves(first).is_empty()
  is_full = each(false, true)
  first.set_storage_full(is_full)
  if each(false, true) {
    start_edit(first, "Title", "Other")
  } else {
    first.click("Put back the 20.79 cm layout")
  }

  expect loose_leaves(first).is_empty() == not is_full
  first.reload()
  expect layouts_saved(first) == all and layouts_saved(second) == all
}

test "a damaged leaf is ignored, and deleting a ticket takes its leaves" {
  set_time_limit(120s)
  tab = open_written(big_tee_within(2))
  slice(tab, upright)
  set_margin(tab, 6)
  tab.click("Fresh slab")
  [key] = loose_leaves(tab) else panic("the edit relaxed one layout")
  saved = tab.stored(:local, key) else panic("it's listed")
  tab.store(:local, key, saved.replace(`"margin":6`, `"margin":9000000000000000000`))
  expect layouts_saved(tab) == ["17.21"]
  tab.store(:local, key, saved)
  expect layouts_saved(tab) == ["17.09", "17.21"]
  delete(tab, "Big tee")
  expect everything_saved(tab).all(text => text?.contains("cuts") == false)
}

test "two tabs that edit different fields at once keep both edits" {
  set_time_limit(120s)
  (first, second) = two_tabs_on(big_tee_within(2))
  second.click("Edit this ticket")
  second.type("Title", "Renamed")
  start_edit(first, "Margin", "6")
  if each(true, false) { wait(1s) }
  second.click("Save")
  wait(1s)
  for tab in [first, second] {
    expect title_shown(tab) == "Renamed" and has_margin(tab, 6)
    expect lengths_to_beat(tab) == ["20.79", "17.09"]
  }
}

test "of two tabs that edit two tickets into the same one at once, the second is refused" {
  set_time_limit(120s)
  first = open_written(big_tee_within(2))
  second = open_written(Slip { ..big_tee_within(3), title: "Other" })
  for tab in [first, second] { start_edit(tab, "Margin", "6") }
  wait(1s)
  expect has_margin(first, 6) and second.has_text(role(:alert), "ticket 9, “Big tee”")
  second.click("Cancel")
  expect has_margin(second, 3)
}

test "a tab that missed a new margin takes it in with its own edit" {
  set_time_limit(120s)
  tab = open_pair(1, 2)
  slice(tab, lopsided)
  var hung = stored_rail(tab)
  hung.amend("pair-1", Amendment { margin: 9 }, straight_marks())
  store_rail(tab, hung, is_heard: false)
  start_edit(tab, "Title", "Other")
  expect title_shown(tab) == "Other" and has_margin(tab, 9) and tab.is_disabled("Undo")
}

test "when the browser's storage is full, an edited ticket can still be played" {
  set_time_limit(120s)
  tab = open_written(big_tee_within(2))
  tab.set_storage_full(true)
  slice(tab, upright)
  set_margin(tab, 6)
  expect layouts_saved(tab) == ["17.09", "17.21"] and tab.screen().contains("save")
}

// The lengths are those that new_ticket.tests gets by writing it with this margin.
test "the largest ticket gets the lengths that it would if it were written new" {
  set_time_limit(5m)
  tab = open_written(Slip {
    title: "Feast",
    slab_number: 8,
    orders: List.filled(8, 300),
    margin: 10,
  })

  press_all(tab, "h h h h h h h")
  before = length_shown(tab)
  set_margin(tab, 2)
  expect lengths_to_beat(tab) == ["72.34", "70.15"] and weights(tab).size == 8
  expect length_shown(tab) == before
}
